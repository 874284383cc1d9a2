// The computers, the bus between them and the devices, run a cycle at a time.
part flight_rules

import random
import ./craft { Craft, positions }
import ./device { Command }
import ./node { Frame, Node, Turn }
import ./planner { Seat }
import ./plans { Plan }
import ./scenario { Scenario, Trouble }
import ./workload { Job }

// What one device was sent in a cycle, and which of it was obeyed.
pub data Traffic { sent: List<Command>, obeyed: Command? }

// All that happened in one cycle.
pub data Snapshot {
  cycle: Int,
  troubles: List<Trouble>,
  turns: List<Turn?>,  // none for a computer that's down
  devices: List<Traffic>,
  frames_missed: Int,
}

type World {
  nodes: List<Node?>,
  on_bus: List<Frozen<Frame>>,  // sent in the last cycle, to arrive in this one
  rng: random.Rng,
}

// Every plan that a computer knows, or that's on the bus, keeps the planner's promises.
spec fn World.is_sound(self, craft: Craft) -> Bool {
  are_sound(craft, @nodes) and every frame in @on_bus { plans.are_sound(craft, frame.plans) }
}

spec fn are_sound(craft: Craft, nodes: [Node?]) -> Bool {
  every me, maybe_node in nodes {
    if maybe_node is some(running) { running.me == me and running.is_sound(craft) }
  }
}

pub fn fly(craft: Craft, scenario: Scenario, first_plan: Frozen<Plan>, watch: fn(Snapshot)) {
  proved require craft.has_one_task_per_device(), first_plan.is_sound(craft)

  var world = World {
    nodes: positions(craft.computers.size).map(me => some(Node.launch(craft, me, first_plan))),
    on_bus: [],
    rng: random.new(scenario.seed),
  }

  for cycle in 0..scenario.cycles {
    // Only the planner makes plans, so no computer can be sent one that would overload it.
    invariant world.is_sound(craft)

    show(craft, world.step(craft, scenario, cycle), watch)
  }
}

// Every cycle of every flight passes through here.
fn show(craft: Craft, snapshot: Snapshot, watch: fn(Snapshot)) {
  proved require snapshot.has_safe_turns(craft), snapshot.has_safe_devices(craft)

  watch(snapshot)
}

fn World.step(edit self, craft: Craft, scenario: Scenario, cycle: Int) -> Snapshot {
  proved require craft.has_one_task_per_device(), @is_sound(craft)
  claim @is_sound(craft)
  claim result.cycle == cycle and result.troubles == scenario.troubles_in(cycle)
  claim result.has_safe_turns(craft)
  claim result.has_safe_devices(craft)

  troubles = scenario.troubles_in(cycle)
  arriving = @on_bus.take()
  var turns = List<Turn?>(), frames_missed = 0
  for me, computer in craft.computers {
    invariant @is_sound(craft) and turns.size == me
    invariant every earlier, turn in turns { is_safe_turn(craft, cycle, troubles, earlier, turn) }

    if troubles.has(:down(me)) {
      @nodes[me] = none
      turns.push(none)
      continue
    }

    var inbox = List<Frozen<Frame>>()
    for frame in arriving {
      sender = frame.status.sender
      if sender == me { continue }
      if @rng.below(100) < scenario.loss_percent
          or troubles.any(trouble => trouble.blocks(sender, me)) {
        frames_missed += 1
      } else {
        inbox.push(frame)
      }
    }

    reachable = computer.devices.filter(device => not troubles.has(:cut(me, device)))
    var running = @nodes[me].take() else Node.boot(craft, me, cycle)
    turn = running.step(craft, cycle, reachable, inbox)
    @nodes[me] = running
    @on_bus.push(Frozen.of(turn.frame))
    turns.push(turn)
  }

  Snapshot { cycle, troubles, devices: command_devices(craft, turns), turns, frames_missed }
}

spec fn holds_copies_once(me: Size, jobs: [Job]) -> Bool {
  planner.are_apart(jobs.map(job => job.seat)) and every job in jobs { job.seat.computer == me }
}

fn command_devices(craft: Craft, turns: [Turn?]) -> List<Traffic> {
  proved require craft.has_one_task_per_device()
  proved require every me, turn in turns {
    if turn is some(up) { holds_copies_once(me, up.jobs) }
  }

  claim result.size == craft.devices.size
  claim every target, traffic in result { obeys_one_copy(craft, turns, target, traffic) }

  commands_sent(craft, turns)
    .map(commands => Traffic { sent: commands, obeyed: device.obeyed(commands) })
}

// The commands that each device gets.
fn commands_sent(craft: Craft, turns: [Turn?]) -> List<List<Command>> {
  claim result.size == craft.devices.size
  claim every target, commands in result {
    every command: Command {
      commands.has(command) == is_sent(craft, turns, target, command)
    }
  }

  var sent = List.filled(craft.devices.size, List<Command>())
  for computer, maybe_turn in turns {
    turn = maybe_turn else continue
    plan = turn.plan else continue
    send(edit sent, craft, turn.jobs, Command { computer, plan: plan.id })
  }

  sent
}

// Gives the command to the devices of each job that's working.
fn send(edit sent: List<List<Command>>, craft: Craft, jobs: [Job], command: Command) {
  claim sent.size == (old sent).size
  claim every target, commands in sent {
    every each: Command {
      commands.has(each)
        == ((old sent)[target].has(each)
          or (each == command and jobs.any(job => drives(craft, job, target))))
    }
  }

  for job in jobs {
    if job.activity is not :working(_) { continue }
    targets = craft.tasks[job.seat.task].devices
    spec before = sent
    for number, target in targets {
      invariant every other, commands in sent {
        every each: Command {
          commands.has(each)
            == (before[other].has(each) or (each == command and targets[..number].has(other)))
        }
      }

      sent[target].push(command)
    }
  }
}
