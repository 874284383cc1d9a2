// The computers, the bus between them and the devices, run a cycle at a time.
part flight_rules

import random
import ./craft { Craft, positions }
import ./device { Command }
import ./node { Frame, Node, Outcome }
import ./planner { Seat }
import ./plans { Plan }
import ./scenario { Scenario, Trouble }
import ./workload { Job }

// What one device was sent in a cycle, and which of it was obeyed.
pub data Traffic { sent: List<Command>, obeyed: Command? }

// All that happened in one cycle.
pub data Snapshot {
  cycle: Int,
  troubles: List<Trouble>,
  outcomes: List<Outcome?>,  // none for a computer that's down
  devices: List<Traffic>,
  frames_missed: Int,
}

type World {
  nodes: List<Node?>,
  on_bus: List<Frozen<Frame>>,  // sent in the last cycle, to arrive in this one
  rng: random.Rng,
}

// Every plan that a computer knows, or that's on the bus, keeps the planner's promises.
spec fn World.is_sound(self, craft: Craft) -> Bool {
  are_sound(craft, @nodes) and every frame in @on_bus { plans.are_sound(craft, frame.plans) }
}

spec fn are_sound(craft: Craft, nodes: [Node?]) -> Bool {
  every me, maybe_node in nodes {
    if maybe_node is some(running) { running.me == me and running.is_sound(craft) }
  }
}

pub fn fly(craft: Craft, scenario: Scenario, first_plan: Frozen<Plan>, watch: fn(Snapshot)) {
  proved require craft.has_one_task_per_device(), first_plan.is_sound(craft)

  var world = World {
    nodes: positions(craft.computers.size).map(me => some(Node.launch(craft, me, first_plan))),
    on_bus: [],
    rng: random.new(scenario.seed),
  }

  for cycle in 0..scenario.cycles {
    // Only the planner makes plans, so no computer can be sent one that would overload it.
    invariant world.is_sound(craft)

    show(craft, world.step(craft, scenario, cycle), watch)
  }
}

// Every cycle of every flight passes through here.
fn show(craft: Craft, snapshot: Snapshot, watch: fn(Snapshot)) {
  proved require snapshot.has_safe_outcomes(craft), snapshot.has_safe_devices(craft)

  watch(snapshot)
}

fn World.step(edit self, craft: Craft, scenario: Scenario, cycle: Int) -> Snapshot {
  proved require craft.has_one_task_per_device(), @is_sound(craft)
  claim @is_sound(craft)
  claim result.cycle == cycle and result.troubles == scenario.troubles_in(cycle)
  claim result.has_safe_outcomes(craft)
  claim result.has_safe_devices(craft)

  troubles = scenario.troubles_in(cycle)
  arriving = @on_bus.take()
  var outcomes = List<Outcome?>(), frames_missed = 0
  for me, computer in craft.computers {
    invariant @is_sound(craft) and outcomes.size == me
    invariant every earlier, outcome in outcomes {
      is_safe_outcome(craft, cycle, troubles, earlier, outcome)
    }

    if troubles.has(:down(me)) {
      @nodes[me] = none
      outcomes.push(none)
      continue
    }

    var inbox = List<Frozen<Frame>>()
    for frame in arriving {
      sender = frame.status.sender
      if sender == me { continue }
      if @rng.below(100) < scenario.loss_percent
          or troubles.any(trouble => trouble.blocks(sender, me)) {
        frames_missed += 1
      } else {
        inbox.push(frame)
      }
    }

    reachable = computer.devices.filter(device => not troubles.has(:cut(me, device)))
    var running = @nodes[me].take() else Node.boot(craft, me, cycle)
    outcome = running.step(craft, cycle, reachable, inbox)
    @nodes[me] = running
    @on_bus.push(Frozen.of(outcome.frame))
    outcomes.push(outcome)
  }

  Snapshot { cycle, troubles, devices: command_devices(craft, outcomes), outcomes, frames_missed }
}

spec fn holds_copies_once(me: Size, jobs: [Job]) -> Bool {
  planner.are_apart(jobs.map(job => job.seat)) and every job in jobs { job.seat.computer == me }
}

fn command_devices(craft: Craft, outcomes: [Outcome?]) -> List<Traffic> {
  proved require craft.has_one_task_per_device()
  proved require every me, outcome in outcomes {
    if outcome is some(up) { holds_copies_once(me, up.jobs) }
  }

  claim result.size == craft.devices.size
  claim every target, traffic in result { obeys_one_copy(craft, outcomes, target, traffic) }

  commands_sent(craft, outcomes)
    .map(commands => Traffic { sent: commands, obeyed: device.obeyed(commands) })
}

// The commands that each device gets.
fn commands_sent(craft: Craft, outcomes: [Outcome?]) -> List<List<Command>> {
  claim result.size == craft.devices.size
  claim every target, commands in result {
    every command: Command {
      commands.has(command) == is_sent(craft, outcomes, target, command)
    }
  }

  var sent = List.filled(craft.devices.size, List<Command>())
  for computer, maybe_outcome in outcomes {
    outcome = maybe_outcome else continue
    plan = outcome.plan else continue
    send(edit sent, craft, outcome.jobs, Command { computer, plan: plan.id })
  }

  sent
}

// Gives the command to the devices of each job that's working.
fn send(edit sent: List<List<Command>>, craft: Craft, jobs: [Job], command: Command) {
  claim sent.size == (old sent).size
  claim every target, commands in sent {
    every each: Command {
      commands.has(each)
        == ((old sent)[target].has(each)
          or (each == command and jobs.any(job => drives(craft, job, target))))
    }
  }

  for job in jobs {
    if job.activity is not :working(_) { continue }
    targets = craft.tasks[job.seat.task].devices
    spec before = sent
    for number, target in targets {
      invariant every other, commands in sent {
        every each: Command {
          commands.has(each)
            == (before[other].has(each) or (each == command and targets[..number].has(other)))
        }
      }

      sent[target].push(command)
    }
  }
}
