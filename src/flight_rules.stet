// What holds in every cycle of a flight. None of this runs, and it calls none of the simulation's
// code.
part of simulation

pub spec fn Snapshot.has_safe_outcomes(self, craft: Craft) -> Bool {
  @outcomes.size == craft.computers.size
    and every me, outcome in @outcomes { is_safe_outcome(craft, @cycle, @troubles, me, outcome) }
}

// A computer that's down does nothing. Any other follows no plan, or a sound one whose cycle has
// come. It keeps within its budget, has no two copies of a task, and really reaches their devices.
pub spec fn is_safe_outcome(
  craft: Craft,
  cycle: Int,
  troubles: [Trouble],
  me: Size,
  maybe_outcome: Outcome?,
) -> Bool {
  outcome = maybe_outcome else return troubles.has(:down(me))
  not troubles.has(:down(me))
    and (if outcome.plan is some(plan) {
      plan.id.start <= cycle
        and plan.is_sound(craft)
        and does_its_share(craft, cycle, troubles, me, plan, outcome)
    } else {
      outcome.jobs.is_empty()
    })
    and node.is_within_budget(craft, cycle, me, outcome.seats())
    and workload.are_rationed(craft, craft.computers.get(me)?.budget else 0, outcome.jobs)
    and planner.are_apart(outcome.seats())
    and every job in outcome.jobs {
      job.seat.computer == me
        and job.suits_its_role()
        and is_connected(craft, troubles, me, job.seat.task)
        and planner.is_due(craft, job.seat.task, cycle)
    }
}

// Only a warm-up that costs more than usual can keep a computer from doing all of its share.
pub proof fn only_costly_warmups_crowd_out(
  craft: Craft,
  cycle: Int,
  troubles: [Trouble],
  me: Size,
  outcome: Outcome,
) {
  require is_safe_outcome(craft, cycle, troubles, me, outcome)
  require every task in craft.tasks { task.warmup == 0 or task.warmup_cost <= task.cost }
  claim every job in outcome.jobs { job.activity != :crowded_out }
}

// It has a job for all that the plan gives it, that's due and that it's connected for, and no
// other.
pub spec fn does_its_share(
  craft: Craft,
  cycle: Int,
  troubles: [Trouble],
  me: Size,
  plan: Plan,
  outcome: Outcome,
) -> Bool {
  every seat: Seat {
    outcome.seats().has(seat)
      == (plan.arrangement.seats.has(seat)
        and seat.computer == me
        and planner.is_due(craft, seat.task, cycle)
        and is_connected(craft, troubles, me, seat.task))
  }
}

// The computer has a link to each of the task's devices, and none of those is cut.
pub spec fn is_connected(craft: Craft, troubles: [Trouble], me: Size, task: Size) -> Bool {
  me < craft.computers.size
    and task < craft.tasks.size
    and every target in craft.tasks[task].devices {
      craft.computers[me].devices.has(target) and not troubles.has(:cut(me, target))
    }
}

pub spec fn Snapshot.has_safe_devices(self, craft: Craft) -> Bool {
  @devices.size == craft.devices.size
    and every target, traffic in @devices { obeys_one_copy(craft, @outcomes, target, traffic) }
}

// The device gets a command from each computer that's working on its task, and from no other. If
// there are any, it obeys one with the newest plan, and just one job there is driving it.
pub spec fn obeys_one_copy(
  craft: Craft,
  outcomes: [Outcome?],
  target: Size,
  traffic: Traffic,
) -> Bool {
  (every command: Command {
    traffic.sent.has(command) == is_sent(craft, outcomes, target, command)
  })
    and if traffic.obeyed is some(chosen) {
      traffic.sent.has(chosen)
        and drivers(craft, outcomes, chosen.computer, target) == 1
        and every other in traffic.sent { not other.plan.is_newer_than(chosen.plan) }
    } else {
      traffic.sent.is_empty()
    }
}

pub spec fn is_sent(craft: Craft, outcomes: [Outcome?], target: Size, command: Command) -> Bool {
  command.computer < outcomes.size
    and outcomes[command.computer] is some(outcome)
    and outcome.plan is some(plan)
    and plan.id == command.plan
    and any job in outcome.jobs { drives(craft, job, target) }
}

pub spec fn drivers(craft: Craft, outcomes: [Outcome?], computer: Size, target: Size) -> Int {
  if computer < outcomes.size and outcomes[computer] is some(outcome) {
    outcome.jobs.count(job => drives(craft, job, target))
  } else {
    0
  }
}

pub spec fn drives(craft: Craft, job: Job, target: Size) -> Bool {
  job.activity is :working(_)
    and job.seat.task < craft.tasks.size
    and craft.tasks[job.seat.task].devices.has(target)
}
