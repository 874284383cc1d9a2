// What holds in every cycle of a flight. None of this runs, and it calls none of the simulation's
// code.
part of simulation

pub spec fn Snapshot.has_safe_turns(self, craft: Craft) -> Bool {
  @turns.size == craft.computers.size
    and every me, turn in @turns { is_safe_turn(craft, @cycle, @troubles, me, turn) }
}

// A computer that's down does nothing. Any other follows no plan, or a sound one whose cycle has
// come. It keeps within its budget, has no two copies of a task, and really reaches their devices.
pub spec fn is_safe_turn(
  craft: Craft,
  cycle: Int,
  troubles: [Trouble],
  me: Size,
  maybe_turn: Turn?,
) -> Bool {
  turn = maybe_turn else return troubles.has(:down(me))
  not troubles.has(:down(me))
    and (if turn.plan is some(plan) {
      plan.id.start <= cycle and plan.is_sound(craft)
    } else {
      turn.jobs.is_empty()
    })
    and node.is_within_budget(craft, me, turn.seats())
    and planner.are_apart(turn.seats())
    and every job in turn.jobs {
      job.seat.computer == me
        and (job.activity == :standing_by) == (job.seat.role == :standby)
        and is_connected(craft, troubles, me, job.seat.task)
    }
}

// The computer has a link to each of the task's devices, and none of those is cut.
pub spec fn is_connected(craft: Craft, troubles: [Trouble], me: Size, task: Size) -> Bool {
  me < craft.computers.size
    and task < craft.tasks.size
    and every target in craft.tasks[task].devices {
      craft.computers[me].devices.has(target) and not troubles.has(:cut(me, target))
    }
}
