// Finds the warm-ups that a computer can't finish, and follows each such stall until it's cured.
// needs.stet has how they reach the planner, and warmups.stet what a plan does about them.
import ./planner { Seat }
import ./roster { Status }
import ./warmth { Warmth }
import ./workload { Job }

pub type Symptom =
  | no_room     // in any of the task's due cycles, so it costs nothing while it waits
  | lost_state  // it will start again, and may take others' room in vain for ever

// Plans keep room for the warm-up while a stall is open.
pub table Stage | is_open: Bool | is_repeated: Bool {
  cold          | true          | false
  over          | false         | false
  settling      | true          | true
  settled       | false         | true
  chronic       | true          | true
}

// The count is of the task's stalls on this computer, since its group last changed.
pub data Stall { task: Size, symptom: Symptom, count: Int = 1, stage: Stage = :cold }

// The plan that takes back the room may move the task where its state can't follow, and so on for
// ever. So from this stall on, the task settles: it stays where it next warms up.
pub const repeated_from = 3

// Settling hasn't helped either. Plans have to stop, so such a stall lasts until the group changes.
pub const chronic_from = 6

// A repeated stall is cured once its task has settled, here or on a partner. For any other, it's
// enough that some copy is ready.
pub fn Stall.is_cured(self, warmth: Warmth, settled_here: [Size]) -> Bool {
  if not @stage.is_repeated { return warmth.has_ready_copy(@task) }
  settled_here.has(@task) or warmth.partners().any(word => word.status.needs.settled.has(@task))
}

// The same task's next stall, as it begins.
fn Stall.recurrence(self, symptom: Symptom) -> Stall {
  count = @count + 1
  stage: Stage = if count >= chronic_from {
    :chronic
  } else if count >= repeated_from {
    :settling
  } else {
    :cold
  }

  Stall { task: @task, symptom, count, stage }
}

// What becomes of the stall in one cycle. `seen` is any symptom that the task had in that cycle.
fn Stall.after_cycle(self, is_cured: Bool, seen: Symptom?) -> Stall {
  match @stage {
    :cold if not is_cured => self
    :cold | :over => seen.map(symptom => @recurrence(symptom)) else Stall { ..self, stage: :over }
    :settling => if is_cured { Stall { ..self, stage: :settled } } else { self }

    // It begins again as soon as the task isn't settled, and not before.
    :settled => if is_cured { self } else { @recurrence(@symptom) }
    :chronic => self
  }
}

pub type Stalls {
  pub readonly known: List<Stall> = [],
  group: List<Size> = [],  // the one that they were counted in
}

pub fn Stalls.new() -> Stalls { Stalls {} }

// Takes in a cycle's work, once it's done. `mine` has all of the computer's seats, due or not.
pub fn Stalls.note(edit self, warmth: Warmth, own: Status, mine: [Seat], jobs: [Job]) {
  found = jobs
    .filter(job => job.activity == :crowded_out)
    .filter_map(job => stall_of(warmth, mine, job.seat))
  if found.is_empty() and @known.is_empty() { return }
  @update(own.group, found, stall => stall.is_cured(warmth, own.needs.settled))
}

// `found` has this cycle's stalls.
fn Stalls.update(edit self, group: [Size], found: [Stall], is_cured: fn(Stall) -> Bool) {
  if @group != group {
    @group = group
    @known = @known
      .filter(stall => stall.stage.is_open)
      .map(stall => Stall { task: stall.task, symptom: stall.symptom })
  }

  for edit stall in @known {
    seen = found.first_where(each => each.task == stall.task)?.symptom
    stall = stall.after_cycle(is_cured(stall), seen)
    if seen == :lost_state { stall.symptom = :lost_state }
  }

  for latest in found {
    if not @known.any(stall => stall.task == latest.task) { @known.push(latest) }
  }
}

// A copy that was crowded out has stalled if waiting may never get it through its warm-up.
fn stall_of(warmth: Warmth, mine: [Seat], seat: Seat) -> Stall? {
  craft = warmth.craft
  task = craft.tasks[seat.task]
  if seat.role == :standby or not task.has_costly_warmup() { return none }
  slot = warmth.slots[seat.task]
  if slot is :held(_) and slot.state_when_due(warmth.cycle + 1, task, craft.timing) is none {
    return Stall { task: seat.task, symptom: :lost_state }
  }

  if warmth.has_ready_copy(seat.task) or not workload.never_has_room(craft, mine, seat) {
    return none
  }

  Stall { task: seat.task, symptom: :no_room }
}
