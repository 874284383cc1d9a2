// How a computer asks for a plan with room for a warm-up that it can't finish, or that's keeping
// out an essential task. Its stalls are part of its place in the group, so one that begins or ends
// prompts a plan, as a link that changes does.

pub type Symptom =
  | no_room  // in any of the task's due cycles, so it costs nothing while it waits
  | lost_state  // it will start again, and may take others' room in vain for ever
  | crowding  // it's cold while an essential task is crowded out, and that task has somewhere to go

pub data Stall { task: Size, symptom: Symptom, count: Int = 1, is_over: Bool = false }

// The plan that takes back the room may move the task where its state can't follow, and so on for
// ever. So after this many stalls in one group, the task settles: it stays where it next warms up.
const too_many = 3

pub fn Stall.is_repeated(self) -> Bool { @count >= too_many }

// Settling hasn't helped either. Plans have to stop, so such a stall lasts until the group changes.
pub fn Stall.is_chronic(self) -> Bool { @count >= 2 * too_many }

// Otherwise the warm-up itself can't finish.
pub fn Stall.is_for_crowding(self) -> Bool { @symptom == :crowding }

// A task may have one stall of each sort.
fn Stall.is_like(self, other: Stall) -> Bool {
  @task == other.task and @is_for_crowding() == other.is_for_crowding()
}

pub type Stalls {
  pub readonly known: List<Stall> = [],
  group: List<Size> = [],  // the one that they were counted in
}

pub fn Stalls.new() -> Stalls { Stalls {} }

// `found` has this cycle's stalls.
pub fn Stalls.update(edit self, group: [Size], found: [Stall], has_ended: fn(Stall) -> Bool) {
  if @group != group {
    @group = group
    @known = @known.filter(stall => not stall.is_over).map(stall => Stall { ..stall, count: 1 })
  }

  for edit stall in @known {
    latest = found.first_where(each => each.is_like(stall))
    is_over = has_ended(stall) and not stall.is_chronic()
    if stall.is_repeated() and not stall.is_for_crowding() {
      // It begins again as soon as the task isn't settled, and not before.
      if stall.is_over and not is_over { stall.count += 1 }
      stall.is_over = is_over
    } else if stall.is_over or is_over {
      stall.is_over = true
      if latest is some(again) { stall = Stall { ..again, count: stall.count + 1 } }
    }

    if latest?.symptom == :lost_state { stall.symptom = :lost_state }
  }

  for latest in found {
    if not @known.any(stall => stall.is_like(latest)) { @known.push(latest) }
  }
}
