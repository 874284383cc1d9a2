// How a computer asks for a plan with room for a warm-up that it can't finish. Its stalls are part
// of its place in the group, so one that begins or ends prompts a plan, as a link that changes
// does.

pub type Symptom =
  | no_room     // in any of the task's due cycles, so it costs nothing while it waits
  | lost_state  // it will start again, and may take others' room in vain for ever

// A stall is over once some copy of the task is warm.
pub data Stall { task: Size, symptom: Symptom, count: Int = 1, is_over: Bool = false }

// The plan that takes back the room may leave the task cold again, and so on for ever. So after
// this many stalls in one group, the room is kept.
const too_many = 3

pub type Stalls {
  pub readonly known: List<Stall> = [],
  group: List<Size> = [],  // the one that they were counted in
}

pub fn Stalls.new() -> Stalls { Stalls {} }

// `found` has this cycle's stalls.
pub fn Stalls.update(edit self, group: [Size], found: [Stall], is_warm: fn(Size) -> Bool) {
  if @group != group {
    @group = group
    @known = @known.filter(stall => not stall.is_over).map(stall => Stall { ..stall, count: 1 })
  }

  for edit stall in @known {
    if is_warm(stall.task) { stall.is_over = true }
  }

  for latest in found {
    edit stall = @known.first_where(each => each.task == latest.task) else {
      @known.push(latest)
      continue
    }

    if stall.is_over { stall = Stall { ..latest, count: stall.count + 1 } }
    if latest.symptom == :lost_state { stall.symptom = :lost_state }
  }
}

// The tasks that a plan has to allow for. The computer that stalled may not have heard yet that one
// is warm, and a plan that shed it for that would lose its state.
pub fn needing_room(stalls: [Stall], is_warm: fn(Size) -> Bool) -> List<Size> {
  stalls
    .filter(stall => stall.count >= too_many or not (stall.is_over or is_warm(stall.task)))
    .map(stall => stall.task)
}
