// How a computer asks for a plan with room for a warm-up that it can't finish, or that's keeping
// out an essential task. Its stalls are part of its place in the group, so one that begins or ends
// prompts a plan, as a link that changes does.
import ./plans { Plan }

pub type Symptom =
  | no_room  // in any of the task's due cycles, so it costs nothing while it waits
  | lost_state  // it will start again, and may take others' room in vain for ever
  | crowding  // it's cold while an essential task is crowded out, and that task has somewhere to go

pub data Stall { task: Size, symptom: Symptom, count: Int = 1, is_over: Bool = false }

// The plan that takes back the room may move the task where its state can't follow, and so on for
// ever. So after this many stalls in one group, the task settles: it stays where it next warms up.
const too_many = 3

pub fn Stall.is_repeated(self) -> Bool { @count >= too_many }

// Otherwise the warm-up itself can't finish. A task may have one stall of each sort.
pub fn Stall.is_for_crowding(self) -> Bool { @symptom == :crowding }

pub type Stalls {
  pub readonly known: List<Stall> = [],
  group: List<Size> = [],  // the one that they were counted in
}

pub fn Stalls.new() -> Stalls { Stalls {} }

// `found` has this cycle's stalls.
pub fn Stalls.update(edit self, group: [Size], found: [Stall], has_ended: fn(Stall) -> Bool) {
  if @group != group {
    @group = group
    @known = @known.filter(stall => not stall.is_over).map(stall => Stall { ..stall, count: 1 })
  }

  for edit stall in @known {
    if has_ended(stall) { stall.is_over = true }
  }

  for latest in found {
    edit stall = @known.first_where(
      each => each.task == latest.task and each.is_for_crowding() == latest.is_for_crowding()
    ) else {
      @known.push(latest)
      continue
    }

    if stall.is_over { stall = Stall { ..latest, count: stall.count + 1 } }
    if latest.symptom == :lost_state { stall.symptom = :lost_state }
  }
}

// A task that keeps stalling loses its place when it's shed, and needs room for a warm-up again.
pub fn Stalls.note_shedding(edit self, plan: Plan) {
  for edit stall in @known {
    if stall.is_repeated() and not stall.is_for_crowding() and plan.primary_of(stall.task) is none {
      stall.is_over = false
    }
  }
}
