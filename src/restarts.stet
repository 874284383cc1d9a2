// Which computers keep resetting, and which of those to do without. A reset wipes a computer's
// memory, so each repeats what it knows of everyone's restarts, its own among them.
import ./craft { Craft }
import ./planner { Survivor }

// Restarts of one computer, each less than a probation after the one before.
pub data Streak { computer: Size, latest: Int, count: Int = 1 }

const too_many = 3

pub type Restarts {
  // A streak ends this many cycles after its latest restart, even if the computer is down by then.
  probation: Int,
  pub readonly streaks: List<Streak> = [],

  // Who can be spared from this group. Planning is too slow to repeat in every cycle.
  group: List<Survivor> = [],
  unsteady: List<Size> = [],
  spared: List<Size> = [],
}

// Probation outlasts every warm-up, so a computer that resets less often gets its work done.
pub fn Restarts.new(craft: Craft) -> Restarts {
  longest_warmup = craft.tasks.map(task => task.warmup_cycles()).max() else 0
  Restarts { probation: 5 * (craft.timing.silence + craft.timing.notice) + longest_warmup }
}

// A restart is known by its cycle, so it counts once however often it's heard of.
pub fn Restarts.note(edit self, heard: Streak) {
  edit known = @streaks.first_where(streak => streak.computer == heard.computer) else {
    @streaks.push(heard)
    return
  }

  (earlier, later) = if (known.latest, known.count) < (heard.latest, heard.count) {
    (known, heard)
  } else {
    (heard, known)
  }

  known = later
  if 0 < later.latest - earlier.latest < @probation {
    known.count = max(later.count, earlier.count + 1)
  }
}

pub fn Restarts.forget_ended(edit self, cycle: Int) {
  @streaks.retain(streak => cycle - streak.latest < @probation)
}

pub fn Restarts.keeps_resetting(self, computer: Size) -> Bool {
  @streaks.any(streak => streak.computer == computer and streak.count >= too_many)
}

// The members of the group that it should do without.
pub fn Restarts.to_give_up(edit self, craft: Craft, me: Size, group: [Survivor]) -> List<Size> {
  if @streaks.is_empty() { return [] }
  unsteady = group.map(member => member.computer).filter(computer => @keeps_resetting(computer))

  // A computer never gives itself up, so it needn't plan for that after each of its resets.
  if unsteady.all(computer => computer == me) or unsteady.size == group.size { return [] }
  if @group != group or @unsteady != unsteady {
    @spared = spare(craft, group, unsteady)
    @group = group
    @unsteady = unsteady
  }

  @spared
}

// One isn't given up just to leave its essential work to another that keeps resetting. Together,
// those two at least keep each other's state.
fn spare(craft: Craft, group: [Survivor], unsteady: [Size]) -> List<Size> {
  var spared = List<Size>()
  for computer in unsteady {
    remaining = group.filter(member => not spared.has(member.computer))
    with_steady =
      group.filter(member => member.computer == computer or not unsteady.has(member.computer))
    if can_do_without(craft, remaining, computer) and can_do_without(craft, with_steady, computer) {
      spared.push(computer)
    }
  }

  spared
}

fn can_do_without(craft: Craft, group: [Survivor], computer: Size) -> Bool {
  without = planner.essentials_kept(craft, group.filter(member => member.computer != computer))
  without.size == craft.functions.count(function => function.is_essential)
    or planner.essentials_kept(craft, group).all(want => without.has(want))
}
