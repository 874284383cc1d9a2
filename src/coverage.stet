// Which work is being done, and on which side of a team, as far as one of its computers knows. A
// team is the computers that it would make a plan for.
import ./craft { Craft, positions }
import ./hearsay { Word }
import ./planner { Seat, Survivor }
import ./plans { Plan }
import ./roster { Status }
import ./workload

pub type Coverage {
  ours: Set<Size>,    // the tasks that the team has taken on
  theirs: Set<Size>,  // those that it could leave to other computers
}

// The team's next plan would begin in cycle `start`.
pub fn Coverage.new(
  craft: Craft,
  team: [Survivor],
  start: Int,
  own: Status,
  words: [Frozen<Word>],
) -> Coverage {
  var ours = Set.of(taken_on(craft, own)), warm = Set<Size>(), cold = Set<Size>()
  for word in words {
    sender = word.status.sender
    is_ours = team.any(member => member.computer == sender)
    coming = plans_on_their_way(word, words)
    for task in taken_on(craft, word.status) {
      if not is_ours and word.status.kept_out.has(task) { continue }
      if coming.any(plan => plan.primary_of(task) != sender) { continue }
      edit tasks = if is_ours {
        ours
      } else if is_warm_by(start, craft, word, task) {
        warm
      } else {
        cold
      }

      tasks.add(task)
    }
  }

  // The team doesn't let go of a task until the other copy has warmed up.
  Coverage { theirs: warm.union(cold.difference(ours)), ours }
}

pub fn Coverage.is_lost(self, craft: Craft, function: Size) -> Bool {
  craft.tasks_of(function).any(task => not @ours.has(task) and not @theirs.has(task))
}

// The functions that would be served without the team.
pub fn Coverage.elsewhere(self, craft: Craft) -> List<Size> {
  positions(craft.functions.size)
    .filter(function => craft.tasks_of(function).all(task => @theirs.has(task)))
}

// The tasks that the sender runs, or will once its newest plan begins. Only its own word counts,
// since another's plan may give a task to a computer that has failed or follows a different one.
// A task that has stalled, or that it has asked to have moved, only counts if the plan knows that.
pub fn taken_on(craft: Craft, status: Status) -> List<Size> {
  plan = status.newest_plan() else return []
  plan.seats_on(status.sender)
    .filter(seat => seat.role == :primary)
    .map(seat => seat.task)
    .filter(task => craft.tasks[task].devices.all(device => status.devices.has(device)))
    .filter(task => not status.has_stalled(task) or planner.has_stalled(plan.survivors(), task))
    .filter(task => not (status.kept_out.has(task) and status.has_unanswered_request()))
}

// The newer plans that others have for the sender, and that may still reach it in time.
fn plans_on_their_way(word: Word, words: [Frozen<Word>]) -> List<Frozen<Plan>> {
  plan = word.status.newest_plan() else return []
  words.filter_map(other => other.status.newest_plan()).filter(next => {
    word.cycle < next.id.start
      and next.id.is_newer_than(plan.id)
      and next.includes(word.status.sender)
  })
}

// The sender's copy will be warmed up in each due cycle from this cycle on.
fn is_warm_by(cycle: Int, craft: Craft, word: Word, task: Size) -> Bool {
  plan = word.status.newest_plan() else return false
  if word.working.has(task) { return true }
  seat = Seat { task, role: :primary, computer: word.status.sender }
  cadence = craft.tasks[task].cadence
  first_warm_run = cadence.next_due(plan.id.start) + craft.tasks[task].warmup_cycles()
  word.cycle < first_warm_run <= cadence.next_due(cycle)
    and workload.always_has_room(craft, plan.seats_on(seat.computer), seat, word.working)
}
