// Tells the story of a flight: the faults, the plans, and what became of the tasks' state.
import ./archive { Archive }
import ./craft { Craft, positions }
import ./handover
import ./overview
import ./plans { PlanId }
import ./scenario { Trouble }
import ./service { Run }
import ./simulation { Snapshot }

data Event { cycle: Int, text: Text }

pub type Timeline {
  events: List<Event> = [],
  troubles: Set<Trouble> = Set(),  // in the last cycle
  followed: List<PlanId?>,         // by each computer in the last cycle
  last_runs: List<Run?>,           // of each task
  given_up: Set<Size> = Set(),     // for resetting, and not planned for since
}

pub fn Timeline.new(craft: Craft, first_plan: PlanId) -> Timeline {
  Timeline {
    followed: List.filled(craft.computers.size, some(first_plan)),
    last_runs: List.filled_by(craft.tasks.size, _ => none),
  }
}

// The archive has to have seen the snapshot already.
pub fn Timeline.note(edit self, craft: Craft, plans: Archive, snapshot: Snapshot) {
  texts = @faults(craft, snapshot)
    + @reset_loops(craft, snapshot)
    + announcements(craft, plans, snapshot)
    + @switches(craft, plans, snapshot)
    + @handovers(craft, snapshot)
  for text in texts { @events.push(Event { cycle: snapshot.cycle, text }) }
}

pub fn Timeline.lines(self) -> List<Text> {
  overview.aligned(@events.map(event => ["{event.cycle}", event.text]))
}

fn Timeline.faults(edit self, craft: Craft, snapshot: Snapshot) -> List<Text> {
  before = replace(edit @troubles, Set.of(snapshot.troubles))
  before.difference(@troubles).map(trouble => describe(craft, trouble, is_over: true))
    + @troubles.difference(before).map(trouble => describe(craft, trouble, is_over: false))
}

fn describe(craft: Craft, trouble: Trouble, is_over: Bool) -> Text {
  match trouble {
    :down(computer) => {
      what = if is_over { "restarts with its memory wiped" } else { "goes down" }
      "{craft.computers[computer].name} {what}"
    }
    :cut(computer, device) => {
      what = if is_over { "regains" } else { "loses" }
      "{craft.computers[computer].name} {what} its link to {craft.devices[device]}"
    }
    :miss(from, to) => {
      sender = from.map(computer => " from {craft.computers[computer].name}") else ""
      receiver = to.map(computer => " to {craft.computers[computer].name}") else ""
      "the bus {if is_over { "stops" } else { "starts" }} losing all messages{sender}{receiver}"
    }
  }
}

fn Timeline.reset_loops(edit self, craft: Craft, snapshot: Snapshot) -> List<Text> {
  var texts = List<Text>()
  for me, maybe_outcome in snapshot.outcomes {
    outcome = maybe_outcome else continue
    if outcome.announced is some(plan) {
      @given_up.retain(other => other == me or not plan.includes(other))
    }

    for other in outcome.frame.status.given_up {
      if @given_up.has(other) { continue }
      @given_up.add(other)
      texts.push(
        "{craft.computers[me].name} gives up {craft.computers[other].name} because of its repeated resets"
      )
    }
  }

  texts
}

fn announcements(craft: Craft, plans: Archive, snapshot: Snapshot) -> List<Text> {
  snapshot.outcomes.filter_map(outcome => outcome?.announced).map(plan => {
    author = craft.computers[plan.id.author].name
    number = plans.number_of(plan.id)
    "{author} announces plan {number} for cycle {plan.id.start}, {archive.premises(craft, plan)}"
  })
}

fn Timeline.switches(edit self, craft: Craft, plans: Archive, snapshot: Snapshot) -> List<Text> {
  before = replace(edit @followed, snapshot.outcomes.map(outcome => outcome?.plan?.id))
  var switched = Map<PlanId, List<Size>>()
  for computer, followed in @followed {
    if followed is some(id) and before[computer] != id {
      switched.get_or_insert(id, []).push(computer)
    }
  }

  switched.map((id, computers) => {
    delay = snapshot.cycle - id.start
    lateness = if delay == 0 { "" } else { ", {delay.with_noun("cycle", "cycles")} after it began" }
    "plan {plans.number_of(id)} takes effect on {craft.computer_names(computers)}{lateness}"
  })
}

// A task is mentioned when it moves, or when its state isn't where it left off.
fn Timeline.handovers(edit self, craft: Craft, snapshot: Snapshot) -> List<Text> {
  var texts = List<Text>()
  for task in positions(craft.tasks.size) {
    run = service.effective_run(craft, snapshot, task) else continue
    before = replace(edit @last_runs[task], run)
    damage = state_damage(before, run, craft.tasks[task].cadence.period)
    if damage is none and (before is none or before?.computer == run.computer) { continue }
    place = "{craft.tasks[task].name} runs on {craft.computers[run.computer].name}"
    texts.push("{place}, {damage else "with its state intact"}")
  }

  texts
}

fn state_damage(before: Run?, now: Run, period: Int) -> Text? {
  if now.state.born > (before?.state.born else handover.before_launch) {
    return "having started from nothing in cycle {now.state.born}"
  }

  last = try before
  if now.state.born < last.state.born { return "with the state it had before it last started over" }
  lost = (last.state.runs + 1 - now.state.runs) * period
  if lost > 0 { "with {lost.with_noun("cycle", "cycles")} of its state lost" } else { none }
}
