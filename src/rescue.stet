// How a computer decides to step in for an essential function that nobody is running, or for a
// warm-up of its own that no leader will see to.
import ./cadence { peak_load }
import ./coverage { Coverage }
import ./craft { Craft, positions }
import ./hearsay { Word }
import ./lookout { patience }
import ./planner { Shed, Survivor, Want }
import ./roster { Roster, Status }

// Computers that know of each other step in one at a time. If two did at once, each might leave the
// same function to the other, and go on doing so for ever.
pub type Rescue {
  pub readonly queued: Int? = none,  // the cycle from which it has a place in that queue
  waited: Int = 0,                   // cycles in a row with nobody ahead of it

  // The essentials that a plan for this team would keep. Planning is too slow to repeat in every
  // cycle.
  team: List<Survivor> = [],
  elsewhere: List<Size> = [],
  would_keep: List<Want> = [],
}

pub fn Rescue.new() -> Rescue { Rescue {} }

// Returns the computers to plan for, if it's time to step in.
pub fn Rescue.update(
  edit self,
  craft: Craft,
  cycle: Int,
  roster: Roster,
  own: Status,
  words: [Frozen<Word>],
  is_left_out: Bool,
) -> List<Survivor>? {
  needed: List<Survivor>? = if is_stuck(roster, own) and is_leaderless(roster, own, is_left_out) {
    team_of(roster, own)
  } else {
    at_risk = functions_at_risk(craft, roster, own, words, is_left_out)
    @able_team(craft, cycle, roster, own, words, at_risk)
  }

  team = needed else {
    // Time that's spent waiting to hear the others' plan for a change counts too.
    is_waiting = own.standing == :unsure and roster.defers_only_to_outsiders(own.plan)
    @waited = if is_waiting { @waited + 1 } else { 0 }
    @queued = none
    return none
  }

  // A follower can only plan for itself, so it lets its leader go first.
  queued = @queued else if roster.defers_to_a_member(own.plan) { cycle + patience } else { cycle }
  @queued = queued
  is_first = not words.any(
    word => word.queued is some(theirs) and (theirs, word.status.sender) < (queued, own.sender)
  )
  @waited = if is_first { @waited + 1 } else { 0 }

  // An older word can't show that its sender isn't ahead in the queue.
  if @waited <= patience or words.any(word => word.cycle < queued) { return none }
  if not roster.is_calm(cycle) and @waited <= roster.settling_time() + patience { return none }
  @queued = none
  @waited = 0
  team
}

// No leader is going to make this computer another plan.
fn is_leaderless(roster: Roster, own: Status, is_left_out: Bool) -> Bool {
  is_left_out or roster.defers_only_to_outsiders(own.plan)
}

// The computers that this one may plan for.
fn team_of(roster: Roster, own: Status) -> List<Survivor> {
  if is_follower(roster, own) {
    roster.group.filter(member => member.computer == own.sender)
  } else {
    roster.unclaimed()
  }
}

fn is_follower(roster: Roster, own: Status) -> Bool {
  own.standing != :current and roster.defers_to_a_member(own.plan)
}

// Without a new plan, one of its tasks may warm up in vain, or wait for its turn, for ever.
fn is_stuck(roster: Roster, own: Status) -> Bool {
  own.needs.stalls.any(stall => {
    plan = own.newest_plan() else return false
    stall.stage.is_open
      and plan.primary_of(stall.task) == own.sender
      and not plan.arrangement.terms.warming.has(stall.task)
      and (stall.symptom == :lost_state or plan.deferred().has(stall.task))
      and not plan.survivors().all(survivor => roster.group.has(survivor))
  })
}

// The essential functions that no leader is going to give this computer if they're lost.
fn functions_at_risk(
  craft: Craft,
  roster: Roster,
  own: Status,
  words: [Frozen<Word>],
  is_left_out: Bool,
) -> List<Size> {
  if own.standing == :current and own.newest_plan() is some(plan) {
    // With no outsiders to count on, then or now, a new plan would be just the same.
    if words.all(word => roster.has_member(word.status.sender))
        and plan.arrangement.shed.all(shed => shed.cause != :left_to_others) {
      return []
    }

    return plan.arrangement.shed
      .filter(shed => shed.want.is_essential_function(craft))
      .map(shed => shed.want.function_in(craft))
  }

  if not is_leaderless(roster, own, is_left_out) { return [] }
  positions(craft.functions.size).filter(function => craft.functions[function].is_essential)
}

// Its team, if that could restore one of those functions.
fn Rescue.able_team(
  edit self,
  craft: Craft,
  cycle: Int,
  roster: Roster,
  own: Status,
  words: [Frozen<Word>],
  at_risk: [Size],
) -> List<Survivor>? {
  if at_risk.is_empty() { return none }
  team = team_of(roster, own)
  covered = Coverage(craft, team, cycle + patience + craft.timing.notice, own, words)
  lost = at_risk.filter(function => covered.is_lost(craft, function))
  if lost.is_empty() { return none }

  // Where the search gave up for this team, or for its leader's, room alone is no reason to retry.
  was_tried = is_follower(roster, own) or own.newest_plan()?.survivors() == team
  if lost.any(
    function => could_take_on(craft, own, roster.group, function)
      and not (was_tried and is_undecided(own, function))
  ) {
    return team
  }

  elsewhere = covered.elsewhere(craft)
  if @team != team or @elsewhere != elsewhere {
    @would_keep = planner.essentials_kept(craft, team, elsewhere)
    @team = team
    @elsewhere = elsewhere
  }

  restored = try lost.first_where(function => @would_keep.has(:function(function)))
  if is_follower(roster, own) and @would_drop_earlier(craft, own, restored) { none } else { team }
}

// A follower keeps its part of an earlier function, since its leader would only give it back.
fn Rescue.would_drop_earlier(self, craft: Craft, own: Status, function: Size) -> Bool {
  coverage.taken_on(craft, own).map(task => craft.tasks[task].function).any(other => {
    other < function and not @elsewhere.has(other) and not @would_keep.has(:function(other))
  })
}

// The computer could run all of the function beside its essential tasks, allowing for the warm-ups
// that have stalled in its group or its plan. The function's own may take turns.
fn could_take_on(craft: Craft, own: Status, group: [Survivor], function: Size) -> Bool {
  var tasks = Set.of(coverage.taken_on(craft, own))
  tasks.retain(task => craft.functions[craft.tasks[task].function].is_essential)
  tasks.extend(craft.tasks_of(function))
  stalled = planner.stalled_tasks(group + (own.newest_plan()?.survivors() else []))
  tasks.all(task => craft.tasks[task].devices.all(device => own.devices.has(device)))
    and craft.tasks_of(function).all(next => {
      warming = stalled.filter(task => task == next or craft.tasks[task].function != function)
      demands = tasks.map(at => craft.tasks[at].demand(warming.has(at)))
      peak_load(demands) <= craft.computers[own.sender].budget
    })
}

fn is_undecided(own: Status, function: Size) -> Bool {
  plan = own.newest_plan() else return false
  plan.arrangement.shed.has(Shed { want: :function(function), cause: :undecided })
}
