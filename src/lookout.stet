// How a computer that doesn't lead finds out that it's waiting for a plan that will never come. The
// one that it gives way to may not hear it, or may itself be giving way to another. Or the group
// may never be steady for long enough to have a leader.
import ./roster { Roster, Standing, Status }

pub type Finding =
  | nothing_amiss
  | left_out   // others have gone on without this computer, and it carries on with its last plan
  | must_plan  // nobody else is going to

// A leader plans in the cycle after a change, and its followers repeat the plan in the next. So
// every answer has arrived by the third cycle.
pub const patience = 3

pub type Lookout {
  suspected: Finding = :nothing_amiss,
  for_cycles: Int = 0,  // calm ones in a row, with this suspicion
  waited: Int = 0,      // cycles in a row with a suspicion that calm hasn't confirmed
}

pub fn Lookout.new() -> Lookout { Lookout {} }

// Returns a finding once it has lasted for long enough that the others would have answered it.
pub fn Lookout.update(edit self, cycle: Int, roster: Roster, own: Status) -> Finding {
  suspected = suspect(roster, own)
  @for_cycles = if suspected == @suspected and roster.is_calm(cycle) { @for_cycles + 1 } else { 0 }
  @suspected = suspected
  if suspected == :nothing_amiss or @for_cycles >= patience {
    @waited = 0
    return suspected
  }

  // A fault that keeps coming back may never leave the group calm, so the wait has a limit.
  @waited += 1
  if @waited <= roster.settling_time() + patience { return :nothing_amiss }
  if suspected == :left_out and roster.is_outranked(own.plan) { return :left_out }
  @waited = 0
  :must_plan
}

fn suspect(roster: Roster, own: Status) -> Finding {
  if is_said_to_be(:deserted, roster, own) { return :left_out }
  if own.stopgap is some(stopgap) and stopgap.survivors() != own.plan?.survivors() {
    return :must_plan
  }

  if is_said_to_be(:current, roster, own) { :nothing_amiss } else { :must_plan }
}

// A plan's computers needn't all hear each other, so each takes the others' word on their plan.
fn is_said_to_be(standing: Standing, roster: Roster, own: Status) -> Bool {
  own.standing == standing
    or roster.hears_any(other => other.standing == standing and other.plan?.id == own.plan?.id)
}
