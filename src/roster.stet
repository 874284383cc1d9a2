// How a computer decides which others are working, and whether it's the one to make a plan.
import ./craft { SomeCycles }
import ./needs { Needs }
import ./planner { Survivor }
import ./plans { Plan }

// What a computer can see for itself of its plan.
pub type Standing =
  | deserted  // one of the plan's computers has a newer plan
  | current   // it's for just this computer's group
  | unsure    // it may be for another's group, or out of date

// What a computer says of itself in every cycle.
pub data Status {
  sender: Size,
  devices: List<Size>,  // those that it can reach
  hears: List<Size>,    // the computers that it has heard lately, and not given up
  group: List<Size>,    // itself, and those of them that hear it too
  is_listening: Bool,   // it has just started, and won't lead in the cycle when this arrives
  plan: Frozen<Plan>?,  // the newest that includes it, apart from stopgaps
  standing: Standing,
  stopgap: Frozen<Plan>? = none,  // one that's newer still
  given_up: List<Size> = [],      // those that would be in its group, but keep resetting
  needs: Needs = Needs {},
  kept_out: List<Size> = [],  // the essential tasks that its warm-ups will go on crowding out
}

pub fn Status.newest_plan(self) -> Frozen<Plan>? { @stopgap else @plan }

pub fn Status.has_stalled(self, task: Size) -> Bool {
  @needs.stalls.any(stall => stall.task == task and stall.stage.is_open)
}

// It has asked for a task that's crowded out to be moved, and its plan doesn't know of that.
pub fn Status.has_unanswered_request(self) -> Bool {
  answered = planner.crowding_tasks(@newest_plan()?.survivors() else [])
  @needs.requests.any(request => request.is_open and not answered.has(request.task))
}

data Heard { cycle: Int, status: Frozen<Status> }

pub type Roster {
  me: Size,
  silence: SomeCycles,
  listens_until: Int,        // the first cycle in which it may lead
  latest: List<Heard> = [],  // one for each computer that has been heard lately

  // This computer and those that it's in touch with both ways, in order. One that only talks is
  // left out, since it would never learn what it had been given to do.
  pub readonly group: List<Survivor> = [],
  is_group_steady: Bool = false,
  given_up: List<Size> = [],  // these are treated as if they weren't heard
}

// A status takes one cycle to reach the others, and their replies take another to come back.
const round_trip = 2

// After a reset, a computer has to find out who else is working.
pub fn Roster.new(me: Size, silence: SomeCycles, started: Int) -> Roster {
  Roster { me, silence, listens_until: started + silence + round_trip }
}

// In cycle 0, the first plan's computers have all just heard each other.
pub fn Roster.launch(me: Size, silence: SomeCycles, plan: Frozen<Plan>) -> Roster {
  everyone = plan.survivors().map(member => member.computer)
  latest = plan.survivors().filter(member => member.computer != me).map(other => {
    status = Status {
      sender: other.computer,
      devices: other.devices,
      hears: everyone.filter(computer => computer != other.computer),
      group: everyone,
      is_listening: false,
      plan,
      standing: :current,
    }

    Heard { cycle: 0, status: Frozen.of(status) }
  })

  Roster { me, silence, listens_until: 0, latest, group: plan.survivors() }
}

// Takes in the statuses that arrived for this cycle. Of the computers that are in touch, `give_up`
// chooses those to do without, and `add_needs` fills in what each needs for its warm-ups.
pub fn Roster.update(
  edit self,
  cycle: Int,
  devices: [Size],
  arrived: [Frozen<Status>],
  give_up: fn([Survivor]) -> List<Size>,
  add_needs: fn(edit Survivor),
) {
  @latest.retain(heard => {
    cycle - heard.cycle < @silence
      and not arrived.any(status => status.sender == heard.status.sender)
  })

  for status in arrived { @latest.push(Heard { cycle, status }) }

  var group = @latest
    .filter(heard => heard.status.hears.has(@me) or heard.status.given_up.has(@me))
    .map(heard => Survivor { computer: heard.status.sender, devices: heard.status.devices })
  group.push(Survivor { computer: @me, devices })
  group.sort_by(member => member.computer)
  for edit member in group { add_needs(edit member) }
  @given_up = give_up(group).filter(computer => computer != @me)
  group.retain(
    member => member.computer == @me
      or @hears_any(other => other.sender == member.computer and other.hears.has(@me))
  )
  @is_group_steady = group == @group
  @group = group
}

pub fn Roster.status(
  self,
  cycle: Int,
  devices: [Size],
  plan: Frozen<Plan>?,
  stopgap: Frozen<Plan>? = none,
) -> Status {
  var hears = @latest.map(heard => heard.status.sender)
  hears.retain(sender => not @given_up.has(sender))
  Status {
    sender: @me,
    devices,
    hears,
    group: @group.map(member => member.computer),
    is_listening: @is_listening(cycle + 1),
    plan,
    standing: @standing(plan),
    stopgap,
    given_up: @given_up,
  }
}

fn Roster.standing(self, plan: Frozen<Plan>?) -> Standing {
  if @hears_any(other => other.has_left(plan)) { return :deserted }
  if plan is some(mine) and mine.survivors() == @group { :current } else { :unsure }
}

// To a computer with no plan, any that has one has gone on without it.
fn Status.has_left(self, plan: Frozen<Plan>?) -> Bool {
  theirs = @plan else return false
  mine = plan else return true
  theirs.id.is_newer_than(mine.id) and mine.includes(@sender)
}

// Tests the latest status of each computer that has been heard lately, and not given up.
pub fn Roster.hears_any(self, passes: fn(Status) -> Bool) -> Bool {
  @latest.any(heard => passes(heard.status) and not @given_up.has(heard.status.sender))
}

pub fn Roster.has_member(self, computer: Size) -> Bool {
  @group.any(member => member.computer == computer)
}

fn Roster.is_listening(self, cycle: Int) -> Bool { cycle < @listens_until }

// The others' statuses are a cycle old, so a group that has only just changed can't be compared
// with theirs. `plan` is the newest that includes this computer.
pub fn Roster.leads(self, cycle: Int, plan: Frozen<Plan>?) -> Bool {
  @is_group_steady and not @is_listening(cycle) and not @hears_any(other => @defers_to(other, plan))
}

// It gives way, but only to computers that can't hear it, and so will never plan for it.
pub fn Roster.defers_only_to_outsiders(self, plan: Frozen<Plan>?) -> Bool {
  not @defers_to_a_member(plan) and @hears_any(other => @defers_to(other, plan))
}

pub fn Roster.defers_to_a_member(self, plan: Frozen<Plan>?) -> Bool {
  @hears_any(other => other.hears.has(@me) and @defers_to(other, plan))
}

// The group, less those that another leader may want back. Each of those has a plan without this
// computer, and is in touch with a computer outside the group.
pub fn Roster.unclaimed(self) -> List<Survivor> {
  members = @group.map(member => member.computer)
  @group.filter(member => not @hears_any(other => {
    other.sender == member.computer
      and other.newest_plan()?.includes(@me) == false
      and not other.group.all(computer => members.has(computer))
  }))
}

// It gives way to another, and not just because that one is listed earlier.
pub fn Roster.is_outranked(self, plan: Frozen<Plan>?) -> Bool {
  @hears_any(other => {
    @defers_to(other, plan) and (other.group.size > @group.size or not other.hears.has(@me))
  })
}

// The larger group leads, so a computer that has missed some messages doesn't drop one that the
// others still hear. In a tie, a computer gives way to one that's listed earlier, or that can't
// hear it.
fn Roster.defers_to(self, other: Status, plan: Frozen<Plan>?) -> Bool {
  if other.is_listening { return false }

  // One that can't hear this computer, and has already been planned without, has no say.
  if plan is some(mine) and not other.hears.has(@me) and not mine.includes(other.sender) {
    return false
  }

  if other.group.size != @group.size { return other.group.size > @group.size }
  other.sender < @me or not other.hears.has(@me)
}

// Nothing would keep a leader from planning: the group is steady, and nobody in it has just started
// or fallen silent.
pub fn Roster.is_calm(self, cycle: Int) -> Bool {
  @is_group_steady
    and not @is_listening(cycle)
    and not @latest.any(
      heard => (heard.cycle < cycle or heard.status.is_listening)
        and @has_member(heard.status.sender)
    )
}

// The longest that one fault keeps a group from being calm.
pub fn Roster.settling_time(self) -> Int { @silence + round_trip }

// The computer isn't in the group, but is heard here, or is in the group of one that's heard here.
// It isn't enough that another hears it. A leader that has gone deaf has lost its followers, and
// they don't pass on the plan in which it says so.
pub fn Roster.is_out_of_touch(self, computer: Size) -> Bool {
  not @has_member(computer) and @hears_any(other => other.group.has(computer))
}

pub fn Roster.has_heard_since(self, computer: Size, cycle: Int) -> Bool {
  computer == @me or @latest.any(heard => heard.status.sender == computer and heard.cycle >= cycle)
}
