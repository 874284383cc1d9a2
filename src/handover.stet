// How a task's state follows the task from one computer to another.
import ./craft { SomeCycles, Task, Timing }

// A stand-in for a real task's data, with enough in it to tell whether any was lost.
pub data State {
  born: Int,     // the cycle in which the task last started from nothing
  runs: Size,    // how many times it has run since
  updated: Int,  // the cycle in which it last ran
}

// When the state of the tasks in the first plan was born.
pub const before_launch = -1

fn State.is_ahead_of(self, other: State) -> Bool {
  @runs > other.runs or (@runs == other.runs and @born < other.born)
}

// The wait for the task's next regular run doesn't count against a state.
pub fn State.unless_expired(self, cycle: Int, period: SomeCycles, timing: Timing) -> State? {
  if cycle - @updated < period + timing.state_lifetime() { self } else { none }
}

// What one computer has of one task's state.
pub type Slot = unused | awaited(since: Int) | held(State)

// It holds no state that has expired by this cycle.
pub spec fn Slot.is_fresh(self, cycle: Int, period: SomeCycles, timing: Timing) -> Bool {
  if self is :held(state) {
    cycle <= state.updated + period - 1 + timing.state_lifetime()
  }
}

// The wait for a newer state has been going on all along, so it doesn't begin again.
pub fn Slot.expire(edit self, cycle: Int, period: SomeCycles, timing: Timing) {
  claim @is_fresh(cycle, period, timing)
  claim if (old self).is_fresh(cycle, period, timing) { self == old self }

  if self is :held(state) and state.unless_expired(cycle, period, timing) is none {
    self = :awaited(state.updated + period)
  }
}

// The computer has, or is about to have, a copy of the task.
pub fn Slot.want(edit self, cycle: Int) {
  if self == :unused { self = :awaited(cycle) }
}

// A state that another computer has sent, unless it has expired. Nor can it stand in for this one
// if only this one will last until the task is next due.
pub fn Slot.if_usable(self, sent: State?, cycle: Int, task: Task, timing: Timing) -> State? {
  state = try sent
  needed_in = if @state_when_due(cycle, task, timing) is none {
    cycle
  } else {
    task.cadence.next_due(cycle)
  }

  state.unless_expired(needed_in, task.cadence.period, timing)
}

// Takes in what one frame has of the task's state.
pub fn Slot.receive(edit self, sent: State?, cycle: Int, task: Task, timing: Timing) {
  claim if (old self).is_warm(cycle, task, timing) { @is_warm(cycle, task, timing) }
  claim if (old self).is_fresh(cycle, task.cadence.period, timing) {
    @is_fresh(cycle, task.cadence.period, timing)
  }

  if @if_usable(sent, cycle, task, timing) is some(state) { @offer(state) }
}

// The state that's further on is kept, so a late or repeated message never sets a task back.
fn Slot.offer(edit self, offered: State) {
  claim self == old self or self == :held(offered)

  match self {
    :unused => {}
    :awaited(_) => self = :held(offered)
    :held(state) => if offered.is_ahead_of(state) { self = :held(offered) }
  }
}

// The computer no longer has a copy of the task. It goes on sending the state until the task's new
// primary is heard to have caught up, so that missed messages can't lose it.
pub fn Slot.hand_over(edit self, at_primary: State?) {
  if self is :held(state) and not (at_primary is some(theirs) and not state.is_ahead_of(theirs)) {
    return
  }

  self = :unused
}

// Runs the task once, from nothing if there's no state.
pub fn Slot.run(edit self, cycle: Int, period: SomeCycles, timing: Timing) -> State {
  proved require @is_fresh(cycle, period, timing)
  claim result.updated == cycle

  after = @after_run(cycle)
  self = :held(after)
  after
}

// The state that a run in this cycle would leave.
pub fn Slot.after_run(self, cycle: Int) -> State {
  before = @state() else State { born: cycle, runs: 0, updated: cycle }
  State { ..before, runs: before.runs + 1, updated: cycle }
}

pub fn Slot.state(self) -> State? {
  if self is :held(state) { state } else { none }
}

// The state that the task's next run would use, counting from this cycle.
pub fn Slot.state_when_due(self, cycle: Int, task: Task, timing: Timing) -> State? {
  @state()?.unless_expired(task.cadence.next_due(cycle), task.cadence.period, timing)
}

// That run would count.
pub fn Slot.is_warm(self, cycle: Int, task: Task, timing: Timing) -> Bool {
  @state_when_due(cycle, task, timing) is some(state) and state.runs >= task.warmup
}
