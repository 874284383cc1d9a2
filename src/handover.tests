import random
import ./flights { fault, flight, random_faults, random_spacecraft }
import ./report
import ./samples { parse, with_random_periods, with_random_warmup_costs }
import ./scenario { Percent, Scenario }

const early = State { born: 0, runs: 5, updated: 8 }
const late = State { born: 0, runs: 6, updated: 9 }

test "a computer only keeps state that it wants" {
  var slot = Slot.unused
  slot.offer(early)
  expect slot == :unused
  slot.want(3)
  slot.want(4)
  expect slot == :awaited(3)
  slot.offer(early)
  expect slot.run(9, 1, Timing {}) == late
}

test "a late message doesn't set a task back" {
  var slot = Slot.held(late)
  slot.offer(early)
  expect slot == :held(late)
}

test "a task that started from nothing takes up its old state if that turns up" {
  var slot = Slot.awaited(7)
  expect slot.run(9, 1, Timing {}) == State { born: 9, runs: 1, updated: 9 }
  slot.offer(early)
  expect slot == :held(early)
}

test "state is kept until the new primary has caught up" {
  var slot = Slot.held(late)
  slot.hand_over(none)
  slot.hand_over(early)
  expect slot == :held(late)
  slot.hand_over(late)
  expect slot == :unused
}

test "of two states that are equally far on, every computer keeps the older" {
  younger = State { ..early, born: 3 }
  (held, offered) = each((early, younger), (younger, early))
  var slot = Slot.held(held)
  slot.offer(offered)
  expect slot == :held(early)
}

test "a running task keeps its state when a standby with an old one is heard again" {
  sample = parse(`
    {"computers": [{"name": "a", "budget": 100}, {"name": "b", "budget": 100}, {"name": "c", "budget": 100}],
    "functions": [{"name": "attitude", "essential": true, "tasks": [
      {"name": "estimate", "cost": 20, "standbys": 1, "period": 10, "warmup": 3}]}]}
    `)
  length = craft.SomeCycles(each(61..=69))
  faults = [fault(:miss(1, none), 100, length), fault(:down(0), 101, 1)]
  expect report.run(sample, Scenario { cycles: 300, faults }) == """
    Functions
      function  kind       served   interruptions  longest  at the end
      attitude  essential  270/300  1              30       served

    Interruptions
      function  cycles   length  why
      attitude  110-139  30      estimate warming up (30)

    Timeline
      100  the bus starts losing all messages from b
      101  a goes down
      102  a restarts with its memory wiped
      102  plan 1 takes effect on a, 102 cycles after it began
      103  c announces plan 2 for cycle 106, without b
      106  plan 2 takes effect on a, c
      140  estimate runs on a, having started from nothing in cycle 110
      {100 + length}  the bus stops losing all messages from b
      {101 + length}  a announces plan 3 for cycle {104 + length}, with everything working
      {104 + length}  plan 3 takes effect on a, b, c

    Plan 1, from cycle 0, with everything working
      a  20/100  estimate
      b  20/100  estimate (standby)
      c  0/100
      sheds nothing

    Plan 2, from cycle 106, without b
      a  20/100  estimate
      c  20/100  estimate (standby)
      sheds nothing

    Plan 3, from cycle {104 + length}, with everything working
      a  20/100  estimate
      b  0/100
      c  20/100  estimate (standby)
      sheds nothing

    Totals
      highest load in a cycle: a 20/100, b 20/100, c 20/100
      bus messages missed: {2 * length - 1}
      commands that a device refused from a second copy of its task: 0

    """
}

// With no faults on the bus, a task that two plans in a row both keep has to be handed over whole.
test "on a sound bus, all switch in the same cycle, and a task that moves loses no state" {
  set_time_limit(120s)
  has_periods = each(false, true)
  var moves = 0
  for seed in 0..1000 {
    var rng = random.new(seed), sample = random_spacecraft(edit rng)
    if has_periods { sample = with_random_periods(sample, edit rng) }
    faults = random_faults(edit rng, sample)
      .filter(each => each.trouble is not :miss(_, _) and each.cycles is none)
    var before = Map<Size, (Size, State)>()
    for snapshot in flight(sample, Scenario { cycles: 60, faults }) {
      outcomes = snapshot.outcomes.filter_map(outcome => outcome)
      expect outcomes.all(outcome => outcome.plan == outcomes[0].plan)
      var now = copy before
      now.retain((task, _) => outcomes.any(outcome => outcome.resting.has(task)))
      for job in outcomes.flat_map(outcome => outcome.jobs) {
        if job.activity is :working(state) { now[job.seat.task] = (job.seat.computer, state) }
        (computer, earlier) = before.get(job.seat.task) else continue
        if job.seat.role == :standby { continue }
        expect job.activity
          == :working(State { ..earlier, runs: earlier.runs + 1, updated: snapshot.cycle })
        if computer != job.seat.computer { moves += 1 }
      }

      before = now
    }
  }

  expect moves > 20
}

test "whatever goes wrong, a task that stays where it is and misses no run is never set back" {
  set_time_limit(120s)
  var checked = 0
  for seed in 0..2000 {
    var rng = random.new(seed), sample = random_spacecraft(edit rng)
    sample = with_random_periods(sample, edit rng)
    sample.timing.expiry = craft.SomeCycles(1 + rng.below(15))
    if rng.below(2) == 0 { sample = with_random_warmup_costs(sample, edit rng) }
    faults = random_faults(edit rng, sample)
    scenario = Scenario { cycles: 70, faults, loss_percent: Percent(rng.below(2) * 50), seed }

    var last_runs = Map<(Size, Size), State>()  // by computer and task
    for snapshot in flight(sample, scenario) {
      last_runs.retain(((me, task), _) => snapshot.outcomes[me]?.plan?.primary_of(task) == me)
      for outcome in snapshot.outcomes.filter_map(each => each) {
        for job in outcome.jobs.filter(each => each.activity is :warming_up | :working(_)) {
          (me, task) = (job.seat.computer, job.seat.task)
          state = outcome.frame.states[task] else panic("a task that ran has a state")
          if last_runs.get((me, task)) is some(last)
              and last.updated + sample.tasks[task].cadence.period == snapshot.cycle {
            expect (seed, state.runs > last.runs) == (seed, true)
            checked += 1
          }

          last_runs[(me, task)] = state
        }
      }
    }
  }

  expect checked > 10_000
}
