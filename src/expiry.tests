// How long a task's state lasts.
import random
import ./craft
import ./flights { fault, flight, interruptions_of, random_lasting_faults, random_spacecraft }
import ./handover { State }
import ./node
import ./report
import ./samples { periodic_pair, satellite, steering_pair, with_random_periods }
import ./scenario { Percent, Scenario }
import ./service
import ./simulation { Snapshot }

test "a standby that hasn't heard its primary for hundreds of cycles has to warm up" {
  attitude: Size = 1
  faults = [fault(:miss(0, 1), 10), fault(:down(0), 500)]
  expect interruptions_of(satellite(), attitude, faults, 600)
    == ["500: obc-a down 7, estimate warming up 8"]
}

test "a state can be used in the last cycle before it expires" {
  faults = [fault(:miss(0, 1), 10), fault(:down(0), 61)]
  expect report.run(steering_pair(), Scenario { cycles: 100, faults }) == """
    Functions
      function  kind       served  interruptions  longest  at the end
      attitude  essential  93/100  1              7        served

    Interruptions
      function  cycles  length  why
      attitude  61-67   7       a down (7)

    Timeline
      10  the bus starts losing all messages from a to b
      61  a goes down
      65  b announces plan 2 for cycle 68, without a
      68  plan 2 takes effect on b, c
      68  steer runs on b, with 52 cycles of its state lost

    Plan 1, from cycle 0, with everything working
      a  8/10  steer
      b  2/10  steer (standby)
      c  0/5
      sheds nothing

    Plan 2, from cycle 68, without a
      b  8/10  steer
      c  0/5
      sheds standby 1 of steer: each copy needs its own computer, and only b can run the task

    Totals
      highest load in a cycle: a 8/10, b 8/10, c 0/5
      bus messages missed: 52
      commands that a device refused from a second copy of its task: 0

    """
}

test "a cycle later, the task starts from nothing" {
  faults = [fault(:miss(0, 1), 10), fault(:down(0), 62)]
  expect report.run(steering_pair(), Scenario { cycles: 100, faults }) == """
    Functions
      function  kind       served  interruptions  longest  at the end
      attitude  essential  89/100  1              11       served

    Interruptions
      function  cycles  length  why
      attitude  62-72   11      a down (7), steer warming up (4)

    Timeline
      10  the bus starts losing all messages from a to b
      62  a goes down
      66  b announces plan 2 for cycle 69, without a
      69  plan 2 takes effect on b, c
      73  steer runs on b, having started from nothing in cycle 69

    Plan 1, from cycle 0, with everything working
      a  8/10  steer
      b  2/10  steer (standby)
      c  0/5
      sheds nothing

    Plan 2, from cycle 69, without a
      b  8/10  steer
      c  0/5
      sheds standby 1 of steer: each copy needs its own computer, and only b can run the task

    Totals
      highest load in a cycle: a 8/10, b 8/10, c 0/5
      bus messages missed: 53
      commands that a device refused from a second copy of its task: 0

    """
}

test "with a short expiry, a standby's state expires while it waits for the plan" {
  var sample = steering_pair()
  sample.timing.expiry = 7
  expect report.run(sample, Scenario { cycles: 60, faults: [fault(:down(0), 30)] }) == """
    Functions
      function  kind       served  interruptions  longest  at the end
      attitude  essential  49/60   1              11       served

    Interruptions
      function  cycles  length  why
      attitude  30-40   11      a down (7), steer warming up (4)

    Timeline
      30  a goes down
      34  b announces plan 2 for cycle 37, without a
      37  plan 2 takes effect on b, c
      41  steer runs on b, having started from nothing in cycle 37

    Plan 1, from cycle 0, with everything working
      a  8/10  steer
      b  2/10  steer (standby)
      c  0/5
      sheds nothing

    Plan 2, from cycle 37, without a
      b  8/10  steer
      c  0/5
      sheds standby 1 of steer: each copy needs its own computer, and only b can run the task

    Totals
      highest load in a cycle: a 8/10, b 8/10, c 0/5
      bus messages missed: 0
      commands that a device refused from a second copy of its task: 0

    """
}

test "a standby takes over in its next due cycle, with a state that's just short of expiring" {
  var sample = periodic_pair()
  sample.timing.expiry = 9
  expect report.run(sample, Scenario { cycles: 40, faults: [fault(:down(0), 11)] }) == """
    Functions
      function  kind       served  interruptions  longest  at the end
      attitude  essential  32/40   1              8        served
      imaging   optional   19/40   1              21       not served
      downlink  optional   40/40   0              0        served

    Interruptions
      function  cycles  length  why
      attitude  13-20   8       a down (8)
      imaging   19-39   21      shed (21)

    Timeline
      11  a goes down
      15  b announces plan 2 for cycle 18, without a
      18  plan 2 takes effect on b
      21  steer runs on b, with its state intact

    Plan 1, from cycle 0, with everything working
      a  8/10  steer
      b  9/10  steer (standby), capture, transmit
      sheds nothing

    Plan 2, from cycle 18, without a
      b  8/10  steer, transmit
      sheds standby 1 of steer: each copy needs its own computer, and only b can run the task
      sheds imaging: it doesn't fit beside higher-ranked attitude (cost 15, budget 10 on b)

    Totals
      highest load in a cycle: a 8/10, b 9/10
      bus messages missed: 0
      commands that a device refused from a second copy of its task: 0

    """
}

test "once that has expired, each run of its warm-up takes a period" {
  var sample = periodic_pair()
  sample.timing.expiry = 8
  expect report.run(sample, Scenario { cycles: 40, faults: [fault(:down(0), 11)] }) == """
    Functions
      function  kind       served  interruptions  longest  at the end
      attitude  essential  24/40   1              16       served
      imaging   optional   19/40   1              21       not served
      downlink  optional   40/40   0              0        served

    Interruptions
      function  cycles  length  why
      attitude  13-28   16      a down (8), steer warming up (8)
      imaging   19-39   21      shed (21)

    Timeline
      11  a goes down
      15  b announces plan 2 for cycle 18, without a
      18  plan 2 takes effect on b
      29  steer runs on b, having started from nothing in cycle 21

    Plan 1, from cycle 0, with everything working
      a  8/10  steer
      b  9/10  steer (standby), capture, transmit
      sheds nothing

    Plan 2, from cycle 18, without a
      b  8/10  steer, transmit
      sheds standby 1 of steer: each copy needs its own computer, and only b can run the task
      sheds imaging: it doesn't fit beside higher-ranked attitude (cost 15, budget 10 on b)

    Totals
      highest load in a cycle: a 8/10, b 9/10
      bus messages missed: 0
      commands that a device refused from a second copy of its task: 0

    """
}

test "with no faults, each kept task works in every due cycle, however short the expiry" {
  for seed in 0..100 {
    var rng = random.new(seed), sample = random_spacecraft(edit rng)
    sample = with_random_periods(sample, edit rng)
    sample.timing.expiry = 1
    plan = node.first_plan(sample)
    for snapshot in flight(sample, Scenario { cycles: 30 }) {
      for at, task in sample.tasks {
        expect (service.effective_run(sample, snapshot, at) is not none)
          == (plan.primary_of(at) is not none
            and snapshot.cycle % task.cadence.period == task.cadence.phase)
      }
    }
  }
}

// The task and the new state of each copy that ran.
fn states_made(snapshot: Snapshot) -> List<(Size, State)> {
  snapshot.outcomes.filter_map(outcome => outcome).flat_map(outcome => {
    ran = outcome.jobs
      .filter(job => job.activity is :warming_up | :working(_))
      .map(job => job.seat.task)
    ran.map(task => (task, outcome.frame.states[task] else panic("a task that ran has a state")))
  })
}

// This goes by when each state was seen to be made, and not by the date that it carries.
test "whatever goes wrong, no task runs on a state that has expired" {
  set_time_limit(120s)
  has_periods = each(false, true)
  var just_in_time = 0
  for seed in 0..2000 {
    var rng = random.new(seed), sample = random_spacecraft(edit rng)
    if has_periods { sample = with_random_periods(sample, edit rng) }
    expiry = craft.SomeCycles(1 + rng.below(15))
    sample.timing.expiry = expiry
    faults = random_lasting_faults(edit rng, sample)
    scenario = Scenario { cycles: 70, faults, loss_percent: Percent(rng.below(2) * 30), seed }

    var made_in = Map<(Size, Int, Int), Int>()  // by a state's task, birth and runs
    for at, task in sample.tasks {
      made_in[(at, -1, task.warmup)] = task.cadence.phase - task.cadence.period
    }

    for snapshot in flight(sample, scenario) {
      made = states_made(snapshot)
      for (task, state) in made {
        if state.born == snapshot.cycle and state.runs == 1 { continue }
        age = snapshot.cycle - made_in[(task, state.born, state.runs - 1)]
        oldest = sample.tasks[task].cadence.period - 1 + expiry
        expect (seed, age <= oldest) == (seed, true)
        if age == oldest and expiry > 1 { just_in_time += 1 }
      }

      for (task, state) in made { made_in[(task, state.born, state.runs)] = snapshot.cycle }
    }
  }

  expect just_in_time > 50
}
