import random
import ./flights { fault, flight, one_reset, random_costly_spacecraft, random_faults }
import ./judges { work_done }
import ./report
import ./samples { lone_computer, parse, trio, with_costly_turns }
import ./scenario { Scenario }

// The loads from cycle 11, when the lone computer has a plan again.
fn loads(sample: Craft) -> List<Int> {
  flight(sample, one_reset(0, 20, at: 2))[11..]
    .map(snapshot => load(sample, snapshot.outcomes[0]?.jobs else []))
}

test "warm-up runs may cost less than others, or just fill the budget" {
  expect loads(lone_computer(estimate: 0, capture: 10)) == [30, 30, 50, 75, 75, 75, 75, 75, 75]
  expect loads(lone_computer(estimate: 50)) == [100, 100, 100, 75, 75, 75, 75, 75, 75]
}

test "optional work waits for an essential warm-up, and then has all of its own" {
  sample = lone_computer(estimate: 51, capture: 40)
  expect loads(sample) == [71, 71, 71, 85, 85, 75, 75, 75, 75]

  text = report.run(sample, one_reset(0, 20, at: 2))
  expect text.contains("no plan in force (8), estimate warming up (3)\n")
  expect text.contains(
    "no plan in force (8), no room for capture on obc (3), capture warming up (2)\n"
  )
  expect text.contains("highest load in a cycle: obc 85/100\n")
}

test "a warm-up goes before the rest of its function, whichever is listed first" {
  var sample = lone_computer(estimate: 90)
  if each(false, true) { sample.tasks.swap(0, 1) }
  expect loads(sample) == [90, 90, 90, 75, 75, 75, 75, 75, 75]
}

test "an essential task's standby gives way to essential warm-ups, and not to optional ones" {
  sample = lone_computer(estimate: 90, capture: 90)
  standby = Job { seat: Seat { task: 1, role: :standby, computer: 0 }, activity: :standing_by }
  (task, expected) = each((Size(0), 90), (Size(2), 20))
  warmup = Job { seat: Seat { task, role: :primary, computer: 0 }, activity: :warming_up }
  expect load(sample, ration(sample, 100, [standby, warmup])) == expected
}

test "a task that moves partway through its warm-up pays for just the runs that remain" {
  var sample = trio()
  sample.tasks[1].warmup = 5
  sample.tasks[1].warmup_cost = 8

  // b makes two of the runs. c stands by for `steer` throughout, at a cost of 1.
  faults = [fault(:down(1), 2, 1), fault(:cut(1, 1), 5)]
  snapshots = flight(sample, Scenario { cycles: 15, faults })
  expect [1, 2].map(
    me => snapshots.map(snapshot => load(sample, snapshot.outcomes[me]?.jobs else []))
  )
    == [
      [5, 5, 0, 8, 8, 0, 0, 0, 0, 0, 0, 0, 0, 0, 0],
      [1, 1, 1, 1, 1, 1, 1, 1, 1, 1, 9, 9, 9, 6, 6],
    ]
}

test "a copy that's waiting for its state is charged its usual cost" {
  var sample = trio()
  sample.tasks[1].warmup_cost = 8
  faults = [fault(:down(1), 2, 1), fault(:miss(2, 1), 3, 1)]
  expect flight(sample, Scenario { cycles: 7, faults })[3..]
      .map(snapshot => load(sample, snapshot.outcomes[1]?.jobs else []))
    == [5, 8, 8, 5]
}

test "the highest load counts warm-up runs, and only those that are made" {
  sample = parse(`
    {"computers": [
      {"name": "obc", "budget": 100, "devices": ["tracker", "wheels"]},
      {"name": "payload", "budget": 100, "devices": ["camera"]}],
    "functions": [
      {"name": "attitude", "essential": true, "tasks": [
        {"name": "estimate", "cost": 25, "devices": ["tracker"], "warmup": 3, "warmup_cost": 40},
        {"name": "steer", "cost": 20, "devices": ["wheels"], "warmup_cost": 35}]},
      {"name": "imaging", "tasks": [
        {"name": "capture", "cost": 30, "devices": ["camera"], "warmup": 2, "warmup_cost": 55}]}],
    "shed_order": ["imaging"]}
    `)
  expect report.run(sample, one_reset(0, 30)) == """
    Functions
      function  kind       served  interruptions  longest  at the end
      attitude  essential  26/30   1              4        served
      imaging   optional   30/30   0              0        served

    Interruptions
      function  cycles  length  why
      attitude  10-13   4       obc down (1), estimate warming up (3)

    Timeline
      10  obc goes down
      11  obc restarts with its memory wiped
      11  plan 1 takes effect on obc, 11 cycles after it began
      11  steer runs on obc, having started from nothing in cycle 11
      14  estimate runs on obc, having started from nothing in cycle 11

    Plan 1, from cycle 0, with everything working
      obc      45/100  estimate, steer
      payload  30/100  capture
      sheds nothing

    Totals
      highest load in a cycle: obc 60/100, payload 30/100
      bus messages missed: 0
      commands that a device refused from a second copy of its task: 0

    """
}

// Either computer can run `capture`, which costs little while it warms up.
fn camera_pair() -> Craft {
  parse(`
    {"computers": [
      {"name": "obc-a", "budget": 100, "devices": ["camera"]},
      {"name": "obc-b", "budget": 100, "devices": ["camera"]}],
    "functions": [{"name": "imaging", "essential": true, "tasks": [
      {"name": "capture", "cost": 30, "devices": ["camera"], "warmup": 4, "warmup_cost": 10}]}]}
    `)
}

test "a flight that ends with the last warm-up run is charged for no other" {
  expect report.run(camera_pair(), Scenario { cycles: 21, faults: [fault(:down(0), 10)] }) == """
    Functions
      function  kind       served  interruptions  longest  at the end
      imaging   essential  10/21   1              11       not served

    Interruptions
      function  cycles  length  why
      imaging   10-20   11      obc-a down (7), capture warming up (4)

    Timeline
      10  obc-a goes down
      14  obc-b announces plan 2 for cycle 17, without obc-a
      17  plan 2 takes effect on obc-b

    Plan 1, from cycle 0, with everything working
      obc-a  30/100  capture
      obc-b  0/100
      sheds nothing

    Plan 2, from cycle 17, without obc-a
      obc-b  30/100  capture
      sheds nothing

    Totals
      highest load in a cycle: obc-a 30/100, obc-b 10/100
      bus messages missed: 0
      commands that a device refused from a second copy of its task: 0

    """
}

test "the first run after a warm-up is charged in full" {
  expect report.run(camera_pair(), Scenario { cycles: 22, faults: [fault(:down(0), 10)] }) == """
    Functions
      function  kind       served  interruptions  longest  at the end
      imaging   essential  11/22   1              11       served

    Interruptions
      function  cycles  length  why
      imaging   10-20   11      obc-a down (7), capture warming up (4)

    Timeline
      10  obc-a goes down
      14  obc-b announces plan 2 for cycle 17, without obc-a
      17  plan 2 takes effect on obc-b
      21  capture runs on obc-b, having started from nothing in cycle 17

    Plan 1, from cycle 0, with everything working
      obc-a  30/100  capture
      obc-b  0/100
      sheds nothing

    Plan 2, from cycle 17, without obc-a
      obc-b  30/100  capture
      sheds nothing

    Totals
      highest load in a cycle: obc-a 30/100, obc-b 30/100
      bus messages missed: 0
      commands that a device refused from a second copy of its task: 0

    """
}

test "a standby pays for no warm-up, before or after it takes over" {
  var sample = camera_pair()
  sample.tasks[0].warmup_cost = 70
  sample.tasks[0].standbys = 1
  expect report.run(sample, Scenario { cycles: 30, faults: [fault(:down(0), 10)] }) == """
    Functions
      function  kind       served  interruptions  longest  at the end
      imaging   essential  23/30   1              7        served

    Interruptions
      function  cycles  length  why
      imaging   10-16   7       obc-a down (7)

    Timeline
      10  obc-a goes down
      14  obc-b announces plan 2 for cycle 17, without obc-a
      17  plan 2 takes effect on obc-b
      17  capture runs on obc-b, with its state intact

    Plan 1, from cycle 0, with everything working
      obc-a  30/100  capture
      obc-b  30/100  capture (standby)
      sheds nothing

    Plan 2, from cycle 17, without obc-a
      obc-b  30/100  capture
      sheds standby 1 of capture: each copy needs its own computer, and only obc-b can run the task

    Totals
      highest load in a cycle: obc-a 30/100, obc-b 30/100
      bus messages missed: 0
      commands that a device refused from a second copy of its task: 0

    """
}

test "warm-up runs that take turns are charged in their own cycles" {
  faults = [fault(:down(1), 10, 1)]
  expect report.run(with_costly_turns(), Scenario { cycles: 30, faults }) == """
    Functions
      function  kind       served  interruptions  longest  at the end
      power     essential  30/30   0              0        served
      thermal   essential  29/30   1              1        served
      imaging   essential  24/30   1              6        served
      downlink  essential  28/30   1              2        served

    Interruptions
      function  cycles  length  why
      thermal   10-10   1       payload down (1)
      imaging   10-15   6       payload down (2), capture warming up (4)
      downlink  11-12   2       transmit warming up (2)

    Timeline
      10  payload goes down
      11  payload restarts with its memory wiped
      11  plan 1 takes effect on payload, 11 cycles after it began
      11  heat runs on payload, having started from nothing in cycle 11
      13  transmit runs on payload, having started from nothing in cycle 11
      16  capture runs on payload, having started from nothing in cycle 12

    Plan 1, from cycle 0, with everything working
      obc      15/100  charge
      payload  40/200  heat, capture, transmit
      sheds nothing

    Totals
      highest load in a cycle: obc 15/100, payload 60/200
      bus messages missed: 0
      commands that a device refused from a second copy of its task: 0

    """
}

test "the cost of warm-ups changes nothing in a flight, until it would break a budget" {
  set_time_limit(120s)
  var clashes = 0
  for seed in 0..600 {
    var rng = random.new(seed)
    sample = random_costly_spacecraft(edit rng)
    var plain = copy sample
    for edit task in plain.tasks { task.warmup_cost = task.cost }
    scenario = Scenario { cycles: 60, faults: random_faults(edit rng, sample) }
    usual = flight(plain, scenario)
    clash = usual.find_where(snapshot => positions(sample.computers.size).any(me => {
      load(sample, snapshot.outcomes[me]?.jobs else []) > sample.computers[me].budget
    }))

    end = clash else usual.size
    expect (seed, work_done(flight(sample, scenario)[..end]) == work_done(usual[..end]))
      == (seed, true)
    if clash is not none { clashes += 1 }
  }

  expect 50 < clashes < 500
}
