// When and where a failed computer's tasks start again.
import ./cadence { Cadence }
import ./craft { Craft }
import ./flights { driver, fault, flight, interruptions_of }
import ./report
import ./samples { camera, pair_and_bystander, parse, satellite, satellite_with_spare, trio, wheel }
import ./scenario { Scenario }

test "a standby takes over with no warm-up, and a task with no standby needs one" {
  expect driver(wheel, [fault(:down(0), 5)]) == "aaaaa.......cccccccccccccccccc"
  expect driver(camera, [fault(:down(1), 5)]) == "bbbbb.........cccccccccccccccc"
}

test "a failed computer's task starts elsewhere silence + notice + 1 cycles later" {
  timing = craft.Timing {
    silence: craft.SomeCycles(each(1..7)),
    notice: craft.SomeCycles(each(1..5)),
  }

  snapshots =
    flight(Craft { ..trio(), timing }, Scenario { cycles: 40, faults: [fault(:down(0), 20)] })
  expect snapshots[20..].find_where(snapshot => snapshot.devices[wheel].obeyed is not none)
    == timing.silence + timing.notice + 1
}

test "with a period, it starts in its next due cycle after that, and warms up a run at a time" {
  (period, phase) = (6, each(0..6))
  var sample = trio()
  for edit task in sample.tasks {
    task.cadence = Cadence { period: 6, phase: craft.Cycles(phase) }
  }

  snapshots = flight(sample, Scenario { cycles: 60, faults: [fault(:down(1), 17)] })
  expect snapshots[17..].first_where(snapshot => snapshot.devices[camera].obeyed is not none)?.cycle
    == 24 + phase + 2 * period
}

test "a failure or a cut link at launch is got over as quickly as a later one" {
  expect driver(wheel, [fault(:down(0), 0)]) == ".......ccccccccccccccccccccccc"
  expect driver(wheel, [fault(:cut(0, wheel), 0)]) == "....cccccccccccccccccccccccccc"
}

test "after a short reset, a task resumes where it was, with its standby's state" {
  expect driver(wheel, [fault(:down(0), 5, 1)]) == "aaaaa.aaaaaaaaaaaaaaaaaaaaaaaa"
}

test "a deaf computer doesn't interrupt the others' work" {
  expect driver(camera, [fault(:miss(none, 0), 5)]) == "b".repeat(30)
  expect not driver(wheel, [fault(:miss(none, 0), 5)]).contains(".")
}

test "a computer that nobody hears carries on until its tasks are taken over" {
  expect driver(camera, [fault(:miss(1, none), 5)]) == "bbbbbbbbbbbbbccccccccccccccccc"
}

test "a computer that comes back leaves the tasks where they went" {
  expect driver(wheel, [fault(:down(0), 2, 10)]) == "aa.......ccccccccccccccccccccc"
}

test "a computer that comes back leaves every copy where it went" {
  sample = satellite_with_spare()
  snapshots = flight(sample, Scenario { cycles: 60, faults: [fault(:down(0), 5, 25)] })
  before = snapshots[29].outcomes[1]?.plan else panic("obc-b has a plan")
  after = snapshots[59].outcomes[1]?.plan else panic("obc-b has a plan")
  expect after.includes(0) and not before.includes(0)
  expect after.arrangement.seats.all(seat => before.arrangement.seats.has(seat))
}

test "the last computer carries on alone" {
  expect driver(wheel, [fault(:down(0), 5), fault(:down(2), 5)]) == "aaaaa...........bbbbbbbbbbbbbb"
}

test "with a deaf bystander, the satellite gets over a failure as soon as it does without" {
  (attitude, command, downlink, science) = (Size(1), Size(2), Size(4), Size(6))
  deaf_payload = [fault(:miss(none, 2), 10), fault(:down(0), 50)]
  expect interruptions_of(satellite(), attitude, deaf_payload, 200) == ["50: obc-a down 7"]
  expect interruptions_of(satellite(), command, deaf_payload, 200)
    == ["50: obc-a down 7, uplink warming up 3"]

  deaf_obc = [fault(:miss(none, 0), 10), fault(:down(2), 50)]
  expect interruptions_of(satellite(), each(downlink, science), deaf_obc, 200)
    == ["50: payload down 7, shed 143"]
}

test "a deaf bystander doesn't hold up a takeover" {
  faults = [fault(:miss(none, 2), 10), fault(:down(0), 30)]
  expect report.run(pair_and_bystander(), Scenario { cycles: 60, faults }) == """
    Functions
      function  kind       served  interruptions  longest  at the end
      attitude  essential  53/60   1              7        served
      imaging   optional   37/60   1              23       not served

    Interruptions
      function  cycles  length  why
      attitude  30-36   7       a down (7)
      imaging   37-59   23      shed (23)

    Timeline
      10  the bus starts losing all messages to c
      13  c announces plan 2 for cycle 16, without a, b
      14  a announces plan 3 for cycle 17, without c
      16  plan 2 takes effect on c
      17  plan 3 takes effect on a, b
      30  a goes down
      34  b announces plan 4 for cycle 37, without a, c
      37  plan 4 takes effect on b
      37  steer runs on b, with its state intact

    Plan 1, from cycle 0, with everything working
      a  8/10  steer
      b  8/10  steer (standby), capture
      c  0/5
      sheds nothing

    Plan 2, from cycle 16, without a, b
      c  0/5
      sheds attitude (ESSENTIAL): steer needs a computer that reaches wheels, and none does
      sheds imaging: capture needs a computer that reaches camera, and none does

    Plan 3, from cycle 17, without c
      a  8/10  steer
      b  8/10  steer (standby), capture
      sheds nothing

    Plan 4, from cycle 37, without a, c
      b  8/10  steer
      sheds standby 1 of steer: each copy needs its own computer, and only b can run the task
      sheds imaging: it doesn't fit beside higher-ranked attitude (cost 14, budget 10 on b)

    Totals
      highest load in a cycle: a 8/10, b 8/10, c 0/5
      bus messages missed: 71
      commands that a device refused from a second copy of its task: 0

    """
}

test "a deaf bystander that's listed first doesn't hold up a takeover at another timing" {
  sample = parse(`
    {"computers": [
      {"name": "c", "budget": 5, "devices": []},
      {"name": "a", "budget": 10, "devices": ["wheels"]},
      {"name": "b", "budget": 10, "devices": ["wheels", "camera"]}],
    "functions": [
      {"name": "attitude", "essential": true, "tasks": [
        {"name": "steer", "cost": 8, "devices": ["wheels"], "warmup": 2}]},
      {"name": "imaging", "tasks": [{"name": "capture", "cost": 6, "devices": ["camera"]}]}],
    "shed_order": ["imaging"],
    "timing": {"silence": 2, "notice": 5}}
    `)
  faults = [fault(:miss(none, 0), 10), fault(:down(1), 30)]
  expect report.run(sample, Scenario { cycles: 60, faults }) == """
    Functions
      function  kind       served  interruptions  longest  at the end
      attitude  essential  50/60   1              10       served
      imaging   optional   38/60   1              22       not served

    Interruptions
      function  cycles  length  why
      attitude  30-39   10      a down (8), steer warming up (2)
      imaging   38-59   22      shed (22)

    Timeline
      10  the bus starts losing all messages to c
      12  c announces plan 2 for cycle 17, without a, b
      13  a announces plan 3 for cycle 18, without c
      17  plan 2 takes effect on c
      18  plan 3 takes effect on a, b
      30  a goes down
      33  b announces plan 4 for cycle 38, without c, a
      38  plan 4 takes effect on b
      40  steer runs on b, having started from nothing in cycle 38

    Plan 1, from cycle 0, with everything working
      c  0/5
      a  8/10  steer
      b  6/10  capture
      sheds nothing

    Plan 2, from cycle 17, without a, b
      c  0/5
      sheds attitude (ESSENTIAL): steer needs a computer that reaches wheels, and none does
      sheds imaging: capture needs a computer that reaches camera, and none does

    Plan 3, from cycle 18, without c
      a  8/10  steer
      b  6/10  capture
      sheds nothing

    Plan 4, from cycle 38, without c, a
      b  8/10  steer
      sheds imaging: it doesn't fit beside higher-ranked attitude (cost 14, budget 10 on b)

    Totals
      highest load in a cycle: c 0/5, a 8/10, b 8/10
      bus messages missed: 71
      commands that a device refused from a second copy of its task: 0

    """
}

test "a computer that's both deaf and unheard is ready for the others to fail" {
  faults = [fault(:miss(1, none), 10), fault(:miss(none, 1), 10), fault(:down(0), 30)]
  expect report.run(pair_and_bystander(), Scenario { cycles: 60, faults }) == """
    Functions
      function  kind       served  interruptions  longest  at the end
      attitude  essential  60/60   0              0        served
      imaging   optional   16/60   1              44       not served

    Interruptions
      function  cycles  length  why
      imaging   16-59   44      shed (44)

    Timeline
      10  the bus starts losing all messages from b
      10  the bus starts losing all messages to b
      13  a announces plan 2 for cycle 16, without b
      13  b announces plan 3 for cycle 16, without a, c
      16  plan 2 takes effect on a, c
      16  plan 3 takes effect on b
      30  a goes down
      30  steer runs on b, with 7 cycles of its state lost
      34  c announces plan 4 for cycle 37, without a, b
      37  plan 4 takes effect on c

    Plan 1, from cycle 0, with everything working
      a  8/10  steer
      b  8/10  steer (standby), capture
      c  0/5
      sheds nothing

    Plan 2, from cycle 16, without b
      a  8/10  steer
      c  0/5
      sheds standby 1 of steer: each copy needs its own computer, and only a can run the task
      sheds imaging: capture needs a computer that reaches camera, and none does

    Plan 3, from cycle 16, without a, c
      b  8/10  steer
      sheds standby 1 of steer: each copy needs its own computer, and only b can run the task
      sheds imaging: it doesn't fit beside higher-ranked attitude (cost 14, budget 10 on b)

    Plan 4, from cycle 37, without a, b
      c  0/5
      sheds attitude (ESSENTIAL): steer needs a computer that reaches wheels, and none does
      sheds imaging: capture needs a computer that reaches camera, and none does

    Totals
      highest load in a cycle: a 8/10, b 8/10, c 0/5
      bus messages missed: 141
      commands that a device refused from a second copy of its task: 14

    """
}
