import ./cadence { Cadence }
import ./craft { Computer, Cycles, SomeCycles }
import ./flights {
  announcements, authors, driver, fault, flight, interruptions_of, obstacle, obstacles,
}
import ./report
import ./samples {
  camera, pair_and_bystander, parse, satellite, satellite_with_spare, trio, with_understudy,
}
import ./scenario { Fault, Scenario }
import ./simulation { Snapshot }

const a: Size = 0
const b: Size = 1
const c: Size = 2
const d: Size = 3
const wheels: Size = 0
const radio: Size = 1

// From cycle 10, b leads a and c, and d is in touch with c alone.
fn behind_a_follower() -> List<Fault> {
  [fault(:miss(d, a), 10), fault(:miss(d, b), 10), fault(:miss(c, a), 10)]
}

fn cycles_lost(sample: Craft, snapshots: [Snapshot]) -> List<Int> {
  positions(sample.functions.size).map(function => {
    snapshots.count(snapshot => obstacle(sample, snapshot, function) is not none)
  })
}

test "a computer that hears only a follower steps in for just what's lost" {
  sample = with_understudy()
  faults = behind_a_follower()
    + [fault(:miss(a, d), 10), fault(:miss(b, d), 10), fault(:cut(b, radio), 50)]
  snapshots = flight(sample, Scenario { cycles: 100, faults })
  expect announcements(snapshots) == [(14, b), (51, b), (57, d)]
  expect cycles_lost(sample, snapshots) == [0, 10, 40]
}

// a runs `steer` and b runs `uplink`. Either could run the other's task in place of its own.
fn busy_pair() -> Craft {
  parse(`
    {"computers": [
      {"name": "a", "budget": 12, "devices": ["wheels", "radio"]},
      {"name": "b", "budget": 10, "devices": ["wheels", "radio"]}],
    "functions": [
      {"name": "attitude", "essential": true, "tasks": [
        {"name": "steer", "cost": 8, "devices": ["wheels"], "warmup": 20}]},
      {"name": "command", "essential": true, "tasks": [{"name": "uplink", "cost": 8, "devices": ["radio"]}]}]}
    `)
}

test "a computer with no optional work lets go of its function once another copy has warmed up" {
  sample = busy_pair()
  snapshots = flight(sample, Scenario { cycles: 100, faults: [fault(:miss(a, none), 10)] })
  expect announcements(snapshots) == [(13, b), (33, a)]
  expect cycles_lost(sample, snapshots) == [0, 20]
}

test "it lets go right after the last run that the other copy can't cover, whatever the period" {
  (period, warmup) = (each(1, 2, 5, 20), each(0, 1, 3))
  cadence = Cadence { period: SomeCycles(period), phase: Cycles(each(0..period)) }
  var sample = busy_pair()
  sample.tasks[0].warmup = Cycles(warmup)
  sample.tasks[0].cadence = cadence
  scenario = Scenario { cycles: 130, faults: [fault(:miss(a, none), 10)] }
  snapshots = flight(sample, scenario)
  expect obstacles(sample, snapshots, 0).all(found => found is none)

  // b starts from nothing in cycle 16. With no period, this warm-up would end with the same run.
  last_cold_run = cadence.next_due(16) + (warmup - 1) * period
  var plain = busy_pair()
  plain.tasks[0].warmup = Cycles(if warmup == 0 { 0 } else { last_cold_run + 1 - 16 })
  expect announcements(snapshots) == announcements(flight(plain, scenario))
}

test "a computer steps in just as soon when the function that it leaves to others is between runs" {
  var sample = with_understudy()
  sample.tasks[0].warmup = 2
  sample.tasks[0].cadence =
    each(Cadence {}, Cadence { period: 100, phase: Cycles(each(0, 55, 99)) })
  faults = [fault(:miss(d, none), 10), fault(:cut(b, radio), 50)]
  snapshots = flight(sample, Scenario { cycles: 400, faults })
  expect announcements(snapshots[53..]) == [(54, d)]
  expect obstacles(sample, snapshots, 0).all(found => found is none)
}

test "a computer steps in beside its other work, if they're due in different cycles" {
  var sample = with_understudy()
  (phase, imaging_lost) = each((0, true), (1, false))
  sample.tasks[1].cadence = Cadence { period: 2 }
  sample.tasks[2].cadence = Cadence { period: 4, phase: Cycles(phase) }
  faults = behind_a_follower() + [fault(:cut(b, radio), 50)]
  sample.computers[d].devices.retain(device => device != wheels)
  snapshots = flight(sample, Scenario { cycles: 100, faults })
  expect positions(3).map(function => obstacles(sample, snapshots, function)[99] is not none)
    == [false, false, imaging_lost]
}

test "a computer takes back an earlier function that it left to others, if they lose it" {
  sample = with_understudy()
  on_bus: List<Fault> = each([fault(:miss(d, none), 10)], behind_a_follower())
  faults = on_bus + [fault(:cut(b, radio), 30), fault(each(:cut(a, wheels), :down(a)), 50)]
  late = flight(sample, Scenario { cycles: 100, faults })[62..]
  expect cycles_lost(sample, late) == [0, 38, 38] and announcements(late) == []
}

test "computers that know of each other step in one at a time" {
  var sample = with_understudy()
  (e, f) = (Size(4), Size(5))
  for name in ["e", "f"] {
    sample.computers.push(Computer { ..copy sample.computers[d], name })
  }

  // Each of the three is heard only by the next.
  var faults: List<Fault> = [fault(:cut(a, wheels), 50), fault(:cut(b, radio), 50)]
  for (from, next) in [(d, e), (e, f), (f, d)] {
    faults += positions(6).filter(to => to != next).map(to => fault(:miss(from, to), 10))
  }

  snapshots = flight(sample, Scenario { cycles: 100, faults })
  expect announcements(snapshots[50..]) == [(52, a), (54, d), (58, e)]
  expect cycles_lost(sample, snapshots)[..2] == [7, 11]
}

test "a group leaves a function to a deaf computer that runs it, to make room for another" {
  var sample = with_understudy()
  sample.computers[a].devices = [wheels, radio]
  faults = [fault(:miss(none, d), 10), fault(:down(b), 50)]
  expect cycles_lost(sample, flight(sample, Scenario { cycles: 100, faults }))[..2] == [0, 7]
}

// If leaders answered a stopgap with new plans, one group's work would look lost to another.
test "three groups that each hear of the others don't keep trading functions" {
  sample = parse(`
    {"timing": {"silence": 1, "notice": 4}, "computers": [
      {"name": "a", "budget": 9, "devices": ["p", "q", "s"]},
      {"name": "b", "budget": 13, "devices": ["p", "q", "r", "s", "t"]},
      {"name": "c", "budget": 6, "devices": ["r", "s", "t"]},
      {"name": "d", "budget": 11, "devices": ["p", "r"]},
      {"name": "e", "budget": 10, "devices": ["p", "t"]},
      {"name": "f", "budget": 12, "devices": ["p", "r", "s"]}],
    "functions": [
      {"name": "f0", "essential": true, "tasks": [{"name": "t0", "cost": 7, "devices": ["p"], "warmup": 1}]},
      {"name": "f1", "essential": true, "tasks": [{"name": "t1", "cost": 7}]},
      {"name": "f2", "essential": true, "tasks": [{"name": "t2", "cost": 4}, {"name": "t3", "cost": 6, "devices": ["q"]}]},
      {"name": "f3", "essential": true, "tasks": [{"name": "t4", "cost": 1}, {"name": "t5", "cost": 4, "devices": ["r"], "warmup": 2}]},
      {"name": "f4", "essential": true, "tasks": [{"name": "t6", "cost": 2}, {"name": "t7", "cost": 7, "devices": ["s"], "warmup": 1}]},
      {"name": "f5", "essential": true, "tasks": [{"name": "t8", "cost": 6, "devices": ["t"], "warmup": 2}]}]}
    `)
  hears: List<List<Size>> = [[1, 4, 5], [2], [0, 4, 5], [1, 4, 5], [0], [1, 2, 3, 4]]
  faults = positions(6).flat_map(to => {
    positions(6).filter(from => not hears[to].has(from)).map(from => fault(:miss(from, to), 10))
  })

  late = flight(sample, Scenario { cycles: 100, faults })[60..]
  expect announcements(late) == [] and cycles_lost(sample, late).sum() == 0
}

test "a computer doesn't let go of a function for a copy whose warm-up is held up" {
  // From cycle 16, b only has room to warm up `steer` in every other cycle.
  sample = parse(`
    {"computers": [
      {"name": "a", "budget": 12, "devices": ["wheels", "radio"]},
      {"name": "b", "budget": 10, "devices": ["wheels", "radio", "battery"]}],
    "functions": [
      {"name": "power", "essential": true, "tasks": [
        {"name": "charge", "cost": 2, "devices": ["battery"], "period": 2}]},
      {"name": "attitude", "essential": true, "tasks": [
        {"name": "steer", "cost": 8, "devices": ["wheels"], "warmup": 20, "warmup_cost": 9}]},
      {"name": "command", "essential": true, "tasks": [{"name": "uplink", "cost": 8, "devices": ["radio"]}]}]}
    `)
  snapshots = flight(sample, Scenario { cycles: 100, faults: [fault(:miss(a, none), 10)] })
  expect obstacles(sample, snapshots, 1).count(found => found is not none) == 0
  expect announcements(snapshots) == [(13, b), (60, a)]
}

test "the report has the plans of both sides when an unheard computer steps in" {
  faults = [fault(:miss(d, none), 10), fault(:cut(b, radio), 50)]
  expect report.run(with_understudy(), Scenario { cycles: 100, faults }) == """
    Functions
      function  kind       served   interruptions  longest  at the end
      attitude  essential  100/100  0              0        served
      command   essential  93/100   1              7        served
      imaging   optional   57/100   1              43       not served

    Interruptions
      function  cycles  length  why
      command   50-56   7       uplink cut off on b (5), shed (2)
      imaging   57-99   43      shed (43)

    Timeline
      10  the bus starts losing all messages from d
      13  a announces plan 2 for cycle 16, without d
      16  plan 2 takes effect on a, b, c
      50  b loses its link to radio
      52  a announces plan 3 for cycle 55, without d, b's link to radio
      54  d announces plan 4 for cycle 57, without a, b, c
      55  plan 3 takes effect on a, b, c
      57  plan 4 takes effect on d
      57  uplink runs on d, with its state intact

    Plan 1, from cycle 0, with everything working
      a  8/10  steer
      b  8/10  uplink
      c  0/10
      d  6/10  capture
      sheds nothing

    Plan 2, from cycle 16, without d
      a  8/10  steer
      b  8/10  uplink
      c  0/10
      sheds imaging: capture needs a computer that reaches camera, and none does

    Plan 3, from cycle 55, without d, b's link to radio
      a  8/10  steer
      b  0/10
      c  0/10
      sheds command (ESSENTIAL): uplink needs a computer that reaches radio, and none does
      sheds imaging: capture needs a computer that reaches camera, and none does

    Plan 4, from cycle 57, without a, b, c
      d  8/10  uplink
      sheds attitude (ESSENTIAL): it's left to computers outside this plan, which were heard to run it
      sheds imaging: it doesn't fit beside higher-ranked command (cost 14, budget 10 on d)

    Totals
      highest load in a cycle: a 8/10, b 8/10, c 0/10, d 8/10
      bus messages missed: 270
      commands that a device refused from a second copy of its task: 0

    """
}

test "a computer that isn't heard keeps up a task that no other could run" {
  faults = [fault(:cut(2, camera), 0), fault(:miss(1, none), 5)]
  expect driver(camera, faults) == "b".repeat(30)
}

test "an unheard computer makes no plan for an essential function that it couldn't run" {
  // Nobody hears payload, and then the only two computers that reach the wheels lose them.
  faults = [fault(:miss(2, none), 10), fault(:cut(0, wheels), 30), fault(:cut(1, wheels), 30)]
  expect not authors(flight(satellite(), Scenario { cycles: 60, faults })).has(2)
}

test "an unheard computer takes over the essential functions that the others lose" {
  (attitude, command) = (Size(1), Size(2))
  failure = [fault(:miss(1, each(none, some(Size(2)))), 10), fault(:down(0), 50)]
  expect interruptions_of(satellite(), attitude, failure, 200) == ["50: obc-a down 7, shed 2"]
  expect interruptions_of(satellite(), command, failure, 200)
    == ["50: obc-a down 7, shed 2, uplink warming up 3"]

  cut = [fault(:miss(1, none), 10), fault(:cut(0, wheels), 50)]
  expect interruptions_of(satellite(), attitude, cut, 200)
    == ["50: steer cut off on obc-a 4, shed 3"]
  expect interruptions_of(satellite(), command, cut, 200) == []
}

test "a computer that's left out gives up its optional work for a lost essential function" {
  on_bus: List<Fault> = each([fault(:miss(d, none), 10)], behind_a_follower())
  sample = with_understudy()
  snapshots = flight(sample, Scenario { cycles: 100, faults: on_bus + [fault(:cut(b, radio), 50)] })

  (attitude, command, imaging) = (Size(0), Size(1), Size(2))
  expect snapshots.all(snapshot => obstacle(sample, snapshot, attitude) is none)
  expect snapshots[..50].all(snapshot => obstacle(sample, snapshot, imaging) is none)
  for snapshot in snapshots[62..] {
    expect obstacle(sample, snapshot, command) is none
    expect obstacle(sample, snapshot, imaging) == :shed
  }

  expect announcements(snapshots[62..]) == []
}

test "a group that the others don't hear takes over as a lone computer does" {
  (obc_a, obc_b, payload, obc_c) = (Size(0), Size(1), Size(2), Size(3))
  attitude: Size = 1
  var faults: List<Fault> = [fault(:cut(obc_a, wheels), 50)]
  for from in [obc_b, obc_c] {
    for to in [obc_a, payload] { faults.push(fault(:miss(from, to), 10)) }
  }

  expect interruptions_of(satellite_with_spare(), attitude, faults, 200) == ["54: shed 4"]
}

// Only the leader's plan takes attitude off b, and c doesn't wait for b to repeat that plan.
test "a computer that's unheard from launch still takes over by cycle 12" {
  sample = parse(`
    {"computers": [
      {"name": "a", "budget": 1, "devices": ["panels"]},
      {"name": "b", "budget": 10, "devices": ["wheels"]},
      {"name": "c", "budget": 10, "devices": ["wheels"]}],
    "functions": [
      {"name": "power", "essential": true, "tasks": [
        {"name": "track", "cost": 1, "devices": ["panels"]}, {"name": "forecast", "cost": 7}]},
      {"name": "attitude", "essential": true, "tasks": [
        {"name": "steer", "cost": 8, "devices": ["wheels"]}]}]}
    `)
  expect interruptions_of(sample, 1, [fault(:miss(2, none), 0)]) == ["7: shed 3"]
}

test "an unheard computer keeps its optional work while the others cope" {
  downlink: Size = 4
  expect interruptions_of(
    satellite(),
    downlink,
    [fault(:miss(1, none), 10), fault(:down(2), 50)],
    200,
  ) == []

  // Here c has to take over from a, and b waits long enough to hear that it will.
  expect interruptions_of(trio(), 1, [
    fault(:miss(1, none), 2),
    fault(:cut(2, 1), 2),
    fault(:down(0), 15),
  ]) == []
}

test "an unheard computer makes no plan while the essential functions are served" {
  faults = [fault(:miss(1, none), 10)]
  expect report.run(pair_and_bystander(), Scenario { cycles: 60, faults }) == """
    Functions
      function  kind       served  interruptions  longest  at the end
      attitude  essential  60/60   0              0        served
      imaging   optional   60/60   0              0        served

    Interruptions
      none

    Timeline
      10  the bus starts losing all messages from b
      13  a announces plan 2 for cycle 16, without b
      16  plan 2 takes effect on a, c

    Plan 1, from cycle 0, with everything working
      a  8/10  steer
      b  8/10  steer (standby), capture
      c  0/5
      sheds nothing

    Plan 2, from cycle 16, without b
      a  8/10  steer
      c  0/5
      sheds standby 1 of steer: each copy needs its own computer, and only a can run the task
      sheds imaging: capture needs a computer that reaches camera, and none does

    Totals
      highest load in a cycle: a 8/10, b 8/10, c 0/5
      bus messages missed: 100
      commands that a device refused from a second copy of its task: 0

    """
}

test "a computer that's in touch with only a follower makes no plan while nothing is lost" {
  faults = behind_a_follower()
  expect report.run(with_understudy(), Scenario { cycles: 100, faults }) == """
    Functions
      function  kind       served   interruptions  longest  at the end
      attitude  essential  100/100  0              0        served
      command   essential  100/100  0              0        served
      imaging   optional   100/100  0              0        served

    Interruptions
      none

    Timeline
      10  the bus starts losing all messages from d to a
      10  the bus starts losing all messages from d to b
      10  the bus starts losing all messages from c to a
      14  b announces plan 2 for cycle 17, without d
      17  plan 2 takes effect on a, b, c

    Plan 1, from cycle 0, with everything working
      a  8/10  steer
      b  8/10  uplink
      c  0/10
      d  6/10  capture
      sheds nothing

    Plan 2, from cycle 17, without d
      a  8/10  steer
      b  8/10  uplink
      c  0/10
      sheds imaging: capture needs a computer that reaches camera, and none does

    Totals
      highest load in a cycle: a 8/10, b 8/10, c 0/10, d 6/10
      bus messages missed: 270
      commands that a device refused from a second copy of its task: 0

    """
}

test "the report explains all that's left out by the plan of a computer that steps in" {
  on_bus: List<Fault> = each([fault(:miss(d, none), 10)], behind_a_follower())
  text = report.run(with_understudy(), Scenario {
    cycles: 100,
    faults: on_bus + [fault(:cut(1, 1), 50)],
  })

  expect text.contains("""
    without a, b, c
      d  8/10  uplink
      sheds attitude (ESSENTIAL): it's left to computers outside this plan, which were heard to run it
      sheds imaging: it doesn't fit beside higher-ranked command (cost 14, budget 10 on d)

    Totals
    """)
}
