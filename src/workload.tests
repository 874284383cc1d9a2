import ./flights { announcements, fault, flight, obstacles, one_reset }
import ./report
import ./samples { lone_computer, trio, with_long_warmup }
import ./scenario { Scenario }

// The loads from cycle 11, when the lone computer has a plan again.
fn loads(sample: Craft) -> List<Int> {
  flight(sample, one_reset(0, 20, at: 2))[11..]
    .map(snapshot => load(sample, snapshot.outcomes[0]?.jobs else []))
}

test "warm-up runs may cost less than others, or just fill the budget" {
  expect loads(lone_computer(estimate: 0, capture: 10)) == [30, 30, 50, 75, 75, 75, 75, 75, 75]
  expect loads(lone_computer(estimate: 50)) == [100, 100, 100, 75, 75, 75, 75, 75, 75]
}

test "optional work waits for an essential warm-up, and then has all of its own" {
  sample = lone_computer(estimate: 51, capture: 40)
  expect loads(sample) == [71, 71, 71, 85, 85, 75, 75, 75, 75]

  text = report.run(sample, one_reset(0, 20, at: 2))
  expect text.contains("no plan in force (8), estimate warming up (3)\n")
  expect text.contains(
    "no plan in force (8), no room for capture on obc (3), capture warming up (2)\n"
  )
  expect text.contains("highest load in a cycle: obc 85/100\n")
}

test "a warm-up goes before the rest of its function, whichever is listed first" {
  var sample = lone_computer(estimate: 90)
  if each(false, true) { sample.tasks.swap(0, 1) }
  expect loads(sample) == [90, 90, 90, 75, 75, 75, 75, 75, 75]
}

test "an essential task's standby gives way to essential warm-ups, and not to optional ones" {
  sample = lone_computer(estimate: 90, capture: 90)
  standby = Job { seat: Seat { task: 1, role: :standby, computer: 0 }, activity: :standing_by }
  (task, expected) = each((Size(0), 90), (Size(2), 20))
  warmup = Job { seat: Seat { task, role: :primary, computer: 0 }, activity: :warming_up }
  expect load(sample, ration(sample, 100, [standby, warmup])) == expected
}

test "a task that moves partway through its warm-up pays for just the runs that remain" {
  var sample = trio()
  sample.tasks[1].warmup = 5
  sample.tasks[1].warmup_cost = 8

  // b makes two of the runs. c stands by for `steer` throughout, at a cost of 1.
  faults = [fault(:down(1), 2, 1), fault(:cut(1, 1), 5)]
  snapshots = flight(sample, Scenario { cycles: 15, faults })
  expect [1, 2].map(
    me => snapshots.map(snapshot => load(sample, snapshot.outcomes[me]?.jobs else []))
  )
    == [
      [5, 5, 0, 8, 8, 0, 0, 0, 0, 0, 0, 0, 0, 0, 0],
      [1, 1, 1, 1, 1, 1, 1, 1, 1, 1, 9, 9, 9, 6, 6],
    ]
}

test "a copy that's waiting for its state is charged its usual cost" {
  var sample = trio()
  sample.tasks[1].warmup_cost = 8
  faults = [fault(:down(1), 2, 1), fault(:miss(2, 1), 3, 1)]
  expect flight(sample, Scenario { cycles: 7, faults })[3..]
      .map(snapshot => load(sample, snapshot.outcomes[1]?.jobs else []))
    == [5, 8, 8, 5]
}

test "optional work gives way to an essential task that a warm-up crowds out, and then returns" {
  sample = with_long_warmup()
  scenario = one_reset(0, 1000)
  snapshots = flight(sample, scenario)
  expect obstacles(sample, snapshots, 0)[511..].all(found => found is none)
  expect obstacles(sample, snapshots, 1)[23..].all(found => found is none)
  expect obstacles(sample, snapshots, 2)[23..511].all(found => found == :shed)
  expect obstacles(sample, snapshots, 2)[523..].all(found => found is none)
  expect report.run(sample, scenario).contains(
    "sheds science: it doesn't fit beside higher-ranked attitude, command (cost 200 with estimate warming up,"
  )
}

// How long `uplink` is kept out by a reset of a, and how many plans that prompts.
fn outage(sample: Craft) -> (Int, Int) {
  snapshots = flight(sample, one_reset(0, 100))
  (
    obstacles(sample, snapshots, 1).count(found => found is some(:crowded_out(_, _))),
    announcements(snapshots).size,
  )
}

test "a warm-up only prompts a plan if it lasts for more than `notice` cycles" {
  var sample = with_long_warmup()
  (warmup, plans) = each((3, 0), (4, 2))
  sample.tasks[0].warmup = craft.Cycles(warmup)
  expect outage(sample) == (warmup, plans)
}

test "short warm-ups that follow each other are seen coming from the first missed run" {
  var sample = with_long_warmup()
  sample.timing.notice = 15
  sample.tasks[0].warmup = 15
  sample.tasks[0].cost = 1
  for name in ["steer", "trim"] {
    sample.tasks.insert(1, craft.Task { ..copy sample.tasks[0], name, devices: [] })
  }

  sample.computers[0].devices = [0]
  sample.computers[1] = craft.Computer { name: "b", budget: 89, devices: [1] }
  sample.tasks[4] = craft.Task { ..copy sample.tasks[4], cost: 89, devices: [1] }
  expect outage(sample).0 == 18
}

test "a task that's waiting to warm up moves to where there's room for that, and isn't sent back early" {
  var sample = with_long_warmup()
  sample.computers.push(craft.Computer { name: "c", budget: 19, devices: [] })
  sample.tasks[1] = craft.Task {
    ..copy sample.tasks[1],
    cost: 15,
    warmup: 5,
    warmup_cost: each(60, 95),
  }

  expect outage(sample).0 == 6
}

test "whichever messages are lost, a computer with room takes over a task that's crowded out" {
  var sample = with_long_warmup()
  sample.computers.push(craft.Computer { name: "c", budget: 0, devices: [] })
  links: List<(Size, Size)> = [(0, 1), (1, 0), (0, 2), (2, 0), (1, 2), (2, 1)]
  lost = links.filter(_ => each(false, true))
  faults = lost.map(((from, to)) => fault(:miss(from, to), 1)) + [fault(:down(0), 30, 1)]
  snapshots = flight(sample, Scenario { cycles: 120, faults })
  expect obstacles(sample, snapshots, 1)[70..].all(found => found is none)
  expect announcements(snapshots[70..]) == []
}

test "a computer that returns is asked to take the task as soon as it's planned for" {
  var sample = with_long_warmup()
  sample.timing.notice = 15
  faults = [fault(:down(0), 10, 1), fault(:down(1), 10, 90)]
  snapshots = flight(sample, Scenario { cycles: 200, faults })
  expect obstacles(sample, snapshots, 1)[100 + 3 + 15 + 6..].all(found => found is none)
}

test "a task that stalled stays out of the warm-up's way, at any timing and beside one that can't" {
  var sample = with_long_warmup()
  sample.tasks.insert(1, craft.Task {
    ..copy sample.tasks[1],
    name: "listen",
    function: 0,
    devices: [1],
  })

  sample.tasks[2].warmup = 3
  sample.tasks[2].warmup_cost = 95
  sample.timing = craft.Timing { silence: each(1, 7), notice: each(2, 15), expiry: each(1, 60) }
  restart = each(11, 12)
  faults = [fault(:down(0), 10, craft.SomeCycles(restart - 10))]
  snapshots = flight(sample, Scenario { cycles: 560, faults })
  limit = restart + sample.timing.silence + sample.timing.notice + 6 + 3
  expect obstacles(sample, snapshots, 1)[limit..].all(found => found is none)
  expect obstacles(sample, snapshots, 2)[540..].all(found => found is none)
}

test "the report follows a crowded-out task to another computer, and back" {
  scenario = one_reset(0, 1000)
  expect report.run(with_long_warmup(), scenario) == """
    Functions
      function  kind       served    interruptions  longest  at the end
      attitude  essential  499/1000  1              501      served
      command   essential  993/1000  1              7        served
      science   optional   502/1000  1              498      served

    Interruptions
      function  cycles  length  why
      attitude  10-510  501     a down (1), estimate warming up (500)
      command   10-16   7       a down (1), no room for uplink on a (6)
      science   17-514  498     shed (498)

    Timeline
      10   a goes down
      11   a restarts with its memory wiped
      11   plan 1 takes effect on a, 11 cycles after it began
      14   b announces plan 2 for cycle 17, with everything working, allowing for the warm-up of estimate
      17   plan 2 takes effect on a, b
      17   uplink runs on b, having started from nothing in cycle 17
      511  estimate runs on a, having started from nothing in cycle 11
      512  a announces plan 3 for cycle 515, with everything working
      515  plan 3 takes effect on a, b
      515  uplink runs on a, with its state intact
      515  sample runs on b, having started from nothing in cycle 515

    Plan 1, from cycle 0, with everything working
      a  40/100  estimate, uplink
      b  90/100  sample
      sheds nothing

    Plan 2, from cycle 17, with everything working, allowing for the warm-up of estimate
      a  20/100  estimate
      b  20/100  uplink
      sheds science: it doesn't fit beside higher-ranked attitude, command (cost 200 with estimate warming up, budget 200 on a, b, but no division among them works)

    Plan 3, from cycle 515, with everything working
      a  40/100  estimate, uplink
      b  90/100  sample
      sheds nothing

    Totals
      highest load in a cycle: a 90/100, b 90/100
      bus messages missed: 0
      commands that a device refused from a second copy of its task: 0

    """
}
