import ./flights { fault, flight, one_reset }
import ./report
import ./samples { lone_computer, trio }
import ./scenario { Scenario }

// The loads from cycle 11, when the lone computer has a plan again.
fn loads(sample: Craft) -> List<Int> {
  flight(sample, one_reset(0, 20, at: 2))[11..]
    .map(snapshot => load(sample, snapshot.outcomes[0]?.jobs else []))
}

test "warm-up runs may cost less than others, or just fill the budget" {
  expect loads(lone_computer(estimate: 0, capture: 10)) == [30, 30, 50, 75, 75, 75, 75, 75, 75]
  expect loads(lone_computer(estimate: 50)) == [100, 100, 100, 75, 75, 75, 75, 75, 75]
}

test "optional work waits for an essential warm-up, and then has all of its own" {
  sample = lone_computer(estimate: 51, capture: 40)
  expect loads(sample) == [71, 71, 71, 85, 85, 75, 75, 75, 75]

  text = report.run(sample, one_reset(0, 20, at: 2))
  expect text.contains("no plan in force (8), estimate warming up (3)\n")
  expect text.contains(
    "no plan in force (8), no room for capture on obc (3), capture warming up (2)\n"
  )
  expect text.contains("highest load in a cycle: obc 85/100\n")
}

test "a warm-up goes before the rest of its function, whichever is listed first" {
  var sample = lone_computer(estimate: 90)
  if each(false, true) { sample.tasks.swap(0, 1) }
  expect loads(sample) == [90, 90, 90, 75, 75, 75, 75, 75, 75]
}

test "an essential task's standby gives way to essential warm-ups, and not to optional ones" {
  sample = lone_computer(estimate: 90, capture: 90)
  standby = Job { seat: Seat { task: 1, role: :standby, computer: 0 }, activity: :standing_by }
  (task, expected) = each((Size(0), 90), (Size(2), 20))
  warmup = Job { seat: Seat { task, role: :primary, computer: 0 }, activity: :warming_up }
  expect load(sample, ration(sample, 100, [standby, warmup])) == expected
}

test "a task that moves partway through its warm-up pays for just the runs that remain" {
  var sample = trio()
  sample.tasks[1].warmup = 5
  sample.tasks[1].warmup_cost = 8

  // b makes two of the runs. c stands by for `steer` throughout, at a cost of 1.
  faults = [fault(:down(1), 2, 1), fault(:cut(1, 1), 5)]
  snapshots = flight(sample, Scenario { cycles: 15, faults })
  expect [1, 2].map(
    me => snapshots.map(snapshot => load(sample, snapshot.outcomes[me]?.jobs else []))
  )
    == [
      [5, 5, 0, 8, 8, 0, 0, 0, 0, 0, 0, 0, 0, 0, 0],
      [1, 1, 1, 1, 1, 1, 1, 1, 1, 1, 9, 9, 9, 6, 6],
    ]
}

test "a copy that's waiting for its state is charged its usual cost" {
  var sample = trio()
  sample.tasks[1].warmup_cost = 8
  faults = [fault(:down(1), 2, 1), fault(:miss(2, 1), 3, 1)]
  expect flight(sample, Scenario { cycles: 7, faults })[3..]
      .map(snapshot => load(sample, snapshot.outcomes[1]?.jobs else []))
    == [5, 8, 8, 5]
}
