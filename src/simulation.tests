import ./flights { fault, flight, random_faults, random_spacecraft }
import ./judges { work_done }
import ./samples { camera, trio, wheel }
import ./scenario { Fault, Percent }

test "a task with two devices runs where it reaches both, and drives both" {
  var sample = trio()
  sample.tasks[0].devices = [wheel, camera]
  sample.tasks[1].devices = []
  snapshots = flight(sample, Scenario { cycles: 30, faults: [fault(:cut(1, camera), 5)] })
  expect [4, 5, 29].map(
    cycle => snapshots[cycle].devices.map(traffic => traffic.obeyed?.computer else 9)
  ) == [[1, 1], [9, 9], [2, 2]]
}

// How many frames are missed in each cycle. After the first, the trio's computers are due six.
fn missed(loss_percent: Percent, seed: Int) -> List<Int> {
  flight(trio(), Scenario { cycles: 1001, loss_percent, seed })
    .map(snapshot => snapshot.frames_missed)
}

test "the bus loses its share of messages, and the seed says which" {
  percent = Percent(each(5, 30, 80))
  expect (missed(percent, 1).sum() - 60 * percent).abs() <= 120
  expect missed(percent, 1) == missed(percent, 1) and missed(percent, 1) != missed(percent, 2)
}

test "on a dead bus every computer runs the essential task, and the device obeys one" {
  last = flight(trio(), Scenario { cycles: 30, loss_percent: 100 })[29].devices[wheel]
  expect last.sent.size == 3 and last.obeyed?.computer == 0
}

test "faults have the same effect however long after launch they begin" {
  set_time_limit(120s)
  delay = 20
  for seed in 0..1000 {
    var rng = random.new(seed)
    sample = random_spacecraft(edit rng)

    // No message is due in cycle 0, so none can be missed then.
    early = random_faults(edit rng, sample).map(each => {
      first = if each.trouble is :miss(_, _) { 1 } else { 0 }
      Fault { ..each, at: craft.Cycles(first + rng.below(8)) }
    })

    late = early.map(each => Fault { ..each, at: craft.Cycles(each.at + delay) })
    is_same = work_done(flight(sample, Scenario { cycles: 40, faults: early }))
      == work_done(flight(sample, Scenario { cycles: 60, faults: late })[delay..])
    expect (seed, is_same) == (seed, true)
  }
}
