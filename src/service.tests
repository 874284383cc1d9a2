import random
import ./cadence { Cadence }
import ./craft { Computer }
import ./flights {
  fault, flight, interruptions_of, obstacle, random_faults, random_lasting_faults,
  random_spacecraft,
}
import ./samples { pair_and_bystander, quartet, satellite, trio }
import ./scenario { Percent, Scenario }

test "an interruption is split by what stood in the way" {
  expect interruptions_of(trio(), 0, [fault(:down(1), 5)]) == []
  expect interruptions_of(trio(), 1, [fault(:down(1), 5)]) == ["5: b down 7, snap warming up 2"]
  expect interruptions_of(trio(), 1, [fault(:down(1), 5), fault(:down(2), 5)])
    == ["5: b down 7, shed 18"]
  expect interruptions_of(trio(), 0, [fault(:cut(0, 0), 5)]) == ["5: steer cut off on a 4"]
}

test "separate interruptions are kept apart" {
  expect interruptions_of(trio(), 0, [fault(:down(0), 0, 1), fault(:down(0), 9, 1)])
    == ["0: a down 1", "9: a down 1"]
}

test "what happens in a due cycle stands until the next, and a fault between runs costs nothing" {
  var sample = trio()
  sample.tasks[0].cadence = Cadence { period: 5, phase: 2 }
  expect interruptions_of(sample, 0, [fault(:cut(0, 0), 7, 1)]) == ["7: steer cut off on a 5"]
  expect interruptions_of(sample, 0, [fault(each(:cut(0, 0), :down(0)), each(8, 11), 1)]) == []
}

test "before it's first due, a task is served if the first plan keeps it, and shed otherwise" {
  var sample = trio()
  for edit task in sample.tasks { task.cadence = Cadence { period: 50, phase: 20 } }
  sample.tasks[1].cost = 11
  faults = positions(3).map(computer => fault(:down(computer), 0))
  expect interruptions_of(sample, 0, faults) == ["20: no computer working 10"]
  expect interruptions_of(sample, 1, faults) == ["0: shed 20, no computer working 10"]
}

test "a reset of everything is followed by a time with no plan" {
  expect interruptions_of(trio(), 0, [
    fault(:down(0), 5, 2),
    fault(:down(1), 5, 2),
    fault(:down(2), 5, 2),
  ]) == ["5: no computer working 2, no plan in force 8, steer warming up 4"]
}

test "a restarted task waits for a standby that has fallen silent" {
  faults = [fault(:down(0), 5, 1), fault(:miss(2, none), 5, 2)]
  expect interruptions_of(trio(), 0, faults) == ["5: a down 1, steer awaiting its state 1"]
}

test "of the copies of a task with no devices, the one with the newest plan counts" {
  var sample = trio()
  sample.tasks[0].devices = []
  last = flight(sample, Scenario { cycles: 30, faults: [fault(:miss(0, none), 5)] })[29]
  expect last.outcomes[0]?.jobs.first()?.activity is some(:working(_))
  expect effective_run(sample, last, 0)?.computer == 2
}

test "a group is interrupted when any one of its tasks is" {
  sample = satellite()
  (attitude, steer, wheels) = (Size(1), Size(2), Size(0))
  host = flight(sample, Scenario { cycles: 1 })[0].devices[wheels].obeyed?.computer
    else panic("steer runs")
  faults = [fault(:cut(host, wheels), 5, 1)]
  expect effective_run(sample, flight(sample, Scenario { cycles: 6, faults })[5], steer - 1)
    is not none
  expect interruptions_of(sample, attitude, faults)
    == ["5: steer cut off on {sample.computers[host].name} 1"]
}

test "a function that an unheard computer has taken over is warming up, and not shed" {
  var sample = pair_and_bystander()
  sample.computers.push(Computer { name: "d", budget: 5, devices: [] })
  sample.tasks[0].standbys = 0
  sample.tasks[0].warmup = 20
  expect interruptions_of(sample, 0, [fault(:miss(1, none), 10), fault(:down(0), 40)], 100)
    == ["40: a down 7, shed 2, steer warming up 20"]
}

test "nor is it shed because another of its tasks is between runs" {
  var sample = pair_and_bystander()
  sample.computers.push(Computer { name: "d", budget: 5, devices: [] })
  sample.tasks[0].standbys = 0
  sample.tasks[0].warmup = 5
  sample.tasks[0].cadence = Cadence { period: 4 }
  sample.tasks.push(craft.Task {
    ..copy sample.tasks[0],
    name: "log",
    cost: 1,
    devices: [],
    warmup: 0,
    cadence: Cadence { period: 4, phase: 2 },
  })

  expect interruptions_of(sample, 0, [fault(:miss(1, none), 10), fault(:down(0), 40)], 100)
    == ["40: a down 8, shed 4, steer warming up 20"]
}

test "a function is shed even if more computers were left with the plan that kept it" {
  faults = [fault(:miss(0, none), 2), fault(:miss(3, none), 2), fault(:down(2), 15)]
  expect interruptions_of(quartet(), 1, faults) == ["15: c down 7, shed 8"]
}

test "a function is served just when each of its tasks is working somewhere" {
  set_time_limit(120s)
  for seed in 0..200 {
    var rng = random.new(seed)
    sample = random_spacecraft(edit rng)
    faults = random_faults(edit rng, sample)
    for snapshot in flight(sample, Scenario {
      cycles: 60,
      faults,
      loss_percent: Percent(rng.below(60)),
      seed,
    }) {
      working = snapshot.outcomes
        .filter_map(outcome => outcome)
        .flat_map(outcome => outcome.jobs)
        .filter(job => job.activity is :working(_))
      for function in 0..sample.functions.size {
        expect (obstacle(sample, snapshot, function) is none)
          == sample.tasks_of(function).all(task => working.any(job => job.seat.task == task))
      }
    }
  }
}

test "no function is said to be shed while each of its tasks has a primary at work somewhere" {
  set_time_limit(120s)
  var checked = 0
  for seed in 0..1000 {
    var rng = random.new(seed)
    sample = random_spacecraft(edit rng)
    faults = random_lasting_faults(edit rng, sample)
    for snapshot in flight(sample, Scenario { cycles: 70, faults }) {
      seats = snapshot.outcomes
        .filter_map(outcome => outcome)
        .flat_map(outcome => outcome.jobs.map(job => job.seat))
      taken_on = Set.of(seats.filter(seat => seat.role == :primary).map(seat => seat.task))
      for function in 0..sample.functions.size {
        if obstacle(sample, snapshot, function) != :shed { continue }
        is_taken_on = sample.tasks_of(function).all(task => taken_on.has(task))
        expect (seed, is_taken_on) == (seed, false)
        checked += 1
      }
    }
  }

  expect checked > 1000
}

test "whatever faults last, each function ends up served or shed while any computer works" {
  set_time_limit(120s)
  for seed in 0..3000 {
    var rng = random.new(seed)
    sample = random_spacecraft(edit rng, max_computers: 7)
    faults = random_lasting_faults(edit rng, sample)
    for snapshot in flight(sample, Scenario { cycles: 100, faults })[90..] {
      if snapshot.outcomes.all(outcome => outcome is none) { continue }
      for function in 0..sample.functions.size {
        found = obstacle(sample, snapshot, function) else continue
        expect (seed, found) == (seed, :shed)
      }
    }
  }
}
