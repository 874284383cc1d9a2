import random
import ./craft { Computer, positions }
import ./flights { fault, flight, random_slow_starter }
import ./samples { with_long_warmup }
import ./scenario { Scenario }

fn cold_duties(sample: Craft, tasks: [Size]) -> List<Duty> {
  tasks.map(task => Duty {
    seat: Seat { task, role: :primary, computer: 0 },
    runs_left: sample.tasks[task].warmup,
  })
}

test "the longest warm-up takes no time to forecast" {
  var sample = with_long_warmup()
  sample.tasks[0].warmup = 4_000_000_000
  sample.tasks[0].cadence.period = 1000
  expect last_misses(sample, cold_duties(sample, [0, 1]), 1)
    == Map.of_pairs([(Size(1), 4_000_000_000_000)])
}

test "a forecast says what a lone computer then does, if nothing stalls" {
  set_time_limit(120s)
  var checked = 0
  for seed in 0..1000 {
    var rng = random.new(seed), sample = random_slow_starter(edit rng)
    sample.computers = [Computer { name: "obc", budget: 18, devices: positions(5) }]
    sample.timing.expiry = 1000
    for edit function in sample.functions { function.is_essential = true }

    outcomes = flight(sample, Scenario { cycles: 400, faults: [fault(:down(0), 0, 1)] })
      .filter_map(snapshot => snapshot.outcomes[0])
    if outcomes.count(outcome => outcome.announced is not none) > 1 { continue }
    plan = outcomes[398].plan else panic("the computer has made a plan")
    var flown = Map<Size, Int>()
    for at, outcome in outcomes {
      displaced = workload.displaced(
        sample,
        outcome.jobs,
        each => (outcome.frame.states[each]?.runs else 0) < sample.tasks[each].warmup,
      )
      for task in displaced { flown[task] = at + 1 }
    }

    duties = cold_duties(sample, plan.seats_on(0).map(seat => seat.task))
    expect (seed, last_misses(sample, duties, plan.id.start)) == (seed, flown)
    checked += flown.size
  }

  expect checked > 500
}
