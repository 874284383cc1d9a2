// Who makes the plans, and that the computers come to agree on one.
import random
import ./craft { Craft, positions }
import ./flights {
  announcements, authors, deserted_seeds, driver, fault, flight, interruptions_of,
  random_crowded_spacecraft, random_faults, random_lasting_faults, random_spacecraft, random_split,
}
import ./judges { groups }
import ./planner
import ./report
import ./samples { camera, pair_and_bystander, quartet, satellite_with_spare, trio, wheel }
import ./scenario { Fault, Scenario, Trouble }

test "with no faults, the first plan stays" {
  snapshots = flight(trio(), Scenario { cycles: 30 })
  expect snapshots.all(snapshot => snapshot.outcomes.all(outcome => outcome is not none))
  expect announcements(snapshots) == []
}

test "a computer that misses the announcement twice still switches on time" {
  expect driver(wheel, [fault(:down(0), 5), fault(:miss(none, 2), 10, 2)])
    == "aaaaa.......cccccccccccccccccc"
}

test "when all the computers reset at once, they agree on a plan from nothing" {
  faults = positions(3).map(computer => fault(:down(computer), 5, 1))
  expect driver(wheel, faults) == "aaaaa.............aaaaaaaaaaaa"
}

test "two leaders that share their followers don't keep replacing each other's plans" {
  // a and b miss each other, and so do c and d.
  faults = positions(4).map(from => fault(:miss(from, Size([1, 0, 3, 2][from])), 5))
  expect authors(flight(quartet(), Scenario { cycles: 40, faults })) == [0, 1]
}

test "computers that all give way to each other still get over a failure" {
  // Of those that are left, a only hears b, b only hears d, and d only hears a.
  faults = [Trouble.down(2), :miss(3, 0), :miss(0, 1), :miss(1, 3)].map(each => fault(each, 5))
  expect flight(quartet(), Scenario { cycles: 30, faults })[29].devices[camera].obeyed?.computer
    == 3
}

// obc-a leads three computers and payload leads two. obc-c is in both groups.
test "the leader of a larger group wins back a follower from a newer plan that sheds attitude" {
  (obc_a, obc_b, payload, obc_c) = (Size(0), Size(1), Size(2), Size(3))
  (attitude, star_tracker) = (Size(1), Size(1))
  faults = [
    fault(:cut(obc_c, star_tracker), 2),
    fault(:miss(obc_c, obc_b), 27),
    fault(:miss(payload, obc_b), 28),
    fault(:miss(obc_a, payload), 31),
  ]
  expect interruptions_of(satellite_with_spare(), attitude, faults, 200) == ["39: shed 1"]
}

// obc-a and obc-b miss each other and lead the same two followers, who take obc-a's plan.
test "a leader takes over from a rival that goes deaf" {
  (obc_a, obc_b, payload, obc_c) = (Size(0), Size(1), Size(2), Size(3))
  (attitude, wheels) = (Size(1), Size(0))
  var faults: List<Fault> = [fault(:cut(obc_a, wheels), 2), fault(:miss(none, obc_a), 50)]
  for (one, other) in [(obc_a, obc_b), (payload, obc_c)] {
    faults += [fault(:miss(one, other), 10), fault(:miss(other, one), 10)]
  }

  expect interruptions_of(satellite_with_spare(), attitude, faults, 200)
    == ["56: obc-a not yet on the plan 1"]
}

test "a deaf computer and the others each make one plan" {
  faults = [fault(:miss(none, 2), 10)]
  expect report.run(pair_and_bystander(), Scenario { cycles: 60, faults }) == """
    Functions
      function  kind       served  interruptions  longest  at the end
      attitude  essential  60/60   0              0        served
      imaging   optional   60/60   0              0        served

    Interruptions
      none

    Timeline
      10  the bus starts losing all messages to c
      13  c announces plan 2 for cycle 16, without a, b
      14  a announces plan 3 for cycle 17, without c
      16  plan 2 takes effect on c
      17  plan 3 takes effect on a, b

    Plan 1, from cycle 0, with everything working
      a  8/10  steer
      b  8/10  steer (standby), capture
      c  0/5
      sheds nothing

    Plan 2, from cycle 16, without a, b
      c  0/5
      sheds attitude (ESSENTIAL): steer needs a computer that reaches wheels, and none does
      sheds imaging: capture needs a computer that reaches camera, and none does

    Plan 3, from cycle 17, without c
      a  8/10  steer
      b  8/10  steer (standby), capture
      sheds nothing

    Totals
      highest load in a cycle: a 8/10, b 8/10, c 0/5
      bus messages missed: 100
      commands that a device refused from a second copy of its task: 0

    """
}

test "once the faults stop, the survivors settle on one plan and run all that fits" {
  set_time_limit(120s)
  for seed in 0..600 {
    var rng = random.new(seed)
    sample = random_spacecraft(edit rng)
    snapshots = flight(sample, Scenario { cycles: 85, faults: random_faults(edit rng, sample) })
    last = snapshots[84]
    outcomes = last.outcomes.filter_map(outcome => outcome)
    if outcomes.is_empty() { continue }
    plan = outcomes[0].plan else panic("seed {seed}: no plan")
    expect outcomes.all(outcome => outcome.plan == plan)
    expect announcements(snapshots[70..]) == []

    survivors = planner.survivors_without(
      sample,
      positions(sample.computers.size).filter(me => last.outcomes[me] is none),
    )
      .map(each => planner.Survivor {
        ..each,
        devices: each.devices.filter(target => not last.troubles.has(:cut(each.computer, target))),
      })

    kept = planner.arrange(sample, survivors).kept
    jobs = outcomes.flat_map(outcome => outcome.jobs)
    for at, task in sample.tasks {
      working = jobs.count(job => job.seat.task == at and job.activity is :working(_))
      expect working == if kept.has(:function(task.function)) { 1 } else { 0 }
    }
  }
}

test "whatever faults last, new plans stop coming" {
  set_time_limit(120s)
  for seed in 0..3000 {
    var rng = random.new(seed)
    sample = random_spacecraft(edit rng, max_computers: 7)
    faults = random_lasting_faults(edit rng, sample)

    // A computer that has reset more than twice is taken back only after a probation.
    restarts = faults.filter(each => each.trouble is :down(_) and each.cycles is not none)
    has_loop = restarts.any(one => restarts.count(other => other.trouble == one.trouble) > 2)
    longest_warmup = sample.tasks.map(task => Int(task.warmup)).max() else 0
    wait = if has_loop {
      5 * (sample.timing.silence + sample.timing.notice) + longest_warmup
    } else {
      0
    }

    late = flight(sample, Scenario { cycles: craft.SomeCycles(100 + wait), faults })[80 + wait..]
    expect (seed, announcements(late)) == (seed, [])
  }
}

test "plans stop coming however soon the search gives up" {
  set_time_limit(120s)
  for seed in 0..1000 {
    var rng = random.new(seed)
    sample = Craft { ..random_crowded_spacecraft(edit rng), search_steps: 0 }
    late = flight(sample, Scenario { cycles: 120, faults: random_split(edit rng, sample) })[100..]
    expect (seed, announcements(late)) == (seed, [])
  }
}

test "whatever faults last, a group that's larger than any other follows a plan for just itself" {
  set_time_limit(120s)
  var checked = 0
  for seed in positions(3000) + deserted_seeds {
    var rng = random.new(seed)
    sample = random_spacecraft(edit rng, max_computers: 7)
    faults = random_lasting_faults(edit rng, sample)
    last = flight(sample, Scenario { cycles: 100, faults })[99]
    all = groups(sample, last.troubles)
    largest = all.max_by(group => group.size) else continue
    if all.any(group => group.size == largest.size and group != largest) { continue }
    for me in largest {
      planned_for = last.outcomes[me]?.plan.map(plan => plan.survivors().map(each => each.computer))
      expect (seed, planned_for) == (seed, some(largest))
    }

    checked += 1
  }

  expect checked > 1000
}
