// Random flights on which essential functions are served when the computers can't all hear each
// other, and how soon. rescue.tests has small cases.
import random
import ./craft { Craft, positions }
import ./flights {
  announcements, deserted_seeds, fault, flight, obstacle, obstacles, random_crowded_spacecraft,
  random_lasting_faults, random_loss, random_spacecraft, random_split,
}
import ./judges {
  could_run, essential_duties, essential_tasks_kept, is_started, merged, separate_groups,
  tasks_of_lone_computers,
}
import ./samples { with_random_periods }
import ./scenario { Scenario, Trouble }
import ./service
import ./simulation { Snapshot }

test "whatever faults last, the essential functions that a lone computer would keep are served" {
  set_time_limit(120s)
  var checked = 0
  for seed in 0..3000 {
    var rng = random.new(seed)
    sample = random_spacecraft(edit rng, max_computers: 7)
    faults = random_lasting_faults(edit rng, sample)
    late = flight(sample, Scenario { cycles: 100, faults })[90..]
    for task in tasks_of_lone_computers(sample, late[0].troubles) {
      unserved = late.count(snapshot => service.effective_run(sample, snapshot, task) is none)
      expect (seed, task, unserved) == (seed, task, 0)
      checked += 1
    }
  }

  expect checked > 1000
}

test "whatever faults last, the essential functions that a separate group would keep are served" {
  set_time_limit(120s)
  is_split = each(false, true)
  var checked = 0
  for seed in positions(3000) + deserted_seeds {
    var rng = random.new(seed)
    sample = random_spacecraft(edit rng, max_computers: 7)
    faults = if is_split {
      random_split(edit rng, sample)
    } else {
      random_lasting_faults(edit rng, sample)
    }

    late = flight(sample, Scenario { cycles: 100, faults })[90..]
    for group in separate_groups(sample, late[0].troubles) {
      for task in essential_tasks_kept(sample, late[0].troubles, group) {
        unserved = late.count(snapshot => service.effective_run(sample, snapshot, task) is none)
        expect (seed, task, unserved) == (seed, task, 0)
        checked += 1
      }
    }
  }

  expect checked > 1000
}

test "after a bus fault and another, those functions start within silence + notice + 6 cycles" {
  set_time_limit(120s)
  var checked = 0
  for seed in 0..6000 {
    var rng = random.new(seed)
    sample = random_spacecraft(edit rng)
    count = sample.computers.size
    (one, other, victim) = (Size(rng.below(count)), Size(rng.below(count)), Size(rng.below(count)))
    on_bus = [Trouble.miss(one, none), :miss(none, one), :miss(one, other)][rng.below(3)]
    loss = random_loss(edit rng, sample, victim)
    faults = [on_bus, loss].map(trouble => fault(trouble, craft.Cycles(rng.below(20))))

    limit = max(faults[0].at, faults[1].at) + sample.timing.silence + sample.timing.notice + 6
    late = flight(sample, Scenario { cycles: 45, faults })[limit..]
    for task in tasks_of_lone_computers(sample, late[0].troubles) {
      idle = late.count(snapshot => not is_started(snapshot, task))
      expect (seed, task, idle) == (seed, task, 0)
      checked += 1
    }
  }

  expect checked > 1000
}

fn unserved_essentials(sample: Craft, snapshot: Snapshot) -> List<Size> {
  positions(sample.functions.size).filter(function => {
    sample.functions[function].is_essential and obstacle(sample, snapshot, function) is not none
  })
}

test "whatever faults last, an essential function is served if any computer has room for it" {
  set_time_limit(120s)
  is_split = each(false, true)
  var checked = 0
  for seed in 0..2000 {
    var rng = random.new(seed)
    sample = random_crowded_spacecraft(edit rng)
    faults = if is_split {
      random_split(edit rng, sample)
    } else {
      random_lasting_faults(edit rng, sample)
    }

    late = flight(sample, Scenario { cycles: 120, faults })[100..]
    expect (seed, announcements(late)) == (seed, [])

    last = late[19]
    for function in unserved_essentials(sample, last) {
      with_room = positions(sample.computers.size).filter(me => {
        tasks = essential_duties(sample, last, me) + sample.tasks_of(function)
        could_run(sample, last, me, tasks)
      })

      expect (seed, function, with_room) == (seed, function, [])
      checked += 1
    }
  }

  expect checked > 1000
}

// A very few other seeds meet the limit in README.md on leaving functions to others.
test "with periods too, plans stop, and whatever a group or a computer has room for is served" {
  set_time_limit(120s)
  is_split = each(false, true)
  var kept = 0, lost = 0
  for seed in 0..800 {
    var rng = random.new(seed), sample = random_crowded_spacecraft(edit rng)
    sample = with_random_periods(sample, edit rng)
    faults = if is_split {
      random_split(edit rng, sample)
    } else {
      random_lasting_faults(edit rng, sample)
    }

    snapshots = flight(sample, Scenario { cycles: 180, faults })
    expect (seed, announcements(snapshots[150..])) == (seed, [])

    frame = merged(snapshots[168..])
    if frame.outcomes.all(outcome => outcome is none) { continue }
    owed = tasks_of_lone_computers(sample, frame.troubles)
      + separate_groups(sample, frame.troubles)
        .flat_map(group => essential_tasks_kept(sample, frame.troubles, group))
    kept += owed.size
    for at, function in sample.functions {
      found = obstacles(sample, snapshots, at)[179] else continue
      expect (seed, found) == (seed, :shed)
      if not function.is_essential { continue }
      with_room = positions(sample.computers.size).filter(me => {
        could_run(sample, frame, me, essential_duties(sample, frame, me) + sample.tasks_of(at))
      })

      expect (seed, with_room, sample.tasks_of(at).any(task => owed.has(task))) == (seed, [], false)
      lost += 1
    }
  }

  expect kept > 500 and lost > 200
}

test "with one computer unheard, what it restores starts within silence + notice + 6 cycles" {
  set_time_limit(120s)
  var checked = 0
  for seed in 0..3000 {
    var rng = random.new(seed)
    sample = random_crowded_spacecraft(edit rng)
    count = sample.computers.size
    (unheard, victim) = (Size(rng.below(count)), Size(rng.below(count)))
    loss = random_loss(edit rng, sample, victim)
    faults = [fault(:miss(unheard, none), 1), fault(loss, 30)]
    snapshots = flight(sample, Scenario { cycles: 60, faults })

    limit = 30 + sample.timing.silence + sample.timing.notice + 6
    for task in essential_duties(sample, snapshots[59], unheard) {
      expect (seed, task, is_started(snapshots[limit], task)) == (seed, task, true)
      checked += 1
    }
  }

  expect checked > 300
}

// In none of these flights does it have to wait for another copy to warm up.
test "with periods, what it restores starts in its first due cycle from then on" {
  set_time_limit(120s)
  var checked = 0
  for seed in 0..1500 {
    var rng = random.new(seed), sample = random_crowded_spacecraft(edit rng)
    sample = with_random_periods(sample, edit rng)
    count = sample.computers.size
    (unheard, victim) = (Size(rng.below(count)), Size(rng.below(count)))
    loss = random_loss(edit rng, sample, victim)
    faults = [fault(:miss(unheard, none), 1), fault(loss, 60)]
    snapshots = flight(sample, Scenario { cycles: 100, faults })

    limit = 60 + sample.timing.silence + sample.timing.notice + 6
    for task in Set.of(essential_duties(sample, merged(snapshots[88..]), unheard)) {
      due = sample.tasks[task].cadence.next_due(limit)
      expect (seed, task, is_started(snapshots[due], task)) == (seed, task, true)
      checked += 1
    }
  }

  expect checked > 150
}
