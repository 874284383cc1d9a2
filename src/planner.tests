import random
import ./samples { parse, random_craft, satellite, with_random_periods }

fn shed_without(craft: Craft, failed: [Size]) -> List<Text> {
  arrange(craft, survivors_without(craft, failed)).shed.map(shed => shed.want.label(craft))
}

test "the sample sheds more as computers fail" {
  expect shed_without(satellite(), []) == []
  expect shed_without(satellite(), [2]) == ["imaging", "science"]
  expect shed_without(satellite(), [0, 1, 2])
    == ["power", "attitude", "command", "thermal", "downlink", "imaging", "science"]
}

test "an essential function displaces an optional one that's listed before it" {
  sample = parse(`
    {"computers": [{"name": "a", "budget": 10}], "shed_order": ["extra"], "functions": [
      {"name": "extra", "tasks": [{"name": "x", "cost": 1}]},
      {"name": "vital", "essential": true, "tasks": [{"name": "v", "cost": 10}]}]}
    `)
  expect shed_without(sample, []) == ["extra"]
}

test "a group is shed whole, and leaves its room to less important work" {
  sample = parse(`
    {"computers": [{"name": "a", "budget": 10}], "shed_order": ["small", "pair"],
      "functions": [
      {"name": "pair", "tasks": [{"name": "x", "cost": 6}, {"name": "y", "cost": 6}]},
      {"name": "small", "tasks": [{"name": "z", "cost": 6}]}]}
    `)
  expect arrange(sample, survivors_without(sample, [])).seats
    == [Seat { task: 2, role: :primary, computer: 0 }]
}

test "an essential task's standby gives way to essential functions, and not to optional ones" {
  source = `
    {"computers": [{"name": "a", "budget": 10}, {"name": "b", "budget": 10}], "functions": [
      {"name": "first", "essential": true, "tasks": [{"name": "x", "cost": 10, "standbys": 1}]},
      {"name": "second", "essential": true, "tasks": [{"name": "y", "cost": 10}]}], "shed_order": []}
    `
  expect shed_without(parse(source), []) == ["standby 1 of x"]
  optional = source.replace(`"second", "essential": true`, `"second"`).replace("[]", `["second"]`)
  expect shed_without(parse(optional), []) == ["second"]
}

test "no optional work runs while it's in doubt whether an essential function fits" {
  sample = parse(`
    {"computers": [{"name": "a", "budget": 10}, {"name": "b", "budget": 10}], "search_steps": 1,
      "shed_order": ["extra"], "functions": [
      {"name": "extra", "tasks": [{"name": "e", "cost": 1}]},
      {"name": "vital", "essential": true, "tasks": [
        {"name": "x", "cost": 7}, {"name": "y", "cost": 7}, {"name": "z", "cost": 4}]}]}
    `)
  expect arrange(sample, survivors_without(sample, [])).shed == [
    Shed { want: :function(0), cause: :undecided },
    Shed { want: :function(1), cause: :held_back },
  ]
}

test "the search gets all of its steps, and by default those find a division with no room spare" {
  costs = [
    3201, 2033, 5179, 2931, 9117, 8364, 8737, 7219, 4439, 2537, 8993, 1464, 7386, 8090, 1034, 8297,
    5363, 4748,
  ]
  tasks = costs.map(cost => "\{\"name\": \"t{cost}\", \"cost\": {cost}}")
  source = `
    {"computers": [
      {"name": "a", "budget": 29506}, {"name": "b", "budget": 25772},
      {"name": "c", "budget": 23943}, {"name": "d", "budget": 19911}],
    "functions": [{"name": "vital", "essential": true, "tasks": [TASKS]}]}
    `
  sample = parse(source.replace("TASKS", tasks.join(",")))
  expect shed_without(sample, []) == []
  expect shed_without(Craft { ..sample, search_steps: 150_000 }, []) == ["vital"]
}

test "however soon the search gives up, only work that larger budgets would hold is left in doubt" {
  search_steps = craft.Steps(each(0, 3))
  var rng = random.new(5), checked = 0
  for _ in 0..1000 {
    sample = Craft { ..random_craft(edit rng, 4, 7), search_steps }
    var roomy = copy sample
    for edit computer in roomy.computers { computer.budget = 1000 }
    survivors = survivors_without(sample, positions(4).filter(_ => rng.below(4) == 0))
    arrangement = arrange(sample, survivors)
    for shed in arrangement.shed.filter(each => each.cause == :undecided) {
      ranked = ranking(sample)
      rank = ranked.find(shed.want) else panic("every want has a rank")
      wants = ranked[..rank].filter(each => arrangement.kept.has(each)) + [shed.want]
      expect fit(roomy, arrangement.terms, wants) is :fits(_)
      checked += 1
    }
  }

  expect checked > 50
}

test "a lost primary's standby takes over, and other tasks stay where they are" {
  sample = parse(`
    {"computers": [{"name": "a", "budget": 9}, {"name": "b", "budget": 9}, {"name": "c", "budget": 99}],
      "functions": [{"name": "f", "essential": true, "tasks": [
        {"name": "x", "cost": 4, "standbys": 1}, {"name": "y", "cost": 4}]}]}
    `)
  before = [
    Seat { task: 0, role: :primary, computer: 0 },
    Seat { task: 0, role: :standby, computer: 1 },
    Seat { task: 1, role: :primary, computer: 1 },
  ]
  expect rearrange(sample, survivors_without(sample, []), before).seats == before
  expect rearrange(sample, survivors_without(sample, [0]), before).seats == [
    Seat { task: 0, role: :primary, computer: 1 },
    Seat { task: 0, role: :standby, computer: 2 },
    Seat { task: 1, role: :primary, computer: 1 },
  ]
}

test "a tie binds a task's primary, and not its standby" {
  sample = samples.trio()
  computer = Size(each(0..3))
  terms = Terms {
    survivors: survivors_without(sample, []),
    ties: [Tie { task: 0, computer, reason: :keeps_stalling }],
  }

  arrangement = arrange_on(sample, terms, [])
  expect arrangement.shed == []
    and arrangement.seats.has(Seat { task: 0, role: :primary, computer })
}

test "functions are left to others only to gain an essential one, and never at the cost of one" {
  var rng = random.new(6), changed = 0
  for _ in 0..2000 {
    sample = random_craft(edit rng, 2, 6)
    survivors = survivors_without(sample, [])
    elsewhere = positions(sample.functions.size).filter(_ => rng.below(2) == 0)
    needed = essentials_needed(sample, Terms { survivors }, elsewhere)
    (usual, arranged) = (arrange(sample, survivors), arrange(sample, survivors, elsewhere))
    expect needed.all(want => arranged.kept.has(want))
    for want in usual.kept.filter(each => each.is_essential_function(sample)) {
      expect arranged.kept.has(want) or elsewhere.has(want.function_in(sample))
    }

    if needed.all(want => usual.kept.has(want)) {
      expect arranged.seats == usual.seats
    } else {
      changed += 1
    }
  }

  expect changed > 20
}

// Every period in these tests divides 12.
fn is_within_budget(craft: Craft, computer: Size, copies: [(Size, Int)]) -> Bool {
  positions(12).all(cycle => {
    load = copies.sum(((task, cost)) => {
      if cycle % craft.tasks[task].cadence.period == craft.tasks[task].cadence.phase {
        cost
      } else {
        0
      }
    })

    load <= craft.computers[computer].budget
  })
}

// The model: each copy is a task and a cost, and every computer is tried for it.
fn fits(craft: Craft, alive: [Size], copies: [(Size, Int)], placed: [(Size, Int, Size)]) -> Bool {
  (task, cost) = copies.first() else return true
  alive.any(computer => {
    here = placed.filter(each => each.2 == computer)
    is_within_budget(craft, computer, here.map(each => (each.0, each.1)) + [(task, cost)])
      and here.all(each => each.0 != task)
      and craft.tasks[task].devices.all(device => craft.computers[computer].devices.has(device))
      and fits(craft, alive, copies[1..], placed + [(task, cost, computer)])
  })
}

// The copies that should run, by the order of ranks that README.md and NOTES.md give.
fn model_copies(craft: Craft, alive: [Size]) -> List<(Size, Int)> {
  var copies = List<(Size, Int)>()
  for is_essential in [true, false] {
    var running = List<Size>()
    for at, function in craft.functions {
      group = craft.tasks_of(at).map(task => (task, Int(craft.tasks[task].cost)))
      if function.is_essential == is_essential and fits(craft, alive, copies + group, []) {
        copies.extend(group)
        running.extend(craft.tasks_of(at))
      }
    }

    for number in 1..=3 {
      for task in running.filter(each => craft.tasks[each].standbys >= number) {
        standby = (task, Int(craft.tasks[task].standby_cost))
        if fits(craft, alive, copies + [standby], []) { copies.push(standby) }
      }
    }
  }

  copies
}

test "keeps exactly what a slow model keeps, and seats it by the rules" {
  set_time_limit(120s)
  (has_history, has_periods) = (each(false, true), each(false, true))
  var rng = random.new(1)
  for _ in 0..600 {
    var sample = random_craft(edit rng, 3, 6)
    if has_periods { sample = with_random_periods(sample, edit rng) }
    failed = positions(3).filter(_ => rng.below(4) == 0)
    alive = positions(3).filter(computer => not failed.has(computer))
    before = arrange(sample, survivors_without(sample, [])).seats
    survivors = survivors_without(sample, failed)
    seats = if has_history {
      rearrange(sample, survivors, before).seats
    } else {
      arrange(sample, survivors).seats
    }

    expect seats.map(seat => (seat.task, Int(seat.cost(sample)))).sorted()
      == model_copies(sample, alive).sorted()

    for seat in seats {
      computer = sample.computers[seat.computer]
      here = seats.filter(other => other.computer == seat.computer)
      expect alive.has(seat.computer)
      expect is_within_budget(
        sample,
        seat.computer,
        here.map(other => (other.task, Int(other.cost(sample)))),
      )
      expect here.count(other => other.task == seat.task) == 1
      expect sample.tasks[seat.task].devices.all(device => computer.devices.has(device))
      expect seats.count(other => other.task == seat.task and other.role == :primary) == 1
    }
  }
}
