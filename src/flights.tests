// Simulated flights that several modules' tests use.
import random
import ./cadence { Cadence }
import ./craft { Craft, Cycles, Function, Load, SomeCycles, Timing, positions }
import ./node
import ./plans { Plan }
import ./samples { random_craft, trio, with_random_periods, with_random_warmup_costs }
import ./scenario { Fault, Scenario, Trouble }
import ./service { Interruption, Obstacle, Verdicts }
import ./simulation { Snapshot }

pub fn flight(sample: Craft, scenario: Scenario) -> List<Snapshot> {
  var snapshots = List<Snapshot>()
  simulation.fly(sample, scenario, node.first_plan(sample), snapshot => snapshots.push(snapshot))
  snapshots
}

// What keeps a function from being served, in a cycle when all of its tasks are due.
pub fn obstacle(sample: Craft, snapshot: Snapshot, function: Size) -> Obstacle? {
  sample.tasks_of(function)
    .filter_map(task => service.obstacle_to_run(sample, snapshot, task))
    .first()
}

// The same for each cycle of a whole flight, whatever the periods.
pub fn obstacles(sample: Craft, snapshots: [Snapshot], function: Size) -> List<Obstacle?> {
  var verdicts = Verdicts(sample, node.first_plan(sample))
  snapshots.map(snapshot => {
    verdicts.note(sample, snapshot)
    verdicts.obstacle(function)
  })
}

pub fn ends_up_served(sample: Craft, scenario: Scenario, function: Size) -> Bool {
  obstacles(sample, flight(sample, scenario), function).last_items(20).all(found => found is none)
}

// Each interruption's first cycle and its stretches, in a flight.
pub fn interruptions_of(
  sample: Craft,
  function: Size,
  faults: [Fault],
  cycles: SomeCycles = 30,
) -> List<Text> {
  var interruptions = List<Interruption>()
  for cycle, verdict in obstacles(sample, flight(sample, Scenario { cycles, faults }), function) {
    if verdict is some(found) { service.record(edit interruptions, cycle, found) }
  }

  interruptions.map(each => {
    stretches = each.stretches.map(stretch => "{stretch.obstacle.label(sample)} {stretch.cycles}")
    "{each.first}: {stretches.join(", ")}"
  })
}

// A letter for each of 30 cycles, which names the computer that a device of the trio obeys.
pub fn driver(target: Size, faults: [Fault]) -> Text {
  flight(trio(), Scenario { cycles: 30, faults })
    .map(
      snapshot => snapshot.devices[target].obeyed.map(
        command => trio().computers[command.computer].name
      ) else "."
    )
    .join("")
}

// Each plan that's announced, with the cycle in which it is.
pub fn plans_announced(snapshots: [Snapshot]) -> List<(Int, Frozen<Plan>)> {
  snapshots.flat_map(snapshot => {
    snapshot.outcomes.filter_map(outcome => outcome?.announced).map(plan => (snapshot.cycle, plan))
  })
}

// The cycle and the author of each of those.
pub fn announcements(snapshots: [Snapshot]) -> List<(Int, Size)> {
  plans_announced(snapshots).map(((cycle, plan)) => (cycle, plan.id.author))
}

// Just the author of each.
pub fn authors(snapshots: [Snapshot]) -> List<Size> {
  announcements(snapshots).map(((_, author)) => author)
}

pub fn fault(trouble: Trouble, at: Cycles, cycles: SomeCycles? = none) -> Fault {
  Fault { trouble, at, cycles }
}

// A flight whose only fault is a reset that lasts for one cycle.
pub fn one_reset(computer: Size, cycles: SomeCycles, at: Cycles = 10) -> Scenario {
  Scenario { cycles, faults: [fault(:down(computer), at, 1)] }
}

// Resets that each last for one cycle.
pub fn resets(computer: Size, first: Int, period: Int, count: Size) -> List<Fault> {
  List.filled_by(count, number => fault(:down(computer), Cycles(first + number * period), 1))
}

// The computer stops, or loses its link to one device. The listed seeds in other tests rely on
// these draws, and on their order.
pub fn random_loss(edit rng: random.Rng, sample: Craft, victim: Size) -> Trouble {
  [Trouble.down(victim), :cut(victim, Size(rng.below(sample.devices.size)))][rng.below(2)]
}

// Faults that begin in the first 40 cycles. Missed messages and resets are over by cycle 55.
pub fn random_faults(edit rng: random.Rng, sample: Craft) -> List<Fault> {
  count = sample.computers.size
  List.filled_by(rng.below(10), _ => {
    (one, other) = (Size(rng.below(count)), Size(rng.below(count)))
    (at, cycles) = (Cycles(rng.below(40)), SomeCycles(1 + rng.below(15)))
    match rng.below(9) {
      0 => fault(:down(one), at)
      1 | 2 => fault(:down(one), at, cycles)
      3 => fault(:cut(one, Size(rng.below(sample.devices.size))), at)
      4 => fault(:cut(one, Size(rng.below(sample.devices.size))), at, cycles)
      5 => fault(:miss(one, other), at, cycles)
      6 => fault(:miss(none, one), at, cycles)
      7 => fault(:miss(one, none), at, cycles)
      else => fault(:miss(none, none), at, cycles)
    }
  })
}

// Those faults, and more that begin in the same cycles and last for good. They can leave any set of
// computers working, and any of those hearing any others.
pub fn random_lasting_faults(edit rng: random.Rng, sample: Craft) -> List<Fault> {
  var troubles = List<Trouble>()
  computers = positions(sample.computers.size)
  (one_way_percent, two_way_percent) = (rng.below(3) * 25, rng.below(3) * 25)
  for one in computers {
    if rng.below(5) == 0 { troubles.push(:down(one)) }
    if rng.below(8) == 0 { troubles.push(:miss(none, one)) }
    if rng.below(5) == 0 { troubles.push(:miss(one, none)) }
    for other in computers[..one] {
      is_two_way = rng.below(100) < two_way_percent
      if is_two_way or rng.below(100) < one_way_percent { troubles.push(:miss(one, other)) }
      if is_two_way or rng.below(100) < one_way_percent { troubles.push(:miss(other, one)) }
    }
  }

  // Faults that come close together leave no time for a plan between them.
  spread = [1, 6, 40][rng.below(3)]
  faults = troubles.map(trouble => fault(trouble, Cycles(39 - rng.below(spread))))
  if rng.below(2) == 0 { faults } else { faults + random_faults(edit rng, sample) }
}

// Faults that split the computers into as many as three groups for good. Between two groups,
// messages are lost one way or both. The other faults are those of `random_faults`.
pub fn random_split(edit rng: random.Rng, sample: Craft) -> List<Fault> {
  var faults = random_faults(edit rng, sample)
  computers = positions(sample.computers.size)
  group_count = 2 + rng.below(2)
  groups = computers.map(_ => rng.below(group_count))
  for one in 0..group_count {
    for other in 0..one {
      at = Cycles(rng.below(40))
      lost = [(one, other), (other, one)]
      ways = [lost[..1], lost[1..], lost[..]][rng.below(3)]
      for from in computers {
        for to in computers {
          if ways.has((groups[from], groups[to])) { faults.push(fault(:miss(from, to), at)) }
        }
      }
    }
  }

  faults
}

pub fn random_spacecraft(edit rng: random.Rng, max_computers: Size = 5) -> Craft {
  timing = Timing { silence: SomeCycles(1 + rng.below(4)), notice: SomeCycles(1 + rng.below(4)) }
  computer_count = Size(1 + rng.below(max_computers))
  Craft { ..random_craft(edit rng, computer_count, 5), timing }
}

// One whose essential functions have to compete for the few computers that reach their devices.
pub fn random_crowded_spacecraft(edit rng: random.Rng) -> Craft {
  var sample = random_spacecraft(edit rng, max_computers: 7)
  for at, edit function in sample.functions { function.is_essential = at < 4 }
  for edit computer in sample.computers { computer.devices.retain(_ => rng.below(4) > 0) }
  sample
}

// Some have periods, and some have state that expires quickly.
pub fn random_costly_spacecraft(edit rng: random.Rng) -> Craft {
  var sample = if rng.below(2) == 0 {
    random_spacecraft(edit rng)
  } else {
    random_crowded_spacecraft(edit rng)
  }

  if rng.below(2) == 0 { sample = with_random_periods(sample, edit rng) }
  if rng.below(3) == 0 { sample.timing.expiry = craft.SomeCycles(1 + rng.below(5)) }
  with_random_warmup_costs(sample, edit rng)
}

// One with larger functions, whose tasks are cheap to run but slow and costly to warm up.
pub fn random_slow_starter(edit rng: random.Rng) -> Craft {
  var sample = random_spacecraft(edit rng, max_computers: 4)
  (first_size, second_size) = (1 + rng.below(3), 1 + rng.below(2))
  for at, edit task in sample.tasks {
    task.function = if at < first_size { 0 } else if at < first_size + second_size { 1 } else { 2 }
    task.cost = Load(1 + rng.below(if task.function == 2 { 9 } else { 4 }))
    task.warmup = Cycles([0, 2, 5, 20][rng.below(4)])
    task.warmup_cost = Load(task.cost + rng.below(8))
    if rng.below(2) == 0 { task.devices = [] }
  }

  essential_count = 1 + rng.below(3)
  sample.functions = positions(Size(sample.tasks[4].function + 1))
    .map(at => Function { name: "f{at}", is_essential: at < essential_count })
  if rng.below(3) == 0 {
    for edit task in sample.tasks {
      period = 1 + rng.below(3)
      task.cadence = Cadence { period: SomeCycles(period), phase: Cycles(rng.below(period)) }
    }
  }

  if rng.below(2) == 0 { sample.timing.expiry = SomeCycles(1 + rng.below(10)) }
  sample
}

// A reset leaves a computer's tasks cold. Either nobody hears that computer from then on, or there
// are faults of one of the three kinds above.
pub fn random_faults_and_reset(edit rng: random.Rng, sample: Craft) -> List<Fault> {
  (computer, at) = (Size(rng.below(sample.computers.size)), Cycles(rng.below(40)))
  faults: List<Fault> = match rng.below(4) {
    0 => [fault(:miss(computer, none), at)]
    1 => random_faults(edit rng, sample)
    2 => random_split(edit rng, sample)
    else => random_lasting_faults(edit rng, sample)
  }

  faults + [fault(:down(computer), at, SomeCycles([1, 15][rng.below(2)]))]
}

// On a sound bus, one or two computers reset or fail in cycle 10.
pub fn random_cold_start(edit rng: random.Rng, sample: Craft) -> List<Fault> {
  List.filled_by(1 + rng.below(2), _ => {
    trouble = Trouble.down(Size(rng.below(sample.computers.size)))
    if rng.below(3) == 0 { fault(trouble, 10) } else { fault(trouble, 10, 1) }
  })
}

// In these flights, a leader once left its followers to a rival that had lost touch with them.
pub const deserted_seeds: List<Size> = [6466, 18179, 106380]
