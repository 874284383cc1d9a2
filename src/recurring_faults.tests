// That a fault that keeps coming back doesn't stop the computers from planning. restarts.tests has
// the rule for a computer that keeps resetting.
import random
import ./craft { Craft, positions }
import ./flights { authors, driver, fault, flight, obstacle, random_loss, random_spacecraft }
import ./judges { essential_tasks_kept, is_started, separate_groups, tasks_of_lone_computers }
import ./samples { camera, satellite, trio, wheel }
import ./scenario { Fault, Scenario, Trouble }

// The link is cut in every other cycle.
fn loose_link(computer: Size, target: Size) -> List<Fault> {
  List.filled_by(50, number => fault(:cut(computer, target), craft.Cycles(2 * number), 1))
}

test "a group that's never steady gets over a failure silence + 4 cycles late" {
  expect driver(wheel, loose_link(2, camera) + [fault(:down(0), 5)])
    == "aaaaa..............ccccccccccc"
}

test "a loose link doesn't make a computer that was left out plan for itself" {
  faults = loose_link(1, wheel) + [fault(:miss(1, none), 5)]
  expect not authors(flight(trio(), Scenario { cycles: 100, faults })).has(1)
}

test "a loose magnetometer doesn't keep the satellite from getting over a failure" {
  (obc_a, payload, attitude, magnetometer) = (Size(0), Size(2), Size(1), Size(7))
  var faults: List<Fault> = [fault(:down(obc_a), 20)]
  for at in 10..200 by 2 {
    faults.push(fault(:cut(payload, magnetometer), craft.Cycles(at), 1))
  }

  last = flight(satellite(), Scenario { cycles: 200, faults })[199]
  expect obstacle(satellite(), last, attitude) is none
}

// Adds a computer that can run no task, and gives every computer a device that no task uses.
fn with_idlers(take sample: Craft, idler: Size) -> Craft {
  sample.computers.insert(idler, craft.Computer { name: "idler", budget: 0, devices: [] })
  for edit computer in sample.computers { computer.devices.push(sample.devices.size) }
  sample.devices.push("unused")
  sample
}

// One fault that comes back every few cycles, and takes away nothing that a task needs.
fn random_nuisance(edit rng: random.Rng, sample: Craft, idler: Size) -> List<Fault> {
  anyone = Size(rng.below(sample.computers.size))
  length = 1 + rng.below(3)
  (trouble, cycles) = match rng.below(5) {
    0 => (Trouble.down(idler), length)
    1 => (Trouble.miss(idler, none), length)
    2 => (Trouble.miss(none, idler), length)
    3 if sample.timing.silence > 1 => (Trouble.miss(anyone, none), 1)
    else => (Trouble.cut(anyone, Size(sample.devices.size - 1)), length)
  }

  period = cycles + 1 + rng.below(3)
  List.filled_by(
    50,
    number => fault(trouble, craft.Cycles(number * period), craft.SomeCycles(cycles)),
  )
}

// In these flights, whether a computer gives way to another changes in every cycle.
const alternating_seeds: List<Size> = [7345, 35269, 37217]

test "a fault that keeps coming back doesn't stop the computers from getting over one that lasts" {
  set_time_limit(120s)
  var checked = 0
  for seed in positions(3000) + alternating_seeds {
    var rng = random.new(seed)
    plain = random_spacecraft(edit rng)
    count = plain.computers.size + 1
    (idler, one, victim) = (Size(rng.below(count)), Size(rng.below(count)), Size(rng.below(count)))
    sample = with_idlers(plain, idler)
    loss = random_loss(edit rng, plain, victim)
    var lasting: List<Trouble> = [loss]
    if rng.below(2) == 0 {
      lasting.push([Trouble.miss(one, none), :miss(none, one)][rng.below(2)])
    }

    faults = lasting.map(trouble => fault(trouble, craft.Cycles(rng.below(20))))
      + random_nuisance(edit rng, sample, idler)

    late = flight(sample, Scenario { cycles: 70, faults })[55..]
    tasks = tasks_of_lone_computers(sample, lasting) + separate_groups(sample, lasting)
      .flat_map(group => essential_tasks_kept(sample, lasting, group))
    for task in tasks {
      idle = late.count(snapshot => not is_started(snapshot, task))
      expect (seed, task, idle) == (seed, task, 0)
      checked += 1
    }
  }

  expect checked > 1000
}
