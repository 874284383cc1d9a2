// Simulated flights that several modules' tests use.
import random
import ./craft { Craft, Cycles, SomeCycles, Timing }
import ./node
import ./samples { random_craft }
import ./scenario { Fault, Scenario, Trouble }
import ./simulation { Snapshot }

pub fn flight(sample: Craft, scenario: Scenario) -> List<Snapshot> {
  var snapshots = List<Snapshot>()
  simulation.fly(sample, scenario, node.first_plan(sample), snapshot => snapshots.push(snapshot))
  snapshots
}

pub fn fault(trouble: Trouble, at: Cycles, cycles: SomeCycles? = none) -> Fault {
  Fault { trouble, at, cycles }
}

// Faults that begin in the first 40 cycles. Missed messages and resets are over by cycle 55.
pub fn random_faults(edit rng: random.Rng, sample: Craft) -> List<Fault> {
  count = sample.computers.size
  List.filled_by(rng.below(10), _ => {
    (one, other) = (Size(rng.below(count)), Size(rng.below(count)))
    (at, cycles) = (Cycles(rng.below(40)), SomeCycles(1 + rng.below(15)))
    match rng.below(9) {
      0 => fault(:down(one), at)
      1 | 2 => fault(:down(one), at, cycles)
      3 => fault(:cut(one, Size(rng.below(sample.devices.size))), at)
      4 => fault(:cut(one, Size(rng.below(sample.devices.size))), at, cycles)
      5 => fault(:miss(one, other), at, cycles)
      6 => fault(:miss(none, one), at, cycles)
      7 => fault(:miss(one, none), at, cycles)
      else => fault(:miss(none, none), at, cycles)
    }
  })
}

pub fn random_spacecraft(edit rng: random.Rng) -> Craft {
  timing = Timing { silence: SomeCycles(1 + rng.below(4)), notice: SomeCycles(1 + rng.below(4)) }
  computer_count = Size(1 + rng.below(5))
  Craft { ..random_craft(edit rng, computer_count, 5), timing }
}
