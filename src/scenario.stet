// What goes wrong in a simulated flight, and when.
import json { Json }
import ./craft { Craft, Cycles, Mistake, Name, SomeCycles }

pub type Percent = Int where 0 <= it <= 100

pub type Trouble =
  | down(computer: Size)  // it does nothing, and comes back with its memory wiped
  | cut(computer: Size, device: Size)
  | miss(from: Size?, to: Size?)  // frames are lost, and none stands for every computer

// A fault with no number of cycles lasts for good.
pub data Fault { trouble: Trouble, at: Cycles, cycles: SomeCycles? }

pub data Scenario {
  cycles: SomeCycles,
  faults: List<Fault> = [],
  loss_percent: Percent = 0,  // the chance that a computer misses any one frame
  seed: Int = 0,
}

pub fn Scenario.troubles_in(self, cycle: Int) -> List<Trouble> {
  claim every trouble: Trouble {
    result.has(trouble) == any fault in @faults {
      fault.trouble == trouble
        and fault.at <= cycle
        and not (fault.cycles is some(cycles) and cycle - fault.at >= cycles)
    }
  }

  @faults.filter(fault => fault.is_active(cycle)).map(fault => fault.trouble)
}

fn Fault.is_active(self, cycle: Int) -> Bool {
  if @cycles is some(cycles) { @at <= cycle < @at + cycles } else { @at <= cycle }
}

pub fn Trouble.blocks(self, sender: Size, receiver: Size) -> Bool {
  :miss(from, to) = self else return false
  (from is none or from == sender) and (to is none or to == receiver)
}

// These types have the shape of the file.
data ScenarioEntry is Json {
  cycles: SomeCycles,
  faults: List<FaultEntry> = [],
  loss_percent: Percent = 0,
  seed: Int = 0,
}

type FaultEntry = failure(FailEntry) | reset(ResetEntry) | cut(CutEntry) | miss(MissEntry)

FaultEntry is Json {
  tag = :member("type")
  failure as "fail"
}

data FailEntry { computer: Name, at: Cycles }
data ResetEntry { computer: Name, at: Cycles, cycles: SomeCycles = 1 }
data CutEntry { computer: Name, device: Name, at: Cycles, cycles: SomeCycles? }
data MissEntry { from: Name?, to: Name?, at: Cycles, cycles: SomeCycles? }

pub fn read(source: [u8], described: Craft) -> Scenario {
  entry = json.decode_strict<ScenarioEntry>(source) catch e { fail Mistake { message: "{e}" } }
  faults = entry.faults.map(fault => resolve(fault, described))
  if faults.first_where(fault => fault.at >= entry.cycles) is some(fault) {
    fail Mistake {
      message: "a fault is at cycle {fault.at}, but the last cycle is {entry.cycles - 1}",
    }
  }

  Scenario { cycles: entry.cycles, faults, loss_percent: entry.loss_percent, seed: entry.seed }
}

fn resolve(entry: FaultEntry, described: Craft) -> Fault {
  match entry {
    :failure(failure) => {
      Fault {
        trouble: :down(described.computer_named(failure.computer)),
        at: failure.at,
        cycles: none,
      }
    }
    :reset(reset) => {
      Fault {
        trouble: :down(described.computer_named(reset.computer)),
        at: reset.at,
        cycles: reset.cycles,
      }
    }
    :cut(cut) => {
      computer = described.computer_named(cut.computer)
      device = craft.position_of(described.devices, cut.device, "device")
      if not described.computers[computer].devices.has(device) {
        fail Mistake { message: "{cut.computer} has no connection to {cut.device} to cut" }
      }

      Fault { trouble: :cut(computer, device), at: cut.at, cycles: cut.cycles }
    }
    :miss(miss) => {
      from = miss.from.map(name => described.computer_named(name))
      to = miss.to.map(name => described.computer_named(name))
      if from is not none and from == to {
        fail Mistake { message: "a computer sends no messages to itself" }
      }

      Fault { trouble: :miss(from, to), at: miss.at, cycles: miss.cycles }
    }
  }
}
