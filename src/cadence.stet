// Which cycles a task is due in.
part proofs/cadence

import ./craft { Cycles, Load, SomeCycles, positions }

pub const longest_frame = 1000

pub data Cadence { period: SomeCycles = 1, phase: Cycles = 0 } where phase < period

pub spec fn Cadence.falls_on(self, cycle: Int) -> Bool { cycle.floor_mod(@period) == @phase }

pub fn Cadence.is_due(self, cycle: Int) -> Bool {
  claim result == @falls_on(cycle)

  @period == 1 or cycle.floor_mod(@period) == @phase
}

// The first due cycle, counting from this one.
pub fn Cadence.next_due(self, cycle: Int) -> Int { cycle + (@phase - cycle).floor_mod(@period) }

// Work that costs this much in each of its due cycles.
pub data Demand { cost: Load, cadence: Cadence }

// What the demands come to in each cycle of their frame.
fn loads(demands: [Demand]) -> List<Int> {
  claim result.size > 0 and every demand in demands { result.size % demand.cadence.period == 0 }

  frame = frame_of(demands.map(demand => demand.cadence.period))
    else panic("a spacecraft's frame is checked when it's read")
  var totals = List.filled(frame, 0)
  for demand in demands {
    for cycle in demand.cadence.phase..frame by demand.cadence.period {
      totals[cycle] += demand.cost
    }
  }

  totals
}

pub fn peak_load(demands: [Demand]) -> Int {
  loads(demands).max() else panic("a frame has a cycle")
}

// What they all come to in each cycle of their frame when `added` is due.
fn loads_with(added: Demand, demands: [Demand]) -> List<Int> {
  totals = loads(demands + [added])
  positions(totals.size).filter(cycle => added.cadence.is_due(cycle)).map(cycle => totals[cycle])
}

pub fn least_load_with(added: Demand, demands: [Demand]) -> Int {
  loads_with(added, demands).min() else panic("a frame has a due cycle")
}

pub fn highest_load_with(added: Demand, demands: [Demand]) -> Int {
  loads_with(added, demands).max() else panic("a frame has a due cycle")
}

// Whatever is due in any cycle is all due in one of these.
pub spec fn are_critical(cycles: [Size], demands: [Demand]) -> Bool {
  every cycle: Int {
    any busier in cycles { has_all_of(busier, cycle, demands) }
  }
}

pub spec fn has_all_of(busier: Int, cycle: Int, demands: [Demand]) -> Bool {
  every demand in demands {
    if demand.cadence.falls_on(cycle) { demand.cadence.falls_on(busier) }
  }
}

// The cycles that decide whether the demands fit, with the busiest first.
pub fn critical_cycles(demands: [Demand]) -> List<Size> {
  claim are_critical(result, demands)

  totals = loads(demands)
  rarest_first =
    Set.of(demands.map(demand => demand.cadence)).keys().sorted_by(each => -each.period)
  var critical = List<Size>()
  busiest_first = positions(totals.size).sorted_by(each => -totals[each])
  prove every demand in demands { rarest_first.has(demand.cadence) }
  for at, cycle in busiest_first {
    invariant every done in busiest_first[..at] {
      any busier in critical { has_all_of(busier, done, demands) }
    }

    due = rarest_first.filter(each => each.is_due(cycle))
    if not critical.any(busier => due.all(each => each.is_due(busier))) { critical.push(cycle) }
  }

  proof one_frame_is_enough(critical, demands, totals.size)
  critical
}

// The least common multiple of the periods, after which the due cycles repeat. It's none if that's
// longer than a frame may be.
pub fn frame_of(periods: [SomeCycles]) -> Size? {
  claim if result is some(found) {
    found > 0 and every period in periods { found % period == 0 }
  }

  var frame: Size = 1
  for period in periods {
    so_far = frame
    while frame % period != 0 {
      frame += so_far
      if frame > longest_frame { return none }
    }
  }

  frame
}
