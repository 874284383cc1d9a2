// Which cycles a task is due in.
import ./craft { Cycles, SomeCycles }

pub const longest_frame = 1000

pub data Cadence { period: SomeCycles = 1, phase: Cycles = 0 } where phase < period

pub fn Cadence.is_due(self, cycle: Int) -> Bool {
  claim result == (cycle.floor_mod(@period) == @phase)

  @period == 1 or cycle.floor_mod(@period) == @phase
}

// The first due cycle, counting from this one.
pub fn Cadence.next_due(self, cycle: Int) -> Int { cycle + (@phase - cycle).floor_mod(@period) }

// The least common multiple of the periods, after which the due cycles repeat. It's none if that's
// longer than a frame may be.
pub fn frame_of(periods: [SomeCycles]) -> Size? {
  var frame: Size = 1
  for period in periods {
    so_far = frame
    while frame % period != 0 {
      frame += so_far
      if frame > longest_frame { return none }
    }
  }

  frame
}
