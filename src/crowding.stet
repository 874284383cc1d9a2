// Which of a computer's essential tasks are being kept out by warm-ups for long enough that a new
// plan could help. requests.stet has how it asks for one.
import ./craft { Craft }
import ./forecast { Duty }
import ./handover { Slot }
import ./planner { Seat }
import ./workload { Job }

// A forecast holds until one of these changes.
data Basis {
  seats: List<Seat>,
  warmups: List<(Size, Int?)>,  // each cold task, and the cycle in which its warm-up began
  deferred: List<Size>,
}

pub type Crowding {
  pub readonly kept_out: List<Size> = [],

  // Forecasting is too slow to repeat in every cycle.
  basis: Basis? = none,
  last_misses: Map<Size, Int> = Map(),
}

pub fn Crowding.new() -> Crowding { Crowding {} }

// Takes in a cycle's work, once it's done.
pub fn Crowding.update(
  edit self,
  craft: Craft,
  cycle: Int,
  mine: [Seat],
  jobs: [Job],
  slots: [Slot],
  deferred: [Size],
) {
  for task in workload.displaced(craft, jobs, each => runs_left(craft, slots, each) > 0) {
    @kept_out.push_unique(task)
  }

  if @kept_out.is_empty() { return }
  seats = mine.filter(seat => seat.is_essential(craft))
  duties = seats.map(seat => Duty { seat, runs_left: runs_left(craft, slots, seat.task) })
  warmups = duties
    .filter(duty => duty.runs_left > 0)
    .map(duty => (duty.seat.task, slots[duty.seat.task].state()?.born))
  basis = Basis { seats, warmups, deferred }
  if @basis != basis {
    @last_misses = forecast.last_misses(craft, duties, cycle + 1, deferred)
    @basis = basis
  }

  @kept_out.retain(
    task => @last_misses.get(task) is some(last) and last >= cycle + craft.timing.notice
  )
}

fn runs_left(craft: Craft, slots: [Slot], task: Size) -> Int {
  max(craft.tasks[task].warmup - (slots[task].state()?.runs else 0), 0)
}
