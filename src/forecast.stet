// Works out which essential tasks a computer's warm-ups will crowd out, and until when.
import ./cadence { frame_of }
import ./craft { Craft, positions }
import ./handover { State }
import ./planner { Seat }
import ./workload { Job }

// A task's primary, and how many warm-up runs it has still to make.
pub data Duty { seat: Seat, runs_left: Int }

// For each task that a warm-up will crowd out, the last cycle in which it does. The duties are one
// computer's essential ones, as they stand at the start of cycle `from`.
pub fn last_misses(
  craft: Craft,
  take duties: List<Duty>,
  from: Int,
  deferred: [Size] = [],
) -> Map<Size, Int> {
  frame = frame_of(duties.map(duty => craft.tasks[duty.seat.task].cadence.period))
    else panic("a spacecraft's frame is checked when it's read")
  var last = Map<Size, Int>(), start = from
  loop {
    before = duties.map(duty => duty.runs_left)
    var misses = Map<Size, Int>()
    for cycle in start..start + frame {
      for task in run_cycle(craft, edit duties, cycle, deferred) { misses[task] = cycle }
    }

    // The frames that follow go the same way, up to the one in which a warm-up ends.
    runs = List.filled_by(duties.size, at => before[at] - duties[at].runs_left)
    repeats = positions(duties.size)
        .filter(at => runs[at] > 0)
        .map(at => max(duties[at].runs_left - 1, 0) / runs[at])
        .min()
      else return last
    for at, edit duty in duties { duty.runs_left -= repeats * runs[at] }
    for task, cycle in misses { last[task] = cycle + repeats * frame }
    start += (repeats + 1) * frame
  }
}

// Returns the tasks that were crowded out by a warm-up.
fn run_cycle(craft: Craft, edit duties: List<Duty>, cycle: Int, deferred: [Size]) -> List<Size> {
  wanted = duties.filter(duty => duty.seat.is_due(craft, cycle)).map(duty => duty.job(craft, cycle))
  first = wanted.first() else return []
  jobs = workload.ration(craft, craft.computers[first.seat.computer].budget, wanted, deferred)
  for edit duty in duties {
    if jobs.has(Job { seat: duty.seat, activity: :warming_up }) { duty.runs_left -= 1 }
  }

  workload.displaced(
    craft,
    jobs,
    task => duties.any(duty => duty.seat.task == task and duty.runs_left > 0),
  )
}

fn Duty.job(self, craft: Craft, cycle: Int) -> Job {
  require @seat.role == :primary, @runs_left == 0 or craft.tasks[@seat.task].warmup > 0

  any_state = State { born: cycle, runs: 0, updated: cycle }
  Job { seat: @seat, activity: if @runs_left > 0 { :warming_up } else { :working(any_state) } }
}
