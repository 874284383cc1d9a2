// What a computer's work costs in one cycle, and what gives way if warm-ups make that too much.
import ./cadence { Demand, least_load_with, peak_load }
import ./craft { Craft, Load, positions }
import ./handover { State }
import ./planner { Seat }

pub type Activity =
  | standing_by
  | awaiting_state
  | warming_up
  | working(State)  // the only one that commands the task's devices
  | crowded_out     // there was no room for it in this cycle

pub data Job { seat: Seat, activity: Activity }

pub fn Job.cost(self, craft: Craft) -> Load {
  match @activity {
    :standing_by | :awaiting_state | :working(_) => @seat.cost(craft)
    :warming_up => craft.tasks[@seat.task].warmup_cost
    :crowded_out => 0
  }
}

pub fn load(craft: Craft, jobs: [Job]) -> Int { jobs.sum(job => Int(job.cost(craft))) }

// Takes the jobs in order of rank, and crowds out each that doesn't fit beside those already taken.
// A function is of no use until its warm-up runs are over, so they go before its other tasks.
pub fn ration(craft: Craft, budget: Load, take wanted: List<Job>) -> List<Job> {
  if load(craft, wanted) <= budget { return wanted }

  var jobs = wanted.map(job => Job { seat: job.seat, activity: :crowded_out })
  order = positions(wanted.size)
    .sorted_by(at => (rank(craft, wanted[at].seat), wanted[at].activity != :warming_up))
  for at in order {
    if load(craft, jobs) + wanted[at].cost(craft) <= budget { jobs[at] = wanted[at] }
  }

  jobs
}

// In none of its due cycles does a warm-up run fit beside the computer's higher-ranked work.
pub fn never_has_room(craft: Craft, duties: [Seat], seat: Seat) -> Bool {
  task = craft.tasks[seat.task]
  above = duties.filter(other => rank(craft, other) < rank(craft, seat))
  warmup = Demand { cost: task.warmup_cost, cadence: task.cadence }
  least_load_with(warmup, above.map(other => other.demand(craft)))
    > craft.computers[seat.computer].budget
}

// The copy won't be crowded out, even if every task that isn't `warm` warms up at once.
pub fn always_has_room(craft: Craft, duties: [Seat], seat: Seat, warm: [Size]) -> Bool {
  demands = duties.filter(other => rank(craft, other) <= rank(craft, seat)).map(other => {
    task = craft.tasks[other.task]
    is_costly = other.role == :primary and task.has_costly_warmup() and not warm.has(other.task)
    Demand {
      cost: if is_costly { task.warmup_cost } else { other.cost(craft) },
      cadence: task.cadence,
    }
  })

  peak_load(demands) <= craft.computers[seat.computer].budget
}

// The most important copy sorts first. The tiers are the planner's.
fn rank(craft: Craft, seat: Seat) -> (Bool, Bool, Size) {
  function = craft.tasks[seat.task].function
  (not craft.functions[function].is_essential, seat.role == :standby, function)
}
