// What a computer's work costs in one cycle, and what gives way if warm-ups make that too much.
import ./cadence { least_load_with, peak_load }
import ./craft { Craft, Load, positions }
import ./handover { State }
import ./planner { Seat }

pub type Activity =
  | standing_by
  | awaiting_state
  | warming_up
  | working(State)  // the only one that commands the task's devices
  | crowded_out     // there was no room for it in this cycle

pub data Job { seat: Seat, activity: Activity }

// Only a standby stands by, and it does nothing else.
pub spec fn Job.suits_its_role(self) -> Bool {
  @activity == :crowded_out or (@activity == :standing_by) == (@seat.role == :standby)
}

pub spec fn charge(craft: Craft, job: Job) -> Int {
  task = craft.tasks.get(job.seat.task) else return 0
  if job.activity == :crowded_out { return 0 }
  if job.activity == :warming_up { return task.warmup_cost }
  if job.seat.role == :standby { task.standby_cost } else { task.cost }
}

// The most that the copy can cost in a cycle.
pub spec fn highest_charge(craft: Craft, seat: Seat) -> Int {
  task = craft.tasks.get(seat.task) else return 0
  if seat.role == :standby { return task.standby_cost }
  if task.warmup > 0 { max(task.cost, task.warmup_cost) } else { task.cost }
}

// Copies rank by the planner's tiers, and then by their functions.
pub spec fn outranks(craft: Craft, one: Seat, other: Seat) -> Bool {
  if tier(craft, one) != tier(craft, other) { return tier(craft, one) < tier(craft, other) }
  (craft.tasks.get(one.task)?.function else 0) < (craft.tasks.get(other.task)?.function else 0)
}

pub spec fn tier(craft: Craft, seat: Seat) -> Int {
  task = craft.tasks.get(seat.task) else return 0
  planner.tier(
    craft,
    if seat.role == :standby { :standby(seat.task, 1) } else { :function(task.function) },
  )
}

// The load, leaving out all that ranks below this copy.
pub spec fn load_down_to(seat: Seat, craft: Craft, jobs: [Job]) -> Int {
  jobs.sum(job => if outranks(craft, seat, job.seat) { 0 } else { charge(craft, job) })
}

// The jobs are within the budget, and none is crowded out by work that ranks below it.
pub spec fn are_rationed(craft: Craft, budget: Int, jobs: [Job]) -> Bool {
  jobs.sum(job => charge(craft, job)) <= budget and every job in jobs {
    charge(craft, job) <= highest_charge(craft, job.seat)
      and if job.activity == :crowded_out {
        load_down_to(job.seat, craft, jobs) + highest_charge(craft, job.seat) > budget
      }
  }
}

pub fn Job.cost(self, craft: Craft) -> Load {
  claim result == charge(craft, self)

  match @activity {
    :standing_by | :awaiting_state | :working(_) => @seat.cost(craft)
    :warming_up => craft.tasks[@seat.task].warmup_cost
    :crowded_out => 0
  }
}

pub fn load(craft: Craft, jobs: [Job]) -> Int {
  claim result == jobs.sum(job => charge(craft, job))

  jobs.sum(job => Int(job.cost(craft)))
}

// Takes the jobs in order of rank, and crowds out each that doesn't fit beside those already taken.
// A function is of no use until its warm-up runs are over, so they go before its other tasks. But
// those of `deferred` tasks have to wait their turn, and go last.
pub fn ration(
  craft: Craft,
  budget: Load,
  take wanted: List<Job>,
  deferred: [Size] = [],
) -> List<Job> {
  proved require every job in wanted {
    job.activity != :crowded_out and charge(craft, job) <= highest_charge(craft, job.seat)
  }

  claim are_rationed(craft, budget, result)
  claim result.map(job => job.seat) == wanted.map(job => job.seat)
  claim every at, job in result { job.activity == :crowded_out or job == wanted[at] }
  claim if wanted.sum(job => charge(craft, job)) <= budget { result == wanted }

  if load(craft, wanted) <= budget { return wanted }

  var jobs = wanted.map(job => Job { seat: job.seat, activity: :crowded_out })
  order = positions(wanted.size).sorted_by(
    at => (
      rank(craft, wanted[at].seat),
      deferred.has(wanted[at].seat.task),
      wanted[at].activity != :warming_up,
    )
  )
  prove every later in 0..order.size {
    every earlier in 0..later {
      not outranks(craft, wanted[order[later]].seat, wanted[order[earlier]].seat)
    }
  }

  for step, at in order {
    invariant jobs.size == wanted.size and jobs.sum(job => charge(craft, job)) <= budget
    invariant every other, job in jobs {
      job.seat == wanted[other].seat
        and (job.activity == :crowded_out or (job == wanted[other] and order[..step].has(other)))
    }

    invariant every done in order[..step] {
      if jobs[done].activity == :crowded_out {
        load_down_to(wanted[done].seat, craft, jobs) + charge(craft, wanted[done]) > budget
      }
    }

    prove every job in jobs {
      job.activity == :crowded_out or not outranks(craft, wanted[at].seat, job.seat)
    }

    prove load_down_to(wanted[at].seat, craft, jobs) == jobs.sum(job => charge(craft, job))
    if load(craft, jobs) + wanted[at].cost(craft) <= budget { jobs[at] = wanted[at] }
  }

  jobs
}

// The essential tasks that were crowded out by another's warm-up. That leaves out a cold one whose
// own warm-up run wouldn't have fitted anyway.
pub fn displaced(craft: Craft, jobs: [Job], is_cold: fn(Size) -> Bool) -> List<Size> {
  missed = jobs.filter(job => job.activity == :crowded_out and job.seat.is_essential(craft))
  missed
    .map(job => job.seat)
    .filter(seat => {
      above = jobs.filter(other => rank(craft, other.seat) < rank(craft, seat))
      room = craft.computers[seat.computer].budget - above.sum(other => Int(other.seat.cost(craft)))
      not is_cold(seat.task) or craft.tasks[seat.task].warmup_cost <= room
    })
    .map(seat => seat.task)
}

// In none of its due cycles does a costly warm-up run fit beside the computer's higher-ranked work.
pub fn never_has_room(craft: Craft, duties: [Seat], seat: Seat) -> Bool {
  above = duties.filter(other => rank(craft, other) < rank(craft, seat))
  warmup = craft.tasks[seat.task].demand(allows_for_warmup: true)
  least_load_with(warmup, above.map(other => other.demand(craft)))
    > craft.computers[seat.computer].budget
}

// The copy won't be crowded out, even if every task that isn't `warm` warms up at once.
pub fn always_has_room(craft: Craft, duties: [Seat], seat: Seat, warm: [Size]) -> Bool {
  demands = duties.filter(other => rank(craft, other) <= rank(craft, seat)).map(other => {
    task = craft.tasks[other.task]
    is_costly = other.role == :primary and task.has_costly_warmup() and not warm.has(other.task)
    if is_costly { task.demand(allows_for_warmup: true) } else { other.demand(craft) }
  })

  peak_load(demands) <= craft.computers[seat.computer].budget
}

// The most important copy sorts first. The tiers are the planner's.
fn rank(craft: Craft, seat: Seat) -> (Bool, Bool, Size) {
  function = craft.tasks[seat.task].function
  (not craft.functions[function].is_essential, seat.role == :standby, function)
}
