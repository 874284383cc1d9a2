// Judges from outside whether each function was served, and if not, why not.
import ./craft { Craft, positions }
import ./handover { State }
import ./plans { Plan, PlanId }
import ./simulation { Snapshot }

// The copy of a task whose work counted in a cycle.
pub data Run { computer: Size, plan: PlanId, state: State }

pub type Obstacle =
  | no_computers
  | no_plan
  | shed
  | down(computer: Size)
  | cut_off(task: Size, computer: Size)
  | on_another_plan(computer: Size)
  | awaiting_state(task: Size)
  | warming_up(task: Size)
  | crowded_out(task: Size, computer: Size)

// Consecutive cycles with the same obstacle.
pub data Stretch { obstacle: Obstacle, cycles: Int }

// Consecutive cycles in which a function wasn't served.
pub data Interruption { first: Int, last: Int, stretches: List<Stretch> }

pub fn Interruption.cycles(self) -> Int { @last - @first + 1 }

// A run counts if all of its task's devices obeyed it. Where copies of a task with no devices ran,
// the one with the newest plan counts.
pub fn effective_run(craft: Craft, snapshot: Snapshot, task: Size) -> Run? {
  var best: Run? = none
  for computer, maybe_outcome in snapshot.outcomes {
    outcome = maybe_outcome else continue
    plan = outcome.plan else continue
    job = outcome.jobs.first_where(each => each.seat.task == task) else continue
    :working(state) = job.activity else continue
    if craft.tasks[task].devices.any(
      target => snapshot.devices[target].obeyed?.computer != computer
    ) {
      continue
    }

    if best is some(other) and not plan.id.is_newer_than(other.plan) { continue }
    best = Run { computer, plan: plan.id, state }
  }

  best
}

// What happens to a task in a due cycle stands until the next one.
pub type Verdicts {
  obstacles: List<Obstacle?>,  // for each task
  tasks: List<List<Size>>,     // of each function
}

// Before it's first due, a task is served if the first plan keeps it.
pub fn Verdicts.new(craft: Craft, first_plan: Plan) -> Verdicts {
  Verdicts {
    obstacles: positions(craft.tasks.size).map(task => {
      if first_plan.primary_of(task) is none { some(Obstacle.shed) } else { none }
    }),
    tasks: positions(craft.functions.size).map(function => craft.tasks_of(function)),
  }
}

pub fn Verdicts.note(edit self, craft: Craft, snapshot: Snapshot) {
  for at, task in craft.tasks {
    if task.cadence.is_due(snapshot.cycle) { @obstacles[at] = obstacle_to_run(craft, snapshot, at) }
  }
}

// A function needs all of its tasks, and takes its obstacle from the first that has one.
pub fn Verdicts.obstacle(self, function: Size) -> Obstacle? {
  task = try @tasks[function].first_where(each => @obstacles[each] is not none)
  @obstacles[task]
}

// What kept a task that was due from having a run that counts.
pub fn obstacle_to_run(craft: Craft, snapshot: Snapshot, task: Size) -> Obstacle? {
  require craft.tasks[task].cadence.is_due(snapshot.cycle)

  if effective_run(craft, snapshot, task) is not none { return none }
  if snapshot.outcomes.all(outcome => outcome is none) { return :no_computers }
  plan = prevailing_plan(snapshot) else return :no_plan
  computer = plan.primary_of(task) else return shed_or_starting(craft, snapshot, task)
  outcome = snapshot.outcomes[computer] else return :down(computer)
  if outcome.plan?.id != plan.id { return :on_another_plan(computer) }
  job = outcome.jobs.first_where(each => each.seat.task == task)
    else return :cut_off(task, computer)
  match job.activity {
    :awaiting_state => :awaiting_state(task)
    :warming_up => :warming_up(task)
    :crowded_out => :crowded_out(task, computer)
    :standing_by | :working(_) => panic("a working primary, or a newer one, is obeyed")
  }
}

// A function that the prevailing plan sheds may be starting up on computers that follow another.
fn shed_or_starting(craft: Craft, snapshot: Snapshot, unserved: Size) -> Obstacle {
  primaries = snapshot.outcomes
    .flat_map(outcome => outcome?.jobs else [])
    .filter(job => job.seat.role == :primary)
  tasks = craft.tasks_of(craft.tasks[unserved].function)
  is_taken_on = tasks.all(task => {
    primaries.any(job => job.seat.task == task)
      or snapshot.outcomes.any(outcome => outcome is some(up) and up.resting.has(task))
  })

  if not is_taken_on { return :shed }
  copies = primaries.filter(job => job.seat.task == unserved)
  if copies.any(job => job.activity == :warming_up) {
    :warming_up(unserved)
  } else if copies.first_where(job => job.activity == :crowded_out) is some(job) {
    has_stalled = snapshot.outcomes[job.seat.computer]?.frame.status.has_stalled(unserved) == true
    if has_stalled { :shed } else { :crowded_out(unserved, job.seat.computer) }
  } else {
    :awaiting_state(unserved)
  }
}

// The plan that the most computers follow, or the newest of those. Computers that were left out
// don't count, since their plan takes no account of what has failed since.
fn prevailing_plan(snapshot: Snapshot) -> Frozen<Plan>? {
  snapshot.outcomes.filter_map(outcome => outcome?.plan).max_by(plan => {
    followers = snapshot.outcomes.count(
      outcome => outcome is some(up) and up.plan?.id == plan.id and not up.is_left_out
    )
    (followers, plan.id.start, -plan.id.author)
  })
}

// Adds a cycle in which the function wasn't served.
pub fn record(edit interruptions: List<Interruption>, cycle: Int, obstacle: Obstacle) {
  if interruptions.last()?.last != cycle - 1 {
    interruptions.push(Interruption { first: cycle, last: cycle, stretches: [] })
  }

  edit latest = interruptions[interruptions.size - 1]
  latest.last = cycle
  edit stretches = latest.stretches
  if stretches.last()?.obstacle == obstacle {
    stretches[stretches.size - 1].cycles += 1
  } else {
    stretches.push(Stretch { obstacle, cycles: 1 })
  }
}

pub fn Obstacle.label(self, craft: Craft) -> Text {
  match self {
    :no_computers => "no computer working"
    :no_plan => "no plan in force"
    :shed => "shed"
    :down(computer) => "{craft.computers[computer].name} down"
    :cut_off(task, computer) =>
      "{craft.tasks[task].name} cut off on {craft.computers[computer].name}"
    :on_another_plan(computer) => "{craft.computers[computer].name} not yet on the plan"
    :awaiting_state(task) => "{craft.tasks[task].name} awaiting its state"
    :warming_up(task) => "{craft.tasks[task].name} warming up"
    :crowded_out(task, computer) =>
      "no room for {craft.tasks[task].name} on {craft.computers[computer].name}"
  }
}
