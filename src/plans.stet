// Plans, and the rule for which one is in force in a cycle.
import ./craft { Craft }
import ./planner { Arrangement, Seat, Survivor }

// The cycle count is common to all computers and survives resets, and a computer makes at most one
// plan in a cycle. So no id is used twice, though nothing is kept through a reset.
pub data PlanId { start: Int, author: Size }

// Of two plans for the same cycle, the one by the computer that's listed first wins.
pub fn PlanId.is_newer_than(self, other: PlanId) -> Bool {
  claim if @start != other.start { result == (@start > other.start) }

  @start > other.start or (@start == other.start and @author < other.author)
}

// Of any two plans just one is the newer, so no computer or device has to guess.
pub proof fn plans_are_in_one_order(a: PlanId, b: PlanId, c: PlanId) {
  claim if a == b { not a.is_newer_than(b) } else { a.is_newer_than(b) != b.is_newer_than(a) }
  claim if a.is_newer_than(b) and b.is_newer_than(c) { a.is_newer_than(c) }
}

pub data Plan {
  id: PlanId,
  arrangement: Arrangement,

  // A stopgap is made by a computer that steps in, for a lost function or for a warm-up that's
  // stuck, and leaves the groups as they are. It's followed like any other plan, but leaders take
  // no notice of it, or they'd answer it with plans of their own.
  is_stopgap: Bool = false,
}

pub spec fn Plan.is_sound(self, craft: Craft) -> Bool { @arrangement.is_sound(craft) }

pub spec fn are_sound(craft: Craft, plans: [Frozen<Plan>]) -> Bool {
  every plan in plans { plan.is_sound(craft) }
}

// The computers that it was made for.
pub fn Plan.survivors(self) -> [Survivor] { @arrangement.terms.survivors }

pub fn Plan.includes(self, computer: Size) -> Bool {
  @survivors().any(survivor => survivor.computer == computer)
}

pub fn Plan.primary_of(self, task: Size) -> Size? {
  @arrangement.seats.first_where(seat => seat.task == task and seat.role == :primary)?.computer
}

pub fn Plan.seats_on(self, computer: Size) -> List<Seat> {
  @arrangement.seats.filter(seat => seat.computer == computer)
}

// The stalled tasks whose turn to warm up hasn't come.
pub fn Plan.deferred(self) -> List<Size> {
  planner.stalled_tasks(@survivors()).filter(task => not @arrangement.terms.warming.has(task))
}

// The plans that a computer knows of, and that are in force or still to come.
pub type Agenda { pub readonly plans: List<Frozen<Plan>> = [] }

pub fn Agenda.empty() -> Agenda { Agenda {} }

pub fn Agenda.learn(edit self, plan: Frozen<Plan>) {
  if not @plans.any(known => known.id == plan.id) { @plans.push(plan) }
}

// The newest plan whose first cycle has come.
pub fn Agenda.in_force(self, cycle: Int) -> Frozen<Plan>? {
  claim (result is none) == @plans.all(plan => plan.id.start > cycle)
  claim if result is some(chosen) {
    chosen.id.start <= cycle and @plans.has(chosen) and every other in @plans {
      if other.id.start <= cycle { not other.id.is_newer_than(chosen.id) }
    }
  }

  var chosen: Frozen<Plan>? = none
  for plan in @plans {
    if plan.id.start > cycle { continue }
    if chosen is some(best) and not plan.id.is_newer_than(best.id) { continue }
    chosen = plan
  }

  chosen
}

pub fn Agenda.newest(self) -> Frozen<Plan>? { @in_force(Int.max_value()) }

// The newest that isn't a stopgap.
pub fn Agenda.regular(self) -> Frozen<Plan>? {
  var chosen: Frozen<Plan>? = none
  for plan in @plans {
    if plan.is_stopgap or (chosen is some(best) and best.id.is_newer_than(plan.id)) { continue }
    chosen = plan
  }

  chosen
}

// The newest, if it's a stopgap.
pub fn Agenda.stopgap(self) -> Frozen<Plan>? {
  plan = try @newest()
  if plan.is_stopgap { plan } else { none }
}

// Drops the plans that can never be in force again, except for the one that a stopgap stands in
// for.
pub fn Agenda.forget_replaced(edit self, cycle: Int) {
  current = @in_force(cycle) else return
  regular = @regular()?.id
  @plans.retain(plan => not current.id.is_newer_than(plan.id) or plan.id == regular)
}
