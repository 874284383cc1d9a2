// Which tasks have settled on a computer. A task that keeps stalling stays where it next warms up,
// so that plans stop moving it to where its state can't follow.
import ./planner { Seat }
import ./plans { Agenda, Plan }
import ./requests { Request }
import ./stalls { Stall }
import ./warmth { Warmth }
import ./workload

// The tasks that kept stalling on any of its newest plan's computers, and are now warm on this one.
// The stalls and requests that are passed in are its own.
pub fn settled_here(
  warmth: Warmth,
  agenda: Agenda,
  take stalls: List<Stall>,
  take requests: List<Request>,
) -> List<Size> {
  plan = agenda.newest() else return []
  for survivor in plan.survivors() {
    theirs = warmth.hearsay.status_of(survivor.computer) else continue
    stalls.extend(theirs.needs.stalls)
    requests.extend(theirs.needs.requests)
  }

  if stalls.is_empty() and requests.is_empty() { return [] }
  repeated = stalls.filter(stall => stall.stage.is_repeated).map(stall => stall.task)
    + requests.filter(request => request.is_repeated()).map(request => request.task)
  Set.of(repeated).keys().sorted().filter(task => {
    not stalls.any(stall => stall.task == task and stall.stage == :chronic)
      and will_stay_warm(warmth, agenda, plan, task)
  })
}

// The task will be warm here under this plan, and no warm-up is about to crowd it out.
fn will_stay_warm(warmth: Warmth, agenda: Agenda, plan: Plan, task: Size) -> Bool {
  craft = warmth.craft
  me = warmth.me
  if plan.primary_of(task) != me { return false }
  is_staying = agenda.plans.all(each => each.primary_of(task) == me)
  from = if is_staying { warmth.cycle } else { max(warmth.cycle, plan.id.start) }
  if not warmth.slots[task].is_warm(from, craft.tasks[task], craft.timing) { return false }

  // The plan sees to the warm-ups that have stalled, but not to those and others together.
  seats = plan.seats_on(me)
  rivals = seats
    .filter(seat => seat.role == :primary and craft.tasks[seat.task].has_costly_warmup())
    .map(seat => seat.task)
    .filter(each => craft.tasks[each].function <= craft.tasks[task].function)
  warm = rivals.filter(each => warmth.has_ready_copy(each))
  rivals.all(each => warm.has(each) or planner.has_stalled(plan.survivors(), each))
    or workload.always_has_room(craft, seats, Seat { task, role: :primary, computer: me }, warm)
}
