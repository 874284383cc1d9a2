// How a computer asks for a plan that moves an essential task out of the way of warm-ups. Unlike
// stalled ones, those warm-ups will finish anyway. relief.stet has what a plan does about it.
import ./craft { Craft }
import ./lookout { patience }
import ./planner { Seat }
import ./plans { Plan }
import ./relief
import ./roster { Status }
import ./stalls { chronic_from, repeated_from }
import ./warmth { Warmth }
import ./workload

// Asks plans to allow for the warm-up of a task. That's a cold one, and needn't be the one to move.
pub data Request { task: Size, count: Int = 1, is_open: Bool = true }

// Requests can come back for ever, as stalls can. So the task settles after just as many.
pub fn Request.is_repeated(self) -> Bool { @count >= repeated_from }

// It stays open until the group changes.
fn Request.is_chronic(self) -> Bool { @count >= chronic_from }

pub type Requests {
  pub readonly known: List<Request> = [],
  group: List<Size> = [],  // the one that they were counted in
}

pub fn Requests.new() -> Requests { Requests {} }

// Takes in the tasks that are `kept_out` after a cycle's work.
pub fn Requests.note(edit self, warmth: Warmth, own: Status, plan: Plan, kept_out: [Size]) {
  if @known.is_empty() and kept_out.is_empty() and own.needs.stalls.is_empty() { return }
  cold = warmth.cold_essentials(plan)
  asked = warmups_to_allow_for(warmth, own, plan, cold, kept_out)

  // A request stands until it's answered, since a leader waits for a cycle with no change.
  is_waiting = not asked.is_empty() and own.has_unanswered_request()
  @update(own.group, asked, task => is_waiting or asked.has(task) or cold.has(task))
}

fn Requests.update(edit self, group: [Size], asked: [Size], is_needed: fn(Size) -> Bool) {
  if @group != group {
    @group = group
    @known =
      @known.filter(request => request.is_open).map(request => Request { task: request.task })
  }

  for edit request in @known {
    if request.is_open {
      request.is_open = request.is_chronic() or is_needed(request.task)
    } else if asked.has(request.task) {
      request = Request { task: request.task, count: request.count + 1 }
    }
  }

  for task in asked {
    if not @known.any(request => request.task == task) { @known.push(Request { task }) }
  }
}

// The warm-ups for a plan to allow for, which are none unless a task has somewhere to go. They
// include other computers', or the plan might move it into their way.
fn warmups_to_allow_for(
  warmth: Warmth,
  own: Status,
  plan: Plan,
  cold: [Size],
  kept_out: [Size],
) -> List<Size> {
  craft = warmth.craft
  if own.needs.stalls.any(stall => must_stay_away(craft, own, cold, stall.task)) { return cold }
  if kept_out.is_empty() { return [] }
  partners = warmth.partners()
  hosts = (own.newest_plan()?.survivors() else []).filter(
    each => partners.any(word => word.status.sender == each.computer)
  )

  // With a short expiry, a task may need a warm-up of its own by the time that it moves.
  expiring = kept_out.filter(task => {
    craft.tasks[task].has_costly_warmup()
      and craft.timing.state_lifetime() <= craft.timing.notice + patience
  })

  for warming in [cold + expiring, copy cold] {
    if kept_out.any(
      task => relief.refuge(craft, hosts, plan.arrangement.seats, warming, task) is not none
    ) {
      return warming
    }
  }

  []
}

// The task stalled here and has moved. If the plan that takes back its room sent it back, another
// warm-up would crowd it out.
fn must_stay_away(craft: Craft, own: Status, cold: [Size], task: Size) -> Bool {
  plan = own.newest_plan() else return false
  host = plan.primary_of(task) else return false
  seat = Seat { task, role: :primary, computer: own.sender }
  if host == own.sender or not own.has_stalled(task) or not seat.is_essential(craft) {
    return false
  }

  seats = plan.seats_on(own.sender).filter(each => each.is_essential(craft)) + [seat]
  warm = seats.map(each => each.task).filter(each => each == task or not cold.has(each))
  seats.size > warm.size and not workload.always_has_room(craft, seats, seat, warm)
}
