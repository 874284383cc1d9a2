// Which of a computer's essential tasks are being kept out by warm-ups for long enough that a new
// plan could help, and what it asks of that plan.
import ./craft { Craft }
import ./forecast { Duty }
import ./handover { Slot }
import ./hearsay { Word }
import ./lookout { patience }
import ./planner { Seat }
import ./plans { Plan }
import ./relief
import ./roster { Status }
import ./workload { Job }

// A forecast holds until one of these changes.
data Basis {
  seats: List<Seat>,
  warmups: List<(Size, Int?)>,  // each cold task, and the cycle in which its warm-up began
  deferred: List<Size>,
}

pub type Crowding {
  pub readonly kept_out: List<Size> = [],

  // Forecasting is too slow to repeat in every cycle.
  basis: Basis? = none,
  last_misses: Map<Size, Int> = Map(),
}

pub fn Crowding.new() -> Crowding { Crowding {} }

// Takes in a cycle's work, once it's done.
pub fn Crowding.update(
  edit self,
  craft: Craft,
  cycle: Int,
  mine: [Seat],
  jobs: [Job],
  slots: [Slot],
  deferred: [Size],
) {
  for task in workload.displaced(craft, jobs, each => runs_left(craft, slots, each) > 0) {
    @kept_out.push_unique(task)
  }

  if @kept_out.is_empty() { return }
  seats = mine.filter(seat => seat.is_essential(craft))
  duties = seats.map(seat => Duty { seat, runs_left: runs_left(craft, slots, seat.task) })
  warmups = duties
    .filter(duty => duty.runs_left > 0)
    .map(duty => (duty.seat.task, slots[duty.seat.task].state()?.born))
  basis = Basis { seats, warmups, deferred }
  if @basis != basis {
    @last_misses = forecast.last_misses(craft, duties, cycle + 1, deferred)
    @basis = basis
  }

  @kept_out.retain(
    task => @last_misses.get(task) is some(last) and last >= cycle + craft.timing.notice
  )
}

fn runs_left(craft: Craft, slots: [Slot], task: Size) -> Int {
  max(craft.tasks[task].warmup - (slots[task].state()?.runs else 0), 0)
}

// The warm-ups for a plan to allow for, which are none unless a task has somewhere to go. They
// include other computers', or the plan might move it into their way. The `partners` are the
// computers whose plans include this one.
pub fn Crowding.request(
  self,
  craft: Craft,
  own: Status,
  plan: Plan,
  partners: [Frozen<Word>],
  cold: [Size],
) -> List<Size> {
  if own.stalls.any(stall => must_stay_away(craft, own, cold, stall.task)) { return cold }
  hosts = (own.newest_plan()?.survivors else []).filter(
    each => partners.any(word => word.status.sender == each.computer)
  )

  // With a short expiry, a task may need a warm-up of its own by the time that it moves.
  expiring = @kept_out.filter(task => {
    craft.tasks[task].has_costly_warmup()
      and craft.timing.state_lifetime() <= craft.timing.notice + patience
  })

  for warming in [cold + expiring, copy cold] {
    if @kept_out.any(
      task => relief.refuge(craft, hosts, plan.arrangement.seats, warming, task) is not none
    ) {
      return warming
    }
  }

  []
}

// The task stalled here and has moved. If the plan that takes back its room sent it back, another
// warm-up would crowd it out.
fn must_stay_away(craft: Craft, own: Status, cold: [Size], task: Size) -> Bool {
  plan = own.newest_plan() else return false
  host = plan.primary_of(task) else return false
  seat = Seat { task, role: :primary, computer: own.sender }
  if host == own.sender or not own.has_stalled(task) or not seat.is_essential(craft) {
    return false
  }

  seats = plan.seats_on(own.sender).filter(each => each.is_essential(craft)) + [seat]
  warm = seats.map(each => each.task).filter(each => each == task or not cold.has(each))
  seats.size > warm.size and not workload.always_has_room(craft, seats, seat, warm)
}

// The plan's essential tasks that have a costly warm-up to get through.
pub fn cold_essentials(
  craft: Craft,
  cycle: Int,
  plan: Plan,
  me: Size,
  slots: [Slot],
  partners: [Frozen<Word>],
) -> List<Size> {
  var cold = List<Size>()
  for seat in plan.arrangement.seats {
    task = craft.tasks[seat.task]
    if not (seat.is_essential(craft) and task.has_costly_warmup()) { continue }
    is_warm = slots[seat.task].is_warm(cycle, task, craft.timing)
      or (seat.computer != me
        and partners.any(word => word.working.has(seat.task) or word.held_up.has(seat.task)))
    if not is_warm { cold.push(seat.task) }
  }

  cold
}
