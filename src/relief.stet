// What a plan does for essential tasks that warm-ups crowd out. Unlike a stall, that's never a
// reason to shed an essential function, since those warm-ups will finish anyway.
import ./cadence { Demand, highest_load_with, longest_frame }
import ./craft { Craft, positions }
import ./forecast { Duty }
import ./planner { Arrangement, Seat, Survivor, Terms, Tie }
import ./workload

// The terms to try in place of the usual ones, with the best first. `near` seats the same essential
// tasks, as close as can be to where they are now.
pub fn choices(craft: Craft, usual: Arrangement, near: [Seat]) -> List<Terms> {
  claim every terms in result { terms.survivors == usual.terms.survivors }

  survivors = usual.terms.survivors
  cold = near.map(seat => seat.task).sorted().filter(task => {
    survivors.any(survivor => survivor.crowding.has(task) or survivor.stalled.has(task))
  })

  var roomy = copy usual.terms
  for task in cold { roomy.warming.push_unique(task) }

  // If there isn't room for all of the warm-ups, some tasks can still move out of their way.
  moved = with_moves(craft, survivors, near, cold)
  left_out = crowded_out(craft, moved, cold)
  is_no_better = crowded_out(craft, usual.seats, cold)
    .all(task => left_out.has(task) and refuge(craft, survivors, usual.seats, cold, task) is none)
  if is_no_better { return [roomy] }
  ties = moved.map(seat => {
    earlier =
      usual.terms.ties.first_where(tie => tie.task == seat.task and tie.computer == seat.computer)
    Tie { task: seat.task, computer: seat.computer, reason: earlier?.reason else :crowding }
  })

  [roomy, Terms { ..copy usual.terms, ties }]
}

// Moves each task that's crowded out and has somewhere to go, in order of rank.
fn with_moves(
  craft: Craft,
  survivors: [Survivor],
  take seats: List<Seat>,
  cold: [Size],
) -> List<Seat> {
  for task in crowded_out(craft, seats, cold).sorted() {
    computer = refuge(craft, survivors, seats, cold, task) else continue
    if not crowded_out(craft, seats, cold).has(task) { continue }
    for edit seat in seats {
      if seat.task == task { seat.computer = computer }
    }
  }

  seats
}

// The essential tasks that would lack room, for another's warm-up or their own. Each warm-up is
// drawn out by a frame, so that it doesn't matter in which cycle it begins.
fn crowded_out(craft: Craft, seats: [Seat], cold: [Size]) -> List<Size> {
  positions(craft.computers.size).flat_map(computer => {
    here = essentials_on(craft, seats, computer)
    stalling =
      here.filter(seat => cold.has(seat.task) and workload.never_has_room(craft, here, seat))
    duties = here.map(seat => Duty {
      seat,
      runs_left: if cold.has(seat.task) {
        craft.tasks[seat.task].warmup + longest_frame
      } else {
        0
      },
    })

    forecast.last_misses(craft, duties, 0).keys() + stalling.map(seat => seat.task)
  })
}

// The other computer that has the most room for the task beside its own essential tasks, if any has
// enough. The `cold` tasks count at the cost of their warm-ups.
pub fn refuge(
  craft: Craft,
  survivors: [Survivor],
  seats: [Seat],
  cold: [Size],
  task: Size,
) -> Size? {
  margins = planner.hosts_for(craft.tasks[task].devices, survivors).filter_map(host => {
    tasks = essentials_on(craft, seats, host).map(seat => seat.task)
    load =
      highest_load_with(demand(craft, cold, task), tasks.map(each => demand(craft, cold, each)))
    margin = craft.computers[host].budget - load
    if tasks.has(task) or margin < 0 { none } else { some((host, margin)) }
  })

  margins.max_by(((_, margin)) => margin)?.0
}

fn essentials_on(craft: Craft, seats: [Seat], computer: Size) -> List<Seat> {
  seats.filter(seat => seat.computer == computer and seat.is_essential(craft))
}

fn demand(craft: Craft, cold: [Size], task: Size) -> Demand {
  Demand { cost: planner.room_needed(craft, cold, task), cadence: craft.tasks[task].cadence }
}
