// What a plan does for essential tasks that warm-ups crowd out. Unlike a stall, that's never a
// reason to shed an essential function, since those warm-ups will finish anyway.
import ./cadence { highest_load_with, longest_frame }
import ./craft { Craft, positions }
import ./forecast { Duty }
import ./planner { Arrangement, Seat, Survivor, Terms, Tie }
import ./warmups
import ./workload

// Moves essential tasks out of the way of warm-ups, if a computer has asked for that.
pub fn move_crowded_out(
  craft: Craft,
  take usual: Arrangement,
  before: [Seat],
  elsewhere: [Size],
) -> Arrangement {
  proved require usual.keeps_promises(craft, usual.terms.survivors, elsewhere)
  claim result.keeps_promises(craft, (old usual).terms.survivors, elsewhere)

  // That never costs an essential function.
  claim every want in (old usual).kept {
    if planner.tier(craft, want) == 0 { result.kept.has(want) }
  }

  if planner.crowding_tasks(usual.terms.survivors).is_empty() { return usual }

  essentials = usual.kept.filter(want => want.is_essential_function(craft))
  near = planner.seats_near(craft, usual.terms, essentials, before)
    else usual.seats.filter(seat => seat.is_essential(craft))
  for terms in choices(craft, usual, near) {
    if planner.fit(craft, terms, essentials) is not :fits(_) { continue }
    other = warmups.arrange_in_turn(craft, terms, elsewhere)
    if essentials.all(want => other.kept.has(want)) {
      return planner.reseated(craft, other, before)
    }
  }

  usual
}

// The terms to try in place of the usual ones, with the best first. `near` seats the same essential
// tasks, as close as can be to where they are now.
fn choices(craft: Craft, usual: Arrangement, near: [Seat]) -> List<Terms> {
  claim every terms in result { terms.survivors == usual.terms.survivors }

  survivors = usual.terms.survivors
  cold = near.map(seat => seat.task).sorted().filter(task => {
    survivors.any(survivor => survivor.crowding.has(task) or survivor.stalled.has(task))
  })

  // The best terms have room for all of those warm-ups, so that nothing is crowded out.
  var roomy = copy usual.terms
  for task in cold { roomy.warming.push_unique(task) }

  // If there isn't room for all of the warm-ups, some tasks can still move out of their way.
  moved = with_moves(craft, survivors, near, cold)
  if not is_better(craft, moved, usual, cold) { return [roomy] }
  ties = moved.map(seat => {
    earlier =
      usual.terms.ties.first_where(tie => tie.task == seat.task and tie.computer == seat.computer)
    Tie { task: seat.task, computer: seat.computer, reason: earlier?.reason else :crowding }
  })

  [roomy, Terms { ..copy usual.terms, ties }]
}

// Tying the essential tasks to the `moved` seats may shed optional work, so it has to gain
// something over the usual seats. It does if those crowd out a task that these don't, or one that
// has somewhere to go.
fn is_better(craft: Craft, moved: [Seat], usual: Arrangement, cold: [Size]) -> Bool {
  still_out = crowded_out(craft, moved, cold)
  crowded_out(craft, usual.seats, cold).any(task => {
    not still_out.has(task)
      or refuge(craft, usual.terms.survivors, usual.seats, cold, task) is not none
  })
}

// Moves each task that's crowded out and has somewhere to go, in order of rank.
fn with_moves(
  craft: Craft,
  survivors: [Survivor],
  take seats: List<Seat>,
  cold: [Size],
) -> List<Seat> {
  for task in crowded_out(craft, seats, cold).sorted() {
    computer = refuge(craft, survivors, seats, cold, task) else continue
    if not crowded_out(craft, seats, cold).has(task) { continue }
    for edit seat in seats {
      if seat.task == task { seat.computer = computer }
    }
  }

  seats
}

// The essential tasks that would lack room, for another's warm-up or their own. Each warm-up is
// drawn out by a frame, so that it doesn't matter in which cycle it begins.
fn crowded_out(craft: Craft, seats: [Seat], cold: [Size]) -> List<Size> {
  positions(craft.computers.size).flat_map(computer => {
    here = essentials_on(craft, seats, computer)
    stalling =
      here.filter(seat => cold.has(seat.task) and workload.never_has_room(craft, here, seat))
    duties = here.map(seat => Duty {
      seat,
      runs_left: if cold.has(seat.task) {
        craft.tasks[seat.task].warmup + longest_frame
      } else {
        0
      },
    })

    forecast.last_misses(craft, duties, 0).keys() + stalling.map(seat => seat.task)
  })
}

// The other computer that has the most room for the task beside its own essential tasks, if any has
// enough. The `cold` tasks count at the cost of their warm-ups.
pub fn refuge(
  craft: Craft,
  survivors: [Survivor],
  seats: [Seat],
  cold: [Size],
  task: Size,
) -> Size? {
  margins = planner.hosts_for(craft.tasks[task].devices, survivors).filter_map(host => {
    tasks = essentials_on(craft, seats, host).map(seat => seat.task)
    others = tasks.map(each => craft.tasks[each].demand(cold.has(each)))
    load = highest_load_with(craft.tasks[task].demand(cold.has(task)), others)
    margin = craft.computers[host].budget - load
    if tasks.has(task) or margin < 0 { none } else { some((host, margin)) }
  })

  margins.max_by(((_, margin)) => margin)?.0
}

fn essentials_on(craft: Craft, seats: [Seat], computer: Size) -> List<Seat> {
  seats.filter(seat => seat.computer == computer and seat.is_essential(craft))
}
