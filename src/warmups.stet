// What a plan does about warm-ups that have stalled. If a function's have to take turns, each that
// finishes prompts a plan for the next.
import ./craft { Craft }
import ./planner { Arrangement, Seat, Survivor, Terms, Tie, Want }

// These have room for every stalled warm-up, and keep a task that has settled where it is.
pub fn terms_for(craft: Craft, survivors: [Survivor]) -> Terms {
  claim result.survivors == survivors

  var homes = Map<Size, Size>()  // Two computers that follow different plans may both name a task.
  for survivor in survivors {
    for task in survivor.settled { homes[task] = survivor.computer }
  }

  Terms {
    survivors,
    warming: planner.stalled_tasks(survivors).filter(task => not homes.has(task)),
    ties: homes
      .map((task, computer) => Tie { task, computer, reason: :keeps_stalling })
      .filter(tie => is_in_reach(craft, survivors, tie)),
  }
}

fn is_in_reach(craft: Craft, survivors: [Survivor], tie: Tie) -> Bool {
  planner.hosts_for(craft.tasks[tie.task].devices, survivors).has(tie.computer)
}

pub fn takes_a_turn(craft: Craft, terms: Terms, function: Size, task: Size) -> Bool {
  craft.tasks[task].function == function
    and not terms.survivors.any(survivor => survivor.chronic.has(task))
}

// The terms with room for fewer of the function's warm-ups, given that they don't all fit at once
// beside the work `above`.
pub fn next_turn(craft: Craft, take terms: Terms, above: [Want], function: Want) -> Terms {
  claim result.survivors == (old terms).survivors

  wants = above + [function]
  waiting =
    terms.warming.filter(task => takes_a_turn(craft, terms, function.function_in(craft), task))
  terms.warming.retain(task => not waiting.has(task))

  // If one can never have its turn, the others needn't start. It's the reason for shedding them.
  if waiting.first_where(task => not has_room(craft, terms, wants, task)) is some(task) {
    return allowing_for(task, terms)
  }

  for task in waiting {
    if has_room(craft, terms, wants, task) { terms.warming.push(task) }
  }

  terms
}

fn has_room(craft: Craft, terms: Terms, wants: [Want], task: Size) -> Bool {
  planner.fit(craft, allowing_for(task, terms), wants) is :fits(_)
}

fn allowing_for(task: Size, take terms: Terms) -> Terms {
  terms.warming.push(task)
  terms
}

// The last function with a settled task that the arrangement brings a warm-up to crowd out. The
// task would stall again, the next plan would send that warm-up away, and so on for ever.
pub fn threatened_function(craft: Craft, next: Arrangement, before: [Seat]) -> Size? {
  settled = next.terms.ties.filter(tie => next.seats.any(seat => {
    seat.computer == tie.computer
      and seat.role == :primary
      and not before.has(seat)
      and is_threat_to(craft.tasks[tie.task].function, craft, next.terms, seat.task)
  }))

  settled.map(tie => craft.tasks[tie.task].function).max()
}

// The terms that leave each threat to the function where it is, or to the others that run it.
pub fn sheltering(function: Size, craft: Craft, terms: Terms, before: [Seat]) -> Terms {
  claim result.survivors == terms.survivors

  var stricter = copy terms
  for at, task in craft.tasks {
    if not is_threat_to(function, craft, terms, at) { continue }
    seat = before.first_where(each => each.task == at and each.role == :primary) else {
      stricter.declined.push_unique(task.function)
      continue
    }

    tie = Tie { task: at, computer: seat.computer, reason: :shelter }
    if is_in_reach(craft, terms.survivors, tie) { stricter.ties.push(tie) }
  }

  stricter
}

// One that has stalled itself has to go wherever there's room.
fn is_threat_to(function: Size, craft: Craft, terms: Terms, task: Size) -> Bool {
  craft.tasks[task].has_costly_warmup()
    and craft.tasks[task].function <= function
    and not planner.has_stalled(terms.survivors, task)
    and terms.ties.all(tie => tie.task != task)
}
