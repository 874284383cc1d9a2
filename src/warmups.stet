// What a plan does about warm-ups that have stalled. If a function's have to take turns, each that
// finishes prompts a plan for the next.
import ./craft { Craft }
import ./planner { Arrangement, Survivor, Terms, Tie, Want }

// These have room for every stalled warm-up, and keep a task that has settled where it is.
pub fn terms_for(craft: Craft, survivors: [Survivor]) -> Terms {
  claim result.survivors == survivors

  var homes = Map<Size, Size>()  // Two computers that follow different plans may both name a task.
  for survivor in survivors {
    for task in survivor.settled { homes[task] = survivor.computer }
  }

  Terms {
    survivors,
    warming: planner.stalled_tasks(survivors).filter(task => not homes.has(task)),
    ties: homes
      .map((task, computer) => Tie { task, computer, reason: :keeps_stalling })
      .filter(tie => tie.has_its_host(craft, survivors)),
  }
}

// A function with no room for all of its warm-ups at once gets room for just the next of them.
pub fn arrange_in_turn(craft: Craft, take terms: Terms, elsewhere: [Size]) -> Arrangement {
  claim result.keeps_promises(craft, (old terms).survivors, elsewhere)

  loop {
    arrangement = planner.arrange_on(craft, terms, elsewhere)
    shed = arrangement.shed.first_where(each => {
      each.cause is :no_room | :undecided
        and each.want is :function(function)
        and terms.warming.count(task => takes_a_turn(craft, terms, function, task)) > 1
    }) else return arrangement

    terms = next_turn(craft, terms, arrangement.kept_above(craft, shed.want), shed.want)
  }
}

fn takes_a_turn(craft: Craft, terms: Terms, function: Size, task: Size) -> Bool {
  craft.tasks[task].function == function
    and not terms.survivors.any(survivor => survivor.chronic.has(task))
}

// The terms with room for fewer of the function's warm-ups, given that they don't all fit at once
// beside the work `above`.
fn next_turn(craft: Craft, take terms: Terms, above: [Want], function: Want) -> Terms {
  claim result.survivors == (old terms).survivors

  wants = above + [function]
  waiting =
    terms.warming.filter(task => takes_a_turn(craft, terms, function.function_in(craft), task))
  terms.warming.retain(task => not waiting.has(task))

  // If one can never have its turn, the others needn't start. It's the reason for shedding them.
  if waiting.first_where(task => not fits_warming_up(craft, terms, wants, task)) is some(task) {
    return allowing_for(task, terms)
  }

  for task in waiting {
    if fits_warming_up(craft, terms, wants, task) { terms.warming.push(task) }
  }

  terms
}

// The wants fit, with room for this task's warm-up too.
fn fits_warming_up(craft: Craft, terms: Terms, wants: [Want], task: Size) -> Bool {
  planner.fit(craft, allowing_for(task, terms), wants) is :fits(_)
}

fn allowing_for(task: Size, take terms: Terms) -> Terms {
  terms.warming.push(task)
  terms
}
