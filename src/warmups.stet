// How a function's stalled warm-ups take turns. Each that finishes prompts a plan for the next.
import ./craft { Craft }
import ./planner { Terms, Want }

// The terms with room for fewer of the function's warm-ups, given that they don't all fit at once
// beside the work `above`.
pub fn next_turn(craft: Craft, take terms: Terms, above: [Want], function: Want) -> Terms {
  claim result.survivors == (old terms).survivors

  wants = above + [function]
  waiting = terms.warming.filter(task => craft.tasks[task].function == function.function_in(craft))
  terms.warming.retain(task => not waiting.has(task))

  // If one can never have its turn, the others needn't start. It's the reason for shedding them.
  if waiting.first_where(task => not has_room(craft, terms, wants, task)) is some(task) {
    return allowing_for(task, terms)
  }

  for task in waiting {
    if has_room(craft, terms, wants, task) { terms.warming.push(task) }
  }

  terms
}

fn has_room(craft: Craft, terms: Terms, wants: [Want], task: Size) -> Bool {
  planner.fit(craft, allowing_for(task, terms), wants) is :fits(_)
}

fn allowing_for(task: Size, take terms: Terms) -> Terms {
  terms.warming.push(task)
  terms
}
