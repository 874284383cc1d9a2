// What a plan does for a task that has settled. A costly warm-up that's brought to its computer
// might crowd it out until its state expires, and then it would stall again.
import ./craft { Craft }
import ./planner { Arrangement, Seat, Shed, Terms, Tie }
import ./warmups

// Brings no new warm-up near a task that has settled, unless higher-ranked work needs that.
pub fn protect_settled(
  craft: Craft,
  take usual: Arrangement,
  before: [Seat],
  elsewhere: [Size],
) -> Arrangement {
  proved require usual.keeps_promises(craft, usual.terms.survivors, elsewhere)
  claim result.keeps_promises(craft, (old usual).terms.survivors, elsewhere)

  function = threatened_function(craft, usual, before) else return usual
  other = warmups.arrange_in_turn(
    craft,
    sheltering_terms(function, craft, usual.terms, before),
    elsewhere,
  )
  is_as_good = usual.kept.all(want => {
    :function(each) = want else return true
    each > function or other.kept.has(want) or other.shed.has(Shed { want, cause: :left_to_others })
  })

  if is_as_good { planner.reseated(craft, other, before) } else { usual }
}

// The last function with a settled task that the arrangement brings a warm-up to crowd out. Once
// the task had stalled, the next plan would send that warm-up away, and so on for ever.
fn threatened_function(craft: Craft, next: Arrangement, before: [Seat]) -> Size? {
  settled = next.terms.ties.filter(tie => next.seats.any(seat => {
    seat.computer == tie.computer
      and seat.role == :primary
      and not before.has(seat)
      and is_threat_to(craft.tasks[tie.task].function, craft, next.terms, seat.task)
  }))

  settled.map(tie => craft.tasks[tie.task].function).max()
}

// The terms that leave each threat to the function where it is, or to the others that run it.
fn sheltering_terms(function: Size, craft: Craft, terms: Terms, before: [Seat]) -> Terms {
  claim result.survivors == terms.survivors

  var stricter = copy terms
  for at, task in craft.tasks {
    if not is_threat_to(function, craft, terms, at) { continue }
    seat = before.first_where(each => each.task == at and each.role == :primary) else {
      stricter.declined.push_unique(task.function)
      continue
    }

    tie = Tie { task: at, computer: seat.computer, reason: :shelter }
    if tie.has_its_host(craft, terms.survivors) { stricter.ties.push(tie) }
  }

  stricter
}

// One that has stalled itself has to go wherever there's room.
fn is_threat_to(function: Size, craft: Craft, terms: Terms, task: Size) -> Bool {
  craft.tasks[task].has_costly_warmup()
    and craft.tasks[task].function <= function
    and not planner.has_stalled(terms.survivors, task)
    and terms.ties.all(tie => tie.task != task)
}
