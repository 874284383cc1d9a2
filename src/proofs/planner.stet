// Lemmas that carry the packer's guarantees over to the spacecraft.
part of planner

spec fn is_seating(pieces: [Piece], hosts: [Size], seats: [Seat]) -> Bool {
  hosts.size == pieces.size and seats.size == pieces.size and every at, seat in seats {
    seat.task == pieces[at].task
      and seat.computer == hosts[at]
      and (seat.role == :standby) == pieces[at].is_standby
  }
}

proof fn seats_are_safe(craft: Craft, terms: Terms, pieces: [Piece], hosts: [Size], seats: [Seat]) {
  require every piece in pieces { is_true_to_its_task(craft, terms, piece) }
  require is_seating(pieces, hosts, seats)
  require packing.is_within_limits(
    pieces,
    craft.computers.map(computer => Int(computer.budget)),
    hosts,
  )
  claim is_safe(craft, terms, seats)
}

spec fn primaries_of(task: Int, pieces: [Piece]) -> Int {
  pieces.count(piece => piece.task == task and not piece.is_standby)
}

spec fn covers(craft: Craft, wants: [Want], pieces: [Piece]) -> Bool {
  (every piece in pieces { is_wanted(craft, wants, piece.task) })
    and every task in 0..craft.tasks.size {
      if is_wanted(craft, wants, task) { primaries_of(task, pieces) == 1 }
    }
}

spec fn spares_of(task: Int, pieces: [Piece]) -> Int {
  pieces.count(piece => piece.task == task and piece.is_standby)
}

spec fn has_spares(craft: Craft, wants: [Want], pieces: [Piece]) -> Bool {
  every task in 0..craft.tasks.size {
    if is_wanted(craft, wants, task) { spares_of(task, pieces) == standbys_in(wants, task) }
  }
}

spec fn is_ranked(craft: Craft, wants: [Want]) -> Bool {
  every later in 0..wants.size {
    every earlier in 0..later { outranks(craft, wants[earlier], wants[later]) }
  }
}

// Only an essential function that's listed earlier ranks above an essential function.
spec fn may_precede(craft: Craft, earlier: Want, later: Want) -> Bool {
  if later is :function(function) and not is_optional(craft, later) {
    earlier is :function(other) and other < function and not is_optional(craft, earlier)
  }
}

// Each essential function that has been considered is kept, is left to others, or can't run.
spec fn are_settled(
  craft: Craft,
  terms: Terms,
  kept: [Want],
  shed: [Shed],
  considered: [Want],
) -> Bool {
  every want in considered {
    if want is :function(function) and not is_optional(craft, want) {
      kept.has(want) or is_left_to_others(shed, want) or cannot_run(craft, terms, kept, function)
    }
  }
}

proof fn stay_settled(
  craft: Craft,
  terms: Terms,
  kept: [Want],
  shed: [Shed],
  considered: [Want],
  next: Want,
) {
  claim if are_settled(craft, terms, kept, shed, considered) {
    are_settled(craft, terms, kept + [next], shed, considered)
  }

  prove every function: Size {
    if cannot_run(craft, terms, kept, function) {
      cannot_run(craft, terms, kept + [next], function)
    }
  }
}

// The pieces are the primaries of just the tasks that the function needs.
spec fn are_needed(
  craft: Craft,
  terms: Terms,
  kept: [Want],
  function: Size,
  pieces: [Piece],
) -> Bool {
  every piece in pieces {
    is_true_to_its_task(craft, terms, piece)
      and not piece.is_standby
      and is_needed(craft, kept, function, craft.tasks[piece.task].function)
      and primaries_of(piece.task, pieces) == 1
  }
}

proof fn no_room_is_final(craft: Craft, terms: Terms, kept: [Want], want: Want, pieces: [Piece]) {
  require every earlier in kept { may_precede(craft, earlier, want) }
  require every piece in pieces { is_true_to_its_task(craft, terms, piece) }
  require covers(craft, kept + [want], pieces)
  require if (kept + [want]).all(each => each is :function(_)) {
    every piece in pieces { not piece.is_standby }
  }

  require every hosts: List<Size> {
    not (packing.is_within_limits(
      pieces,
      craft.computers.map(computer => Int(computer.budget)),
      hosts,
    ) and packing.keeps_copies_apart(pieces, hosts))
  }

  claim if want is :function(function) and not is_optional(craft, want) {
    cannot_run(craft, terms, kept, function)
  }

  if want is :function(function) and not is_optional(craft, want) {
    prove every placement: List<Size> { not would_do(craft, terms, kept, function, placement) } by {
      if would_do(craft, terms, kept, function, placement) {
        placement_is_a_division(craft, terms, kept, function, pieces, placement)
      }
    }
  }
}

spec fn hosts_by(placement: [Size], pieces: [Piece]) -> [Size] {
  pieces.map(piece => placement.get(piece.task) else 0)
}

proof fn placement_is_a_division(
  craft: Craft,
  terms: Terms,
  kept: [Want],
  function: Size,
  pieces: [Piece],
  placement: [Size],
) {
  require are_needed(craft, terms, kept, function, pieces)
  require would_do(craft, terms, kept, function, placement)
  claim packing.is_within_limits(
    pieces,
    craft.computers.map(computer => Int(computer.budget)),
    hosts_by(placement, pieces),
  )
  claim packing.keeps_copies_apart(pieces, hosts_by(placement, pieces))

  prove every at in 0..craft.computers.size {
    every cycle: Int {
      packing.load_on(at, cycle, pieces, hosts_by(placement, pieces))
        <= range_list(0, craft.tasks.size)
          .sum(task => needed_on(at, cycle, craft, terms, kept, function, placement, task))
    }
  } by {
    load_is_a_sum(at, cycle, pieces, placement)
    sum_of_distinct(
      pieces,
      craft.tasks.size,
      task => needed_on(at, cycle, craft, terms, kept, function, placement, task),
    )
    sum_same(
      pieces,
      piece => if (placement.get(piece.task) else 0) == at {
        packing.share_of(cycle, piece)
      } else {
        0
      },
      piece => needed_on(at, cycle, craft, terms, kept, function, placement, piece.task),
    )
  }
}

proof fn load_is_a_sum(computer: Int, cycle: Int, pieces: [Piece], placement: [Size]) {
  claim packing.load_on(computer, cycle, pieces, hosts_by(placement, pieces))
    == pieces.sum(piece => if (placement.get(piece.task) else 0) == computer {
      packing.share_of(cycle, piece)
    } else {
      0
    })

  if pieces.size > 0 { load_is_a_sum(computer, cycle, pieces[1..], placement) }
}

// Some of the tasks, each taken once, cost no more than all of them.
proof fn sum_of_distinct(pieces: [Piece], task_count: Int, cost: fn(Int) -> Int) {
  require every piece in pieces { piece.task < task_count }
  require every one in 0..pieces.size {
    every other in 0..one { pieces[one].task != pieces[other].task }
  }

  require every task in 0..task_count { cost(task) >= 0 }
  claim pieces.sum(piece => cost(piece.task)) <= range_list(0, task_count).sum(cost)
  decreases task_count

  if task_count > 0 {
    if pieces.find_where(piece => piece.task == task_count - 1) is some(at) {
      sum_of_distinct(pieces.without(at), task_count - 1, cost)
    } else {
      sum_of_distinct(pieces, task_count - 1, cost)
    }
  }
}

// Keeping work that ranks below all that's shed doesn't change why any of that was shed.
proof fn causes_stay_true(craft: Craft, terms: Terms, kept: [Want], shed: [Shed], next: Want) {
  require sheds_in_order(craft, terms, kept, shed)
  require every each in shed { outranks(craft, each.want, next) }
  claim sheds_in_order(craft, terms, kept + [next], shed)
}

// Any seating of the wants would give a division of their pieces.
proof fn no_seating_fits(craft: Craft, terms: Terms, wants: [Want], pieces: [Piece]) {
  require every piece in pieces { is_true_to_its_task(craft, terms, piece) }
  require covers(craft, wants, pieces), has_spares(craft, wants, pieces)
  require every hosts: List<Size> {
    not (packing.is_within_limits(
      pieces,
      craft.computers.map(computer => Int(computer.budget)),
      hosts,
    ) and packing.keeps_copies_apart(pieces, hosts))
  }

  claim cannot_fit(craft, terms, wants)

  prove every seats: List<Seat> { not carries_out(craft, terms, wants, seats) } by {
    if carries_out(craft, terms, wants, seats) {
      seating_is_a_division(craft, terms, pieces, seats)
    }
  }
}

spec fn is_seat_for(piece: Piece, seat: Seat) -> Bool {
  seat.task == piece.task and (seat.role == :standby) == piece.is_standby
}

spec fn has_seats_for(pieces: [Piece], seats: [Seat]) -> Bool {
  every piece in pieces {
    primaries_of(piece.task, pieces)
        <= seats.count(seat => seat.task == piece.task and seat.role == :primary)
      and spares_of(piece.task, pieces)
        <= seats.count(seat => seat.task == piece.task and seat.role == :standby)
  }
}

// Each piece takes the first seat that suits it, of those that are left.
spec fn hosts_in(seats: [Seat], pieces: [Piece]) -> [Size] {
  decreases pieces.size

  piece = pieces.first() else return []
  at = seats.find_where(seat => is_seat_for(piece, seat)) else return []
  [seats[at].computer] + hosts_in(seats.without(at), pieces[1..])
}

proof fn seating_is_a_division(craft: Craft, terms: Terms, pieces: [Piece], seats: [Seat]) {
  require every piece in pieces { is_true_to_its_task(craft, terms, piece) }
  require has_seats_for(pieces, seats), are_apart(seats)
  claim hosts_in(seats, pieces).size == pieces.size
  claim every at, piece in pieces {
    any seat in seats {
      is_seat_for(piece, seat) and seat.computer == hosts_in(seats, pieces)[at]
    }
  }

  claim packing.keeps_copies_apart(pieces, hosts_in(seats, pieces))
  claim every computer in 0..craft.computers.size {
    every cycle: Int {
      packing.load_on(computer, cycle, pieces, hosts_in(seats, pieces))
        <= seats.sum(seat => cost_on(computer, cycle, craft, terms.warming, seat))
    }
  }

  decreases pieces.size

  if pieces.size > 0 {
    if seats.find_where(seat => is_seat_for(pieces[0], seat)) is some(at) {
      prove every seat in seats.without(at) {
        seats.has(seat) and (seat.task != seats[at].task or seat.computer != seats[at].computer)
      }

      seating_is_a_division(craft, terms, pieces[1..], seats.without(at))
    }
  }
}
