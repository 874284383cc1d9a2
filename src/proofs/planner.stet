// Lemmas that carry the packer's guarantees over to the spacecraft.
part of planner

spec fn is_seating(pieces: [Piece], hosts: [Size], seats: [Seat]) -> Bool {
  hosts.size == pieces.size and seats.size == pieces.size and every at, seat in seats {
    seat.task == pieces[at].task
      and seat.computer == hosts[at]
      and (seat.role == :standby) == pieces[at].is_standby
  }
}

proof fn seats_are_safe(
  craft: Craft,
  survivors: [Survivor],
  pieces: [Piece],
  hosts: [Size],
  seats: [Seat],
) {
  require every piece in pieces { is_true_to_its_task(craft, survivors, piece) }
  require is_seating(pieces, hosts, seats)
  require packing.is_within_limits(
    pieces,
    craft.computers.map(computer => Int(computer.budget)),
    hosts,
  )
  claim is_safe(craft, survivors, seats)

  prove every at in 0..craft.computers.size {
    seats.sum(seat => cost_on(at, craft, seat)) == packing.load_on(at, pieces, hosts)
  } by {
    loads_agree(at, craft, survivors, pieces, hosts, seats)
  }
}

proof fn loads_agree(
  computer: Int,
  craft: Craft,
  survivors: [Survivor],
  pieces: [Piece],
  hosts: [Size],
  seats: [Seat],
) {
  require every piece in pieces { is_true_to_its_task(craft, survivors, piece) }
  require is_seating(pieces, hosts, seats)
  claim seats.sum(seat => cost_on(computer, craft, seat))
    == packing.load_on(computer, pieces, hosts)

  if pieces.size > 0 {
    loads_agree(computer, craft, survivors, pieces[1..], hosts[1..], seats[1..])
  }
}

spec fn primaries_of(task: Int, pieces: [Piece]) -> Int {
  pieces.count(piece => piece.task == task and not piece.is_standby)
}

spec fn covers(craft: Craft, wants: [Want], pieces: [Piece]) -> Bool {
  (every piece in pieces { is_wanted(craft, wants, piece.task) })
    and every task in 0..craft.tasks.size {
      if is_wanted(craft, wants, task) { primaries_of(task, pieces) == 1 }
    }
}

proof fn seats_cover(craft: Craft, wants: [Want], pieces: [Piece], hosts: [Size], seats: [Seat]) {
  require covers(craft, wants, pieces), is_seating(pieces, hosts, seats)
  claim runs_just(craft, wants, seats)

  prove every task in 0..craft.tasks.size {
    seats.count(seat => seat.task == task and seat.role == :primary) == primaries_of(task, pieces)
  } by {
    primaries_agree(task, pieces, hosts, seats)
  }
}

proof fn primaries_agree(task: Int, pieces: [Piece], hosts: [Size], seats: [Seat]) {
  require is_seating(pieces, hosts, seats)
  claim seats.count(seat => seat.task == task and seat.role == :primary)
    == primaries_of(task, pieces)

  if pieces.size > 0 { primaries_agree(task, pieces[1..], hosts[1..], seats[1..]) }
}
