// Why none of the search's shortcuts can miss a division.
part of packing

// Whether a search with no shortcuts would succeed.
spec fn has_way(pieces: [Piece], rooms: [Room], taken: [Size]) -> Bool {
  decreases (pieces.size, 1)

  pieces.is_empty() or any host in pieces[0].hosts { has_way_from(pieces, rooms, taken, host) }
}

// The same, with the first piece on this host.
spec fn has_way_from(pieces: [Piece], rooms: [Room], taken: [Size], host: Size) -> Bool {
  decreases (pieces.size, 0)

  pieces.size > 0
    and not taken.has(host)
    and (every room in rooms { has_room(room, host, pieces[0]) })
    and has_way(pieces[1..], after(rooms, host, pieces[0]), taken_after(pieces, taken, host))
}

// No search succeeds that has just this room left in its cycle.
spec fn is_hopeless(pieces: [Piece], room: Room) -> Bool {
  every rooms: List<Room> {
    every taken: List<Size> { not (rooms.has(room) and has_way(pieces, rooms, taken)) }
  }
}

spec fn has_room(room: Room, host: Size, piece: Piece) -> Bool {
  host < room.left.size and room.left[host] >= share_of(room.cycle, piece)
}

spec fn less(room: Room, host: Size, piece: Piece) -> Room {
  if not has_room(room, host, piece) { return room }
  Room {
    cycle: room.cycle,
    left: room.left.with_item_at(host, room.left[host] - share_of(room.cycle, piece)),
  }
}

spec fn after(rooms: [Room], host: Size, piece: Piece) -> [Room] {
  rooms.map(room => less(room, host, piece))
}

spec fn taken_after(pieces: [Piece], taken: [Size], host: Size) -> [Size] {
  if pieces.size > 1 and pieces[1].task == pieces[0].task { taken + [host] } else { [] }
}

// No copy of the first piece's task is on a computer that's taken.
spec fn avoids(taken: [Size], pieces: [Piece], hosts: [Size]) -> Bool {
  hosts.size == pieces.size
    and every at, piece in pieces { piece.task != pieces[0].task or not taken.has(hosts[at]) }
}

spec fn fits_rooms(pieces: [Piece], rooms: [Room], hosts: [Size]) -> Bool {
  every room in rooms { fits_in(room.cycle, pieces, room.left, hosts) }
}

// The pieces can't be divided even if only these cycles count.
spec fn is_ruled_out(pieces: [Piece], budgets: [Int], cycles: [Size]) -> Bool {
  every hosts: List<Size> { not is_division(pieces, budgets, cycles, hosts) }
}

spec fn is_division(pieces: [Piece], budgets: [Int], cycles: [Size], hosts: [Size]) -> Bool {
  suits(pieces, hosts)
    and keeps_copies_apart(pieces, hosts)
    and every cycle in cycles { fits_in(cycle, pieces, budgets, hosts) }
}

proof fn no_way_rules_out(pieces: [Piece], budgets: [Int], cycles: [Size], rooms: [Room]) {
  require every room in rooms { room.left == budgets and cycles.has(room.cycle) }
  claim has_way(pieces, rooms, []) or is_ruled_out(pieces, budgets, cycles)

  prove every hosts: List<Size> {
    if is_division(pieces, budgets, cycles, hosts) { has_way(pieces, rooms, []) }
  } by {
    division_is_a_way(pieces, rooms, [], hosts)
  }
}

proof fn one_more_fits(pieces: [Piece], rooms: [Room], host: Size, hosts: [Size]) {
  require pieces.size > 0, every room in rooms { has_room(room, host, pieces[0]) }
  require fits_rooms(pieces[1..], after(rooms, host, pieces[0]), hosts)
  claim fits_rooms(pieces, rooms, [host] + hosts)
}

proof fn division_is_a_way(pieces: [Piece], rooms: [Room], taken: [Size], hosts: [Size]) {
  require suits(pieces, hosts), fits_rooms(pieces, rooms, hosts), keeps_copies_apart(pieces, hosts)
  require every at, piece in pieces { piece.task != pieces[0].task or not taken.has(hosts[at]) }
  claim has_way(pieces, rooms, taken)

  if pieces.size > 0 {
    division_is_a_way(
      pieces[1..],
      after(rooms, hosts[0], pieces[0]),
      taken_after(pieces, taken, hosts[0]),
      hosts[1..],
    )
  }
}

spec fn suits(pieces: [Piece], hosts: [Size]) -> Bool {
  hosts.size == pieces.size and every at, piece in pieces { piece.hosts.has(hosts[at]) }
}

// Each copy that's like `piece` uses up one of the free computers.
proof fn copies_need_hosts(pieces: [Piece], hosts: [Size], piece: Piece, free: [Size]) {
  require keeps_copies_apart(pieces, hosts)
  require every at, other in pieces {
    if other.task == piece.task and other.hosts == piece.hosts { free.has(hosts[at]) }
  }

  claim pieces.count(other => other.task == piece.task and other.hosts == piece.hosts) <= free.size

  if pieces.size > 0 {
    if pieces[0].task == piece.task and pieces[0].hosts == piece.hosts {
      left = free.filter(host => host != hosts[0])
      copies_need_hosts(pieces[1..], hosts[1..], piece, left)
    } else {
      copies_need_hosts(pieces[1..], hosts[1..], piece, free)
    }
  }
}

spec fn swapped(host: Size, a: Size, b: Size) -> Size {
  if host == a { b } else if host == b { a } else { host }
}

spec fn is_mirrored(room: Room, other: Room, a: Size, b: Size) -> Bool {
  a < room.left.size
    and b < room.left.size
    and other.cycle == room.cycle
    and other.left == room.left.with_item_at(a, room.left[b]).with_item_at(b, room.left[a])
}

// A way is still a way when two computers that suit the same pieces change places.
proof fn mirror(
  pieces: [Piece],
  rooms: [Room],
  taken: [Size],
  other_rooms: [Room],
  other_taken: [Size],
  a: Size,
  b: Size,
) {
  require other_rooms.size == rooms.size
  require every at, room in rooms { is_mirrored(room, other_rooms[at], a, b) }
  require every host: Size { other_taken.has(swapped(host, a, b)) == taken.has(host) }
  require every piece in pieces { piece.hosts.has(a) == piece.hosts.has(b) }
  require has_way(pieces, rooms, taken)
  claim has_way(pieces, other_rooms, other_taken)

  if pieces.size > 0
      and pieces[0].hosts.first_where(each => has_way_from(pieces, rooms, taken, each))
        is some(host) {
    other = swapped(host, a, b)
    mirror(
      pieces[1..],
      after(rooms, host, pieces[0]),
      taken_after(pieces, taken, host),
      after(other_rooms, other, pieces[0]),
      taken_after(pieces, other_taken, other),
      a,
      b,
    )
  }
}

proof fn twins_fare_alike(pieces: [Piece], rooms: [Room], taken: [Size], a: Size, b: Size) {
  require pieces.size > 0, taken.has(a) == taken.has(b)
  require every room in rooms {
    a < room.left.size and b < room.left.size and room.left[a] == room.left[b]
  }

  require every piece in pieces[1..] { piece.hosts.has(a) == piece.hosts.has(b) }
  claim if has_way_from(pieces, rooms, taken, b) { has_way_from(pieces, rooms, taken, a) }

  if has_way_from(pieces, rooms, taken, b) {
    mirror(
      pieces[1..],
      after(rooms, b, pieces[0]),
      taken_after(pieces, taken, b),
      after(rooms, a, pieces[0]),
      taken_after(pieces, taken, a),
      a,
      b,
    )
  }
}

spec fn usable(room: [Int], smallest: Int) -> Int {
  room.sum(left => if left >= smallest { left } else { 0 })
}

proof fn needs_usable_room(
  pieces: [Piece],
  rooms: [Room],
  taken: [Size],
  room: Room,
  smallest: Int,
) {
  require smallest >= 0,
    every piece in pieces {
      if piece.cadence.falls_on(room.cycle) { piece.cost >= smallest }
    }

  require has_way(pieces, rooms, taken)
  require rooms.has(room)
  claim pieces.sum(piece => share_of(room.cycle, piece)) <= usable(room.left, smallest)

  if pieces.size > 0
      and pieces[0].hosts.first_where(each => has_way_from(pieces, rooms, taken, each))
        is some(host) {
    needs_usable_room(
      pieces[1..],
      after(rooms, host, pieces[0]),
      taken_after(pieces, taken, host),
      less(room, host, pieces[0]),
      smallest,
    )
  }
}

spec fn whole(amount: Int, unit: Int) -> Int {
  claim result >= 0

  if amount > 0 and unit > 0 { amount / unit } else { 0 }
}

spec fn units_confined(pieces: [Piece], zone: [Size], unit: Int) -> Int {
  pieces.sum(piece => if piece.hosts.all(host => zone.has(host)) {
    whole(piece.cost, unit)
  } else {
    0
  })
}

spec fn units_free(room: [Int], zone: [Size], unit: Int) -> Int {
  zone.sum(host => whole(room.get(host) else 0, unit))
}

proof fn needs_units_in_zone(
  pieces: [Piece],
  rooms: [Room],
  taken: [Size],
  room: Room,
  zone: [Size],
  unit: Int,
) {
  require rooms.has(room), every piece in pieces { piece.cadence.falls_on(room.cycle) }
  claim if has_way(pieces, rooms, taken) {
    units_confined(pieces, zone, unit) <= units_free(room.left, zone, unit)
  }

  if pieces.size > 0
      and pieces[0].hosts.first_where(each => has_way_from(pieces, rooms, taken, each))
        is some(host) {
    needs_units_in_zone(
      pieces[1..],
      after(rooms, host, pieces[0]),
      taken_after(pieces, taken, host),
      less(room, host, pieces[0]),
      zone,
      unit,
    )
    uses_up_units(room.left, zone, unit, host, pieces[0].cost)
  }
}

proof fn uses_up_units(room: [Int], zone: [Size], unit: Int, host: Size, cost: Int) {
  require host < room.size, 0 <= cost <= room[host]
  claim units_free(room.with_item_at(host, room[host] - cost), zone, unit)
      + (if zone.has(host) { whole(cost, unit) } else { 0 })
    <= units_free(room, zone, unit)

  prove whole(room[host] - cost, unit) + whole(cost, unit) <= whole(room[host], unit)

  if zone.size > 0 { uses_up_units(room, zone[1..], unit, host, cost) }
}

spec fn demands_of(pieces: [Piece]) -> [Demand] {
  pieces.map(piece => Demand { cost: piece.cost, cadence: piece.cadence })
}

proof fn critical_cycles_suffice(pieces: [Piece], budgets: [Int], cycles: [Size], hosts: [Size]) {
  require cadence.are_critical(cycles, demands_of(pieces))
  claim every cycle: Int {
    if cycles.all(each => fits_in(each, pieces, budgets, hosts)) {
      fits_in(cycle, pieces, budgets, hosts)
    }
  }
}

spec fn falling_on(cycle: Int, pieces: [Piece]) -> [Piece] {
  pieces.filter(piece => piece.cadence.falls_on(cycle))
}

// The hosts of just those pieces.
spec fn hosts_on(cycle: Int, pieces: [Piece], hosts: [Size]) -> [Size] {
  if pieces.is_empty() or hosts.is_empty() { return [] }
  rest = hosts_on(cycle, pieces[1..], hosts[1..])
  if pieces[0].cadence.falls_on(cycle) { [hosts[0]] + rest } else { rest }
}

proof fn one_cycle_rules_out_all(cycle: Size, pieces: [Piece], budgets: [Int]) {
  claim if is_ruled_out(falling_on(cycle, pieces), budgets, [cycle]) {
    is_ruled_out(pieces, budgets, [cycle])
  }

  prove every hosts: List<Size> {
    if is_division(pieces, budgets, [cycle], hosts) {
      is_division(falling_on(cycle, pieces), budgets, [cycle], hosts_on(cycle, pieces, hosts))
    }
  } by {
    division_narrows(cycle, pieces, hosts)
  }
}

// A division of all the pieces gives one of those that are due in a cycle.
proof fn division_narrows(cycle: Int, pieces: [Piece], hosts: [Size]) {
  require suits(pieces, hosts), keeps_copies_apart(pieces, hosts)
  claim suits(falling_on(cycle, pieces), hosts_on(cycle, pieces, hosts))
  claim every at, due in falling_on(cycle, pieces) {
    any from, piece in pieces {
      piece.task == due.task and hosts[from] == hosts_on(cycle, pieces, hosts)[at]
    }
  }

  claim keeps_copies_apart(falling_on(cycle, pieces), hosts_on(cycle, pieces, hosts))
  claim every computer: Int {
    load_on(computer, cycle, falling_on(cycle, pieces), hosts_on(cycle, pieces, hosts))
      == load_on(computer, cycle, pieces, hosts)
  }

  if pieces.size > 0 { division_narrows(cycle, pieces[1..], hosts[1..]) }
}
