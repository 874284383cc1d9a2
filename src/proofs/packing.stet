// Why none of the search's shortcuts can miss a division.
part of packing

// Whether a search with no shortcuts would succeed.
spec fn has_way(pieces: [Piece], room: [Int], taken: [Size]) -> Bool {
  decreases (pieces.size, 1)

  pieces.is_empty() or any host in pieces[0].hosts { has_way_from(pieces, room, taken, host) }
}

// The same, with the first piece on this host.
spec fn has_way_from(pieces: [Piece], room: [Int], taken: [Size], host: Size) -> Bool {
  decreases (pieces.size, 0)

  pieces.size > 0
    and host < room.size
    and not taken.has(host)
    and room[host] >= pieces[0].cost
    and has_way(pieces[1..], less(room, host, pieces[0].cost), taken_after(pieces, taken, host))
}

spec fn less(room: [Int], host: Size, cost: Int) -> [Int] {
  if host < room.size { room.with_item_at(host, room[host] - cost) } else { room }
}

spec fn taken_after(pieces: [Piece], taken: [Size], host: Size) -> [Size] {
  if pieces.size > 1 and pieces[1].task == pieces[0].task { taken + [host] } else { [] }
}

// No copy of the first piece's task is on a computer that's taken.
spec fn avoids(taken: [Size], pieces: [Piece], hosts: [Size]) -> Bool {
  hosts.size == pieces.size
    and every at, piece in pieces { piece.task != pieces[0].task or not taken.has(hosts[at]) }
}

proof fn any_division_is_a_way(pieces: [Piece], budgets: [Int]) {
  claim every hosts: List<Size> {
    if is_within_limits(pieces, budgets, hosts) and keeps_copies_apart(pieces, hosts) {
      has_way(pieces, budgets, [])
    }
  } by {
    division_is_a_way(pieces, budgets, [], hosts)
  }
}

proof fn division_is_a_way(pieces: [Piece], room: [Int], taken: [Size], hosts: [Size]) {
  require is_within_limits(pieces, room, hosts), keeps_copies_apart(pieces, hosts)
  require every at, piece in pieces { piece.task != pieces[0].task or not taken.has(hosts[at]) }
  claim has_way(pieces, room, taken)

  if pieces.size > 0 {
    division_is_a_way(
      pieces[1..],
      less(room, hosts[0], pieces[0].cost),
      taken_after(pieces, taken, hosts[0]),
      hosts[1..],
    )
  }
}

spec fn suits(pieces: [Piece], hosts: [Size]) -> Bool {
  hosts.size == pieces.size and every at, piece in pieces { piece.hosts.has(hosts[at]) }
}

// Each copy that's like `piece` uses up one of the free computers.
proof fn copies_need_hosts(pieces: [Piece], hosts: [Size], piece: Piece, free: [Size]) {
  require keeps_copies_apart(pieces, hosts)
  require every at, other in pieces {
    if other.task == piece.task and other.hosts == piece.hosts { free.has(hosts[at]) }
  }

  claim pieces.count(other => other.task == piece.task and other.hosts == piece.hosts) <= free.size

  if pieces.size > 0 {
    if pieces[0].task == piece.task and pieces[0].hosts == piece.hosts {
      left = free.filter(host => host != hosts[0])
      copies_need_hosts(pieces[1..], hosts[1..], piece, left)
    } else {
      copies_need_hosts(pieces[1..], hosts[1..], piece, free)
    }
  }
}

spec fn swapped(host: Size, a: Size, b: Size) -> Size {
  if host == a { b } else if host == b { a } else { host }
}

// A way is still a way when two computers that suit the same pieces change places.
proof fn mirror(
  pieces: [Piece],
  room: [Int],
  taken: [Size],
  other_room: [Int],
  other_taken: [Size],
  a: Size,
  b: Size,
) {
  require a < room.size, b < room.size
  require other_room == room.with_item_at(a, room[b]).with_item_at(b, room[a])
  require every host: Size { other_taken.has(swapped(host, a, b)) == taken.has(host) }
  require every piece in pieces { piece.hosts.has(a) == piece.hosts.has(b) }
  require has_way(pieces, room, taken)
  claim has_way(pieces, other_room, other_taken)

  if pieces.size > 0
      and pieces[0].hosts.first_where(each => has_way_from(pieces, room, taken, each))
        is some(host) {
    other = swapped(host, a, b)
    mirror(
      pieces[1..],
      less(room, host, pieces[0].cost),
      taken_after(pieces, taken, host),
      less(other_room, other, pieces[0].cost),
      taken_after(pieces, other_taken, other),
      a,
      b,
    )
  }
}

proof fn twins_fare_alike(pieces: [Piece], room: [Int], taken: [Size], a: Size, b: Size) {
  require pieces.size > 0, a < room.size, b < room.size
  require room[a] == room[b], taken.has(a) == taken.has(b)
  require every piece in pieces[1..] { piece.hosts.has(a) == piece.hosts.has(b) }
  claim if has_way_from(pieces, room, taken, b) { has_way_from(pieces, room, taken, a) }

  if has_way_from(pieces, room, taken, b) {
    mirror(
      pieces[1..],
      less(room, b, pieces[0].cost),
      taken_after(pieces, taken, b),
      less(room, a, pieces[0].cost),
      taken_after(pieces, taken, a),
      a,
      b,
    )
  }
}

spec fn usable(room: [Int], smallest: Int) -> Int {
  room.sum(left => if left >= smallest { left } else { 0 })
}

proof fn needs_usable_room(pieces: [Piece], room: [Int], taken: [Size], smallest: Int) {
  require smallest >= 0, every piece in pieces { piece.cost >= smallest }
  require has_way(pieces, room, taken)
  claim pieces.sum(piece => Int(piece.cost)) <= usable(room, smallest)

  if pieces.size > 0
      and pieces[0].hosts.first_where(each => has_way_from(pieces, room, taken, each))
        is some(host) {
    needs_usable_room(
      pieces[1..],
      less(room, host, pieces[0].cost),
      taken_after(pieces, taken, host),
      smallest,
    )
  }
}

spec fn whole(amount: Int, unit: Int) -> Int {
  claim result >= 0

  if amount > 0 and unit > 0 { amount / unit } else { 0 }
}

spec fn units_confined(pieces: [Piece], zone: [Size], unit: Int) -> Int {
  pieces.sum(piece => if piece.hosts.all(host => zone.has(host)) {
    whole(piece.cost, unit)
  } else {
    0
  })
}

spec fn units_free(room: [Int], zone: [Size], unit: Int) -> Int {
  zone.sum(host => whole(room.get(host) else 0, unit))
}

proof fn needs_units_in_zone(pieces: [Piece], room: [Int], taken: [Size], zone: [Size], unit: Int) {
  claim if has_way(pieces, room, taken) {
    units_confined(pieces, zone, unit) <= units_free(room, zone, unit)
  }

  if pieces.size > 0
      and pieces[0].hosts.first_where(each => has_way_from(pieces, room, taken, each))
        is some(host) {
    needs_units_in_zone(
      pieces[1..],
      less(room, host, pieces[0].cost),
      taken_after(pieces, taken, host),
      zone,
      unit,
    )
    uses_up_units(room, zone, unit, host, pieces[0].cost)
  }
}

proof fn uses_up_units(room: [Int], zone: [Size], unit: Int, host: Size, cost: Int) {
  require host < room.size, 0 <= cost <= room[host]
  claim units_free(less(room, host, cost), zone, unit)
      + (if zone.has(host) { whole(cost, unit) } else { 0 })
    <= units_free(room, zone, unit)

  prove whole(room[host] - cost, unit) + whole(cost, unit) <= whole(room[host], unit)

  if zone.size > 0 { uses_up_units(room, zone[1..], unit, host, cost) }
}
