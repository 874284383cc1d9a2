// Divides work among computers. The search is exact, since a first fit would sometimes shed a
// function that another division has room for.
part proofs/packing

import ./balancing
import ./craft { Load }

// One copy of a task, and the computers that could hold it.
pub data Piece { task: Size, cost: Load, hosts: List<Size>, is_standby: Bool = false }

// An exact answer can take ages when the work is within a hair of the budgets, so the search may
// end undecided.
pub type Fit = fits(hosts: List<Size>) | impossible | undecided

// A point in the search. `taken` has the computers that already hold a copy of the next piece's
// task.
data Position { next: Size, room: List<Int>, taken: List<Size> }

type Search { pieces: [Piece], steps_left: Size, dead_ends: Set<Position> = Set() }
  claim every end in @dead_ends {
    end.next <= @pieces.size and not has_way(@pieces[end.next..], end.room, end.taken)
  }

// What a computer is given, when piece n goes to `hosts[n]`.
pub spec fn load_on(computer: Int, pieces: [Piece], hosts: [Size]) -> Int {
  claim result >= 0

  if pieces.is_empty() or hosts.is_empty() { return 0 }
  load_on(computer, pieces[1..], hosts[1..]) + if hosts[0] == computer { pieces[0].cost } else { 0 }
}

// Every piece is on a computer that suits it, and no budget is exceeded.
pub spec fn is_within_limits(pieces: [Piece], budgets: [Int], hosts: [Size]) -> Bool {
  hosts.size == pieces.size
    and every at, piece in pieces { piece.hosts.has(hosts[at]) and hosts[at] < budgets.size }
    and every computer, budget in budgets { load_on(computer, pieces, hosts) <= budget }
}

pub spec fn keeps_copies_apart(pieces: [Piece], hosts: [Size]) -> Bool {
  hosts.size == pieces.size and every one in 0..pieces.size {
    every other in 0..one {
      pieces[one].task != pieces[other].task or hosts[one] != hosts[other]
    }
  }
}

// The copies of each task are next to each other.
pub spec fn is_grouped(pieces: [Piece]) -> Bool {
  every one in 0..pieces.size {
    every other in 0..one {
      if pieces[one].task == pieces[other].task { pieces[other + 1].task == pieces[other].task }
    }
  }
}

// Finds a computer for each piece, so that no budget is exceeded and no computer has two copies of
// a task.
pub fn pack(pieces: [Piece], budgets: [Int], steps: Size) -> Fit {
  proved require is_grouped(pieces), every budget in budgets { budget >= 0 }
  claim if result is :fits(hosts) { is_within_limits(pieces, budgets, hosts) }
  claim if result is :fits(hosts) { keeps_copies_apart(pieces, hosts) }
  claim if result == :impossible {
    every hosts: List<Size> {
      not (is_within_limits(pieces, budgets, hosts) and keeps_copies_apart(pieces, hosts))
    }
  }

  proof any_division_is_a_way(pieces, budgets)
  if lacks_hosts(pieces) or is_plainly_impossible(pieces, budgets) { return :impossible }
  if balancing.propose(pieces, budgets) is some(hosts) and is_packing(pieces, budgets, hosts) {
    return :fits(hosts)
  }

  search(pieces, budgets, steps)
}

pub fn is_packing(pieces: [Piece], budgets: [Int], hosts: [Size]) -> Bool {
  proved require every budget in budgets { budget >= 0 }
  claim if result { is_within_limits(pieces, budgets, hosts) }
  claim if result { keeps_copies_apart(pieces, hosts) }

  if hosts.size != pieces.size { return false }
  var room = copy budgets
  for at, piece in pieces {
    invariant every computer, left in room {
      left >= 0
        and budgets[computer] - left + load_on(computer, pieces[at..], hosts[at..])
          == load_on(computer, pieces, hosts)
    }

    host = hosts[at]
    if not piece.hosts.has(host) or room[host] < piece.cost { return false }
    for earlier in 0..at {
      if hosts[earlier] == host and pieces[earlier].task == piece.task { return false }
    }

    room[host] -= piece.cost
  }

  true
}

fn search(pieces: [Piece], budgets: [Int], steps: Size) -> Fit {
  proved require is_grouped(pieces), every budget in budgets { budget >= 0 }

  var state = Search { pieces, steps_left: steps }
  state.place(0, budgets, [])
}

// Places the pieces from `next` on.
fn Search.place(edit self, next: Size, room: [Int], taken: [Size]) -> Fit {
  proved require next <= @pieces.size, every left in room { left >= 0 }
  proved require is_grouped(@pieces)
  claim @pieces == old @pieces
  claim if result is :fits(hosts) { keeps_copies_apart(@pieces[next..], hosts) }
  claim if result is :fits(hosts) { avoids(taken, @pieces[next..], hosts) }
  claim if result is :fits(hosts) { is_within_limits(@pieces[next..], room, hosts) }
  claim if result == :impossible { not has_way(@pieces[next..], room, taken) }

  pieces = @pieces[next..]
  piece = pieces.first() else return :fits([])
  if @steps_left == 0 { return :undecided }
  @steps_left -= 1
  if wastes_too_much(pieces, room) { return :impossible }
  position = Position { next, room, taken }
  if @dead_ends.has(position) { return :impossible }

  rest = pieces[1..]
  has_sibling = rest.size > 0 and rest[0].task == piece.task
  for at, host in piece.hosts {
    invariant every tried in piece.hosts[..at] { not has_way_from(pieces, room, taken, tried) }

    if taken.has(host) or room[host] < piece.cost { continue }
    if piece.hosts[..at].first_where(tried => are_alike(rest, room, taken, tried, host))
        is some(twin) {
      proof twins_fare_alike(pieces, room, taken, twin, host)
      continue
    }

    var left = copy room
    left[host] -= piece.cost
    match @place(next + 1, left, if has_sibling { taken + [host] } else { [] }) {
      :fits(hosts) => return :fits([host] + hosts)
      :undecided => return :undecided
      :impossible => {}
    }
  }

  @dead_ends.add(position)
  :impossible
}

// Whether it makes no difference to the pieces which of the two computers is which.
fn are_alike(pieces: [Piece], room: [Int], taken: [Size], a: Size, b: Size) -> Bool {
  room[a] == room[b]
    and taken.has(a) == taken.has(b)
    and pieces.all(piece => piece.hosts.has(a) == piece.hosts.has(b))
}

// Room that's too small for any of the pieces doesn't count.
fn wastes_too_much(pieces: [Piece], room: [Int]) -> Bool {
  proved require every left in room { left >= 0 }
  claim if result {
    every taken: List<Size> { not has_way(pieces, room, taken) }
  }

  smallest = pieces.min_by(piece => piece.cost)?.cost else return false
  prove every taken: List<Size> {
    if has_way(pieces, room, taken) {
      pieces.sum(piece => Int(piece.cost)) <= usable(room, smallest)
    }
  } by {
    needs_usable_room(pieces, room, taken, smallest)
  }

  pieces.sum(piece => Int(piece.cost)) > room.sum(left => if left >= smallest { left } else { 0 })
}

// Looks for a task with more copies than there are computers that could hold them.
fn lacks_hosts(pieces: [Piece]) -> Bool {
  claim if result {
    every hosts: List<Size> {
      not (suits(pieces, hosts) and keeps_copies_apart(pieces, hosts))
    }
  }

  for piece in pieces {
    copies = pieces.count(other => other.task == piece.task and other.hosts == piece.hosts)
    if copies > piece.hosts.size {
      prove every hosts: List<Size> {
        if suits(pieces, hosts) and keeps_copies_apart(pieces, hosts) { copies <= piece.hosts.size }
      } by {
        copies_need_hosts(pieces, hosts, piece, piece.hosts)
      }

      return true
    }
  }

  false
}

// Looks for a set of computers that hasn't the room for the pieces that can go nowhere else.
// Counting in whole units also shows that, say, seven pieces of 30 don't fit in two budgets of 110.
fn is_plainly_impossible(pieces: [Piece], room: [Int]) -> Bool {
  proved require every left in room { left >= 0 }
  claim if result { not has_way(pieces, room, []) }

  var zones = Set.of(pieces.map(piece => piece.hosts))
  zones.add(Set.of(pieces.flat_map(piece => piece.hosts)).keys())
  units = Set.of([1] + pieces.map(piece => Int(piece.cost)).filter(cost => cost > 0))
  for zone in zones {
    confined = pieces.filter(piece => piece.hosts.all(host => zone.has(host)))
    for unit in units {
      if confined.sum(piece => piece.cost / unit) > zone.sum(host => room[host] / unit) {
        prove confined.sum(piece => piece.cost / unit) == units_confined(pieces, zone, unit)
        prove zone.sum(host => room[host] / unit) == units_free(room, zone, unit)
        prove units_confined(pieces, zone, unit) > units_free(room, zone, unit)
        prove not has_way(pieces, room, []) by { needs_units_in_zone(pieces, room, [], zone, unit) }
        return true
      }
    }
  }

  false
}
