// Divides work among computers. The search is exact, since a first fit would sometimes shed a
// function that another division has room for.
part proofs/packing

import ./balancing
import ./cadence { Cadence, Demand, critical_cycles }
import ./craft { Load }

const few_pieces = 25

// One copy of a task, and the computers that could hold it.
pub data Piece {
  task: Size,
  cost: Load,
  hosts: List<Size>,
  is_standby: Bool = false,
  cadence: Cadence = Cadence {},
}

pub fn Piece.cost_in(self, cycle: Int) -> Load {
  if @cadence.is_due(cycle) { @cost } else { 0 }
}

pub fn demands(pieces: [Piece]) -> List<Demand> {
  pieces.map(piece => Demand { cost: piece.cost, cadence: piece.cadence })
}

// An exact answer can take ages when the work is within a hair of the budgets, so the search may
// end undecided.
pub type Fit = fits(hosts: List<Size>) | impossible | undecided

// What each computer has left in one cycle.
data Room { cycle: Int, left: List<Int> }

// A point in the search. `taken` has the computers that already hold a copy of the next piece's
// task.
data Position { next: Size, rooms: List<Room>, taken: List<Size> }

// A position's key. A Set of whole positions would take most of the search's time.
fn fingerprint(next: Size, rooms: [Room], taken: [Size]) -> u64 {
  var hash = u64(next)
  for room in rooms {
    for left in room.left { hash = stirred(hash, left) }
  }

  for host in taken { hash = stirred(hash, host) }
  hash
}

fn stirred(hash: u64, number: Int) -> u64 {
  (hash ^ (hash >> 29)) *% 0x9e37_79b9_7f4a_7c15 +% u64.wrap(number)
}

type Search { pieces: [Piece], steps_left: Size, dead_ends: Map<u64, Position> = Map() }
  claim every _, end in @dead_ends {
    end.next <= @pieces.size and not has_way(@pieces[end.next..], end.rooms, end.taken)
  }

pub spec fn share_of(cycle: Int, piece: Piece) -> Int {
  if piece.cadence.falls_on(cycle) { piece.cost } else { 0 }
}

// What a computer is given in a cycle, when piece n goes to `hosts[n]`.
pub spec fn load_on(computer: Int, cycle: Int, pieces: [Piece], hosts: [Size]) -> Int {
  claim result >= 0

  if pieces.is_empty() or hosts.is_empty() { return 0 }
  load_on(computer, cycle, pieces[1..], hosts[1..])
    + if hosts[0] == computer { share_of(cycle, pieces[0]) } else { 0 }
}

// Every piece is on a computer that suits it, and no budget is exceeded in any cycle.
pub spec fn is_within_limits(pieces: [Piece], budgets: [Int], hosts: [Size]) -> Bool {
  hosts.size == pieces.size
    and every at, piece in pieces { piece.hosts.has(hosts[at]) and hosts[at] < budgets.size }
    and every cycle: Int { fits_in(cycle, pieces, budgets, hosts) }
}

pub spec fn fits_in(cycle: Int, pieces: [Piece], budgets: [Int], hosts: [Size]) -> Bool {
  (every host in hosts { host < budgets.size })
    and every computer, budget in budgets { load_on(computer, cycle, pieces, hosts) <= budget }
}

pub spec fn keeps_copies_apart(pieces: [Piece], hosts: [Size]) -> Bool {
  hosts.size == pieces.size and every one in 0..pieces.size {
    every other in 0..one {
      pieces[one].task != pieces[other].task or hosts[one] != hosts[other]
    }
  }
}

// The copies of each task are next to each other.
pub spec fn is_grouped(pieces: [Piece]) -> Bool {
  every one in 0..pieces.size {
    every other in 0..one {
      if pieces[one].task == pieces[other].task { pieces[other + 1].task == pieces[other].task }
    }
  }
}

// Finds a computer for each piece, so that no budget is exceeded and no computer has two copies of
// a task.
pub fn pack(pieces: [Piece], budgets: [Int], steps: Size) -> Fit {
  proved require is_grouped(pieces), every budget in budgets { budget >= 0 }
  claim if result is :fits(hosts) { is_within_limits(pieces, budgets, hosts) }
  claim if result is :fits(hosts) { keeps_copies_apart(pieces, hosts) }
  claim if result == :impossible {
    every hosts: List<Size> {
      not (is_within_limits(pieces, budgets, hosts) and keeps_copies_apart(pieces, hosts))
    }
  }

  if lacks_hosts(pieces) { return :impossible }
  cycles = critical_cycles(demands(pieces))
  if is_overfull(cycles[0], pieces, budgets) { return :impossible }
  if balancing.propose(pieces, budgets, cycles) is some(hosts)
      and is_packing(pieces, budgets, cycles, hosts) {
    return :fits(hosts)
  }

  // One cycle is much quicker to rule out without the pieces that aren't due in it.
  if cycles.size > 1 {
    if cycles[1..].any(cycle => is_overfull(cycle, pieces, budgets)) { return :impossible }
    for cycle in cycles {
      due = due_in(cycle, pieces)
      alone = search(due, budgets, [cycle], allowance(steps, cycles.size, due.size, pieces.size))
      proof one_cycle_rules_out_all(cycle, pieces, budgets)
      if alone is not :fits(_) { return alone }
    }
  }

  found = search(pieces, budgets, cycles, allowance(steps, cycles.size, pieces.size, pieces.size))
  if found is :fits(hosts) {
    proof critical_cycles_suffice(pieces, budgets, cycles, hosts)
  }

  found
}

// How many points a search that places some of the pieces may visit, for these steps. With one
// cycle a visit takes one step. More cycles make it dearer, and leave a large spacecraft with
// hundreds of questions that no search could settle.
fn allowance(steps: Size, cycle_count: Size, placed: Size, piece_count: Size) -> Size {
  Size(steps / (1 + (cycle_count - 1) * placed * piece_count / few_pieces.pow(2)))
}

fn due_in(cycle: Int, pieces: [Piece]) -> List<Piece> {
  claim result == falling_on(cycle, pieces)

  pieces.filter(piece => piece.cadence.is_due(cycle))
}

fn is_overfull(cycle: Size, pieces: [Piece], budgets: [Int]) -> Bool {
  proved require every budget in budgets { budget >= 0 }
  claim if result { is_ruled_out(pieces, budgets, [cycle]) }

  due = due_in(cycle, pieces)
  room = Room { cycle, left: budgets }
  proof no_way_rules_out(due, budgets, [cycle], [room])
  proof one_cycle_rules_out_all(cycle, pieces, budgets)
  is_plainly_impossible(due, room)
}

pub fn is_packing(pieces: [Piece], budgets: [Int], cycles: [Size], hosts: [Size]) -> Bool {
  proved require cadence.are_critical(cycles, demands(pieces)),
    every budget in budgets { budget >= 0 }
  claim if result { is_within_limits(pieces, budgets, hosts) }
  claim if result { keeps_copies_apart(pieces, hosts) }

  if hosts.size != pieces.size { return false }
  for at, piece in pieces {
    host = hosts[at]
    if not piece.hosts.has(host) or host >= budgets.size { return false }
    for earlier in 0..at {
      if hosts[earlier] == host and pieces[earlier].task == piece.task { return false }
    }
  }

  proof critical_cycles_suffice(pieces, budgets, cycles, hosts)
  cycles.all(cycle => is_within_budgets(cycle, pieces, budgets, hosts))
}

fn is_within_budgets(cycle: Int, pieces: [Piece], budgets: [Int], hosts: [Size]) -> Bool {
  proved require hosts.size == pieces.size, every budget in budgets { budget >= 0 }
  claim if result { fits_in(cycle, pieces, budgets, hosts) }

  var room = copy budgets
  for at, piece in pieces {
    invariant every computer, left in room {
      left >= 0
        and budgets[computer] - left + load_on(computer, cycle, pieces[at..], hosts[at..])
          == load_on(computer, cycle, pieces, hosts)
    }

    room[hosts[at]] -= piece.cost_in(cycle)
    if room[hosts[at]] < 0 { return false }
  }

  true
}

fn search(pieces: [Piece], budgets: [Int], cycles: [Size], steps: Size) -> Fit {
  proved require every budget in budgets { budget >= 0 }
  claim if result is :fits(hosts) and is_grouped(pieces) { keeps_copies_apart(pieces, hosts) }
  claim if result is :fits(hosts) {
    suits(pieces, hosts) and every cycle in cycles { fits_in(cycle, pieces, budgets, hosts) }
  }

  claim if result == :impossible { is_ruled_out(pieces, budgets, cycles) }

  var state = Search { pieces, steps_left: steps }
  rooms = cycles.map(cycle => Room { cycle, left: budgets })
  proof no_way_rules_out(pieces, budgets, cycles, rooms)
  state.place(0, rooms, [])
}

// Places the pieces from `next` on.
fn Search.place(edit self, next: Size, take rooms: List<Room>, taken: [Size]) -> Fit {
  proved require next <= @pieces.size
  proved require every room in rooms {
    every left in room.left { left >= 0 }
  }

  claim @pieces == old @pieces
  claim if result is :fits(hosts) and is_grouped(@pieces) {
    keeps_copies_apart(@pieces[next..], hosts)
  }

  claim if result is :fits(hosts) and is_grouped(@pieces) { avoids(taken, @pieces[next..], hosts) }
  claim if result is :fits(hosts) { suits(@pieces[next..], hosts) }
  claim if result is :fits(hosts) { fits_rooms(@pieces[next..], rooms, hosts) }
  claim if result == :impossible { not has_way(@pieces[next..], rooms, taken) }

  pieces = @pieces[next..]
  piece = pieces.first() else return :fits([])
  if @steps_left == 0 { return :undecided }
  @steps_left -= 1
  if rooms.any(room => piece.cadence.is_due(room.cycle) and wastes_too_much(pieces, room)) {
    return :impossible
  }

  key = fingerprint(next, rooms, taken)
  if @dead_ends.get(key) is some(end)
      and end.next == next
      and end.rooms == rooms
      and end.taken == taken {
    return :impossible
  }

  rest = pieces[1..]
  has_sibling = rest.size > 0 and rest[0].task == piece.task
  for at, host in piece.hosts {
    invariant every tried in piece.hosts[..at] { not has_way_from(pieces, rooms, taken, tried) }

    if taken.has(host) or rooms.any(room => room.left[host] < piece.cost_in(room.cycle)) {
      continue
    }

    if piece.hosts[..at].first_where(tried => are_alike(rest, rooms, taken, tried, host))
        is some(twin) {
      proof twins_fare_alike(pieces, rooms, taken, twin, host)
      continue
    }

    left = rooms.map(room => room.less_piece(host, piece))
    prove left == after(rooms, host, piece)
    match @place(next + 1, left, if has_sibling { taken + [host] } else { [] }) {
      :fits(hosts) => {
        proof one_more_fits(pieces, rooms, host, hosts)
        return :fits([host] + hosts)
      }
      :undecided => return :undecided
      :impossible => {}
    }
  }

  @dead_ends[key] = Position { next, rooms, taken }
  :impossible
}

fn Room.less_piece(self, host: Size, piece: Piece) -> Room {
  claim if has_room(self, host, piece) { result == less(self, host, piece) }

  var room = copy self
  room.left[host] -= piece.cost_in(@cycle)
  room
}

// Whether it makes no difference to the pieces which of the two computers is which.
fn are_alike(pieces: [Piece], rooms: [Room], taken: [Size], a: Size, b: Size) -> Bool {
  rooms.all(room => room.left[a] == room.left[b])
    and taken.has(a) == taken.has(b)
    and pieces.all(piece => piece.hosts.has(a) == piece.hosts.has(b))
}

// Room that's too small for any of the pieces doesn't count.
fn wastes_too_much(pieces: [Piece], room: Room) -> Bool {
  claim if result { is_hopeless(pieces, room) }

  var smallest = Int.max_value(), total = 0
  for piece in pieces {
    if not piece.cadence.is_due(room.cycle) { continue }
    smallest = min(smallest, piece.cost)
    total += piece.cost
  }

  prove every rooms: List<Room> {
    every taken: List<Size> {
      if rooms.has(room) and has_way(pieces, rooms, taken) { total <= usable(room.left, smallest) }
    }
  } by {
    needs_usable_room(pieces, rooms, taken, room, smallest)
  }

  total > room.left.sum(left => if left >= smallest { left } else { 0 })
}

// Looks for a task with more copies than there are computers that could hold them.
fn lacks_hosts(pieces: [Piece]) -> Bool {
  claim if result {
    every hosts: List<Size> {
      not (suits(pieces, hosts) and keeps_copies_apart(pieces, hosts))
    }
  }

  for piece in pieces {
    copies = pieces.count(other => other.task == piece.task and other.hosts == piece.hosts)
    if copies > piece.hosts.size {
      prove every hosts: List<Size> {
        if suits(pieces, hosts) and keeps_copies_apart(pieces, hosts) { copies <= piece.hosts.size }
      } by {
        copies_need_hosts(pieces, hosts, piece, piece.hosts)
      }

      return true
    }
  }

  false
}

// Looks for a set of computers that hasn't the room for the pieces that can go nowhere else.
// Counting in whole units also shows that, say, seven pieces of 30 don't fit in two budgets of 110.
fn is_plainly_impossible(pieces: [Piece], room: Room) -> Bool {
  proved require every left in room.left { left >= 0 }
  proved require every piece in pieces { piece.cadence.falls_on(room.cycle) }
  claim if result { not has_way(pieces, [room], []) }

  var zones = Set.of(pieces.map(piece => piece.hosts))
  zones.add(Set.of(pieces.flat_map(piece => piece.hosts)).keys())
  units = Set.of([1] + pieces.map(piece => Int(piece.cost)).filter(cost => cost > 0))
  for zone in zones {
    confined =
      pieces.map(piece => if piece.hosts.all(host => zone.has(host)) { Int(piece.cost) } else { 0 })
    spare = zone.sum(host => room.left[host]) - confined.sum()
    for unit in units {
      // Rounding takes less than a unit from each computer.
      if spare >= unit * zone.size { continue }
      needed = confined.sum(cost => cost / unit)
      free = zone.sum(host => room.left[host] / unit)
      if needed > free {
        prove needed == units_confined(pieces, zone, unit)
        prove free == units_free(room.left, zone, unit)
        prove not has_way(pieces, [room], []) by {
          needs_units_in_zone(pieces, [room], [], room, zone, unit)
        }

        return true
      }
    }
  }

  false
}
