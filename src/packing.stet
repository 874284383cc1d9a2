// Divides work among computers. The search is exact, since a first fit would sometimes shed a
// function that another division has room for.
import ./balancing
import ./craft { Load }

// One copy of a task, and the computers that could hold it.
pub data Piece { task: Size, cost: Load, hosts: List<Size>, is_standby: Bool = false }

// An exact answer can take ages when the work is within a hair of the budgets, so the search may
// end undecided.
pub type Fit = fits(hosts: List<Size>) | impossible | undecided

// A point in the search. `taken` has the computers that already hold a copy of the next piece's
// task.
data Position { pieces_left: Size, room: List<Int>, taken: List<Size> }

type Search { steps_left: Size, dead_ends: Set<Position> = Set() }

// What a computer is given, when piece n goes to `hosts[n]`.
pub spec fn load_on(computer: Int, pieces: [Piece], hosts: [Size]) -> Int {
  claim result >= 0

  if pieces.is_empty() or hosts.is_empty() { return 0 }
  load_on(computer, pieces[1..], hosts[1..]) + if hosts[0] == computer { pieces[0].cost } else { 0 }
}

// Every piece is on a computer that suits it, and no budget is exceeded.
pub spec fn is_within_limits(pieces: [Piece], budgets: [Int], hosts: [Size]) -> Bool {
  hosts.size == pieces.size
    and every at, piece in pieces { piece.hosts.has(hosts[at]) and hosts[at] < budgets.size }
    and every computer, budget in budgets { load_on(computer, pieces, hosts) <= budget }
}

// Finds a computer for each piece, so that no budget is exceeded and no computer has two copies of
// a task. The copies of a task have to be next to each other.
pub fn pack(pieces: [Piece], budgets: [Int], steps: Size) -> Fit {
  proved require every budget in budgets { budget >= 0 }
  claim if result is :fits(hosts) { is_within_limits(pieces, budgets, hosts) }

  if is_plainly_impossible(pieces, budgets) { return :impossible }
  if balancing.propose(pieces, budgets) is some(hosts) and is_packing(pieces, budgets, hosts) {
    return :fits(hosts)
  }

  search(pieces, budgets, steps)
}

pub fn is_packing(pieces: [Piece], budgets: [Int], hosts: [Size]) -> Bool {
  proved require every budget in budgets { budget >= 0 }
  claim if result { is_within_limits(pieces, budgets, hosts) }

  if hosts.size != pieces.size { return false }
  var room = copy budgets
  for at, piece in pieces {
    invariant room.size == budgets.size
    invariant every done in 0..at {
      pieces[done].hosts.has(hosts[done]) and hosts[done] < room.size
    }

    invariant every computer, left in room {
      left >= 0
        and budgets[computer] - left + load_on(computer, pieces[at..], hosts[at..])
          == load_on(computer, pieces, hosts)
    }

    host = hosts[at]
    if not piece.hosts.has(host) or room[host] < piece.cost { return false }
    for earlier in 0..at {
      if hosts[earlier] == host and pieces[earlier].task == piece.task { return false }
    }

    room[host] -= piece.cost
  }

  true
}

fn search(pieces: [Piece], budgets: [Int], steps: Size) -> Fit {
  proved require every budget in budgets { budget >= 0 }

  var state = Search { steps_left: steps }
  state.place(pieces, budgets, [])
}

fn Search.place(edit self, pieces: [Piece], room: [Int], taken: [Size]) -> Fit {
  proved require every left in room { left >= 0 }
  claim if result is :fits(hosts) { is_within_limits(pieces, room, hosts) }

  piece = pieces.first() else return :fits([])
  if @steps_left == 0 { return :undecided }
  @steps_left -= 1
  if wastes_too_much(pieces, room) { return :impossible }
  position = Position { pieces_left: pieces.size, room, taken }
  if @dead_ends.has(position) { return :impossible }

  rest = pieces[1..]
  has_sibling = rest.size > 0 and rest[0].task == piece.task
  for at, host in piece.hosts {
    if taken.has(host) or room[host] < piece.cost { continue }
    if piece.hosts[..at].any(tried => are_alike(rest, room, taken, tried, host)) { continue }
    var left = copy room
    left[host] -= piece.cost
    match @place(rest, left, if has_sibling { taken + [host] } else { [] }) {
      :fits(hosts) => return :fits([host] + hosts)
      :undecided => return :undecided
      :impossible => {}
    }
  }

  @dead_ends.add(position)
  :impossible
}

// Whether it makes no difference to the pieces which of the two computers is which.
fn are_alike(pieces: [Piece], room: [Int], taken: [Size], a: Size, b: Size) -> Bool {
  room[a] == room[b]
    and taken.has(a) == taken.has(b)
    and pieces.all(piece => piece.hosts.has(a) == piece.hosts.has(b))
}

// Room that's too small for any of the pieces doesn't count.
fn wastes_too_much(pieces: [Piece], room: [Int]) -> Bool {
  smallest = pieces.min_by(piece => piece.cost)?.cost else return false
  pieces.sum(piece => Int(piece.cost)) > room.sum(left => if left >= smallest { left } else { 0 })
}

// Looks for a set of computers that hasn't the room for the pieces that can go nowhere else.
// Counting in whole units also shows that, say, seven pieces of 30 don't fit in two budgets of 110.
fn is_plainly_impossible(pieces: [Piece], room: [Int]) -> Bool {
  var zones = Set.of(pieces.map(piece => piece.hosts))
  zones.add(Set.of(pieces.flat_map(piece => piece.hosts)).keys())
  units = Set.of([1] + pieces.map(piece => Int(piece.cost)).filter(cost => cost > 0))
  zones.any(zone => {
    confined = pieces.filter(piece => piece.hosts.all(host => zone.has(host)))
    units.any(
      unit => confined.sum(piece => piece.cost / unit) > zone.sum(host => room[host] / unit)
    )
  })
}
