import random
import ./craft { positions }

const ample = 100_000  // steps

// Pieces of different tasks that can go on any of the computers.
fn loose(costs: [Load], computers: Size) -> List<Piece> {
  positions(costs.size).map(task => Piece { task, cost: costs[task], hosts: positions(computers) })
}

fn obeys_the_rules(pieces: [Piece], budgets: [Int], hosts: [Size]) -> Bool {
  var room = copy budgets, held = Set<(Size, Size)>()
  for at, piece in pieces {
    room[hosts[at]] -= piece.cost
    if not piece.hosts.has(hosts[at]) or held.has((piece.task, hosts[at])) { return false }
    held.add((piece.task, hosts[at]))
  }

  hosts.size == pieces.size and room.all(left => left >= 0)
}

// Tries every way to give each piece a computer.
fn can_be_packed(pieces: [Piece], budgets: [Int]) -> Bool {
  for code in 0..budgets.size.pow(pieces.size) {
    hosts = positions(pieces.size).map(at => Size(code / budgets.size.pow(at) % budgets.size))
    if obeys_the_rules(pieces, budgets, hosts) { return true }
  }

  false
}

// A small problem whose budgets are close to its total cost.
fn tight_problem(seed: Int) -> (List<Piece>, List<Int>) {
  var rng = random.new(seed), pieces = List<Piece>(), task: Size = 0
  computers = Size(1 + rng.below(3))
  for _ in 0..rng.below(7) {
    if rng.below(4) > 0 { task += 1 }
    hosts = positions(computers).filter(_ => rng.below(6) > 0)
    pieces.push(Piece { task, cost: Load(rng.below(8)), hosts })
  }

  share = pieces.sum(piece => Int(piece.cost)) / computers
  (pieces, List.filled_by(computers, _ => share + rng.below(4)))
}

test "finds a division that a first fit misses" {
  pieces = loose([4, 4, 3, 3, 3, 3], 2)
  expect pack(pieces, [10, 10], ample) is :fits(hosts) and obeys_the_rules(pieces, [10, 10], hosts)
}

test "room on two computers doesn't add up for one piece" {
  expect pack(loose([6], 2), [5, 5], ample) == :impossible
}

test "two copies of a task never share a computer" {
  piece = Piece { task: 0, cost: 1, hosts: [0, 1] }
  expect pack([piece, piece], [9, 1], ample) == :fits([0, 1])
  expect pack([piece, piece], [9, 0], ample) == :impossible
}

test "agrees with trying every division" {
  is_search_alone = each(false, true)
  for seed in 0..3000 {
    (pieces, budgets) = tight_problem(seed)
    match if is_search_alone {
      search(pieces, budgets, ample)
    } else {
      pack(pieces, budgets, ample)
    } {
      :fits(hosts) => expect obeys_the_rules(pieces, budgets, hosts)
      :impossible => expect not can_be_packed(pieces, budgets)
      :undecided => panic("a small problem is always decided")
    }
  }
}

test "many equal pieces are ruled out with no search" {
  expect pack(loose(List.filled(25, Load(30)), 8), List.filled(8, 110), 0) == :impossible
}

test "computers that are alike aren't tried in every order" {
  costs = List.filled(8, Load(61)) + List.filled(9, Load(23)) + [Load(22)]
  expect pack(loose(costs, 8), List.filled(8, 105), 2000) == :impossible
}

test "a search that runs out of steps says so" {
  expect search(loose([4, 4, 3, 3, 3, 3], 2), [10, 10], 3) == :undecided
}

test "a large problem with no room to spare is solved with no search" {
  var rng = random.new(3)
  costs = List.filled_by(60, _ => Load(5 + rng.below(36)))
  budgets = List.filled_by(6, at => costs[at * 10..at * 10 + 10].sum(cost => Int(cost)))
  pieces = loose(costs.sorted().reversed(), 6)
  expect pack(pieces, budgets, 0) is :fits(hosts) and obeys_the_rules(pieces, budgets, hosts)
}

test "the check refuses a proposal that breaks any rule" {
  piece = Piece { task: 0, cost: 2, hosts: [0, 1] }
  expect is_packing([piece, piece], [9, 2, 9], [0, 1])
  expect not is_packing([piece, piece], [9, 2, 9], [0])
  expect not is_packing([piece, piece], [9, 2, 9], [0, each(0, 2)])
  expect not is_packing([piece, piece], [9, 1, 9], [0, 1])
}
