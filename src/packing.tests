import random
import ./craft { Cycles, positions }
import ./samples { random_cadence }

const ample = 100_000  // steps

// Pieces of different tasks that can go on any of the computers.
fn loose(costs: [Load], computers: Size) -> List<Piece> {
  positions(costs.size).map(task => Piece { task, cost: costs[task], hosts: positions(computers) })
}

fn obeys_the_rules(pieces: [Piece], budgets: [Int], hosts: [Size]) -> Bool {
  positions(12).all(cycle => obeys_them_in(cycle, pieces, budgets, hosts))
}

fn obeys_them_in(cycle: Size, pieces: [Piece], budgets: [Int], hosts: [Size]) -> Bool {
  var room = copy budgets, held = Set<(Size, Size)>()
  for at, piece in pieces {
    if cycle % piece.cadence.period == piece.cadence.phase { room[hosts[at]] -= piece.cost }
    if not piece.hosts.has(hosts[at]) or held.has((piece.task, hosts[at])) { return false }
    held.add((piece.task, hosts[at]))
  }

  hosts.size == pieces.size and room.all(left => left >= 0)
}

// Tries every way to give each piece a computer.
fn can_be_packed(pieces: [Piece], budgets: [Int]) -> Bool {
  for code in 0..budgets.size.pow(pieces.size) {
    hosts = positions(pieces.size).map(at => Size(code / budgets.size.pow(at) % budgets.size))
    if obeys_the_rules(pieces, budgets, hosts) { return true }
  }

  false
}

// A small problem whose budgets are close to its total cost in its busiest cycle.
fn tight_problem(seed: Int, has_periods: Bool) -> (List<Piece>, List<Int>) {
  var rng = random.new(seed), pieces = List<Piece>(), task: Size = 0
  computers = Size(1 + rng.below(3))
  for _ in 0..rng.below(7) {
    if rng.below(4) > 0 { task += 1 }
    hosts = positions(computers).filter(_ => rng.below(6) > 0)
    cadence = if has_periods { random_cadence(edit rng) } else { Cadence {} }
    pieces.push(Piece { task, cost: Load(rng.below(8)), hosts, cadence })
  }

  share = cadence.peak_load(demands(pieces)) / computers
  (pieces, List.filled_by(computers, _ => share + rng.below(4)))
}

test "finds a division that a first fit misses" {
  pieces = loose([4, 4, 3, 3, 3, 3], 2)
  expect pack(pieces, [10, 10], ample) is :fits(hosts) and obeys_the_rules(pieces, [10, 10], hosts)
}

test "room on two computers doesn't add up for one piece" {
  expect pack(loose([6], 2), [5, 5], ample) == :impossible
}

test "two copies of a task never share a computer" {
  piece = Piece { task: 0, cost: 1, hosts: [0, 1] }
  expect pack([piece, piece], [9, 1], ample) == :fits([0, 1])
  expect pack([piece, piece], [9, 0], ample) == :impossible
}

test "agrees with trying every division" {
  (is_search_alone, has_periods) = (each(false, true), each(false, true))
  for seed in 0..3000 {
    (pieces, budgets) = tight_problem(seed, has_periods)
    match if is_search_alone {
      search(pieces, budgets, critical_cycles(demands(pieces)), ample)
    } else {
      pack(pieces, budgets, ample)
    } {
      :fits(hosts) => expect obeys_the_rules(pieces, budgets, hosts)
      :impossible => expect not can_be_packed(pieces, budgets)
      :undecided => panic("a small problem is always decided")
    }
  }
}

test "many equal pieces are ruled out with no search" {
  expect pack(loose(List.filled(25, Load(30)), 8), List.filled(8, 110), 0) == :impossible
}

test "computers that are alike aren't tried in every order" {
  costs = List.filled(8, Load(61)) + List.filled(9, Load(23)) + [Load(22)]
  expect pack(loose(costs, 8), List.filled(8, 105), 2000) == :impossible
}

test "one hopeless cycle is found, however much there is to place in the others" {
  var pieces = loose(List.filled_by(33, at => Load(120 - at)) + [700, 700, 400], 2)
  for at, edit piece in pieces {
    piece.cadence = Cadence { period: 4, phase: Cycles(at / 11) }
  }

  expect pack(pieces, [1000, 1000], ample) == :impossible
}

test "a search that runs out of steps says so" {
  expect search(loose([4, 4, 3, 3, 3, 3], 2), [10, 10], [0], 3) == :undecided
}

test "a large problem with no room to spare is solved with no search" {
  var rng = random.new(3)
  costs = List.filled_by(60, _ => Load(5 + rng.below(36)))
  budgets = List.filled_by(6, at => costs[at * 10..at * 10 + 10].sum(cost => Int(cost)))
  pieces = loose(costs.sorted().reversed(), 6)
  expect pack(pieces, budgets, 0) is :fits(hosts) and obeys_the_rules(pieces, budgets, hosts)
}

test "so is a large one with periods, and little room to spare" {
  var rng = random.new(3)
  var pieces = loose(List.filled_by(60, _ => Load(5 + rng.below(36))), 6)
  for edit piece in pieces { piece.cadence = random_cadence(edit rng) }
  budgets = List.filled(6, cadence.peak_load(demands(pieces)) / 6 + 3)
  expect pack(pieces, budgets, 0) is :fits(hosts) and obeys_the_rules(pieces, budgets, hosts)
}

fn passes_check(pieces: [Piece], budgets: [Int], hosts: [Size]) -> Bool {
  is_packing(pieces, budgets, critical_cycles(demands(pieces)), hosts)
}

test "the check refuses a proposal that overloads just one cycle of the frame" {
  var pieces = loose([6, 6], 1)
  pieces[0].cadence = Cadence { period: 8, phase: 7 }
  pieces[1].cadence = Cadence { period: 125, phase: 124 }
  expect not passes_check(pieces, [11], [0, 0])
  pieces[1].cadence = Cadence { period: 250, phase: 124 }
  expect passes_check(pieces, [6], [0, 0])
}

test "the check refuses a proposal that breaks any rule" {
  piece = Piece { task: 0, cost: 2, hosts: [0, 1] }
  expect passes_check([piece, piece], [9, 2, 9], [0, 1])
  expect not passes_check([piece, piece], [9, 2, 9], [0])
  expect not passes_check([piece, piece], [9, 2, 9], [0, each(0, 2)])
  expect not passes_check([piece, piece], [9, 1, 9], [0, 1])
}
