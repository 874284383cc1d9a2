// A quick way to divide work: spread it out, and then move and swap pieces until no computer is
// overloaded. It may miss a division that exists, and its answers are only proposals.
import random
import ./craft { positions }
import ./packing { Piece }

const tries_per_piece = 100
const careful_tries_per_piece = 5
const weighted_tries_per_piece = 10
const pieces_per_weighted_try = 3

// Moving a piece to another computer, in exchange for a piece there or for nothing.
data Trade { piece: Size, to: Size, exchanged: Size? }

// What a computer has left in one cycle, and how much an overload there counts for.
data Margin { room: Int, weight: Int = 1 }

// Here a cycle is known by its position among those that are being balanced.
type Draft {
  pieces: [Piece],
  due: List<List<Bool>>,     // for each piece, in each cycle
  copies: List<List<Size>>,  // for each piece, those of the same task
  hosts: List<Size> = [],
  margins: List<List<Margin>>,  // for each computer, in each cycle
  overloads: List<Int>,         // each computer's weighted total
}

// Looks only at these cycles, and leaves pieces at their homes where it can. A piece that's past
// the end of `homes` has none.
pub fn propose(
  pieces: [Piece],
  budgets: [Int],
  cycles: [Size],
  homes: [Size?] = [],
) -> List<Size>? {
  by_task = positions(pieces.size).group_by(at => pieces[at].task)
  var draft = Draft {
    pieces,
    due: pieces.map(piece => cycles.map(cycle => piece.cadence.is_due(cycle))),
    copies: pieces.map(piece => by_task[piece.task]),
    margins: budgets.map(room => List.filled(cycles.size, Margin { room })),
    overloads: List.filled(budgets.size, 0),
  }

  for at, home in homes {
    if home is some(host) { draft.charge(host, at, pieces[at].cost) }
  }

  for at, piece in pieces {
    if at < homes.size and homes[at] is some(home) {
      draft.hosts.push(home)
      continue
    }

    host = try piece.hosts
      .filter(each => draft.may_hold(at, each))
      .max_by(each => draft.room_for(at, each))
    draft.hosts.push(host)
    draft.charge(host, at, piece.cost)
  }

  is_balanced = if cycles.size == 1 { draft.relieve() } else { draft.relieve_by_weights() }
  if not is_balanced { return none }
  for at, home in homes {
    if home is some(host)
        and draft.may_hold(at, host)
        and draft.room_for(at, host) >= pieces[at].cost {
      draft.move(at, host)
    }
  }

  draft.hosts
}

// Returns whether it got rid of every overload.
fn Draft.relieve(edit self) -> Bool {
  var rng = random.new(0)  // The seed is fixed so that every computer would make the same plan.
  for attempt in 0..tries_per_piece * @pieces.size {
    if @is_balanced() { return true }
    piece = rng.below(@pieces.size)

    // At first only trades that help are made. Later, others are made too, to get out of a rut.
    is_stuck = attempt >= careful_tries_per_piece * @pieces.size
    if @overloads[@hosts[piece]] == 0 and not (is_stuck and rng.below(3) == 0) { continue }
    trade = @best_trade(piece, edit rng) else continue
    relief = @relief(trade)
    if relief > 0 or (is_stuck and (relief == 0 or rng.below(10) == 0)) { @apply(trade) }
  }

  @is_balanced()
}

// The same for several cycles, where a trade that helps in one usually hurts in another. An
// overload that won't go counts for more and more, until it's worth passing on to another computer
// or cycle.
fn Draft.relieve_by_weights(edit self) -> Bool {
  var rng = random.new(0)
  for _ in 0..weighted_tries_per_piece * @pieces.size {
    overloaded = positions(@overloads.size).filter(each => @overloads[each] > 0)
    host = rng.choice(overloaded) else return true
    cycles = positions(@margins[host].size).filter(each => @margins[host][each].room < 0)
    cycle = rng.choice(cycles) else panic("an overload is in some cycle")

    var trades = @trades_that_lighten(host, cycle, edit rng)
    trades.retain(trade => @relief(trade) >= 0)
    rng.shuffle(edit trades)
    if trades.max_by(each => @relief(each)) is some(trade) {
      is_gain = @relief(trade) > 0
      @apply(trade)
      if is_gain { continue }
    }

    @margins[host][cycle].weight += 1
    @overloads[host] -= min(@margins[host][cycle].room, 0)
  }

  @is_balanced()
}

fn Draft.trades_that_lighten(self, host: Size, cycle: Size, edit rng: random.Rng) -> List<Trade> {
  due = positions(@pieces.size).filter(piece => @due[piece][cycle])
  incoming = due.filter(piece => @may_hold(piece, host))
  var outgoing = due.filter(piece => @hosts[piece] == host), trades = List<Trade>()
  rng.shuffle(edit outgoing)
  for piece in outgoing.first_items(pieces_per_weighted_try) {
    targets = @pieces[piece].hosts.filter(to => @may_hold(piece, to))
    for to in targets { trades.push(Trade { piece, to, exchanged: none }) }
    for other in incoming {
      if @pieces[other].cost < @pieces[piece].cost and targets.has(@hosts[other]) {
        trades.push(Trade { piece, to: @hosts[other], exchanged: other })
      }
    }
  }

  trades
}

fn Draft.is_balanced(self) -> Bool { @overloads.all(overload => overload == 0) }

// The least room that the computer has in any of the piece's due cycles.
fn Draft.room_for(self, piece: Size, host: Size) -> Int {
  var least = Int.max_value()
  for cycle, is_due in @due[piece] {
    if is_due { least = min(least, @margins[host][cycle].room) }
  }

  least
}

fn Draft.best_trade(self, piece: Size, edit rng: random.Rng) -> Trade? {
  from = @hosts[piece]
  var trades = List<Trade>()
  for to in @pieces[piece].hosts {
    if not @may_hold(piece, to) { continue }
    trades.push(Trade { piece, to, exchanged: none })
    for other, host in @hosts {
      if host == to and @may_hold(other, from) {
        trades.push(Trade { piece, to, exchanged: other })
      }
    }
  }

  rng.shuffle(edit trades)  // A tie goes to the trade that moves fewer pieces, and then to chance.
  trades.max_by(trade => (@relief(trade), trade.exchanged is none))
}

// Whether the computer suits the piece, and has no copy of its task.
fn Draft.may_hold(self, piece: Size, host: Size) -> Bool {
  @pieces[piece].hosts.has(host) and @copies[piece].all(other => @hosts.get(other) != host)
}

// How much the trade would lower the total overload. Once that's below 0, it counts no more cycles.
fn Draft.relief(self, trade: Trade) -> Int {
  host = @hosts[trade.piece]
  var relief = @overloads[host] + @overloads[trade.to]
  for cycle, from in @margins[host] {
    to = @margins[trade.to][cycle]
    moved =
      @cost_in(cycle, trade.piece) - (trade.exchanged.map(other => @cost_in(cycle, other)) else 0)
    relief += from.weight * min(from.room + moved, 0) + to.weight * min(to.room - moved, 0)
    if relief < 0 { break }
  }

  relief
}

fn Draft.cost_in(self, cycle: Size, piece: Size) -> Int {
  Int(@due[piece][cycle]) * @pieces[piece].cost
}

fn Draft.apply(edit self, trade: Trade) {
  if trade.exchanged is some(other) { @move(other, @hosts[trade.piece]) }
  @move(trade.piece, trade.to)
}

fn Draft.move(edit self, piece: Size, to: Size) {
  @charge(@hosts[piece], piece, -@pieces[piece].cost)
  @charge(to, piece, @pieces[piece].cost)
  @hosts[piece] = to
}

// Takes the amount from the computer's room in each of the piece's due cycles.
fn Draft.charge(edit self, host: Size, piece: Size, amount: Int) {
  for cycle, is_due in @due[piece] {
    if is_due { @margins[host][cycle].room -= amount }
  }

  @overloads[host] = @margins[host].sum(margin => margin.weight * max(-margin.room, 0))
}
