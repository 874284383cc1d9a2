// A quick way to divide work: spread it out, and then move and swap pieces until no computer is
// overloaded. It may miss a division that exists, and its answers are only proposals.
import random
import ./packing { Piece }

const tries_per_piece = 100
const careful_tries_per_piece = 5

// Moving a piece to another computer, in exchange for a piece there or for nothing.
data Trade { piece: Size, to: Size, exchanged: Size? }

type Draft { pieces: [Piece], hosts: List<Size>, room: List<Int> }

// Leaves pieces at their homes where it can. A piece that's past the end of `homes` has none.
pub fn propose(pieces: [Piece], budgets: [Int], homes: [Size?] = []) -> List<Size>? {
  var draft = Draft { pieces, hosts: [], room: budgets }
  for at, home in homes {
    if home is some(host) { draft.room[host] -= pieces[at].cost }
  }

  for at, piece in pieces {
    if at < homes.size and homes[at] is some(home) {
      draft.hosts.push(home)
      continue
    }

    host = try piece.hosts.filter(each => draft.may_hold(at, each)).max_by(each => draft.room[each])
    draft.hosts.push(host)
    draft.room[host] -= piece.cost
  }

  if not draft.relieve() { return none }
  for at, home in homes {
    if home is some(host) and draft.may_hold(at, host) and draft.room[host] >= pieces[at].cost {
      draft.move(at, host)
    }
  }

  draft.hosts
}

// Returns whether it got rid of every overload.
fn Draft.relieve(edit self) -> Bool {
  var rng = random.new(0)  // The seed is fixed so that every computer would make the same plan.
  for attempt in 0..tries_per_piece * @pieces.size {
    if @room.all(left => left >= 0) { return true }
    piece = rng.below(@pieces.size)

    // At first only trades that help are made. Later, others are made too, to get out of a rut.
    is_stuck = attempt >= careful_tries_per_piece * @pieces.size
    if @room[@hosts[piece]] >= 0 and not (is_stuck and rng.below(3) == 0) { continue }
    trade = @best_trade(piece, edit rng) else continue
    relief = @relief(trade)
    if relief > 0 or (is_stuck and (relief == 0 or rng.below(10) == 0)) { @apply(trade) }
  }

  @room.all(left => left >= 0)
}

fn Draft.best_trade(self, piece: Size, edit rng: random.Rng) -> Trade? {
  from = @hosts[piece]
  var trades = List<Trade>()
  for to in @pieces[piece].hosts {
    if not @may_hold(piece, to) { continue }
    trades.push(Trade { piece, to, exchanged: none })
    for other, host in @hosts {
      if host == to and @may_hold(other, from) {
        trades.push(Trade { piece, to, exchanged: other })
      }
    }
  }

  rng.shuffle(edit trades)  // A tie goes to the trade that moves fewer pieces, and then to chance.
  trades.max_by(trade => (@relief(trade), trade.exchanged is none))
}

// Whether the computer suits the piece, and has no copy of its task.
fn Draft.may_hold(self, piece: Size, host: Size) -> Bool {
  for other, other_host in @hosts {
    if other_host == host and @pieces[other].task == @pieces[piece].task { return false }
  }

  @pieces[piece].hosts.has(host)
}

// How much the trade would lower the total overload.
fn Draft.relief(self, trade: Trade) -> Int {
  moved =
    @pieces[trade.piece].cost - (trade.exchanged.map(other => Int(@pieces[other].cost)) else 0)
  (from, to) = (@room[@hosts[trade.piece]], @room[trade.to])
  min(from + moved, 0) + min(to - moved, 0) - min(from, 0) - min(to, 0)
}

fn Draft.apply(edit self, trade: Trade) {
  if trade.exchanged is some(other) { @move(other, @hosts[trade.piece]) }
  @move(trade.piece, trade.to)
}

fn Draft.move(edit self, piece: Size, to: Size) {
  @room[@hosts[piece]] += @pieces[piece].cost
  @room[to] -= @pieces[piece].cost
  @hosts[piece] = to
}
