// Chooses what the surviving computers will run, and where. `arrange_on` does that for given terms,
// and three other modules choose the terms that allow for warm-ups:
// - warmups.stet keeps room for those that have stalled, in turn if need be.
// - shelter.stet keeps new ones away from a task that has settled.
// - relief.stet moves essential tasks out of their way.
part guarantees, proofs/planner

import ./balancing
import ./cadence { Demand, critical_cycles }
import ./craft { Craft, Load, positions }
import ./packing { Fit, Piece }
import ./relief
import ./shelter
import ./warmups

// A working computer, the devices that it can reach now, and what it needs for its warm-ups, which
// needs.stet fills in.
pub data Survivor {
  computer: Size,
  devices: List<Size>,
  stalled: List<Size> = [],   // the tasks that it had no room to warm up, and that still need some
  chronic: List<Size> = [],   // those of them that keep their room even once they're warm
  settled: List<Size> = [],   // the tasks that kept stalling, and are now warm here
  crowding: List<Size> = [],  // the cold tasks to allow for, so that one of its own can move
}

// What an arrangement is made for.
pub data Terms {
  survivors: List<Survivor>,
  warming: List<Size> = [],  // the tasks that it keeps room to warm up
  ties: List<Tie> = [],
  declined: List<Size> = [],  // the functions that it doesn't take on if others run them
}

// The task's primary may go on no other computer.
pub data Tie { task: Size, computer: Size, reason: TieReason }

// Its computer is among the survivors, and reaches the task's devices.
pub fn Tie.has_its_host(self, craft: Craft, survivors: [Survivor]) -> Bool {
  hosts_for(craft.tasks[@task].devices, survivors).has(@computer)
}

pub type TieReason =
  | keeps_stalling
  | shelter   // if it moved, its warm-up might crowd out a task that keeps stalling
  | crowding  // it's part of a placement that gets essential tasks out of the way of warm-ups

// Something that's kept or shed as a whole. A task's standbys are numbered from 1.
pub type Want = function(Size) | standby(task: Size, number: Size)

pub type Role = primary | standby

// One copy of a task on one computer.
pub data Seat { task: Size, role: Role, computer: Size }

pub type Cause =
  | no_room         // it can't fit beside the kept work that outranks it
  | undecided       // the search ran out of steps
  | held_back       // it's optional, and an essential function was left undecided
  | left_to_others  // computers outside the plan run it

pub data Shed { want: Want, cause: Cause }

pub data Arrangement { terms: Terms, kept: List<Want>, shed: List<Shed>, seats: List<Seat> }

// Every computer but the failed ones, each with all of its connections.
pub fn survivors_without(craft: Craft, failed: [Size]) -> List<Survivor> {
  positions(craft.computers.size)
    .filter(computer => not failed.has(computer))
    .map(computer => Survivor { computer, devices: craft.computers[computer].devices })
}

// The functions in `elsewhere` are run by other computers, so they only get room that no other
// essential function needs.
pub fn arrange(craft: Craft, survivors: [Survivor], elsewhere: [Size] = []) -> Arrangement {
  claim result.keeps_promises(craft, survivors, elsewhere)

  warmups.arrange_in_turn(craft, warmups.terms_for(craft, survivors), elsewhere)
}

pub fn Arrangement.kept_above(self, craft: Craft, want: Want) -> List<Want> {
  ranked = ranking(craft)
  rank = ranked.find(want) else panic("every want has a rank")
  ranked[..rank].filter(each => @kept.has(each))
}

// Takes the wants in order of rank, and keeps each one that fits beside those already kept. They
// may all be moved to make room for it.
pub fn arrange_on(craft: Craft, terms: Terms, elsewhere: [Size]) -> Arrangement {
  claim result.terms == terms and result.is_sound(craft)
  claim leaves_only(elsewhere, result.shed)

  reserved = if elsewhere.is_empty() {
    List<Want>()
  } else {
    essentials_needed(craft, terms, elsewhere)
  }

  var kept = List<Want>(), shed = List<Shed>(), seats = List<Seat>(), is_in_doubt = false
  ranked = ranking(craft)
  for at, want in ranked {
    invariant every done in ranked[..at] { is_accounted_for(craft, kept, shed, done) }
    invariant every each in kept { ranked[..at].has(each) }
    invariant if is_in_doubt {
      every each in kept { not is_optional(craft, each) }
    }

    invariant is_in_doubt or are_settled(craft, terms, kept, shed, ranked[..at])
    invariant leaves_only(elsewhere, shed)
    invariant every each in shed { ranked[..at].has(each.want) }
    invariant if is_in_doubt { doubts_an_essential(craft, shed) }
    invariant sheds_in_order(craft, terms, kept, shed)
    invariant carries_out(craft, terms, kept, seats)

    prove every each in kept { outranks(craft, each, want) }
    prove every each in shed { outranks(craft, each.want, want) }
    prove not kept.has(want)
    prove every done in ranked[..at] { outranks(craft, done, want) }
    prove every done in ranked[..at] {
      if done is :standby(task, _) and task < craft.tasks.size {
        want != :function(craft.tasks[task].function)
      }
    }

    // A standby goes with its function, and isn't listed as shed.
    if want is :standby(_, _) and not kept.has(:function(want.function_in(craft))) { continue }

    if want is :function(function)
        and elsewhere.has(function)
        and has_hosts_for(craft, terms, function)
        and (terms.declined.has(function)
          or fit(craft, terms, copy kept + copy reserved + [want]) is not :fits(_)) {
      shed.push(Shed { want, cause: :left_to_others })
      continue
    }

    // Optional work never runs while an essential function that might fit doesn't.
    if is_in_doubt and not craft.functions[want.function_in(craft)].is_essential {
      shed.push(Shed { want, cause: :held_back })
      continue
    }

    pieces = pieces_for(craft, terms, copy kept + [want])
    match packing.pack(pieces, budgets(craft), craft.search_steps) {
      :fits(hosts) => {
        proof stay_settled(craft, terms, kept, shed, ranked[..at], want)
        proof causes_stay_true(craft, terms, kept, shed, want)
        kept.push(want)
        seats = seats_for(pieces, hosts)
        proof seats_are_safe(craft, terms, pieces, hosts, seats)
      }
      :impossible => {
        proof no_room_is_final(craft, terms, kept, want, pieces)
        proof no_seating_fits(craft, terms, kept + [want], pieces)
        prove above(craft, kept, want) == kept
        shed.push(Shed { want, cause: :no_room })
      }
      :undecided => {
        shed.push(Shed { want, cause: :undecided })
        if want.is_essential_function(craft) { is_in_doubt = true }
      }
    }
  }

  prove accounts_for_all(craft, kept, shed)
  prove puts_essentials_first(craft, terms, kept, shed)
  Arrangement { terms, kept, shed, seats }
}

// The essential functions that a plan keeps, besides any in `elsewhere`. Leaving those to others
// never costs one that it would have kept anyway.
fn essentials_needed(craft: Craft, terms: Terms, elsewhere: [Size]) -> List<Want> {
  usual =
    essentials_fitting(craft, terms).filter(want => not elsewhere.has(want.function_in(craft)))
  widened = essentials_fitting(craft, terms, elsewhere)
  if usual.all(want => widened.has(want)) { widened } else { usual }
}

// The essential functions that there's room for, taken in order of rank.
fn essentials_fitting(craft: Craft, terms: Terms, skipped: [Size] = []) -> List<Want> {
  var kept = List<Want>()
  for want in functions(craft, is_essential: true) {
    if skipped.has(want.function_in(craft)) { continue }
    if fit(craft, terms, copy kept + [want]) is :fits(_) { kept.push(want) }
  }

  kept
}

// The essential functions that `arrange` keeps.
pub fn essentials_kept(craft: Craft, survivors: [Survivor], elsewhere: [Size] = []) -> List<Want> {
  essentials = essentials_of(craft)
  var terms = warmups.terms_for(craft, survivors)
  terms.warming.retain(task => task < essentials.tasks.size)
  warmups.arrange_in_turn(essentials, terms, elsewhere).kept
}

// Nothing else bears on which of these a plan keeps. They come first, so they keep their positions.
fn essentials_of(take craft: Craft) -> Craft {
  craft.functions.retain(function => function.is_essential)
  craft.tasks.retain(task => task.function < craft.functions.size)
  for edit task in craft.tasks { task.standbys = 0 }
  craft
}

// For each of the function's tasks, some survivor reaches all of its devices.
fn has_hosts_for(craft: Craft, terms: Terms, function: Size) -> Bool {
  craft.tasks_of(function)
    .all(task => not hosts_for(craft.tasks[task].devices, terms.survivors).is_empty())
}

// Like `arrange`, but tries to leave tasks where they were, and to replace a lost primary with its
// standby. It then keeps warm-ups from crowding out other tasks where it can, which may shed more.
pub fn rearrange(
  craft: Craft,
  survivors: [Survivor],
  before: [Seat],
  elsewhere: [Size] = [],
) -> Arrangement {
  claim result.keeps_promises(craft, survivors, elsewhere)

  usual = reseated(craft, arrange(craft, survivors, elsewhere), before)
  sheltered = shelter.protect_settled(craft, usual, before, elsewhere)
  relief.move_crowded_out(craft, sheltered, before, elsewhere)
}

// The same work, seated as close as can be to where it was.
pub fn reseated(craft: Craft, take arrangement: Arrangement, before: [Seat]) -> Arrangement {
  proved require arrangement.is_sound(craft)
  claim result.is_sound(craft)
  claim identical(result, Arrangement { ..old arrangement, seats: result.seats })

  if seats_near(craft, arrangement.terms, arrangement.kept, before) is some(seats) {
    arrangement.seats = seats
  }

  arrangement
}

pub fn seats_near(craft: Craft, terms: Terms, wants: [Want], before: [Seat]) -> List<Seat>? {
  claim if result is some(seats) { carries_out(craft, terms, wants, seats) }

  pieces = pieces_for(craft, terms, wants)
  cycles = critical_cycles(packing.demands(pieces))
  hosts = try balancing.propose(pieces, budgets(craft), cycles, homes(pieces, before))
  if not packing.is_packing(pieces, budgets(craft), cycles, hosts) { return none }
  seats = seats_for(pieces, hosts)
  proof seats_are_safe(craft, terms, pieces, hosts, seats)
  seats
}

// A task's copies take over its old seats in order, leaving out those that can't be used now.
fn homes(pieces: [Piece], before: [Seat]) -> List<Size?> {
  var found = List<Size?>(), vacant = copy before
  for piece in pieces {
    first = vacant.find_where(seat => seat.task == piece.task and piece.hosts.has(seat.computer))
    found.push(first.map(at => vacant.remove(at).computer))
  }

  found
}

// All that could be run, with the most important first.
pub fn ranking(craft: Craft) -> List<Want> {
  claim every want: Want { result.has(want) == is_asked_for(craft, want) }
  claim is_ranked(craft, result)

  functions(craft, is_essential: true)
    + standbys(craft, is_essential: true)
    + functions(craft, is_essential: false)
    + standbys(craft, is_essential: false)
}

fn functions(craft: Craft, is_essential: Bool) -> List<Want> {
  claim every want: Want {
    result.has(want)
      == (want is :function(_)
        and is_asked_for(craft, want)
        and is_optional(craft, want) != is_essential)
  }

  claim is_ranked(craft, result)

  chosen = positions(craft.functions.size)
    .filter(function => craft.functions[function].is_essential == is_essential)
  prove every at, function in craft.functions {
    if function.is_essential == is_essential {
      positions(craft.functions.size)[at] == at and chosen.has(at)
    }
  }

  chosen.map(function => Want.function(function))
}

// Every task gets its first standby before any gets its second.
fn standbys(craft: Craft, is_essential: Bool) -> List<Want> {
  claim every want: Want {
    result.has(want)
      == (want is :standby(_, _)
        and is_asked_for(craft, want)
        and is_optional(craft, want) != is_essential)
  }

  claim is_ranked(craft, result)

  var wants = List<Want>()
  for number in 1..craft.computers.size {
    for at, task in craft.tasks {
      // So far it has just the standbys that come before this one.
      invariant every want: Want {
        wants.has(want)
          == (want is :standby(of, earlier)
            and (earlier < number or (earlier == number and of < at))
            and is_asked_for(craft, want)
            and is_optional(craft, want) != is_essential)
      }

      if number <= task.standbys and craft.functions[task.function].is_essential == is_essential {
        wants.push(:standby(at, number))
      }
    }
  }

  wants
}

// Whether the wants all fit together.
pub fn fit(craft: Craft, terms: Terms, wants: [Want]) -> Fit {
  packing.pack(pieces_for(craft, terms, wants), budgets(craft), craft.search_steps)
}

fn budgets(craft: Craft) -> List<Int> { craft.computers.map(computer => Int(computer.budget)) }

fn seats_for(pieces: [Piece], hosts: [Size]) -> List<Seat> {
  positions(pieces.size).map(at => Seat {
    task: pieces[at].task,
    role: if pieces[at].is_standby { :standby } else { :primary },
    computer: hosts[at],
  })
}

// Each task's primary, followed by its standbys. A standby whose function isn't wanted needs
// nothing. The tasks that are hardest to place come first, so that a hopeless search fails early.
pub fn pieces_for(craft: Craft, terms: Terms, wants: [Want]) -> List<Piece> {
  claim every piece in result { is_true_to_its_task(craft, terms, piece) }
  claim covers(craft, wants, result)
  claim has_spares(craft, wants, result)
  claim packing.is_grouped(result)
  claim if wants.all(want => want is :function(_)) {
    every piece in result { not piece.is_standby }
  }

  var primaries = List<Piece>()
  for at, task in craft.tasks {
    invariant every piece in primaries { is_true_to_its_task(craft, terms, piece) }
    invariant every piece in primaries {
      piece.task < at and is_wanted(craft, wants, piece.task) and not piece.is_standby
    }

    invariant every done in 0..at {
      if is_wanted(craft, wants, done) { primaries_of(done, primaries) == 1 }
    }

    if wants.has(:function(task.function)) {
      primaries.push(Piece {
        task: at,
        cost: room_needed(craft, terms.warming, at),
        hosts: primary_hosts(craft, terms, at),
        cadence: task.cadence,
      })
    }
  }

  primaries.sort_by(primary => (primary.hosts.size, -primary.cost))
  var pieces = List<Piece>()
  for at, primary in primaries {
    invariant every piece in pieces { is_wanted(craft, wants, piece.task) }
    invariant packing.is_grouped(pieces)
    invariant every task in 0..craft.tasks.size {
      spares_of(task, pieces)
        == if primaries_of(task, primaries[..at]) > 0 { standbys_in(wants, task) } else { 0 }
    }

    invariant every piece in pieces { primaries_of(piece.task, primaries[..at]) > 0 }

    invariant every task in 0..craft.tasks.size {
      primaries_of(task, pieces) == primaries_of(task, primaries[..at])
    }

    standby = Piece {
      ..copy primary,
      cost: craft.tasks[primary.task].standby_cost,
      hosts: hosts_for(craft.tasks[primary.task].devices, terms.survivors),
      is_standby: true,
    }

    prove primaries_of(primary.task, primaries) == 1
    prove primaries_of(primary.task, primaries[..at]) == 0
    prove every piece in pieces { piece.task != primary.task }
    pieces.push(primary)
    pieces.grow_by(wants.count(want => want is :standby(of, _) and of == primary.task), standby)
  }

  pieces
}

// What a plan sets aside for a task's primary.
fn room_needed(craft: Craft, warming: [Size], at: Size) -> Load {
  claim result == planned_cost(craft, warming, at)

  craft.tasks[at].demand(allows_for_warmup: warming.has(at)).cost
}

pub fn stalled_tasks(survivors: [Survivor]) -> List<Size> {
  Set.of(survivors.flat_map(survivor => survivor.stalled)).keys().sorted()
}

pub fn crowding_tasks(survivors: [Survivor]) -> List<Size> {
  Set.of(survivors.flat_map(survivor => survivor.crowding)).keys().sorted()
}

pub fn has_stalled(survivors: [Survivor], task: Size) -> Bool {
  survivors.any(survivor => survivor.stalled.has(task))
}

spec fn is_true_to_its_task(craft: Craft, terms: Terms, piece: Piece) -> Bool {
  task = craft.tasks.get(piece.task) else return false
  piece.cost
      == (if piece.is_standby {
        task.standby_cost
      } else {
        planned_cost(craft, terms.warming, piece.task)
      })
    and piece.cadence == task.cadence
    and every host: Size {
      piece.hosts.has(host) == may_sit(craft, terms, piece.task, piece.is_standby, host)
    }
}

fn primary_hosts(craft: Craft, terms: Terms, task: Size) -> List<Size> {
  claim every computer: Size {
    result.has(computer) == may_sit(craft, terms, task, false, computer)
  }

  var hosts = hosts_for(craft.tasks[task].devices, terms.survivors)
  hosts.retain(host => terms.ties.all(tie => tie.task != task or tie.computer == host))
  hosts
}

// The survivors that reach all of the devices.
pub fn hosts_for(devices: [Size], survivors: [Survivor]) -> List<Size> {
  claim every computer: Size {
    result.has(computer) == reaches(survivors, computer, devices)
  }

  survivors
    .filter(survivor => devices.all(device => survivor.devices.has(device)))
    .map(survivor => survivor.computer)
}

pub fn Seat.cost(self, craft: Craft) -> Load {
  match @role {
    :primary => craft.tasks[@task].cost
    :standby => craft.tasks[@task].standby_cost
  }
}

pub fn Seat.demand(self, craft: Craft) -> Demand {
  Demand { cost: @cost(craft), cadence: craft.tasks[@task].cadence }
}

// A standby isn't.
pub fn Seat.is_essential(self, craft: Craft) -> Bool {
  @role == :primary and craft.functions[craft.tasks[@task].function].is_essential
}

pub fn Seat.is_due(self, craft: Craft, cycle: Int) -> Bool {
  craft.tasks[@task].cadence.is_due(cycle)
}

pub fn Want.label(self, craft: Craft) -> Text {
  match self {
    :function(function) => craft.functions[function].name
    :standby(task, number) => "standby {number} of {craft.tasks[task].name}"
  }
}

pub fn Want.is_essential_function(self, craft: Craft) -> Bool {
  self is :function(function) and craft.functions[function].is_essential
}

pub fn Want.function_in(self, craft: Craft) -> Size {
  match self {
    :function(function) => function
    :standby(task, _) => craft.tasks[task].function
  }
}
