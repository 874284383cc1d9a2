// Chooses what the surviving computers will run, and where.
import ./balancing
import ./craft { Craft, Load, positions }
import ./packing { Fit, Piece }

// A working computer, and the devices that it can reach now.
pub data Survivor { computer: Size, devices: List<Size> }

// Something that's kept or shed as a whole. A task's standbys are numbered from 1.
pub type Want = function(Size) | standby(task: Size, number: Size)

pub type Role = primary | standby

// One copy of a task on one computer.
pub data Seat { task: Size, role: Role, computer: Size }

pub type Cause =
  | no_room    // it can't fit beside the kept work that outranks it
  | undecided  // the search ran out of steps
  | held_back  // it's optional, and an essential function was left undecided

pub data Shed { want: Want, cause: Cause }

pub data Arrangement { kept: List<Want>, shed: List<Shed>, seats: List<Seat> }

// Every computer but the failed ones, each with all of its connections.
pub fn survivors_without(craft: Craft, failed: [Size]) -> List<Survivor> {
  positions(craft.computers.size)
    .filter(computer => not failed.has(computer))
    .map(computer => Survivor { computer, devices: craft.computers[computer].devices })
}

// Takes the wants in order of rank, and keeps each one that fits beside those already kept. They
// may all be moved to make room for it.
pub fn arrange(craft: Craft, survivors: [Survivor]) -> Arrangement {
  var kept = List<Want>(), shed = List<Shed>(), hosts = List<Size>(), is_in_doubt = false
  for want in ranking(craft) {
    // A standby goes with its function, and isn't listed as shed.
    if want is :standby(_, _) and not kept.has(:function(want.function_in(craft))) { continue }

    // Optional work never runs while an essential function that might fit doesn't.
    if is_in_doubt and not craft.functions[want.function_in(craft)].is_essential {
      shed.push(Shed { want, cause: :held_back })
      continue
    }

    match fit(craft, survivors, copy kept + [want]) {
      :fits(found) => {
        kept.push(want)
        hosts = found
      }
      :impossible => shed.push(Shed { want, cause: :no_room })
      :undecided => {
        shed.push(Shed { want, cause: :undecided })
        if want.is_essential_function(craft) { is_in_doubt = true }
      }
    }
  }

  Arrangement { kept, shed, seats: seats_for(pieces_for(craft, survivors, kept), hosts) }
}

// Keeps and sheds what `arrange` does, but tries to leave tasks where they were, and to replace a
// lost primary with its standby.
pub fn rearrange(craft: Craft, survivors: [Survivor], before: [Seat]) -> Arrangement {
  var arrangement = arrange(craft, survivors)
  pieces = pieces_for(craft, survivors, arrangement.kept)
  if balancing.propose(pieces, budgets(craft), homes(pieces, before)) is some(hosts)
      and packing.is_packing(pieces, budgets(craft), hosts) {
    arrangement.seats = seats_for(pieces, hosts)
  }

  arrangement
}

// A task's copies take over its old seats in order, leaving out those that can't be used now.
fn homes(pieces: [Piece], before: [Seat]) -> List<Size?> {
  positions(pieces.size).map(at => {
    piece = pieces[at]
    usable = before.filter(seat => seat.task == piece.task and piece.hosts.has(seat.computer))
    usable.get(pieces[..at].count(earlier => earlier.task == piece.task))?.computer
  })
}

// All that could be run, with the most important first.
pub fn ranking(craft: Craft) -> List<Want> {
  functions(craft, is_essential: true)
    + standbys(craft, is_essential: true)
    + functions(craft, is_essential: false)
    + standbys(craft, is_essential: false)
}

fn functions(craft: Craft, is_essential: Bool) -> List<Want> {
  positions(craft.functions.size)
    .filter(function => craft.functions[function].is_essential == is_essential)
    .map(function => Want.function(function))
}

// Every task gets its first standby before any gets its second.
fn standbys(craft: Craft, is_essential: Bool) -> List<Want> {
  var wants = List<Want>()
  for number in 1..craft.computers.size {
    for at, task in craft.tasks {
      if number <= task.standbys and craft.functions[task.function].is_essential == is_essential {
        wants.push(:standby(at, number))
      }
    }
  }

  wants
}

// Whether the wants all fit together.
pub fn fit(craft: Craft, survivors: [Survivor], wants: [Want]) -> Fit {
  packing.pack(pieces_for(craft, survivors, wants), budgets(craft), craft.search_steps)
}

fn budgets(craft: Craft) -> List<Int> { craft.computers.map(computer => Int(computer.budget)) }

fn seats_for(pieces: [Piece], hosts: [Size]) -> List<Seat> {
  positions(pieces.size).map(at => Seat {
    task: pieces[at].task,
    role: if at > 0 and pieces[at - 1].task == pieces[at].task { :standby } else { :primary },
    computer: hosts[at],
  })
}

// Each task's primary, followed by its standbys. A standby whose function isn't wanted needs
// nothing. The tasks that are hardest to place come first, so that a hopeless search fails early.
pub fn pieces_for(craft: Craft, survivors: [Survivor], wants: [Want]) -> List<Piece> {
  var by_task = List<List<Piece>>()
  for at, task in craft.tasks {
    if not wants.has(:function(task.function)) { continue }
    hosts = hosts_for(task.devices, survivors)
    standby_count = wants.count(want => want is :standby(of, _) and of == at)
    by_task.push(
      [Piece { task: at, cost: task.cost, hosts }]
        + List.filled(standby_count, Piece { task: at, cost: task.standby_cost, hosts })
    )
  }

  by_task.sort_by(copies => (copies[0].hosts.size, -copies[0].cost))
  by_task.flat_map(copies => copies)
}

// The survivors that reach all of the devices.
pub fn hosts_for(devices: [Size], survivors: [Survivor]) -> List<Size> {
  survivors
    .filter(survivor => devices.all(device => survivor.devices.has(device)))
    .map(survivor => survivor.computer)
}

pub fn Seat.cost(self, craft: Craft) -> Load {
  match @role {
    :primary => craft.tasks[@task].cost
    :standby => craft.tasks[@task].standby_cost
  }
}

pub fn Want.label(self, craft: Craft) -> Text {
  match self {
    :function(function) => craft.functions[function].name
    :standby(task, number) => "standby {number} of {craft.tasks[task].name}"
  }
}

pub fn Want.is_essential_function(self, craft: Craft) -> Bool {
  self is :function(function) and craft.functions[function].is_essential
}

fn Want.function_in(self, craft: Craft) -> Size {
  match self {
    :function(function) => function
    :standby(task, _) => craft.tasks[task].function
  }
}
