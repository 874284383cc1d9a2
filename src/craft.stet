// The spacecraft as its engineers describe it. Once it's read, a computer, a device, a task or a
// function is known by its position in the Craft's list of them.
part proofs/craft

import json { Json }
import ./cadence { Cadence, Demand, frame_of, longest_frame }

// Processing time in one cycle, in whatever unit the engineers choose.
pub type Load = Int where 0 <= it <= 4_000_000_000
pub type Cycles = Int where 0 <= it <= 4_000_000_000
pub type SomeCycles = Int where 1 <= it <= 4_000_000_000
pub type Steps = Int where 0 <= it <= 4_000_000_000
pub type Name = Text where is_name(it), "must be letters, digits, '-', '_' or '.'"

fn is_name(text: Str) -> Bool {
  not text.is_empty() and text.bytes.all(b => b.is_letter() or b.is_digit() or b is '-' | '_' | '.')
}

pub data Computer { name: Text, budget: Load, devices: List<Size> }

pub data Task {
  name: Text,
  function: Size,
  cost: Load,
  devices: List<Size>,
  standbys: Size,
  standby_cost: Load,
  warmup: Cycles,     // how many runs it needs after losing its state, before it's of any use
  warmup_cost: Load,  // of each of those runs
  cadence: Cadence = Cadence {},
}

pub fn Task.warmup_cycles(self) -> Int { @warmup * @cadence.period }

pub fn Task.has_costly_warmup(self) -> Bool { @warmup > 0 and @warmup_cost > @cost }

// The room that its primary needs in each due cycle, which is more if a warm-up is allowed for.
pub fn Task.demand(self, allows_for_warmup: Bool) -> Demand {
  Demand {
    cost: if allows_for_warmup { max(@cost, @warmup_cost) } else { @cost },
    cadence: @cadence,
  }
}

// A group of tasks that are only useful together.
pub data Function { name: Text, is_essential: Bool }

pub data Timing {
  silence: SomeCycles = 3,  // how long a computer goes unheard before it's given up
  notice: SomeCycles = 3,   // how long before its first cycle a plan is announced
  expiry: SomeCycles? = none,
}

// For how many cycles a state can be used, from the one in which its task is next due.
pub fn Timing.state_lifetime(self) -> Int {
  if @expiry is some(cycles) { cycles } else { 10 * (@silence + @notice) }
}

pub data Craft {
  computers: List<Computer>,
  devices: List<Text>,
  functions: List<Function>,  // the most important first
  tasks: List<Task>,
  timing: Timing,
  search_steps: Steps,  // how long the planner may search to settle whether something fits
}

// No two tasks share a device.
pub spec fn Craft.has_one_task_per_device(self) -> Bool {
  every device in 0..@devices.size { users_of(device, @tasks) <= 1 }
}

pub spec fn users_of(device: Int, tasks: [Task]) -> Int {
  tasks.count(task => task.devices.any(each => each == device))
}

pub fn Craft.tasks_of(self, function: Size) -> List<Size> {
  positions(@tasks.size).filter(task => @tasks[task].function == function)
}

pub fn Craft.computer_named(self, name: Str) -> Size {
  position_of(@computers.map(computer => computer.name), name, "computer")
}

pub fn Craft.computer_names(self, computers: [Size]) -> Text {
  computers.map(computer => @computers[computer].name).join(", ")
}

// Returns 0, 1 and so on, up to but not including `size`.
pub fn positions(size: Size) -> List<Size> { List.filled_by(size, at => Size(at)) }

// What's wrong with one of the engineers' files.
pub data Mistake { message: Text }

pub fn position_of(names: [Text], name: Str, kind: Str) -> Size {
  names.find_where(each => each == name)
    else fail Mistake { message: "there's no {kind} named {name}" }
}

// These types have the shape of the file.
data CraftEntry is Json {
  computers: List<ComputerEntry>,
  functions: List<FunctionEntry>,
  shed_order: List<Name> = [],
  timing: Timing = Timing {},
  search_steps: Steps = 200_000,
}

data ComputerEntry { name: Name, budget: Load, devices: List<Name> = [] }
data FunctionEntry { name: Name, essential: Bool = false, tasks: List<TaskEntry> }

data TaskEntry {
  name: Name,
  cost: Load,
  devices: List<Name> = [],
  standbys: Size = 0,
  standby_cost: Load?,
  warmup: Cycles = 0,
  warmup_cost: Load??,  // some(none) is a null
  period: SomeCycles = 1,
  phase: Cycles = 0,
}

pub fn read(source: [u8]) -> Craft {
  claim if succeeds { result.has_one_task_per_device() }

  entry = json.decode_strict<CraftEntry>(source) catch e { fail Mistake { message: "{e}" } }
  check_entry(entry)

  var devices = List<Text>()
  for computer in entry.computers {
    for device in computer.devices { devices.push_unique(device) }
  }

  computers = entry.computers.map(computer => Computer {
    name: computer.name,
    budget: computer.budget,
    devices: Set.of(computer.devices).map(device => position_of(devices, device, "device")),
  })

  var functions = List<Function>(), tasks = List<Task>()
  ranked = by_importance(entry)
  for at, function in ranked {
    invariant every device, name in devices { users_of(device, tasks) <= uses(name, ranked[..at]) }

    functions.push(Function { name: function.name, is_essential: function.essential })
    for number, task in function.tasks {
      invariant every device, name in devices {
        users_of(device, tasks)
          <= uses(name, ranked[..at]) + uses_by(name, function.tasks[..number])
      }

      tasks.push(Task {
        name: task.name,
        function: at,
        cost: task.cost,
        devices: task.devices.map(device => position_of(devices, device, "connected device")),
        standbys: task.standbys,
        standby_cost: task.standby_cost else task.cost,
        warmup: task.warmup,
        warmup_cost: if task.warmup_cost is some(some(given)) { given } else { task.cost },
        cadence: Cadence { period: task.period, phase: task.phase },
      })
    }
  }

  Craft {
    computers,
    devices,
    functions,
    tasks,
    timing: entry.timing,
    search_steps: entry.search_steps,
  }
}

fn check_entry(entry: CraftEntry) {
  claim if succeeds {
    every device: Text { uses(device, entry.functions) <= 1 }
  }

  claim if succeeds { are_distinct(entry.shed_order) }

  if entry.computers.is_empty() { fail Mistake { message: "there are no computers" } }
  tasks = entry.functions.flat_map(function => function.tasks)
  check_distinct(entry.computers.map(computer => computer.name), "names two computers")
  check_distinct(entry.functions.map(function => function.name), "names two functions")
  check_distinct(tasks.map(task => task.name), "names two tasks")
  check_distinct(tasks.flat_map(task => task.devices), "is used twice, but a device has one task")
  prove every device: Text { uses(device, entry.functions) <= 1 } by {
    uses_are_listed(device, entry.functions)
  }

  check_distinct(entry.shed_order, "is in shed_order twice")

  if entry.functions.first_where(function => function.tasks.is_empty()) is some(function) {
    fail Mistake { message: "{function.name} has no tasks" }
  }

  if tasks.first_where(task => task.standbys >= entry.computers.size) is some(task) {
    fail Mistake { message: "{task.name} has more copies than there are computers" }
  }

  if tasks.first_where(task => task.warmup_cost is some(none)) is some(task) {
    fail Mistake { message: "the warmup_cost of {task.name} has to be a number" }
  }

  check_periods(tasks)
}

fn check_periods(tasks: [TaskEntry]) {
  if tasks.first_where(task => task.phase >= task.period) is some(task) {
    fail Mistake {
      message: "the phase of {task.name} has to be less than its period, {task.period}",
    }
  }

  if frame_of(tasks.map(task => task.period)) is none {
    fail Mistake {
      message: "the frame, the least common multiple of the periods, is over {longest_frame} cycles",
    }
  }
}

fn check_distinct(names: [Name], complaint: Str) {
  claim succeeds == are_distinct(names)

  var seen = Set<Text>()
  for at, name in names {
    invariant every other: Text { seen.has(other) == names[..at].any(each => each == other) }

    if seen.has(name) { fail Mistake { message: "{name} {complaint}" } }
    seen.add(name)
  }
}

// The essential functions as they're listed, and then the others, ending with the first to be shed.
fn by_importance(entry: CraftEntry) -> List<FunctionEntry> {
  proved require are_distinct(entry.shed_order)
  claim if succeeds {
    every device: Text { uses(device, result) <= uses(device, entry.functions) }
  }

  var ranked = entry.functions.filter(function => function.essential)
  last_first = entry.shed_order.reversed()
  for at, name in last_first {
    invariant every device: Text {
      uses(device, ranked)
        <= entry.functions.sum(each => uses_if_ranked(device, last_first[..at], each))
    }

    function = entry.functions.first_where(each => each.name == name and not each.essential)
      else fail Mistake { message: "{name} is in shed_order, but isn't an optional function" }
    prove not last_first[..at].has(name)
    prove last_first[..at + 1] == last_first[..at] + [name]
    prove every device: Text {
      entry.functions.sum(each => uses_if_ranked(device, last_first[..at], each))
          + uses_by(device, function.tasks)
        <= entry.functions.sum(each => uses_if_ranked(device, last_first[..at + 1], each))
    } by {
      one_more_is_ranked(device, last_first[..at], entry.functions, function)
    }

    ranked.push(function)
  }

  for function in entry.functions {
    if not function.essential and not entry.shed_order.has(function.name) {
      fail Mistake { message: "{function.name} is optional, so it has to be in shed_order" }
    }
  }

  ranked
}
