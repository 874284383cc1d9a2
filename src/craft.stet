// The spacecraft as its engineers describe it. Once it's read, a computer, a device, a task or a
// function is known by its position in the Craft's list of them.
import json { Json }

// Processing time in one cycle, in whatever unit the engineers choose.
pub type Load = Int where 0 <= it <= 4_000_000_000
pub type Cycles = Int where 0 <= it <= 4_000_000_000
pub type SomeCycles = Int where 1 <= it <= 4_000_000_000
pub type Steps = Int where 0 <= it <= 4_000_000_000
pub type Name = Text where is_name(it), "must be letters, digits, '-', '_' or '.'"

fn is_name(text: Str) -> Bool {
  not text.is_empty() and text.bytes.all(b => b.is_letter() or b.is_digit() or b is '-' | '_' | '.')
}

pub data Computer { name: Text, budget: Load, devices: List<Size> }

pub data Task {
  name: Text,
  function: Size,
  cost: Load,
  devices: List<Size>,
  standbys: Size,
  standby_cost: Load,
  warmup: Cycles,  // how many runs it needs after losing its state, before it's of any use
}

// A group of tasks that are only useful together.
pub data Function { name: Text, is_essential: Bool }

pub data Timing {
  silence: SomeCycles = 3,  // how long a computer goes unheard before it's given up
  notice: SomeCycles = 3,   // how long before its first cycle a plan is announced
}

pub data Craft {
  computers: List<Computer>,
  devices: List<Text>,
  functions: List<Function>,  // the most important first
  tasks: List<Task>,
  timing: Timing,
  search_steps: Steps,  // how long the planner may search to settle whether something fits
}

pub fn Craft.tasks_of(self, function: Size) -> List<Size> {
  positions(@tasks.size).filter(task => @tasks[task].function == function)
}

pub fn Craft.computer_named(self, name: Str) -> Size {
  position_of(@computers.map(computer => computer.name), name, "computer")
}

pub fn Craft.computer_names(self, computers: [Size]) -> Text {
  computers.map(computer => @computers[computer].name).join(", ")
}

// Returns 0, 1 and so on, up to but not including `size`.
pub fn positions(size: Size) -> List<Size> { List.filled_by(size, at => Size(at)) }

// What's wrong with one of the engineers' files.
pub data Mistake { message: Text }

pub fn position_of(names: [Text], name: Str, kind: Str) -> Size {
  names.find_where(each => each == name)
    else fail Mistake { message: "there's no {kind} named {name}" }
}

// These types have the shape of the file.
data CraftEntry is Json {
  computers: List<ComputerEntry>,
  functions: List<FunctionEntry>,
  shed_order: List<Name> = [],
  timing: Timing = Timing {},
  search_steps: Steps = 200_000,
}

data ComputerEntry { name: Name, budget: Load, devices: List<Name> = [] }
data FunctionEntry { name: Name, essential: Bool = false, tasks: List<TaskEntry> }

data TaskEntry {
  name: Name,
  cost: Load,
  devices: List<Name> = [],
  standbys: Size = 0,
  standby_cost: Load?,
  warmup: Cycles = 0,
}

pub fn read(source: [u8]) -> Craft {
  entry = json.decode_strict<CraftEntry>(source) catch e { fail Mistake { message: "{e}" } }
  check_entry(entry)

  var devices = List<Text>()
  for computer in entry.computers {
    for device in computer.devices { devices.push_unique(device) }
  }

  computers = entry.computers.map(computer => Computer {
    name: computer.name,
    budget: computer.budget,
    devices: computer.devices.map(device => position_of(devices, device, "device")),
  })

  var functions = List<Function>(), tasks = List<Task>()
  for at, function in by_importance(entry) {
    functions.push(Function { name: function.name, is_essential: function.essential })
    for task in function.tasks {
      tasks.push(Task {
        name: task.name,
        function: at,
        cost: task.cost,
        devices: task.devices.map(device => position_of(devices, device, "connected device")),
        standbys: task.standbys,
        standby_cost: task.standby_cost else task.cost,
        warmup: task.warmup,
      })
    }
  }

  Craft {
    computers,
    devices,
    functions,
    tasks,
    timing: entry.timing,
    search_steps: entry.search_steps,
  }
}

fn check_entry(entry: CraftEntry) {
  if entry.computers.is_empty() { fail Mistake { message: "there are no computers" } }
  tasks = entry.functions.flat_map(function => function.tasks)
  check_distinct(entry.computers.map(computer => computer.name), "names two computers")
  check_distinct(entry.functions.map(function => function.name), "names two functions")
  check_distinct(tasks.map(task => task.name), "names two tasks")
  check_distinct(tasks.flat_map(task => task.devices), "is used twice, but a device has one task")
  check_distinct(entry.shed_order, "is in shed_order twice")

  if entry.functions.first_where(function => function.tasks.is_empty()) is some(function) {
    fail Mistake { message: "{function.name} has no tasks" }
  }

  if tasks.first_where(task => task.standbys >= entry.computers.size) is some(task) {
    fail Mistake { message: "{task.name} has more copies than there are computers" }
  }
}

fn check_distinct(names: [Name], complaint: Str) {
  var seen = Set<Text>()
  for name in names {
    if seen.has(name) { fail Mistake { message: "{name} {complaint}" } }
    seen.add(name)
  }
}

// The essential functions as they're listed, and then the others, ending with the first to be shed.
fn by_importance(entry: CraftEntry) -> List<FunctionEntry> {
  var ranked = entry.functions.filter(function => function.essential)
  for name in entry.shed_order.reversed() {
    function = entry.functions.first_where(each => each.name == name and not each.essential)
      else fail Mistake { message: "{name} is in shed_order, but isn't an optional function" }
    ranked.push(function)
  }

  for function in entry.functions {
    if not function.essential and not entry.shed_order.has(function.name) {
      fail Mistake { message: "{function.name} is optional, so it has to be in shed_order" }
    }
  }

  ranked
}
