// Why a device that the file gives to one task has one task in the Craft.
part of craft

spec fn are_distinct(names: [Name]) -> Bool {
  every one in 0..names.size {
    every other in 0..one { names[one] != names[other] }
  }
}

spec fn uses_by(device: Str, tasks: [TaskEntry]) -> Int {
  claim result >= 0

  tasks.count(task => task.devices.any(each => each == device))
}

spec fn uses(device: Str, functions: [FunctionEntry]) -> Int {
  functions.sum(function => uses_by(device, function.tasks))
}

spec fn uses_if_ranked(device: Str, ranked: [Name], function: FunctionEntry) -> Int {
  if function.essential or ranked.has(function.name) { uses_by(device, function.tasks) } else { 0 }
}

proof fn uses_are_listed(device: Str, functions: [FunctionEntry]) {
  require are_distinct(
    functions.flat_map(function => function.tasks).flat_map(task => task.devices)
  )
  claim uses(device, functions) <= 1

  tasks = functions.flat_map(function => function.tasks)
  uses_add_up(device, functions)
  each_use_is_listed(device, tasks)
  is_listed_once(device, tasks.flat_map(task => task.devices))
}

proof fn uses_add_up(device: Str, functions: [FunctionEntry]) {
  claim uses(device, functions) == uses_by(device, functions.flat_map(function => function.tasks))

  if functions.size > 0 {
    uses_add_up(device, functions[1..])
    rest = functions[1..].flat_map(function => function.tasks)
    prove functions.flat_map(function => function.tasks) == functions[0].tasks + rest
    count_join(functions[0].tasks, rest, task => task.devices.any(each => each == device))
  }
}

proof fn each_use_is_listed(device: Str, tasks: [TaskEntry]) {
  claim uses_by(device, tasks) <= tasks.flat_map(task => task.devices).count(each => each == device)

  if tasks.size > 0 {
    each_use_is_listed(device, tasks[1..])
    count_join(tasks[0].devices, tasks[1..].flat_map(task => task.devices), each => each == device)
    prove tasks.flat_map(task => task.devices)
      == tasks[0].devices + tasks[1..].flat_map(task => task.devices)
  }
}

proof fn is_listed_once(name: Str, names: [Name]) {
  require are_distinct(names)
  claim names.count(each => each == name) <= 1

  if names.size > 0 { is_listed_once(name, names[1..]) }
}

proof fn one_more_is_ranked(
  device: Str,
  ranked: [Name],
  functions: [FunctionEntry],
  next: FunctionEntry,
) {
  require functions.has(next), not next.essential, not ranked.has(next.name)
  claim functions.sum(each => uses_if_ranked(device, ranked, each)) + uses_by(device, next.tasks)
    <= functions.sum(each => uses_if_ranked(device, ranked + [next.name], each))
}
