// What the planner's claims mean. None of this runs, and it calls none of the planner's code.
part of planner

// All that the planner promises of an arrangement.
pub spec fn Arrangement.keeps_promises(
  self,
  craft: Craft,
  survivors: [Survivor],
  elsewhere: [Size],
) -> Bool {
  @terms.survivors == survivors
    and @is_sound(craft)
    and @takes_warmups_in_turn(craft)
    and leaves_only(elsewhere, @shed)
}

// It's right for its terms.
pub spec fn Arrangement.is_sound(self, craft: Craft) -> Bool {
  opaque

  carries_out(craft, @terms, @kept, @seats)
    and sheds_in_order(craft, @terms, @kept, @shed)
    and puts_essentials_first(craft, @terms, @kept, @shed)
    and accounts_for_all(craft, @kept, @shed)
    and every want in @kept { is_asked_for(craft, want) }
}

// A function that's shed for lack of room was asked to fit no more than one of its warm-ups,
// besides any whose stall is chronic.
pub spec fn Arrangement.takes_warmups_in_turn(self, craft: Craft) -> Bool {
  every each in @shed {
    if each.cause == :no_room and each.want is :function(function) {
      @terms.warming.count(
        task => craft.tasks.get(task)?.function == function
          and not @terms.survivors.any(survivor => survivor.chronic.has(task))
      ) <= 1
    }
  }
}

// The computer is working, and is connected to all of the devices.
pub spec fn reaches(survivors: [Survivor], computer: Size, devices: [Size]) -> Bool {
  any survivor in survivors {
    survivor.computer == computer and every device in devices { survivor.devices.has(device) }
  }
}

// The copy reaches its task's devices, and a primary is where any tie says.
pub spec fn may_sit(
  craft: Craft,
  terms: Terms,
  task: Int,
  is_standby: Bool,
  computer: Size,
) -> Bool {
  0 <= task < craft.tasks.size
    and reaches(terms.survivors, computer, craft.tasks[task].devices)
    and (is_standby or terms.ties.all(tie => tie.task != task or tie.computer == computer))
}

pub spec fn is_due(craft: Craft, task: Int, cycle: Int) -> Bool {
  0 <= task < craft.tasks.size and craft.tasks[task].cadence.falls_on(cycle)
}

// A primary counts for its cost, or for that of a costlier warm-up that the plan allows for.
pub spec fn planned_cost(craft: Craft, warming: [Size], at: Int) -> Int {
  task = craft.tasks.get(at) else return 0
  if warming.any(each => each == at) { max(task.cost, task.warmup_cost) } else { task.cost }
}

pub spec fn cost_on(computer: Int, cycle: Int, craft: Craft, warming: [Size], seat: Seat) -> Int {
  task = craft.tasks.get(seat.task) else return 0
  if seat.computer != computer or not task.cadence.falls_on(cycle) {
    0
  } else if seat.role == :primary {
    planned_cost(craft, warming, seat.task)
  } else {
    task.standby_cost
  }
}

// Every copy is where it may be, and no computer is over its budget in any cycle.
pub spec fn is_safe(craft: Craft, terms: Terms, seats: [Seat]) -> Bool {
  (every seat in seats {
    seat.task < craft.tasks.size
      and seat.computer < craft.computers.size
      and may_sit(craft, terms, seat.task, seat.role == :standby, seat.computer)
  })
    and every at, computer in craft.computers {
      every cycle: Int {
        seats.sum(seat => cost_on(at, cycle, craft, terms.warming, seat)) <= computer.budget
      }
    }
}

// No computer has two copies of a task.
pub spec fn are_apart(seats: [Seat]) -> Bool {
  every one in 0..seats.size {
    every other in 0..one {
      seats[one].task != seats[other].task or seats[one].computer != seats[other].computer
    }
  }
}

// Each task of a kept function has one primary, and no other task has any copy.
pub spec fn runs_just(craft: Craft, kept: [Want], seats: [Seat]) -> Bool {
  (every seat in seats { is_wanted(craft, kept, seat.task) })
    and every task in 0..craft.tasks.size {
      if is_wanted(craft, kept, task) {
        seats.count(seat => seat.task == task and seat.role == :primary) == 1
      }
    }
}

pub spec fn is_wanted(craft: Craft, wants: [Want], task: Int) -> Bool {
  0 <= task < craft.tasks.size and wants.has(:function(craft.tasks[task].function))
}

// Each task of a kept function has as many standbys as were kept for it.
pub spec fn has_standbys(craft: Craft, kept: [Want], seats: [Seat]) -> Bool {
  every task in 0..craft.tasks.size {
    if is_wanted(craft, kept, task) {
      seats.count(seat => seat.task == task and seat.role == :standby) == standbys_in(kept, task)
    }
  }
}

pub spec fn standbys_in(wants: [Want], task: Int) -> Int {
  wants.count(want => want is :standby(of, _) and of == task)
}

// The seats run just what's wanted, and keep to every rule.
pub spec fn carries_out(craft: Craft, terms: Terms, wants: [Want], seats: [Seat]) -> Bool {
  is_safe(craft, terms, seats)
    and are_apart(seats)
    and runs_just(craft, wants, seats)
    and has_standbys(craft, wants, seats)
}

// Nothing goes missing without a cause. A standby goes with its function, and isn't listed as shed.
pub spec fn accounts_for_all(craft: Craft, kept: [Want], shed: [Shed]) -> Bool {
  every want: Want {
    if is_asked_for(craft, want) { is_accounted_for(craft, kept, shed, want) }
  }
}

pub spec fn is_accounted_for(craft: Craft, kept: [Want], shed: [Shed], want: Want) -> Bool {
  kept.has(want)
    or shed.any(each => each.want == want)
    or (want is :standby(task, _) and not is_wanted(craft, kept, task))
}

pub spec fn is_asked_for(craft: Craft, want: Want) -> Bool {
  match want {
    :function(function) => function < craft.functions.size
    :standby(task, number) => task < craft.tasks.size
      and 1 <= number <= craft.tasks[task].standbys
      and number < craft.computers.size
  }
}

// The declared order. Essential functions come first, then their standbys, then optional functions,
// and then theirs. Every task gets its first standby before any of its tier gets a second.
pub spec fn outranks(craft: Craft, one: Want, other: Want) -> Bool {
  if tier(craft, one) != tier(craft, other) { return tier(craft, one) < tier(craft, other) }
  match one {
    :function(function) => other is :function(later) and function < later
    :standby(task, number) => other is :standby(other_task, other_number)
      and (number < other_number or (number == other_number and task < other_task))
  }
}

pub spec fn tier(craft: Craft, want: Want) -> Int {
  (if is_optional(craft, want) { 2 } else { 0 }) + if want is :standby(_, _) { 1 } else { 0 }
}

// Nothing that's shed is also kept, and its cause is true. Work that ranks lower is never a cause.
pub spec fn sheds_in_order(craft: Craft, terms: Terms, kept: [Want], shed: [Shed]) -> Bool {
  every each in shed {
    not kept.has(each.want) and match each.cause {
      :no_room => cannot_fit(craft, terms, above(craft, kept, each.want) + [each.want])
      :undecided | :left_to_others => true
      :held_back => is_optional(craft, each.want) and doubts_an_essential(craft, shed)
    }
  }
}

pub spec fn above(craft: Craft, kept: [Want], want: Want) -> [Want] {
  kept.filter(each => outranks(craft, each, want))
}

pub spec fn cannot_fit(craft: Craft, terms: Terms, wants: [Want]) -> Bool {
  every seats: List<Seat> { not carries_out(craft, terms, wants, seats) }
}

pub spec fn doubts_an_essential(craft: Craft, shed: [Shed]) -> Bool {
  any each in shed { each.cause == :undecided and tier(craft, each.want) == 0 }
}

// Nothing is left to others but functions that the planner was told they run.
pub spec fn leaves_only(elsewhere: [Size], shed: [Shed]) -> Bool {
  every each in shed {
    if each.cause == :left_to_others {
      each.want is :function(function) and elsewhere.has(function)
    }
  }
}

pub spec fn is_left_to_others(shed: [Shed], want: Want) -> Bool {
  shed.has(Shed { want, cause: :left_to_others })
}

// Optional work runs only if each essential function that's shed is left to others, or couldn't
// have run anyway.
pub spec fn puts_essentials_first(craft: Craft, terms: Terms, kept: [Want], shed: [Shed]) -> Bool {
  if kept.any(want => is_optional(craft, want)) {
    every at, function in craft.functions {
      if function.is_essential and not kept.has(:function(at)) {
        is_left_to_others(shed, :function(at)) or cannot_run(craft, terms, kept, at)
      }
    }
  }
}

pub spec fn is_optional(craft: Craft, want: Want) -> Bool {
  function = match want {
    :function(function) => some(function)
    :standby(task, _) => craft.tasks.get(task)?.function
  }

  not (function is some(at) and at < craft.functions.size and craft.functions[at].is_essential)
}

// However the tasks are placed, one that's needed is where it may not be, or the ones that are
// needed overload a computer in some cycle. Task n goes on `placement[n]`.
pub spec fn cannot_run(craft: Craft, terms: Terms, kept: [Want], function: Size) -> Bool {
  every placement: List<Size> { not would_do(craft, terms, kept, function, placement) }
}

pub spec fn would_do(
  craft: Craft,
  terms: Terms,
  kept: [Want],
  function: Size,
  placement: [Size],
) -> Bool {
  placement.size == craft.tasks.size
    and (every at, task in craft.tasks {
      if is_needed(craft, kept, function, task.function) {
        placement[at] < craft.computers.size and may_sit(craft, terms, at, false, placement[at])
      }
    })
    and every at, computer in craft.computers {
      every cycle: Int {
        range_list(0, craft.tasks.size)
            .sum(task => needed_on(at, cycle, craft, terms, kept, function, placement, task))
          <= computer.budget
      }
    }
}

pub spec fn needed_on(
  computer: Int,
  cycle: Int,
  craft: Craft,
  terms: Terms,
  kept: [Want],
  function: Size,
  placement: [Size],
  task: Int,
) -> Int {
  if is_due(craft, task, cycle)
      and task < placement.size
      and placement[task] == computer
      and is_needed(craft, kept, function, craft.tasks[task].function) {
    planned_cost(craft, terms.warming, task)
  } else {
    0
  }
}

// A function only has to share with the essential ones that are listed before it, and kept.
pub spec fn is_needed(craft: Craft, kept: [Want], function: Size, other: Size) -> Bool {
  other == function
    or (other < function
      and not is_optional(craft, :function(other))
      and kept.has(:function(other)))
}
