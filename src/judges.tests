// Slow, plain ways of judging a flight from outside, which several files' tests use. They go by the
// faults and the snapshots, and not by what any computer believes.
import ./craft { Craft, positions }
import ./planner { Seat }
import ./scenario { Trouble }
import ./simulation { Snapshot }

// For each working computer, itself and those that it's in touch with both ways.
pub fn groups(sample: Craft, troubles: [Trouble]) -> List<List<Size>> {
  working = positions(sample.computers.size).filter(me => not troubles.has(:down(me)))
  working.map(
    me => working.filter(
      other => other == me
        or not troubles.any(each => each.blocks(me, other) or each.blocks(other, me))
    )
  )
}

// The groups of two or more in which nobody is in touch both ways with a computer outside it.
pub fn separate_groups(sample: Craft, troubles: [Trouble]) -> List<List<Size>> {
  all = groups(sample, troubles)
  Set.of(all).keys().filter(group => {
    overlapping = all.filter(other => other.any(me => group.has(me)))
    group.size > 1 and overlapping.all(other => other.all(me => group.has(me)))
  })
}

// The tasks of each essential function that the group would keep if it were all that was left.
pub fn essential_tasks_kept(sample: Craft, troubles: [Trouble], group: [Size]) -> List<Size> {
  survivors = group.map(me => planner.Survivor {
    computer: me,
    devices: sample.computers[me].devices.filter(target => not troubles.has(:cut(me, target))),
  })

  kept = planner.arrange(sample, survivors).kept
  positions(sample.functions.size)
    .filter(function => sample.functions[function].is_essential and kept.has(:function(function)))
    .flat_map(function => sample.tasks_of(function))
}

// The tasks of each essential function that would be kept, if it were the last, by a working
// computer that's in touch both ways with no other.
pub fn tasks_of_lone_computers(sample: Craft, troubles: [Trouble]) -> List<Size> {
  working = positions(sample.computers.size).filter(me => not troubles.has(:down(me)))
  lone = working.filter(
    me => working.all(
      other => other == me or troubles.any(each => each.blocks(me, other) or each.blocks(other, me))
    )
  )
  lone.flat_map(me => essential_tasks_kept(sample, troubles, [me]))
}

// The last snapshot, with each computer's jobs from all of them.
pub fn merged(snapshots: [Snapshot]) -> Snapshot {
  var whole = copy snapshots[snapshots.size - 1]
  for me, edit maybe_outcome in whole.outcomes {
    if edit maybe_outcome is some(outcome) {
      outcome.jobs = snapshots.flat_map(snapshot => snapshot.outcomes[me]?.jobs else [])
    }
  }

  whole
}

pub fn is_started(snapshot: Snapshot, task: Size) -> Bool {
  snapshot.outcomes.any(
    outcome => outcome is some(up)
      and up.jobs.any(job => job.seat.task == task and job.activity is :warming_up | :working(_))
  )
}

// For each cycle, the copies that the computers hold, and whether each is working.
pub fn work_done(snapshots: [Snapshot]) -> List<List<(Seat, Bool)>> {
  snapshots.map(snapshot => {
    jobs = snapshot.outcomes.filter_map(outcome => outcome).flat_map(outcome => outcome.jobs)
    jobs.map(job => (job.seat, job.activity is :working(_)))
  })
}

// The essential tasks that the computer runs, less those of functions that it can know to be served
// under other plans.
pub fn essential_duties(sample: Craft, snapshot: Snapshot, me: Size) -> List<Size> {
  served_by_others = upstream_of(snapshot, me)
    .filter(other => snapshot.outcomes[other]?.plan?.id != snapshot.outcomes[me]?.plan?.id)
    .flat_map(other => snapshot.outcomes[other]?.jobs else [])
    .filter(job => job.activity is :working(_))
    .map(job => job.seat.task)
  primaries = (snapshot.outcomes[me]?.jobs else []).filter(job => job.seat.role == :primary)
  primaries.map(job => job.seat.task).filter(task => {
    function = sample.tasks[task].function
    sample.functions[function].is_essential
      and not sample.tasks_of(function).all(each => served_by_others.has(each))
  })
}

// The other working computers from which some chain of messages reaches this one.
fn upstream_of(snapshot: Snapshot, me: Size) -> List<Size> {
  var found: List<Size> = [me], next = 0
  while next < found.size {
    for other, outcome in snapshot.outcomes {
      if outcome is not none
          and not snapshot.troubles.any(each => each.blocks(other, found[next])) {
        found.push_unique(other)
      }
    }

    next += 1
  }

  found[1..]
}

// Every period in these tests divides 12.
pub fn could_run(sample: Craft, snapshot: Snapshot, me: Size, tasks: [Size]) -> Bool {
  computer = sample.computers[me]
  snapshot.outcomes[me] is not none
    and positions(12).all(cycle => load_in(cycle, sample, Set.of(tasks).keys()) <= computer.budget)
    and tasks
      .flat_map(task => sample.tasks[task].devices)
      .all(target => computer.devices.has(target) and not snapshot.troubles.has(:cut(me, target)))
}

fn load_in(cycle: Size, sample: Craft, tasks: [Size]) -> Int {
  tasks.sum(at => {
    task = sample.tasks[at]
    if cycle % task.cadence.period == task.cadence.phase { Int(task.cost) } else { 0 }
  })
}

// The task costs the most that any of its runs does.
pub fn at_its_costliest(take sample: Craft, at: Size) -> Craft {
  edit task = sample.tasks[at]
  if task.warmup > 0 { task.cost = max(task.cost, task.warmup_cost) }
  sample
}
