import ./flights {
  announcements, fault, flight, obstacles, plans_announced, random_costly_spacecraft, random_faults,
  random_faults_and_reset, random_lasting_faults, random_slow_starter, random_spacecraft,
  random_split,
}
import ./judges { at_its_costliest, could_run, essential_duties, merged, work_done }
import ./samples { camera, trio, wheel, with_random_periods, with_random_warmup_costs }
import ./scenario { Fault, Percent }

test "a task with two devices runs where it reaches both, and drives both" {
  var sample = trio()
  sample.tasks[0].devices = [wheel, camera]
  sample.tasks[1].devices = []
  snapshots = flight(sample, Scenario { cycles: 30, faults: [fault(:cut(1, camera), 5)] })
  expect [4, 5, 29].map(
    cycle => snapshots[cycle].devices.map(traffic => traffic.obeyed?.computer else 9)
  ) == [[1, 1], [9, 9], [2, 2]]
}

// How many frames are missed in each cycle. After the first, the trio's computers are due six.
fn missed(loss_percent: Percent, seed: Int) -> List<Int> {
  flight(trio(), Scenario { cycles: 1001, loss_percent, seed })
    .map(snapshot => snapshot.frames_missed)
}

test "the bus loses its share of messages, and the seed says which" {
  percent = Percent(each(5, 30, 80))
  expect (missed(percent, 1).sum() - 60 * percent).abs() <= 120
  expect missed(percent, 1) == missed(percent, 1) and missed(percent, 1) != missed(percent, 2)
}

test "on a dead bus every computer runs the essential task, and the device obeys one" {
  last = flight(trio(), Scenario { cycles: 30, loss_percent: 100 })[29].devices[wheel]
  expect last.sent.size == 3 and last.obeyed?.computer == 0
}

// A run is told from a warm-up run by the state that it left, and not by what the job calls it.
fn model_cost(sample: Craft, cycle: Int, outcome: Outcome, job: Job) -> Int {
  task = sample.tasks[job.seat.task]
  if outcome.frame.states[job.seat.task] is some(state) and state.updated == cycle {
    return if state.runs <= task.warmup { task.warmup_cost } else { task.cost }
  }

  if job.activity == :crowded_out { return 0 }
  if job.seat.role == :standby { task.standby_cost } else { task.cost }
}

fn expect_safe(sample: Craft, snapshot: Snapshot) {
  for me, computer in sample.computers {
    outcome = snapshot.outcomes[me] else continue
    expect outcome.plan is none or (outcome.plan is some(plan) and plan.id.start <= snapshot.cycle)
    var load = 0
    for job in outcome.jobs {
      task = sample.tasks[job.seat.task]
      expect snapshot.cycle % task.cadence.period == task.cadence.phase
      load += model_cost(sample, snapshot.cycle, outcome, job)
      expect task.devices.all(
        each => computer.devices.has(each) and not snapshot.troubles.has(:cut(me, each))
      )
    }

    expect load <= computer.budget and load == workload.load(sample, outcome.jobs)
  }

  for traffic in snapshot.devices {
    expect traffic.sent.count(command => command == traffic.obeyed) == min(traffic.sent.size, 1)
  }

  for task in sample.tasks {
    if snapshot.cycle % task.cadence.period == task.cadence.phase { continue }
    expect task.devices.all(target => snapshot.devices[target].sent.is_empty())
  }
}

test "no budget, connection or device is misused, whatever goes wrong" {
  set_time_limit(120s)
  has_periods = each(false, true)
  for seed in 0..300 {
    var rng = random.new(seed), sample = random_spacecraft(edit rng)
    if has_periods { sample = with_random_periods(sample, edit rng) }
    faults = random_faults(edit rng, sample)
    scenario = Scenario { cycles: 60, faults, loss_percent: Percent(rng.below(70)), seed }
    for snapshot in flight(sample, scenario) { expect_safe(sample, snapshot) }
  }
}

test "faults have the same effect however long after launch they begin" {
  set_time_limit(120s)
  delay = 20
  for seed in 0..1000 {
    var rng = random.new(seed)
    sample = random_spacecraft(edit rng)

    // No message is due in cycle 0, so none can be missed then.
    early = random_faults(edit rng, sample).map(each => {
      first = if each.trouble is :miss(_, _) { 1 } else { 0 }
      Fault { ..each, at: craft.Cycles(first + rng.below(8)) }
    })

    late = early.map(each => Fault { ..each, at: craft.Cycles(each.at + delay) })
    is_same = work_done(flight(sample, Scenario { cycles: 40, faults: early }))
      == work_done(flight(sample, Scenario { cycles: 60, faults: late })[delay..])
    expect (seed, is_same) == (seed, true)
  }
}

// The computers that could run all of the function beside their essential tasks, and warm up each
// of its tasks in turn.
fn able_to_start(sample: Craft, frame: Snapshot, function: Size) -> List<Size> {
  positions(sample.computers.size).filter(me => {
    tasks = essential_duties(sample, frame, me) + sample.tasks_of(function)
    sample.tasks_of(function)
      .all(task => could_run(at_its_costliest(sample, task), frame, me, tasks))
  })
}

// In these flights, plans would never stop if the room for a warm-up were always taken back.
const restalling_seeds: List<Size> = [6515, 6932, 30310]

// In these, a task stalls on a computer that was left out, and no plan answers that.
const stranded_seeds: List<Size> = [3526, 7271]

// The tasks that are working under a plan that still keeps room to warm them up. A computer that
// was left out just carries on with its last plan.
fn needless_room(snapshot: Snapshot) -> List<Size> {
  snapshot.outcomes
    .filter_map(outcome => outcome)
    .filter(outcome => not outcome.is_left_out)
    .flat_map(outcome => {
      working = outcome.jobs.filter(job => job.activity is :working(_)).map(job => job.seat.task)
      working.filter(
        task => outcome.plan is some(plan) and plan.arrangement.terms.warming.has(task)
      )
    })
}

test "with costly warm-ups too, plans stop, and whatever a computer has room for is served" {
  set_time_limit(120s)
  var stalled = 0, lost = 0
  for seed in positions(1000) + restalling_seeds + stranded_seeds {
    var rng = random.new(seed)
    sample = random_costly_spacecraft(edit rng)
    faults = match seed % 3 {
      0 => random_faults(edit rng, sample)
      1 => random_split(edit rng, sample)
      else => random_lasting_faults(edit rng, sample)
    }

    snapshots = flight(sample, Scenario { cycles: 300, faults })
    announced = plans_announced(snapshots).map(((_, plan)) => plan)
    expect (seed, announced.all(plan => plan.id.start < 240)) == (seed, true)
    if announced.any(plan => plan.survivors().any(each => not each.stalled.is_empty())) {
      stalled += 1
    }

    frame = merged(snapshots[288..])
    expect (seed, needless_room(frame)) == (seed, [])
    if frame.outcomes.all(outcome => outcome is none) { continue }
    for at, function in sample.functions {
      found = obstacles(sample, snapshots[288..], at)[11] else continue
      expect (seed, found) == (seed, :shed)
      if not function.is_essential { continue }
      expect (seed, able_to_start(sample, frame, at)) == (seed, [])
      lost += 1
    }
  }

  expect stalled > 100 and lost > 200
}

test "whatever warm-ups cost, each run is charged once, and no budget is exceeded" {
  set_time_limit(120s)
  for seed in 0..600 {
    var rng = random.new(seed)
    sample = random_costly_spacecraft(edit rng)
    faults = random_faults(edit rng, sample)
    scenario = Scenario { cycles: 60, faults, loss_percent: Percent(rng.below(70)), seed }
    for snapshot in flight(sample, scenario) { expect_safe(sample, snapshot) }
  }
}

test "the cost of warm-ups changes nothing in a flight, until it would break a budget" {
  set_time_limit(120s)
  var clashes = 0
  for seed in 0..600 {
    var rng = random.new(seed)
    sample = random_costly_spacecraft(edit rng)
    var plain = copy sample
    for edit task in plain.tasks { task.warmup_cost = task.cost }
    scenario = Scenario { cycles: 60, faults: random_faults(edit rng, sample) }
    usual = flight(plain, scenario)
    clash = usual.find_where(snapshot => positions(sample.computers.size).any(me => {
      workload.load(sample, snapshot.outcomes[me]?.jobs else []) > sample.computers[me].budget
    }))

    end = clash else usual.size
    expect (seed, work_done(flight(sample, scenario)[..end]) == work_done(usual[..end]))
      == (seed, true)
    if clash is not none { clashes += 1 }
  }

  expect 50 < clashes < 500
}

test "once the faults stop, no room is kept for a task that's warm, and nothing is crowded out" {
  set_time_limit(120s)
  for seed in 0..600 {
    var rng = random.new(seed), sample = random_spacecraft(edit rng)
    sample = with_random_warmup_costs(sample, edit rng)
    last = flight(sample, Scenario { cycles: 140, faults: random_faults(edit rng, sample) })[139]
    outcomes = last.outcomes.filter_map(outcome => outcome)
    for outcome in outcomes {
      plan = outcome.plan else panic("seed {seed}: no plan")
      expect outcome.plan == outcomes[0].plan
      expect outcome.jobs.all(job => job.activity is :working(_) | :standing_by)
      expect outcome.jobs.all(job => not planner.has_stalled(plan.survivors(), job.seat.task))
    }
  }
}

// The last 60 cycles of a flight, long after its faults have stopped changing.
fn slow_starter_at_rest(seed: Size) -> (Craft, List<Snapshot>) {
  var rng = random.new(seed)
  sample = random_slow_starter(edit rng)
  scenario = Scenario { cycles: 600, faults: random_faults_and_reset(edit rng, sample) }
  (sample, copy flight(sample, scenario).last_items(60))
}

// In these flights, a task loses its state for lack of room, on a computer that was left out.
const futile_seeds: List<Size> = [1081, 4007, 13010, 18131, 19065]

// In these, a task stalls three times or more.
const thrice_stalled_seeds: List<Size> = [4534, 5826, 10233, 16781, 25764, 30181]

test "whatever faults last, plans stop, and every warm-up finishes or is shed for lack of room" {
  set_time_limit(120s)
  var lost = 0
  for seed in positions(1000) + futile_seeds + thrice_stalled_seeds {
    (sample, late) = slow_starter_at_rest(seed)
    outcomes = late.flat_map(snapshot => snapshot.outcomes.filter_map(outcome => outcome))
    if outcomes.is_empty() { continue }
    expect (seed, announcements(late)) == (seed, [])
    expect (seed, outcomes.count(outcome => outcome.jobs.any(job => job.activity == :warming_up)))
      == (seed, 0)
    expect (seed, needless_room(merged(late))) == (seed, [])
    for at in positions(sample.functions.size) {
      found = obstacles(sample, late, at)[59] else continue
      expect (seed, found) == (seed, :shed)
      if not sample.functions[at].is_essential { continue }
      expect (seed, able_to_start(sample, merged(late), at)) == (seed, [])
      lost += 1
    }
  }

  expect lost > 200
}
