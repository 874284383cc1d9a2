import random
import ./cadence { Cadence }
import ./craft { Craft, Load, positions }
import ./flights {
  announcements, ends_up_served, fault, flight, obstacles, one_reset, plans_announced,
  random_costly_spacecraft, random_faults, random_faults_and_reset, random_lasting_faults,
  random_slow_starter, random_spacecraft, random_split,
}
import ./judges { at_its_costliest, could_run, essential_duties, merged }
import ./report
import ./samples { lone_computer, parse, with_random_warmup_costs }
import ./scenario { Scenario }
import ./simulation { Snapshot }

// At first a runs `charge` and `estimate`, and has 60 for the warm-up of `estimate`.
fn cramped_pair(warmup_cost: Load) -> Craft {
  var sample = parse(`
    {"computers": [
      {"name": "a", "budget": 100, "devices": ["battery", "tracker"]},
      {"name": "b", "budget": 100, "devices": ["tracker", "camera"]}],
    "functions": [
      {"name": "power", "essential": true, "tasks": [{"name": "charge", "cost": 40, "devices": ["battery"]}]},
      {"name": "attitude", "essential": true, "tasks": [
        {"name": "estimate", "cost": 25, "devices": ["tracker"], "warmup": 3}]},
      {"name": "imaging", "tasks": [{"name": "capture", "cost": 80, "devices": ["camera"]}]}],
    "shed_order": ["imaging"]}
    `)
  sample.tasks[1].warmup_cost = warmup_cost
  sample
}

test "a task warms up where there's room, and then the work that it displaced returns" {
  expect report.run(cramped_pair(70), one_reset(0, 100)).contains("""
    Interruptions
      function  cycles  length  why
      power     10-10   1       a down (1)
      attitude  10-19   10      a down (1), no room for estimate on a (6), estimate warming up (3)
      imaging   17-24   8       shed (8)

    Timeline
      10  a goes down
      11  a restarts with its memory wiped
      11  plan 1 takes effect on a, 11 cycles after it began
      11  charge runs on a, having started from nothing in cycle 11
      14  b announces plan 2 for cycle 17, with everything working, allowing for the warm-up of estimate
      17  plan 2 takes effect on a, b
      20  estimate runs on b, having started from nothing in cycle 17
      22  a announces plan 3 for cycle 25, with everything working
      25  plan 3 takes effect on a, b
      25  estimate runs on a, with its state intact
      25  capture runs on b, having started from nothing in cycle 25

    Plan 1
    """)
}

test "a task that can't warm up anywhere is shed, and nobody keeps trying it" {
  sample = cramped_pair(101)
  expect announcements(flight(sample, one_reset(0, 100))) == [(14, 1)]
  expect obstacles(sample, flight(sample, one_reset(0, 100)), 1)[17..].all(found => found == :shed)
}

test "a warm-up that only has to wait for another prompts no plan, if it can't move" {
  var sample = cramped_pair(60)
  sample.computers[1].devices = [2]
  sample.tasks[0].warmup = 20
  sample.tasks[0].warmup_cost = 90
  expect announcements(flight(sample, one_reset(0, 100))) == []
    and ends_up_served(sample, one_reset(0, 100), 1)
}

test "nor does one with room in some of its cycles, unless its state expires in between" {
  var sample = cramped_pair(70)
  sample.tasks[0].cadence = Cadence { period: 2 }
  (expiry, plans) = each((2, 0), (1, 2))
  sample.timing.expiry = craft.SomeCycles(expiry)
  expect announcements(flight(sample, one_reset(0, 100))).size == plans
    and ends_up_served(sample, one_reset(0, 100), 1)
}

test "a function is shed if its tasks' warm-ups would keep costing each other their state" {
  var sample = lone_computer(estimate: 90)
  sample.tasks[1].warmup = 3
  sample.tasks[1].warmup_cost = 90
  expect ends_up_served(sample, one_reset(0, 100), 0)

  sample.timing.expiry = 2
  expect obstacles(sample, flight(sample, one_reset(0, 100)), 0)[50..].all(found => found == :shed)
  expect ends_up_served(sample, one_reset(0, 100), 1)
}

// Only obc has room for any task, and each of the warm-ups outlasts the other task's state.
fn rival_warmups() -> Craft {
  parse(`
    {"computers": [{"name": "obc", "budget": 100, "devices": ["tracker", "radio"]}, {"name": "spare", "budget": 10}],
    "functions": [
      {"name": "attitude", "essential": true, "tasks": [
        {"name": "estimate", "cost": 20, "devices": ["tracker"], "warmup": 70, "warmup_cost": 90},
        {"name": "calibrate", "cost": 20, "warmup": 70, "warmup_cost": 90}]},
      {"name": "command", "essential": true, "tasks": [{"name": "uplink", "cost": 20, "devices": ["radio"]}]}]}
    `)
}

fn unheard_reset() -> Scenario {
  Scenario { cycles: 500, faults: [fault(:miss(0, none), 10), fault(:down(0), 10, 1)] }
}

test "a computer that nobody hears sheds such a function too, and says why" {
  sample = rival_warmups()
  snapshots = flight(sample, unheard_reset())
  expect obstacles(sample, snapshots, 1)[200..].all(found => found is none)
  expect obstacles(sample, snapshots, 0)[200..].all(found => found == :shed)
  expect report.run(sample, unheard_reset()).contains(
    "sheds attitude (ESSENTIAL): it doesn't fit even alone (cost 110 with estimate warming up, budget 100 on obc)"
  )
}

test "a stall on one side of a split bus doesn't cost the other side's warm copy when it heals" {
  sample = cramped_pair(101)
  trouble = each(scenario.Trouble.miss(none, none), :miss(0, 1), :miss(1, 0))
  faults = [fault(trouble, 10, craft.SomeCycles(each(1..30)))]
  expect ends_up_served(sample, Scenario { cycles: 80, faults }, 1)
}

test "a third stall is a repeated one, until the group changes" {
  var history = Stalls()
  stall = Stall { task: 5, symptom: :no_room }
  for (count, begun, ended) in [
    (1, Stage.cold, Stage.over),
    (2, :cold, :over),
    (3, :settling, :settled),
  ] {
    history.update([0, 1], [stall], _ => false)
    history.update([0, 1], [stall], _ => false)
    expect history.known == [Stall { ..stall, count, stage: begun }]
    history.update([0, 1], [], _ => true)
    expect history.known == [Stall { ..stall, count, stage: ended }]
  }

  history.update([0], [], _ => true)
  expect history.known == []
}

test "a settled task stalls again whenever it's unsettled, and its sixth stall lasts" {
  stall = Stall { task: 5, symptom: :lost_state }
  var history = Stalls { known: [Stall { ..stall, count: 3, stage: :settled }], group: [0, 1] }
  stages = [false, true, false, true, false, true].map(is_cured => {
    history.update([0, 1], [], _ => is_cured)
    history.known[0].stage
  })

  expect stages == [:settling, :settled, :settling, :settled, :chronic, :chronic]
  history.update([0], [], _ => false)
  expect history.known == [stall]
}

// The computers that could run all of the function beside their essential tasks, and warm up each
// of its tasks in turn.
fn able_to_start(sample: Craft, frame: Snapshot, function: Size) -> List<Size> {
  positions(sample.computers.size).filter(me => {
    tasks = essential_duties(sample, frame, me) + sample.tasks_of(function)
    sample.tasks_of(function)
      .all(task => could_run(at_its_costliest(sample, task), frame, me, tasks))
  })
}

// The tasks that are working under a plan that still keeps room to warm them up. A computer that
// was left out just carries on with its last plan.
fn needless_room(snapshot: Snapshot) -> List<Size> {
  snapshot.outcomes
    .filter_map(outcome => outcome)
    .filter(outcome => not outcome.is_left_out)
    .flat_map(outcome => {
      working = outcome.jobs.filter(job => job.activity is :working(_)).map(job => job.seat.task)
      working.filter(
        task => outcome.plan is some(plan) and plan.arrangement.terms.warming.has(task)
      )
    })
}

// In these flights, plans would never stop if the room for a warm-up were always taken back.
const restalling_seeds: List<Size> = [6515, 6932, 30310]

// In these, a task stalls on a computer that was left out, and no plan answers that.
const stranded_seeds: List<Size> = [3526, 7271]

test "with costly warm-ups too, plans stop, and whatever a computer has room for is served" {
  set_time_limit(120s)
  var stalled = 0, lost = 0
  for seed in positions(1000) + restalling_seeds + stranded_seeds {
    var rng = random.new(seed)
    sample = random_costly_spacecraft(edit rng)
    faults = match seed % 3 {
      0 => random_faults(edit rng, sample)
      1 => random_split(edit rng, sample)
      else => random_lasting_faults(edit rng, sample)
    }

    snapshots = flight(sample, Scenario { cycles: 300, faults })
    announced = plans_announced(snapshots).map(((_, plan)) => plan)
    expect (seed, announced.all(plan => plan.id.start < 240)) == (seed, true)
    if announced.any(plan => plan.survivors().any(each => not each.stalled.is_empty())) {
      stalled += 1
    }

    frame = merged(snapshots[288..])
    expect (seed, needless_room(frame)) == (seed, [])
    if frame.outcomes.all(outcome => outcome is none) { continue }
    for at, function in sample.functions {
      found = obstacles(sample, snapshots[288..], at)[11] else continue
      expect (seed, found) == (seed, :shed)
      if not function.is_essential { continue }
      expect (seed, able_to_start(sample, frame, at)) == (seed, [])
      lost += 1
    }
  }

  expect stalled > 100 and lost > 200
}

test "once the faults stop, no room is kept for a task that's warm, and nothing is crowded out" {
  set_time_limit(120s)
  for seed in 0..600 {
    var rng = random.new(seed), sample = random_spacecraft(edit rng)
    sample = with_random_warmup_costs(sample, edit rng)
    last = flight(sample, Scenario { cycles: 140, faults: random_faults(edit rng, sample) })[139]
    outcomes = last.outcomes.filter_map(outcome => outcome)
    for outcome in outcomes {
      plan = outcome.plan else panic("seed {seed}: no plan")
      expect outcome.plan == outcomes[0].plan
      expect outcome.jobs.all(job => job.activity is :working(_) | :standing_by)
      expect outcome.jobs.all(job => not planner.has_stalled(plan.survivors(), job.seat.task))
    }
  }
}

// The last 60 cycles of a flight, long after its faults have stopped changing.
fn slow_starter_at_rest(seed: Size) -> (Craft, List<Snapshot>) {
  var rng = random.new(seed)
  sample = random_slow_starter(edit rng)
  scenario = Scenario { cycles: 600, faults: random_faults_and_reset(edit rng, sample) }
  (sample, copy flight(sample, scenario).last_items(60))
}

// In these flights, a task loses its state for lack of room, on a computer that was left out.
const futile_seeds: List<Size> = [1081, 4007, 13010, 18131, 19065]

// In these, a task stalls three times or more.
const thrice_stalled_seeds: List<Size> = [4534, 5826, 10233, 16781, 25764, 30181]

test "whatever faults last, plans stop, and every warm-up finishes or is shed for lack of room" {
  set_time_limit(120s)
  var lost = 0
  for seed in positions(1000) + futile_seeds + thrice_stalled_seeds {
    (sample, late) = slow_starter_at_rest(seed)
    outcomes = late.flat_map(snapshot => snapshot.outcomes.filter_map(outcome => outcome))
    if outcomes.is_empty() { continue }
    expect (seed, announcements(late)) == (seed, [])
    expect (seed, outcomes.count(outcome => outcome.jobs.any(job => job.activity == :warming_up)))
      == (seed, 0)
    expect (seed, needless_room(merged(late))) == (seed, [])
    for at in positions(sample.functions.size) {
      found = obstacles(sample, late, at)[59] else continue
      expect (seed, found) == (seed, :shed)
      if not sample.functions[at].is_essential { continue }
      expect (seed, able_to_start(sample, merged(late), at)) == (seed, [])
      lost += 1
    }
  }

  expect lost > 200
}
