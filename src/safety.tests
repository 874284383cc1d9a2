// Random flights that check the budgets, the links and the devices in every cycle.
import random
import ./craft { Craft }
import ./flights { flight, random_costly_spacecraft, random_faults, random_spacecraft }
import ./node { Outcome }
import ./samples { with_random_periods }
import ./scenario { Percent, Scenario }
import ./simulation { Snapshot }
import ./workload { Job }

// A run is told from a warm-up run by the state that it left, and not by what the job calls it.
fn model_cost(sample: Craft, cycle: Int, outcome: Outcome, job: Job) -> Int {
  task = sample.tasks[job.seat.task]
  if outcome.frame.states[job.seat.task] is some(state) and state.updated == cycle {
    return if state.runs <= task.warmup { task.warmup_cost } else { task.cost }
  }

  if job.activity == :crowded_out { return 0 }
  if job.seat.role == :standby { task.standby_cost } else { task.cost }
}

fn expect_safe(sample: Craft, snapshot: Snapshot) {
  for me, computer in sample.computers {
    outcome = snapshot.outcomes[me] else continue
    expect outcome.plan is none or (outcome.plan is some(plan) and plan.id.start <= snapshot.cycle)
    var load = 0
    for job in outcome.jobs {
      task = sample.tasks[job.seat.task]
      expect snapshot.cycle % task.cadence.period == task.cadence.phase
      load += model_cost(sample, snapshot.cycle, outcome, job)
      expect task.devices.all(
        each => computer.devices.has(each) and not snapshot.troubles.has(:cut(me, each))
      )
    }

    expect load <= computer.budget and load == workload.load(sample, outcome.jobs)
  }

  for traffic in snapshot.devices {
    expect traffic.sent.count(command => command == traffic.obeyed) == min(traffic.sent.size, 1)
  }

  for task in sample.tasks {
    if snapshot.cycle % task.cadence.period == task.cadence.phase { continue }
    expect task.devices.all(target => snapshot.devices[target].sent.is_empty())
  }
}

test "no budget, connection or device is misused, whatever goes wrong" {
  set_time_limit(120s)
  has_periods = each(false, true)
  for seed in 0..300 {
    var rng = random.new(seed), sample = random_spacecraft(edit rng)
    if has_periods { sample = with_random_periods(sample, edit rng) }
    faults = random_faults(edit rng, sample)
    scenario = Scenario { cycles: 60, faults, loss_percent: Percent(rng.below(70)), seed }
    for snapshot in flight(sample, scenario) { expect_safe(sample, snapshot) }
  }
}

test "whatever warm-ups cost, each run is charged once, and no budget is exceeded" {
  set_time_limit(120s)
  for seed in 0..600 {
    var rng = random.new(seed)
    sample = random_costly_spacecraft(edit rng)
    faults = random_faults(edit rng, sample)
    scenario = Scenario { cycles: 60, faults, loss_percent: Percent(rng.below(70)), seed }
    for snapshot in flight(sample, scenario) { expect_safe(sample, snapshot) }
  }
}
