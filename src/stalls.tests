import ./cadence { Cadence }
import ./craft { Craft, Load }
import ./flights { announcements, ends_up_served, fault, flight, obstacles, one_reset }
import ./report
import ./samples { lone_computer, parse }
import ./scenario { Scenario }

// At first a runs `charge` and `estimate`, and has 60 for the warm-up of `estimate`.
fn cramped_pair(warmup_cost: Load) -> Craft {
  var sample = parse(`
    {"computers": [
      {"name": "a", "budget": 100, "devices": ["battery", "tracker"]},
      {"name": "b", "budget": 100, "devices": ["tracker", "camera"]}],
    "functions": [
      {"name": "power", "essential": true, "tasks": [{"name": "charge", "cost": 40, "devices": ["battery"]}]},
      {"name": "attitude", "essential": true, "tasks": [
        {"name": "estimate", "cost": 25, "devices": ["tracker"], "warmup": 3}]},
      {"name": "imaging", "tasks": [{"name": "capture", "cost": 80, "devices": ["camera"]}]}],
    "shed_order": ["imaging"]}
    `)
  sample.tasks[1].warmup_cost = warmup_cost
  sample
}

test "a task warms up where there's room, and then the work that it displaced returns" {
  expect report.run(cramped_pair(70), one_reset(0, 100)).contains("""
    Interruptions
      function  cycles  length  why
      power     10-10   1       a down (1)
      attitude  10-19   10      a down (1), no room for estimate on a (6), estimate warming up (3)
      imaging   17-24   8       shed (8)

    Timeline
      10  a goes down
      11  a restarts with its memory wiped
      11  plan 1 takes effect on a, 11 cycles after it began
      11  charge runs on a, having started from nothing in cycle 11
      14  b announces plan 2 for cycle 17, with everything working, allowing for the warm-up of estimate
      17  plan 2 takes effect on a, b
      20  estimate runs on b, having started from nothing in cycle 17
      22  a announces plan 3 for cycle 25, with everything working
      25  plan 3 takes effect on a, b
      25  estimate runs on a, with its state intact
      25  capture runs on b, having started from nothing in cycle 25

    Plan 1
    """)
}

test "a task that can't warm up anywhere is shed, and nobody keeps trying it" {
  sample = cramped_pair(101)
  expect announcements(flight(sample, one_reset(0, 100))) == [(14, 1)]
  expect obstacles(sample, flight(sample, one_reset(0, 100)), 1)[17..].all(found => found == :shed)
}

test "a warm-up that only has to wait for another prompts no plan, if it can't move" {
  var sample = cramped_pair(60)
  sample.computers[1].devices = [2]
  sample.tasks[0].warmup = 20
  sample.tasks[0].warmup_cost = 90
  expect announcements(flight(sample, one_reset(0, 100))) == []
    and ends_up_served(sample, one_reset(0, 100), 1)
}

test "nor does one with room in some of its cycles, unless its state expires in between" {
  var sample = cramped_pair(70)
  sample.tasks[0].cadence = Cadence { period: 2 }
  (expiry, plans) = each((2, 0), (1, 2))
  sample.timing.expiry = craft.SomeCycles(expiry)
  expect announcements(flight(sample, one_reset(0, 100))).size == plans
    and ends_up_served(sample, one_reset(0, 100), 1)
}

test "a function is shed if its tasks' warm-ups would keep costing each other their state" {
  var sample = lone_computer(estimate: 90)
  sample.tasks[1].warmup = 3
  sample.tasks[1].warmup_cost = 90
  expect ends_up_served(sample, one_reset(0, 100), 0)

  sample.timing.expiry = 2
  expect obstacles(sample, flight(sample, one_reset(0, 100)), 0)[50..].all(found => found == :shed)
  expect ends_up_served(sample, one_reset(0, 100), 1)
}

// Only obc has room for any task, and each of the warm-ups outlasts the other task's state.
fn rival_warmups() -> Craft {
  parse(`
    {"computers": [{"name": "obc", "budget": 100, "devices": ["tracker", "radio"]}, {"name": "spare", "budget": 10}],
    "functions": [
      {"name": "attitude", "essential": true, "tasks": [
        {"name": "estimate", "cost": 20, "devices": ["tracker"], "warmup": 70, "warmup_cost": 90},
        {"name": "calibrate", "cost": 20, "warmup": 70, "warmup_cost": 90}]},
      {"name": "command", "essential": true, "tasks": [{"name": "uplink", "cost": 20, "devices": ["radio"]}]}]}
    `)
}

fn unheard_reset() -> Scenario {
  Scenario { cycles: 500, faults: [fault(:miss(0, none), 10), fault(:down(0), 10, 1)] }
}

test "a computer that nobody hears sheds such a function too, and says why" {
  sample = rival_warmups()
  snapshots = flight(sample, unheard_reset())
  expect obstacles(sample, snapshots, 1)[200..].all(found => found is none)
  expect obstacles(sample, snapshots, 0)[200..].all(found => found == :shed)
  expect report.run(sample, unheard_reset()).contains(
    "sheds attitude (ESSENTIAL): it doesn't fit even alone (cost 110 with estimate warming up, budget 100 on obc)"
  )
}

test "a stall on one side of a split bus doesn't cost the other side's warm copy when it heals" {
  sample = cramped_pair(101)
  trouble = each(scenario.Trouble.miss(none, none), :miss(0, 1), :miss(1, 0))
  faults = [fault(trouble, 10, craft.SomeCycles(each(1..30)))]
  expect ends_up_served(sample, Scenario { cycles: 80, faults }, 1)
}

test "a third stall is a repeated one, until the group changes" {
  var history = Stalls()
  stall = Stall { task: 5, symptom: :no_room }
  for (count, begun, ended) in [
    (1, Stage.cold, Stage.over),
    (2, :cold, :over),
    (3, :settling, :settled),
  ] {
    history.update([0, 1], [stall], _ => false)
    history.update([0, 1], [stall], _ => false)
    expect history.known == [Stall { ..stall, count, stage: begun }]
    history.update([0, 1], [], _ => true)
    expect history.known == [Stall { ..stall, count, stage: ended }]
  }

  history.update([0], [], _ => true)
  expect history.known == []
}

test "a settled task stalls again whenever it's unsettled, and its sixth stall lasts" {
  stall = Stall { task: 5, symptom: :lost_state }
  var history = Stalls { known: [Stall { ..stall, count: 3, stage: :settled }], group: [0, 1] }
  stages = [false, true, false, true, false, true].map(is_cured => {
    history.update([0, 1], [], _ => is_cured)
    history.known[0].stage
  })

  expect stages == [:settling, :settled, :settling, :settled, :chronic, :chronic]
  history.update([0], [], _ => false)
  expect history.known == [stall]
}
