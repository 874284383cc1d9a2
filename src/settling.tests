import ./craft { Craft, Load }
import ./flights { announcements, ends_up_served, fault, flight, obstacles }
import ./report
import ./samples { parse }
import ./scenario { Scenario }

// `estimate` can only warm up on c. It then fits on b, but its state can't follow it there.
fn restalling_trio() -> Craft {
  parse(`
    {"computers": [
      {"name": "a", "budget": 1}, {"name": "b", "budget": 30},
      {"name": "c", "budget": 100, "devices": ["radio", "heater"]}],
    "functions": [
      {"name": "attitude", "essential": true, "tasks": [
        {"name": "estimate", "cost": 20, "warmup": 2, "warmup_cost": 95}]},
      {"name": "command", "essential": true, "tasks": [{"name": "uplink", "cost": 85, "devices": ["radio"]}]},
      {"name": "thermal", "essential": true, "tasks": [{"name": "heat", "cost": 10, "devices": ["heater"]}]}]}
    `)
}

fn one_way_reset() -> Scenario {
  Scenario { cycles: 300, faults: [fault(:miss(2, 1), 5), fault(:down(1), 10, 1)] }
}

test "a task that keeps stalling takes no more room than its cost once it's warm" {
  sample = restalling_trio()
  snapshots = flight(sample, one_way_reset())
  expect obstacles(sample, snapshots, each(0, 2))[100..].all(found => found is none)
  expect announcements(snapshots[100..]) == []
}

test "what's shed because such a task stays where it warmed up is explained by that" {
  expect report.run(restalling_trio(), one_way_reset()).contains("""
      c  30/100  estimate, heat
      sheds command (ESSENTIAL): it doesn't fit beside higher-ranked attitude (cost 105, budget 100 on c), since estimate keeps stalling and has to stay on c after its warm-up

    Totals
    """)
}

test "the report follows a task through three stalls, to where it settles" {
  expect report.run(restalling_trio(), Scenario { ..one_way_reset(), cycles: 500 }) == """
    Functions
      function  kind       served   interruptions  longest  at the end
      attitude  essential  472/500  3              12       served
      command   essential  36/500   3              452      not served
      thermal   essential  485/500  3              7        served

    Interruptions
      function  cycles  length  why
      attitude  10-21   12      b down (1), estimate awaiting its state (3), no room for estimate on b (6), estimate warming up (2)
      attitude  27-34   8       estimate awaiting its state (1), no room for estimate on b (7)
      attitude  40-47   8       estimate awaiting its state (1), no room for estimate on b (7)
      command   20-26   7       shed (7)
      command   35-39   5       shed (5)
      command   48-499  452     shed (452)
      thermal   20-26   7       shed (7)
      thermal   35-39   5       shed (5)
      thermal   48-50   3       shed (3)

    Timeline
      5   the bus starts losing all messages from c to b
      10  b goes down
      11  b restarts with its memory wiped
      11  plan 1 takes effect on b, 11 cycles after it began
      17  a announces plan 2 for cycle 20, with everything working, allowing for the warm-up of estimate
      20  plan 2 takes effect on a, b, c
      22  estimate runs on c, having started from nothing in cycle 20
      24  a announces plan 3 for cycle 27, with everything working
      27  plan 3 takes effect on a, b, c
      27  uplink runs on c, having started from nothing in cycle 27
      27  heat runs on c, having started from nothing in cycle 27
      32  a announces plan 4 for cycle 35, with everything working, allowing for the warm-up of estimate
      35  plan 4 takes effect on a, b, c
      37  a announces plan 5 for cycle 40, with everything working
      40  plan 5 takes effect on a, b, c
      40  uplink runs on c, having started from nothing in cycle 40
      40  heat runs on c, having started from nothing in cycle 40
      45  a announces plan 6 for cycle 48, with everything working, allowing for the warm-up of estimate
      48  a announces plan 7 for cycle 51, with everything working
      48  plan 6 takes effect on a, b, c
      51  plan 7 takes effect on a, b, c
      51  heat runs on c, having started from nothing in cycle 51

    Plan 1, from cycle 0, with everything working
      a  0/1
      b  20/30   estimate
      c  95/100  uplink, heat
      sheds nothing

    Plan 2, from cycle 20, with everything working, allowing for the warm-up of estimate
      a  0/1
      b  0/30
      c  20/100  estimate
      sheds command (ESSENTIAL): it doesn't fit beside higher-ranked attitude (cost 180 with estimate warming up, budget 131 on a, b, c)
      sheds thermal (ESSENTIAL): it doesn't fit beside higher-ranked attitude (cost 105 with estimate warming up, budget 131 on a, b, c, but no division among them works)

    Plan 3, from cycle 27, with everything working
      a  0/1
      b  20/30   estimate
      c  95/100  uplink, heat
      sheds nothing

    Plan 4, from cycle 35, with everything working, allowing for the warm-up of estimate
      a  0/1
      b  0/30
      c  20/100  estimate
      sheds what plan 2 does, for the same reasons

    Plan 5, from cycle 40, with everything working
      a  0/1
      b  20/30   estimate
      c  95/100  uplink, heat
      sheds nothing

    Plan 6, from cycle 48, with everything working, allowing for the warm-up of estimate
      a  0/1
      b  0/30
      c  20/100  estimate
      sheds what plan 2 does, for the same reasons

    Plan 7, from cycle 51, with everything working
      a  0/1
      b  0/30
      c  30/100  estimate, heat
      sheds command (ESSENTIAL): it doesn't fit beside higher-ranked attitude (cost 105, budget 100 on c), since estimate keeps stalling and has to stay on c after its warm-up

    Totals
      highest load in a cycle: a 0/1, b 20/30, c 95/100
      bus messages missed: 494
      commands that a device refused from a second copy of its task: 0

    """
}

test "tasks that keep stalling take turns too, unless staying put leaves no room for one" {
  var sample = restalling_trio()
  sample.computers[1].budget = 40
  (warmup_cost, is_served) = each((Load(80), true), (Load(81), false))
  sample.tasks[0].warmup_cost = warmup_cost
  sample.tasks.insert(1, craft.Task { ..copy sample.tasks[0], name: "steer" })
  expect announcements(flight(sample, one_way_reset())[200..]) == []
  expect ends_up_served(sample, one_way_reset(), 0) == is_served
  expect ends_up_served(sample, one_way_reset(), 2)
}

test "a task settles however many plans are on their way, and whenever its old state expires" {
  var sample = restalling_trio()
  sample.timing = craft.Timing { silence: 1, notice: 8, expiry: craft.SomeCycles(each(1..20)) }
  late = flight(sample, one_way_reset())[200..]
  expect announcements(late) == []
  expect [Size(0), 2].all(at => obstacles(sample, late, at).all(found => found is none))
}

test "plans stop even if each turn undoes the one before" {
  // Each of command's warm-ups sends `steer` to the other's computer, without its state.
  sample = parse(`
    {"computers": [
      {"name": "a", "budget": 1}, {"name": "b", "budget": 100, "devices": ["antenna"]},
      {"name": "c", "budget": 100, "devices": ["radio"]}],
    "functions": [
      {"name": "attitude", "essential": true, "tasks": [
        {"name": "steer", "cost": 70, "warmup": 2, "warmup_cost": 90}]},
      {"name": "command", "essential": true, "tasks": [
        {"name": "uplink", "cost": 20, "devices": ["radio"], "warmup": 2, "warmup_cost": 90},
        {"name": "aim", "cost": 20, "devices": ["antenna"], "warmup": 2, "warmup_cost": 90}]}],
    "timing": {"expiry": 2}}
    `)
  faults = one_way_reset().faults + [fault(:miss(1, 2), 5), fault(:down(2), 10, 1)]
  late = flight(sample, Scenario { cycles: 300, faults })[200..]
  expect announcements(late) == []
  expect obstacles(sample, late, 0).all(found => found is none)
  expect obstacles(sample, late, 1).all(found => found == :shed)
}

test "a warm task gives up its turn, however often it has been crowded out" {
  sample = parse(`
    {"computers": [
      {"name": "a", "budget": 1}, {"name": "b", "budget": 50, "devices": ["wheels"]},
      {"name": "c", "budget": 100, "devices": ["wheels", "radio", "antenna"]}],
    "functions": [
      {"name": "attitude", "essential": true, "tasks": [
        {"name": "estimate", "cost": 5, "warmup": 1, "warmup_cost": 70},
        {"name": "steer", "cost": 20, "devices": ["wheels"], "warmup": 5, "warmup_cost": 70},
        {"name": "trim", "cost": 30, "warmup": 2, "warmup_cost": 90, "standbys": 1, "standby_cost": 5}]},
      {"name": "command", "essential": true, "tasks": [
        {"name": "uplink", "cost": 20, "devices": ["radio"], "warmup": 1, "warmup_cost": 60},
        {"name": "aim", "cost": 20, "devices": ["antenna"]}, {"name": "decode", "cost": 20}]},
      {"name": "power", "essential": true, "tasks": [{"name": "charge", "cost": 85}]},
      {"name": "thermal", "essential": true, "tasks": [
        {"name": "sense", "cost": 20}, {"name": "heat", "cost": 20, "warmup": 5, "warmup_cost": 80}]}]}
    `)
  faults = one_way_reset().faults + [fault(:miss(1, 2), 5)]
  late = flight(sample, Scenario { cycles: 400, faults })[300..]
  expect announcements(late) == []
  expect obstacles(sample, late, 0).all(found => found == :shed)
}
