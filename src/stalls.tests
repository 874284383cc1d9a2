import ./cadence { Cadence }
import ./craft { Craft, Load }
import ./flights { announcements, ends_up_served, fault, flight, obstacles, one_reset }
import ./report
import ./samples { lone_computer, parse, with_two_warmups }
import ./scenario { Scenario }

// At first a runs `charge` and `estimate`, and has 60 for the warm-up of `estimate`.
fn cramped_pair(warmup_cost: Load) -> Craft {
  var sample = parse(`
    {"computers": [
      {"name": "a", "budget": 100, "devices": ["battery", "tracker"]},
      {"name": "b", "budget": 100, "devices": ["tracker", "camera"]}],
    "functions": [
      {"name": "power", "essential": true, "tasks": [{"name": "charge", "cost": 40, "devices": ["battery"]}]},
      {"name": "attitude", "essential": true, "tasks": [
        {"name": "estimate", "cost": 25, "devices": ["tracker"], "warmup": 3}]},
      {"name": "imaging", "tasks": [{"name": "capture", "cost": 80, "devices": ["camera"]}]}],
    "shed_order": ["imaging"]}
    `)
  sample.tasks[1].warmup_cost = warmup_cost
  sample
}

test "a task warms up where there's room, and then the work that it displaced returns" {
  expect report.run(cramped_pair(70), one_reset(0, 100)).contains("""
    Interruptions
      function  cycles  length  why
      power     10-10   1       a down (1)
      attitude  10-19   10      a down (1), no room for estimate on a (6), estimate warming up (3)
      imaging   17-24   8       shed (8)

    Timeline
      10  a goes down
      11  a restarts with its memory wiped
      11  plan 1 takes effect on a, 11 cycles after it began
      11  charge runs on a, having started from nothing in cycle 11
      14  b announces plan 2 for cycle 17, with everything working, allowing for the warm-up of estimate
      17  plan 2 takes effect on a, b
      20  estimate runs on b, having started from nothing in cycle 17
      22  a announces plan 3 for cycle 25, with everything working
      25  plan 3 takes effect on a, b
      25  estimate runs on a, with its state intact
      25  capture runs on b, having started from nothing in cycle 25

    Plan 1
    """)
}

test "a task that can't warm up anywhere is shed, and nobody keeps trying it" {
  sample = cramped_pair(101)
  expect announcements(flight(sample, one_reset(0, 100))) == [(14, 1)]
  expect obstacles(sample, flight(sample, one_reset(0, 100)), 1)[17..].all(found => found == :shed)
}

test "a warm-up that only has to wait for another prompts no plan, if it can't move" {
  var sample = cramped_pair(60)
  sample.computers[1].devices = [2]
  sample.tasks[0].warmup = 20
  sample.tasks[0].warmup_cost = 90
  expect announcements(flight(sample, one_reset(0, 100))) == []
    and ends_up_served(sample, one_reset(0, 100), 1)
}

test "nor does one with room in some of its cycles, unless its state expires in between" {
  var sample = cramped_pair(70)
  sample.tasks[0].cadence = Cadence { period: 2 }
  (expiry, plans) = each((2, 0), (1, 2))
  sample.timing.expiry = craft.SomeCycles(expiry)
  expect announcements(flight(sample, one_reset(0, 100))).size == plans
    and ends_up_served(sample, one_reset(0, 100), 1)
}

test "a function is shed if its tasks' warm-ups would keep costing each other their state" {
  var sample = lone_computer(estimate: 90)
  sample.tasks[1].warmup = 3
  sample.tasks[1].warmup_cost = 90
  expect ends_up_served(sample, one_reset(0, 100), 0)

  sample.timing.expiry = 2
  expect obstacles(sample, flight(sample, one_reset(0, 100)), 0)[50..].all(found => found == :shed)
  expect ends_up_served(sample, one_reset(0, 100), 1)
}

test "a function returns to a computer that can warm up its tasks in turn" {
  sample = with_two_warmups()
  snapshots = flight(sample, Scenario { cycles: 500, faults: [fault(:down(1), 10, 20)] })
  expect obstacles(sample, snapshots, 0).all(found => found is none)
  expect obstacles(sample, snapshots, 1)[50..].all(found => found is none)
}

test "a warm-up that's waiting for its turn doesn't cost the one before it its state" {
  var sample = with_two_warmups()
  sample.tasks.push(craft.Task { ..copy sample.tasks[2], name: "trim" })
  sample.tasks[each(1..=3)].warmup = 20
  sample.timing.expiry = 1
  expect ends_up_served(sample, Scenario { cycles: 100, faults: [fault(:down(1), 10, 20)] }, 1)
}

test "no turn is taken if a later one could never come" {
  var sample = with_two_warmups()
  sample.tasks[2].warmup_cost = 101
  text = report.run(sample, Scenario { cycles: 100, faults: [fault(:down(1), 10, 20)] })
  expect text.contains("highest load in a cycle: a 50/100, b 40/100")
  expect text.contains("it doesn't fit even alone (cost 121 with steer warming up, budget 200")
}

test "optional work gives way to warm-ups that take turns, and then returns" {
  sample = parse(`
    {"computers": [
      {"name": "a", "budget": 8}, {"name": "b", "budget": 12, "devices": ["camera"]}, {"name": "c", "budget": 30}],
    "functions": [
      {"name": "attitude", "essential": true, "tasks": [
        {"name": "estimate", "cost": 2, "warmup": 2, "warmup_cost": 9},
        {"name": "steer", "cost": 2, "warmup": 2, "warmup_cost": 9}]},
      {"name": "imaging", "tasks": [{"name": "capture", "cost": 9, "devices": ["camera"]}]}],
    "shed_order": ["imaging"]}
    `)
  expect ends_up_served(sample, Scenario { cycles: 80, faults: [fault(:down(2), 5)] }, each(0, 1))
}

// Only obc has room for any task, and each of the warm-ups outlasts the other task's state.
fn rival_warmups() -> Craft {
  parse(`
    {"computers": [{"name": "obc", "budget": 100, "devices": ["tracker", "radio"]}, {"name": "spare", "budget": 10}],
    "functions": [
      {"name": "attitude", "essential": true, "tasks": [
        {"name": "estimate", "cost": 20, "devices": ["tracker"], "warmup": 70, "warmup_cost": 90},
        {"name": "calibrate", "cost": 20, "warmup": 70, "warmup_cost": 90}]},
      {"name": "command", "essential": true, "tasks": [{"name": "uplink", "cost": 20, "devices": ["radio"]}]}]}
    `)
}

fn unheard_reset() -> Scenario {
  Scenario { cycles: 500, faults: [fault(:miss(0, none), 10), fault(:down(0), 10, 1)] }
}

test "a computer that nobody hears sheds such a function too, and says why" {
  sample = rival_warmups()
  snapshots = flight(sample, unheard_reset())
  expect obstacles(sample, snapshots, 1)[200..].all(found => found is none)
  expect obstacles(sample, snapshots, 0)[200..].all(found => found == :shed)
  expect report.run(sample, unheard_reset()).contains(
    "sheds attitude (ESSENTIAL): it doesn't fit even alone (cost 110 with estimate warming up, budget 100 on obc)"
  )
}

test "a stall on one side of a split bus doesn't cost the other side's warm copy when it heals" {
  sample = cramped_pair(101)
  trouble = each(scenario.Trouble.miss(none, none), :miss(0, 1), :miss(1, 0))
  faults = [fault(trouble, 10, craft.SomeCycles(each(1..30)))]
  expect ends_up_served(sample, Scenario { cycles: 80, faults }, 1)
}

// `estimate` can only warm up on c. It then fits on b, but its state can't follow it there.
fn restalling_trio() -> Craft {
  parse(`
    {"computers": [
      {"name": "a", "budget": 1}, {"name": "b", "budget": 30},
      {"name": "c", "budget": 100, "devices": ["radio", "heater"]}],
    "functions": [
      {"name": "attitude", "essential": true, "tasks": [
        {"name": "estimate", "cost": 20, "warmup": 2, "warmup_cost": 95}]},
      {"name": "command", "essential": true, "tasks": [{"name": "uplink", "cost": 85, "devices": ["radio"]}]},
      {"name": "thermal", "essential": true, "tasks": [{"name": "heat", "cost": 10, "devices": ["heater"]}]}]}
    `)
}

fn one_way_reset() -> Scenario {
  Scenario { cycles: 300, faults: [fault(:miss(2, 1), 5), fault(:down(1), 10, 1)] }
}

test "a task that keeps stalling takes no more room than its cost once it's warm" {
  sample = restalling_trio()
  snapshots = flight(sample, one_way_reset())
  expect obstacles(sample, snapshots, each(0, 2))[100..].all(found => found is none)
  expect announcements(snapshots[100..]) == []
}

test "what's shed because such a task stays where it warmed up is explained by that" {
  expect report.run(restalling_trio(), one_way_reset()).contains("""
      c  30/100  estimate, heat
      sheds command (ESSENTIAL): it doesn't fit beside higher-ranked attitude (cost 105, budget 100 on c), since estimate keeps stalling and has to stay on c after its warm-up

    Totals
    """)
}

test "tasks that keep stalling take turns too, unless staying put leaves no room for one" {
  var sample = restalling_trio()
  sample.computers[1].budget = 40
  (warmup_cost, is_served) = each((Load(80), true), (Load(81), false))
  sample.tasks[0].warmup_cost = warmup_cost
  sample.tasks.insert(1, craft.Task { ..copy sample.tasks[0], name: "steer" })
  expect announcements(flight(sample, one_way_reset())[200..]) == []
  expect ends_up_served(sample, one_way_reset(), 0) == is_served
  expect ends_up_served(sample, one_way_reset(), 2)
}

test "plans stop bringing back the warm-up that costs a task its state each time" {
  sample = parse(`
    {"computers": [
      {"name": "a", "budget": 1}, {"name": "b", "budget": 100, "devices": ["camera"]},
      {"name": "c", "budget": 100, "devices": ["radio"]}],
    "functions": [
      {"name": "attitude", "essential": true, "tasks": [
        {"name": "estimate", "cost": 20, "warmup": 70, "warmup_cost": 90}]},
      {"name": "command", "essential": true, "tasks": [
        {"name": "uplink", "cost": 20, "devices": ["radio"], "warmup": 2, "warmup_cost": 95}]},
      {"name": "imaging", "tasks": [{"name": "capture", "cost": 90, "devices": ["camera"]}]}],
    "shed_order": ["imaging"], "timing": {"expiry": 5}}
    `)

  // Either the state of `estimate` can't follow it from b to c, or b goes its own way and runs it.
  troubles: List<scenario.Trouble> = each([:miss(1, 2)], [:miss(1, 2), :miss(none, 1)])
  faults = troubles.map(trouble => fault(trouble, 5)) + [fault(:down(2), 10, 1)]
  snapshots = flight(sample, Scenario { cycles: 400, faults })
  expect announcements(snapshots[300..]) == []
  expect obstacles(sample, snapshots, each(0, 1))[300..].all(found => found is none)
  expect report.run(sample, Scenario { cycles: 400, faults }).contains(
    "estimate has to stay on b, so that its warm-up can't crowd out a task that keeps stalling"
  ) == (troubles.size == 1)
}

test "a task settles however many plans are on their way, and whenever its old state expires" {
  var sample = restalling_trio()
  sample.timing = craft.Timing { silence: 1, notice: 8, expiry: craft.SomeCycles(each(1..20)) }
  late = flight(sample, one_way_reset())[200..]
  expect announcements(late) == []
  expect [Size(0), 2].all(at => obstacles(sample, late, at).all(found => found is none))
}

test "plans stop even if each turn undoes the one before" {
  // Each of command's warm-ups sends `steer` to the other's computer, without its state.
  sample = parse(`
    {"computers": [
      {"name": "a", "budget": 1}, {"name": "b", "budget": 100, "devices": ["antenna"]},
      {"name": "c", "budget": 100, "devices": ["radio"]}],
    "functions": [
      {"name": "attitude", "essential": true, "tasks": [
        {"name": "steer", "cost": 70, "warmup": 2, "warmup_cost": 90}]},
      {"name": "command", "essential": true, "tasks": [
        {"name": "uplink", "cost": 20, "devices": ["radio"], "warmup": 2, "warmup_cost": 90},
        {"name": "aim", "cost": 20, "devices": ["antenna"], "warmup": 2, "warmup_cost": 90}]}],
    "timing": {"expiry": 2}}
    `)
  faults = one_way_reset().faults + [fault(:miss(1, 2), 5), fault(:down(2), 10, 1)]
  late = flight(sample, Scenario { cycles: 300, faults })[200..]
  expect announcements(late) == []
  expect obstacles(sample, late, 0).all(found => found is none)
  expect obstacles(sample, late, 1).all(found => found == :shed)
}

test "a warm task gives up its turn, however often it has been crowded out" {
  sample = parse(`
    {"computers": [
      {"name": "a", "budget": 1}, {"name": "b", "budget": 50, "devices": ["wheels"]},
      {"name": "c", "budget": 100, "devices": ["wheels", "radio", "antenna"]}],
    "functions": [
      {"name": "attitude", "essential": true, "tasks": [
        {"name": "estimate", "cost": 5, "warmup": 1, "warmup_cost": 70},
        {"name": "steer", "cost": 20, "devices": ["wheels"], "warmup": 5, "warmup_cost": 70},
        {"name": "trim", "cost": 30, "warmup": 2, "warmup_cost": 90, "standbys": 1, "standby_cost": 5}]},
      {"name": "command", "essential": true, "tasks": [
        {"name": "uplink", "cost": 20, "devices": ["radio"], "warmup": 1, "warmup_cost": 60},
        {"name": "aim", "cost": 20, "devices": ["antenna"]}, {"name": "decode", "cost": 20}]},
      {"name": "power", "essential": true, "tasks": [{"name": "charge", "cost": 85}]},
      {"name": "thermal", "essential": true, "tasks": [
        {"name": "sense", "cost": 20}, {"name": "heat", "cost": 20, "warmup": 5, "warmup_cost": 80}]}]}
    `)
  faults = one_way_reset().faults + [fault(:miss(1, 2), 5)]
  late = flight(sample, Scenario { cycles: 400, faults })[300..]
  expect announcements(late) == []
  expect obstacles(sample, late, 0).all(found => found == :shed)
}

test "turns that a higher-ranked warm-up keeps spoiling are still taken once that's over" {
  sample = parse(`
    {"computers": [{"name": "obc", "budget": 120}],
    "functions": [
      {"name": "attitude", "essential": true, "tasks": [
        {"name": "estimate", "cost": 25, "warmup": 40, "warmup_cost": 60, "period": 6, "phase": 3}]},
      {"name": "command", "essential": true, "tasks": [
        {"name": "uplink", "cost": 10},
        {"name": "aim", "cost": 30, "warmup": 2, "warmup_cost": 60, "period": 6, "phase": 3},
        {"name": "decode", "cost": 10, "warmup": 30, "warmup_cost": 40, "period": 4, "phase": 3}]}],
    "timing": {"silence": 4, "notice": 5, "expiry": 2}}
    `)
  expect ends_up_served(sample, one_reset(0, 500), 1)
}

test "a third stall is a repeated one, until the group changes" {
  var history = Stalls()
  stall = Stall { task: 5, symptom: :no_room }
  for (count, begun, ended) in [
    (1, Stage.cold, Stage.over),
    (2, :cold, :over),
    (3, :settling, :settled),
  ] {
    history.update([0, 1], [stall], _ => false)
    history.update([0, 1], [stall], _ => false)
    expect history.known == [Stall { ..stall, count, stage: begun }]
    history.update([0, 1], [], _ => true)
    expect history.known == [Stall { ..stall, count, stage: ended }]
  }

  history.update([0], [], _ => true)
  expect history.known == []
}

test "a settled task stalls again whenever it's unsettled, and its sixth stall lasts" {
  stall = Stall { task: 5, symptom: :lost_state }
  var history = Stalls { known: [Stall { ..stall, count: 3, stage: :settled }], group: [0, 1] }
  stages = [false, true, false, true, false, true].map(is_cured => {
    history.update([0, 1], [], _ => is_cured)
    history.known[0].stage
  })

  expect stages == [:settling, :settled, :settling, :settled, :chronic, :chronic]
  history.update([0], [], _ => false)
  expect history.known == [stall]
}

test "the report has a plan for each warm-up's turn" {
  sample = parse(`
    {"computers": [
      {"name": "a", "budget": 8}, {"name": "b", "budget": 12, "devices": ["d"]}, {"name": "c", "budget": 30}],
    "functions": [
      {"name": "f", "essential": true, "tasks": [
        {"name": "x", "cost": 2, "warmup": 2, "warmup_cost": 9},
        {"name": "y", "cost": 2, "warmup": 2, "warmup_cost": 9}]},
      {"name": "o", "tasks": [{"name": "z", "cost": 9, "devices": ["d"]}]}],
    "shed_order": ["o"]}
    `)
  expect report.run(sample, Scenario { cycles: 200, faults: [fault(:down(2), 5)] }) == """
    Functions
      function  kind       served   interruptions  longest  at the end
      f         essential  178/200  1              22       served
      o         optional   184/200  1              16       served

    Interruptions
      function  cycles  length  why
      f         5-26    22      c down (7), no room for x on a (5), x warming up (2), no room for y on a (6), y warming up (2)
      o         17-32   16      shed (16)

    Timeline
      5   c goes down
      9   a announces plan 2 for cycle 12, without c
      12  plan 2 takes effect on a, b
      14  a announces plan 3 for cycle 17, without c, allowing for the warm-up of x
      16  a announces plan 4 for cycle 19, without c, allowing for the warm-up of x
      17  plan 3 takes effect on a, b
      19  plan 4 takes effect on a, b
      19  x runs on b, having started from nothing in cycle 17
      22  a announces plan 5 for cycle 25, without c, allowing for the warm-up of y
      25  plan 5 takes effect on a, b
      27  y runs on b, having started from nothing in cycle 25
      30  a announces plan 6 for cycle 33, without c
      33  plan 6 takes effect on a, b
      33  x runs on a, with its state intact
      33  z runs on b, having started from nothing in cycle 33

    Plan 1, from cycle 0, with everything working
      a  0/8
      b  9/12  z
      c  4/30  x, y
      sheds nothing

    Plan 2, from cycle 12, without c
      a  4/8   x, y
      b  9/12  z
      sheds nothing

    Plan 3, from cycle 17, without c, allowing for the warm-up of x
      a  2/8   y
      b  2/12  x
      sheds o: it doesn't fit beside higher-ranked f (cost 20 with x warming up, budget 20 on a, b, but no division among them works)

    Plan 4, from cycle 19, without c, allowing for the warm-up of x
      a  2/8   y
      b  2/12  x
      sheds o: it doesn't fit beside higher-ranked f (cost 20 with x warming up, budget 20 on a, b, but no division among them works)

    Plan 5, from cycle 25, without c, allowing for the warm-up of y
      a  0/8
      b  4/12  x, y
      sheds o: it doesn't fit beside higher-ranked f (cost 20 with y warming up, budget 20 on a, b, but no division among them works)

    Plan 6, from cycle 33, without c
      a  2/8    x
      b  11/12  y, z
      sheds nothing

    Totals
      highest load in a cycle: a 2/8, b 11/12, c 4/30
      bus messages missed: 0
      commands that a device refused from a second copy of its task: 0

    """
}

test "the report follows a task through three stalls, to where it settles" {
  expect report.run(restalling_trio(), Scenario { ..one_way_reset(), cycles: 500 }) == """
    Functions
      function  kind       served   interruptions  longest  at the end
      attitude  essential  472/500  3              12       served
      command   essential  36/500   3              452      not served
      thermal   essential  485/500  3              7        served

    Interruptions
      function  cycles  length  why
      attitude  10-21   12      b down (1), estimate awaiting its state (3), no room for estimate on b (6), estimate warming up (2)
      attitude  27-34   8       estimate awaiting its state (1), no room for estimate on b (7)
      attitude  40-47   8       estimate awaiting its state (1), no room for estimate on b (7)
      command   20-26   7       shed (7)
      command   35-39   5       shed (5)
      command   48-499  452     shed (452)
      thermal   20-26   7       shed (7)
      thermal   35-39   5       shed (5)
      thermal   48-50   3       shed (3)

    Timeline
      5   the bus starts losing all messages from c to b
      10  b goes down
      11  b restarts with its memory wiped
      11  plan 1 takes effect on b, 11 cycles after it began
      17  a announces plan 2 for cycle 20, with everything working, allowing for the warm-up of estimate
      20  plan 2 takes effect on a, b, c
      22  estimate runs on c, having started from nothing in cycle 20
      24  a announces plan 3 for cycle 27, with everything working
      27  plan 3 takes effect on a, b, c
      27  uplink runs on c, having started from nothing in cycle 27
      27  heat runs on c, having started from nothing in cycle 27
      32  a announces plan 4 for cycle 35, with everything working, allowing for the warm-up of estimate
      35  plan 4 takes effect on a, b, c
      37  a announces plan 5 for cycle 40, with everything working
      40  plan 5 takes effect on a, b, c
      40  uplink runs on c, having started from nothing in cycle 40
      40  heat runs on c, having started from nothing in cycle 40
      45  a announces plan 6 for cycle 48, with everything working, allowing for the warm-up of estimate
      48  a announces plan 7 for cycle 51, with everything working
      48  plan 6 takes effect on a, b, c
      51  plan 7 takes effect on a, b, c
      51  heat runs on c, having started from nothing in cycle 51

    Plan 1, from cycle 0, with everything working
      a  0/1
      b  20/30   estimate
      c  95/100  uplink, heat
      sheds nothing

    Plan 2, from cycle 20, with everything working, allowing for the warm-up of estimate
      a  0/1
      b  0/30
      c  20/100  estimate
      sheds command (ESSENTIAL): it doesn't fit beside higher-ranked attitude (cost 180 with estimate warming up, budget 131 on a, b, c)
      sheds thermal (ESSENTIAL): it doesn't fit beside higher-ranked attitude (cost 105 with estimate warming up, budget 131 on a, b, c, but no division among them works)

    Plan 3, from cycle 27, with everything working
      a  0/1
      b  20/30   estimate
      c  95/100  uplink, heat
      sheds nothing

    Plan 4, from cycle 35, with everything working, allowing for the warm-up of estimate
      a  0/1
      b  0/30
      c  20/100  estimate
      sheds what plan 2 does, for the same reasons

    Plan 5, from cycle 40, with everything working
      a  0/1
      b  20/30   estimate
      c  95/100  uplink, heat
      sheds nothing

    Plan 6, from cycle 48, with everything working, allowing for the warm-up of estimate
      a  0/1
      b  0/30
      c  20/100  estimate
      sheds what plan 2 does, for the same reasons

    Plan 7, from cycle 51, with everything working
      a  0/1
      b  0/30
      c  30/100  estimate, heat
      sheds command (ESSENTIAL): it doesn't fit beside higher-ranked attitude (cost 105, budget 100 on c), since estimate keeps stalling and has to stay on c after its warm-up

    Totals
      highest load in a cycle: a 0/1, b 20/30, c 95/100
      bus messages missed: 494
      commands that a device refused from a second copy of its task: 0

    """
}
