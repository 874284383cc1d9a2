import ./flights { ends_up_served, fault, flight, obstacles, one_reset }
import ./report
import ./samples { parse, with_two_warmups }
import ./scenario { Scenario }

test "after a short reset, a function's tasks warm up in turn with no plan" {
  expect report.run(with_two_warmups(), one_reset(1, 500)) == """
    Functions
      function  kind       served   interruptions  longest  at the end
      power     essential  500/500  0              0        served
      attitude  essential  495/500  1              5        served

    Interruptions
      function  cycles  length  why
      attitude  10-14   5       b down (1), estimate warming up (2), steer warming up (2)

    Timeline
      10  b goes down
      11  b restarts with its memory wiped
      11  plan 1 takes effect on b, 11 cycles after it began
      13  estimate runs on b, having started from nothing in cycle 11
      15  steer runs on b, having started from nothing in cycle 13

    Plan 1, from cycle 0, with everything working
      a  50/100  charge
      b  40/100  estimate, steer
      sheds nothing

    Totals
      highest load in a cycle: a 50/100, b 80/100
      bus messages missed: 0
      commands that a device refused from a second copy of its task: 0

    """
}

test "a function returns to a computer that can warm up its tasks in turn" {
  sample = with_two_warmups()
  snapshots = flight(sample, Scenario { cycles: 500, faults: [fault(:down(1), 10, 20)] })
  expect obstacles(sample, snapshots, 0).all(found => found is none)
  expect obstacles(sample, snapshots, 1)[50..].all(found => found is none)
}

test "a warm-up that's waiting for its turn doesn't cost the one before it its state" {
  var sample = with_two_warmups()
  sample.tasks.push(craft.Task { ..copy sample.tasks[2], name: "trim" })
  sample.tasks[each(1..=3)].warmup = 20
  sample.timing.expiry = 1
  expect ends_up_served(sample, Scenario { cycles: 100, faults: [fault(:down(1), 10, 20)] }, 1)
}

test "no turn is taken if a later one could never come" {
  var sample = with_two_warmups()
  sample.tasks[2].warmup_cost = 101
  text = report.run(sample, Scenario { cycles: 100, faults: [fault(:down(1), 10, 20)] })
  expect text.contains("highest load in a cycle: a 50/100, b 40/100")
  expect text.contains("it doesn't fit even alone (cost 121 with steer warming up, budget 200")
}

test "optional work gives way to warm-ups that take turns, and then returns" {
  sample = parse(`
    {"computers": [
      {"name": "a", "budget": 8}, {"name": "b", "budget": 12, "devices": ["camera"]}, {"name": "c", "budget": 30}],
    "functions": [
      {"name": "attitude", "essential": true, "tasks": [
        {"name": "estimate", "cost": 2, "warmup": 2, "warmup_cost": 9},
        {"name": "steer", "cost": 2, "warmup": 2, "warmup_cost": 9}]},
      {"name": "imaging", "tasks": [{"name": "capture", "cost": 9, "devices": ["camera"]}]}],
    "shed_order": ["imaging"]}
    `)
  expect ends_up_served(sample, Scenario { cycles: 80, faults: [fault(:down(2), 5)] }, each(0, 1))
}

test "the report has a plan for each warm-up's turn" {
  sample = parse(`
    {"computers": [
      {"name": "a", "budget": 8}, {"name": "b", "budget": 12, "devices": ["d"]}, {"name": "c", "budget": 30}],
    "functions": [
      {"name": "f", "essential": true, "tasks": [
        {"name": "x", "cost": 2, "warmup": 2, "warmup_cost": 9},
        {"name": "y", "cost": 2, "warmup": 2, "warmup_cost": 9}]},
      {"name": "o", "tasks": [{"name": "z", "cost": 9, "devices": ["d"]}]}],
    "shed_order": ["o"]}
    `)
  expect report.run(sample, Scenario { cycles: 200, faults: [fault(:down(2), 5)] }) == """
    Functions
      function  kind       served   interruptions  longest  at the end
      f         essential  178/200  1              22       served
      o         optional   184/200  1              16       served

    Interruptions
      function  cycles  length  why
      f         5-26    22      c down (7), no room for x on a (5), x warming up (2), no room for y on a (6), y warming up (2)
      o         17-32   16      shed (16)

    Timeline
      5   c goes down
      9   a announces plan 2 for cycle 12, without c
      12  plan 2 takes effect on a, b
      14  a announces plan 3 for cycle 17, without c, allowing for the warm-up of x
      16  a announces plan 4 for cycle 19, without c, allowing for the warm-up of x
      17  plan 3 takes effect on a, b
      19  plan 4 takes effect on a, b
      19  x runs on b, having started from nothing in cycle 17
      22  a announces plan 5 for cycle 25, without c, allowing for the warm-up of y
      25  plan 5 takes effect on a, b
      27  y runs on b, having started from nothing in cycle 25
      30  a announces plan 6 for cycle 33, without c
      33  plan 6 takes effect on a, b
      33  x runs on a, with its state intact
      33  z runs on b, having started from nothing in cycle 33

    Plan 1, from cycle 0, with everything working
      a  0/8
      b  9/12  z
      c  4/30  x, y
      sheds nothing

    Plan 2, from cycle 12, without c
      a  4/8   x, y
      b  9/12  z
      sheds nothing

    Plan 3, from cycle 17, without c, allowing for the warm-up of x
      a  2/8   y
      b  2/12  x
      sheds o: it doesn't fit beside higher-ranked f (cost 20 with x warming up, budget 20 on a, b, but no division among them works)

    Plan 4, from cycle 19, without c, allowing for the warm-up of x
      a  2/8   y
      b  2/12  x
      sheds o: it doesn't fit beside higher-ranked f (cost 20 with x warming up, budget 20 on a, b, but no division among them works)

    Plan 5, from cycle 25, without c, allowing for the warm-up of y
      a  0/8
      b  4/12  x, y
      sheds o: it doesn't fit beside higher-ranked f (cost 20 with y warming up, budget 20 on a, b, but no division among them works)

    Plan 6, from cycle 33, without c
      a  2/8    x
      b  11/12  y, z
      sheds nothing

    Totals
      highest load in a cycle: a 2/8, b 11/12, c 4/30
      bus messages missed: 0
      commands that a device refused from a second copy of its task: 0

    """
}

test "turns that a higher-ranked warm-up keeps spoiling are still taken once that's over" {
  sample = parse(`
    {"computers": [{"name": "obc", "budget": 120}],
    "functions": [
      {"name": "attitude", "essential": true, "tasks": [
        {"name": "estimate", "cost": 25, "warmup": 40, "warmup_cost": 60, "period": 6, "phase": 3}]},
      {"name": "command", "essential": true, "tasks": [
        {"name": "uplink", "cost": 10},
        {"name": "aim", "cost": 30, "warmup": 2, "warmup_cost": 60, "period": 6, "phase": 3},
        {"name": "decode", "cost": 10, "warmup": 30, "warmup_cost": 40, "period": 4, "phase": 3}]}],
    "timing": {"silence": 4, "notice": 5, "expiry": 2}}
    `)
  expect ends_up_served(sample, one_reset(0, 500), 1)
}
