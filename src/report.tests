import ./flights { fault, one_reset }
import ./samples { parse, periodic_pair, trio, with_costly_turns }
import ./scenario { Fault }

// The part of a 30-cycle flight's report that has this title.
fn part(title: Str, faults: [Fault]) -> Text {
  text = run(trio(), Scenario { cycles: 30, faults })
  "{(text.split_text("\n\n").first_where(each => each.starts_with(title)) else "").trim_end()}"
}

test "a flight with no faults has no interruptions" {
  expect part("Interruptions", []) == "Interruptions\n  none"
}

test "each function's interruptions are totaled, and then listed" {
  faults = [fault(:down(0), 2, 1), fault(:down(1), 5), fault(:down(2), 20)]
  expect part("Functions", faults) == """
    Functions
      function  kind       served  interruptions  longest  at the end
      pointing  essential  29/30   1              1        served
      imaging   optional   11/30   2              10       not served
    """
  expect part("Interruptions", faults) == """
    Interruptions
      function  cycles  length  why
      pointing  2-2     1       a down (1)
      imaging   5-13    9       b down (7), snap warming up (2)
      imaging   20-29   10      c down (7), shed (3)
    """
}

test "the totals count what a split bus cost" {
  // From cycle 20, a is deaf. In the plan for 27, c takes over `steer` and b stands by for it.
  expect part("Totals", [fault(:miss(none, 0), 20)]) == """
    Totals
      highest load in a cycle: a 6/10, b 6/10, c 6/10
      bus messages missed: 20
      commands that a device refused from a second copy of its task: 3
    """
}

test "the highest load is that of any cycle, and not of the last" {
  expect part("Totals", [fault(:cut(0, 0), 5)]).contains("a 6/10")
}

test "only a fault in a due cycle interrupts a task" {
  faults = [fault(:down(0), 10, 1), fault(:cut(1, 1), 21, 1), fault(:cut(1, 1), 30, 1)]
  expect run(periodic_pair(), Scenario { cycles: 40, faults }) == """
    Functions
      function  kind       served  interruptions  longest  at the end
      attitude  essential  40/40   0              0        served
      imaging   optional   38/40   1              2        served
      downlink  optional   40/40   0              0        served

    Interruptions
      function  cycles  length  why
      imaging   21-22   2       capture cut off on b (2)

    Timeline
      10  a goes down
      11  a restarts with its memory wiped
      11  plan 1 takes effect on a, 11 cycles after it began
      21  b loses its link to camera
      22  b regains its link to camera
      30  b loses its link to camera
      31  b regains its link to camera

    Plan 1, from cycle 0, with everything working
      a  8/10  steer
      b  9/10  steer (standby), capture, transmit
      sheds nothing

    Totals
      highest load in a cycle: a 8/10, b 9/10
      bus messages missed: 0
      commands that a device refused from a second copy of its task: 0

    """
}

test "a function takes its reason from the first of its tasks that's unserved" {
  sample = parse(`
    {"computers": [{"name": "a", "budget": 10, "devices": ["tracker", "wheels"]}],
    "functions": [{"name": "attitude", "essential": true, "tasks": [
      {"name": "estimate", "cost": 5, "devices": ["tracker"], "period": 100, "phase": 5, "warmup": 1},
      {"name": "steer", "cost": 4, "devices": ["wheels"]}]}]}
    `)
  faults = [fault(:cut(0, 1), 204, 1), fault(:cut(0, 0), 205, 1), fault(:cut(0, 1), 250, 1)]
  expect run(sample, Scenario { cycles: 500, faults }) == """
    Functions
      function  kind       served   interruptions  longest  at the end
      attitude  essential  299/500  1              201      served

    Interruptions
      function  cycles   length  why
      attitude  204-404  201     steer cut off on a (1), estimate cut off on a (100), estimate warming up (100)

    Timeline
      204  a loses its link to wheels
      205  a regains its link to wheels
      205  a loses its link to tracker
      206  a regains its link to tracker
      250  a loses its link to wheels
      251  a regains its link to wheels
      405  estimate runs on a, having started from nothing in cycle 305

    Plan 1, from cycle 0, with everything working
      a  9/10  estimate, steer
      sheds nothing

    Totals
      highest load in a cycle: a 9/10
      bus messages missed: 0
      commands that a device refused from a second copy of its task: 0

    """
}

test "the highest load counts warm-up runs, and only those that are made" {
  sample = parse(`
    {"computers": [
      {"name": "obc", "budget": 100, "devices": ["tracker", "wheels"]},
      {"name": "payload", "budget": 100, "devices": ["camera"]}],
    "functions": [
      {"name": "attitude", "essential": true, "tasks": [
        {"name": "estimate", "cost": 25, "devices": ["tracker"], "warmup": 3, "warmup_cost": 40},
        {"name": "steer", "cost": 20, "devices": ["wheels"], "warmup_cost": 35}]},
      {"name": "imaging", "tasks": [
        {"name": "capture", "cost": 30, "devices": ["camera"], "warmup": 2, "warmup_cost": 55}]}],
    "shed_order": ["imaging"]}
    `)
  expect run(sample, one_reset(0, 30)) == """
    Functions
      function  kind       served  interruptions  longest  at the end
      attitude  essential  26/30   1              4        served
      imaging   optional   30/30   0              0        served

    Interruptions
      function  cycles  length  why
      attitude  10-13   4       obc down (1), estimate warming up (3)

    Timeline
      10  obc goes down
      11  obc restarts with its memory wiped
      11  plan 1 takes effect on obc, 11 cycles after it began
      11  steer runs on obc, having started from nothing in cycle 11
      14  estimate runs on obc, having started from nothing in cycle 11

    Plan 1, from cycle 0, with everything working
      obc      45/100  estimate, steer
      payload  30/100  capture
      sheds nothing

    Totals
      highest load in a cycle: obc 60/100, payload 30/100
      bus messages missed: 0
      commands that a device refused from a second copy of its task: 0

    """
}

// Either computer can run `capture`, which costs little while it warms up.
fn camera_pair() -> Craft {
  parse(`
    {"computers": [
      {"name": "obc-a", "budget": 100, "devices": ["camera"]},
      {"name": "obc-b", "budget": 100, "devices": ["camera"]}],
    "functions": [{"name": "imaging", "essential": true, "tasks": [
      {"name": "capture", "cost": 30, "devices": ["camera"], "warmup": 4, "warmup_cost": 10}]}]}
    `)
}

test "a flight that ends with the last warm-up run is charged for no other" {
  expect run(camera_pair(), Scenario { cycles: 21, faults: [fault(:down(0), 10)] }) == """
    Functions
      function  kind       served  interruptions  longest  at the end
      imaging   essential  10/21   1              11       not served

    Interruptions
      function  cycles  length  why
      imaging   10-20   11      obc-a down (7), capture warming up (4)

    Timeline
      10  obc-a goes down
      14  obc-b announces plan 2 for cycle 17, without obc-a
      17  plan 2 takes effect on obc-b

    Plan 1, from cycle 0, with everything working
      obc-a  30/100  capture
      obc-b  0/100
      sheds nothing

    Plan 2, from cycle 17, without obc-a
      obc-b  30/100  capture
      sheds nothing

    Totals
      highest load in a cycle: obc-a 30/100, obc-b 10/100
      bus messages missed: 0
      commands that a device refused from a second copy of its task: 0

    """
}

test "the first run after a warm-up is charged in full" {
  expect run(camera_pair(), Scenario { cycles: 22, faults: [fault(:down(0), 10)] }) == """
    Functions
      function  kind       served  interruptions  longest  at the end
      imaging   essential  11/22   1              11       served

    Interruptions
      function  cycles  length  why
      imaging   10-20   11      obc-a down (7), capture warming up (4)

    Timeline
      10  obc-a goes down
      14  obc-b announces plan 2 for cycle 17, without obc-a
      17  plan 2 takes effect on obc-b
      21  capture runs on obc-b, having started from nothing in cycle 17

    Plan 1, from cycle 0, with everything working
      obc-a  30/100  capture
      obc-b  0/100
      sheds nothing

    Plan 2, from cycle 17, without obc-a
      obc-b  30/100  capture
      sheds nothing

    Totals
      highest load in a cycle: obc-a 30/100, obc-b 30/100
      bus messages missed: 0
      commands that a device refused from a second copy of its task: 0

    """
}

test "a standby pays for no warm-up, before or after it takes over" {
  var sample = camera_pair()
  sample.tasks[0].warmup_cost = 70
  sample.tasks[0].standbys = 1
  expect run(sample, Scenario { cycles: 30, faults: [fault(:down(0), 10)] }) == """
    Functions
      function  kind       served  interruptions  longest  at the end
      imaging   essential  23/30   1              7        served

    Interruptions
      function  cycles  length  why
      imaging   10-16   7       obc-a down (7)

    Timeline
      10  obc-a goes down
      14  obc-b announces plan 2 for cycle 17, without obc-a
      17  plan 2 takes effect on obc-b
      17  capture runs on obc-b, with its state intact

    Plan 1, from cycle 0, with everything working
      obc-a  30/100  capture
      obc-b  30/100  capture (standby)
      sheds nothing

    Plan 2, from cycle 17, without obc-a
      obc-b  30/100  capture
      sheds standby 1 of capture: each copy needs its own computer, and only obc-b can run the task

    Totals
      highest load in a cycle: obc-a 30/100, obc-b 30/100
      bus messages missed: 0
      commands that a device refused from a second copy of its task: 0

    """
}

test "warm-up runs that take turns are charged in their own cycles" {
  faults = [fault(:down(1), 10, 1)]
  expect run(with_costly_turns(), Scenario { cycles: 30, faults }) == """
    Functions
      function  kind       served  interruptions  longest  at the end
      power     essential  30/30   0              0        served
      thermal   essential  29/30   1              1        served
      imaging   essential  24/30   1              6        served
      downlink  essential  28/30   1              2        served

    Interruptions
      function  cycles  length  why
      thermal   10-10   1       payload down (1)
      imaging   10-15   6       payload down (2), capture warming up (4)
      downlink  11-12   2       transmit warming up (2)

    Timeline
      10  payload goes down
      11  payload restarts with its memory wiped
      11  plan 1 takes effect on payload, 11 cycles after it began
      11  heat runs on payload, having started from nothing in cycle 11
      13  transmit runs on payload, having started from nothing in cycle 11
      16  capture runs on payload, having started from nothing in cycle 12

    Plan 1, from cycle 0, with everything working
      obc      15/100  charge
      payload  40/200  heat, capture, transmit
      sheds nothing

    Totals
      highest load in a cycle: obc 15/100, payload 60/200
      bus messages missed: 0
      commands that a device refused from a second copy of its task: 0

    """
}
