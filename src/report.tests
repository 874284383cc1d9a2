import ./flights { fault }
import ./samples { parse, periodic_pair, trio }
import ./scenario { Fault }

// The part of a 30-cycle flight's report that has this title.
fn part(title: Str, faults: [Fault]) -> Text {
  text = run(trio(), Scenario { cycles: 30, faults })
  "{(text.split_text("\n\n").first_where(each => each.starts_with(title)) else "").trim_end()}"
}

test "a flight with no faults has no interruptions" {
  expect part("Interruptions", []) == "Interruptions\n  none"
}

test "each function's interruptions are totaled, and then listed" {
  faults = [fault(:down(0), 2, 1), fault(:down(1), 5), fault(:down(2), 20)]
  expect part("Functions", faults) == """
    Functions
      function  kind       served  interruptions  longest  at the end
      pointing  essential  29/30   1              1        served
      imaging   optional   11/30   2              10       not served
    """
  expect part("Interruptions", faults) == """
    Interruptions
      function  cycles  length  why
      pointing  2-2     1       a down (1)
      imaging   5-13    9       b down (7), snap warming up (2)
      imaging   20-29   10      c down (7), shed (3)
    """
}

test "the totals count what a split bus cost" {
  // From cycle 20, a is deaf. In the plan for 27, c takes over `steer` and b stands by for it.
  expect part("Totals", [fault(:miss(none, 0), 20)]) == """
    Totals
      highest load in a cycle: a 6/10, b 6/10, c 6/10
      bus messages missed: 20
      commands that a device refused from a second copy of its task: 3
    """
}

test "the highest load is that of any cycle, and not of the last" {
  expect part("Totals", [fault(:cut(0, 0), 5)]).contains("a 6/10")
}

test "only a fault in a due cycle interrupts a task" {
  faults = [fault(:down(0), 10, 1), fault(:cut(1, 1), 21, 1), fault(:cut(1, 1), 30, 1)]
  expect run(periodic_pair(), Scenario { cycles: 40, faults }) == """
    Functions
      function  kind       served  interruptions  longest  at the end
      attitude  essential  40/40   0              0        served
      imaging   optional   38/40   1              2        served
      downlink  optional   40/40   0              0        served

    Interruptions
      function  cycles  length  why
      imaging   21-22   2       capture cut off on b (2)

    Timeline
      10  a goes down
      11  a restarts with its memory wiped
      11  plan 1 takes effect on a, 11 cycles after it began
      21  b loses its link to camera
      22  b regains its link to camera
      30  b loses its link to camera
      31  b regains its link to camera

    Plan 1, from cycle 0, with everything working
      a  8/10  steer
      b  9/10  steer (standby), capture, transmit
      sheds nothing

    Totals
      highest load in a cycle: a 8/10, b 9/10
      bus messages missed: 0
      commands that a device refused from a second copy of its task: 0

    """
}

test "a function takes its reason from the first of its tasks that's unserved" {
  sample = parse(`
    {"computers": [{"name": "a", "budget": 10, "devices": ["tracker", "wheels"]}],
    "functions": [{"name": "attitude", "essential": true, "tasks": [
      {"name": "estimate", "cost": 5, "devices": ["tracker"], "period": 100, "phase": 5, "warmup": 1},
      {"name": "steer", "cost": 4, "devices": ["wheels"]}]}]}
    `)
  faults = [fault(:cut(0, 1), 204, 1), fault(:cut(0, 0), 205, 1), fault(:cut(0, 1), 250, 1)]
  expect run(sample, Scenario { cycles: 500, faults }) == """
    Functions
      function  kind       served   interruptions  longest  at the end
      attitude  essential  299/500  1              201      served

    Interruptions
      function  cycles   length  why
      attitude  204-404  201     steer cut off on a (1), estimate cut off on a (100), estimate warming up (100)

    Timeline
      204  a loses its link to wheels
      205  a regains its link to wheels
      205  a loses its link to tracker
      206  a regains its link to tracker
      250  a loses its link to wheels
      251  a regains its link to wheels
      405  estimate runs on a, having started from nothing in cycle 305

    Plan 1, from cycle 0, with everything working
      a  9/10  estimate, steer
      sheds nothing

    Totals
      highest load in a cycle: a 9/10
      bus messages missed: 0
      commands that a device refused from a second copy of its task: 0

    """
}
