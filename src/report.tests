import ./flights { fault }
import ./samples { trio }
import ./scenario { Fault }

// The part of a 30-cycle flight's report that has this title.
fn part(title: Str, faults: [Fault]) -> Text {
  text = run(trio(), Scenario { cycles: 30, faults })
  "{(text.split_text("\n\n").first_where(each => each.starts_with(title)) else "").trim_end()}"
}

test "a flight with no faults has no interruptions" {
  expect part("Interruptions", []) == "Interruptions\n  none"
}

test "each function's interruptions are totaled, and then listed" {
  faults = [fault(:down(0), 2, 1), fault(:down(1), 5), fault(:down(2), 20)]
  expect part("Functions", faults) == """
    Functions
      function  kind       served  interruptions  longest  at the end
      pointing  essential  29/30   1              1        served
      imaging   optional   11/30   2              10       not served
    """
  expect part("Interruptions", faults) == """
    Interruptions
      function  cycles  length  why
      pointing  2-2     1       a down (1)
      imaging   5-13    9       b down (7), snap warming up (2)
      imaging   20-29   10      c down (7), shed (3)
    """
}

test "the totals count what a split bus cost" {
  // From cycle 20, a is deaf. In the plan for 27, c takes over `steer` and b stands by for it.
  expect part("Totals", [fault(:miss(none, 0), 20)]) == """
    Totals
      highest load in a cycle: a 6/10, b 6/10, c 6/10
      bus messages missed: 20
      commands that a device refused from a second copy of its task: 3
    """
}
