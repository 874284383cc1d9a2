import ./cadence { Cadence }
import ./flights { fault, flight, resets }
import ./node
import ./samples { trio }
import ./scenario { Fault, Scenario }

fn story(faults: [Fault], steering: Cadence = Cadence {}) -> Text {
  var sample = trio()
  sample.tasks[0].cadence = steering
  first_plan = node.first_plan(sample)
  var plans = Archive(first_plan), timeline = Timeline(sample, first_plan.id)
  for snapshot in flight(sample, Scenario { cycles: 40, faults }) {
    plans.note(snapshot)
    timeline.note(sample, plans, snapshot)
  }

  timeline.lines().join("\n")
}

expect story([]) == ""

test "a standby takes over with the state, and a task without one starts from nothing" {
  expect story([fault(:down(0), 5), fault(:down(1), 5)]) == """
    5   a goes down
    5   b goes down
    9   c announces plan 2 for cycle 12, without a, b
    12  plan 2 takes effect on c
    12  steer runs on c, with its state intact
    """
  expect story([fault(:down(1), 5)])
    .ends_with("14  snap runs on c, having started from nothing in cycle 12")
}

test "a standby that missed the last messages has lost some state" {
  expect story([fault(:miss(0, 2), 4, 2), fault(:down(0), 5)])
    .ends_with("12  steer runs on c, with 2 cycles of its state lost")
}

test "each run that's lost counts for a whole period" {
  expect story([fault(:miss(0, 2), 4), fault(:down(0), 11)], Cadence { period: 4, phase: 1 })
    .ends_with("21  steer runs on c, with 8 cycles of its state lost")
}

test "a computer that misses every announcement switches late" {
  expect story([fault(:cut(1, 1), 5), fault(:miss(none, 2), 8, 3)]) == """
    5   b loses its link to camera
    7   a announces plan 2 for cycle 10, without b's link to camera
    8   the bus starts losing all messages to c
    10  plan 2 takes effect on a, b
    11  the bus stops losing all messages to c
    11  plan 2 takes effect on c, 1 cycle after it began
    11  snap runs on c, with its state intact
    """
}

test "a task that was shed starts from nothing when it returns" {
  text = story([fault(:cut(2, 1), 0), fault(:cut(1, 1), 10, 10)])
  expect text.contains("20  b regains its link to camera")
  expect text.ends_with("27  snap runs on b, having started from nothing in cycle 25")
}

test "a fault isn't over while another like it lasts" {
  expect story([fault(:down(2), 5, 2), fault(:down(2), 6, 1)]).count("c goes down") == 1
  expect story([fault(:down(2), 5, 2), fault(:down(2), 5, 1)]).contains("7  c restarts")
}

test "a task that was shed from the first plan has no state to lose" {
  run = Run {
    computer: 0,
    plan: PlanId { start: 7, author: 0 },
    state: handover.State { born: 7, runs: 1, updated: 7 },
  }

  expect state_damage(none, run, 1) == "having started from nothing in cycle 7"
}

test "a computer is said to be given up for its resets, just once" {
  text = story(resets(0, 2, 4, 9))
  expect text.count("gives up") == 1 and text.contains("""
    11  a restarts with its memory wiped
    11  plan 1 takes effect on a, 11 cycles after it began
    12  b gives up a because of its repeated resets
    13  b announces plan 2 for cycle 16, without a
    """)
}

test "that's said even if the computer had already been planned without for its silence" {
  text = story([0, 8, 16, 24].map(at => fault(:down(0), craft.Cycles(at), 5)))
  expect text.count("gives up") == 1 and text.contains("22  b gives up a because")
}
