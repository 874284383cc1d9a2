import ./handover { State }
import ./node
import ./roster { Status }
import ./samples { with_long_warmup }

const estimate: Size = 0

// Whether a computer with this slot for `estimate` finds it ready, and whether it finds it cold,
// once the other has said this of it. The plan has it on computer 0.
fn judged(me: Size, slot: Slot, working: [Size] = [], held_up: [Size] = []) -> (Bool, Bool) {
  sample = with_long_warmup()
  plan = node.first_plan(sample)
  status = Status {
    sender: Size(1 - me),
    devices: [],
    hears: [me],
    group: [0, 1],
    is_listening: false,
    plan,
    standing: :current,
  }

  var heard = Hearsay(sample, me)
  heard.learn(10, [Frozen.of(Word { cycle: 9, status: Frozen.of(status), working, held_up })])
  slots: List<Slot> = [slot, :unused, :unused]
  view = Warmth { craft: sample, cycle: 10, me, slots, hearsay: heard }
  (view.has_ready_copy(estimate), view.cold_essentials(plan) == [estimate])
}

test "a task is ready once it has made all of its warm-up runs, here or on another computer" {
  expect judged(0, :held(State { born: 0, runs: 499, updated: 9 })) == (false, true)
  expect judged(0, :held(State { born: 0, runs: 500, updated: 9 })) == (true, false)
  expect judged(1, :unused, working: [estimate]) == (true, false)
}

test "another computer's copy that's held up is neither ready nor cold" {
  expect judged(1, :unused, held_up: [estimate]) == (false, false)
}

test "another computer's copy doesn't spare this one its warm-up" {
  expect judged(0, :unused, working: [estimate]) == (true, true)
}
