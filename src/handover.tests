const early = State { born: 0, runs: 5, updated: 8 }
const late = State { born: 0, runs: 6, updated: 9 }

test "a computer only keeps state that it wants" {
  var slot = Slot.unused
  slot.offer(early)
  expect slot == :unused
  slot.want(3)
  slot.want(4)
  expect slot == :awaited(3)
  slot.offer(early)
  expect slot.run(9, 1, Timing {}) == late
}

test "a late message doesn't set a task back" {
  var slot = Slot.held(late)
  slot.offer(early)
  expect slot == :held(late)
}

test "a task that started from nothing takes up its old state if that turns up" {
  var slot = Slot.awaited(7)
  expect slot.run(9, 1, Timing {}) == State { born: 9, runs: 1, updated: 9 }
  slot.offer(early)
  expect slot == :held(early)
}

test "state is kept until the new primary has caught up" {
  var slot = Slot.held(late)
  slot.hand_over(none)
  slot.hand_over(early)
  expect slot == :held(late)
  slot.hand_over(late)
  expect slot == :unused
}

test "of two states that are equally far on, every computer keeps the older" {
  younger = State { ..early, born: 3 }
  (held, offered) = each((early, younger), (younger, early))
  var slot = Slot.held(held)
  slot.offer(offered)
  expect slot == :held(early)
}
