test "a device obeys the copy with the newest plan, whichever command comes first" {
  stale = Command { computer: 0, plan: PlanId { start: 0, author: 0 } }
  fresh = Command { computer: 1, plan: PlanId { start: 9, author: 1 } }
  expect obeyed([stale, fresh]) == fresh and obeyed([fresh, stale]) == fresh
  expect obeyed([stale]) == stale
  expect obeyed([]) is none
}
