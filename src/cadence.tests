test "a task is due when the cycle, divided by its period, leaves its phase" {
  expect positions(12).filter(cycle => Cadence { period: 4, phase: 1 }.is_due(cycle)) == [1, 5, 9]
  expect Cadence {}.is_due(each(0, 1, 3_999_999_999))
}

test "the next due cycle may be this one" {
  expect positions(7).map(cycle => Cadence { period: 4, phase: 1 }.next_due(cycle))
    == [1, 1, 5, 5, 5, 5, 9]
}

test "the frame is the least common multiple of the periods, up to 1,000" {
  expect frame_of([]) == 1 and frame_of([4, 6, 2, 1]) == 12 and frame_of([8, 125]) == 1000
  expect frame_of([77, 13]) is none and frame_of([4_000_000_000, 3_999_999_999, 7]) is none
}

test "tasks that take turns have a critical cycle each, and tasks that all meet have one" {
  turns = positions(3)
    .map(at => Demand { cost: Load(at), cadence: Cadence { period: 100, phase: Cycles(at) } })
  expect critical_cycles(turns) == [2, 1, 0] and peak_load(turns) == 2
  meeting = [2, 3, 5].map(period => Demand {
    cost: 1,
    cadence: Cadence { period: SomeCycles(period), phase: Cycles(period - 1) },
  })

  expect critical_cycles(meeting) == [29] and peak_load(meeting) == 3
}
