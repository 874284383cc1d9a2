fn plan(start: Int, author: Size) -> Frozen<Plan> {
  arrangement = Arrangement {
    terms: planner.Terms { survivors: [] },
    kept: [],
    shed: [],
    seats: [],
  }

  Frozen.of(Plan { id: PlanId { start, author }, arrangement })
}

fn agenda_of(known: [Frozen<Plan>]) -> Agenda {
  var agenda = Agenda.empty()
  for each_plan in known { agenda.learn(each_plan) }
  agenda
}

test "each plan takes over in its own cycle, in whatever order they were learned" {
  agenda = agenda_of([plan(7, 0), plan(2, 0), plan(5, 1)])
  expect [1, 2, 4, 5, 6, 7, 99].map(cycle => agenda.in_force(cycle)?.id.start else -1)
    == [-1, 2, 2, 5, 5, 7, 7]
  expect agenda.newest() == plan(7, 0)
}

test "of two plans for one cycle, the first computer's wins" {
  expect agenda_of([plan(5, 1), plan(5, 0), plan(5, 2)]).in_force(5) == plan(5, 0)
}

test "a plan is kept once, and until it's replaced" {
  var agenda = agenda_of([plan(2, 0), plan(5, 0), plan(5, 0), plan(7, 0)])
  agenda.forget_replaced(6)
  expect agenda.plans == [plan(5, 0), plan(7, 0)]
}

test "the plan that a stopgap stands in for is kept until a regular one replaces both" {
  stopgap = Frozen.of(Plan { ..plan(5, 0).into_owned(), is_stopgap: true })
  var agenda = agenda_of([plan(1, 0), plan(2, 0), stopgap])
  agenda.forget_replaced(6)
  expect agenda.plans == [plan(2, 0), stopgap] and agenda.in_force(6) == stopgap
  expect agenda.regular() == plan(2, 0) and agenda.stopgap() == stopgap

  agenda.learn(plan(7, 0))
  agenda.forget_replaced(7)
  expect agenda.plans == [plan(7, 0)] and agenda.stopgap() is none
}
