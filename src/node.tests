import ./cadence { Cadence }
import ./samples { trio, wheel }

fn frame_from(sender: Size, plans: [Frozen<Plan>], states: [State?]) -> Frozen<Frame> {
  status = Status {
    sender,
    devices: [0, 1],
    hears: [0, 1, 2],
    group: [0, 1, 2],
    is_listening: false,
    plan: plans.last(),
    standing: :current,
  }

  Frozen.of(Frame { status: Frozen.of(status), plans, states })
}

fn plan_without(failed: [Size], start: Int) -> Frozen<Plan> {
  survivors = planner.survivors_without(trio(), failed)
  arrangement = planner.arrange(trio(), survivors)
  Frozen.of(Plan { id: PlanId { start, author: survivors[0].computer }, arrangement })
}

// From cycle 1, all of the trio are planned for, but this one has no work.
fn plan_with_nothing_for(idle: Size) -> Frozen<Plan> {
  var plan = plan_without([idle], 1).into_owned()
  plan.arrangement.terms.survivors = planner.survivors_without(trio(), [])
  Frozen.of(plan)
}

fn launched(me: Size) -> Node { Node.launch(trio(), me, first_plan(trio())) }

fn activities(outcome: Outcome) -> List<Activity> { outcome.jobs.map(job => job.activity) }

test "the trio starts as its description says" {
  expect first_plan(trio()).arrangement.seats
      .sorted_by(seat => seat.computer)
      .map(seat => (seat.task, seat.role))
    == [(0, :primary), (1, :primary), (0, :standby)]
}

test "a task stops in the very cycle that its device is out of reach" {
  var node = launched(0)
  expect activities(node.step(trio(), 0, [wheel], []))
    == [:working(State { born: -1, runs: 5, updated: 0 })]
  expect node.step(trio(), 1, [], []).jobs == []
}

test "one frame is enough to switch in the plan's own cycle" {
  var node = launched(2)
  next = plan_without([0], 3)
  expect node.step(trio(), 1, [0, 1], [frame_from(1, [next], [none, none])]).plan
    == first_plan(trio())
  expect node.step(trio(), 2, [0, 1], []).plan == first_plan(trio())
  expect node.step(trio(), 3, [0, 1], []).plan == next
}

test "a plan that leaves this computer out isn't followed" {
  var node = launched(2)
  failed: List<Size> = each([1, 2], [2])
  inbox = [frame_from(1, [plan_without(failed, 1)], [none, none])]
  expect node.step(trio(), 1, [0, 1], inbox).plan == first_plan(trio())
}

test "after a reset, a task waits for the computer that may have its state" {
  var node = Node.boot(trio(), 0, 20)
  plan = first_plan(trio())
  expect node.step(trio(), 20, [wheel], []).jobs == []
  expect activities(node.step(trio(), 21, [wheel], [frame_from(2, [plan], [none, none])]))
    == [:awaiting_state]
  from_standby = frame_from(1, [plan], [State { born: -1, runs: 24, updated: 19 }, none])
  expect activities(node.step(trio(), 22, [wheel], [from_standby]))
    == [:working(State { born: -1, runs: 25, updated: 22 })]
}

test "a computer that hears nobody plans for itself, and gives notice" {
  var node = Node.boot(trio(), 1, 20)
  outcomes = List.filled_by(13, at => node.step(trio(), 20 + at, [0, 1], []))
  expect outcomes.filter_map(outcome => outcome.announced?.id) == [PlanId { start: 28, author: 1 }]
  expect outcomes.find_where(outcome => activities(outcome) == [:warming_up]) == 8
  expect activities(outcomes[12]) == [:working(State { born: 28, runs: 5, updated: 32 })]
}

test "a task waits for its state for just `silence` cycles" {
  var node = Node.boot(trio(), 0, 20)
  inbox = [frame_from(2, [first_plan(trio())], [none, none])]
  expect List.filled_by(4, at => node.step(trio(), 20 + at, [wheel], inbox).jobs[0].activity)
    == [:awaiting_state, :awaiting_state, :awaiting_state, :warming_up]
}

test "a task's state is sent until its new primary has it, whoever else does" {
  snap: Size = 1
  var node = launched(1)
  state = node.step(trio(), 0, [0, 1], []).frame.states[snap]
  moved = plan_with_nothing_for(1)
  expect state is not none and moved.primary_of(snap) == 2
  expect node.step(trio(), 1, [0, 1], [frame_from(0, [moved], [none, state])]).frame.states[snap]
    == state
  expect node.step(trio(), 2, [0, 1], [frame_from(2, [moved], [none, none])]).frame.states[snap]
    == state
  expect node.step(trio(), 3, [0, 1], [frame_from(2, [moved], [none, state])]).frame.states[snap]
    is none
}

test "a new primary hasn't caught up if its state will expire before the task is due" {
  snap: Size = 1
  var sample = trio()
  sample.tasks[snap].cadence = Cadence { period: 10 }
  var node = Node.launch(sample, 1, first_plan(sample))
  state = node.step(sample, 0, [0, 1], []).frame.states[snap]
  moved = plan_with_nothing_for(1)
  (updated, expected) = each((-60, state), (-59, none))
  inbox = [frame_from(2, [moved], [none, State { born: -1, runs: 500, updated }])]
  expect state is not none and node.step(sample, 1, [0, 1], inbox).frame.states[snap] == expected
}

test "a restarted computer that has to plan leaves the tasks where the others' plan has them" {
  var node = Node.boot(trio(), 0, 20)
  theirs = plan_without([0], 9)
  inbox = [frame_from(1, [theirs], [none, none]), frame_from(2, [theirs], [none, none])]
  [mine] = List
      .filled_by(6, at => node.step(trio(), 20 + at, [wheel], inbox))
      .filter_map(outcome => outcome.announced)
    else panic("one plan")
  expect mine.includes(0) and Set.of(mine.arrangement.seats) == Set.of(theirs.arrangement.seats)
}

test "a state that's further on replaces another only until it expires" {
  var node = launched(0)
  for cycle in 0..100 { _ = node.step(trio(), cycle, [wheel], []) }
  (updated, runs) = each((40, 501), (39, 105))
  inbox = [frame_from(2, [], [State { born: -1, runs: 500, updated }, none])]
  expect activities(node.step(trio(), 100, [wheel], inbox))
    == [:working(State { born: -1, runs, updated: 100 })]
}

test "launch state counts as updated in cycle -1, and holding it doesn't refresh it" {
  var standby = launched(2)
  inbox = [0, 1].map(sender => frame_from(Size(sender), [first_plan(trio())], [none, none]))
  sent = List.filled_by(70, cycle => standby.step(trio(), cycle, [0, 1], inbox).frame.states[0])
  expect sent.find_where(state => state is none) == 60
}

test "with a period, launch state counts as updated a period before the first due cycle" {
  var sample = trio()
  sample.tasks[0].cadence = Cadence { period: 100, phase: 7 }
  var standby = Node.launch(sample, 2, first_plan(sample))
  inbox = [0, 1].map(sender => frame_from(Size(sender), [first_plan(sample)], [none, none]))
  sent = List.filled_by(70, cycle => standby.step(sample, cycle, [0, 1], inbox).frame.states[0])
  expect sent[0]?.updated == -93 and sent.find_where(state => state is none) == 67
}

test "between runs, a computer says that a task is warm only if its next run will count" {
  var sample = trio()
  sample.tasks[0].cadence = Cadence { period: 100, phase: 2 }
  var node = Node.launch(sample, 0, first_plan(sample))
  inbox = [1, 2].map(sender => frame_from(Size(sender), [first_plan(sample)], [none, none]))
  expect node.step(sample, 1, [wheel], inbox).frame.words[0].working == [0]

  // Once it has missed a run, its state will expire before the next.
  _ = node.step(sample, 2, [], inbox)
  expect node.step(sample, 3, [wheel], inbox).frame.words[0].working == []
}
