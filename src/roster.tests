import ./craft { positions }
import ./planner { Arrangement }
import ./plans { PlanId }

// Runs the computers up to and including cycle `last`. From cycle 10 on, a status only arrives if
// `arrives(from, to)`.
fn rosters_at(last: Int, count: Size, arrives: fn(Size, Size) -> Bool) -> List<Roster> {
  var rosters = positions(count).map(me => Roster(me, 3, 0)), sent = List<Frozen<Status>>()
  for cycle in 0..=last {
    on_bus = sent.take()
    for me, edit roster in rosters {
      arrived =
        on_bus.filter(status => status.sender != me and (cycle < 10 or arrives(status.sender, me)))
      roster.update(cycle, [], arrived, _ => [], (edit _) => {})
      sent.push(Frozen.of(roster.status(cycle, [], none)))
    }
  }

  rosters
}

// The group of each computer that leads.
fn led_groups(last: Int, count: Size, arrives: fn(Size, Size) -> Bool) -> List<List<Size>> {
  rosters_at(last, count, arrives)
    .filter(roster => roster.leads(last, none))
    .map(roster => roster.group.map(member => member.computer))
}

test "nobody leads before it has listened, and then only the first computer does" {
  expect led_groups(each(0..5), 3, (_, _) => true) == []
  expect led_groups(5, 3, (_, _) => true) == [[0, 1, 2]]
  expect rosters_at(5, 3, (_, _) => true)[0].leads(5, none)
}

test "a computer is given up after three silent cycles, and not before" {
  expect rosters_at(11, 3, (from, _) => from != 2)[0].group.size == 3
  expect rosters_at(12, 3, (from, _) => from != 2)[0].group.size == 2
  expect led_groups(13, 3, (from, _) => from != 2) == [[0, 1]]
}

test "a computer that can't be heard gives way" {
  expect led_groups(20, 3, (from, _) => from != 0) == [[1, 2]]
  expect led_groups(20, 2, (from, _) => from != 0) == [[1]]
}

test "a deaf computer is left out by the others" {
  expect led_groups(20, 3, (_, to) => to != 0) == [[0], [1, 2]]
}

test "when two computers miss each other, the one that hears both leads" {
  expect led_groups(each(14..20), 3, (from, to) => from + to != 1) == [[0, 1, 2]]
}

// The status of a computer that's in touch with computer 1 alone.
fn partner(sender: Size) -> Status {
  Status {
    sender,
    devices: [],
    hears: [1],
    group: [sender, 1],
    is_listening: false,
    plan: none,
    standing: :unsure,
  }
}

// Computer 1, once it has heard these statuses in each cycle up to 9.
fn having_heard(statuses: [Status]) -> Roster {
  var roster = Roster(1, 3, 0)
  for cycle in 0..=9 {
    roster.update(cycle, [], statuses.map(status => Frozen.of(status)), _ => [], (edit _) => {})
  }

  roster
}

fn plan_for(computers: [Size], start: Int) -> Frozen<Plan> {
  Frozen.of(Plan {
    id: PlanId { start, author: computers[0] },
    arrangement: Arrangement {
      terms: planner.Terms {
        survivors: computers.map(computer => Survivor { computer, devices: [] }),
      },
      kept: [],
      shed: [],
      seats: [],
    },
  })
}

test "nobody waits for a computer that has just restarted to lead" {
  expect not having_heard([partner(0)]).leads(9, none)
  expect having_heard([Status { ..partner(0), is_listening: true }]).leads(9, none)
}

test "a larger group outranks a computer, as does one that can't hear it, but not an equal" {
  expect having_heard([Status { ..partner(0), group: [0, 1, 2] }]).is_outranked(none)
  expect having_heard([Status { ..partner(0), hears: [], group: [0] }]).is_outranked(none)
  expect not having_heard([partner(0)]).is_outranked(none)
}

test "a plan is deserted only when one of its own computers has moved on" {
  roster = having_heard([Status { ..partner(0), plan: plan_for([0], 5) }])
  expect roster.standing(plan_for([0, 1], 4)) == :deserted
  expect roster.standing(plan_for([0, 1], 6)) == :current
  expect roster.standing(plan_for([1, 2], 4)) == :unsure
  expect roster.standing(none) == :deserted
}

test "a group isn't calm while it changes, or while a member is silent or has just started" {
  expect having_heard([partner(0)]).is_calm(9)
  expect not having_heard([Status { ..partner(0), is_listening: true }]).is_calm(9)

  var roster = having_heard([partner(0)])
  roster.update(
    10,
    [],
    each([], [Frozen.of(Status { ..partner(0), devices: [0] })]),
    _ => [],
    (edit _) => {},
  )
  expect not roster.is_calm(10)
}

test "a computer outside the group can't keep it from being calm" {
  outsider = Status { ..partner(0), hears: [], group: [0], is_listening: true }
  expect having_heard([outsider]).is_calm(9)
}

test "a rival is out of touch if it's heard here or has a follower here, and isn't in the group" {
  expect having_heard([Status { ..partner(0), hears: [], group: [0] }]).is_out_of_touch(0)
  expect having_heard([Status { ..partner(0), hears: [1, 2], group: [0, 1, 2] }]).is_out_of_touch(2)
  expect not having_heard([Status { ..partner(0), hears: [1, 2] }]).is_out_of_touch(2)
  expect not having_heard([partner(0)]).is_out_of_touch(0)
}

test "only a message from that cycle or later counts as heard since" {
  expect having_heard([partner(0)]).has_heard_since(0, 9)
  expect not having_heard([partner(0)]).has_heard_since(0, 10)
}
