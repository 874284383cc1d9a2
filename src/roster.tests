import ./craft { positions }

// Runs the computers up to and including cycle `last`. From cycle 10 on, a status only arrives if
// `arrives(from, to)`.
fn rosters_at(last: Int, count: Size, arrives: fn(Size, Size) -> Bool) -> List<Roster> {
  var rosters = positions(count).map(me => Roster(me, 3, 0)), sent = List<Frozen<Status>>()
  for cycle in 0..=last {
    on_bus = sent.take()
    for me, edit roster in rosters {
      arrived =
        on_bus.filter(status => status.sender != me and (cycle < 10 or arrives(status.sender, me)))
      roster.update(cycle, [], arrived)
      sent.push(Frozen.of(roster.status(cycle, [], none)))
    }
  }

  rosters
}

// The group of each computer that leads.
fn led_groups(last: Int, count: Size, arrives: fn(Size, Size) -> Bool) -> List<List<Size>> {
  rosters_at(last, count, arrives)
    .filter(roster => roster.leads(last, none))
    .map(roster => roster.group.map(member => member.computer))
}

test "nobody leads before it has listened, and then only the first computer does" {
  expect led_groups(each(0..5), 3, (_, _) => true) == []
  expect led_groups(5, 3, (_, _) => true) == [[0, 1, 2]]
  expect rosters_at(5, 3, (_, _) => true)[0].leads(5, none)
}

test "a computer is given up after three silent cycles, and not before" {
  expect rosters_at(11, 3, (from, _) => from != 2)[0].group.size == 3
  expect rosters_at(12, 3, (from, _) => from != 2)[0].group.size == 2
  expect led_groups(13, 3, (from, _) => from != 2) == [[0, 1]]
}

test "a computer that can't be heard gives way" {
  expect led_groups(20, 3, (from, _) => from != 0) == [[1, 2]]
  expect led_groups(20, 2, (from, _) => from != 0) == [[1]]
}

test "a deaf computer is left out by the others" {
  expect led_groups(20, 3, (_, to) => to != 0) == [[0], [1, 2]]
}

test "when two computers miss each other, the one that hears both leads" {
  expect led_groups(each(14..20), 3, (from, to) => from + to != 1) == [[0, 1, 2]]
}
