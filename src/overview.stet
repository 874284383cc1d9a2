// Reports on arrangements alone, with no simulation.
import unicode
import ./cadence { frame_of, peak_load }
import ./craft { Craft, positions }
import ./planner { Seat, Shed, Survivor }
import ./shedding

pub fn plan(craft: Craft, survivors: [Survivor]) -> Text {
  arrangement = planner.arrange(craft, survivors)
  section("Computers", seating(craft, survivors, arrangement.seats))
    + "\n"
    + section("Shed", shedding.explain(craft, arrangement))
}

// The same arrangement, with a section for each cycle of the frame.
pub fn schedule(craft: Craft, survivors: [Survivor]) -> Text {
  seats = planner.arrange(craft, survivors).seats
  frame = frame_of(craft.tasks.map(task => task.cadence.period))
    else panic("a spacecraft's frame is checked when it's read")
  sections = positions(frame).map(cycle => {
    due = seats.filter(seat => seat.is_due(craft, cycle))
    section("Cycle {cycle}", seating(craft, survivors, due))
  })

  sections.join("\n")
}

// A table of what's shed, for each way that up to `most_failures` computers can fail.
pub fn survey(craft: Craft, most_failures: Size) -> Text {
  var rows: List<List<Text>> = [
    ["failed", "essential functions shed", "optional functions shed", "standbys shed"],
  ]
  for failed in failure_sets(craft.computers.size, most_failures) {
    shed = planner.arrange(craft, planner.survivors_without(craft, failed)).shed
    functions = shed.filter(each => each.want is :function(_))
    rows.push([
      if failed.is_empty() { "-" } else { craft.computer_names(failed) },
      labels(craft, functions.filter(each => each.want.is_essential_function(craft))),
      labels(craft, functions.filter(each => not each.want.is_essential_function(craft))),
      "{shed.size - functions.size}",
    ])
  }

  unicode.format_table(rows, [])
}

// The sets of at most `most` computers, with the smaller sets first.
fn failure_sets(computer_count: Size, most: Size) -> List<List<Size>> {
  var sets: List<List<Size>> = [[]], next = 0
  while next < sets.size and sets[next].size < most {
    smaller = copy sets[next]
    for computer in positions(computer_count) {
      if smaller.all(each => each < computer) { sets.push(copy smaller + [computer]) }
    }

    next += 1
  }

  sets
}

fn labels(craft: Craft, shed: [Shed]) -> Text {
  if shed.is_empty() { return "-" }
  shed
    .map(each => each.want.label(craft) + if each.cause == :no_room { "" } else { " (unsettled)" })
    .join(", ")
}

// Returns a line for each survivor, with what it holds and its load in its busiest cycle.
pub fn seating(craft: Craft, survivors: [Survivor], seats: [Seat]) -> List<Text> {
  aligned(survivors.map(survivor => {
    computer = craft.computers[survivor.computer]
    here = seats.filter(seat => seat.computer == survivor.computer).sorted_by(seat => seat.task)
    load = peak_load(here.map(seat => seat.demand(craft)))
    [
      computer.name,
      "{load}/{computer.budget}",
      here.map(seat => seat_label(craft, seat)).join(", "),
    ]
  }))
}

fn seat_label(craft: Craft, seat: Seat) -> Text {
  match seat.role {
    :primary => craft.tasks[seat.task].name
    :standby => "{craft.tasks[seat.task].name} (standby)"
  }
}

pub fn aligned(rows: [List<Text>]) -> List<Text> {
  unicode.format_table(rows, []).lines().map(line => "{line.trim_end()}")
}

pub fn section(title: Str, lines: [Text]) -> Text {
  var text = "{title}\n"
  for line in lines { text.add("  {line}\n") }
  if lines.is_empty() { text.add("  none\n") }
  text
}

expect failure_sets(3, 0) == [[]]
expect failure_sets(3, 9) == [[], [0], [1], [2], [0, 1], [0, 2], [1, 2], [0, 1, 2]]
