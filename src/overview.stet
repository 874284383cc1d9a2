// Reports on arrangements alone, with no simulation.
import unicode
import ./craft { Craft }
import ./planner { Seat, Survivor }
import ./shedding

pub fn plan(craft: Craft, survivors: [Survivor]) -> Text {
  arrangement = planner.arrange(craft, survivors)
  section("Computers", seating(craft, survivors, arrangement.seats))
    + "\n"
    + section("Shed", shedding.explain(craft, survivors, arrangement))
}

// Returns a line for each survivor, with its load and what it holds.
pub fn seating(craft: Craft, survivors: [Survivor], seats: [Seat]) -> List<Text> {
  aligned(survivors.map(survivor => {
    computer = craft.computers[survivor.computer]
    here = seats.filter(seat => seat.computer == survivor.computer).sorted_by(seat => seat.task)
    load = here.sum(seat => Int(seat.cost(craft)))
    [
      computer.name,
      "{load}/{computer.budget}",
      here.map(seat => seat_label(craft, seat)).join(", "),
    ]
  }))
}

fn seat_label(craft: Craft, seat: Seat) -> Text {
  match seat.role {
    :primary => craft.tasks[seat.task].name
    :standby => "{craft.tasks[seat.task].name} (standby)"
  }
}

pub fn aligned(rows: [List<Text>]) -> List<Text> {
  unicode.format_table(rows, []).lines().map(line => "{line.trim_end()}")
}

pub fn section(title: Str, lines: [Text]) -> Text {
  var text = "{title}\n"
  for line in lines { text.add("  {line}\n") }
  if lines.is_empty() { text.add("  none\n") }
  text
}
