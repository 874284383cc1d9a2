// Flies a scenario, and reports on what became of each function.
import ./archive { Archive }
import ./craft { Craft, positions }
import ./node
import ./overview { aligned, section }
import ./scenario { Scenario }
import ./service { Interruption, Verdicts }
import ./simulation { Snapshot }
import ./timeline { Timeline }
import ./workload

// What's kept of a flight. The snapshots aren't, so a long flight needs little memory.
type Log {
  interruptions: List<List<Interruption>>,  // for each function
  verdicts: Verdicts,
  archive: Archive,
  timeline: Timeline,
  peak_loads: List<Int>,  // for each computer
  frames_missed: Int = 0,
  commands_refused: Int = 0,
}

pub fn run(craft: Craft, scenario: Scenario) -> Text {
  proved require craft.has_one_task_per_device()

  first_plan = node.first_plan(craft)
  var log = Log {
    interruptions: List.filled(craft.functions.size, List<Interruption>()),
    verdicts: Verdicts(craft, first_plan),
    archive: Archive(first_plan),
    timeline: Timeline(craft, first_plan.id),
    peak_loads: List.filled(craft.computers.size, 0),
  }

  simulation.fly(craft, scenario, first_plan, snapshot => log.note(craft, snapshot))
  var sections: List<Text> = [
    section("Functions", log.function_table(craft, scenario.cycles)),
    section("Interruptions", log.interruption_table(craft)),
    section("Timeline", log.timeline.lines()),
  ]
  sections += log.archive.sections(craft)
  sections.push(section("Totals", log.totals(craft)))
  sections.join("\n")
}

fn Log.note(edit self, craft: Craft, snapshot: Snapshot) {
  @archive.note(snapshot)
  @timeline.note(craft, @archive, snapshot)
  @verdicts.note(craft, snapshot)
  for function in positions(craft.functions.size) {
    if @verdicts.obstacle(function) is some(obstacle) {
      service.record(edit @interruptions[function], snapshot.cycle, obstacle)
    }
  }

  for computer, maybe_outcome in snapshot.outcomes {
    outcome = maybe_outcome else continue
    load = workload.load(craft, outcome.jobs)
    @peak_loads[computer] = max(@peak_loads[computer], load)
  }

  @frames_missed += snapshot.frames_missed
  for traffic in snapshot.devices {
    @commands_refused += traffic.sent.count(command => command != traffic.obeyed)
  }
}

fn Log.function_table(self, craft: Craft, cycles: Int) -> List<Text> {
  var rows: List<List<Text>> = [
    ["function", "kind", "served", "interruptions", "longest", "at the end"],
  ]
  for at, function in craft.functions {
    lengths = @interruptions[at].map(interruption => interruption.cycles())
    rows.push([
      function.name,
      if function.is_essential { "essential" } else { "optional" },
      "{cycles - lengths.sum()}/{cycles}",
      "{lengths.size}",
      "{lengths.max() else 0}",
      if @interruptions[at].last()?.last == cycles - 1 { "not served" } else { "served" },
    ])
  }

  aligned(rows)
}

fn Log.interruption_table(self, craft: Craft) -> List<Text> {
  var rows = List<List<Text>>()
  for at, function in craft.functions {
    for each in @interruptions[at] {
      stretches =
        each.stretches.map(stretch => "{stretch.obstacle.label(craft)} ({stretch.cycles})")
      rows.push([
        function.name,
        "{each.first}-{each.last}",
        "{each.cycles()}",
        stretches.join(", "),
      ])
    }
  }

  if rows.is_empty() { return [] }
  rows.insert(0, ["function", "cycles", "length", "why"])
  aligned(rows)
}

fn Log.totals(self, craft: Craft) -> List<Text> {
  peaks = positions(craft.computers.size).map(at => {
    "{craft.computers[at].name} {@peak_loads[at]}/{craft.computers[at].budget}"
  })

  [
    "highest load in a cycle: {peaks.join(", ")}",
    "bus messages missed: {@frames_missed}",
    "commands that a device refused from a second copy of its task: {@commands_refused}",
  ]
}
