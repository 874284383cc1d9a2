// The plans that were made in a flight, and what each of them shed.
import ./craft { Craft, positions }
import ./overview { section }
import ./planner { Shed, Terms }
import ./plans { Plan, PlanId }
import ./shedding
import ./simulation { Snapshot }

data Entry { number: Int, plan: Frozen<Plan>, was_followed: Bool = false }

pub type Archive { entries: Map<PlanId, Entry> = Map() }

pub fn Archive.new(first_plan: Frozen<Plan>) -> Archive {
  var archive = Archive {}
  archive.add(first_plan)
  archive
}

fn Archive.add(edit self, plan: Frozen<Plan>) {
  @entries[plan.id] = Entry { number: @entries.size + 1, plan }
}

pub fn Archive.note(edit self, snapshot: Snapshot) {
  for maybe_outcome in snapshot.outcomes {
    outcome = maybe_outcome else continue
    if outcome.announced is some(plan) { @add(plan) }
    if outcome.plan is some(plan) { @entries[plan.id].was_followed = true }
  }
}

// Plans are numbered from 1, in the order that they were announced.
pub fn Archive.number_of(self, id: PlanId) -> Int { @entries[id].number }

// A section for each plan that any computer followed. Where the same work is shed on the same
// terms, it's only explained once.
pub fn Archive.sections(self, craft: Craft) -> List<Text> {
  var sections = List<Text>(), explained_in = Map<(Terms, List<Shed>), Int>()
  for id, entry in @entries {
    if not entry.was_followed { continue }
    plan = entry.plan
    situation = (copy plan.arrangement.terms, copy plan.arrangement.shed)
    var lines = overview.seating(craft, plan.survivors(), plan.arrangement.seats)
    if plan.arrangement.shed.is_empty() {
      lines.push("sheds nothing")
    } else if explained_in.get(situation) is some(earlier) {
      lines.push("sheds what plan {earlier} does, for the same reasons")
    } else {
      lines += shedding.explain(craft, plan.arrangement).map(why => "sheds {why}")
      explained_in[situation] = entry.number
    }

    title = "Plan {entry.number}, from cycle {id.start}, {premises(craft, plan)}"
    sections.push(section(title, lines))
  }

  sections
}

// What the plan does without, and which warm-ups it allows for.
pub fn premises(craft: Craft, plan: Plan) -> Text {
  terms = plan.arrangement.terms
  var tasks = Set.of(terms.warming)
  if terms.ties.any(tie => tie.reason == :crowding) {
    tasks.extend(planner.crowding_tasks(plan.survivors()))
  }

  warming = tasks.keys().sorted().map(task => craft.tasks[task].name)
  if warming.is_empty() { return losses(craft, plan) }
  "{losses(craft, plan)}, allowing for the warm-up of {warming.join(" and ")}"
}

fn losses(craft: Craft, plan: Plan) -> Text {
  var lost = positions(craft.computers.size)
    .filter(computer => not plan.includes(computer))
    .map(computer => copy craft.computers[computer].name)
  for survivor in plan.survivors() {
    computer = craft.computers[survivor.computer]
    for device in computer.devices {
      if not survivor.devices.has(device) {
        lost.push("{computer.name}'s link to {craft.devices[device]}")
      }
    }
  }

  if lost.is_empty() { "with everything working" } else { "without {lost.join(", ")}" }
}
