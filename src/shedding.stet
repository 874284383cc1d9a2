// Explains why work was shed, in terms that an engineer can act on.
import parallel
import ./cadence { peak_load }
import ./craft { Craft }
import ./packing
import ./planner { Arrangement, Terms, Tie, Want }

pub type Reason =
  | no_computers
  | out_of_reach(task: Size)       // no survivor reaches all of the task's devices
  | too_few_hosts(task: Size)      // each copy needs a computer of its own
  | too_large                      // it wouldn't fit even with nothing else running
  | outranked(rivals: List<Want>)  // it can't fit beside these, and none of them could be let off

// Returns a line for each want that the arrangement sheds. Each may take dozens of searches.
pub fn explain(craft: Craft, arrangement: Arrangement) -> List<Text> {
  parallel.map(arrangement.shed, shed => {
    why = match shed.cause {
      :no_room =>
        describe(craft, arrangement.terms, shed.want, reason(craft, arrangement, shed.want))
      :undecided => "it may fit, but the search gave up (search_steps is {craft.search_steps})"
      :held_back => "no optional work runs while an essential function that may fit is shed"
      :left_to_others => "it's left to computers outside this plan, which were heard to run it"
    }

    mark = if shed.want.is_essential_function(craft) { " (ESSENTIAL)" } else { "" }
    "{shed.want.label(craft)}{mark}: {why}"
  })
}

fn reason(craft: Craft, arrangement: Arrangement, want: Want) -> Reason {
  terms = arrangement.terms
  if terms.survivors.is_empty() { return :no_computers }
  needed = with_prerequisites(craft, want)
  pieces = planner.pieces_for(craft, terms, needed)
  for piece in pieces {
    hosts = planner.hosts_for(craft.tasks[piece.task].devices, terms.survivors)
    if hosts.is_empty() { return :out_of_reach(piece.task) }
    if pieces.count(other => other.task == piece.task) > hosts.size {
      return :too_few_hosts(piece.task)
    }
  }

  if planner.fit(craft, terms, needed) == :impossible { return :too_large }

  // Start from all the kept work that outranks it, and let off whatever isn't to blame.
  var rivals = arrangement.kept_above(craft, want).filter(each => not needed.has(each))
  for suspect in rivals.reversed() {
    others = rivals.filter(each => each != suspect)
    if planner.fit(craft, terms, copy needed + others) == :impossible { rivals = others }
  }

  :outranked(rivals)
}

// A standby is only run with its function and its task's earlier standbys.
fn with_prerequisites(craft: Craft, want: Want) -> List<Want> {
  :standby(task, number) = want else return [want]
  [Want.function(craft.tasks[task].function)]
    + List.filled_by(number, earlier => Want.standby(task, Size(earlier + 1)))
}

fn describe(craft: Craft, terms: Terms, want: Want, why: Reason) -> Text {
  needed = with_prerequisites(craft, want)
  subject = if want is :standby(_, _) { "with its function, it" } else { "it" }
  match why {
    :no_computers => "no computer is working"
    :out_of_reach(task) => {
      devices = craft.tasks[task].devices.map(device => craft.devices[device])
      "{craft.tasks[task].name} needs a computer that reaches {devices.join(" and ")}, and none does"
    }
    :too_few_hosts(task) => {
      hosts = planner.hosts_for(craft.tasks[task].devices, terms.survivors)
      "each copy needs its own computer, and only {craft.computer_names(hosts)} can run the task"
    }
    :too_large => "{subject} doesn't fit even alone ({shortage(craft, terms, needed)}){ties(craft, terms, needed)}"
    :outranked(rivals) => {
      names = rivals.map(rival => rival.label(craft)).join(", ")
      wants = needed + rivals
      "{subject} doesn't fit beside higher-ranked {names} ({shortage(craft, terms, wants)}){ties(craft, terms, wants)}"
    }
  }
}

// Compares what the wants cost, in their busiest cycle, with the budgets of the computers that
// could run any of them.
fn shortage(craft: Craft, terms: Terms, wants: [Want]) -> Text {
  pieces = planner.pieces_for(craft, terms, wants)
  hosts = Set.of(pieces.flat_map(piece => piece.hosts)).keys().sorted()
  cost = peak_load(packing.demands(pieces))
  budget = hosts.sum(host => Int(craft.computers[host].budget))
  warming = pieces
    .filter(piece => not piece.is_standby and terms.warming.has(piece.task))
    .map(piece => craft.tasks[piece.task].name)
  proviso = if warming.is_empty() { "" } else { " with {warming.join(" and ")} warming up" }
  totals = "cost {cost}{proviso}, budget {budget} on {craft.computer_names(hosts)}"
  if cost > budget { totals } else { "{totals}, but no division among them works" }
}

// Says which of the wants' tasks weren't free to move, unless that made no difference.
fn ties(craft: Craft, terms: Terms, wants: [Want]) -> Text {
  involved = terms.ties.filter(tie => wants.has(:function(craft.tasks[tie.task].function)))
  if involved.is_empty()
      or planner.fit(craft, Terms { ..copy terms, ties: [] }, wants) == :impossible {
    return ""
  }

  ", since {Set.of(involved.map(tie => describe_tie(craft, terms, tie))).keys().join(", and ")}"
}

fn describe_tie(craft: Craft, terms: Terms, tie: Tie) -> Text {
  (task, computer) = (craft.tasks[tie.task].name, craft.computers[tie.computer].name)
  match tie.reason {
    :keeps_stalling => "{task} keeps stalling and has to stay on {computer} after its warm-up"
    :shelter => "{task} has to stay on {computer}, so that its warm-up can't crowd out a task that keeps stalling"
    :crowding => {
      cold = planner.crowding_tasks(terms.survivors).map(each => craft.tasks[each].name)
      "essential tasks have to stay put until the warm-up of {cold.join(" and ")} is over"
    }
  }
}
