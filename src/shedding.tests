import random
import ./samples { lone_computer, parse, random_craft, satellite, with_understudy }

fn explained(craft: Craft, failed: [Size]) -> List<Text> {
  survivors = planner.survivors_without(craft, failed)
  explain(craft, planner.arrange(craft, survivors))
}

test "the lone payload computer lacks devices, and a partner for a standby" {
  expect explained(satellite(), [0, 1]) == [
    "attitude (ESSENTIAL): estimate needs a computer that reaches star-tracker, and none does",
    "command (ESSENTIAL): uplink needs a computer that reaches radio, and none does",
    "standby 1 of charge: each copy needs its own computer, and only payload can run the task",
    "imaging: it doesn't fit beside higher-ranked power, thermal (cost 100, budget 90 on payload)",
  ]
}

test "lack of room isn't blamed for what's left to others" {
  sample = with_understudy()
  survivors = planner.survivors_without(sample, [0, 1, 2])
  expect explain(sample, planner.arrange(sample, survivors, elsewhere: [0])) == [
    "attitude (ESSENTIAL): it's left to computers outside this plan, which were heard to run it",
    "imaging: it doesn't fit beside higher-ranked command (cost 14, budget 10 on d)",
  ]
}

test "with no computers, that's the reason for everything" {
  expect explained(satellite(), [0, 1, 2]).all(line => line.ends_with(": no computer is working"))
}

test "work can be too large for the computers although the totals would allow it" {
  sample = parse(`
    {"computers": [{"name": "a", "budget": 10}, {"name": "b", "budget": 10}], "shed_order": ["big"],
      "functions": [{"name": "big", "tasks": [{"name": "x", "cost": 11}]}]}
    `)
  expect explained(sample, []) == [
    "big: it doesn't fit even alone (cost 11, budget 20 on a, b, but no division among them works)",
  ]
}

test "a standby with no computer of its own is explained, however much else there is to place" {
  computers = List.filled_by(4, at => "\{\"name\": \"c{at}\", \"budget\": 1000}")
  chores = List.filled_by(20, at => "\{\"name\": \"t{at}\", \"cost\": {20 + at * 37 % 90}}")
  source = `
    {"computers": [COMPUTERS], "functions": [
      {"name": "safety", "essential": true, "tasks": [{"name": "watch", "cost": 5, "standbys": 3}]},
      {"name": "chores", "essential": true, "tasks": [CHORES]}]}
    `
  sample =
    parse(source.replace("COMPUTERS", computers.join(",")).replace("CHORES", chores.join(",")))
  expect explained(sample, [0]) == [
    "standby 3 of watch: each copy needs its own computer, and only c1, c2, c3 can run the task",
  ]
}

test "the rivals that are named are kept, are enough to keep it out, and are all to blame" {
  var rng = random.new(2), outranked_count = 0
  for _ in 0..500 {
    sample = random_craft(edit rng, 3, 7)
    survivors = planner.survivors_without(sample, [])
    arrangement = planner.arrange(sample, survivors)
    for want in arrangement.shed.map(shed => shed.want) {
      :outranked(rivals) = reason(sample, arrangement, want) else continue
      outranked_count += 1
      needed = with_prerequisites(sample, want)
      expect not rivals.is_empty()
        and planner.fit(sample, arrangement.terms, needed + rivals) == :impossible
      for rival in rivals {
        expect arrangement.kept.has(rival)
        expect rival.is_essential_function(sample) or not want.is_essential_function(sample)
        others = rivals.filter(each => each != rival)
        expect planner.fit(sample, arrangement.terms, needed + others) is :fits(_)
      }
    }
  }

  expect outranked_count > 200
}

test "only higher-ranked work is blamed, and never on the word of a search that gave up" {
  set_time_limit(120s)
  search_steps = craft.Steps(each(0, 3, 200_000))
  var rng = random.new(4), checked = 0
  for _ in 0..1500 {
    patient = random_craft(edit rng, 3, 7)
    sample = Craft { ..copy patient, search_steps }
    survivors = planner.survivors_without(sample, [])
    arrangement = planner.arrange(sample, survivors)
    ranking = planner.ranking(sample)
    for shed in arrangement.shed.filter(each => each.cause == :no_room) {
      rivals = match reason(sample, arrangement, shed.want) {
        :outranked(some_rivals) => some_rivals
        else => List<Want>()
      }

      rank = ranking.find(shed.want) else panic("every want has a rank")
      expect rivals.all(rival => ranking[..rank].has(rival))
      expect planner.fit(patient, arrangement.terms, with_prerequisites(sample, shed.want) + rivals)
        == :impossible
      checked += 1
    }
  }

  expect checked > 1000
}

test "only a warm-up that has stalled takes up room, and then it's named" {
  var sample = lone_computer(estimate: 80), survivors = planner.survivors_without(sample, [])
  expect explained(sample, []) == []

  survivors[0].stalled = [0]
  expect explain(sample, planner.arrange(sample, survivors)) == [
    "imaging: it doesn't fit beside higher-ranked attitude (cost 130 with estimate warming up, budget 100 on obc)",
  ]

  sample.tasks[0].warmup_cost = 101
  expect explain(sample, planner.arrange(sample, survivors)) == [
    "attitude (ESSENTIAL): it doesn't fit even alone (cost 121 with estimate warming up, budget 100 on obc)",
  ]
}
