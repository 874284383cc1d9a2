import ./flights { announcements, fault, flight, obstacles }
import ./report
import ./samples { parse }
import ./scenario { Scenario }

test "plans stop bringing back the warm-up that costs a task its state each time" {
  sample = parse(`
    {"computers": [
      {"name": "a", "budget": 1}, {"name": "b", "budget": 100, "devices": ["camera"]},
      {"name": "c", "budget": 100, "devices": ["radio"]}],
    "functions": [
      {"name": "attitude", "essential": true, "tasks": [
        {"name": "estimate", "cost": 20, "warmup": 70, "warmup_cost": 90}]},
      {"name": "command", "essential": true, "tasks": [
        {"name": "uplink", "cost": 20, "devices": ["radio"], "warmup": 2, "warmup_cost": 95}]},
      {"name": "imaging", "tasks": [{"name": "capture", "cost": 90, "devices": ["camera"]}]}],
    "shed_order": ["imaging"], "timing": {"expiry": 5}}
    `)

  // Either the state of `estimate` can't follow it from b to c, or b goes its own way and runs it.
  troubles: List<scenario.Trouble> = each([:miss(1, 2)], [:miss(1, 2), :miss(none, 1)])
  faults = troubles.map(trouble => fault(trouble, 5)) + [fault(:down(2), 10, 1)]
  snapshots = flight(sample, Scenario { cycles: 400, faults })
  expect announcements(snapshots[300..]) == []
  expect obstacles(sample, snapshots, each(0, 1))[300..].all(found => found is none)
  expect report.run(sample, Scenario { cycles: 400, faults }).contains(
    "estimate has to stay on b, so that its warm-up can't crowd out a task that keeps stalling"
  ) == (troubles.size == 1)
}
