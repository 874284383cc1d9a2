import random
import ./flights { fault, flight, random_faults, random_spacecraft }
import ./node
import ./samples { trio }
import ./scenario { Fault, Percent, Scenario }

fn sections_of(sample: Craft, snapshots: [Snapshot]) -> Text {
  var archive = Archive(node.first_plan(sample))
  for snapshot in snapshots { archive.note(snapshot) }
  archive.sections(sample).join("")
}

fn trio_sections(faults: [Fault]) -> Text {
  sections_of(trio(), flight(trio(), Scenario { cycles: 60, faults }))
}

test "each plan says what it does without, and explains what it sheds just once" {
  expect trio_sections([fault(:down(1), 5), fault(:cut(2, 1), 15, 10), fault(:cut(2, 1), 40)])
    == """
      Plan 1, from cycle 0, with everything working
        a  6/10  steer
        b  5/10  snap
        c  1/10  steer (standby)
        sheds nothing
      Plan 2, from cycle 12, without b
        a  6/10  steer
        c  6/10  steer (standby), snap
        sheds nothing
      Plan 3, from cycle 20, without b, c's link to camera
        a  6/10  steer
        c  1/10  steer (standby)
        sheds imaging: snap needs a computer that reaches camera, and none does
      Plan 4, from cycle 30, without b
        a  6/10  steer
        c  6/10  steer (standby), snap
        sheds nothing
      Plan 5, from cycle 45, without b, c's link to camera
        a  6/10  steer
        c  1/10  steer (standby)
        sheds what plan 3 does, for the same reasons

      """
}

test "a plan that nobody came to follow has no section" {
  // a is the last computer. It announces a plan in cycle 9, and fails before that begins.
  faults = [fault(:down(1), 5), fault(:down(2), 5), fault(:down(0), 10)]
  snapshots = flight(trio(), Scenario { cycles: 20, faults })
  expect snapshots.any(snapshot => snapshot.outcomes[0]?.announced is not none)
  expect sections_of(trio(), snapshots).count("Plan ") == 1
}

test "everything that any computer's plan shed is explained" {
  set_time_limit(120s)
  for seed in 0..100 {
    var rng = random.new(seed)
    sample = random_spacecraft(edit rng)
    faults = random_faults(edit rng, sample)
    loss_percent = Percent(rng.below(60))
    snapshots = flight(sample, Scenario { cycles: 60, faults, loss_percent, seed })
    text = sections_of(sample, snapshots)
    for plan in snapshots
        .flat_map(snapshot => snapshot.outcomes)
        .filter_map(outcome => outcome?.plan) {
      for at, function in sample.functions {
        if sample.tasks_of(at).all(task => plan.primary_of(task) is not none) { continue }
        mark = if function.is_essential { " (ESSENTIAL)" } else { "" }
        expect text.contains("sheds {function.name}{mark}: ")
      }
    }
  }
}

test "a plan names the warm-ups that it allows for, and has the loads of warmed-up tasks" {
  var sample = trio(), survivors = planner.survivors_without(sample, [2])
  sample.tasks[1].warmup_cost = 9
  survivors[0].stalled = [1]
  arrangement = planner.arrange(sample, survivors)
  plan = Frozen.of(Plan { id: PlanId { start: 7, author: 0 }, arrangement })
  var archive = Archive(plan)
  archive.entries[plan.id].was_followed = true
  expect archive.sections(sample).join("") == """
    Plan 1, from cycle 7, without c, allowing for the warm-up of snap
      a  6/10  steer
      b  6/10  steer (standby), snap
      sheds nothing

    """
}
