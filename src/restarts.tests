import random
import ./cadence { Cadence }
import ./craft { Cycles, SomeCycles, positions }
import ./flights {
  announcements, fault, flight, obstacle, plans_announced, random_lasting_faults, random_loss,
  random_spacecraft, resets,
}
import ./judges { essential_tasks_kept }
import ./report
import ./samples { satellite, steering_pair, trio, with_understudy }
import ./scenario { Fault, Percent, Scenario, Trouble }
import ./service

const obc_a: Size = 0
const obc_b: Size = 1
const payload: Size = 2

// The cycle in which each plan is announced, and the computers that it's for.
fn groups_planned_for(sample: Craft, faults: [Fault]) -> List<Text> {
  plans_announced(flight(sample, Scenario { cycles: 200, faults })).map(((cycle, plan)) => {
    "{cycle}: {sample.computer_names(plan.survivors().map(each => each.computer))}"
  })
}

test "the third restart gives a computer up, and 38 cycles without another bring it back" {
  expect groups_planned_for(satellite(), resets(obc_a, 10, 4, 3))
    == ["21: obc-b, payload", "58: obc-a, obc-b, payload"]
}

test "a probation allows for the warm-up that takes the most cycles" {
  var sample = satellite()
  sample.tasks[3].cadence = Cadence { period: 10, phase: 9 }  // 3 runs, to estimate's 8
  expect groups_planned_for(sample, resets(obc_a, 10, 4, 3))
    == ["21: obc-b, payload", "80: obc-a, obc-b, payload"]
}

test "restarts only add up if they're fewer than 38 cycles apart" {
  expect groups_planned_for(satellite(), resets(obc_a, 10, 37, 6)) == ["87: obc-b, payload"]
  expect groups_planned_for(satellite(), resets(obc_a, 10, 38, 6)) == []
}

test "a computer stays given up through a reset of each of the others" {
  others = [fault(:down(obc_b), 50, 1), fault(:down(payload), 70, 1)]
  expect groups_planned_for(satellite(), resets(obc_a, 10, 4, 48) + others)
    == ["21: obc-b, payload"]
}

test "a computer is taken back as soon as an essential function needs it" {
  expect groups_planned_for(satellite(), resets(obc_a, 10, 4, 48) + [fault(:down(obc_b), 100)])
    == ["21: obc-b, payload", "104: obc-a, payload"]
}

test "a computer is given up if the others can fit its essential work cycle by cycle" {
  var sample = satellite()
  sample.computers[obc_b].budget = 50  // enough for estimate, and for one of steer and uplink
  sample.tasks[2].cadence = Cadence { period: 2 }
  sample.tasks[3].cadence = Cadence { period: 2 }
  expect groups_planned_for(sample, resets(obc_a, 10, 4, 48)) == []
  sample.tasks[3].cadence = Cadence { period: 2, phase: 1 }
  expect groups_planned_for(sample, resets(obc_a, 10, 4, 48)) == ["21: obc-b, payload"]
}

test "of two that keep resetting, both stay if an essential function needs either" {
  expect groups_planned_for(satellite(), resets(obc_a, 10, 4, 48) + resets(obc_b, 12, 4, 47))
    == ["21: obc-b, payload", "23: obc-a, obc-b, payload"]
  expect groups_planned_for(satellite(), resets(obc_a, 10, 4, 48) + resets(payload, 12, 4, 47))
    == ["21: obc-b, payload", "23: obc-b"]
}

test "if every computer keeps resetting, none is given up, even with nothing essential to run" {
  var sample = trio()
  sample.functions[0].is_essential = false
  expect groups_planned_for(sample, positions(3).flat_map(me => resets(me, 10 + me, 9, 20))) == []
}

test "no function is left to a computer that keeps resetting" {
  // a could leave attitude to d, which is deaf, and take on command in place of b.
  var sample = with_understudy()
  sample.computers[0].devices = [0, 1]
  faults = resets(3, 0, 20, 8) + [fault(:miss(none, 3), 1), fault(:down(1), 50)]
  expect flight(sample, Scenario { cycles: 150, faults })
    .all(snapshot => obstacle(sample, snapshot, 0) is none)
}

test "the satellite's essential functions get over a computer that keeps resetting" {
  sample = satellite()
  for snapshot in flight(sample, Scenario { cycles: 200, faults: resets(0, 10, 4, 48) })[40..] {
    for essential in 0..3 { expect obstacle(sample, snapshot, essential) is none }
    expect snapshot.outcomes[1]?.plan?.includes(0) == false
  }
}

test "two resets prompt no plan" {
  faults = [fault(:down(0), 10, 1), fault(:down(0), 14, 1)]
  expect report.run(steering_pair(), Scenario { cycles: 60, faults }) == """
    Functions
      function  kind       served  interruptions  longest  at the end
      attitude  essential  58/60   2              1        served

    Interruptions
      function  cycles  length  why
      attitude  10-10   1       a down (1)
      attitude  14-14   1       a down (1)

    Timeline
      10  a goes down
      11  a restarts with its memory wiped
      11  plan 1 takes effect on a, 11 cycles after it began
      14  a goes down
      15  a restarts with its memory wiped
      15  plan 1 takes effect on a, 15 cycles after it began

    Plan 1, from cycle 0, with everything working
      a  8/10  steer
      b  2/10  steer (standby)
      c  0/5
      sheds nothing

    Totals
      highest load in a cycle: a 8/10, b 2/10, c 0/5
      bus messages missed: 0
      commands that a device refused from a second copy of its task: 0

    """
}

test "the report says when a computer is given up, and when it's planned for again" {
  var sample = steering_pair()
  sample.tasks[0].standbys = 0
  expect report.run(sample, Scenario { cycles: 100, faults: resets(0, 10, 4, 3) }) == """
    Functions
      function  kind       served  interruptions  longest  at the end
      attitude  essential  87/100  1              13       served

    Interruptions
      function  cycles  length  why
      attitude  10-22   13      a down (1), steer warming up (3), a down (1), steer warming up (3), a down (1), steer warming up (4)

    Timeline
      10  a goes down
      11  a restarts with its memory wiped
      11  plan 1 takes effect on a, 11 cycles after it began
      14  a goes down
      15  a restarts with its memory wiped
      15  plan 1 takes effect on a, 15 cycles after it began
      18  a goes down
      19  a restarts with its memory wiped
      19  plan 1 takes effect on a, 19 cycles after it began
      20  b gives up a because of its repeated resets
      21  b announces plan 2 for cycle 24, without a
      23  steer runs on a, having started from nothing in cycle 19
      24  plan 2 takes effect on b, c
      24  steer runs on b, with its state intact
      54  b announces plan 3 for cycle 57, with everything working
      57  plan 3 takes effect on a, b, c

    Plan 1, from cycle 0, with everything working
      a  8/10  steer
      b  0/10
      c  0/5
      sheds nothing

    Plan 2, from cycle 24, without a
      b  8/10  steer
      c  0/5
      sheds nothing

    Plan 3, from cycle 57, with everything working
      a  0/10
      b  8/10  steer
      c  0/5
      sheds nothing

    Totals
      highest load in a cycle: a 8/10, b 8/10, c 0/5
      bus messages missed: 0
      commands that a device refused from a second copy of its task: 33

    """
}

test "two resets never give a computer up, whatever the bus does" {
  set_time_limit(120s)
  for seed in 0..500 {
    var rng = random.new(seed)
    sample = random_spacecraft(edit rng)
    var faults =
      random_lasting_faults(edit rng, sample).filter(each => each.trouble is not :down(_))
    for me in positions(sample.computers.size) {
      for _ in 0..2 {
        faults.push(fault(:down(me), Cycles(rng.below(30)), SomeCycles(1 + rng.below(5))))
      }
    }

    snapshots =
      flight(sample, Scenario { cycles: 50, faults, loss_percent: Percent(rng.below(50)), seed })
    given_up = snapshots
      .flat_map(snapshot => snapshot.outcomes)
      .flat_map(outcome => outcome?.frame.status.given_up else [])
    expect (seed, given_up) == (seed, [])
  }
}

test "a computer that keeps resetting costs no essential function that the others could all keep" {
  set_time_limit(120s)
  var spared = 0, needed = 0
  for seed in 0..1500 {
    var rng = random.new(seed)
    sample = random_spacecraft(edit rng)
    count = sample.computers.size
    (looping, victim) = (Size(rng.below(count)), Size(rng.below(count)))
    period = 2 + rng.below(8)
    loss = random_loss(edit rng, sample, victim)
    cycles = if rng.below(2) == 0 { some(craft.SomeCycles(1 + rng.below(5))) } else { none }
    faults = resets(looping, rng.below(10), period, 50)
      + [fault(loss, craft.Cycles(rng.below(50)), cycles)]

    lasting: List<Trouble> = if cycles is none { [loss] } else { [] }
    working = positions(count).filter(me => not lasting.has(:down(me)))
    others = working.filter(me => me != looping)
    if others.is_empty() { continue }
    kept = essential_tasks_kept(sample, lasting, others)
    can_spare = essential_tasks_kept(sample, lasting, working).all(task => kept.has(task))
    if can_spare { spared += 1 } else { needed += 1 }

    for snapshot in flight(sample, Scenario { cycles: 100, faults })[85..] {
      expect (seed, snapshot.outcomes[others[0]]?.plan?.includes(looping))
        == (seed, some(not can_spare))
      if not can_spare { continue }
      unserved = kept.filter(task => service.effective_run(sample, snapshot, task) is none)
      expect (seed, unserved) == (seed, [])
      expect (seed, announcements([snapshot])) == (seed, [])
    }
  }

  expect spared > 500 and needed > 50
}
