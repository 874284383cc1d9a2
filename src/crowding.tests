import random
import ./craft { positions }
import ./flights {
  announcements, fault, flight, obstacles, one_reset, random_cold_start, random_slow_starter,
}
import ./judges { at_its_costliest, could_run, essential_duties, merged }
import ./report
import ./samples { with_long_warmup }
import ./scenario { Scenario }
import ./simulation { Snapshot }

test "optional work gives way to an essential task that a warm-up crowds out, and then returns" {
  sample = with_long_warmup()
  scenario = one_reset(0, 1000)
  snapshots = flight(sample, scenario)
  expect obstacles(sample, snapshots, 0)[511..].all(found => found is none)
  expect obstacles(sample, snapshots, 1)[23..].all(found => found is none)
  expect obstacles(sample, snapshots, 2)[23..511].all(found => found == :shed)
  expect obstacles(sample, snapshots, 2)[523..].all(found => found is none)
  expect report.run(sample, scenario).contains(
    "sheds science: it doesn't fit beside higher-ranked attitude, command (cost 200 with estimate warming up,"
  )
}

test "the report follows a crowded-out task to another computer, and back" {
  scenario = one_reset(0, 1000)
  expect report.run(with_long_warmup(), scenario) == """
    Functions
      function  kind       served    interruptions  longest  at the end
      attitude  essential  499/1000  1              501      served
      command   essential  993/1000  1              7        served
      science   optional   502/1000  1              498      served

    Interruptions
      function  cycles  length  why
      attitude  10-510  501     a down (1), estimate warming up (500)
      command   10-16   7       a down (1), no room for uplink on a (6)
      science   17-514  498     shed (498)

    Timeline
      10   a goes down
      11   a restarts with its memory wiped
      11   plan 1 takes effect on a, 11 cycles after it began
      14   b announces plan 2 for cycle 17, with everything working, allowing for the warm-up of estimate
      17   plan 2 takes effect on a, b
      17   uplink runs on b, having started from nothing in cycle 17
      511  estimate runs on a, having started from nothing in cycle 11
      512  a announces plan 3 for cycle 515, with everything working
      515  plan 3 takes effect on a, b
      515  uplink runs on a, with its state intact
      515  sample runs on b, having started from nothing in cycle 515

    Plan 1, from cycle 0, with everything working
      a  40/100  estimate, uplink
      b  90/100  sample
      sheds nothing

    Plan 2, from cycle 17, with everything working, allowing for the warm-up of estimate
      a  20/100  estimate
      b  20/100  uplink
      sheds science: it doesn't fit beside higher-ranked attitude, command (cost 200 with estimate warming up, budget 200 on a, b, but no division among them works)

    Plan 3, from cycle 515, with everything working
      a  40/100  estimate, uplink
      b  90/100  sample
      sheds nothing

    Totals
      highest load in a cycle: a 90/100, b 90/100
      bus messages missed: 0
      commands that a device refused from a second copy of its task: 0

    """
}

// How long `uplink` is kept out by a reset of a, and how many plans that prompts.
fn outage(sample: Craft) -> (Int, Int) {
  snapshots = flight(sample, one_reset(0, 100))
  (
    obstacles(sample, snapshots, 1).count(found => found is some(:crowded_out(_, _))),
    announcements(snapshots).size,
  )
}

test "a warm-up only prompts a plan if it lasts for more than `notice` cycles" {
  var sample = with_long_warmup()
  (warmup, plans) = each((3, 0), (4, 2))
  sample.tasks[0].warmup = craft.Cycles(warmup)
  expect outage(sample) == (warmup, plans)
}

test "short warm-ups that follow each other are seen coming from the first missed run" {
  var sample = with_long_warmup()
  sample.timing.notice = 15
  sample.tasks[0].warmup = 15
  sample.tasks[0].cost = 1
  for name in ["steer", "trim"] {
    sample.tasks.insert(1, craft.Task { ..copy sample.tasks[0], name, devices: [] })
  }

  sample.computers[0].devices = [0]
  sample.computers[1] = craft.Computer { name: "b", budget: 89, devices: [1] }
  sample.tasks[4] = craft.Task { ..copy sample.tasks[4], cost: 89, devices: [1] }
  expect outage(sample).0 == 18
}

test "a task that's waiting to warm up moves to where there's room for that, and isn't sent back early" {
  var sample = with_long_warmup()
  sample.computers.push(craft.Computer { name: "c", budget: 19, devices: [] })
  sample.tasks[1] = craft.Task {
    ..copy sample.tasks[1],
    cost: 15,
    warmup: 5,
    warmup_cost: each(60, 95),
  }

  expect outage(sample).0 == 6
}

test "whichever messages are lost, a computer with room takes over a task that's crowded out" {
  var sample = with_long_warmup()
  sample.computers.push(craft.Computer { name: "c", budget: 0, devices: [] })
  links: List<(Size, Size)> = [(0, 1), (1, 0), (0, 2), (2, 0), (1, 2), (2, 1)]
  lost = links.filter(_ => each(false, true))
  faults = lost.map(((from, to)) => fault(:miss(from, to), 1)) + [fault(:down(0), 30, 1)]
  snapshots = flight(sample, Scenario { cycles: 120, faults })
  expect obstacles(sample, snapshots, 1)[70..].all(found => found is none)
  expect announcements(snapshots[70..]) == []
}

test "a computer that returns is asked to take the task as soon as it's planned for" {
  var sample = with_long_warmup()
  sample.timing.notice = 15
  faults = [fault(:down(0), 10, 1), fault(:down(1), 10, 90)]
  snapshots = flight(sample, Scenario { cycles: 200, faults })
  expect obstacles(sample, snapshots, 1)[100 + 3 + 15 + 6..].all(found => found is none)
}

test "a task that stalled stays out of the warm-up's way, at any timing and beside one that can't" {
  var sample = with_long_warmup()
  sample.tasks.insert(1, craft.Task {
    ..copy sample.tasks[1],
    name: "listen",
    function: 0,
    devices: [1],
  })

  sample.tasks[2].warmup = 3
  sample.tasks[2].warmup_cost = 95
  sample.timing = craft.Timing { silence: each(1, 7), notice: each(2, 15), expiry: each(1, 60) }
  restart = each(11, 12)
  faults = [fault(:down(0), 10, craft.SomeCycles(restart - 10))]
  snapshots = flight(sample, Scenario { cycles: 560, faults })
  limit = restart + sample.timing.silence + sample.timing.notice + 6 + 3
  expect obstacles(sample, snapshots, 1)[limit..].all(found => found is none)
  expect obstacles(sample, snapshots, 2)[540..].all(found => found is none)
}

test "a task that no other computer could run waits for the warm-up that crowds it out" {
  var sample = with_long_warmup()
  sample.tasks[1].devices = [1]
  expect report.run(sample, one_reset(0, 1000)) == """
    Functions
      function  kind       served     interruptions  longest  at the end
      attitude  essential  499/1000   1              501      served
      command   essential  499/1000   1              501      served
      science   optional   1000/1000  0              0        served

    Interruptions
      function  cycles  length  why
      attitude  10-510  501     a down (1), estimate warming up (500)
      command   10-510  501     a down (1), no room for uplink on a (500)

    Timeline
      10   a goes down
      11   a restarts with its memory wiped
      11   plan 1 takes effect on a, 11 cycles after it began
      511  estimate runs on a, having started from nothing in cycle 11
      511  uplink runs on a, having started from nothing in cycle 511

    Plan 1, from cycle 0, with everything working
      a  40/100  estimate, uplink
      b  90/100  sample
      sheds nothing

    Totals
      highest load in a cycle: a 90/100, b 90/100
      bus messages missed: 0
      commands that a device refused from a second copy of its task: 0

    """
}

test "so does any task, if the warm-up is over within `notice` cycles" {
  var sample = with_long_warmup()
  sample.tasks[0].warmup = 2
  expect report.run(sample, one_reset(0, 1000)) == """
    Functions
      function  kind       served     interruptions  longest  at the end
      attitude  essential  997/1000   1              3        served
      command   essential  997/1000   1              3        served
      science   optional   1000/1000  0              0        served

    Interruptions
      function  cycles  length  why
      attitude  10-12   3       a down (1), estimate warming up (2)
      command   10-12   3       a down (1), no room for uplink on a (2)

    Timeline
      10  a goes down
      11  a restarts with its memory wiped
      11  plan 1 takes effect on a, 11 cycles after it began
      13  estimate runs on a, having started from nothing in cycle 11
      13  uplink runs on a, having started from nothing in cycle 13

    Plan 1, from cycle 0, with everything working
      a  40/100  estimate, uplink
      b  90/100  sample
      sheds nothing

    Totals
      highest load in a cycle: a 90/100, b 90/100
      bus messages missed: 0
      commands that a device refused from a second copy of its task: 0

    """
}

test "a long warm-up that just fills the budget prompts no plan" {
  var sample = with_long_warmup()
  sample.tasks[0].warmup_cost = 80
  expect report.run(sample, one_reset(0, 1000)) == """
    Functions
      function  kind       served     interruptions  longest  at the end
      attitude  essential  499/1000   1              501      served
      command   essential  999/1000   1              1        served
      science   optional   1000/1000  0              0        served

    Interruptions
      function  cycles  length  why
      attitude  10-510  501     a down (1), estimate warming up (500)
      command   10-10   1       a down (1)

    Timeline
      10   a goes down
      11   a restarts with its memory wiped
      11   plan 1 takes effect on a, 11 cycles after it began
      11   uplink runs on a, having started from nothing in cycle 11
      511  estimate runs on a, having started from nothing in cycle 11

    Plan 1, from cycle 0, with everything working
      a  40/100  estimate, uplink
      b  90/100  sample
      sheds nothing

    Totals
      highest load in a cycle: a 100/100, b 90/100
      bus messages missed: 0
      commands that a device refused from a second copy of its task: 0

    """
}

// The essential tasks that had no room in their first and last due cycles of these, on one
// computer, while another task was warming up there.
fn kept_out_throughout(sample: Craft, snapshots: [Snapshot]) -> List<Size> {
  positions(sample.tasks.size).filter(task => {
    due = snapshots.filter(snapshot => sample.tasks[task].cadence.is_due(snapshot.cycle))
    sample.functions[sample.tasks[task].function].is_essential
      and positions(sample.computers.size).any(me => [0, due.size - 1].all(at => {
        jobs = due[at].outcomes[me]?.jobs else []
        jobs.has(Job {
          seat: planner.Seat { task, role: :primary, computer: me },
          activity: :crowded_out,
        })
          and jobs.any(job => job.activity == :warming_up)
          and load_above(sample, jobs, task) + at_its_costliest(sample, task).tasks[task].cost
            <= sample.computers[me].budget
      }))
  })
}

// What the tasks of earlier functions cost once they're warm.
fn load_above(sample: Craft, jobs: [Job], task: Size) -> Int {
  jobs
    .filter(job => job.seat.role == :primary)
    .map(job => sample.tasks[job.seat.task])
    .sum(other => if other.function < sample.tasks[task].function { Int(other.cost) } else { 0 })
}

// The other computers that had room all along for any of the task's runs, beside their essential
// tasks.
fn able_to_take(take sample: Craft, frame: Snapshot, task: Size) -> List<Size> {
  for job in frame.outcomes.flat_map(outcome => outcome?.jobs else []) {
    if job.seat.role == :primary and job.activity is not :working(_) {
      sample = at_its_costliest(sample, job.seat.task)
    }
  }

  positions(sample.computers.size).filter(me => {
    tasks = essential_duties(sample, frame, me)
    not tasks.has(task) and could_run(sample, frame, me, tasks + [task])
  })
}

// In these flights, a task that's crowded out loses its state before it can move.
const expiring_seeds: List<Size> = [13707, 49675, 130067, 173192, 263749, 393109]

test "an essential task that a warm-up crowds out moves within silence + notice + 6 cycles" {
  set_time_limit(120s)
  var checked = 0
  for seed in positions(2000) + expiring_seeds {
    var rng = random.new(seed)
    sample = random_slow_starter(edit rng)
    snapshots = flight(sample, Scenario { cycles: 80, faults: random_cold_start(edit rng, sample) })
    limit = sample.timing.silence + sample.timing.notice + 6
    for first in 10..80 - limit {
      jobs = snapshots[first].outcomes.flat_map(outcome => outcome?.jobs else [])
      if jobs.all(job => job.activity != :crowded_out) { continue }
      spell = snapshots[first..=first + limit]
      for task in kept_out_throughout(sample, spell) {
        expect (seed, able_to_take(sample, merged(spell), task)) == (seed, [])
        checked += 1
      }
    }
  }

  expect checked > 500
}
