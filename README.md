# survive

This program shows a systems engineer what a spacecraft can still do as its computers fail. You describe the computers, their periodic tasks and some faults. The simulated computers then share out the tasks among themselves, shed optional functions in the order that you declared, and switch plans on a numbered cycle, despite missed bus messages and resets. The report gives each function's interruptions, and explains everything that was shed.

It's [proved](#whats-proved) that no computer exceeds its budget or runs a task whose device it can't reach, that a device obeys only one copy of its task, and that each plan puts essential work first. That the computers recover from a fault, and how soon, is [only tested](#whats-only-tested). There are some [limits](#limits) too.

## Run it
Build the program with `stet build`, which makes `tmp/main`. Its main command, `run`, flies a spacecraft through a scenario of faults. In [examples/pair.json](examples/pair.json), computer a steers while b takes pictures, and neither has room to do both. In [examples/one-failure.json](examples/one-failure.json), a fails in cycle 10.

```console
$ tmp/main run examples/pair.json examples/one-failure.json
Functions
  function  kind       served  interruptions  longest  at the end
  attitude  essential  31/40   1              9        served
  imaging   optional   17/40   1              23       not served

Interruptions
  function  cycles  length  why
  attitude  10-18   9       a down (7), steer warming up (2)
  imaging   17-39   23      shed (23)

Timeline
  10  a goes down
  14  b announces plan 2 for cycle 17, without a
  17  plan 2 takes effect on b
  19  steer runs on b, having started from nothing in cycle 17

Plan 1, from cycle 0, with everything working
  a  8/10  steer
  b  6/10  capture
  sheds nothing

Plan 2, from cycle 17, without a
  b  8/10  steer
  sheds imaging: it doesn't fit beside higher-ranked attitude (cost 14, budget 10 on b)

Totals
  highest load in a cycle: a 8/10, b 8/10
  bus messages missed: 0
  commands that a device refused from a second copy of its task: 0
```

So b gives up imaging to steer, and attitude is out for nine cycles. The other commands simulate nothing, and these try them on larger samples.

```sh
tmp/main check examples/satellite.json                      # check the file, and rank its functions
tmp/main plan examples/satellite.json --failed obc-b        # show what runs where without obc-b
tmp/main schedule examples/taking-turns.json --failed obc-b # show such a plan cycle by cycle
tmp/main survey examples/satellite.json --failures 2        # list what's shed for any two failures
```

The exit code is 0 whatever was shed, 2 for a mistake in the arguments or a file, and 3 if the output couldn't be written. A closed pipe ends it quietly, with 141.

## Describe a spacecraft
A spacecraft is a JSON file, such as [examples/satellite.json](examples/satellite.json). Numbers are whole, and at most 4,000,000,000. Names are made of letters, digits, `-`, `_` and `.`.

| Field | Meaning |
|-|-|
| `computers` | Each has a `name`, a `budget` for one cycle, and the `devices` that it's connected to. |
| `functions` | Each is a group of `tasks` that are only useful together. It has a `name`, and is optional unless `essential` is true. If the essential ones don't all fit, the one that's listed first wins. |
| `tasks` | Each has a `name` and a `cost` for one run. It may have a `period`, a `phase`, `devices`, a number of `standbys`, a `standby_cost` (its `cost` by default), a `warmup` (the runs for which it's of no use after losing its state), and a `warmup_cost` for each of those runs (its `cost` by default). |
| `shed_order` | Every optional function, beginning with the first to go. |
| `timing` | `silence` is how many cycles a computer goes unheard before it's given up, and `notice` is how many cycles ahead a plan is announced. Both are 3 by default. `expiry` is how long a task's state lasts, and is 10 × (`silence` + `notice`) by default. Each is at least 1. |
| `search_steps` | How long the planner may search to settle whether something fits. The default is 200,000. Work that's still undecided is shed, and if that's an essential function, no optional work runs. |

Work ranks in this order: essential functions, their standbys, optional functions, and then their standbys. A task's *primary* is the copy that runs it, and a *standby* is a copy on another computer that keeps its state.

## Describe a scenario
A scenario is a JSON file too, such as [examples/bad-day.json](examples/bad-day.json), which is for that satellite. It has a number of `cycles`, counted from 0, and may have `faults`, a `loss_percent` for messages that are missed at random, and a `seed`. Each fault has a `type`, and begins `at` a cycle.

| Type | Fields | What happens |
|-|-|-|
| `fail` | `computer` | It stops for good. |
| `reset` | `computer`, `cycles` | It stops for that long (1 by default), and restarts with its memory wiped. |
| `cut` | `computer`, `device`, `cycles` | The link is lost for that long, or for good. |
| `miss` | `from`, `to`, `cycles` | Messages that were due to arrive are lost for that long, or for good. Leave out `from` or `to` to mean every computer. |

## What's proved
These hold for every plan. [src/guarantees.stet](src/guarantees.stet) has the exact terms.
- No computer is over its budget in any cycle, has a task or a standby whose devices it can't reach, or has two copies of one task.
- Each task of a kept function has exactly one primary copy and the standbys that were kept for it, and no other task has any copy. Every other function, and every other standby of a kept one, is on the list of what's shed.
- Work is shed for lack of room only if no seating at all fits it, cycle by cycle, beside the kept work that outranks it. A function that's shed so was asked to fit at most one of its warm-ups, besides any that has stalled six times. The only other causes are that the search gave up on it, that it's optional and the search gave up on an essential function, or that it's *left to others*, meaning computers outside the plan. The planner only leaves them functions that it's told they run.
- There's optional work only if each essential function that's shed is left to others, or couldn't have run anyway: no placement of tasks fits it beside the kept essential functions that are listed before it.
- Moving tasks out of a warm-up's way sheds no essential function that the plan would otherwise keep.

These hold in every cycle of every flight, whatever the faults. [src/flight_rules.stet](src/flight_rules.stet) has the exact terms.
- Any plan that a computer follows keeps those promises, however it arrived, and its cycle has come. The two about warm-ups, and the one about what's left to others, are only proved of plans as the planner returns them.
- A working computer runs just what that plan gives it. It only skips a task that isn't due, can't reach a device, has no room or is waiting for its state. A computer that's down, or has no plan, runs nothing.
- No computer is over its budget, with warm-up runs at `warmup_cost` and other runs at `cost`.
- If no warm-up costs more than its task's `cost`, a computer has room for all that its plan gives it.
- On a computer that's short of room, lower-ranked work never crowds out a copy, so its optional work never crowds out an essential task. That's only proved where the copy's costliest run, warm-up or not, would fit beside the work of equal or higher rank there.
- A device gets a command from each copy of its task that's running and warmed up, and from nothing else, so only in the task's due cycles. If it gets any, it obeys exactly one copy, and never prefers one with an older plan.
- No task runs on a state that has expired, going by the cycle that the state carries ([src/handover.stet](src/handover.stet)). It's only tested that nothing but a run changes that cycle, and that the limit is your `expiry` or its default.
- Taking in a state from another computer never makes a warm copy cold.

The proofs stop short in these ways.
- They begin once the files have been read. Of the reading, it's only proved that no two tasks share a device. Turning `shed_order` into ranks is tested.
- They end before the report is written, so they cover the cause that a plan records for shedding something, and not the work that the report blames.
- A plan is proved right for the computers and links that its author counted on. That those are the working ones, and that any plan is ever made or arrives, is tested. So is whether others really run what it leaves to them.
- They allow the search to give up on any question, and so to shed an essential function that would fit.
- In judging what fits, they take a plan's word for which tasks count at `warmup_cost`, and which have to stay on one computer. Choosing those is only tested.
- They count a plan's other tasks at their `cost`. That an essential task moves when a warm-up crowds it out is only tested.
- They take a computer's word for whether a copy is warmed up, has stalled or is waiting for its state. That a wait or a warm-up ever ends is only tested.
- A computer doesn't check the plans that it's sent. The budget proof relies on a bus that loses messages but never alters them, as the simulated one does.
- They don't show that the program never stops on a bug, such as an index that's out of range. They cover the cycles and plans that it completes.

The quick way of dividing work, in [src/balancing.stet](src/balancing.stet), has no proof. Each of its proposals goes through a proved check as the program runs, and the exact search's answer is used if that fails.

## What's only tested
The tests fly small cases, and thousands of random spacecraft through random faults. Each file in src/ that ends in .tests is named for its module or its subject, as takeovers.tests and crowding.tests are. Run them with `stet test --scripts`, and the proofs with `stet prove`.

- The search doesn't give up too soon, and only gives up on questions of room. On small spacecraft, the planner is compared with trying every division.
- The survivors settle on one plan once the faults stop. On a sound bus, they switch in the same cycle and lose no state.
- When faults last for good, plans stop coming, and each function ends up served or shed. A group that's larger than any other ends up on a plan for just itself.
- The essential functions of a computer or a group that's in touch with no other are served. So is any that one computer has room to warm up and run, whichever computers hear which.
- A fault that keeps coming back doesn't stop essential tasks from being taken over, and a computer that keeps resetting is given up.
- Just a task's first `warmup` runs are charged as warm-ups, and their cost changes nothing else in a flight until it would break a budget.
- Every warm-up finishes or is shed, and its room is taken back.
- No task is taken for lost or cold between its runs, and one that stays where it is and misses no run keeps its state.
- Tasks start, get their state and warm up within the times that this page and [NOTES.md](NOTES.md) give. Faults at launch have the same effect as later ones.
- The simulated bus loses the messages that it should, the files are read correctly, and the reports have the right figures and explanations.

## Limits
All but the last group can cost an essential function, for a while or for good. The sections that follow these explain the terms.

### A split bus
- A deaf computer may shed an essential function that only it can run, for good, to run a second copy of an earlier one.
- A computer that keeps going deaf is never given up, and can cost more service than one that's deaf for good.
- A plan leaves no essential function to others if the room would go to a larger one, which would push out a later one that the plan keeps otherwise. So a lost function may stay unserved for the sake of one that others run.
- Plans aren't made through a go-between, so a computer that's in touch with only a follower is planned without.
- A computer steps in for a passing fault as for a lasting one, and may drop work that only it ran.

### Costly warm-ups
- A function that can't warm up anywhere runs until it loses its state, and is then shed. `check`, `plan` and `survey` don't warn of that.
- A task that stays put after its third stall may shed work that would fit if it moved.
- A task that stalls six times on one computer keeps the room for its warm-up even when it's warm, until that computer's group changes. Otherwise plans might never stop.
- A crowded-out task of the function that's warming up may take the only spare room, for no gain in service. A later essential function then waits out the whole warm-up.
- If only some crowded-out tasks can move, those do, in order of rank, and the rest wait. All the essential tasks then stay put until the warm-ups are over, even where moving one would save optional work.
- A crowded-out task can take one more plan to move if other tasks stall in the same cycles.

### Loose links and repeated resets
- A link that keeps dropping is never given up. One that's only ever lost for one cycle at a time prompts no plan, even if those are all of a task's due cycles.
- A loose link can delay a takeover by up to `silence` + 5 cycles.
- A computer that keeps resetting, but is needed for one function, keeps its other tasks too. They may never warm up, even if another computer could run them.
- A probation runs on while a computer is down. So after a long reset, one that was given up may be taken back at once.

### The search
- The search may give up on something that fits, and says so. That's much more common with dozens of tasks at mixed periods, on computers that are nearly full. There most of what's shed may be unsettled.

### Lost state
- State isn't relayed, so a standby that never hears its primary takes over with old state or none.
- A task's state is dropped however briefly it's shed. So a short fault between two runs, or a short split of the bus, can cost a whole warm-up.
- The default `expiry` takes no account of periods, so a standby can't save the state of a slow task that misses one run.
- A standby keeps an old state that has had more runs until it expires, even if it's being sent a warm one. It may then take over from nothing.

### What the report may get wrong
- A task counts as served until it's next due, even if every computer has failed.
- On a split bus, an interruption may read "shed" from the other side's plan.
- A plan may say that a function is left to others when those have just failed, and that reason stands.
- An interruption may blame a computer for being "not yet on the plan" when it was the first to switch.
- The timeline may not say that a computer is given up, if it has been once before.

## Periods
A task is *due* when the cycle's number, divided by its `period` (1 by default), leaves its `phase` (0 by default, and less than `period`). It runs, costs and commands its devices only then, and its standbys cost only then. A missed run isn't made up. The *frame* is the least common multiple of all the periods, and is at most 1,000.

**You choose the phases.** The planner never shifts one, so tasks only take turns if you give them phases that never meet. In [examples/taking-turns.json](examples/taking-turns.json), capture, compress and transmit each have one cycle in three, and so imaging survives the loss of obc-b.

Work fits on a computer if it's within the budget in every cycle of the frame. `schedule` shows each cycle of the frame.

What happens in a due cycle stands until the next. So one missed run costs a whole period, and a fault between runs interrupts nothing unless it costs the task its state.

## The cost of warming up
Each of a task's `warmup` runs costs `warmup_cost` in place of `cost`, on the computer that makes it. That may be higher or lower.

**A warm-up never takes a computer over its budget,** though plans don't normally keep room for one.

- In a cycle whose work doesn't all fit, the computer takes it in order of rank, and leaves out what there's no room for ([src/workload.stet](src/workload.stet)). So a warm-up waits for higher-ranked work, and interrupts lower-ranked work. The report says "no room for capture on obc".
- An essential task that a warm-up crowds out moves, if another computer has room beside its own essential tasks ([src/requests.stet](src/requests.stet), [src/relief.stet](src/relief.stet)). The plan, "allowing for the warm-up of estimate", may shed standbys and optional work until that's over, but no essential function. There's no plan if no other computer has room, or if the crowding is over within `notice` cycles.
- A costly warm-up has *stalled* if it has room in none of its due cycles, or if being left out costs the task its state ([src/stalls.stet](src/stalls.stet)). That prompts such a plan too. It needs room for `warmup_cost` in every due cycle, beside the rest of the function and higher-ranked work, and moves or sheds work as usual. If a function's warm-ups don't fit at once, they take turns, with a plan for each ([src/warmups.stet](src/warmups.stet)). Once a task is warm, another plan takes the room back.
- That plan may move the task where its state can't follow, so that it stalls again. After three stalls on one computer, with no change in that computer's group, it stays where it warms up, and counts at `cost` ([src/settling.stet](src/settling.stet)). If that sheds something, the report says "since estimate keeps stalling and has to stay on c".

## How the computers agree
[src/node.stet](src/node.stet) has the rules that each one follows, and [src/simulation.stet](src/simulation.stet) has the bus and the devices.

1. In every cycle, each computer broadcasts who it hears, which devices it reaches, the plans that it knows and its tasks' state. It passes on what the others say that they're running. Any one message makes up for those that were missed.
2. Computers that hear each other form a *group*. When that changes, or their links do, their leader makes a plan and announces it for a cycle that's `notice` ahead.
3. A computer follows the newest plan that includes it, once that plan's cycle has come. It goes on sending a task's state until the new owner has it, but only a computer with a copy of the task passes that on.
4. A plan needs no majority, since the last computer has to carry on alone. So if the bus is split, each side follows its own plan, and two computers may run the same task. The device obeys the one with the newer plan.
5. A computer that's left out carries on with its last plan. It makes its own if nobody else plans for a change ([src/lookout.stet](src/lookout.stet)), or to step in for a lost essential function or a warm-up that it can't finish.
6. A leader waits for a cycle in which nothing changes. If a fault keeps coming back, as a loose link does, there may be none. So a computer whose plan stays out of date makes one in the end, whoever leads.

A failed computer's tasks start elsewhere `silence` + `notice` + 1 cycles after it stops, which is 7 by default. Other faults in those cycles may delay that. A task then waits to be due, and warms up if it has lost its state.

### Stepping in
A computer that hears of nobody running an essential function, and has room for it, makes a plan that does ([src/rescue.stet](src/rescue.stet)). Rule 10 in [NOTES.md](NOTES.md) says just when such a function ends up served. To make room, any plan may leave a function to computers outside it that run it, and the report gives that as the reason. If they then lose an essential one, it's taken back, with an interruption. Computers that know of each other step in one at a time.

### Repeated resets
A computer is given up when it has restarted three times, with less than a *probation* from each restart to the next. It's taken back a probation after its last restart. That's 5 × (`silence` + `notice`) cycles plus the longest `warmup` × `period`, or 38 on the satellite. Two resets never set it off. The timeline says "obc-b gives up obc-a because of its repeated resets", and the others then plan as if they didn't hear it, unless an essential function needs it ([src/restarts.stet](src/restarts.stet)).

### Old state
A state that its task last updated in cycle T can be used up to and including cycle T + `period` - 1 + `expiry`, so it never expires between two regular runs. After that it counts as no state, so a task with nothing better starts from nothing and warms up.

## Speed
A flight of 5,000 cycles with 10 computers and 100 tasks takes under a second, or under two on a split bus. With a frame of 100 it takes one to three seconds on four cores. Planning can take longer when the costs come within a hair of the budgets, and much longer if computers then keep resetting on a split bus, since each reset may prompt more of it. So can dozens of long, costly warm-ups that crowd out essential tasks: with all 100 tasks cold at once, such a flight took about 20 seconds.

[NOTES.md](NOTES.md) has the rules that must always hold, and the finer ones that this page leaves out.
