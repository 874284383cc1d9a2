# survive

Simulates spacecraft computers that redistribute their periodic tasks after failures. They shed optional functions in a declared order, hand over task state, and switch plans on a numbered cycle, despite missed bus messages and resets. The report gives each function's interruptions, and explains everything that was shed.

## Run it
Build it with `stet build`, which makes `tmp/main`.

```sh
tmp/main run examples/satellite.json examples/bad-day.json  # simulate, and report
tmp/main plan examples/satellite.json --failed obc-b        # what runs where without obc-b
tmp/main schedule examples/taking-turns.json --failed obc-b # the same, cycle by cycle
tmp/main survey examples/satellite.json --failures 2        # what's shed for any two failures
tmp/main check examples/satellite.json                      # check the file, and rank its functions
```

Here are a few lines of the first report. It also has each function's totals, and each computer's tasks in every plan.

```
Interruptions
  function  cycles   length  why
  command   10-13    4       obc-a down (1), uplink warming up (3)
  downlink  100-119  20      payload down (7), shed (13)

Timeline
  30   obc-b goes down
  34   obc-a announces plan 2 for cycle 37, without obc-b
  37   plan 2 takes effect on obc-a, payload

Plan 5, from cycle 107, without obc-b, payload
  sheds downlink: transmit needs a computer that reaches x-band, and none does
```

The exit code is 0 whatever was shed, 2 for a mistake in the arguments or a file, and 3 if the output couldn't be written. A closed pipe ends it quietly, with 141.

## Describe a spacecraft
See [examples/satellite.json](examples/satellite.json). Numbers are whole, and at most 4,000,000,000. Names are made of letters, digits, `-`, `_` and `.`.

| Field | Meaning |
|-|-|
| `computers` | Each has a `name`, a `budget` for one cycle, and the `devices` that it's connected to. |
| `functions` | Each is a group of `tasks` that are only useful together. It has a `name`, and is optional unless `essential` is true. If the essential ones don't all fit, the one that's listed first wins. |
| `tasks` | Each has a `name` and a `cost` for one run. It may have a `period`, a `phase`, `devices`, a number of `standbys`, a `standby_cost` (its `cost` by default), a `warmup` (the runs for which it's of no use after losing its state), and a `warmup_cost` for each of those runs (its `cost` by default). |
| `shed_order` | Every optional function, beginning with the first to go. |
| `timing` | `silence` is how many cycles a computer goes unheard before it's given up, and `notice` is how many cycles ahead a plan is announced. Both are 3 by default. `expiry` is how long a task's state lasts, and is 10 × (`silence` + `notice`) by default. Each is at least 1. |
| `search_steps` | How long the planner may search to settle whether something fits. The default is 200,000. Work that's still undecided is shed, and if that's an essential function, no optional work runs. |

### Periods
A task is *due* when the cycle's number, divided by its `period` (1 by default), leaves its `phase` (0 by default, and less than `period`). It runs, costs and commands its devices only then, and its standbys cost only then. A missed run isn't made up. The *frame* is the least common multiple of all the periods, and is at most 1,000.

**You choose the phases.** The planner never shifts one, so tasks only take turns if you give them phases that never meet. In [examples/taking-turns.json](examples/taking-turns.json), capture, compress and transmit each have one cycle in three, and so imaging survives the loss of obc-b.

Work fits on a computer if it's within the budget in every cycle of the frame. A plan's loads, and the cost in an explanation, are those of the busiest cycle, and the report's highest loads are those actually flown. `schedule` shows each cycle of the frame.

What happens in a due cycle stands until the next. So one missed run costs a whole period, and a fault between runs interrupts nothing unless it costs the task its state. Before it's first due, a task is served if the first plan keeps it. Lost state is reported as runs × `period` cycles.

### The cost of warming up
Each of a task's `warmup` runs costs `warmup_cost` in place of `cost`, on the computer that makes it. That may be higher or lower. A task that's warm from launch, takes over a warm state or is waiting for its state pays `cost`, and a standby pays `standby_cost`. The report's highest loads count warm-up runs. The loads in `plan`, `schedule` and the report's plans are those of warmed-up tasks.

**A warm-up never takes a computer over its budget,** though plans don't normally keep room for one.

- In a cycle whose work doesn't all fit, the computer takes it in order of rank, and leaves out what there's no room for ([src/workload.stet](src/workload.stet)). So a warm-up waits for higher-ranked work, and interrupts lower-ranked work. The report says "no room for capture on obc".
- An essential task that a warm-up crowds out moves, if another computer has room beside its own essential tasks ([src/crowding.stet](src/crowding.stet), [src/relief.stet](src/relief.stet)). On a sound bus, that's within `silence` + `notice` + 6 cycles of its first missed run, plus its wait to be due and its own warm-up. The plan, "allowing for the warm-up of estimate", may shed standbys and optional work until that's over, but no essential function. There's no plan if no other computer has room, or if the crowding is over within `notice` cycles.
- A costly warm-up has *stalled* if it has room in none of its due cycles, or if being left out costs the task its state ([src/stalls.stet](src/stalls.stet)). That prompts such a plan too. It needs room for `warmup_cost` in every due cycle, beside the rest of the function and higher-ranked work, and moves or sheds work as usual. If a function's warm-ups don't fit at once, they take turns, with a plan for each ([src/warmups.stet](src/warmups.stet)). Once a task is warm, another plan takes the room back.
- That plan may move the task where its state can't follow, so that it stalls again. After three stalls on one computer, with no change in that computer's group, it stays where it warms up, and counts at `cost`. If that sheds something, the report says "since estimate keeps stalling and has to stay on c".

So a function that can't warm up anywhere runs until it loses its state, and is then shed. `plan` and `survey` don't show that.

## Describe a scenario
See [examples/bad-day.json](examples/bad-day.json). It has a number of `cycles`, counted from 0, and may have `faults`, a `loss_percent` for messages that are missed at random, and a `seed`. Each fault has a `type`, and begins `at` a cycle.

| Type | Fields | What happens |
|-|-|-|
| `fail` | `computer` | It stops for good. |
| `reset` | `computer`, `cycles` | It stops for that long (1 by default), and restarts with its memory wiped. |
| `cut` | `computer`, `device`, `cycles` | The link is lost for that long, or for good. |
| `miss` | `from`, `to`, `cycles` | Messages that were due to arrive are lost for that long, or for good. Leave out `from` or `to` to mean every computer. |

## How the computers agree
[src/node.stet](src/node.stet) has the rules that each one follows, and [src/simulation.stet](src/simulation.stet) has the bus and the devices.

1. In every cycle, each computer broadcasts who it hears, which devices it reaches, the plans that it knows and its tasks' state. It passes on what the others say that they're running. Any one message makes up for those that were missed.
2. When the set of computers that hear each other changes, or their links do, their leader makes a plan and announces it for a cycle that's `notice` ahead.
3. A computer follows the newest plan that includes it, once that plan's cycle has come. It goes on sending a task's state until the new owner has it, but only a computer with a copy of the task passes that on.
4. A plan needs no majority, since the last computer has to carry on alone. So if the bus is split, each side follows its own plan, and two computers may run the same task. The device obeys the one with the newer plan.
5. A computer that's left out carries on with its last plan. It makes its own if nobody else plans for a change ([src/lookout.stet](src/lookout.stet)), or to step in for a lost essential function or a warm-up that it can't finish.
6. A leader waits for a cycle in which nothing changes. If a fault keeps coming back, as a loose link does, there may be none. So a computer whose plan stays out of date makes one in the end, whoever leads.

A failed computer's tasks start elsewhere `silence` + `notice` + 1 cycles after it stops, which is 7 by default. A deaf computer that has already been planned without doesn't delay that. Other faults in those cycles may, and a link that changes in every cycle adds up to `silence` + 5. Warm-up is extra.

### Stepping in
Once the faults stop changing, an essential function is served if any one working computer could warm it up, a task at a time, and run all of it beside the essential tasks that it's running, not counting standbys. The exceptions are a search that gave up, and those under [Limits](#limits).

A computer that hears of nobody running such a function makes a plan that does ([src/rescue.stet](src/rescue.stet)). To make room, any plan may leave a function to computers outside it that run it, and the report gives that as the reason. If they then lose an essential one, it's taken back, with an interruption. Computers that know of each other step in one at a time.

If one computer is unheard, and another fails or loses a link, the unheard one starts the lost essential tasks that it has room for. It does so within `silence` + `notice` + 6 cycles of the second fault, whichever comes first, which is 12 by default. Warm-up is extra. If it has to hand over a function that it's running, it also waits until the other copy will be warm.

### What periods add to those times
Messages go in every cycle, and a plan starts on its announced cycle, wherever that is in the frame. A task then waits up to `period` - 1 more cycles to be due, and its warm-up takes `warmup` × `period` cycles, or more if it has to wait for room. If it's still waiting for its state when it's due, it misses that run. A computer that's handing over a function keeps it until the other copy will be warm in every due cycle, which can take as long as that wait and warm-up.

### Repeated resets
A computer is given up when it has restarted three times, with less than a *probation* from each restart to the next. It's taken back a probation after its last restart. That's 5 × (`silence` + `notice`) cycles plus the longest `warmup` × `period`, or 38 on the sample. Two resets never set it off. The timeline says "obc-b gives up obc-a because of its repeated resets", and the others then plan as if they didn't hear it ([src/restarts.stet](src/restarts.stet)).

- It's kept, or taken back at once, where doing without it would shed an essential function. It's then planned for like any other, so a task on it may never warm up, even one that another computer could run.
- It's kept too if its essential work could only go to another that keeps resetting, or if they all do.
- Restarts that are a probation or more apart never add up, though each still interrupts the computer's tasks.
- Each computer judges by those that it's in touch with, and by the restarts that it has heard of. If they all reset at once, the count starts again.

### Old state
A state that its task last updated in cycle T can be used up to and including cycle T + `period` - 1 + `expiry`, so it never expires between two regular runs. A warm task that stays on its computer, with no reset and no missed run, stays warm unless it's shed. Launch state counts as updated in cycle `phase` - `period`, and holding or passing on a state doesn't refresh it. After that it counts as no state, so a task with nothing better starts from nothing and warms up.

### Limits
- State isn't relayed, and plans aren't made through a go-between. So a standby that never hears its primary takes over with old state or none, and a computer that's in touch with only a follower is planned without.
- A computer steps in for a passing fault as for a lasting one, and may drop work that only it ran.
- On a split bus, an interruption may read "shed" from the other side's plan.
- The search may give up on something that fits, and says so. That's much more common with dozens of tasks at mixed periods, on computers that are nearly full. There most of what's shed may be unsettled.
- A link that keeps dropping is never given up. One that's only ever lost for one cycle at a time prompts no plan, even if those are all of a task's due cycles.
- A plan leaves no essential function to others where that would end up costing a later one that it keeps otherwise. The room could go to a larger function, which would then push the later one out. So a lost function may stay unserved for the sake of one that others run.
- A task that stalls six times on one computer keeps the room for its warm-up even when it's warm, until that computer's group changes. Otherwise plans might never stop.
- A crowded-out task can take one more plan to move if other tasks stall in the same cycles. If only some such tasks can move, those do, in order of rank, and the rest wait. All the essential ones then stay put until the warm-ups are over, even where moving one would save optional work.
- A crowded-out task of the function that's warming up may take the only spare room, for no gain in service. A later essential function then waits out the whole warm-up.
- `check`, `plan` and `survey` don't warn of a function that can't warm up anywhere.
- A plan may say that a function is left to others when those have just failed, and that reason stands.
- An interruption may blame a computer for being "not yet on the plan" when it was the first to switch.
- A probation runs on while a computer is down. So after a long reset, one that was given up may be taken back at once.
- A loose link can delay a takeover by `silence` + 5 cycles.
- The timeline may not say that a computer is given up, if it has been once before.
- A computer that keeps resetting, but is needed for one function, keeps its other tasks too, and they may never warm up.
- A computer that keeps going deaf is never given up, and can cost more service than one that's deaf for good.
- A deaf computer may shed an essential function that only it can run, for good, to run a second copy of an earlier one.
- A task's state is dropped however briefly it's shed. So a short fault between two runs, or a short split of the bus, can cost a whole warm-up.
- A task counts as served until it's next due, even if every computer has failed.
- The default `expiry` takes no account of periods, so a standby can't save the state of a slow task that misses one run.
- A standby keeps an old state that has had more runs until it expires, even if it's being sent a warm one. It may then take over from nothing.

## What's proved
Work ranks in this order: essential functions, their standbys, optional functions, and then their standbys.

Of every plan ([src/guarantees.stet](src/guarantees.stet) has the exact terms):
- No computer is over its budget in any cycle, has a task or a standby whose devices it can't reach, or has two copies of one task.
- Each task of a kept function has exactly one primary copy and the standbys that were kept for it, and no other task has any copy. Every other function, and every other standby of a kept one, is on the list of what's shed.
- Work is shed for lack of room only if no seating at all fits it, cycle by cycle, beside the kept work that outranks it. A function that's shed so was asked to fit at most one of its warm-ups, besides any that has stalled six times. The only other causes are that the search gave up on it, that it's optional and the search gave up on an essential function, or that it's *left to others*, meaning computers outside the plan. The planner only leaves them functions that it's told they run.
- There's optional work only if each essential function that's shed is left to others, or couldn't have run anyway: no placement of tasks fits it beside the kept essential functions that are listed before it.
- Moving tasks out of a warm-up's way sheds no essential function that the plan would otherwise keep.

Of every cycle of every flight, whatever the faults ([src/flight_rules.stet](src/flight_rules.stet)):
- Any plan that a computer follows keeps those promises, however it arrived, and its cycle has come. The two about warm-ups are only proved of plans as the planner returns them.
- A working computer runs just what that plan gives it. It only skips a task that isn't due, can't reach a device, has no room or is waiting for its state. A computer that's down, or has no plan, runs nothing.
- No computer is over its budget, with warm-up runs at `warmup_cost` and other runs at `cost`.
- If no warm-up costs more than its task's `cost`, a computer has room for all that its plan gives it.
- On a computer that's short of room, lower-ranked work never crowds out a copy, so its optional work never crowds out an essential task. That's only proved where the copy's costliest run, warm-up or not, would fit beside the work of equal or higher rank there.
- A device gets a command from each copy of its task that's running and warmed up, and from nothing else, so only in the task's due cycles. If it gets any, it obeys exactly one copy, and never prefers one with an older plan.
- No task runs on a state that has expired, going by the cycle that the state carries ([src/handover.stet](src/handover.stet)). It's only tested that nothing but a run changes that cycle, and that the limit is your `expiry` or its default.
- Taking in a state from another computer never makes a warm copy cold.

Where the proofs stop:
- They begin once the files have been read. Of the reading, it's only proved that no two tasks share a device. Turning `shed_order` into ranks is tested.
- They end before the report is written, so they cover the cause that a plan records for shedding something, and not the work that the report blames.
- A plan is proved right for the computers and links that its author counted on. That those are the working ones, and that any plan is ever made or arrives, is tested. So is whether others really run what it leaves to them.
- They allow the search to give up on any question, and so to shed an essential function that would fit.
- In judging what fits, they take a plan's word for which tasks count at `warmup_cost`, and which have to stay on one computer. Choosing those is only tested.
- They count a plan's other tasks at their `cost`. That an essential task moves when a warm-up crowds it out is only tested.
- They take a computer's word for whether a copy is warmed up, has stalled or is waiting for its state. That a wait or a warm-up ever ends is only tested.
- A computer doesn't check the plans that it's sent. The budget proof relies on a bus that loses messages but never alters them, as the simulated one does.

## What's checked as it runs
The quick way of dividing work, in [src/balancing.stet](src/balancing.stet), has no proof. Each of its proposals goes through a proved check, and the exact search's answer is used if that fails.

The program isn't proved never to stop on a bug, such as an index that's out of range. The proofs cover the cycles and plans that it completes.

## What's only tested
- That the search doesn't give up too soon. The tests compare the planner with trying every division, on small spacecraft. They also check that it gets all of its steps, and only gives up on questions of room.
- That the survivors settle on one plan once the faults stop, and that on a sound bus they switch in the same cycle and lose no state. The tests fly hundreds of random spacecraft through random faults.
- That when faults last for good, plans stop coming, and each function ends up served or shed. That the essential functions of a computer or a group that's in touch with no other are served, and that a group that's larger than any other ends up on a plan for just itself. The tests fly thousands of random cases of each.
- That a lost essential function ends up served if any one computer has room to warm it up and run it, whichever computers hear which.
- The rule for repeated resets.
- That just a task's first `warmup` runs are charged as warm-ups, and that their cost changes nothing else in a flight until it would break a budget.
- That every warm-up finishes or is shed, and that its room is taken back.
- That no task is taken for lost or cold between its runs, and that one that stays where it is and misses no run keeps its state.
- That a fault that keeps coming back doesn't stop essential tasks from being taken over, and that faults at launch have the same effect as later ones.
- The limits above on how soon tasks start, and how long a task waits for its state and warms up.
- Which messages the simulated bus loses.
- Reading the files, and the figures and explanations in the report and the schedule.

A flight of 5,000 cycles with 10 computers and 100 tasks takes under a second, or under two on a split bus. With a frame of 100 it takes one to three seconds on four cores. Planning can take longer when the costs come within a hair of the budgets, and much longer if computers then keep resetting on a split bus, since each reset may prompt more of it. So can dozens of long, costly warm-ups that crowd out essential tasks: with all 100 tasks cold at once, such a flight took about 20 seconds.
