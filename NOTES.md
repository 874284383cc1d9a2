# Notes

## Rules that must always hold
The exceptions that these rules name are described under [Limits](README.md#limits) in README.md.

1. No computer is given more work in any cycle than its budget.
2. No computer runs a task whose device it can't reach.
3. Optional work never keeps out an essential task that would otherwise fit, for longer than it takes to change plans. The exceptions are:
   - a task that doesn't fit because another has to stay put after its third stall, or keeps its room after its sixth
   - a crowded-out task that no other computer has room for beside its own essential tasks, even if another crowded-out task has only just taken that room.
4. A device obeys only one copy of its task in a cycle.
5. Functions are shed whole and in the declared order, and the report explains each one.
6. No computer switches to a plan before its numbered cycle. Once the faults stop changing, even if some last for good, new plans stop coming, every warm-up finishes or is shed, and no function waits for ever on a failed computer. If the faults stop altogether, all the survivors then follow one plan.
7. Every run is charged once: a warm-up run at `warmup_cost`, and any other at `cost`.
8. A warm task that stays on its computer, with no reset and no missed run, stays warm unless it's shed.
9. No task ever runs on a state that has expired.
10. Once the faults stop changing, an essential function is served somewhere if a working computer that's in touch both ways with no other would keep it as the last computer. It's also served if any one working computer could warm it up, a task at a time, and run all of it beside the essential tasks that it's running, not counting standbys. The exceptions to that second promise are:
    - a search that gave up
    - a task that has stalled six times, which counts at `warmup_cost` even when it's warm
    - a function that could only be served by leaving another to others, where that would cost a later essential one.
11. A task runs and commands its devices only in its due cycles, whatever the faults and plans.
12. Nothing is shed for lack of room that would fit cycle by cycle, with its warm-ups in turn and warm tasks at `cost`. The exceptions are:
    - work that would only fit by moving a task that has to stay put after its third stall, or by bringing a costly warm-up to crowd that task out
    - a task that has stalled six times, which counts at `warmup_cost` even when it's warm
    - standbys and optional work that would only fit by moving an essential task, while only some of the crowded-out tasks have been able to move.

## Other rules

### The spacecraft
- A device belongs to one task, and a description that gives it two is refused. A computer that lists a device twice has one link to it.
- A `warmup_cost` of `null` is refused.
- Cycle 0 starts with the first plan in force, its tasks warmed up, and all the computers in touch.
- The cycle count is common to all computers, and survives resets. Nothing else does.
- A message arrives in the cycle after it's sent. Device links are separate from the bus, and a computer knows at once when one is cut.

### Plans
- Planning takes no simulated time, and none of the budget.
- The shedding order isn't a strict cut-off. A function that's early in it stays if it fits beside all the more important work that's kept, even when a later one had to go.
- Every task gets its first standby before any of the same rank gets its second.
- A standby takes over only when a plan says so. It saves the state and the warm-up, and not the wait for that plan.
- A new plan leaves tasks where they are if it easily can, so they don't move back to a computer that returns. Shed work returns when there's room for it.
- With no periods, a step of the search is one placement. With them, a placement counts for more steps the more cycles and copies there are, and each busy cycle is first tried alone, with steps of its own.

### A bus that loses messages
- A computer that misses every announcement of a plan switches as soon as it hears, and the report says how late it was.
- Of two leaders that are out of touch, only one with a larger group replaces the other's newer plan. But a leader that has lost touch with its followers has no such say, and its plan is replaced.
- A computer that steps in plans for its group, less any that another leader has. A follower lets its leader go first, and then plans for itself alone. It stays on its own until it's planned for again.
- A computer that no leader plans for steps in when lack of room costs one of its tasks with a costly warm-up its state. A warm-up that never has room there costs nothing, so it just waits, and is reported as shed unless another computer runs it.
- A plan still takes on work that others run, where no other essential function needs the room. Functions are left to others whole, and only the side that gives way says so of optional ones. Nothing is left to a computer that keeps resetting.
- A copy that's between runs is warm when its next run will count. So a computer may let go of a task right after the last run that the other copy can't cover.

### How soon tasks start
- A deaf computer that has already been planned without doesn't delay a takeover.
- If one computer is unheard, and another fails or loses a link, the unheard one starts the lost essential tasks that it has room for. It does so within `silence` + `notice` + 6 cycles of the second fault, whichever comes first. If it has to hand over a function that it's running, it also waits until the other copy will be warm in every due cycle.
- On a sound bus, a crowded-out task that can move does so within `silence` + `notice` + 6 cycles of its first missed run.
- Periods and warm-ups add to those times. Messages go in every cycle, and a plan starts on its announced cycle, wherever that is in the frame. A task then waits up to `period` - 1 more cycles to be due, and misses that run if it's still waiting for its state. Its warm-up takes `warmup` × `period` cycles, or more if it has to wait for room.

### Repeated resets
- A computer that keeps resetting is kept, or taken back at once, where doing without it would shed an essential function. It's then planned for like any other. It's kept too if its essential work could only go to another that keeps resetting, or if they all do.
- Restarts that are a probation or more apart never add up, though each still interrupts the computer's tasks.
- Each computer judges by those that it's in touch with, and by the restarts that it has heard of. If they all reset at once, the count starts again.

### State
- Launch state counts as updated in cycle `phase` - `period`. Holding or passing on a state doesn't refresh it.
- Of two states that haven't expired, the better is the one that has had more runs, even over one that started afresh and was updated later. But one that will expire before the task is next due never replaces one that won't.
- A computer drops a task's state once all the plans that it has shed the task. So the task starts from nothing when it returns, unless a computer that was left out still has its state, or its return was announced before it stopped.

### Warm-ups
- A task that's warm from launch, takes over a warm state or is waiting for its state pays `cost`, and a standby pays `standby_cost`.
- A computer that's short of room ranks standbys by their functions, and puts a function's warm-up runs before its other tasks, unless they're waiting for their turn. A copy that's left out costs nothing, and its run isn't one of its `warmup`. It still collects state.
- Another computer has room for a crowded-out task if that fits in all of its due cycles, with it and that computer's cold essential tasks at `warmup_cost`.
- None of a function's stalled warm-ups starts if one of them could never have its turn.
- A task that stays put after its third stall is free to move again once that computer's group changes, or its link to a device is cut. Until then, no costly task of equal or higher rank is brought to its computer for the sake of lower-ranked work. It keeps its room while another warm-up there may still crowd it out.
- A task also stays put in that way once it has been cold for three of a computer's requests to move a crowded-out task.

### Reports
- A run counts only if the task is warmed up, and obeyed by its devices. So a function may be served by a computer that was left out, while the newest plan sheds it.
- An interruption is explained by the plan that most computers follow, not counting those that were left out of a newer one. But a function that other computers are starting up is never called shed, unless it has stalled there.
- Before it's first due, a task is served if the first plan keeps it. Lost state is reported as runs × `period` cycles.
- The loads in `plan`, `schedule` and the report's plans are those of warmed-up tasks. A plan's loads, and the cost in an explanation, are those of the busiest cycle. The report's highest loads are those actually flown, and count warm-up runs.
- A task that moves before its first run that counts is mentioned only if it lost its state.
- The report explains each plan that any computer followed. What's shed is blamed on a set of higher-ranked work from which the search could let none off.
- The schedule covers the frame of all the tasks, even those that are shed.
- A survey marks a function "(unsettled)" if it was shed because the search gave up, on it or on an essential function.
