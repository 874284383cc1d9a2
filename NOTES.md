# Notes

## Open questions about the spec
- **What if a task goes on stalling though it stays put?** Each of a function's turns may undo the one before, where state can't follow a task that moves. Rule 7 says that plans stop. So from its sixth stall on one computer, the task keeps its room until that computer's group changes, and rules 10 and 12 count it at `warmup_cost` even when it's warm.
- **What if only some of the essential tasks that a warm-up crowds out can move?** Room for the warm-up would shed the others, or its own function. So those that can move do, in order of rank, and the rest wait. Until the warm-ups are over, rule 12 moves no essential task to make room for standbys or optional work.
- **Does a task move if the warm-up that crowds it out is in its own function?** Yes, as the ticket makes no exception, though the function may be served no sooner.
- **Where do standby copies rank?** Below every essential function. An essential task's standbys outrank optional functions, and an optional task's rank last.
- **Can a group mix essential and optional tasks?** No. A group is a function, which is essential or optional as a whole, and is placed whole or not at all.
- **What if the essential functions don't all fit?** The one that's listed first wins.
- **Is the shedding order a strict cut-off?** No. A function that's early in the order stays if it fits beside all the more important work that's kept, even when a later one had to go.
- **How long may planning take?** Exact packing can take ages, so each question of fit gets `search_steps` steps. Work that's still undecided is shed, and the report says so. If that work is an essential function, no optional work runs.
- **Must a majority agree on a plan?** No, since the last computer has to carry on alone. So while the bus is split, each side follows its own plan, and each device chooses between them.
- **Can every computer be sure to switch in the same cycle?** Not on a bus that loses messages. One that misses every announcement switches as soon as it hears, and the report says how late it was.
- **What if leaving a function to others would cost a later essential one?** The room could go to a larger function, which then pushes out a later one that the plan would otherwise keep. That would break rule 8, and passing over the larger one would break rule 5. So there the plan keeps what it would with no others, and a lost function may stay unserved for the sake of one that others run.
- **Which of two states is the better?** Of those that haven't expired, the one that has had more runs, even over one that started afresh and was updated later. But one that will expire before the task is next due never replaces one that won't.
- **Should a link that keeps dropping be given up, as a computer that keeps resetting is?** It isn't. One that's only ever lost for one cycle at a time prompts no plan.

## Rules that must always hold
1. No computer is given more work in any cycle than its budget.
2. No computer runs a task whose device it can't reach.
3. Optional work never keeps out an essential task that would otherwise fit, for longer than it takes to change plans.
4. A device obeys only one copy of its task in a cycle.
5. Functions are shed whole and in the declared order, and the report explains each one.
6. No computer switches to a plan before its numbered cycle, and once the faults stop, all the survivors follow one plan.
7. Once the faults stop changing, even if some last for good, new plans stop coming, every warm-up finishes or is shed, and no function waits for ever on a failed computer. It's moved, or shed and explained.
8. By then, if a working computer is in touch both ways with no other, every essential function that it would keep as the last computer is served somewhere.
9. No task ever runs on a state that has expired.
10. Once the faults stop changing, an essential function is served if any one working computer could warm it up, a task at a time, and run all of it beside the essential tasks that it's running, not counting standbys, unless the search gave up.
11. A task runs and commands its devices only in its due cycles, whatever the faults and plans.
12. Nothing is shed for lack of room that would fit cycle by cycle, with its warm-ups in turn and warm tasks at `cost`.
13. Every run is charged once: a warm-up run at `warmup_cost`, and any other at `cost`.
14. A spacecraft that gives no `warmup_cost` reports exactly as it did before there was one, except where that would break rule 15.
15. A warm task that stays on its computer, with no reset and no missed run, stays warm unless it's shed.

## Other rules
- Cycle 0 starts with the first plan in force, its tasks warmed up, and all the computers in touch.
- The cycle count is common to all computers, and survives resets. Nothing else does.
- A message arrives in the cycle after it's sent. Device links are separate from the bus, and a computer knows at once when one is cut.
- Planning takes no simulated time, and none of the budget.
- A device belongs to one task, and a description that gives it two is refused. A computer that lists a device twice has one link to it.
- A standby has to reach its task's devices too, and each copy of a task needs a computer of its own. Every task gets its first standby before any of the same rank gets its second.
- A standby takes over only when a plan says so. It saves the state and the warm-up, and not the wait for that plan.
- A new plan leaves tasks where they are if it easily can, so they don't move back to a computer that returns. Shed work returns when there's room for it.
- A computer drops a task's state once all the plans that it has shed the task. So the task starts from nothing when it returns, unless a computer that was left out still has its state, or its return was announced before it stopped.
- A computer that nobody hears is planned without. It carries on with its last plan, so a function may be served while the newest plan sheds it.
- A computer that no leader plans for steps in when lack of room costs one of its tasks with a costly warm-up its state. A warm-up that never has room there costs nothing, so it just waits, and is reported as shed unless another computer runs it.
- A computer that steps in plans for its group, less any that another leader has. A follower lets its leader go first, and then plans for itself alone. It stays on its own until it's planned for again.
- A plan still takes on work that others run, where no other essential function needs the room. Functions are left to others whole, and only the side that gives way says so of optional ones. Nothing is left to a computer that keeps resetting.
- Of two leaders that are out of touch, only one with a larger group replaces the other's newer plan. But a leader that has lost touch with its followers has no such say, and its plan is replaced.
- An interruption is explained by the plan that most computers follow, not counting those that were left out of a newer one. But a function that other computers are starting up is never called shed, unless it has stalled there.
- A copy that's between runs is warm when its next run will count. So a computer may let go of a task right after the last run that the other copy can't cover.
- A task that moves before its first run that counts is mentioned only if it lost its state.
- With no periods, a step of the search is one placement. With them, a placement counts for more steps the more cycles and copies there are, and each busy cycle is first tried alone, with steps of its own.
- In a cycle when a warm-up would put a computer over its budget, it takes its work in order of rank, and leaves out what doesn't fit. So a warm-up can interrupt a lower-ranked function, even an essential one, but never a higher-ranked one.
- A warm-up that could never finish where it is has *stalled*. Plans keep room for it in each due cycle until some copy is warm, so it's moved, or shed and explained. None of a function's stalled warm-ups starts if one of them could never have its turn.
- After its third stall on one computer, a task stays where it next warms up, until that computer's group changes or its link to a device is cut. Rule 12 doesn't move it, or bring a costly task of equal or higher rank to its computer for the sake of lower-ranked work. It keeps its room while another warm-up there may still crowd it out. A task also stays put once it has been cold for three of a computer's requests to move a crowded-out task.
- Another computer has room for a crowded-out task if that fits in all of its due cycles, with it and that computer's cold essential tasks at `warmup_cost`.
- A computer that's short of room ranks standbys by their functions, and puts a function's warm-up runs before its other tasks, unless they're waiting for their turn. A copy that's left out costs nothing, and its run isn't one of its `warmup`. It still collects state.
- A `warmup_cost` of `null` is refused.
- A run counts only if the task is warmed up, and obeyed by its devices.
- The schedule covers the frame of all the tasks, even those that are shed.
- The report explains each plan that any computer followed. What's shed is blamed on a set of higher-ranked work from which the search could let none off.
- A survey marks a function "(unsettled)" if it was shed because the search gave up, on it or on an essential function.
