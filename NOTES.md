# Notes

## Open questions about the spec
- **Do tasks have different periods?** Here every task runs once in every cycle. A slower task is listed at the cost of a cycle in which it runs.
- **Where do standby copies rank?** Below every essential function. An essential task's standbys outrank optional functions, and an optional task's rank last.
- **Can a group mix essential and optional tasks?** No. A group is a function, which is essential or optional as a whole, and is placed whole or not at all.
- **What if the essential functions don't all fit?** The one that's listed first wins.
- **Is the shedding order a strict cut-off?** No. A function that's early in the order stays if it fits beside all the more important work that's kept, even when a later one had to go.
- **How long may planning take?** Exact packing can take ages, so each question of fit gets `search_steps` steps. Work that's still undecided is shed, and the report says so. If that work is an essential function, no optional work runs.
- **Must a majority agree on a plan?** No, since the last computer has to carry on alone. So while the bus is split, each side follows its own plan, and each device chooses between them.

## Rules that must always hold
1. No computer is given more work in a cycle than its budget.
2. No computer runs a task whose device it can't reach.
3. Optional work never keeps out an essential function that would otherwise fit.
4. A device obeys only one copy of its task in a cycle.
5. Functions are shed whole and in the declared order, and the report explains each one.
6. No computer switches to a plan before its numbered cycle, and once the faults stop, all the survivors follow one plan.
