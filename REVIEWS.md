# Reviews

## 2027-01-08, of e82b38a
All of this went through the built program.

- 280,000 random flights of 1 to 5 computers, with periods, standbys, costly warm-ups, and faults that pass or last. Each report was checked against rules 6, 7, 8 and 10 of NOTES.md, and on a sound bus against trying every placement of the essential tasks. Plans always stopped coming.
- Random flights with a reset loop, a loose link or a bus fault that keeps coming back.
- 8,000 spacecraft with numbers at their limits, through `run`, `plan`, `schedule` and `survey`. Nothing panicked.
- Bad values of `warmup_cost`, a repeated field, a file cut short, a link, a pipe, a byte-order mark and a full disk. Each was read or refused as it should be.
- 10 computers and 100 tasks, with frames of up to 1,000. No flight of 5,000 cycles took over 2 s, and a survey took 6 s.

### Bugs
The worst is first. Each input is a spacecraft and then a scenario, for `run`.

#### 1. An unheard computer warms up for ever, and keeps out another essential function
```json
{"computers": [{"name": "obc", "budget": 100, "devices": ["tracker", "radio"]}, {"name": "spare", "budget": 10}],
 "functions": [
  {"name": "attitude", "essential": true, "tasks": [
    {"name": "estimate", "cost": 20, "devices": ["tracker"], "warmup": 70, "warmup_cost": 90},
    {"name": "calibrate", "cost": 20, "warmup": 70, "warmup_cost": 90}]},
  {"name": "command", "essential": true, "tasks": [{"name": "uplink", "cost": 20, "devices": ["radio"]}]}]}
```
```json
{"cycles": 5000, "faults": [{"type": "miss", "from": "obc", "at": 10}, {"type": "reset", "computer": "obc", "at": 10}]}
```
**Right:** command ends up served, and attitude either warms up or is shed and explained. README.md says that a stalled warm-up ends up moved or shed, and rule 8 says that what obc would keep as the last computer is served. If spare fails in place of the `miss`, attitude is shed and command is back in cycle 153.

**Seen:** both are served for 10/5000 cycles, and obc never makes a plan. Command reads "no room for uplink on obc (4989)". Attitude repeats "estimate warming up (70), no room for estimate on obc (60)" to the end. With an `expiry` of 1, warm-ups of a single run can do the same.

#### 2. An essential function stays shed while a healthy computer that can warm it up stands idle
```json
{"computers": [{"name": "a", "budget": 100, "devices": ["battery"]}, {"name": "b", "budget": 100}],
 "functions": [
  {"name": "power", "essential": true, "tasks": [{"name": "charge", "cost": 50, "devices": ["battery"]}]},
  {"name": "attitude", "essential": true, "tasks": [
    {"name": "estimate", "cost": 20, "warmup": 2, "warmup_cost": 60},
    {"name": "steer", "cost": 20, "warmup": 2, "warmup_cost": 60}]}]}
```
```json
{"cycles": 500, "faults": [{"type": "reset", "computer": "b", "at": 10, "cycles": 20}]}
```
**Right:** attitude is served soon after b returns in cycle 30, by rules 10 and 12. Each warm-up fits on b beside the rest of its function (60 + 20). After a reset of one cycle, the program itself warms up both on b, in four cycles and at a load of 80.

**Seen:** attitude is served for 10/500 cycles. The last plan is "with everything working", has b at 0/100, and says that attitude "doesn't fit beside higher-ranked power". README.md does say that a plan needs room for all stalled warm-ups at once, but it only warns of losing a function "that can't warm up anywhere".

#### 3. Optional work keeps out an essential task for the whole of another's warm-up
```json
{"computers": [{"name": "a", "budget": 100, "devices": ["tracker"]}, {"name": "b", "budget": 100}],
 "functions": [
  {"name": "attitude", "essential": true, "tasks": [
    {"name": "estimate", "cost": 20, "devices": ["tracker"], "warmup": 500, "warmup_cost": 90}]},
  {"name": "command", "essential": true, "tasks": [{"name": "uplink", "cost": 20}]},
  {"name": "science", "tasks": [{"name": "sample", "cost": 90}]}],
 "shed_order": ["science"]}
```
```json
{"cycles": 1000, "faults": [{"type": "reset", "computer": "a", "at": 10}]}
```
**Right:** science gives way, and uplink runs on b. SPEC.md says "Optional work never keeps out an essential task that would otherwise fit." With science taken out of the file, command is served for 1000/1000 cycles. NOTES.md lets a warm-up interrupt a lower-ranked essential function, but makes no exception to rule 3.

**Seen:** command is out for 501 cycles, with "no room for uplink on a (500)", and no plan is made. All that time b runs just science, which is served for 1000/1000.

#### 4. The last plan says that an essential function is left to others, when no other is alive
```json
{"computers": [{"name": "a", "budget": 100}, {"name": "b", "budget": 10}, {"name": "c", "budget": 10}],
 "functions": [{"name": "power", "essential": true, "tasks": [{"name": "charge", "cost": 50}]}]}
```
```json
{"cycles": 100, "faults": [{"type": "miss", "at": 6, "cycles": 7}, {"type": "fail", "computer": "a", "at": 13}]}
```
**Right:** plan 5 sheds power because it doesn't fit on b and c, as `plan --failed a` says (rules 5 and 7). Leaving it to a makes room for nothing, and a failed two cycles before that plan was announced.

**Seen:** "sheds power (ESSENTIAL): it's left to computers outside this plan, which were heard to run it". That plan stands to the end, on a sound bus. The count of cycles served is right.

#### 5. The first computer to switch is blamed for being "not yet on the plan"
The spacecraft is examples/satellite.json.
```json
{"cycles": 60, "faults": [{"type": "miss", "to": "obc-b", "at": 10}]}
```
**Right:** downlink is out in cycle 16 because obc-b has switched, on time, to plan 2, which sheds it. The others are still on plan 1, so obc-b is behind on no plan.

**Seen:** "downlink 16-16 1 obc-b not yet on the plan (1)", and the same reason for imaging.

### For the owner to decide
README.md or NOTES.md allows each of these. Each was seen, and could hurt a user.

- **A function that can't warm up anywhere gets no warning.** A task with a `cost` of 20 and a `warmup_cost` of 101, on a budget of 100, runs from launch, and one reset loses it for good. Should `check`, `plan` or `survey` say so?
- **A dead spacecraft can read as fully served.** With a `period` of 100, and the only computer failing in cycle 1 of 100, the report has 100/100, no interruptions, and "served" at the end.
- **A short split of the bus stops a function whose tasks are all running.** With its two tasks tied to different computers and a `warmup` of 30, 8 cycles of lost messages cost 37 cycles of service, since each side sheds it and drops its state.
- **A computer that keeps going deaf is never given up.** Two essential tasks of 40 shared budgets of 60 and 100. With the smaller computer deaf for 4 cycles in every 6, they were served for 672/1000 cycles, against 997 when it was deaf for good. In a few random flights, a function was never served again.
- **A link that's lost for single cycles prompts no plan.** Cut in each due cycle of a task with a `period` of 2, it left an essential function at 0/100, beside an idle computer that reached the device.
- **A resetting computer that's needed for one function keeps its others too.** With a reset every 6 cycles, an essential task with a `warmup` of 8 was never served again, though an idle computer had room for it.
- **Room that's kept after a third stall can shed an essential function for good,** though it fits beside the warmed-up task. One random flight did that, after three resets on a bus with one lasting fault.
- **State isn't relayed.** A standby that had long been unable to hear its primary took over from nothing, though a third computer heard both.
- **The search gives up often with mixed periods.** With 100 tasks at periods of 1 to 8 on overfull computers, it gave up on an essential function, and so all 35 optional ones were shed. The report says so.
