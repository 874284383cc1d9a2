# Reviews
Bugs 1, 2, 3 and 6 have since been fixed, and so has the gap over room that's kept after a third stall. README.md gives the rest as limits.

## 2027-01-08, of e82b38a
All of this went through the built program.

- 280,000 random flights of 1 to 5 computers, with periods, standbys, costly warm-ups, and faults that pass or last. Each report was checked against rules 6, 7, 8 and 10 of NOTES.md, and on a sound bus against trying every placement of the essential tasks. Plans always stopped coming.
- Random flights with a reset loop, a loose link or a bus fault that keeps coming back.
- 8,000 spacecraft with numbers at their limits, through `run`, `plan`, `schedule` and `survey`. Nothing panicked.
- Bad values of `warmup_cost`, a repeated field, a file cut short, a link, a pipe, a byte-order mark and a full disk. Each was read or refused as it should be.
- 10 computers and 100 tasks, with frames of up to 1,000. No flight of 5,000 cycles took over 2 s, and a survey took 6 s.

### Bugs
The worst is first. Each input is a spacecraft and then a scenario, for `run`.

#### 1. An unheard computer warms up for ever, and keeps out another essential function
```json
{"computers": [{"name": "obc", "budget": 100, "devices": ["tracker", "radio"]}, {"name": "spare", "budget": 10}],
 "functions": [
  {"name": "attitude", "essential": true, "tasks": [
    {"name": "estimate", "cost": 20, "devices": ["tracker"], "warmup": 70, "warmup_cost": 90},
    {"name": "calibrate", "cost": 20, "warmup": 70, "warmup_cost": 90}]},
  {"name": "command", "essential": true, "tasks": [{"name": "uplink", "cost": 20, "devices": ["radio"]}]}]}
```
```json
{"cycles": 5000, "faults": [{"type": "miss", "from": "obc", "at": 10}, {"type": "reset", "computer": "obc", "at": 10}]}
```
**Right:** command ends up served, and attitude either warms up or is shed and explained. README.md says that a stalled warm-up ends up moved or shed, and rule 8 says that what obc would keep as the last computer is served. If spare fails in place of the `miss`, attitude is shed and command is back in cycle 153.

**Seen:** both are served for 10/5000 cycles, and obc never makes a plan. Command reads "no room for uplink on obc (4989)". Attitude repeats "estimate warming up (70), no room for estimate on obc (60)" to the end. With an `expiry` of 1, warm-ups of a single run can do the same.

#### 2. An essential function stays shed while a healthy computer that can warm it up stands idle
```json
{"computers": [{"name": "a", "budget": 100, "devices": ["battery"]}, {"name": "b", "budget": 100}],
 "functions": [
  {"name": "power", "essential": true, "tasks": [{"name": "charge", "cost": 50, "devices": ["battery"]}]},
  {"name": "attitude", "essential": true, "tasks": [
    {"name": "estimate", "cost": 20, "warmup": 2, "warmup_cost": 60},
    {"name": "steer", "cost": 20, "warmup": 2, "warmup_cost": 60}]}]}
```
```json
{"cycles": 500, "faults": [{"type": "reset", "computer": "b", "at": 10, "cycles": 20}]}
```
**Right:** attitude is served soon after b returns in cycle 30, by rules 10 and 12. Each warm-up fits on b beside the rest of its function (60 + 20). After a reset of one cycle, the program itself warms up both on b, in four cycles and at a load of 80.

**Seen:** attitude is served for 10/500 cycles. The last plan is "with everything working", has b at 0/100, and says that attitude "doesn't fit beside higher-ranked power". README.md does say that a plan needs room for all stalled warm-ups at once, but it only warns of losing a function "that can't warm up anywhere".

#### 3. Optional work keeps out an essential task for the whole of another's warm-up
```json
{"computers": [{"name": "a", "budget": 100, "devices": ["tracker"]}, {"name": "b", "budget": 100}],
 "functions": [
  {"name": "attitude", "essential": true, "tasks": [
    {"name": "estimate", "cost": 20, "devices": ["tracker"], "warmup": 500, "warmup_cost": 90}]},
  {"name": "command", "essential": true, "tasks": [{"name": "uplink", "cost": 20}]},
  {"name": "science", "tasks": [{"name": "sample", "cost": 90}]}],
 "shed_order": ["science"]}
```
```json
{"cycles": 1000, "faults": [{"type": "reset", "computer": "a", "at": 10}]}
```
**Right:** science gives way, and uplink runs on b. SPEC.md says "Optional work never keeps out an essential task that would otherwise fit." With science taken out of the file, command is served for 1000/1000 cycles. NOTES.md lets a warm-up interrupt a lower-ranked essential function, but makes no exception to rule 3.

**Seen:** command is out for 501 cycles, with "no room for uplink on a (500)", and no plan is made. All that time b runs just science, which is served for 1000/1000.

#### 4. The last plan says that an essential function is left to others, when no other is alive
```json
{"computers": [{"name": "a", "budget": 100}, {"name": "b", "budget": 10}, {"name": "c", "budget": 10}],
 "functions": [{"name": "power", "essential": true, "tasks": [{"name": "charge", "cost": 50}]}]}
```
```json
{"cycles": 100, "faults": [{"type": "miss", "at": 6, "cycles": 7}, {"type": "fail", "computer": "a", "at": 13}]}
```
**Right:** plan 5 sheds power because it doesn't fit on b and c, as `plan --failed a` says (rules 5 and 7). Leaving it to a makes room for nothing, and a failed two cycles before that plan was announced.

**Seen:** "sheds power (ESSENTIAL): it's left to computers outside this plan, which were heard to run it". That plan stands to the end, on a sound bus. The count of cycles served is right.

#### 5. The first computer to switch is blamed for being "not yet on the plan"
The spacecraft is examples/satellite.json.
```json
{"cycles": 60, "faults": [{"type": "miss", "to": "obc-b", "at": 10}]}
```
**Right:** downlink is out in cycle 16 because obc-b has switched, on time, to plan 2, which sheds it. The others are still on plan 1, so obc-b is behind on no plan.

**Seen:** "downlink 16-16 1 obc-b not yet on the plan (1)", and the same reason for imaging.

### For the owner to decide
README.md or NOTES.md allows each of these. Each was seen, and could hurt a user.

- **A function that can't warm up anywhere gets no warning.** A task with a `cost` of 20 and a `warmup_cost` of 101, on a budget of 100, runs from launch, and one reset loses it for good. Should `check`, `plan` or `survey` say so?
- **A dead spacecraft can read as fully served.** With a `period` of 100, and the only computer failing in cycle 1 of 100, the report has 100/100, no interruptions, and "served" at the end.
- **A short split of the bus stops a function whose tasks are all running.** With its two tasks tied to different computers and a `warmup` of 30, 8 cycles of lost messages cost 37 cycles of service, since each side sheds it and drops its state.
- **A computer that keeps going deaf is never given up.** Two essential tasks of 40 shared budgets of 60 and 100. With the smaller computer deaf for 4 cycles in every 6, they were served for 672/1000 cycles, against 997 when it was deaf for good. In a few random flights, a function was never served again.
- **A link that's lost for single cycles prompts no plan.** Cut in each due cycle of a task with a `period` of 2, it left an essential function at 0/100, beside an idle computer that reached the device.
- **A resetting computer that's needed for one function keeps its others too.** With a reset every 6 cycles, an essential task with a `warmup` of 8 was never served again, though an idle computer had room for it.
- **Room that's kept after a third stall can shed an essential function for good,** though it fits beside the warmed-up task. One random flight did that, after three resets on a bus with one lasting fault.
- **State isn't relayed.** A standby that had long been unable to hear its primary took over from nothing, though a third computer heard both.
- **The search gives up often with mixed periods.** With 100 tasks at periods of 1 to 8 on overfull computers, it gave up on an essential function, and so all 35 optional ones were shed. The report says so.

## 2027-01-08, a second review, of 8402e2e
The code is as it was for the first review, so bugs 1 to 5 stand. This one looked elsewhere, with the built program and about 250,000 random flights. Apart from what's listed below, all of these held.

- What becomes of a task's state, with standbys, periods and short expiries.
- README.md's limits on how soon tasks start, and its rules for repeated resets and for handing over a function. The limits were tried with `silence` from 1 to 9 and `notice` from 1 to 15.
- Rules 7 and 10 on 5 to 9 computers, with up to 22 faults, mostly on the bus. With `search_steps` from 0 to 10, plans still stopped. Nothing panicked with a `loss_percent` of up to 100.
- Rule 14: 10,000 reports were the same as those of f0230ef, byte for byte.
- On 5,000 spacecraft, the work and the figures that `plan` blames, against trying every placement, and that `schedule` and `survey` agree with it.
- Odd scenarios and arguments. Plans for 300 tasks took under a second, a flight of 30 computers 3 s, and a million cycles of the sample 8 s.

### Bugs
The worst is first, and they're numbered on from the first review. Where there's only a scenario, the spacecraft is examples/satellite.json.

#### 6. A running task loses its state between two regular runs, when the bus recovers
```json
{"computers": [{"name": "a", "budget": 100}, {"name": "b", "budget": 100}, {"name": "c", "budget": 100}],
 "functions": [{"name": "attitude", "essential": true, "tasks": [
   {"name": "estimate", "cost": 20, "standbys": 1, "period": 10, "warmup": 3}]}]}
```
```json
{"cycles": 300, "faults": [{"type": "miss", "from": "b", "at": 100, "cycles": 65}, {"type": "reset", "computer": "a", "at": 101}]}
```
**Right:** attitude is out for 110-139, after the reset, and served from then on. Estimate runs warm on a in cycle 160, stays on a, and is next due in 170. README.md says that a state "never expires between two regular runs", and that only "a task with nothing better starts from nothing". If the `miss` lasts for 60 cycles, for 70 or for good, there's just that one interruption.

**Seen:** attitude is out again for 170-199, with "estimate warming up (30)" and "having started from nothing in cycle 170". No fault is active then. Any `miss` of 61 to 69 cycles does it.

#### 7. A computer that was given up is taken back without having stayed up
```json
{"cycles": 100, "faults": [
  {"type": "reset", "computer": "obc-a", "at": 10}, {"type": "reset", "computer": "obc-a", "at": 14},
  {"type": "reset", "computer": "obc-a", "at": 18}, {"type": "reset", "computer": "obc-a", "at": 22, "cycles": 35}]}
```
**Right:** obc-a is given up in cycle 20, and no essential function needs it. It restarts in 57, so it's planned without until 95 at least. README.md says "It's taken back once it has stayed up for a whole probation", which is 38 cycles. With a last reset of 34 cycles, it does wait that long.

**Seen:** in cycle 59, "obc-b announces plan 3 for cycle 62, with everything working". By then obc-a has been up for two cycles, and for no more than three in a row since cycle 10.

#### 8. The timeline doesn't say why a computer is given up for the second time
```json
{"cycles": 130, "faults": [
  {"type": "reset", "computer": "obc-a", "at": 10}, {"type": "reset", "computer": "obc-a", "at": 14},
  {"type": "reset", "computer": "obc-a", "at": 18}, {"type": "fail", "computer": "payload", "at": 55},
  {"type": "reset", "computer": "obc-a", "at": 100}, {"type": "reset", "computer": "obc-a", "at": 104},
  {"type": "reset", "computer": "obc-a", "at": 108}]}
```
**Right:** obc-a is taken back in cycle 62, so cycle 110 has "obc-b gives up obc-a because of its repeated resets", as README.md says. It does have that line if payload doesn't fail.

**Seen:** the only such line is in cycle 20. Plan 4 is "without obc-a, payload" and sheds downlink, though obc-a is up and heard, and nothing says why it's left out.

#### 9. A loose link delays a takeover by one cycle more than README.md says
```json
{"cycles": 40, "faults": [{"type": "fail", "computer": "obc-a", "at": 10},
  {"type": "cut", "computer": "payload", "device": "magnetometer", "at": 13, "cycles": 1},
  {"type": "cut", "computer": "payload", "device": "magnetometer", "at": 15, "cycles": 1},
  {"type": "cut", "computer": "payload", "device": "magnetometer", "at": 17, "cycles": 1},
  {"type": "cut", "computer": "payload", "device": "magnetometer", "at": 19, "cycles": 1},
  {"type": "cut", "computer": "payload", "device": "magnetometer", "at": 21, "cycles": 1}]}
```
**Right:** attitude is out for at most 14 cycles: the usual 7, and `silence` + 4 for "a link that changes in every cycle". It's 14 if the link starts changing a cycle sooner.

**Seen:** "attitude 10-24 15 obc-a down (15)". Of 8,000 random flights with a loose link, 269 were late. The 200 that I measured were each late by one cycle, and in most of them the link had been changing since well before the failure.

### For the owner to decide
README.md or NOTES.md allows each of these. Each was seen, and could hurt a user.

- **A short fault between two runs can cost a whole warm-up.** A task on the only computer had a `period` of 100 and a `warmup` of 5, and its link was cut for cycles 10-13. It was shed for four cycles in which it wasn't due, which dropped its state, so it was out for 100-599. README.md's "a fault between runs interrupts nothing by itself" doesn't prepare a reader for that.
- **A standby can't save the state of a slow task that misses one run.** The default `expiry` of 60 takes no account of periods. With that task and a healthy standby, a reset of one cycle in cycle 100 cost 600 cycles. Should `check` warn of it?
- **A standby prefers an old state to the warm one that it's being sent,** until the old one expires. Take bug 6's spacecraft with no period and a `warmup` of 20, and let its `miss` last for good. If a and c fail in cycle 158, b starts from nothing, though it has just heard a warm state. If they fail in 161, it needs no warm-up.
- **One deaf computer can lose an essential function for good.** Two essential tasks, of 60 and 50, ran on two budgets of 100. The computer that alone reached the second's device went deaf, and shed it to run a second copy of the first, which had never stopped.
