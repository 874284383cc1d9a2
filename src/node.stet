// The rules that every computer follows. A computer knows the spacecraft's description, the cycle
// number, which devices it can reach, and the frames that arrive from the others, and nothing else.
import ./coverage { Coverage }
import ./craft { Craft }
import ./crowding { Crowding }
import ./handover { Slot, State }
import ./hearsay { Hearsay, Word }
import ./lookout { Finding, Lookout }
import ./needs { Needs }
import ./planner { Seat, Survivor }
import ./plans { Agenda, Plan, PlanId }
import ./requests { Requests }
import ./rescue { Rescue }
import ./restarts { Restarts, Streak }
import ./roster { Roster, Status }
import ./settling
import ./stalls { Stalls }
import ./warmth { Warmth }
import ./workload { Activity, Job }

// What a computer broadcasts at the end of every cycle. Each frame repeats all that the others
// need, so there are no acknowledgments, and any one frame makes up for those that were missed.
pub data Frame {
  status: Frozen<Status>,
  plans: List<Frozen<Plan>>,
  states: List<State?>,
  words: List<Frozen<Word>> = [],  // its own, and those that it passes on
  streaks: List<Streak> = [],
}

// What a computer did in one cycle.
pub data Outcome {
  plan: Frozen<Plan>?,
  is_left_out: Bool,  // others have moved on from its plan to one that doesn't include it
  jobs: List<Job>,
  resting: List<Size>,  // the tasks that it would have run if they were due
  announced: Frozen<Plan>?,
  frame: Frame,
}

// All of this is lost in a reset.
pub type Node {
  pub readonly me: Size,
  roster: Roster,
  restarts: Restarts,
  hearsay: Hearsay,
  lookout: Lookout,
  rescue: Rescue,
  stalls: Stalls,
  crowding: Crowding,
  requests: Requests,
  agenda: Agenda,
  slots: List<Slot>,  // one for each task
  // of all the regular plans that have arrived, even those that weren't adopted
  newest_seen: Frozen<Plan>?,
}

// Every plan that it might follow or pass on keeps the planner's promises.
pub spec fn Node.is_sound(self, craft: Craft) -> Bool { plans.are_sound(craft, @agenda.plans) }

spec fn Node.has_fresh_states(self, craft: Craft, cycle: Int) -> Bool {
  every task, slot in @slots {
    task < craft.tasks.size and slot.is_fresh(cycle, craft.tasks[task].cadence.period, craft.timing)
  }
}

// A computer that has just been reset.
pub fn Node.boot(craft: Craft, me: Size, cycle: Int) -> Node {
  claim result.me == me and result.is_sound(craft)

  var history = Restarts(craft)
  history.note(Streak { computer: me, latest: cycle })
  Node {
    me,
    roster: Roster(me, craft.timing.silence, cycle),
    restarts: history,
    hearsay: Hearsay(craft, me),
    lookout: Lookout(),
    rescue: Rescue(),
    stalls: Stalls(),
    crowding: Crowding(),
    requests: Requests(),
    agenda: Agenda.empty(),
    slots: List.filled(craft.tasks.size, Slot.unused),
    newest_seen: none,
  }
}

// The plan for a spacecraft with nothing wrong, which is in force from cycle 0.
pub fn first_plan(craft: Craft) -> Frozen<Plan> {
  claim result.is_sound(craft)

  arrangement = planner.arrange(craft, planner.survivors_without(craft, []))
  Frozen.of(Plan { id: PlanId { start: 0, author: 0 }, arrangement })
}

// A computer at cycle 0, with its tasks already warmed up.
pub fn Node.launch(craft: Craft, me: Size, plan: Frozen<Plan>) -> Node {
  proved require plan.is_sound(craft)
  claim result.me == me and result.is_sound(craft)

  var node = Node.boot(craft, me, 0)
  node.roster = Roster.launch(me, craft.timing.silence, plan)
  node.restarts = Restarts(craft)
  node.agenda.learn(plan)
  for seat in plan.seats_on(me) {
    task = craft.tasks[seat.task]
    node.slots[seat.task] = :held(State {
      born: handover.before_launch,
      runs: task.warmup,
      updated: task.cadence.phase - task.cadence.period,
    })
  }

  node
}

pub fn Node.step(
  edit self,
  craft: Craft,
  cycle: Int,
  reachable: [Size],
  inbox: [Frozen<Frame>],
) -> Outcome {
  claim if result.plan is some(plan) { plan.id.start <= cycle } else { result.jobs.is_empty() }
  claim are_in_reach(craft, @me, reachable, result.seats())
  claim if result.plan is some(plan) {
    are_share_of(plan, craft, cycle, @me, reachable, result.seats())
  }

  claim every job in result.jobs { job.suits_its_role() }
  claim workload.are_rationed(craft, craft.computers.get(@me)?.budget else 0, result.jobs)

  claim @me == old @me

  // A computer doesn't check the plans that it's sent. None that isn't sound gets on the bus.
  claim if (old self).is_sound(craft) and inbox.all(frame => plans.are_sound(craft, frame.plans)) {
    @is_sound(craft)
      and plans.are_sound(craft, result.frame.plans)
      and (result.plan is none or (result.plan is some(plan) and plan.is_sound(craft)))
      and is_within_budget(craft, cycle, @me, result.seats())
      and planner.are_apart(result.seats())
  }

  @listen(craft, cycle, reachable, inbox)
  spec is_trusted = @is_sound(craft) and inbox.all(frame => plans.are_sound(craft, frame.plans))
  for frame in inbox {
    for plan in frame.plans {
      invariant if is_trusted { @is_sound(craft) }

      @consider(plan)
    }
  }

  var status = @status(craft, cycle, reachable)
  finding = @lookout.update(cycle, @roster, status)
  announced = @plan_if_needed(craft, cycle, status, finding)
  if announced is not none { status = @status(craft, cycle, reachable) }

  @agenda.forget_replaced(cycle)
  plan = @agenda.in_force(cycle)
  prove if is_trusted { @is_sound(craft) }
  @take_in_states(craft, cycle, plan, inbox)

  var jobs = List<Job>(), resting = List<Size>()
  if plan is some(current) {
    mine = duties(craft, current, @me, reachable)
    resting = between_runs(craft, cycle, mine)
    jobs = @work(craft, cycle, current, due_in(craft, cycle, mine))
    @crowding.update(craft, cycle, mine, jobs, @slots, current.deferred())
    warmth = Warmth { craft, cycle, me: @me, slots: @slots, hearsay: @hearsay }
    @stalls.note(warmth, status, mine, jobs)
    @requests.note(warmth, status, current, @crowding.kept_out)
  }

  frame = @frame(@word(craft, cycle, Frozen.of(status), jobs, resting))
  Outcome { plan, is_left_out: finding == :left_out, jobs, resting, announced, frame }
}

// Takes in what the frames say of the other computers.
fn Node.listen(edit self, craft: Craft, cycle: Int, reachable: [Size], inbox: [Frozen<Frame>]) {
  for frame in inbox {
    @hearsay.learn(cycle, frame.words)
    for streak in frame.streaks { @restarts.note(streak) }
  }

  @restarts.forget_ended(cycle)
  statuses = inbox.map(frame => frame.status)
  own = @needs(craft, cycle)
  warmth = Warmth { craft, cycle, me: @me, slots: @slots, hearsay: @hearsay }
  @roster.update(
    cycle,
    reachable,
    statuses,
    group => @restarts.to_give_up(craft, @me, group),
    (edit member) => needs.fill_in(edit member, own, warmth),
  )
}

fn Node.needs(self, craft: Craft, cycle: Int) -> Needs {
  warmth = Warmth { craft, cycle, me: @me, slots: @slots, hearsay: @hearsay }
  Needs {
    stalls: @stalls.known,
    requests: @requests.known,
    settled: settling.settled_here(warmth, @agenda, @stalls.known, @requests.known),
  }
}

// Nothing is left to an outsider that keeps resetting.
fn Node.trusted_words(self, cycle: Int) -> List<Frozen<Word>> {
  var words = @hearsay.current(cycle)
  words.retain(
    word => @roster.has_member(word.status.sender)
      or not @restarts.keeps_resetting(word.status.sender)
  )
  words
}

fn Node.status(self, craft: Craft, cycle: Int, reachable: [Size]) -> Status {
  Status {
    ..@roster.status(cycle, reachable, @agenda.regular(), @agenda.stopgap()),
    needs: @needs(craft, cycle),
    kept_out: @crowding.kept_out,
  }
}

// A task that's between runs is warm if its next run will count.
fn Node.warm_tasks(self, craft: Craft, cycle: Int, jobs: [Job], resting: [Size]) -> List<Size> {
  var warm =
    jobs.filter_map(job => if job.activity is :working(_) { some(job.seat.task) } else { none })
  for at in resting {
    if @slots[at].is_warm(cycle, craft.tasks[at], craft.timing) { warm.push(at) }
  }

  warm
}

fn Node.word(
  self,
  craft: Craft,
  cycle: Int,
  status: Frozen<Status>,
  jobs: [Job],
  resting: [Size],
) -> Word {
  held_up = jobs
    .filter(job => job.activity == :crowded_out and job.seat.role == :primary)
    .map(job => job.seat.task)
    .filter(at => @slots[at].is_warm(cycle, craft.tasks[at], craft.timing))
  Word {
    cycle,
    status,
    working: @warm_tasks(craft, cycle, jobs, resting),
    queued: @rescue.queued,
    held_up,
  }
}

fn Node.frame(self, take own: Word) -> Frame {
  status = own.status
  var words = @hearsay.news(own.cycle)
  words.push(Frozen.of(own))
  Frame {
    status,
    plans: @agenda.plans,
    states: @slots.map(slot => slot.state()),
    words,
    streaks: @restarts.streaks,
  }
}

// A plan that leaves this computer out was made by one that took it for dead. It carries on with
// its own, since it may be the only one that can run some task, and a device that's given two
// commands obeys the newer plan anyway.
fn Node.consider(edit self, plan: Frozen<Plan>) {
  if plan.includes(@me) { @agenda.learn(plan) }
  if plan.is_stopgap { return }
  if @newest_seen is some(seen) and not plan.id.is_newer_than(seen.id) { return }
  @newest_seen = plan
}

fn Node.plan_if_needed(
  edit self,
  craft: Craft,
  cycle: Int,
  own: Status,
  finding: Finding,
) -> Frozen<Plan>? {
  claim if (old self).is_sound(craft) { @is_sound(craft) }

  rescuers = @rescue.update(craft, cycle, @roster, own, @trusted_words(cycle), finding == :left_out)
  if finding == :must_plan or (@roster.leads(cycle, own.plan) and @needs_new_plan()) {
    return @announce(craft, cycle, own, @roster.group, is_stopgap: false)
  }

  team = try rescuers
  @announce(craft, cycle, own, team, is_stopgap: team != @roster.group or own.standing == :current)
}

// A plan that this computer turned down may have followers, and only a newer one will win them
// back.
fn Node.needs_new_plan(self) -> Bool {
  newest = @agenda.regular() else return true
  newest.survivors() != @roster.group
    or (@newest_seen is some(seen) and seen.id.is_newer_than(newest.id) and not @lets_stand(seen))
}

// A leader that's out of touch would answer a newer plan with one of its own, and so on for ever.
// So only the one with the larger group insists.
fn Node.lets_stand(self, rival: Plan) -> Bool {
  @roster.is_out_of_touch(rival.id.author) and rival.survivors().size >= @roster.group.size
}

fn Node.announce(
  edit self,
  craft: Craft,
  cycle: Int,
  own: Status,
  team: [Survivor],
  is_stopgap: Bool,
) -> Frozen<Plan> {
  claim if (old self).is_sound(craft) { @is_sound(craft) }

  start = cycle + craft.timing.notice

  // Only the side that gives way leaves optional work to the other.
  elsewhere = Coverage(craft, team, start, own, @trusted_words(cycle))
    .elsewhere(craft)
    .filter(function => craft.functions[function].is_essential or @roster.is_outranked(own.plan))
  before = (@agenda.newest() else @newest_seen).map(plan => plan.arrangement.seats) else []
  plan = Frozen.of(Plan {
    id: PlanId { start, author: @me },
    arrangement: planner.rearrange(craft, team, before, elsewhere),
    is_stopgap,
  })

  @agenda.learn(plan)
  plan
}

// A computer collects a task's state from the time that it learns it's to have a copy.
fn Node.take_in_states(
  edit self,
  craft: Craft,
  cycle: Int,
  in_force: Frozen<Plan>?,
  inbox: [Frozen<Frame>],
) {
  claim @has_fresh_states(craft, cycle)

  mine = @agenda.plans.flat_map(plan => plan.seats_on(@me))
  for at, edit slot in @slots {
    task = craft.tasks[at]
    slot.expire(cycle, task.cadence.period, craft.timing)
    if mine.any(seat => seat.task == at) {
      slot.want(cycle)
      for frame in inbox { slot.receive(frame.states[at], cycle, task, craft.timing) }
    } else if slot != :unused {
      // A task that's shed starts from nothing if it returns.
      if @agenda.plans.all(plan => plan.primary_of(at) is none) { slot = :unused }
      primary = in_force?.primary_of(at)
      theirs = inbox.first_where(frame => frame.status.sender == primary)?.states[at]
      slot.hand_over(slot.if_usable(theirs, cycle, task, craft.timing))
    }
  }
}

pub spec fn Outcome.seats(self) -> [Seat] { @jobs.map(job => job.seat) }

// The seats are this computer's, and it can reach their tasks' devices.
pub spec fn are_in_reach(craft: Craft, me: Size, reachable: [Size], seats: [Seat]) -> Bool {
  every seat in seats {
    seat.computer == me
      and seat.task < craft.tasks.size
      and every device in craft.tasks[seat.task].devices { reachable.has(device) }
  }
}

// The seats are just those that the plan gives this computer, and that are in reach and due.
pub spec fn are_share_of(
  plan: Plan,
  craft: Craft,
  cycle: Int,
  me: Size,
  reachable: [Size],
  seats: [Seat],
) -> Bool {
  every seat: Seat {
    seats.has(seat)
      == (plan.arrangement.seats.has(seat)
        and are_in_reach(craft, me, reachable, [seat])
        and planner.is_due(craft, seat.task, cycle))
  }
}

// The seats fit once their tasks have warmed up.
pub spec fn is_within_budget(craft: Craft, cycle: Int, me: Size, seats: [Seat]) -> Bool {
  seats.sum(seat => planner.cost_on(me, cycle, craft, [], seat))
    <= (craft.computers.get(me)?.budget else 0)
}

// The computer's part of the plan, less any task whose devices it can no longer reach.
fn duties(craft: Craft, plan: Plan, me: Size, reachable: [Size]) -> List<Seat> {
  claim are_in_reach(craft, me, reachable, result)
  claim every seat: Seat {
    result.has(seat)
      == (plan.arrangement.seats.has(seat) and are_in_reach(craft, me, reachable, [seat]))
  }

  claim if plan.is_sound(craft) {
    planner.are_apart(result) and every cycle: Int { is_within_budget(craft, cycle, me, result) }
  }

  // Keeping room for a warm-up only leaves more for a task that has warmed up.
  prove every cycle: Int {
    plan.arrangement.seats.sum(seat => planner.cost_on(me, cycle, craft, [], seat))
      <= plan.arrangement.seats.sum(
        seat => planner.cost_on(me, cycle, craft, plan.arrangement.terms.warming, seat)
      )
  }

  // So the whole share fits, and then so does any part of it.
  prove if plan.is_sound(craft) {
    every cycle: Int { is_within_budget(craft, cycle, me, plan.arrangement.seats) }
  }

  plan.seats_on(me)
    .filter(seat => craft.tasks[seat.task].devices.all(device => reachable.has(device)))
}

fn due_in(craft: Craft, cycle: Int, take seats: List<Seat>) -> List<Seat> {
  claim if planner.are_apart(old seats) { planner.are_apart(result) }
  claim every me: Size {
    if is_within_budget(craft, cycle, me, old seats) { is_within_budget(craft, cycle, me, result) }
  }

  seats.retain(seat => seat.is_due(craft, cycle))
  seats
}

fn between_runs(craft: Craft, cycle: Int, seats: [Seat]) -> List<Size> {
  seats
    .filter(seat => seat.role == :primary and not seat.is_due(craft, cycle))
    .map(seat => seat.task)
}

// Does as much of the work that's due as the budget allows.
fn Node.work(edit self, craft: Craft, cycle: Int, plan: Plan, seats: [Seat]) -> List<Job> {
  proved require @has_fresh_states(craft, cycle)
  proved require every seat in seats { planner.is_due(craft, seat.task, cycle) }
  claim result.map(job => job.seat) == seats
  claim every job in result { job.suits_its_role() }
  claim workload.are_rationed(craft, craft.computers.get(@me)?.budget else 0, result)

  wanted = seats.map(seat => Job { seat, activity: @next_activity(craft, cycle, plan, seat) })
  jobs = workload.ration(craft, craft.computers[@me].budget, wanted, plan.deferred())
  for job in jobs { @perform(craft, cycle, job) }

  jobs
}

// What a copy that's due will do, if there's room for it.
fn Node.next_activity(self, craft: Craft, cycle: Int, plan: Plan, seat: Seat) -> Activity {
  if seat.role == :standby { return :standing_by }

  // Before a task starts from nothing, each of the others gets the chance to send its state.
  if @slots[seat.task] is :awaited(since)
      and cycle - since < craft.timing.silence
      and not plan.survivors().all(survivor => @roster.has_heard_since(survivor.computer, since)) {
    return :awaiting_state
  }

  state = @slots[seat.task].after_run(cycle)
  if state.runs > craft.tasks[seat.task].warmup { :working(state) } else { :warming_up }
}

fn Node.perform(edit self, craft: Craft, cycle: Int, job: Job) {
  proved require @has_fresh_states(craft, cycle), planner.is_due(craft, job.seat.task, cycle)
  claim @has_fresh_states(craft, cycle)

  if job.activity is :warming_up | :working(_) {
    _ = @slots[job.seat.task].run(cycle, craft.tasks[job.seat.task].cadence.period, craft.timing)
  }
}
