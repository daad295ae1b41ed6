// A plain, slow executive, written from the spec and NOTES.md. It shares only types with the real
// one, and keeps its state in ordinary lists.

import executive {
  Admission, Cause, Discarded, Finished, Importance, JobId, Limit, Recall, RequestCounts, Run, Tick,
  Trigger,
}

pub const last_tick: Tick = (1 << 47) - 1

// No test sets a call, a period, a gap or a calm period that's longer than this.
pub const longest_delay = 30

pub type Effect =
  | nothing
  | call(JobId, Int)  // It holds the delay, which may be negative.
  | cancel(JobId)
  | repeat(Tick)
  | go_to(Size)
  | finish

// Each phase stirs one result into another, so a phase that's lost, repeated or moved will show.
pub data Script { from: Size, to: Size, salt: Int, effect: Effect }

pub data ScriptedJob {
  priority: u8,
  importance: Importance,
  scripts: List<Script>,
  first_call: Tick?,
  limit: Limit?,
}

pub data Setup { jobs: List<ScriptedJob>, slots: Size, patience: Size, calm_period: Tick }

pub const result_count = 3

pub fn stirred(script: Script, from: Int, to: Int, trigger: Trigger) -> Int {
  number = match trigger {
    :request(input) => Int(input)
    :timed_call(due) => due + 7
  }

  (to * 31 + from + script.salt + number) % 1_000_003
}

// A script's calls stop at the ends of the clock's range.
pub fn delayed(now: Tick, delay: Int) -> Tick { (now + delay).clamp(0, last_tick) }

// What has to survive a reset.
pub data Durable {
  runs: List<Run?>,
  calls: List<Tick?>,
  requested_starts: List<Tick?>,
  results: List<Int>,
  shed: List<JobId> = [],
  restart_count: Size = 0,
  committed_at: Tick = 0,
}

pub data Entry {
  at: Tick,
  cause: Cause,
  discarded: Discarded?,
  newly_shed: List<JobId>,
  already_shed: List<JobId>,
  resumed: List<JobId>,
  restored_calls: List<JobId>,
}

// How a request's wait ended, or why it had none.
pub type Fate = started | full | dropped | shed | discarded

// How many restarts and steps a missed call has waited through.
pub data Wait { restarts: Int = 0, steps: Int = 0, has_begun: Bool = false }

pub data Model {
  setup: Setup,
  durable: Durable,
  passed_over: List<Int>,
  queue: List<(JobId, u32)> = [],
  fates: List<(JobId, Fate)> = [],
  // The jobs whose calls came due while they were shed, or the power was off.
  missed: List<JobId> = [],
  // Each of them has a wait, which outlasts shedding once a step has begun it.
  waits: Map<JobId, Wait> = Map(),
  calm_since: Tick = 0,
  return_wait: Int = 0,
  // The jobs whose runs a missed call started, or that came back from shedding.
  late: List<JobId> = [],
  // A level came back in the last step.
  has_just_returned: Bool = false,
  log: List<Entry> = [],
  // Every state that a reset may leave behind, in order.
  checkpoints: List<Durable> = [],
}

pub fn start(setup: Setup) -> Model {
  durable = Durable {
    runs: List<Run?>.filled(setup.jobs.size, none),
    calls: setup.jobs.map(job => job.first_call),
    requested_starts: List<Tick?>.filled(setup.jobs.size, none),
    results: List.filled(result_count, 0),
  }

  Model { setup, durable, passed_over: List.filled(setup.jobs.size, 0) }
}

pub fn resume(setup: Setup, durable: Durable, now: Tick) -> Model {
  var model = Model { ..start(setup), durable, checkpoints: [durable] }
  model.restart(:reset, now)
  model.missed = model.kept().filter(job => model.is_optional(job) and model.is_due(job, now))
  for job in model.missed { model.waits[job] = Wait {} }
  model
}

pub fn Model.request(edit self, job: JobId, now: Tick, input: u32) -> Admission {
  limit = @setup.jobs[job].limit
  if not @is_shed(job) and @must_wait(job, now) and limit?.queue_size == @waiting(job) {
    if limit?.when_full == :refuse {
      @fates.push((job, :full))
      return :full
    }

    _ = @take_oldest(job)
    @fates.push((job, :dropped))
    @queue.push((job, input))
    return :replaced
  }

  while not @is_shed(job) and @free_slots() == 0 { @restart(:request(job), now) }
  if @is_shed(job) {
    @fates.push((job, :shed))
    return :shed
  }

  if @must_wait(job, now) {
    @queue.push((job, input))
    return :queued
  }

  @begin(job, :request(input), now)
  :started
}

pub fn Model.recall(edit self, job: JobId, now: Tick) -> Recall {
  if not @is_shed(job) { return :kept }
  if @durable.shed.any(other => @worth(other) > @worth(job)) { return :not_now }

  returning = @durable.shed.filter(other => @worth(other) == @worth(job))
  if not @has_room_for(returning) { return :not_now }
  @bring_back(returning, now)
  :back
}

pub fn Model.step(edit self, now: Tick) -> Finished? {
  @has_just_returned = false
  while @first_on_time(now) is some(job) {
    while not @is_shed(job) and @free_slots() == 0 { @restart(:timed_call(job), now) }
    if not @is_shed(job) { @begin(job, :timed_call(@due(job)), now) }
  }

  for job in @kept() {
    if @may_start_waiting(job, now) { @begin(job, :request(@take_oldest(job)), now) }
  }

  if @may_return(now) and @has_its_turn(Wait { steps: @return_wait }) { @readmit(now) }
  if @free_slots() > 0 and @first_missed() is some(job) { @begin(job, :timed_call(@due(job)), now) }

  @count_waits(now)

  ready = @kept().filter(job => @has_run(job))
  chosen = try ready.max_by(job => (@urgency(job), @passed_over[job], 0 - job))
  for job in ready {
    @passed_over[job] = if job == chosen { 0 } else { @passed_over[job] + 1 }
  }

  finished = @run_phase(chosen, now)
  if not @has_run(chosen) {
    @late.retain(job => job != chosen)
    @begin_next(chosen, now)
  }

  finished
}

// Tries each tick in turn, until a call is due, a request may start or a shed level may come back.
// What the idle step at `now` had no room for is no reason to wake.
pub fn Model.next_wake(self, now: Tick) -> Tick? {
  kept = @kept()
  for tick in now..=delayed(now, longest_delay) {
    if kept.any(job => @is_due(job, tick) and not @is_due(job, now)) { return tick }
    if kept.any(job => @may_start_waiting(job, tick)) { return tick }
    if @may_return(tick) and (@has_just_returned or not @may_return(now)) { return tick }
  }

  none
}

pub fn Model.counts(self, job: JobId) -> RequestCounts {
  RequestCounts {
    started: @count_of(job, :started),
    waiting: @waiting(job),
    full: @count_of(job, :full),
    dropped: @count_of(job, :dropped),
    shed: @count_of(job, :shed),
    discarded: @count_of(job, :discarded),
  }
}

fn Model.count_of(self, job: JobId, fate: Fate) -> Size { @fates.count(met => met == (job, fate)) }
fn Model.waiting(self, job: JobId) -> Size { @queue.count(request => request.0 == job) }

fn Model.must_wait(self, job: JobId, now: Tick) -> Bool {
  @has_run(job) or @waiting(job) > 0 or @is_inside_gap(job, now)
}

fn Model.may_start_waiting(self, job: JobId, now: Tick) -> Bool {
  @waiting(job) > 0 and not @has_run(job) and not @is_inside_gap(job, now)
}

fn Model.is_inside_gap(self, job: JobId, now: Tick) -> Bool {
  @setup.jobs[job].limit is some(limit)
    and @durable.requested_starts[job] is some(began)
    and now - began < limit.gap
}

fn Model.take_oldest(edit self, job: JobId) -> u32 {
  at = @queue.find_where(request => request.0 == job) else panic("the job has a request waiting")
  @queue.remove(at).1
}

pub fn Model.is_shed(self, job: JobId) -> Bool { @durable.shed.has(job) }

pub fn Model.free_slots(self) -> Int {
  @setup.slots - @queue.size - @kept().count(job => @has_run(job))
}

fn Model.run_phase(edit self, job: JobId, now: Tick) -> Finished {
  Run { phase, trigger } = @durable.runs[job] else panic("the job is under way")
  scripts = @setup.jobs[job].scripts
  script = scripts[phase]
  edit results = @durable.results
  results[script.to] = stirred(script, results[script.from], results[script.to], trigger)
  results[script.from] += 1

  var next = phase + 1
  match script.effect {
    :nothing => {}
    :call(called, delay) => @set_call(called, delayed(now, delay))
    :cancel(called) => @set_call(called, none)
    :repeat(_) if trigger is :request(_) and @durable.calls[job] is not none => {}
    :repeat(period) => if now + period <= last_tick {
      first_beat = if trigger is :timed_call(due) { due } else { now }
      var beat = now + 1
      while (beat - first_beat) % period != 0 { beat += 1 }
      @set_call(job, beat)
    }
    :go_to(target) => next = target
    :finish => next = scripts.size
  }

  @durable.runs[job] = if next < scripts.size { Run { phase: next, trigger } } else { none }
  @commit(now)
  Finished { job, phase }
}

fn Model.begin_next(edit self, job: JobId, now: Tick) {
  if @is_due(job, now) and (not @missed.has(job) or @has_its_turn(@wait(job))) {
    @begin(job, :timed_call(@due(job)), now)
  } else if @may_start_waiting(job, now) {
    @begin(job, :request(@take_oldest(job)), now)
  }
}

fn Model.begin(edit self, job: JobId, trigger: Trigger, now: Tick) {
  if trigger is :timed_call(_) and @missed.has(job) {
    @use_lull(@wait(job).restarts)
    @late.push(job)
  }

  if trigger is :timed_call(_) { @set_call(job, none) }
  if trigger is :request(_) {
    @fates.push((job, :started))
    @durable.requested_starts[job] = now
  }

  @durable.runs[job] = Run { phase: 0, trigger }
  @commit(now)
}

fn Model.commit(edit self, now: Tick) {
  @durable.committed_at = now
  @checkpoints.push(@durable)
}

fn Model.set_call(edit self, job: JobId, due: Tick?) {
  @durable.calls[job] = due
  @missed.retain(other => other != job)
  _ = @waits.swap_remove(job)
}

fn Model.restart(edit self, cause: Cause, now: Tick) {
  optional = @kept().filter(job => @is_optional(job))
  newly_shed = optional.filter(job => optional.all(other => @worth(job) <= @worth(other)))
  already_shed = copy @durable.shed
  @durable.shed = (already_shed + newly_shed).sorted()
  @durable.restart_count += 1
  @log.push(Entry {
    at: now,
    cause,
    discarded: @discarded(),
    newly_shed,
    already_shed,
    resumed: @kept().filter(job => @has_run(job)),
    restored_calls: @kept().filter(job => @durable.calls[job] is not none),
  })

  for (job, _) in @queue { @fates.push((job, :discarded)) }
  @queue.clear()
  @missed.retain(job => not newly_shed.has(job))
  @waits.retain((job, wait) => wait.has_begun or not newly_shed.has(job))
  for _, edit wait in @waits {
    wait.restarts += 1
    if wait.has_begun { wait.steps += 1 }
  }

  @late.retain(job => not newly_shed.has(job))
  @calm_since = now
  @commit(now)
}

fn Model.discarded(self) -> Discarded? {
  requested = @queue.map(request => request.0)
  busiest_job = try requested.max_by(job => (requested.count(other => other == job), 0 - job))
  for_busiest_job = requested.count(job => job == busiest_job)
  Discarded { total: requested.size, busiest_job, for_busiest_job }
}

fn Model.next_level(self) -> List<JobId> {
  shed = @durable.shed
  shed.filter(job => shed.all(other => @worth(job) >= @worth(other)))
}

fn Model.readmit(edit self, now: Tick) {
  returning = @next_level()
  if not @has_room_for(returning) { return }
  @bring_back(returning, now)
  @use_lull(restarts: 0)
}

fn Model.has_room_for(self, returning: [JobId]) -> Bool {
  returning.count(job => @has_run(job)) <= @free_slots()
}

fn Model.bring_back(edit self, returning: [JobId], now: Tick) {
  @durable.shed.retain(job => not returning.has(job))
  @missed.extend(returning.filter(job => @is_due(job, now)))
  @late.extend(returning.filter(job => @has_run(job)))
  for job in @missed { _ = @waits.get_or_insert(job, Wait {}) }
  @return_wait = 0
  @calm_since = now
  @has_just_returned = true
  @commit(now)
}

fn Model.may_return(self, now: Tick) -> Bool {
  not @durable.shed.is_empty() and now >= @calm_since + @setup.calm_period
}

fn Model.wait(self, job: JobId) -> Wait { @waits.get(job) else panic("the job's call is missed") }

fn Model.is_lull(self, wait: Wait) -> Bool {
  rounds_waited = wait.steps / @setup.jobs.sum(job => job.scripts.size)
  @kept().count(job => @has_run(job)) <= rounds_waited
}

fn Model.has_its_turn(self, wait: Wait) -> Bool {
  idle = @missed.filter(job => not @has_run(job)).map(job => @wait(job))
  @is_lull(wait) and not idle.any(other => other.restarts > wait.restarts and @is_lull(other))
}

// The work that uses it has waited through that many restarts.
fn Model.use_lull(edit self, restarts: Int) {
  @return_wait = 0
  for _, edit wait in @waits {
    if wait.restarts <= restarts { wait.steps = 0 }
  }
}

fn Model.count_waits(edit self, now: Tick) {
  @return_wait = if @may_return(now) { @return_wait + Int(@counts_for_return()) } else { 0 }
  for job in @missed {
    steps = @wait(job).steps + Int(not @would_pile_up([job]))
    @waits[job] = Wait { ..@wait(job), steps, has_begun: true }
  }
}

fn Model.counts_for_return(self) -> Bool {
  runs = @next_level().filter(job => @has_run(job))
  if not @would_pile_up(runs) { return true }

  @durable.shed.any(job => not @is_held_up(job))
    and runs.count(job => @is_held_up(job)) < @free_slots()
}

fn Model.would_pile_up(self, added: [JobId]) -> Bool {
  held_up = added.count(job => @is_held_up(job))
  held_up > if @late.is_empty() { 1 } else { 0 }
}

fn Model.is_held_up(self, job: JobId) -> Bool {
  @kept().any(other => @has_run(other) and @urgency(other) > @urgency(job))
    or @late.any(other => @urgency(other) == @urgency(job))
}

fn Model.kept(self) -> List<JobId> {
  List<JobId>.filled_by(@setup.jobs.size, job => job).filter(job => not @is_shed(job))
}

fn Model.is_optional(self, job: JobId) -> Bool { @setup.jobs[job].importance is :optional(_) }
fn Model.has_run(self, job: JobId) -> Bool { @durable.runs[job] is not none }
fn Model.due(self, job: JobId) -> Tick { @durable.calls[job] else panic("the job has a call") }

fn Model.is_due(self, job: JobId, now: Tick) -> Bool {
  @durable.calls[job] is some(due) and due <= now
}

fn Model.first_on_time(self, now: Tick) -> JobId? {
  @first_due(@kept().filter(job => @is_due(job, now) and not @missed.has(job)))
}

fn Model.first_missed(self) -> JobId? {
  in_turn = @missed.filter(job => @has_its_turn(@wait(job)))
  @first_due(in_turn.filter(job => not @is_held_up(job))) else @first_due(in_turn)
}

fn Model.first_due(self, among: [JobId]) -> JobId? {
  among.filter(job => not @has_run(job)).min_by(job => (@due(job), job))
}

fn Model.worth(self, job: JobId) -> Int {
  :optional(level) = @setup.jobs[job].importance else panic("the job is optional")
  level
}

fn Model.urgency(self, job: JobId) -> Int {
  declared = @setup.jobs[job]
  is_overdue = declared.importance is :essential and @passed_over[job] >= @setup.patience
  if is_overdue { 1000 } else { declared.priority }
}
