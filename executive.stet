// A priority executive that survives overload by restarting.
//
// Declare your jobs in a Plan, `start` it on some Memory, and call `step` in a loop. When the job
// slots run out, the executive wipes them, sheds the least important jobs, and rebuilds the rest
// from its phase table. After a reset of the processor, `resume` does the same.

pub module

part rules

import ./core/dispatcher { Contender, Dispatcher }
import ./core/jobs { max_jobs, subset_is_smaller }
import ./core/memory as memories
import ./core/missed_work { MissedWork, Wait }
import ./core/phase_table { PhaseTable, Row }
import ./core/request_counts
import ./core/restart_log
import ./core/saved_state { Layout, SavedState }
import ./core/shedding { Level }
import ./core/slots { Slots }
import ./core/snapshot { Snapshot, starts_add_up }
import ./core/timers { TimedCall, Timers }
import ./plan as plans
import ./stage as stages

pub type Plan = plans.Plan
pub type PlanError = plans.PlanError
pub type Job = plans.Job
pub type Importance = plans.Importance
pub type Limit = plans.Limit
pub type WhenFull = plans.WhenFull
pub type Stage = stages.Stage

pub type JobId = jobs.JobId
pub type JobSet = jobs.JobSet
pub type Members = jobs.Members
pub type RequestCounts = request_counts.RequestCounts
pub type Run = jobs.Run
pub type Tick = jobs.Tick
pub type Trigger = jobs.Trigger

pub type Restart = restart_log.Restart
pub type Cause = restart_log.Cause
pub type Discarded = restart_log.Discarded

pub trait Memory = memories.Memory
pub type MemoryError = memories.MemoryError
pub type Ram = memories.Ram

// The time that `resume` was given is earlier than the last commit's, which this holds.
pub type ClockError = went_back(Tick)

ClockError is Shown {
  fn text(self) -> LogLine {
    match self {
      :went_back(committed_at) => "the clock has gone back: the last commit was at {committed_at}"
    }
  }
}

// What became of a request.
pub type Admission =
  | started   // Its run is in the phase table, so no restart can lose it.
  | queued    // It waits in a slot for its turn. A restart would discard it.
  | replaced  // It's queued too, and the job's oldest waiting request has been dropped for it.
  | full      // It's refused, because it would have to wait and its job's queue is full.
  | shed      // It's refused, because its job has been shed.

// What became of a recall.
pub type Recall =
  | back     // The job has returned with the others of its importance, and that's committed.
  | kept     // The job wasn't shed.
  | not_now  // The job stays shed, and the recall isn't remembered.

// A phase that has run, and whose results are committed.
pub data Finished { job: JobId, phase: Size }

// Only `saved` outlives a reset.
pub unique type Executive<M: Memory + Owned> {
  plan: Plan,
  saved: SavedState<M>,
  stage: Stage,
  slots: Slots,
  timers: Timers = Timers(),
  dispatcher: Dispatcher,
  levels: List<Level>,
  // The requests that are no longer waiting. The slots count the others.
  settled: [RequestCounts; max_jobs] = [RequestCounts {}; max_jobs],
  // How many restarts there have been since `start`, including resets.
  pub readonly restart_count: Size = 0,
  // The optional jobs that restarts have dropped, and that haven't come back yet.
  pub readonly shed: JobSet = JobSet(),
  // When the last power cut ended.
  resumed_at: Tick = 0,
  // The time of the last restart, or of the last return of a shed level.
  calm_since: Tick = 0,
  missed_work: MissedWork = MissedWork(),
  // The last step was idle, and yet waiting requests kept a level from coming back.
  is_return_blocked: Bool = false,
}
  // rules.stet says what's valid. `start` and `resume` establish it.
  claim every pub method {
    if (old self).is_valid() and @stage.is_original() { @follows(old self) }
  }

// Starts afresh, with no job under way and every result at 0. It erases what the memory held.
pub fn start<M: Memory + Owned>(take plan: Plan, take memory: M) -> Executive<M>
    fails PlanError | MemoryError {
  claim if plan.is_valid() and plan.layout().fits(memory.contents()) {
    succeeds
      and result.is_valid()
      and result.is_for(plan)
      and result.shed.is_empty()
      and (every job: JobId { result.request_count(job) == 0 })
      and result.committed().committed_at == 0
      and (every value in result.committed().results { value == 0 })
      and every id, job in plan.jobs {
        result.committed().row(id) == Row { call_due: job.first_call }
      }
  }

  plan.validate()
  table = plan.first_table()
  saved = SavedState<M>.format(memory, plan.layout(), plan.signature(), table)
  var executive = Executive<M>.new(plan, saved)
  every_job = JobSet.first(executive.job_count())
  restore(edit executive.slots, edit executive.timers, table, every_job)
  executive
}

// Restarts after a reset, from nothing but the memory. The reset may have come at any point, even
// partway through a commit or another restart. It refuses a time before the last commit's, since
// every timed call would have to wait for the clock to catch up.
pub fn resume<M: Memory + Owned>(take plan: Plan, take memory: M, now: Tick) -> Executive<M>
    fails PlanError | MemoryError | ClockError {
  claim terminates

  // It carries on with just the work that the reset left, and a second reset can't tear that.
  claim if succeeds and plan.layout().fits(memory.contents()) {
    result.is_valid()
      and result.is_for(plan)
      and plan.layout().outcome(memory.contents(), plan.signature()) is some(left)
      and result.has_restarted_from(left)
      and result.saved.turning_points() <= 1
  }

  // It never carries on at a time before the last commit.
  claim if succeeds and plan.layout().fits(memory.contents()) {
    last_commit_in(memory.contents(), plan) is some(time)
      and time <= now
      and result.committed().committed_at == now
  }

  // It says what that time is, and refuses no other.
  claim if plan.is_valid() and last_commit_in(memory.contents(), plan) is some(time) {
    if now < time { fails :went_back(time) } else { never fails ClockError }
  }

  claim if succeeds and plan.layout().fits(memory.contents()) { result.misses_optional_calls(now) }
  claim if succeeds {
    every job: JobId { result.request_count(job) == 0 }
  }

  plan.validate()
  saved = SavedState<M>.recover(memory, plan.layout(), plan.signature())
  committed_at = saved.committed_at()
  if now < committed_at { fail ClockError.went_back(committed_at) }

  var executive = Executive<M>.new(plan, saved)
  executive.restart(:reset, now)
  executive.miss_optional_calls(now)
  executive
}

fn Executive.new(take plan: Plan, take saved: SavedState<M>) -> Executive<M> {
  claim identical(result.plan, plan) and identical(result.saved, saved)
  claim result.restart_count == 0 and result.shed.is_empty() and result.is_wiped()
  claim every job: JobId { result.request_count(job) == 0 }
  claim if plan.is_valid() and saved.is_settled() and is_laid_out_for(saved.layout, plan) {
    result.is_built()
  }

  contenders = plan.jobs.map(job => {
    Contender { priority: job.priority, is_essential: job.importance is :essential }
  })

  Executive {
    stage: Stage(plan.jobs.size, List.filled_by(plan.results, index => saved.result(index))),
    slots: Slots(plan.slots),
    dispatcher: Dispatcher(contenders, plan.patience),
    levels: plan.jobs.map(job => job.importance.level()),
    plan,
    saved,
  }
}

// Asks for a run of a job. Its phases find `input` in their stage's trigger. If the slots are
// full, it restarts the executive to make room, unless the job's own queue is full.
pub fn Executive.request(edit self, job: JobId, now: Tick, input: u32 = 0) -> Admission
    fails MemoryError {
  require job < @job_count()

  spec was = old self

  // With no limit, a request is refused only if its job is shed, and otherwise the job is under
  // way.
  claim if succeeds { @shed.has(job) == (result is :shed) }
  claim if succeeds and @plan.jobs[job].limit is none and not @shed.has(job) {
    result is :started | :queued and @run_of(job) is not none
  }

  claim if succeeds and result is :started { @run_of(job) is not none }

  // However many restarts it causes, the only change to the work is the run that it starts.
  claim if was.is_valid() {
    succeeds
      and @committed().results == was.committed().results
      and @committed().rows
        == if result is :started {
          was.committed().with_start(job, :request(input), now).rows
        } else {
          was.committed().rows
        }
  }

  claim if was.is_valid() and succeeds and result is :started { was.committed().run(job) is none }

  claim if was.is_valid() { @committed().is_dated_since(was.committed(), now) }
  claim if was.is_valid() { @has_kept_missed(was) }

  // A full queue turns away just the requests that must wait, and at no cost to any other job.
  claim if was.is_valid() and succeeds {
    if was.is_queue_full(job, now) {
      result == (if was.limit_of(job)?.when_full == :refuse { :full } else { :replaced })
        and @committed() == was.committed()
        and @slots.queued_for == was.slots.queued_for
    } else {
      result is not :full and result is not :replaced
    }
  }

  claim if was.is_valid() { @has_kept_gaps(was, now) }
  claim if was.is_valid() and @plan.rules_out_overflow() { @restart_count == was.restart_count }

  // It's counted once, and as started just if it has.
  claim if succeeds {
    every other: JobId {
      @request_count(other) == was.request_count(other) + Int(other == job)
        and @settled[other].started
          == was.settled[other].started + Int(other == job and result is :started)
    }
  }

  // No flood adds to a job's wait for its turn, or sets back a missed call's wait for a lull.
  claim @has_same_turns(was)
  claim @missed_work.keeps_waits(was.missed_work)
  claim terminates
  claim never allocates

  if @plan.jobs[job].limit is some(limit)
      and not @shed.has(job)
      and @must_wait(job, now)
      and @slots.queued_for[job] >= limit.queue_size {
    return @meet_full_queue(job, limit.when_full, input)
  }

  if not @make_room(job, :request(job), now) {
    @settled[job].shed += 1
    return :shed
  }

  if @must_wait(job, now) {
    @slots.enqueue(job, input)
    return :queued
  }

  @start_run(job, :request(input), now)
  :started
}

// Brings back a shed job and the others of its importance, without waiting for a calm period or a
// lull. It can't while a more important job is shed, or the free slots can't hold their runs.
pub fn Executive.recall(edit self, job: JobId, now: Tick) -> Recall fails MemoryError {
  require job < @job_count()

  spec was = old self

  claim terminates
  claim if succeeds { (result is :kept) == not was.shed.has(job) }
  claim if succeeds { (result is :not_now) == @shed.has(job) }
  claim if was.is_valid() {
    succeeds
      and (result is :back)
        == (was.shed.has(job) and was.is_next_to_return(job) and was.has_room_for_return())
  }

  // Just the jobs of its importance return, and their calls that are due are missed.
  claim if was.is_valid() and succeeds and result is :back {
    every other: JobId {
      @shed.has(other) == (was.shed.has(other) and @worth(other) != @worth(job))
    }
  }

  claim if was.is_valid() { @has_kept_missed(was) and @misses_returned_calls(was, now) }

  // A reset leaves all of it or none, and no phase, call, gap or result is lost or changed.
  claim if was.is_valid() { @has_same_work(was) and @is_one_commit_after(was) }
  claim if was.is_valid() and succeeds {
    if result is :back {
      @committed().committed_at == now and @calm_since == now
    } else {
      identical(self, was)
    }
  }

  // It causes no restart, runs no phase, adds to no job's wait and is in none of the counts.
  claim @restart_count == was.restart_count and @has_same_turns(was)
  claim @missed_work.keeps_waits(was.missed_work)
  claim @settled == was.settled and @slots.queued_for == was.slots.queued_for

  if not @shed.has(job) { return :kept }

  // No job may be kept while a more important one is shed.
  if not @more_important(@shed, than: job).is_empty() { return :not_now }

  @readmit(now)
  if @shed.has(job) { :not_now } else { :back }
}

// Starts the timed calls that are due and the waiting requests whose gaps have passed, and then
// runs and commits one phase of the most urgent job. Returns none if there's nothing to run.
pub fn Executive.step(edit self, now: Tick) -> Finished? fails MemoryError {
  spec was = old self

  claim terminates
  claim if was.is_valid() { succeeds }
  claim if was.is_valid() and succeeds and result is none {
    @committed().has_only_started_calls(was.committed(), now)
  }

  claim if was.is_valid() and @stage.is_original() and succeeds and result is some(finished) {
    @has_run_just(finished, was.committed(), was.slots.waiting, now)
      and @has_kept_calls(finished.job, was.committed(), now)
  }

  claim if was.is_valid() and @stage.is_original() {
    @committed().is_dated_since(was.committed(), now)
  }

  // However many missed calls there are, they cause no restart.
  claim if was.has_only_missed_calls_due(now) { @restart_count == was.restart_count }

  claim if was.is_valid() and @plan.rules_out_overflow() { @restart_count == was.restart_count }
  claim if was.is_valid() and @stage.is_original() { @has_kept_gaps(was, now) }
  claim @has_same_requests(was)

  // It runs the phase that it reports, once, and no other.
  claim if was.is_valid() and succeeds {
    @stage.history
      == was.stage.history + if result is some(ran) { [(ran.job, ran.phase)] } else { [] }
  }

  // An essential job that has work runs in this step, or has less left to wait afterward.
  claim if was.is_valid() and @stage.is_original() and succeeds {
    every job: JobId {
      if was.is_essential(job) and was.has_work(job, now) {
        result is some(finished)
          and (finished.job == job
            or (@slots.running.has(job) and @longest_wait(job) < was.longest_wait(job)))
      }
    }
  }

  @start_ready_work(now)
  job = try @dispatcher.choose(@slots.running)
  run = @slots.run(job) else panic("the dispatcher chooses among the running jobs")
  prove if was.is_valid() {
    @follows(was) and @is_kept(job) and @committed().run(job) == run
  }

  @take_turn(job, run, now)
  Finished { job, phase: run.phase }
}

// After `step` has returned none, this is when it will next have work, unless a request or a recall
// comes.
pub fn Executive.next_wake(self) -> Tick? {
  // A caller that sleeps until then is late for no idle job's call, unless it's a missed one that
  // can't start because waiting requests hold every slot.
  claim every job: JobId {
    is_held_up = @timers.missed.has(job) and @slots.queued == @slots.capacity
    if @run_of(job) is none and @call_due(job) is some(due) and not is_held_up {
      result is some(wake) and wake <= due
    }
  }

  // Nor is it late for the end of a gap that a request is waiting for.
  claim if @is_valid() {
    every job: JobId {
      every time: Tick {
        if @slots.waiting.has(job) and @run_of(job) is none and not @is_inside_gap(job, time) {
          result is some(wake) and wake <= time
        }
      }
    }
  }

  // Missed work that has no room is overdue, so a caller that woke for it would never sleep.
  calls = if @slots.queued == @slots.capacity { @timers.on_time() } else { @timers.armed }
  var wake = @timers.earliest(among: calls.without(@slots.running))?.due
  spec first_call = wake
  for job in @slots.waiting.without(@slots.running).iter() {
    invariant if first_call is some(due) { wake is some(time) and time <= due }
    invariant if @is_valid() {
      every other: JobId {
        is_done =
          @slots.waiting.has(other) and not @slots.running.has(other) and not _rest.has(other)
        if is_done and Tick.of(@gap_end(other)) is some(end) { wake is some(time) and time <= end }
      }
    }

    wake = sooner(wake, @gap_end(job))
  }

  if @shed.is_empty() or @is_return_blocked { return wake }

  sooner(wake, @calm_since + @plan.calm_period)
}

// A time that's past the clock's last tick never comes.
fn sooner(wake: Tick?, time: Int) -> Tick? {
  tick = Tick.of(time) else return wake
  min(tick, wake else tick)
}

// Returns a result as it was last committed.
pub fn Executive.result(self, index: Size) -> Int {
  claim if @is_valid() and index < @plan.results { result == @committed().results[index] }

  @saved.result(index)
}

// Returns a job's run, if it has one in a slot.
pub fn Executive.run_of(self, job: JobId) -> Run? {
  claim if @is_valid() {
    result == if @shed.has(job) { none } else { @committed().run(job) }
  }

  @slots.run(job)
}

// Returns when a job's timed call is due, if it has one and isn't shed.
pub fn Executive.call_due(self, job: JobId) -> Tick? {
  claim if @is_valid() {
    result == if @shed.has(job) { none } else { @committed().call(job) }
  }

  @timers.get(job)
}

// Says what has become of a job's requests since `start` or the last reset.
pub fn Executive.counts(self, job: JobId) -> RequestCounts {
  require job < @job_count()

  claim result.total() == @request_count(job) and result.started == @settled[job].started
  claim if @is_valid() { @can_queue(job, result.waiting) }

  RequestCounts { ..@settled[job], waiting: @slots.queued_for[job] }
}

// Returns the record of a restart, from 1 to `restart_count`. It's none if `log_size` later
// restarts have pushed it out, or if it's damaged.
pub fn Executive.logged_restart(self, number: Size) -> Restart? { @saved.logged_restart(number) }

// Says in one line why a restart happened and what it did.
pub fn Executive.explain(self, number: Size) -> Text {
  restart = @logged_restart(number) else return "Restart {number} isn't in the log."
  restart_log.explain(restart, @plan.jobs.map(job => job.name))
}

pub fn Executive.free_slots(self) -> Size { @slots.free() }
pub fn Executive.job_count(self) -> Size { @plan.jobs.size }
pub fn Executive.memory(self) -> read M { @saved.memory() }

// Drops everything but the memory, as a reset does.
pub fn Executive.into_memory(take self) -> M { @saved.into_memory() }

fn Executive.more_important(self, among: JobSet, than: JobId) -> JobSet {
  among.filter(job => @levels[job] > @levels[than])
}

fn Executive.must_wait(self, job: JobId, now: Tick) -> Bool {
  if @slots.running.has(job) { return true }

  // Only a limit can hold up a job that has no run.
  @plan.jobs[job].limit is not none and (@slots.waiting.has(job) or now < @gap_end(job))
}

// The earliest time at which a requested run may start. It can be past the clock's last tick.
fn Executive.gap_end(self, job: JobId) -> Int {
  limit = @plan.jobs[job].limit else return 0
  gap_start = @timers.gap_starts[job] else return 0
  gap_start + limit.gap
}

// It takes no further slot, so it never causes a restart.
fn Executive.meet_full_queue(edit self, job: JobId, when_full: WhenFull, input: u32) -> Admission {
  match when_full {
    :refuse => {
      @settled[job].full += 1
      :full
    }
    :keep_latest => {
      _ = @slots.dequeue(job) else panic("a queue that keeps the latest has room for one")
      @settled[job].dropped += 1
      @slots.enqueue(job, input)
      :replaced
    }
  }
}

fn Executive.start_ready_work(edit self, now: Tick) {
  spec was = old self

  claim terminates
  claim if was.is_valid() {
    succeeds and @has_only_started_runs(was, now) and @has_kept_gaps(was, now)
  }

  claim if was.is_valid() {
    every job: JobId {
      if was.is_essential(job) and was.has_work(job, now) { @slots.running.has(job) }
    }
  }

  claim if was.has_only_missed_calls_due(now) { @restart_count == was.restart_count }
  claim if was.is_valid() and @plan.rules_out_overflow() { @restart_count == was.restart_count }
  claim @has_same_requests(was)

  @start_due_calls(now)
  prove if was.is_valid() {
    @has_only_started_runs(was, now) and @has_kept_gaps(was, now)
  }

  prove if was.is_valid() {
    every job: JobId {
      if was.is_essential(job) and was.has_work(job, now) { @slots.running.has(job) }
    }
  }

  spec after_calls = self
  @start_waiting_requests(now)
  proof if was.is_valid() {
    starts_add_up(was.committed(), after_calls.committed(), @committed(), now)
  }

  prove if was.is_valid() {
    @has_only_started_runs(was, now) and @has_kept_gaps(was, now)
  }

  spec after_requests = self
  @catch_up(now)
  proof if was.is_valid() {
    starts_add_up(was.committed(), after_requests.committed(), @committed(), now)
  }
}

// Runs a job's phase. If that ends its run, its next one may start.
fn Executive.take_turn(edit self, job: JobId, run: Run, now: Tick) {
  spec was = old self
  spec is_sound = was.is_valid() and was.slots.run(job) == run

  claim if is_sound and @stage.is_original() {
    @follows(was)
      and @has_run_just(Finished { job, phase: run.phase }, was.committed(), JobSet(), now)
      and @has_kept_calls(job, was.committed(), now)
      and @has_kept_gaps(was, now)
      and @committed().committed_at == now
  }

  claim @shed == was.shed and identical(@dispatcher, was.dispatcher) and @has_same_requests(was)
  claim @stage.history == was.stage.history + [(job, run.phase)]

  @run_phase(job, run, now)
  if not @slots.running.has(job) {
    @missed_work.end_run(job)
    @start_next_run(job, now)
  }
}

fn Executive.run_phase(edit self, job: JobId, run: Run, now: Tick) {
  spec was = old self

  claim if was.is_valid() and was.slots.run(job) == run and @stage.is_original() {
    @follows(was)
      and @is_one_commit_after(was)
      and is_phase_applied(@committed(), was.committed(), @stage, job)
      and @committed().committed_at == now
  }

  claim @shed == was.shed and identical(@dispatcher, was.dispatcher)
  claim @stage.history == was.stage.history + [(job, run.phase)]

  @stage.run(job, run, @timers.get(job), @plan.jobs[job].phases, now)
  commit_phase(edit @saved, @stage, job, now)
  arm_calls(edit @timers, @stage, @shed)
  @missed_work.forget_calls(@stage.called_jobs())
  @slots.set_phase(job, @stage.following_phase())
}

// The results, the timed calls and the move to the next phase are one commit, so that none of them
// can happen alone.
fn commit_phase<M: Memory + Owned>(edit saved: SavedState<M>, stage: Stage, job: JobId, now: Tick) {
  spec was = old saved
  spec is_ready = was.is_settled() and lists_its_changes(stage, was.committed(), job)

  claim saved.layout == was.layout
  claim if is_ready {
    saved.is_settled()
      and saved.signature() == was.signature()
      and saved.turning_points() <= was.turning_points() + 1
      and is_phase_applied(saved.committed(), was.committed(), stage, job)
      and saved.committed().committed_at == now
  }

  for done, index in stage.changed_results() {
    invariant if is_ready {
      saved.has_only_staged(was)
        and saved.pending() == Snapshot { ..was.committed(), results: saved.pending().results }
        and every at in 0..stage.values().size {
          saved.pending().results[at] == stage.values()[at] or stage.listed()[done..].has(at)
        }
    }

    saved.stage_result(index, stage.get(index))
  }

  for called in stage.called_jobs().iter() {
    invariant every other: JobId {
      if _rest.has(other) { stage.sets_call(other) }
    }

    invariant if is_ready {
      saved.has_only_staged(was)
        and saved.pending()
          == Snapshot { ..was.committed(), rows: saved.pending().rows, results: stage.values() }
        and every other in 0..saved.layout.job_count {
          is_done = stage.sets_call(other) and not _rest.has(other)
          call_due = if is_done { stage.call_for(other) } else { was.committed().call(other) }
          saved.pending().rows[other] == Row {
            run: was.committed().run(other),
            call_due,
            gap_start: was.committed().gap_start(other),
          }
        }
    }

    saved.stage_call(called, stage.call_for(called))
  }

  saved.stage_phase(job, stage.following_phase())
  saved.commit(now)
}

// A shed job's call is kept only in the table, until the job comes back.
fn arm_calls(edit timers: Timers, stage: Stage, shed: JobSet) {
  spec was = old timers

  claim timers.missed.is_within(was.missed)
  claim every job: JobId {
    is_set = stage.sets_call(job) and not shed.has(job)
    timers.get(job) == (if is_set { stage.call_for(job) } else { was.get(job) })
      and not (is_set and timers.missed.has(job))
  }

  for called in stage.called_jobs().without(shed).iter() {
    invariant every job: JobId {
      if _rest.has(job) { stage.sets_call(job) and not shed.has(job) }
    }

    invariant every job: JobId {
      is_set = stage.sets_call(job) and not shed.has(job) and not _rest.has(job)
      timers.get(job) == (if is_set { stage.call_for(job) } else { was.get(job) })
        and not (is_set and timers.missed.has(job))
    }

    timers.set(called, stage.call_for(called))
  }
}

// A call whose job is still running stays in the table, and takes no slot, until that run ends.
fn Executive.start_due_calls(edit self, now: Tick) {
  spec was = old self

  claim terminates
  claim if was.is_valid() { succeeds and @has_only_started_calls(was, now) }
  claim @slots.waiting.is_within(was.slots.waiting)
  claim @has_same_requests(was) and @has_same_starts(was)
  claim if was.is_valid() and @plan.rules_out_overflow() { @restart_count == was.restart_count }
  claim if was.has_only_missed_calls_due(now) { @restart_count == was.restart_count }

  // No call is left waiting, unless it's missed or its job is busy.
  claim if was.is_valid() {
    every job: JobId {
      if @timers.is_due(job, now) { @timers.missed.has(job) or @slots.running.has(job) }
    }
  }

  // Each job gets one try, so that this ends even if a faulty memory restores a call that's used
  // up.
  var tried = JobSet()
  while @timers.earliest(among: @timers.on_time().without(@slots.running).without(tried))
        is some(call)
      and call.due <= now {
    decreases max_jobs - tried.size()
    invariant @has_same_requests(was) and @has_same_starts(was)
    invariant if was.is_valid() and @plan.rules_out_overflow() {
      @restart_count == was.restart_count
    }

    invariant @slots.waiting.is_within(was.slots.waiting)
    invariant if was.has_only_missed_calls_due(now) {
      @has_only_missed_calls_due(now) and @restart_count == was.restart_count
    }

    invariant if was.is_valid() { @has_only_started_calls(was, now) }
    invariant if was.is_valid() {
      every job: JobId {
        if tried.has(job) { @shed.has(job) or @committed().run(job) is not none }
      }
    }

    spec earlier = tried
    tried.add(call.job)
    proof subset_is_smaller(earlier, tried, max_jobs)
    if @make_room(call.job, :timed_call(call.job), now) {
      @start_run(call.job, :timed_call(call.due), now)
    }
  }
}

fn Executive.start_waiting_requests(edit self, now: Tick) {
  spec was = old self

  claim terminates
  claim if was.is_valid() {
    @has_only_started_runs(was, now) and @has_kept_gaps(was, now)
  }

  claim if was.is_valid() { was.slots.running.is_within(@slots.running) }
  claim @shed == was.shed and @has_same_requests(was)

  for job in @slots.waiting.without(@slots.running).iter() {
    invariant if was.is_valid() {
      @has_only_started_runs(was, now) and @has_kept_gaps(was, now)
    }

    invariant every other: JobId {
      if _rest.has(other) { was.slots.waiting.has(other) }
    }

    @start_oldest_request(job, now)
  }
}

// If the job's gap has passed, its oldest waiting request starts in its own slot.
fn Executive.start_oldest_request(edit self, job: JobId, now: Tick) {
  spec was = old self

  claim if was.is_valid() and was.is_kept(job) {
    @follows(was)
      and @is_one_commit_after(was)
      and (@committed() == was.committed() or @has_started_oldest(job, was, now))
  }

  claim if was.is_valid() and was.is_kept(job) { @has_kept_gaps(was, now) }
  claim @shed == was.shed and @has_same_turns(was) and @has_same_requests(was)

  if @gap_end(job) <= now and @slots.dequeue(job) is some(input) {
    @start_run(job, :request(input), now)
  }
}

// Brings back shed and missed work a piece at a time, each in a lull. All at once, it could take
// the slots that the next call needs, and be shed for that after every calm period.
fn Executive.catch_up(edit self, now: Tick) {
  spec was = old self

  claim terminates
  claim if was.is_valid() { succeeds and @has_only_started_calls(was, now) }
  claim if was.is_valid() { was.slots.running.is_within(@slots.running) }
  claim @settled == was.settled and @slots.queued_for == was.slots.queued_for

  (was_due, shed_before) = (@is_return_due(now), @shed)
  if was_due
      and @may_catch_up(Wait { since: @restart_count, steps: @missed_work.return_wait }, now) {
    @readmit(now)
    if @shed != shed_before { @missed_work.begin_waits_again(@restart_count) }
  }

  prove if was.is_valid() { @has_only_started_calls(was, now) }

  if @next_missed_call(now) is some(call) and @slots.free() > 0 {
    @start_run(call.job, :timed_call(call.due), now)
  }

  @is_return_blocked = was_due and @shed == shed_before and @slots.running.is_empty()
  @count_waits(now)
}

// Behind a run that's looping, missed work could pile up until it filled the slots. So while a late
// run is under way, a step counts only for the calls that wouldn't be held up.
fn Executive.count_waits(edit self, now: Tick) {
  claim identical(self, Executive { ..old self, missed_work: @missed_work })

  paused = if @late_runs().is_empty() { JobSet() } else { @held_up(@timers.missed) }
  @missed_work.count_step(@timers.missed, paused)

  if not @is_return_due(now) {
    @missed_work.return_wait = 0
  } else if not @is_return_paused() {
    @missed_work.return_wait += 1
  }
}

// The next level's unfinished runs could pile up in the same way.
fn Executive.is_return_paused(self) -> Bool {
  var next_level: Level = 0
  for job in @shed.iter() { next_level = max(next_level, @levels[job]) }
  held_up = @held_up(@shed)
  stuck = held_up.intersection(@missed_work.late_runs).filter(job => @levels[job] == next_level)

  // The run that they'd be behind may never end, and mustn't keep out a job that could run.
  lets_a_job_run = held_up != @shed and stuck.size() < @slots.free()
  not stuck.is_empty() and stuck.size() + @late_runs().size() > 1 and not lets_a_job_run
}

fn Executive.late_runs(self) -> JobSet { @missed_work.late_runs.intersection(@slots.running) }

// Those of the optional jobs that would have to wait for a run, or take turns with a late one.
fn Executive.held_up(self, among: JobSet) -> JobSet {
  if among.is_empty() { return among }

  any_run = @dispatcher.highest_urgency(@slots.running)
  late_run = @dispatcher.highest_urgency(@late_runs())
  among.filter(job => @plan.jobs[job].priority < any_run or @plan.jobs[job].priority <= late_run)
}

// A call that would be held up goes last, so that it doesn't hold a slot while the others pass it.
fn Executive.next_missed_call(self, now: Tick) -> TimedCall? {
  claim if result is some(call) {
    @timers.get(call.job) == call.due and call.due <= now and not @slots.running.has(call.job)
  }

  if @timers.missed.is_empty() { return none }

  oldest = @missed_work.oldest(@ready_calls(now))
  @timers.earliest(among: oldest.without(@held_up(oldest))) else @timers.earliest(among: oldest)
}

// The idle jobs whose missed calls have a lull.
fn Executive.ready_calls(self, now: Tick) -> JobSet {
  idle = @timers.missed.without(@slots.running)
  if idle.is_empty() { return idle }

  needed = @steps_for_lull()
  idle.filter(job => @timers.is_due(job, now) and @missed_work.waits[job].steps >= needed)
}

// Under a flood, a level can come back and miss its calls over and over. So that it can't take
// every lull, older calls go first.
fn Executive.may_catch_up(self, wait: Wait, now: Tick) -> Bool {
  wait.steps >= @steps_for_lull()
    and @ready_calls(now).filter(job => @missed_work.waits[job].since < wait.since).is_empty()
}

fn Executive.is_return_due(self, now: Tick) -> Bool {
  not @shed.is_empty() and now - @calm_since >= @plan.calm_period
}

// At first a lull is a step with no run under way. But a run may loop, or a flood may never let up,
// so one more is allowed each time that the wait has been long enough for every job to run once.
fn Executive.steps_for_lull(self) -> Int { @slots.running.size() * @plan.phase_count() }

// A timed call is used up in the commit that starts its run, so it starts exactly one.
fn Executive.start_run(edit self, job: JobId, trigger: Trigger, now: Tick) {
  spec was = old self

  claim if was.is_valid() and was.is_kept(job) {
    @follows(was)
      and @is_one_commit_after(was)
      and was.committed().run(job) is none
      and @committed() == was.committed().with_start(job, trigger, now).dated(now)
  }

  claim @shed == was.shed and @has_same_turns(was) and @slots.run(job) == Run { phase: 0, trigger }
  claim @slots.waiting == was.slots.waiting and @slots.queued_for == was.slots.queued_for
  claim if trigger is :timed_call(_) { @settled == was.settled }
  claim if trigger is :request(_) {
    every other: JobId {
      @settled[other] == RequestCounts {
        ..was.settled[other],
        started: was.settled[other].started + Int(other == job),
      }
    }
  }

  claim @timers.missed.is_within(was.timers.missed)
  claim if trigger is :request(_) { @timers.missed == was.timers.missed }
  claim if trigger is :timed_call(_) { not @timers.missed.has(job) }

  if trigger is :timed_call(_) {
    if @timers.missed.has(job) { @missed_work.start_call(job) }
    @saved.stage_call(job, none)
    @timers.set(job, none)
  } else {
    @saved.stage_gap_start(job, now)
    @timers.gap_starts[job] = now
    @settled[job].started += 1
  }

  run = Run { phase: 0, trigger }
  @saved.stage_run(job, run)
  @saved.commit(now)
  @slots.start(job, run)
  proof if was.is_valid() and was.is_kept(job) {
    prove @is_built()
    prove every other: JobId {
      other == job or row_of(@slots, @timers, other) == row_of(was.slots, was.timers, other)
    }

    prove @committed().row(job) == row_of(@slots, @timers, job)
    prove @mirrors_table()
  }
}

// A call that's due goes ahead of the queue, or a stream of requests could put it off forever. A
// missed one does so only in a lull.
fn Executive.start_next_run(edit self, job: JobId, now: Tick) {
  spec was = old self

  claim if was.is_valid() and was.is_kept(job) {
    @follows(was)
      and @is_one_commit_after(was)
      and @committed().is_dated_since(was.committed(), now)
      and (@committed().has_only_started_calls(was.committed(), now)
        or @has_started_oldest(job, was, now))
  }

  claim if was.is_valid() and was.is_kept(job) { @has_kept_gaps(was, now) }
  claim @shed == was.shed and @has_same_turns(was) and @has_same_requests(was)

  if @timers.get(job) is some(due)
      and due <= now
      and (not @timers.missed.has(job) or @may_catch_up(@missed_work.waits[job], now)) {
    @start_run(job, :timed_call(due), now)
  } else {
    @start_oldest_request(job, now)
  }
}

// Restarts until a slot is free or the job is shed, and returns false in the second case. That
// takes at most one restart for each level, since essential jobs alone can't fill the slots.
fn Executive.make_room(edit self, job: JobId, cause: Cause, now: Tick) -> Bool {
  spec was = old self

  claim terminates
  claim if succeeds { result == not @shed.has(job) }
  claim @has_same_requests(was) and @has_same_starts(was)
  claim every other: JobId { @slots.queued_for[other] <= was.slots.queued_for[other] }
  claim if was.is_valid() and @plan.rules_out_overflow() and was.may_take_slot(job) {
    @restart_count == was.restart_count
  }

  claim @slots.waiting.is_within(was.slots.waiting)
  claim if was.is_valid() {
    succeeds and @has_same_work(was) and was.shed.is_within(@shed)
  }

  claim if was.is_valid() { @committed().is_dated_since(was.committed(), now) }
  claim if was.is_valid() { @has_kept_missed(was) }
  claim @has_same_turns(was)
  claim @missed_work.keeps_waits(was.missed_work)

  spec has_room = was.is_valid() and @plan.rules_out_overflow() and was.may_take_slot(job)
  prove if has_room { @has_spare_slot() } by { shares_leave_a_slot(@plan, @slots, job, max_jobs) }

  var shed_count = -1
  while not @shed.has(job) {
    decreases max_jobs - shed_count
    invariant if has_room { @has_spare_slot() and @restart_count == was.restart_count }
    invariant if was.is_valid() { @has_same_work(was) and was.shed.is_within(@shed) }
    invariant if was.is_valid() { @shed.size() > shed_count or @has_spare_slot() }

    if @slots.free() > 0 { return true }

    // Only a memory that doesn't keep what's written could make a restart free nothing and shed
    // nothing.
    if @shed.size() <= shed_count { fail MemoryError.damaged }
    shed_count = @shed.size()
    @restart(cause, now)
  }

  false
}

// Wipes the slots and the timers, sheds one more level, and rebuilds the rest from the phase table.
// A missed call stays missed, if its job is kept.
fn Executive.restart(edit self, cause: Cause, now: Tick) {
  spec was = old self

  claim if was.is_built() and succeeds {
    @follows(was) and @is_one_commit_after(was) and @has_restarted_from(was.committed())
  }

  claim if was.is_built() and succeeds { @committed().committed_at == now }
  claim if was.is_valid() and succeeds { @has_kept_missed(was) }
  claim if succeeds { @timers.missed.is_within(was.timers.missed) }
  claim @has_same_requests(was) and @has_same_starts(was)
  claim every job: JobId { @slots.queued_for[job] <= was.slots.queued_for[job] }
  claim @slots.waiting.is_within(was.slots.waiting)

  claim if was.is_valid() and succeeds {
    every job: JobId {
      @shed.has(job) == (was.shed.has(job) or was.is_next_to_go(job))
    }
  }

  claim if was.is_valid() and succeeds { @shed.size() > was.shed.size() or @has_spare_slot() }
  claim if was.is_valid() and was.slots.running.size() <= was.slots.capacity { succeeds }
  claim @has_same_turns(was)
  claim @missed_work.keeps_waits(was.missed_work)

  var table = @saved.table()
  already_shed = shedding.shed_jobs(@levels, table.cutoff)
  table.restart_count += 1
  table.cutoff = shedding.raised_cutoff(@levels, table.cutoff)
  shed = shedding.shed_jobs(@levels, table.cutoff)
  kept = JobSet.first(@job_count()).without(shed)
  resumed = table.with_runs(kept)
  proof if was.is_valid() { subset_is_smaller(resumed, was.slots.running, max_jobs) }
  if not @plan.can_hold(table, resumed) { fail MemoryError.damaged }

  // The record is in the same commit, so no restart takes effect without one.
  @saved.stage_restart(Restart {
    number: table.restart_count,
    at: now,
    cause,
    discarded: @slots.backlog(),
    newly_shed: shed.without(already_shed),
    already_shed,
    resumed,
    restored_calls: table.with_calls(kept),
    mended_cells: @saved.cells_to_mend(),
  })

  @saved.stage_table(table)
  @saved.commit(now)

  missed = @timers.missed.without(shed)
  @missed_work.count_restart(shed_runs: table.with_runs(shed))
  count_discards(edit @settled, @slots)
  @slots.wipe()
  @timers.wipe()
  prove @is_wiped()
  restore(edit @slots, edit @timers, table, kept)
  @timers.mark_missed(missed)
  @restart_count = table.restart_count
  @shed = shed
  @calm_since = now
  @is_return_blocked = false
  proof if was.is_built() {
    prove @committed().has_same_work(was.committed())
    prove every job: JobId {
      row_of(@slots, @timers, job) == if kept.has(job) { table.rows[job] } else { Row {} }
    }

    prove @mirrors_table()
  }

  proof if was.is_valid() {
    subset_is_smaller(was.shed, @shed, max_jobs)
    if @shed.size() <= was.shed.size() {
      // Nothing more was shed, so only essential jobs are left, and they can't fill the slots.
      prove @shed.is_within(was.shed)

      essential_jobs_are_few(@plan, @slots.running, max_jobs)

      // The lemma counts every job, since a plan has no more than `max_jobs`.
      prove @slots.running.size() <= @plan.essential_count() < @slots.capacity
      prove @has_spare_slot()
    }
  }
}

fn count_discards(edit settled: [RequestCounts; max_jobs], slots: Slots) {
  spec was = old settled

  claim every job: JobId {
    settled[job]
      == RequestCounts { ..was[job], discarded: was[job].discarded + slots.queued_for[job] }
  }

  for job in slots.waiting.iter() {
    invariant every other: JobId {
      added = if _rest.has(other) { 0 } else { slots.queued_for[other] }
      settled[other] == RequestCounts { ..was[other], discarded: was[other].discarded + added }
    }

    settled[job].discarded += slots.queued_for[job]
  }
}

// The calls that piled up while the power was off aren't an overload, so they wait for lulls. Only
// the essential jobs' can't wait.
fn Executive.miss_optional_calls(edit self, now: Tick) {
  spec was = old self

  claim if was.is_valid() { @is_valid() }
  claim if was.is_valid() and was.timers.missed.is_empty() { @misses_optional_calls(now) }

  @resumed_at = now
  @timers.mark_missed(@timers.due_by(now).filter(job => @levels[job] != shedding.essential_level))
  @missed_work.add_calls(@timers.missed, since: @restart_count)
}

// Brings back the most important shed level, unless there's no room yet for its unfinished runs.
fn Executive.readmit(edit self, now: Tick) {
  spec was = old self

  claim if was.is_valid() {
    succeeds and @has_same_work(was) and @is_one_commit_after(was)
  }

  claim if was.is_valid() {
    if was.has_room_for_return() {
      @committed().committed_at == now and @calm_since == now and every job: JobId {
        @shed.has(job) == (was.shed.has(job) and not was.is_next_to_return(job))
      }
    } else {
      identical(self, was)
    }
  }

  claim if was.is_valid() { @has_kept_missed(was) and @misses_returned_calls(was, now) }

  claim @has_same_turns(was)

  var table = @saved.table()
  table.cutoff = shedding.lowered_cutoff(@levels, table.cutoff)
  shed = shedding.shed_jobs(@levels, table.cutoff)
  returning = @shed.without(shed)
  resumed = table.with_runs(returning)
  proof if was.is_valid() { returning_runs_agree(was, resumed, max_jobs) }
  if resumed.size() > @slots.free() { return }
  if not @plan.can_hold(table, resumed) { fail MemoryError.damaged }

  @saved.stage_table(table)
  @saved.commit(now)

  restore(edit @slots, edit @timers, table, returning)

  // A recall may be stamped with a time before a power cut, whose calls are missed all the same.
  @timers.mark_missed(@timers.due_by(max(now, @resumed_at)).intersection(returning))
  @missed_work.add_calls(@timers.missed.intersection(returning), since: @restart_count)
  @missed_work.return_wait = 0
  @shed = shed
  @calm_since = now
  @is_return_blocked = false
  proof if was.is_valid() {
    prove @is_built()
    prove @shed.is_within(was.shed) and @sheds_by_cutoff()
    prove @committed().has_same_work(was.committed())
    prove every job: JobId {
      row_of(@slots, @timers, job)
        == if returning.has(job) { table.rows[job] } else { row_of(was.slots, was.timers, job) }
    }

    prove @mirrors_table()
  }
}

fn restore(edit slots: Slots, edit timers: Timers, table: PhaseTable, restored: JobSet) {
  spec was_slots = old slots
  spec was_timers = old timers

  claim slots.capacity == was_slots.capacity and slots.queued == was_slots.queued
  claim every job: JobId {
    timers.missed.has(job) == (was_timers.missed.has(job) and not restored.has(job))
  }

  claim slots.waiting == was_slots.waiting and slots.queued_for == was_slots.queued_for
  claim every job: JobId {
    row = row_of(was_slots, was_timers, job)
    row_of(slots, timers, job)
      == if restored.has(job) { restored_row(row, table.rows[job]) } else { row }
  }

  for job in restored.iter() {
    invariant every other: JobId {
      if _rest.has(other) { restored.has(other) }
    }

    invariant every other: JobId {
      is_done = restored.has(other) and not _rest.has(other)
      row = row_of(was_slots, was_timers, other)
      row_of(slots, timers, other)
        == if is_done { restored_row(row, table.rows[other]) } else { row }
    }

    invariant every other: JobId {
      is_done = restored.has(other) and not _rest.has(other)
      timers.missed.has(other) == (was_timers.missed.has(other) and not is_done)
    }

    if table.rows[job].run is some(run) { slots.start(job, run) }
    timers.set(job, table.rows[job].call_due)
    timers.gap_starts[job] = table.rows[job].gap_start
  }
}
