// A priority executive that survives overload by restarting.
//
// Declare your jobs in a Plan, `start` it on some Memory, and call `step` in a loop. When the job
// slots run out, the executive wipes them, sheds the least important jobs, and rebuilds the rest
// from its phase table. After a reset of the processor, `resume` does the same.
//
// This file has the public calls, and what's proved of each. Its parts do the work, and rules.stet
// defines the terms that the claims use.

pub module

part admitting, starting, committing, catching_up, restarting, rules

import ./core/dispatcher { Contender, Dispatcher }
import ./core/gaps { Gaps }
import ./core/jobs { max_jobs, subset_is_smaller }
import ./core/memory as memories
import ./core/missed_work { MissedWork, Standing, Wait }
import ./core/phase_table { PhaseTable, Row }
import ./core/request_counts { Tally }
import ./core/restart_log
import ./core/saved_state { Layout, SavedState }
import ./core/shedding { Level }
import ./core/slots { Slots }
import ./core/snapshot { Snapshot, starts_add_up }
import ./core/timers { TimedCall, Timers }
import ./plan as plans
import ./stage as stages

pub type Plan = plans.Plan
pub type PlanError = plans.PlanError
pub type Job = plans.Job
pub type Importance = plans.Importance
pub type Limit = plans.Limit
pub type WhenFull = plans.WhenFull
pub type Stage = stages.Stage

pub type JobId = jobs.JobId
pub type JobSet = jobs.JobSet
pub type Members = jobs.Members
pub type RequestCounts = request_counts.RequestCounts
pub type Run = jobs.Run
pub type Tick = jobs.Tick
pub type Trigger = jobs.Trigger

pub type Restart = restart_log.Restart
pub type Cause = restart_log.Cause
pub type Discarded = restart_log.Discarded

pub trait Memory = memories.Memory
pub type MemoryError = memories.MemoryError
pub type Ram = memories.Ram

// The time that `resume` was given is earlier than the last commit's, which this holds.
pub type ClockError = went_back(Tick)

ClockError is Shown {
  fn text(self) -> LogLine {
    match self {
      :went_back(committed_at) => "the clock has gone back: the last commit was at {committed_at}"
    }
  }
}

// What became of a request.
pub type Admission =
  | started   // Its run is in the phase table, so no restart can lose it.
  | queued    // It waits in a slot for its turn. A restart would discard it.
  | replaced  // It's queued too, and the job's oldest waiting request has been dropped for it.
  | full      // It's refused, because it would have to wait and its job's queue is full.
  | shed      // It's refused, because its job has been shed.

// What became of a recall.
pub type Recall =
  | back     // The job has returned with the others of its importance, and that's committed.
  | kept     // The job wasn't shed.
  | not_now  // The job stays shed, and the recall isn't remembered.

// A phase that has run, and whose results are committed.
pub data Finished { job: JobId, phase: Size }

// Only `saved` outlives a reset.
pub unique type Executive<M: Memory + Owned> {
  plan: Plan,
  saved: SavedState<M>,
  stage: Stage,
  slots: Slots,
  timers: Timers = Timers(),
  gaps: Gaps = Gaps(),
  dispatcher: Dispatcher,
  levels: List<Level>,
  // What has become of each job's requests, apart from those that are still waiting.
  tallies: [Tally; max_jobs] = [Tally {}; max_jobs],
  // How many restarts there have been since `start`, including resets.
  pub readonly restart_count: Size = 0,
  // The optional jobs that restarts have dropped, and that haven't come back yet.
  pub readonly shed: JobSet = JobSet(),
  missed_work: MissedWork = MissedWork(),
}
  // rules.stet says what's valid. `start` and `resume` establish it.
  claim every pub method {
    if (old self).is_valid() and @stage.is_original() { @follows(old self) }
  }

// Starts afresh, with no job under way and every result at 0. It erases what the memory held.
pub fn start<M: Memory + Owned>(take plan: Plan, take memory: M) -> Executive<M>
    fails PlanError | MemoryError {
  claim if plan.is_valid() and plan.layout().fits(memory.contents()) {
    succeeds
      and result.is_valid()
      and result.is_for(plan)
      and result.shed.is_empty()
      and (every job: JobId { result.request_count(job) == 0 })
      and result.committed().committed_at == 0
      and (every value in result.committed().results { value == 0 })
      and every id, job in plan.jobs {
        result.committed().row(id) == Row { call_due: job.first_call }
      }
  }

  plan.validate()
  table = plan.first_table()
  saved = SavedState<M>.format(memory, plan.layout(), plan.signature(), table)
  var executive = Executive<M>.new(plan, saved)
  every_job = JobSet.first(executive.job_count())
  restore(edit executive.slots, edit executive.timers, edit executive.gaps, table, every_job)
  executive
}

// Restarts after a reset, from nothing but the memory. The reset may have come at any point, even
// partway through a commit or another restart. It refuses a time before the last commit's, since
// every timed call would have to wait for the clock to catch up.
pub fn resume<M: Memory + Owned>(take plan: Plan, take memory: M, now: Tick) -> Executive<M>
    fails PlanError | MemoryError | ClockError {
  claim terminates

  // It carries on with just the work that the reset left, and a second reset can't tear that.
  claim if succeeds and plan.layout().fits(memory.contents()) {
    result.is_valid()
      and result.is_for(plan)
      and plan.layout().outcome(memory.contents(), plan.signature()) is some(left)
      and result.has_restarted_from(left)
      and result.saved.turning_points() <= 1
  }

  // It never carries on at a time before the last commit.
  claim if succeeds and plan.layout().fits(memory.contents()) {
    last_commit_in(memory.contents(), plan) is some(time)
      and time <= now
      and result.committed().committed_at == now
  }

  // It says what that time is, and refuses no other.
  claim if plan.is_valid() and last_commit_in(memory.contents(), plan) is some(time) {
    if now < time { fails :went_back(time) } else { never fails ClockError }
  }

  claim if succeeds and plan.layout().fits(memory.contents()) { result.misses_optional_calls(now) }
  claim if succeeds {
    every job: JobId { result.request_count(job) == 0 }
  }

  plan.validate()
  saved = SavedState<M>.recover(memory, plan.layout(), plan.signature())
  committed_at = saved.committed_at()
  if now < committed_at { fail ClockError.went_back(committed_at) }

  var executive = Executive<M>.new(plan, saved)
  executive.restart(:reset, now)
  executive.miss_optional_calls(now)
  executive
}

fn Executive.new(take plan: Plan, take saved: SavedState<M>) -> Executive<M> {
  claim identical(result.plan, plan) and identical(result.saved, saved)
  claim result.restart_count == 0 and result.shed.is_empty() and result.is_wiped()
  claim result.missed_work.calls.is_empty()
  claim every job: JobId { result.request_count(job) == 0 }
  claim if plan.is_valid() and saved.is_settled() and is_laid_out_for(saved.layout, plan) {
    result.is_built()
  }

  contenders = plan.jobs.map(job => {
    Contender { priority: job.priority, is_essential: job.importance is :essential }
  })

  Executive {
    stage: Stage(plan.jobs.size, List.filled_by(plan.results, index => saved.result(index))),
    slots: Slots(plan.slots),
    dispatcher: Dispatcher(contenders, plan.patience),
    levels: plan.jobs.map(job => job.importance.level()),
    plan,
    saved,
  }
}

// Asks for a run of a job. Its phases find `input` in their stage's trigger. If the slots are
// full, it restarts the executive to make room, unless the job's own queue is full.
pub fn Executive.request(edit self, job: JobId, now: Tick, input: u32 = 0) -> Admission
    fails MemoryError {
  require job < @job_count()

  spec was = old self

  // With no limit, a request is refused only if its job is shed, and otherwise the job is under
  // way.
  claim if succeeds { @shed.has(job) == (result is :shed) }
  claim if succeeds and @plan.jobs[job].limit is none and not @shed.has(job) {
    result is :started | :queued and @run_of(job) is not none
  }

  claim if succeeds and result is :started { @run_of(job) is not none }

  // However many restarts it causes, the only change to the work is the run that it starts.
  claim if was.is_valid() {
    succeeds
      and @committed().results == was.committed().results
      and @committed().rows
        == if result is :started {
          was.committed().with_start(job, :request(input), now).rows
        } else {
          was.committed().rows
        }
  }

  claim if was.is_valid() and succeeds and result is :started { was.committed().run(job) is none }

  claim if was.is_valid() { @committed().is_dated_since(was.committed(), now) }
  claim if was.is_valid() { @has_kept_missed(was) }

  // A full queue turns away just the requests that must wait, and at no cost to any other job.
  claim if was.is_valid() and succeeds {
    if was.is_queue_full(job, now) {
      result == (if was.limit_of(job)?.when_full == :refuse { :full } else { :replaced })
        and @committed() == was.committed()
        and @slots.queued_for == was.slots.queued_for
    } else {
      result is not :full and result is not :replaced
    }
  }

  claim if was.is_valid() { @has_kept_gaps(was, now) }
  claim if was.is_valid() and @plan.rules_out_overflow() { @restart_count == was.restart_count }

  // It's counted once, and as started just if it has.
  claim if succeeds {
    every other: JobId {
      @request_count(other) == was.request_count(other) + Int(other == job)
        and @tallies[other].started
          == was.tallies[other].started + Int(other == job and result is :started)
    }
  }

  // No flood adds to a job's wait for its turn, or sets back a missed call's wait for a lull.
  claim @has_same_turns(was)
  claim @missed_work.keeps_waits(was.missed_work)
  claim terminates
  claim never allocates

  @admit(job, now, input)
}

// Brings back a shed job and the others of its importance, without waiting for a calm period or a
// lull. It can't while a more important job is shed, or the free slots can't hold their runs.
pub fn Executive.recall(edit self, job: JobId, now: Tick) -> Recall fails MemoryError {
  require job < @job_count()

  spec was = old self

  claim terminates
  claim if succeeds { (result is :kept) == not was.shed.has(job) }
  claim if succeeds { (result is :not_now) == @shed.has(job) }
  claim if was.is_valid() {
    succeeds
      and (result is :back)
        == (was.shed.has(job) and was.is_next_to_return(job) and was.has_room_for_return())
  }

  // Just the jobs of its importance return, and their calls that are due are missed.
  claim if was.is_valid() and succeeds and result is :back {
    every other: JobId {
      @shed.has(other) == (was.shed.has(other) and @worth(other) != @worth(job))
    }
  }

  claim if was.is_valid() { @has_kept_missed(was) and @misses_returned_calls(was, now) }

  // A reset leaves all of it or none, and no phase, call, gap or result is lost or changed.
  claim if was.is_valid() { @has_same_work(was) and @is_one_commit_after(was) }
  claim if was.is_valid() and succeeds {
    if result is :back {
      @committed().committed_at == now and @missed_work.calm_since == now
    } else {
      identical(self, was)
    }
  }

  // It causes no restart, runs no phase, adds to no job's wait and is in none of the counts.
  claim @restart_count == was.restart_count and @has_same_turns(was)
  claim @missed_work.keeps_waits(was.missed_work)
  claim @tallies == was.tallies and @slots.queued_for == was.slots.queued_for

  if not @shed.has(job) { return :kept }

  // No job may be kept while a more important one is shed.
  if @levels[job] < @next_level() { return :not_now }

  @readmit(now)
  if @shed.has(job) { :not_now } else { :back }
}

// Starts the timed calls that are due and the waiting requests whose gaps have passed, and then
// runs and commits one phase of the most urgent job. Returns none if there's nothing to run.
pub fn Executive.step(edit self, now: Tick) -> Finished? fails MemoryError {
  spec was = old self

  claim terminates
  claim if was.is_valid() { succeeds }
  claim if was.is_valid() and succeeds and result is none {
    @committed().has_only_started_calls(was.committed(), now)
  }

  claim if was.is_valid() and @stage.is_original() and succeeds and result is some(finished) {
    @has_run_just(finished, was.committed(), was.slots.waiting, now)
      and @has_kept_calls(finished.job, was.committed(), now)
  }

  claim if was.is_valid() and @stage.is_original() {
    @committed().is_dated_since(was.committed(), now)
  }

  // However many missed calls there are, they cause no restart.
  claim if was.has_only_missed_calls_due(now) { @restart_count == was.restart_count }

  claim if was.is_valid() and @plan.rules_out_overflow() { @restart_count == was.restart_count }
  claim if was.is_valid() and @stage.is_original() { @has_kept_gaps(was, now) }
  claim @has_same_requests(was)

  // It runs the phase that it reports, once, and no other.
  claim if was.is_valid() and succeeds {
    @stage.history
      == was.stage.history + if result is some(ran) { [(ran.job, ran.phase)] } else { [] }
  }

  // An essential job that has work runs in this step, or has less left to wait afterward.
  claim if was.is_valid() and @stage.is_original() and succeeds {
    every job: JobId {
      if was.is_essential(job) and was.has_work(job, now) {
        result is some(finished)
          and (finished.job == job
            or (@slots.running.has(job) and @longest_wait(job) < was.longest_wait(job)))
      }
    }
  }

  @start_ready_work(now)
  job = try @dispatcher.choose(@slots.running)
  run = @slots.run(job) else panic("the dispatcher chooses among the running jobs")
  prove if was.is_valid() {
    @follows(was) and @is_kept(job) and @committed().run(job) == run
  }

  @take_turn(job, run, now)
  Finished { job, phase: run.phase }
}

// After `step` has returned none, this is when it will next have work, unless a request or a recall
// comes.
pub fn Executive.next_wake(self) -> Tick? {
  // A caller that sleeps until then is late for no idle job's call, unless it's a missed one that
  // can't start because waiting requests hold every slot.
  claim every job: JobId {
    has_no_slot = @missed_work.calls.has(job) and @slots.queued == @slots.capacity
    if @run_of(job) is none and @call_due(job) is some(due) and not has_no_slot {
      result is some(wake) and wake <= due
    }
  }

  // Nor is it late for the end of a gap that a request is waiting for.
  claim if @is_valid() {
    every job: JobId {
      every time: Tick {
        if @slots.waiting.has(job) and @run_of(job) is none and not @is_inside_gap(job, time) {
          result is some(wake) and wake <= time
        }
      }
    }
  }

  var wake = @timers.earliest(among: @calls_to_wake_for().without(@slots.running))?.due
  spec first_call = wake
  for job in @slots.waiting.without(@slots.running).iter() {
    invariant if first_call is some(due) { wake is some(time) and time <= due }
    invariant if @is_valid() {
      every other: JobId {
        is_done =
          @slots.waiting.has(other) and not @slots.running.has(other) and not _rest.has(other)
        if is_done and Tick.of(@gap_end(other)) is some(end) { wake is some(time) and time <= end }
      }
    }

    wake = sooner(wake, @gap_end(job))
  }

  if @wakes_for_return() { sooner(wake, @calm_period_end()) } else { wake }
}

// A time that's past the clock's last tick never comes.
fn sooner(wake: Tick?, time: Int) -> Tick? {
  tick = Tick.of(time) else return wake
  min(tick, wake else tick)
}

// Returns a result as it was last committed.
pub fn Executive.result(self, index: Size) -> Int {
  claim if @is_valid() and index < @plan.results { result == @committed().results[index] }

  @saved.result(index)
}

// Returns a job's run, if it has one in a slot.
pub fn Executive.run_of(self, job: JobId) -> Run? {
  claim if @is_valid() {
    result == if @shed.has(job) { none } else { @committed().run(job) }
  }

  @slots.run(job)
}

// Returns when a job's timed call is due, if it has one and isn't shed.
pub fn Executive.call_due(self, job: JobId) -> Tick? {
  claim if @is_valid() {
    result == if @shed.has(job) { none } else { @committed().call(job) }
  }

  @timers.get(job)
}

// Says what has become of a job's requests since `start` or the last reset.
pub fn Executive.counts(self, job: JobId) -> RequestCounts {
  require job < @job_count()

  claim result.total() == @request_count(job) and result.started == @tallies[job].started
  claim if @is_valid() { @can_queue(job, result.waiting) }

  @tallies[job].with_waiting(@slots.queued_for[job])
}

// Returns the record of a restart, from 1 to `restart_count`. It's none if `log_size` later
// restarts have pushed it out, or if it's damaged.
pub fn Executive.logged_restart(self, number: Size) -> Restart? { @saved.logged_restart(number) }

// Says in one line why a restart happened and what it did.
pub fn Executive.explain(self, number: Size) -> Text {
  restart = @logged_restart(number) else return "Restart {number} isn't in the log."
  restart_log.explain(restart, @plan.jobs.map(job => job.name))
}

pub fn Executive.free_slots(self) -> Size { @slots.free() }
pub fn Executive.job_count(self) -> Size { @plan.jobs.size }
pub fn Executive.memory(self) -> read M { @saved.memory() }

// Drops everything but the memory, as a reset does.
pub fn Executive.into_memory(take self) -> M { @saved.into_memory() }
