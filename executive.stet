// A priority executive that survives overload by restarting.
//
// Declare your jobs in a Plan, `start` it on some Memory, and call `step` in a loop. When the job
// slots run out, the executive wipes them, sheds the least important jobs, and rebuilds the rest
// from its phase table. After a reset of the processor, `resume` does the same.

pub module

import ./core/dispatcher { Contender, Dispatcher }
import ./core/jobs
import ./core/memory as memories
import ./core/phase_table { PhaseTable }
import ./core/restart_log
import ./core/saved_state { SavedState }
import ./core/shedding { Level }
import ./core/slots { Slots }
import ./core/timers { Timers }
import ./plan as plans
import ./stage as stages

pub type Plan = plans.Plan
pub type PlanError = plans.PlanError
pub type Job = plans.Job
pub type Importance = plans.Importance
pub type Stage = stages.Stage

pub type JobId = jobs.JobId
pub type JobSet = jobs.JobSet
pub type Members = jobs.Members
pub type Run = jobs.Run
pub type Tick = jobs.Tick
pub type Trigger = jobs.Trigger

pub type Restart = restart_log.Restart
pub type Cause = restart_log.Cause
pub type Discarded = restart_log.Discarded

pub trait Memory = memories.Memory
pub type MemoryError = memories.MemoryError
pub type Ram = memories.Ram

// What became of a request.
pub type Admission =
  | started  // Its run is in the phase table, so no restart can lose it.
  | queued   // It waits in a slot for the job's current run to end. A restart would discard it.
  | shed     // It's refused, because its job has been shed.

// A phase that has run, and whose results are committed.
pub data Finished { job: JobId, phase: Size }

// Only `saved` outlives a reset.
pub unique type Executive<M: Memory + Owned> {
  plan: Plan,
  saved: SavedState<M>,
  stage: Stage,
  slots: Slots,
  timers: Timers = Timers(),
  dispatcher: Dispatcher,
  levels: List<Level>,
  // How many restarts there have been since `start`, including resets.
  pub readonly restart_count: Size = 0,
  // The optional jobs that restarts have dropped, and that haven't come back yet.
  pub readonly shed: JobSet = JobSet(),
  // The time of the last restart, or of the last return of a shed level.
  calm_since: Tick = 0,
}

// Starts afresh, with no job under way and every result at 0. It erases what the memory held.
pub fn start<M: Memory + Owned>(take plan: Plan, take memory: M) -> Executive<M>
    fails PlanError | MemoryError {
  plan.validate()
  table = plan.first_table()
  saved = SavedState<M>.format(memory, plan.layout(), plan.signature(), table)
  var executive = Executive<M>.new(plan, saved)
  executive.restore(table, JobSet.first(executive.job_count()))
  executive
}

// Restarts after a reset, from nothing but the memory. The reset may have come at any point, even
// partway through a commit or another restart.
pub fn resume<M: Memory + Owned>(take plan: Plan, take memory: M, now: Tick) -> Executive<M>
    fails PlanError | MemoryError {
  plan.validate()
  saved = SavedState<M>.recover(memory, plan.layout(), plan.signature())
  var executive = Executive<M>.new(plan, saved)
  executive.restart(:reset, now)
  executive
}

fn Executive.new(take plan: Plan, take saved: SavedState<M>) -> Executive<M> {
  contenders = plan.jobs.map(job => {
    Contender { priority: job.priority, is_essential: job.importance is :essential }
  })

  Executive {
    stage: Stage(plan.jobs.size, List.filled_by(plan.results, index => saved.result(index))),
    slots: Slots(plan.slots),
    dispatcher: Dispatcher(contenders, plan.patience),
    levels: plan.jobs.map(job => job.importance.level()),
    plan,
    saved,
  }
}

// Asks for a run of a job. Its phases find `input` in their stage's trigger. If the slots are
// full, it restarts the executive to make room.
pub fn Executive.request(edit self, job: JobId, now: Tick, input: u32 = 0) -> Admission
    fails MemoryError {
  require job < @job_count()

  // A request is refused only if its job is shed, and otherwise the job is under way.
  claim if succeeds {
    if @shed.has(job) { result is :shed } else { result is not :shed and @run_of(job) is not none }
  }

  claim never allocates

  if not @make_room(job, :request(job), now) { return :shed }
  if @slots.running.has(job) {
    @slots.enqueue(job, input)
    return :queued
  }

  @start_run(job, :request(input))
  :started
}

// Starts the jobs whose timed calls are due, and then runs and commits one phase of the most urgent
// job. Returns none if there's nothing to run.
pub fn Executive.step(edit self, now: Tick) -> Finished? fails MemoryError {
  // A shed level gets only the slots that are left after the due calls. If it could cause a restart
  // here, it would be shed again before it had run, after every calm period.
  @start_due_calls(now)
  if not @shed.is_empty() and now - @calm_since >= @plan.calm_period { @readmit(now) }
  @start_missed_calls(now)

  job = try @dispatcher.choose(@slots.running)
  run = @slots.run(job) else panic("the dispatcher chooses among the running jobs")
  @stage.run(job, run, @plan.jobs[job].phases, now)
  @commit_phase(job)

  if not @slots.running.has(job) { @start_next_run(job, now) }
  Finished { job, phase: run.phase }
}

// After `step` has returned none, this is when it will next have work, unless a request comes.
pub fn Executive.next_wake(self) -> Tick? {
  call = @timers.earliest(among: @timers.armed.without(@slots.running))?.due
  if @shed.is_empty() { return call }

  calm = Tick.of(@calm_since + @plan.calm_period) else return call
  min(calm, call else calm)
}

// Returns a result as it was last committed.
pub fn Executive.result(self, index: Size) -> Int { @saved.result(index) }

// Returns a job's run, if it has one in a slot.
pub fn Executive.run_of(self, job: JobId) -> Run? { @slots.run(job) }

// Returns when a job's timed call is due, if it has one and isn't shed.
pub fn Executive.call_due(self, job: JobId) -> Tick? { @timers.get(job) }

// Returns the record of a restart, from 1 to `restart_count`. It's none if `log_size` later
// restarts have pushed it out, or if it's damaged.
pub fn Executive.logged_restart(self, number: Size) -> Restart? { @saved.logged_restart(number) }

// Says in one line why a restart happened and what it did.
pub fn Executive.explain(self, number: Size) -> Text {
  restart = @logged_restart(number) else return "Restart {number} isn't in the log."
  restart_log.explain(restart, @plan.jobs.map(job => job.name))
}

pub fn Executive.free_slots(self) -> Size { @slots.free() }
pub fn Executive.job_count(self) -> Size { @plan.jobs.size }
pub fn Executive.memory(self) -> read M { @saved.memory() }

// Drops everything but the memory, as a reset does.
pub fn Executive.into_memory(take self) -> M { @saved.into_memory() }

// The results, the timed calls and the move to the next phase are one commit, so that none of them
// can happen alone.
fn Executive.commit_phase(edit self, job: JobId) {
  following = @stage.following_phase()
  for index in @stage.changed_results() { @saved.stage_result(index, @stage.get(index)) }
  for called in @stage.called_jobs().iter() { @saved.stage_call(called, @stage.call_for(called)) }
  @saved.stage_phase(job, following)
  @saved.commit()

  // A shed job's call is kept only in the table, until the job comes back.
  for called in @stage.called_jobs().without(@shed).iter() {
    @timers.set(called, @stage.call_for(called))
  }

  @slots.set_phase(job, following)
}

// A call whose job is still running stays in the table, and takes no slot, until that run ends.
fn Executive.start_due_calls(edit self, now: Tick) {
  while @timers.earliest(among: @timers.on_time().without(@slots.running)) is some(call)
      and call.due <= now {
    if @make_room(call.job, :timed_call(call.job), now) {
      @start_run(call.job, :timed_call(call.due))
    }
  }
}

// A call that came due while its job was shed waits for a free slot.
fn Executive.start_missed_calls(edit self, now: Tick) {
  while @timers.earliest(among: @timers.missed.without(@slots.running)) is some(call)
      and call.due <= now
      and @slots.free() > 0 {
    @start_run(call.job, :timed_call(call.due))
  }
}

// A timed call is used up in the commit that starts its run, so it starts exactly one.
fn Executive.start_run(edit self, job: JobId, trigger: Trigger) {
  if trigger is :timed_call(_) {
    @saved.stage_call(job, none)
    @timers.set(job, none)
  }

  run = Run { phase: 0, trigger }
  @saved.stage_run(job, run)
  @saved.commit()
  @slots.start(job, run)
}

// A call that's due goes ahead of the queue, or a stream of requests could put it off forever.
fn Executive.start_next_run(edit self, job: JobId, now: Tick) {
  if @timers.get(job) is some(due) and due <= now {
    @start_run(job, :timed_call(due))
  } else if @slots.dequeue(job) is some(input) {
    @start_run(job, :request(input))
  }
}

// Restarts until a slot is free or the job is shed, and returns false in the second case. That
// takes at most one restart for each level, since essential jobs alone can't fill the slots.
fn Executive.make_room(edit self, job: JobId, cause: Cause, now: Tick) -> Bool {
  while not @shed.has(job) {
    if @slots.free() > 0 { return true }
    @restart(cause, now)
  }

  false
}

// Wipes the slots and the timers, sheds one more level, and rebuilds the rest from the phase table.
fn Executive.restart(edit self, cause: Cause, now: Tick) {
  var table = @saved.table()
  already_shed = shedding.shed_jobs(@levels, table.cutoff)
  table.restart_count += 1
  table.cutoff = shedding.raised_cutoff(@levels, table.cutoff)
  shed = shedding.shed_jobs(@levels, table.cutoff)
  kept = JobSet.first(@job_count()).without(shed)
  if not @plan.can_hold(table, kept) { fail MemoryError.damaged }

  // The record is in the same commit, so no restart takes effect without one.
  @saved.stage_restart(Restart {
    number: table.restart_count,
    at: now,
    cause,
    discarded: @slots.backlog(),
    newly_shed: shed.without(already_shed),
    already_shed,
    resumed: table.with_runs(kept),
    restored_calls: table.with_calls(kept),
    mended_cells: @saved.cells_to_mend(),
  })

  @saved.stage_table(table)
  @saved.commit()

  @slots.wipe()
  @timers.wipe()
  @restore(table, kept)
  @restart_count = table.restart_count
  @shed = shed
  @calm_since = now
}

// Brings back the most important shed level, unless there's no room yet for its unfinished runs.
fn Executive.readmit(edit self, now: Tick) {
  var table = @saved.table()
  table.cutoff = shedding.lowered_cutoff(@levels, table.cutoff)
  shed = shedding.shed_jobs(@levels, table.cutoff)
  returning = @shed.without(shed)
  if table.with_runs(returning).size() > @slots.free() { return }

  @saved.stage_table(table)
  @saved.commit()

  @restore(table, returning)
  @timers.mark_missed(returning, now)
  @shed = shed
  @calm_since = now
}

fn Executive.restore(edit self, table: PhaseTable, restored: JobSet) {
  for job in restored.iter() {
    if table.rows[job].run is some(run) { @slots.start(job, run) }
    @timers.set(job, table.rows[job].call_due)
  }
}
