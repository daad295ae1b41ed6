// All that a phase can see and do. Nothing that it does takes effect until the phase returns, and
// then it all does at once.

import ./core/jobs { JobId, JobSet, Run, Tick, Trigger, max_jobs }

// An executive has one Stage, which it lends to each phase in turn.
pub unique type Stage {
  pub readonly job: JobId = 0,
  pub readonly trigger: Trigger = :request(0),
  pub readonly now: Tick = 0,
  job_count: Size,
  phase_count: Size = 0,
  next_phase: Size = 0,
  // A working copy of every result. Between phases it equals what has been committed.
  results: List<WorkingResult>,
  // The first `changed_count` items are the results that this phase has set, each listed once.
  changed: List<Size>,
  changed_count: Size = 0,
  changed_calls: JobSet = JobSet(),
  calls: [Tick?; max_jobs] = [none; max_jobs],
}

data WorkingResult { value: Int, is_changed: Bool = false }

// Returns a result as this phase has set it, or else as it was last committed.
pub fn Stage.get(self, index: Size) -> Int { @results[index].value }

pub fn Stage.set(edit self, index: Size, value: Int) {
  if not @results[index].is_changed {
    @changed[@changed_count] = index
    @changed_count += 1
  }

  @results[index] = WorkingResult { value, is_changed: true }
}

pub fn Stage.add(edit self, index: Size, amount: Int) { @set(index, @get(index) + amount) }

// Chooses the phase to run next, in place of the one after this. It may be an earlier one.
pub fn Stage.go_to(edit self, phase: Size) {
  require phase < @phase_count

  @next_phase = phase
}

// Makes this phase the run's last.
pub fn Stage.finish(edit self) { @next_phase = @phase_count }

// Sets a job's timed call. Each job has one, like an alarm clock, so this replaces any other.
pub fn Stage.call_at(edit self, job: JobId, due: Tick) { @set_call(job, due) }

pub fn Stage.cancel_call(edit self, job: JobId) { @set_call(job, none) }

// Sets this job's own timed call to its next beat after now. Beats are counted from this run's due
// time, so a late run doesn't shift the later ones, or from now if a request started it.
pub fn Stage.repeat_every(edit self, period: Tick) {
  require period > 0

  start = match @trigger {
    :timed_call(due) => due
    :request(_) => @now
  }

  @call_at(@job, next_beat(start, period, @now))
}

fn next_beat(start: Tick, period: Tick, now: Tick) -> Int {
  require period > 0

  claim now < result <= now + period
  claim (result - start).floor_mod(period) == 0

  start + ((now - start).floor_div(period) + 1) * period
}

fn Stage.set_call(edit self, job: JobId, due: Tick?) {
  require job < @job_count

  @calls[job] = due
  @changed_calls.add(job)
}

internal fn Stage.new(job_count: Size, results: [Int]) -> Stage {
  Stage {
    job_count,
    results: results.map(value => WorkingResult { value }),
    changed: List.filled(results.size, Size(0)),
  }
}

// Gets ready for a run's next phase. The changes of the one before must have been committed.
internal fn Stage.begin(edit self, job: JobId, run: Run, phase_count: Size, now: Tick) {
  for index in @changed[..@changed_count] { @results[index].is_changed = false }
  @changed_count = 0
  @changed_calls = JobSet()

  @job = job
  @trigger = run.trigger
  @now = now
  @phase_count = phase_count
  @next_phase = run.phase + 1
}

// Returns none if the run has ended.
internal fn Stage.following_phase(self) -> Size? {
  if @next_phase < @phase_count { @next_phase } else { none }
}

internal fn Stage.each_changed_result(self, visit: fn(Size, Int)) {
  for index in @changed[..@changed_count] { visit(index, @results[index].value) }
}

internal fn Stage.each_changed_call(self, visit: fn(JobId, Tick?)) {
  for job in @changed_calls.iter() { visit(job, @calls[job]) }
}
