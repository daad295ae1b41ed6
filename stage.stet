// All that a phase can see and do. Nothing that it does takes effect until the phase returns, and
// then it all does at once.

import ./core/jobs { JobId, JobSet, Run, Tick, Trigger, max_jobs }

// An executive has one Stage, which it lends to each phase in turn.
pub unique type Stage {
  pub readonly job: JobId = 0,
  pub readonly trigger: Trigger = :request(0),
  pub readonly now: Tick = 0,
  job_count: Size,
  phase_count: Size = 0,
  next_phase: Size = 0,
  // A working copy of every result. Between phases it equals what has been committed.
  results: List<WorkingResult>,
  // The first `changed_count` items are the results that this phase has set, each listed once.
  changed: List<Size>,
  changed_count: Size = 0,
  changed_calls: JobSet = JobSet(),
  // The calls in `changed_calls`, and this job's own whether or not the phase has changed it.
  calls: [Tick?; max_jobs] = [none; max_jobs],
  has_followed: ProofOnly<Bool> = proof_only(true),
  // Each phase that has been run here, by its job and its position.
  internal readonly history: ProofOnly<List<(JobId, Size)>> = proof_only([]),
}
  // Whatever a phase does, each result that it changes is listed for the commit.
  claim every pub method except [run, begin] {
    if (old self).is_valid() { @follows(old self) }
  }

data WorkingResult { value: Int, is_changed: Bool = false }

// Returns a result as this phase has set it, or else as it was last committed.
pub fn Stage.get(self, index: Size) -> Int { @results[index].value }

pub fn Stage.set(edit self, index: Size, value: Int) {
  claim @values() == (old self).values().with_item_at(index, value)

  if not @results[index].is_changed {
    @changed[@changed_count] = index
    @changed_count += 1
  }

  @results[index] = WorkingResult { value, is_changed: true }
}

pub fn Stage.add(edit self, index: Size, amount: Int) { @set(index, @get(index) + amount) }

// Chooses the phase to run next, in place of the one after this. It may be an earlier one.
pub fn Stage.go_to(edit self, phase: Size) {
  require phase < @phase_count

  @next_phase = phase
}

// Makes this phase the run's last.
pub fn Stage.finish(edit self) { @next_phase = @phase_count }

// Sets a job's timed call. Each job has one, like an alarm clock, so this replaces any other.
pub fn Stage.call_at(edit self, job: JobId, due: Tick) { @set_call(job, due) }

pub fn Stage.cancel_call(edit self, job: JobId) { @set_call(job, none) }

// Sets this job's own timed call to its next beat after now. Beats are counted from this run's due
// time, so a late run doesn't shift the later ones. If a request started the run, the job keeps the
// call that it has, even an overdue one, and beats are counted from now only if it has none. To
// move the beat on purpose, call `cancel_call` first.
pub fn Stage.repeat_every(edit self, period: Tick) {
  require period > 0

  claim if @trigger is :request(_) and (old self).call_for(@job) is not none {
    identical(self, old self)
  }

  start = match @trigger {
    :timed_call(due) => due
    :request(_) if @calls[@job] is not none => return
    :request(_) => @now
  }

  @call_at(@job, next_beat(start, period, @now))
}

fn next_beat(start: Tick, period: Tick, now: Tick) -> Int {
  require period > 0

  claim now < result <= now + period
  claim (result - start).floor_mod(period) == 0

  start + ((now - start).floor_div(period) + 1) * period
}

fn Stage.set_call(edit self, job: JobId, due: Tick?) {
  require job < @job_count

  @calls[job] = due
  @changed_calls.add(job)
}

internal fn Stage.new(job_count: Size, results: [Int]) -> Stage {
  claim result.is_valid() and result.is_original()
  claim result.plan_size() == job_count and result.values() == results

  Stage {
    job_count,
    results: results.map(value => WorkingResult { value }),
    changed: List.filled(results.size, Size(0)),
  }
}

// Runs a job's next phase, on the results that the phase before it left.
internal fn Stage.run(
  edit self,
  job: JobId,
  run: Run,
  call_due: Tick?,
  phases: [fn(edit Stage)],
  now: Tick,
) {
  spec was = old self

  claim if was.is_valid() and @is_original() {
    @is_valid()
      and @plan_size() == was.plan_size()
      and @values().size == was.values().size
      and (if @following_phase() is some(phase) { phase < phases.size })
      and every index in 0..@values().size {
        @listed().has(index) or @values()[index] == was.values()[index]
      }
  }

  claim @history == was.history + [(job, run.phase)]

  @begin(job, run, call_due, phases.size, now)
  spec begun = self
  phases[run.phase](edit self)
  spec has_followed = @follows(begun)
  @has_followed = proof_only(has_followed)
  @history = proof_only(was.history + [(job, run.phase)])
}

// Gets ready for a run's next phase. The changes of the one before must have been committed.
internal fn Stage.begin(
  edit self,
  job: JobId,
  run: Run,
  call_due: Tick?,
  phase_count: Size,
  now: Tick,
) {
  spec was = old self

  claim @values() == was.values() and @plan_size() == was.plan_size()
  claim if was.is_valid() { @is_valid() }
  claim @job == job and @trigger == run.trigger and @now == now and @call_for(job) == call_due
  claim @listed().is_empty() and every called: JobId { not @sets_call(called) }
  claim @following_phase() == if run.phase + 1 < phase_count { some(run.phase + 1) } else { none }

  for done, index in @changed[..@changed_count] {
    invariant every at in 0..@results.size {
      @results[at].value == was.results[at].value
        and if @results[at].is_changed {
          was.results[at].is_changed and not @changed[..done].has(at)
        }
    }

    @results[index].is_changed = false
  }

  @changed_count = 0
  @changed_calls = JobSet()
  @calls[job] = call_due

  @job = job
  @trigger = run.trigger
  @now = now
  @phase_count = phase_count
  @next_phase = run.phase + 1
}

// Returns none if the run has ended.
internal fn Stage.following_phase(self) -> Size? {
  if @next_phase < @phase_count { @next_phase } else { none }
}

internal fn Stage.changed_results(self) -> [Size] { @changed[..@changed_count] }
internal fn Stage.called_jobs(self) -> JobSet { @changed_calls }
internal fn Stage.call_for(self, job: JobId) -> Tick? { @calls[job] }

// The claims above are written in these terms.

// Every result, as `get` would return it.
internal spec fn Stage.values(self) -> [Int] { @results.map(working => working.value) }

internal spec fn Stage.plan_size(self) -> Size { @job_count }
internal spec fn Stage.sets_call(self, job: JobId) -> Bool { @changed_calls.has(job) }

internal spec fn Stage.listed(self) -> [Size] { @changed[..min(@changed_count, @changed.size)] }

internal spec fn Stage.is_valid(self) -> Bool {
  @changed_count <= @changed.size
    and (every index in 0..@results.size {
      if @results[index].is_changed { @listed().has(index) }
    })
    and every job: JobId {
      if @sets_call(job) { job < @job_count }
    }
}

// The last phase changed this stage only by its methods. No phase can do otherwise, since it can't
// make or reach another Stage to put in its place. But the prover allows for one that does, so the
// claims about a step have this as a condition.
internal spec fn Stage.is_original(self) -> Bool { @has_followed }

// What's true of a stage after any calls that a phase can make.
internal spec fn Stage.follows(self, was: Stage) -> Bool {
  @is_valid()
    and @job_count == was.job_count
    and @phase_count == was.phase_count
    and @results.size == was.results.size
    and every index in 0..@results.size {
      @results[index].is_changed or @results[index] == was.results[index]
    }
}
