// All that the executive remembers in order to catch up: which calls are missed, how long they and
// the next shed level have waited for a lull, and which runs are late. catching_up.stet makes the
// decisions. A reset loses all of this.
//
// A call is *older* than other work if a restart came between their being missed. It takes a
// restart to miss more, so the work that's no younger than a call runs out. Younger work never sets
// a call back, and that's why no stream of requests or recalls can put one off for good.

import ./jobs { JobId, JobSet, Tick, max_jobs }
import ./restart_log { Restart }
import ./timers { Timers }

// The wait of a missed call, or of a shed level, for a lull.
pub data Wait {
  // How many restarts there had been when the work was missed.
  since: Size = 0,
  steps: Size = 0,
}

pub type MissedWork {
  // The jobs that are kept, and whose calls came due while they were shed or the power was off.
  pub readonly calls: JobSet = JobSet(),
  pub readonly call_waits: [Wait; max_jobs] = [Wait {}; max_jobs],
  // The calls' waits that a step has begun. Those outlast shedding.
  begun_waits: JobSet = JobSet(),
  // The next level to return always counts as missed at the latest restart, so no call is younger.
  pub readonly level_wait: Wait = Wait {},
  // The time of the last restart, or of the last return of a shed level.
  pub readonly calm_since: Tick = 0,
  // The last step was idle, and yet waiting requests kept a level from coming back.
  pub readonly is_return_blocked: Bool = false,
  // When the last power cut ended.
  resumed_at: Tick = 0,
  // The jobs whose runs are late, or are shed and will be late when they return.
  late_or_shed_runs: JobSet = JobSet(),
}

pub fn MissedWork.new() -> MissedWork { MissedWork {} }

// The calls that are restored stay missed. A restart counts as a step of every call's wait, or else
// a flood that keeps making runs late could pause one for good.
pub fn MissedWork.note_restart(edit self, restart: Restart, shed_runs: JobSet) {
  claim @calls == (old @calls).intersection(restart.restored_calls) and @keeps_waits(old self)

  @calls = @calls.intersection(restart.restored_calls)
  @late_or_shed_runs = @late_or_shed_runs.union(shed_runs)
  for job in @begun_waits.iter() { @call_waits[job].steps += 1 }
  @level_wait.since = restart.number
  @begin_calm_period(restart.at)
}

// It comes after the reset's own restart.
pub fn MissedWork.note_resume(edit self, missed: JobSet, now: Tick) {
  @resumed_at = now
  @miss_calls(missed)
}

// A level has come back, and its timed calls have been restored.
pub fn MissedWork.note_return(edit self, returning: JobSet, timers: Timers, now: Tick) {
  // A recall may be stamped with a time before a power cut, whose calls are missed all the same.
  @miss_calls(timers.due_by(max(now, @resumed_at)).intersection(returning))
  @level_wait.steps = 0
  @begin_calm_period(now)
}

fn MissedWork.begin_calm_period(edit self, now: Tick) {
  @calm_since = now
  @is_return_blocked = false
}

// A call keeps the wait that it has begun, however often its job is shed and comes back.
fn MissedWork.miss_calls(edit self, missed: JobSet) {
  claim @calls == (old @calls).union(missed) and @keeps_waits(old self)

  for job in missed.without(@begun_waits).iter() {
    invariant every other: JobId {
      if @begun_waits.has(other) {
        not _rest.has(other) and @call_waits[other] == (old @call_waits)[other]
      }
    }

    @call_waits[job] = Wait { since: @level_wait.since }
  }

  @calls = @calls.union(missed)
}

// A phase has set or canceled these calls.
pub fn MissedWork.forget_calls(edit self, replaced: JobSet) {
  claim @calls == (old @calls).without(replaced)

  @calls = @calls.without(replaced)
  @begun_waits = @begun_waits.without(replaced)
}

// A timed call has started the job, whether or not it was missed.
pub fn MissedWork.start_call(edit self, job: JobId) {
  claim every other: JobId {
    @calls.has(other) == (other != job and (old @calls).has(other))
  }

  if not @calls.has(job) { return }

  @calls.remove(job)
  @begun_waits.remove(job)
  @late_or_shed_runs.add(job)
  @begin_waits_again(@call_waits[job].since)
}

pub fn MissedWork.end_run(edit self, job: JobId) { @late_or_shed_runs.remove(job) }

// Work that was missed `since` that restart has used a lull, so all but older calls wait for
// another.
pub fn MissedWork.begin_waits_again(edit self, since: Size) {
  @level_wait.steps = 0
  for job in @begun_waits.iter() {
    if @call_waits[job].since >= since { @call_waits[job].steps = 0 }
  }
}

pub fn MissedWork.count_call_waits(edit self, paused: JobSet) {
  @begun_waits = @begun_waits.union(@calls)
  for job in @calls.without(paused).iter() { @call_waits[job].steps += 1 }
}

// Where the next level to return stands, after a step has started what it can.
pub type Standing =
  | not_due  // Nothing is shed, or the calm period isn't over.
  | waiting
  | paused  // The step doesn't count toward its wait.

pub fn MissedWork.count_level_wait(edit self, standing: Standing, is_blocked: Bool) {
  @is_return_blocked = is_blocked
  match standing {
    :not_due => @level_wait.steps = 0
    :waiting => @level_wait.steps += 1
    :paused => {}
  }
}

pub fn MissedWork.late_runs(self, running: JobSet) -> JobSet {
  @late_or_shed_runs.intersection(running)
}

pub fn MissedWork.shed_runs(self, among_shed: JobSet) -> JobSet {
  @late_or_shed_runs.intersection(among_shed)
}

pub fn MissedWork.oldest(self, among: JobSet) -> JobSet {
  var since = Int.max_value()
  for job in among.iter() { since = min(since, @call_waits[job].since) }
  among.filter(job => @call_waits[job].since == since)
}

// No call has lost its place, or any of the steps that it has waited.
pub spec fn MissedWork.keeps_waits(self, was: MissedWork) -> Bool {
  every job: JobId {
    if was.begun_waits.has(job) {
      @begun_waits.has(job)
        and @call_waits[job].since == was.call_waits[job].since
        and @call_waits[job].steps >= was.call_waits[job].steps
    }
  }
}
