// The timed calls that are waiting to start their jobs.

import ./jobs { JobId, JobSet, Tick, max_jobs }

pub data TimedCall { job: JobId, due: Tick }

pub type Timers {
  pub readonly armed: JobSet = JobSet(),
  // The armed calls that came due while their jobs were shed.
  pub readonly missed: JobSet = JobSet(),
  due: [Tick; max_jobs] = [0; max_jobs],
}

pub fn Timers.new() -> Timers { Timers {} }

pub fn Timers.get(self, job: JobId) -> Tick? {
  if @armed.has(job) { @due[job] } else { none }
}

// With none, the job's call is canceled.
pub fn Timers.set(edit self, job: JobId, due: Tick?) {
  @missed.remove(job)
  if due is some(tick) {
    @armed.add(job)
    @due[job] = tick
  } else {
    @armed.remove(job)
  }
}

pub fn Timers.mark_missed(edit self, returning: JobSet, now: Tick) {
  for job in returning.iter() {
    if @get(job) is some(due) and due <= now { @missed.add(job) }
  }
}

pub fn Timers.on_time(self) -> JobSet { @armed.without(@missed) }

// Each of the jobs has to have a call. A tie goes to the one that's first in the plan.
pub fn Timers.earliest(self, among: JobSet) -> TimedCall? {
  var earliest: TimedCall? = none
  for job in among.iter() {
    if earliest is some(call) and call.due <= @due[job] { continue }
    earliest = TimedCall { job, due: @due[job] }
  }

  earliest
}

pub fn Timers.wipe(edit self) {
  @armed = JobSet()
  @missed = JobSet()
}
