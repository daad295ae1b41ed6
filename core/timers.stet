// The timed calls that are waiting to start their jobs.

import ./jobs { JobId, JobSet, Tick, max_jobs }

pub data TimedCall { job: JobId, due: Tick }

pub type Timers { pub readonly armed: JobSet = JobSet(), due: [Tick; max_jobs] = [0; max_jobs] }

pub fn Timers.new() -> Timers { Timers {} }

pub fn Timers.get(self, job: JobId) -> Tick? {
  if @armed.has(job) { @due[job] } else { none }
}

// With none, the job's call is canceled.
pub fn Timers.set(edit self, job: JobId, due: Tick?) {
  if due is some(tick) {
    @armed.add(job)
    @due[job] = tick
  } else {
    @armed.remove(job)
  }
}

// A tie goes to the job that's first in the plan.
pub fn Timers.earliest(self, excluded: JobSet) -> TimedCall? {
  var earliest: TimedCall? = none
  for job in @armed.without(excluded).iter() {
    if earliest is some(call) and call.due <= @due[job] { continue }
    earliest = TimedCall { job, due: @due[job] }
  }

  earliest
}

pub fn Timers.wipe(edit self) { @armed = JobSet() }
