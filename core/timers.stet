// The timed calls that are waiting to start their jobs.

import ./jobs { JobId, JobSet, Tick, max_jobs }

pub data TimedCall { job: JobId, due: Tick }

pub type Timers { pub readonly armed: JobSet = JobSet(), due: [Tick; max_jobs] = [0; max_jobs] }

pub fn Timers.new() -> Timers { Timers {} }

pub fn Timers.get(self, job: JobId) -> Tick? {
  if @armed.has(job) { @due[job] } else { none }
}

pub fn Timers.is_due(self, job: JobId, now: Tick) -> Bool { @get(job) is some(due) and due <= now }

// With none, the job's call is canceled.
pub fn Timers.set(edit self, job: JobId, due: Tick?) {
  claim every other: JobId {
    @get(other) == if other == job { due } else { (old self).get(other) }
  }

  if due is some(tick) {
    @armed.add(job)
    @due[job] = tick
  } else {
    @armed.remove(job)
  }
}

pub fn Timers.due_by(self, now: Tick) -> JobSet {
  claim every job: JobId { result.has(job) == @is_due(job, now) }

  @armed.filter(job => @due[job] <= now)
}

// Each of the jobs has to have a call. A tie goes to the one that's first in the plan.
pub fn Timers.earliest(self, among: JobSet) -> TimedCall? {
  claim if result is some(call) { among.has(call.job) and call.due == @due[call.job] }
  claim every job: JobId {
    if among.has(job) { result is some(call) and call.due <= @due[job] }
  }

  var earliest: TimedCall? = none
  for job in among.iter() {
    invariant every other: JobId {
      if _rest.has(other) { among.has(other) }
    }

    invariant every other: JobId {
      if among.has(other) and not _rest.has(other) {
        earliest is some(call) and call.due <= @due[other]
      }
    }

    if earliest is some(call) and call.due <= @due[job] { continue }
    earliest = TimedCall { job, due: @due[job] }
  }

  earliest
}

pub fn Timers.wipe(edit self) { @armed = JobSet() }
