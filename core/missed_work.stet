// How long each piece of missed work has waited for a lull, and which runs are catching up.
//
// A call is *older* than other work if a restart came between their being missed. It takes a
// restart to miss more, so the work that's no younger than a call runs out. Younger work never sets
// a call back, and that's why no stream of requests or recalls can put one off for good.

import ./jobs { JobId, JobSet, max_jobs }

pub data Wait {
  // How many restarts there had been when the call was missed.
  since: Size,
  steps: Size = 0,
}

pub type MissedWork {
  // The jobs that are kept, and whose calls came due while they were shed or the power was off.
  pub readonly calls: JobSet = JobSet(),
  pub readonly waits: [Wait; max_jobs] = [Wait { since: 0 }; max_jobs],
  // The waits that a step has begun. Those outlast shedding.
  begun_waits: JobSet = JobSet(),
  // How many steps the next shed level has waited.
  pub return_wait: Size = 0,
  // The jobs whose runs were started by missed calls, or have been shed partway.
  pub readonly late_runs: JobSet = JobSet(),
}

pub fn MissedWork.new() -> MissedWork { MissedWork {} }

// A call keeps the wait that it has begun, however often its job is shed and comes back.
pub fn MissedWork.miss_calls(edit self, missed: JobSet, since: Size) {
  claim @calls == (old @calls).union(missed) and @keeps_waits(old self)

  for job in missed.without(@begun_waits).iter() {
    invariant every other: JobId {
      if @begun_waits.has(other) {
        not _rest.has(other) and @waits[other] == (old @waits)[other]
      }
    }

    @waits[job] = Wait { since }
  }

  @calls = @calls.union(missed)
}

// A phase has set or canceled these calls.
pub fn MissedWork.forget_calls(edit self, replaced: JobSet) {
  @calls = @calls.without(replaced)
  @begun_waits = @begun_waits.without(replaced)
}

pub fn MissedWork.oldest(self, among: JobSet) -> JobSet {
  var since = Int.max_value()
  for job in among.iter() { since = min(since, @waits[job].since) }
  among.filter(job => @waits[job].since == since)
}

pub fn MissedWork.start_call(edit self, job: JobId) {
  @calls.remove(job)
  @begun_waits.remove(job)
  @late_runs.add(job)
  @begin_waits_again(@waits[job].since)
}

pub fn MissedWork.end_run(edit self, job: JobId) { @late_runs.remove(job) }

// Work that was missed `since` that restart has used a lull, so all but older calls wait for
// another.
pub fn MissedWork.begin_waits_again(edit self, since: Size) {
  @return_wait = 0
  for job in @begun_waits.iter() {
    if @waits[job].since >= since { @waits[job].steps = 0 }
  }
}

pub fn MissedWork.count_step(edit self, paused: JobSet) {
  @begun_waits = @begun_waits.union(@calls)
  for job in @calls.without(paused).iter() { @waits[job].steps += 1 }
}

// A restart counts as a step of every call's wait. Otherwise a flood that keeps making runs late
// could pause one for good.
pub fn MissedWork.count_restart(edit self, restored_calls: JobSet, shed_runs: JobSet) {
  claim @calls == (old @calls).intersection(restored_calls) and @keeps_waits(old self)

  @calls = @calls.intersection(restored_calls)
  @late_runs = @late_runs.union(shed_runs)
  for job in @begun_waits.iter() { @waits[job].steps += 1 }
}

// No call has lost its place, or any of the steps that it has waited.
pub spec fn MissedWork.keeps_waits(self, was: MissedWork) -> Bool {
  every job: JobId {
    if was.begun_waits.has(job) {
      @begun_waits.has(job)
        and @waits[job].since == was.waits[job].since
        and @waits[job].steps >= was.waits[job].steps
    }
  }
}
