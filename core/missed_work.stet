// How long each piece of missed work has waited for a lull, and which runs are catching up.
//
// A call is *older* than other work if a restart came between their being missed. It takes a
// restart to miss more, so the work that's no younger than a call runs out. Younger work never sets
// a call back, and that's why no stream of requests or recalls can put one off for good.

import ./jobs { JobId, JobSet, max_jobs }

pub data Wait {
  // How many restarts there had been when the call was missed.
  since: Size,
  steps: Size = 0,
}

pub type MissedWork {
  // The jobs whose missed calls have waited through a step, though they may have been shed since.
  pub readonly calls: JobSet = JobSet(),
  pub readonly waits: [Wait; max_jobs] = [Wait { since: 0 }; max_jobs],
  // How many steps the next shed level has waited.
  pub return_wait: Size = 0,
  // The jobs whose runs were started by missed calls, or have been shed partway.
  pub readonly late_runs: JobSet = JobSet(),
}

pub fn MissedWork.new() -> MissedWork { MissedWork {} }

// A call keeps the wait that it has, however often its job is shed and comes back.
pub fn MissedWork.add_calls(edit self, missed: JobSet, since: Size) {
  claim @keeps_waits(old self)

  for job in missed.without(@calls).iter() {
    invariant every other: JobId {
      if @calls.has(other) {
        not _rest.has(other) and @waits[other] == (old @waits)[other]
      }
    }

    @waits[job] = Wait { since }
  }
}

pub fn MissedWork.forget_calls(edit self, replaced: JobSet) { @calls = @calls.without(replaced) }

pub fn MissedWork.oldest(self, among: JobSet) -> JobSet {
  var since = Int.max_value()
  for job in among.iter() { since = min(since, @waits[job].since) }
  among.filter(job => @waits[job].since == since)
}

pub fn MissedWork.start_call(edit self, job: JobId) {
  @calls.remove(job)
  @late_runs.add(job)
  @begin_waits_again(@waits[job].since)
}

pub fn MissedWork.end_run(edit self, job: JobId) { @late_runs.remove(job) }

// Work that was missed `since` that restart has used a lull, so all but older calls wait for
// another.
pub fn MissedWork.begin_waits_again(edit self, since: Size) {
  @return_wait = 0
  for job in @calls.iter() {
    if @waits[job].since >= since { @waits[job].steps = 0 }
  }
}

pub fn MissedWork.count_step(edit self, missed: JobSet, paused: JobSet) {
  @calls = @calls.union(missed)
  for job in missed.without(paused).iter() { @waits[job].steps += 1 }
}

// A restart counts as a step of every call's wait. Otherwise a flood that keeps making runs late
// could pause one for good.
pub fn MissedWork.count_restart(edit self, shed_runs: JobSet) {
  claim @keeps_waits(old self)

  @late_runs = @late_runs.union(shed_runs)
  for job in @calls.iter() { @waits[job].steps += 1 }
}

// No call has lost its place, or any of the steps that it has waited.
pub spec fn MissedWork.keeps_waits(self, was: MissedWork) -> Bool {
  every job: JobId {
    if was.calls.has(job) {
      @calls.has(job)
        and @waits[job].since == was.waits[job].since
        and @waits[job].steps >= was.waits[job].steps
    }
  }
}
