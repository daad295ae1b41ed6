// The terms that every part of the executive shares.

// A set of jobs is one 32-bit word.
pub const max_jobs = 32

// A job's position in its plan.
pub type JobId = Int where 0 <= it < max_jobs

// A time, in whatever unit the caller's clock counts. With one bit more for a flag, it fills a cell
// of the phase table.
pub type Tick = Int where 0 <= it < 1 << 47

// What started a run of a job: a request with its input, or a timed call with its due time.
pub type Trigger = request(u32) | timed_call(Tick)

// A job that's under way, and the position of the phase that it will run next.
pub data Run { phase: Size, trigger: Trigger }

// With none, the run has ended.
pub spec fn Run.moved_to(self, phase: Size?) -> Run? { Run { ..self, phase: try phase } }

pub type JobSet { pub readonly bits: u32 }

JobSet is Equal

pub fn JobSet.new(bits: u32 = 0) -> JobSet {
  claim result.bits == bits
  claim if bits == 0 {
    every job: JobId { not result.has(job) }
  }

  JobSet { bits }
}

pub fn JobSet.first(count: Size) -> JobSet {
  require count <= max_jobs

  claim every job: JobId { result.has(job) == (job < count) }

  JobSet { bits: u32((1 << count) - 1) }
}

pub fn JobSet.has(self, job: JobId) -> Bool { (@bits & bit(job)) != 0 }

pub fn JobSet.size(self) -> Size {
  claim result == @count_below(max_jobs)

  @bits.count_ones()
}

pub fn JobSet.is_empty(self) -> Bool {
  claim result == every job: JobId { not @has(job) }

  @bits == 0
}

pub fn JobSet.add(edit self, job: JobId) {
  claim every other: JobId { @has(other) == (other == job or (old self).has(other)) }

  @bits |= bit(job)
}

pub fn JobSet.remove(edit self, job: JobId) {
  claim every other: JobId { @has(other) == (other != job and (old self).has(other)) }

  @bits &= ~bit(job)
}

pub fn JobSet.without(self, other: JobSet) -> JobSet {
  claim every job: JobId { result.has(job) == (@has(job) and not other.has(job)) }

  JobSet { bits: @bits & ~other.bits }
}

pub fn JobSet.union(self, other: JobSet) -> JobSet {
  claim every job: JobId { result.has(job) == (@has(job) or other.has(job)) }

  JobSet { bits: @bits | other.bits }
}

pub fn JobSet.intersection(self, other: JobSet) -> JobSet {
  claim every job: JobId { result.has(job) == (@has(job) and other.has(job)) }

  JobSet { bits: @bits & other.bits }
}

pub fn JobSet.filter(self, keep: fn(JobId) -> Bool) -> JobSet {
  claim every job: JobId { result.has(job) == (@has(job) and keep(job)) }

  var kept = JobSet()
  for job in @iter() {
    invariant every other: JobId {
      if _rest.has(other) { @has(other) }
    }

    invariant every other: JobId {
      kept.has(other) == (@has(other) and not _rest.has(other) and keep(other))
    }

    if keep(job) { kept.add(job) }
  }

  kept
}

// Goes through the jobs in the plan's order.
pub fn JobSet.iter(self) -> Members {
  claim every job: JobId { result.has(job) == @has(job) }

  Members { bits: @bits }
}

pub type Members { bits: u32 }

pub Members is Iterator {
  fn next(edit self) -> JobId? {
    spec was = old self

    claim if result is some(first) { was.has(first) and @bits < was.bits }
    claim every job: JobId {
      if was.has(job) { result is some(first) and first <= job }
    }

    claim every job: JobId { @has(job) == (was.has(job) and result != job) }

    if @bits == 0 { return none }
    job: JobId = @bits.trailing_zeros()
    @bits &= @bits - 1
    job
  }
}

fn bit(job: JobId) -> u32 { u32(1) << job }

// Whether a job is still to come.
pub spec fn Members.has(self, job: JobId) -> Bool { (@bits & bit(job)) != 0 }

pub spec fn JobSet.is_within(self, other: JobSet) -> Bool {
  every job: JobId {
    if @has(job) { other.has(job) }
  }
}

pub spec fn JobSet.count_below(self, limit: Int) -> Int {
  require 0 <= limit <= max_jobs

  claim 0 <= result <= limit

  if limit == 0 { 0 } else { @count_below(limit - 1) + Int(@has(limit - 1)) }
}

// A subset is no larger, and it's smaller if it lacks a job.
pub proof fn subset_is_smaller(set: JobSet, whole: JobSet, limit: Int) {
  require set.is_within(whole), 0 <= limit <= max_jobs

  claim set.count_below(limit) <= whole.count_below(limit)
  claim if any job in 0..limit { whole.has(job) and not set.has(job) } {
    set.count_below(limit) < whole.count_below(limit)
  }

  if limit > 0 { subset_is_smaller(set, whole, limit - 1) }
}
