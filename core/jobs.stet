// The terms that every part of the executive shares.

// A set of jobs is one 32-bit word.
pub const max_jobs = 32

// A job's position in its plan.
pub type JobId = Int where 0 <= it < max_jobs

// A time, in whatever unit the caller's clock counts. With one bit more for a flag, it fills a cell
// of the phase table.
pub type Tick = Int where 0 <= it < 1 << 47

// What started a run of a job: a request with its input, or a timed call with its due time.
pub type Trigger = request(u32) | timed_call(Tick)

// A job that's under way, and the position of the phase that it will run next.
pub data Run { phase: Size, trigger: Trigger }

// With none, the run has ended.
pub spec fn Run.moved_to(self, phase: Size?) -> Run? { Run { ..self, phase: try phase } }

pub type JobSet { pub readonly bits: u32 }

JobSet is Equal

pub fn JobSet.new(bits: u32 = 0) -> JobSet { JobSet { bits } }

pub fn JobSet.first(count: Size) -> JobSet {
  require count <= max_jobs

  JobSet { bits: u32((1 << count) - 1) }
}

pub fn JobSet.has(self, job: JobId) -> Bool { (@bits & bit(job)) != 0 }
pub fn JobSet.size(self) -> Size { @bits.count_ones() }
pub fn JobSet.is_empty(self) -> Bool { @bits == 0 }

pub fn JobSet.add(edit self, job: JobId) {
  claim every other: JobId { @has(other) == (other == job or (old self).has(other)) }

  @bits |= bit(job)
}

pub fn JobSet.remove(edit self, job: JobId) { @bits &= ~bit(job) }
pub fn JobSet.without(self, other: JobSet) -> JobSet { JobSet { bits: @bits & ~other.bits } }

pub fn JobSet.filter(self, keep: fn(JobId) -> Bool) -> JobSet {
  var kept = JobSet()
  for job in @iter() {
    if keep(job) { kept.add(job) }
  }

  kept
}

// Goes through the jobs in the plan's order.
pub fn JobSet.iter(self) -> Members { Members { bits: @bits } }

pub type Members { bits: u32 }

pub Members is Iterator {
  fn next(edit self) -> JobId? {
    if @bits == 0 { return none }
    job: JobId = @bits.trailing_zeros()
    @bits &= @bits - 1
    job
  }
}

fn bit(job: JobId) -> u32 { u32(1) << job }
