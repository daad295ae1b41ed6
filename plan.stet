// What a program declares about its jobs.

import ./core/checked_word { Value }
import ./core/jobs { JobId, JobSet, Tick, max_jobs }
import ./core/phase_table { PhaseTable, Row }
import ./core/saved_state { Layout }
import ./core/shedding { Level, essential_level }
import ./stage { Stage }

// Restarts shed optional jobs from the lowest number up, and never shed an essential one.
pub type Importance = essential | optional(u8)

internal fn Importance.level(self) -> Level {
  match self {
    :essential => essential_level
    :optional(level) => level
  }
}

// A full queue either refuses a request, or drops its oldest one to make room.
pub type WhenFull = refuse | keep_latest

// Contains a flood of one job's requests, so that it costs the other jobs little.
pub data Limit {
  // How many of its requests may wait at once. Each of them holds a slot.
  queue_size: Size,
  when_full: WhenFull,
  // The least time from the start of one requested run to the start of the next. Timed calls
  // neither wait for it nor begin it.
  gap: Tick = 0,
}

pub data Job {
  name: Text,
  // The job with the highest priority runs first. This has no bearing on what's shed.
  priority: u8,
  importance: Importance,
  // A stored function can use no port, so a phase has no effects apart from those that it stages.
  // That's why it's always safe to begin one again.
  phases: List<fn(edit Stage)>,
  // A timed call that's there from the start, so that no reset can come before it's set.
  first_call: Tick? = none,
  limit: Limit? = none,
}

fn Job.has_no_queue_for_latest(self) -> Bool {
  @limit is some(limit) and limit.when_full is :keep_latest and limit.queue_size == 0
}

pub data Plan {
  // A job's id is its position here.
  jobs: List<Job>,
  // How many jobs and queued requests there can be at once.
  slots: Size,
  // How many Ints the jobs share for their results. They all start at 0.
  results: Size,
  // How long the executive has to go without a restart before each shed level comes back.
  calm_period: Tick,
  // How many steps in a row an essential job may be passed over before it outranks every priority.
  patience: Size = 8,
  // How many of the latest restarts the log keeps.
  log_size: Size = 16,
}

pub type PlanError =
  | too_many_jobs
  | no_phases(JobId)
  | no_queue_for_latest(JobId)
  | no_log
  | too_few_slots(Size)  // It holds the number that are needed.

PlanError is Shown {
  fn text(self) -> LogLine {
    match self {
      :too_many_jobs => "a plan can have at most {max_jobs} jobs"
      :no_phases(job) => "job {job} has no phases"
      :no_queue_for_latest(job) => "job {job} keeps the latest request, but its queue size is 0"
      :no_log => "the log needs room for at least one restart"
      :too_few_slots(needed) => "the plan needs {needed} slots: one per essential job, and a spare"
    }
  }
}

// How many words of Memory an executive needs for this plan.
pub fn Plan.memory_size(self) -> Size { @layout().memory_size() }

// How many slots rule out any overflow. It's none if any job has no limit.
pub fn Plan.slots_for_no_overflow(self) -> Int? {
  claim (result is not none) == every job in @jobs { job.limit is not none }
  claim if result is some(count) {
    count == max(@jobs.sum(job => job.most_slots()), @essential_count() + 1)
  }

  claim if result is some(count) and count <= @slots { @rules_out_overflow() }

  var total = 0
  for job in @jobs { total += (try job.limit).queue_size + 1 }
  max(total, @fewest_slots())
}

// With a spare, shedding can always make room for the request that found the slots full.
fn Plan.fewest_slots(self) -> Size { @jobs.count(job => job.importance is :essential) + 1 }

internal fn Plan.layout(self) -> Layout { Layout(@jobs.size, @results, @log_size) }

internal fn Plan.phase_count(self) -> Int { @jobs.sum(job => job.phases.size) }

internal fn Plan.validate(self) {
  claim succeeds == @is_valid()

  if @jobs.size > max_jobs { fail PlanError.too_many_jobs }
  if @log_size == 0 { fail PlanError.no_log }
  if @jobs.find_where(job => job.phases.is_empty()) is some(job) { fail PlanError.no_phases(job) }
  if @jobs.find_where(job => job.has_no_queue_for_latest()) is some(job) {
    fail PlanError.no_queue_for_latest(job)
  }

  needed = @fewest_slots()
  if @slots < needed { fail PlanError.too_few_slots(needed) }
}

internal spec fn Plan.is_valid(self) -> Bool {
  @jobs.size <= max_jobs
    and @log_size > 0
    and (every job in @jobs { job.phases.size > 0 and not job.has_no_queue_for_latest() })
    and @essential_count() < @slots
}

// It has the slots that it asks for.
internal spec fn Plan.rules_out_overflow(self) -> Bool {
  (every job in @jobs { job.limit is not none }) and @jobs.sum(job => job.most_slots()) <= @slots
}

// A limited job can hold one for its run, and one for each request that waits.
internal spec fn Job.most_slots(self) -> Int { (@limit?.queue_size else 0) + 1 }

internal spec fn Plan.essential_count(self) -> Int {
  @jobs.count(job => job.importance is :essential)
}

internal fn Plan.first_table(self) -> PhaseTable {
  claim result.restart_count == 0 and result.cutoff == 0
  claim every id, job in @jobs {
    id < max_jobs and result.rows[id] == Row { call_due: job.first_call }
  }

  var table = PhaseTable {}
  for id, job in @jobs { table.rows[id].call_due = job.first_call }
  table
}

// Whether a table's runs are at phases that exist, and those that are resumed fit in the slots.
// Only damage that got past the checksums could make this false.
internal fn Plan.can_hold(self, table: PhaseTable, resumed: JobSet) -> Bool {
  claim if @jobs.size <= max_jobs {
    result
      == (resumed.size() <= @slots and every id, job in @jobs {
        if table.rows[id].run is some(run) { run.phase < job.phases.size }
      })
  }

  for id, job in @jobs {
    if table.rows[id].run is some(run) and run.phase >= job.phases.size { return false }
  }

  resumed.size() <= @slots
}

// This goes up whenever the memory's layout changes.
const layout_version = 3

// A hash (FNV-1a) of all that gives the saved state its meaning, so that no other plan resumes it.
internal fn Plan.signature(self) -> Value {
  shape = @jobs.map(job => (job.name, job.importance, job.phases.size))
  var hash: u64 = 0xcbf2_9ce4_8422_2325
  for byte in "{layout_version} {@slots} {@results} {@log_size} {shape}".bytes {
    hash = (hash ^ u64(byte)) *% 0x100_0000_01b3
  }

  Int((hash ^ (hash >> 48)) & 0xffff_ffff_ffff)
}
