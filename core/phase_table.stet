// The phase table: all that a restart needs to rebuild the jobs and the timed calls.
//
// It's a list of 48-bit cells. A table whose cells are all 0 has no restarts, runs or timed calls.
//
//     restart count | cutoff | time of the last commit | a row for each job
//     a row: phase | trigger | timed call | start of the last requested run

import ./checked_word { Value }
import ./jobs { JobId, JobSet, Run, Tick, Trigger, max_jobs }
import ./shedding { Level }

pub data Row {
  run: Run? = none,
  call_due: Tick? = none,
  // When its last requested run started. Every job has this, since a reset may give it a gap.
  gap_start: Tick? = none,
}

// The time isn't here, since each commit writes its own.
pub data PhaseTable {
  restart_count: Value = 0,
  // The optional jobs that are less important than this are shed.
  cutoff: Level = 0,
  rows: [Row; max_jobs] = [Row {}; max_jobs],
}

// Returns those of the jobs that are under way.
pub fn PhaseTable.with_runs(self, among: JobSet) -> JobSet {
  claim every job: JobId {
    result.has(job) == (among.has(job) and @rows[job].run is not none)
  }

  among.filter(job => @rows[job].run is not none)
}

pub fn PhaseTable.with_calls(self, among: JobSet) -> JobSet {
  claim every job: JobId {
    result.has(job) == (among.has(job) and @rows[job].call_due is not none)
  }

  among.filter(job => @rows[job].call_due is not none)
}

pub type Cell =
  | restart_count
  | cutoff
  | committed_at
  | phase(JobId)
  | trigger(JobId)
  | call(JobId)
  | gap_start(JobId)

pub fn cell_count(job_count: Size) -> Size { 3 + 4 * job_count }

pub fn Cell.position(self) -> Size {
  match self {
    :restart_count => 0
    :cutoff => 1
    :committed_at => 2
    :phase(job) => cell_count(job)
    :trigger(job) => cell_count(job) + 1
    :call(job) => cell_count(job) + 2
    :gap_start(job) => cell_count(job) + 3
  }
}

// A phase or a time, either of which may be absent.
pub fn encode_optional(number: Tick?) -> Value {
  claim decode_optional(result) == number

  if number is some(present) { 2 * present + 1 } else { 0 }
}

pub fn decode_optional(value: Value) -> Tick? {
  if value % 2 == 1 { value / 2 } else { none }
}

pub fn encode_trigger(trigger: Trigger) -> Value {
  claim decode_trigger(result) == trigger

  match trigger {
    :request(input) => 2 * Int(input)
    :timed_call(due) => 2 * due + 1
  }
}

// Returns none for a value that no trigger has.
pub fn decode_trigger(value: Value) -> Trigger? {
  if value % 2 == 1 { :timed_call(value / 2) } else { :request(try u32.of(value / 2)) }
}
