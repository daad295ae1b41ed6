// The phase table and the results as the proofs see them, decoded from the memory's words.

import ./checked_word { Value }
import ./jobs { JobId, Run, Tick, Trigger }
import ./phase_table { PhaseTable, Row }
import ./shedding { Level }

// A part of the table is none if it's damaged beyond repair.
pub spec data Snapshot {
  restart_count: Value?,
  cutoff: Level?,
  committed_at: Tick?,
  rows: [Row?],
  results: [Int],
}

pub spec fn Snapshot.row(self, job: Int) -> Row? {
  if 0 <= job < @rows.size { @rows[job] } else { none }
}

pub spec fn Snapshot.run(self, job: Int) -> Run? { @row(job)?.run }
pub spec fn Snapshot.call(self, job: Int) -> Tick? { @row(job)?.call_due }
pub spec fn Snapshot.gap_start(self, job: Int) -> Tick? { @row(job)?.gap_start }

// They have the same results, and each job has the same phase, trigger, due time and gap.
pub spec fn Snapshot.has_same_work(self, other: Snapshot) -> Bool {
  @rows == other.rows and @results == other.results
}

// The only change to the work since `was` is that calls which were due have started their idle
// jobs, each with its own due time, and are used up.
pub spec fn Snapshot.has_only_started_calls(self, was: Snapshot, now: Tick) -> Bool {
  @results == was.results and @rows.size == was.rows.size and every job in 0..@rows.size {
    @rows[job] == was.rows[job] or @has_started_call(job, was, now)
  }
}

// Requests may have started idle jobs too.
pub spec fn Snapshot.has_only_started_runs(self, was: Snapshot, now: Tick) -> Bool {
  @results == was.results and @rows.size == was.rows.size and every job in 0..@rows.size {
    @rows[job] == was.rows[job]
      or @has_started_call(job, was, now)
      or @has_started_request(job, was, now)
  }
}

spec fn Snapshot.has_started_call(self, job: Int, was: Snapshot, now: Tick) -> Bool {
  was.run(job) is none
    and was.call(job) is some(due)
    and due <= now
    and @row(job)
      == Row { run: Run { phase: 0, trigger: :timed_call(due) }, gap_start: was.gap_start(job) }
}

pub spec fn Snapshot.has_started_request(self, job: Int, was: Snapshot, now: Tick) -> Bool {
  was.run(job) is none
    and @run(job) is some(run)
    and run.phase == 0
    and run.trigger is :request(_)
    and @row(job) == Row { run, call_due: was.call(job), gap_start: now }
}

pub spec fn Snapshot.dated(self, now: Tick) -> Snapshot { Snapshot { ..self, committed_at: now } }

// If anything has changed since `was`, the last commit was at this time.
pub spec fn Snapshot.is_dated_since(self, was: Snapshot, now: Tick) -> Bool {
  self == was or @committed_at == now
}

pub spec fn Snapshot.with_row(self, job: Int, row: Row) -> Snapshot {
  require 0 <= job < @rows.size

  Snapshot { ..self, rows: @rows.with_item_at(job, row) }
}

// A timed call is used up by the run that it starts, and a requested run begins a gap.
pub spec fn Snapshot.with_start(self, job: Int, trigger: Trigger, now: Tick) -> Snapshot {
  require 0 <= job < @rows.size

  run = Run { phase: 0, trigger }
  @with_row(job, match trigger {
    :timed_call(_) => Row { run, gap_start: @gap_start(job) }
    :request(_) => Row { run, call_due: @call(job), gap_start: now }
  })
}

pub spec fn Snapshot.is_readable(self) -> Bool {
  @restart_count is not none
    and @cutoff is not none
    and every job in 0..@rows.size { @rows[job] is not none }
}

pub spec fn Snapshot.holds(self, table: PhaseTable) -> Bool { @holds_first(table, @rows.size) }

pub spec fn Snapshot.holds_first(self, table: PhaseTable, row_count: Int) -> Bool {
  @restart_count == table.restart_count
    and @cutoff == table.cutoff
    and row_count <= min(@rows.size, table.rows.size)
    and every job in 0..row_count { @rows[job] == table.rows[job] }
}

// A job that has started is no longer idle, so it can't start a second time.
pub proof fn starts_add_up(first: Snapshot, second: Snapshot, third: Snapshot, now: Tick) {
  require second.has_only_started_runs(first, now), third.has_only_started_runs(second, now)

  claim third.has_only_started_runs(first, now)
  claim every job: JobId {
    third.has_started_request(job, first, now)
      == (second.has_started_request(job, first, now)
        or third.has_started_request(job, second, now))
  }
}
