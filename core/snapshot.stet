// The phase table and the results as the proofs see them, decoded from the memory's words.

import ./checked_word { Value }
import ./jobs { Run, Tick }
import ./phase_table { PhaseTable, Row }
import ./shedding { Level }

// A part of the table is none if it's damaged beyond repair.
pub spec data Snapshot {
  restart_count: Value?,
  cutoff: Level?,
  committed_at: Tick?,
  rows: [Row?],
  results: [Int],
}

pub spec fn Snapshot.row(self, job: Int) -> Row? {
  if 0 <= job < @rows.size { @rows[job] } else { none }
}

pub spec fn Snapshot.run(self, job: Int) -> Run? { @row(job)?.run }
pub spec fn Snapshot.call(self, job: Int) -> Tick? { @row(job)?.call_due }

// They have the same results, and each job has the same phase, trigger and due time.
pub spec fn Snapshot.has_same_work(self, other: Snapshot) -> Bool {
  @rows == other.rows and @results == other.results
}

// The only change to the work since `was` is that calls which were due have started their idle
// jobs, each with its own due time, and are used up.
pub spec fn Snapshot.has_only_started_calls(self, was: Snapshot, now: Tick) -> Bool {
  @results == was.results and @rows.size == was.rows.size and every job in 0..@rows.size {
    @rows[job] == was.rows[job]
      or (was.run(job) is none
        and was.call(job) is some(due)
        and due <= now
        and @rows[job] == Row { run: Run { phase: 0, trigger: :timed_call(due) } })
  }
}

pub spec fn Snapshot.dated(self, now: Tick) -> Snapshot { Snapshot { ..self, committed_at: now } }

// If anything has changed since `was`, the last commit was at this time.
pub spec fn Snapshot.is_dated_since(self, was: Snapshot, now: Tick) -> Bool {
  self == was or @committed_at == now
}

pub spec fn Snapshot.with_row(self, job: Int, row: Row) -> Snapshot {
  require 0 <= job < @rows.size

  Snapshot { ..self, rows: @rows.with_item_at(job, row) }
}

pub spec fn Snapshot.with_run(self, job: Int, run: Run) -> Snapshot {
  require 0 <= job < @rows.size

  @with_row(job, Row { run, call_due: @call(job) })
}

pub spec fn Snapshot.is_readable(self) -> Bool {
  @restart_count is not none
    and @cutoff is not none
    and every job in 0..@rows.size { @rows[job] is not none }
}

pub spec fn Snapshot.holds(self, table: PhaseTable) -> Bool { @holds_first(table, @rows.size) }

pub spec fn Snapshot.holds_first(self, table: PhaseTable, row_count: Int) -> Bool {
  @restart_count == table.restart_count
    and @cutoff == table.cutoff
    and row_count <= min(@rows.size, table.rows.size)
    and every job in 0..row_count { @rows[job] == table.rows[job] }
}
