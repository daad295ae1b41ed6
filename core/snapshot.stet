// The phase table and the results as the proofs see them, decoded from the memory's words.

import ./checked_word { Value }
import ./phase_table { PhaseTable, Row }
import ./shedding { Level }

// A part of the table is none if it's damaged beyond repair.
pub spec data Snapshot { restart_count: Value?, cutoff: Level?, rows: [Row?], results: [Int] }

pub spec fn Snapshot.row(self, job: Int) -> Row? {
  if 0 <= job < @rows.size { @rows[job] } else { none }
}

pub spec fn Snapshot.with_row(self, job: Int, row: Row) -> Snapshot {
  require 0 <= job < @rows.size

  Snapshot { ..self, rows: @rows.with_item_at(job, row) }
}

pub spec fn Snapshot.is_readable(self) -> Bool {
  @restart_count is not none
    and @cutoff is not none
    and every job in 0..@rows.size { @rows[job] is not none }
}

pub spec fn Snapshot.holds(self, table: PhaseTable) -> Bool { @holds_first(table, @rows.size) }

pub spec fn Snapshot.holds_first(self, table: PhaseTable, row_count: Int) -> Bool {
  @restart_count == table.restart_count
    and @cutoff == table.cutoff
    and row_count <= min(@rows.size, table.rows.size)
    and every job in 0..row_count { @rows[job] == table.rows[job] }
}
