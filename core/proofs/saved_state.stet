// How the journal's data is read as a Snapshot.

part of saved_state

// It's none for a layout that's too large for any memory.
spec fn Layout.exact_shape(self) -> Shape? {
  capacity = try Size.of(@results_at + @log_at + record_size)
  Shape { capacity, data_size: try Size.of(@second_table_at + @results_at) }
}

spec fn Layout.snapshot(self, data: [u64]) -> Snapshot {
  require data.size == @second_table_at + @results_at

  cells = @cells(data)
  Snapshot {
    restart_count: cells[0],
    cutoff: if cells[1] is some(cutoff) { Level.of(cutoff) } else { none },
    committed_at: if cells[2] is some(time) { Tick.of(time) } else { none },
    rows: rows_in(cells, @job_count),
    results: @results(data),
  }
}

spec fn SavedState.pending_cells(self) -> [Value?] {
  require @is_valid()

  @layout.cells(@journal.pending())
}

spec fn Layout.cells(self, data: [u64]) -> [Value?] {
  require data.size == @second_table_at + @results_at

  range_list(0, @results_at).map(at => {
    checked_word.decode_copies(data[at], data[@second_table_at + at])
  })
}

spec fn Layout.results(self, data: [u64]) -> [Int] {
  require data.size == @second_table_at + @results_at

  range_list(@results_at, @log_at).map(at => Int.wrap(data[at]))
}

spec fn rows_in(cells: [Value?], job_count: Int) -> [Row?] {
  require job_count >= 0, cells.size == 3 + 4 * job_count

  range_list(0, job_count).map(job => row_of(cells, job))
}

// The trigger's cell is only read if the job has a run.
spec fn row_of(cells: [Value?], job: Int) -> Row? {
  require 0 <= job, 6 + 4 * job < cells.size

  call_due = decode_optional(try cells[5 + 4 * job])
  gap_start = decode_optional(try cells[6 + 4 * job])
  phase = decode_optional(try cells[3 + 4 * job]) else return Row { call_due, gap_start }
  trigger = try phase_table.decode_trigger(try cells[4 + 4 * job])
  Row { run: Run { phase, trigger }, call_due, gap_start }
}

proof fn one_row_changes(before: [Value?], after: [Value?], job_count: Int, job: Int) {
  require 0 <= job < job_count, before.size == after.size == 3 + 4 * job_count
  require every at in 0..before.size { 3 + 4 * job <= at <= 6 + 4 * job or before[at] == after[at] }

  claim rows_in(after, job_count)
    == rows_in(before, job_count).with_item_at(job, row_of(after, job))
}

proof fn log_is_apart(layout: Layout, data: [u64], at: Int, word: u64) {
  require data.size == layout.second_table_at + layout.results_at
  require layout.log_at <= at < layout.second_table_at

  claim layout.cells(data.with_item_at(at, word)) == layout.cells(data)
  claim layout.results(data.with_item_at(at, word)) == layout.results(data)
}
