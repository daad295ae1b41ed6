// Everything that outlives a restart, laid out in the journal's data. The table's copies are at
// opposite ends, so that one patch of damage is unlikely to reach both.
//
//     phase table | results | restart log | phase table again

import ./checked_word { Value }
import ./jobs { JobId, JobSet, Run, Tick, Trigger }
import ./journal { Journal }
import ./journal_layout { Shape }
import ./memory { Memory, MemoryError }
import ./phase_table { Cell, PhaseTable, Row, decode_optional, encode_optional }
import ./restart_log { Record, Restart, record_size }
import ./shedding { Level }

pub type Layout {
  job_count: Size,
  log_size: Size,
  results_at: Size,
  log_at: Size,
  second_table_at: Size,
}

pub fn Layout.new(job_count: Size, result_count: Size, log_size: Size) -> Layout {
  results_at = phase_table.cell_count(job_count)
  log_at = results_at + result_count
  second_table_at = log_at + log_size * record_size
  Layout { job_count, log_size, results_at, log_at, second_table_at }
}

pub fn Layout.memory_size(self) -> Size { @shape().memory_size() }

fn Layout.cell_count(self) -> Size { phase_table.cell_count(@job_count) }
fn Layout.result_count(self) -> Size { @log_at - @results_at }

// The log is a ring, in which each record replaces the oldest.
fn Layout.record_at(self, number: Size) -> Size { @log_at + (number % @log_size) * record_size }

// One commit can change every result, the whole table and a record, so none can run out of room.
fn Layout.shape(self) -> Shape {
  capacity = 2 * @cell_count() + @result_count() + record_size
  Shape { capacity, data_size: @second_table_at + @cell_count() }
}

// What's staged takes effect together at the next `commit`. Until then, reads don't see it.
pub type SavedState<M: Memory + Owned> { layout: Layout, journal: Journal<M> }

// Starts with the given table, an empty log, and every result at 0.
pub fn SavedState.format(
  take memory: M,
  layout: Layout,
  signature: Value,
  table: PhaseTable,
) -> SavedState<M> {
  var saved = SavedState { layout, journal: Journal<M>.erase(memory, layout.shape(), signature) }
  saved.stage_table(table)
  saved.commit()
  saved.journal.sign()
  saved
}

pub fn SavedState.recover(take memory: M, layout: Layout, signature: Value) -> SavedState<M> {
  SavedState { layout, journal: Journal<M>.recover(memory, layout.shape(), signature) }
}

pub fn SavedState.memory(self) -> read M { @journal.inner() }
pub fn SavedState.into_memory(take self) -> M { @journal.into_memory() }

pub fn SavedState.commit(edit self) { @journal.commit() }

pub fn SavedState.result(self, index: Size) -> Int {
  require index < @layout.result_count()

  Int.wrap(@journal.load(@layout.results_at + index))
}

pub fn SavedState.stage_result(edit self, index: Size, value: Int) {
  require index < @layout.result_count()

  @journal.stage(@layout.results_at + index, u64.wrap(value))
}

// With none, the job's run has ended.
pub fn SavedState.stage_phase(edit self, job: JobId, phase: Size?) {
  @stage_cell(:phase(job), encode_optional(phase))
}

pub fn SavedState.stage_trigger(edit self, job: JobId, trigger: Trigger) {
  @stage_cell(:trigger(job), phase_table.encode_trigger(trigger))
}

pub fn SavedState.stage_call(edit self, job: JobId, due: Tick?) {
  @stage_cell(:call(job), encode_optional(due))
}

// Rewrites every cell, which also mends any damaged copies.
pub fn SavedState.stage_table(edit self, table: PhaseTable) {
  @stage_cell(:restart_count, table.restart_count)
  @stage_cell(:cutoff, table.cutoff)
  for job, row in table.rows[..@layout.job_count] {
    @stage_phase(job, row.run?.phase)
    @stage_trigger(job, row.run?.trigger else :request(0))
    @stage_call(job, row.call_due)
  }
}

fn SavedState.stage_cell(edit self, cell: Cell, value: Value) {
  word = checked_word.encode(value)
  @journal.stage(cell.position(), word)
  @journal.stage(@layout.second_table_at + cell.position(), word)
}

pub fn SavedState.stage_restart(edit self, restart: Restart) {
  record_at = @layout.record_at(restart.number)
  for offset, value in restart_log.encode(restart) {
    @journal.stage(record_at + offset, checked_word.encode(value))
  }
}

// Returns none if the record was never written, has been replaced or is damaged.
pub fn SavedState.logged_restart(self, number: Size) -> Restart? {
  record_at = @layout.record_at(number)
  var record: Record = [0; record_size]
  for offset in 0..record_size {
    record[offset] = try checked_word.decode(@journal.load(record_at + offset))
  }

  restart = try restart_log.decode(record)
  if not restart.names_only(JobSet.first(@layout.job_count)) { return none }
  if restart.number == number { restart } else { none }
}

pub fn SavedState.cells_to_mend(self) -> Size {
  var count = 0
  for position in 0..@layout.cell_count() {
    (first, second) = @copies(position)
    count += Int(first != second)
  }

  count
}

// Fails if a cell that it needs has no copy that can be believed.
pub fn SavedState.table(self) -> PhaseTable {
  cutoff = Level.of(@cell(:cutoff)) else fail MemoryError.damaged
  var table = PhaseTable { restart_count: @cell(:restart_count), cutoff }
  for job in 0..@layout.job_count {
    table.rows[job] = Row { run: @run(job), call_due: decode_optional(@cell(:call(job))) }
  }

  table
}

fn SavedState.run(self, job: JobId) -> Run? {
  phase = try decode_optional(@cell(:phase(job)))
  trigger = phase_table.decode_trigger(@cell(:trigger(job))) else fail MemoryError.damaged
  Run { phase, trigger }
}

fn SavedState.cell(self, cell: Cell) -> Value {
  (first, second) = @copies(cell.position())
  checked_word.decode_copies(first, second) else fail MemoryError.damaged
}

fn SavedState.copies(self, position: Size) -> (u64, u64) {
  (@journal.load(position), @journal.load(@layout.second_table_at + position))
}
