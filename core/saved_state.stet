// Everything that outlives a restart, laid out in the journal's data. The table's copies are at
// opposite ends, so that one patch of damage is unlikely to reach both.
//
//     phase table | results | restart log | phase table again

part proofs/saved_state

import ./checked_word { Value }
import ./jobs { JobId, JobSet, Run, Tick, Trigger }
import ./journal { Journal }
import ./journal_layout { Shape }
import ./memory { Memory, MemoryError }
import ./phase_table { Cell, PhaseTable, Row, decode_optional, encode_optional, encode_trigger }
import ./restart_log { Record, Restart, record_size }
import ./shedding { Level }
import ./snapshot { Snapshot }

pub type Layout {
  pub readonly job_count: Size,
  log_size: Size,
  results_at: Size,
  log_at: Size,
  second_table_at: Size,
}
  // Its parts don't overlap.
  claim @results_at == 3 + 4 * @job_count and @results_at <= @log_at
  claim @second_table_at == @log_at + @log_size * record_size

pub fn Layout.new(job_count: Size, result_count: Size, log_size: Size) -> Layout {
  results_at = phase_table.cell_count(job_count)
  log_at = results_at + result_count
  second_table_at = log_at + log_size * record_size
  Layout { job_count, log_size, results_at, log_at, second_table_at }
}

pub fn Layout.memory_size(self) -> Size {
  claim every words: List<u64> { @fits(words) == (words.size >= result) }

  @shape().memory_size()
}

fn Layout.cell_count(self) -> Size { phase_table.cell_count(@job_count) }
pub fn Layout.result_count(self) -> Size { @log_at - @results_at }

// The log is a ring, in which each record replaces the oldest.
fn Layout.record_at(self, number: Size) -> Size { @log_at + (number % @log_size) * record_size }

// One commit can change every result, the whole table and a record, so none can run out of room.
fn Layout.shape(self) -> Shape {
  capacity = 2 * @cell_count() + @result_count() + record_size
  Shape { capacity, data_size: @second_table_at + @cell_count() }
}

// What's staged takes effect together at the next `commit`. Until then, reads don't see it.
pub type SavedState<M: Memory + Owned> { pub readonly layout: Layout, journal: Journal<M> }
  claim every pub method except [commit] {
    if (old self).is_valid() { @has_only_staged(old self) }
  }

// Starts at time 0, with the given table, an empty log, and every result at 0.
pub fn SavedState.format(
  take memory: M,
  layout: Layout,
  signature: Value,
  table: PhaseTable,
) -> SavedState<M> {
  spec fits = layout.fits((old memory).contents())

  claim if fits {
    succeeds
      and result.is_settled()
      and result.is_formatted_as(layout, signature)
      and result.committed().holds(table)
      and result.committed().committed_at == 0
  }

  claim if fits and succeeds {
    every value in result.committed().results { value == 0 }
  }

  var saved = SavedState { layout, journal: Journal<M>.erase(memory, layout.shape(), signature) }
  prove if fits {
    saved.is_valid() and every value in saved.pending().results { value == 0 }
  }

  saved.stage_table(table)
  saved.commit(now: 0)
  saved.sign()
  saved
}

fn SavedState.sign(edit self) {
  spec was = old self

  claim if was.is_valid() and was.journal.staged == 0 {
    @is_settled()
      and @is_formatted_as(was.layout, was.signature())
      and @committed() == was.committed()
  }

  @journal.sign()
}

pub fn SavedState.recover(take memory: M, layout: Layout, signature: Value) -> SavedState<M> {
  spec fits = layout.fits((old memory).contents())
  spec outcome = layout.outcome((old memory).contents(), signature)

  claim if fits { succeeds == (outcome is not none) }
  claim if fits and succeeds {
    result.is_settled()
      and result.is_formatted_as(layout, signature)
      and result.turning_points() == 0
      and outcome == result.committed()
  }

  SavedState { layout, journal: Journal<M>.recover(memory, layout.shape(), signature) }
}

pub fn SavedState.memory(self) -> read M { @journal.inner() }
pub fn SavedState.into_memory(take self) -> M { @journal.into_memory() }

// The time is part of the commit, so no reset can leave one without the other.
pub fn SavedState.commit(edit self, now: Tick) {
  spec was = old self

  claim @layout == was.layout and @journal.staged == 0
  claim if was.is_valid() { @is_valid() and @committed() == was.pending().dated(now) }
  claim if was.is_valid() { @signature() == was.signature() }
  claim if was.is_valid() { @is_settled() == was.is_resumable() }
  claim if was.is_valid() { @turning_points() <= was.turning_points() + 1 }

  @stage_cell(:committed_at, now)
  @journal.commit()
}

pub fn SavedState.committed_at(self) -> Tick {
  claim if @is_valid() {
    if succeeds { @committed().committed_at == result } else { @committed().committed_at is none }
  }

  Tick.of(@cell(:committed_at)) else fail MemoryError.damaged
}

pub fn SavedState.result(self, index: Size) -> Int {
  require index < @layout.result_count()

  claim if @is_valid() { result == @committed().results[index] }

  Int.wrap(@journal.load(@layout.results_at + index))
}

pub fn SavedState.stage_result(edit self, index: Size, value: Int) {
  require index < @layout.result_count()

  spec was = old self

  claim if was.is_valid() {
    @pending()
      == Snapshot { ..was.pending(), results: was.pending().results.with_item_at(index, value) }
  }

  @journal.stage(@layout.results_at + index, u64.wrap(value))
}

// Moves a job's run on to another phase. With none, the run has ended.
pub fn SavedState.stage_phase(edit self, job: JobId, phase: Size?) {
  spec was = old self

  claim if was.is_valid() and was.pending().row(job) is some(row) and row.run is some(run) {
    @pending() == was.pending().with_row(job, Row { ..row, run: run.moved_to(phase) })
  }

  @stage_cell(:phase(job), encode_optional(phase))
}

pub fn SavedState.stage_run(edit self, job: JobId, run: Run) {
  spec was = old self

  claim if was.is_valid() and was.pending().row(job) is some(row) {
    @pending() == was.pending().with_row(job, Row { ..row, run })
  }

  @stage_cell(:phase(job), encode_optional(run.phase))
  @stage_cell(:trigger(job), encode_trigger(run.trigger))
  proof if was.is_valid() and job < @layout.job_count {
    one_row_changes(was.pending_cells(), @pending_cells(), @layout.job_count, job)
  }
}

pub fn SavedState.stage_call(edit self, job: JobId, due: Tick?) {
  spec was = old self

  claim if was.is_valid() and was.pending().row(job) is some(row) {
    @pending() == was.pending().with_row(job, Row { ..row, call_due: due })
  }

  @stage_cell(:call(job), encode_optional(due))
}

pub fn SavedState.stage_gap_start(edit self, job: JobId, start: Tick) {
  spec was = old self

  claim if was.is_valid() and was.pending().row(job) is some(row) {
    @pending() == was.pending().with_row(job, Row { ..row, gap_start: start })
  }

  @stage_cell(:gap_start(job), encode_optional(start))
  proof if was.is_valid() and job < @layout.job_count {
    one_row_changes(was.pending_cells(), @pending_cells(), @layout.job_count, job)
  }
}

// With its commit, this rewrites every cell, which also mends any damaged copies.
pub fn SavedState.stage_table(edit self, table: PhaseTable) {
  spec was = old self

  claim if was.is_valid() {
    @pending().holds(table) and @pending().results == was.pending().results
  }

  @stage_cell(:restart_count, table.restart_count)
  @stage_cell(:cutoff, table.cutoff)
  for job, row in table.rows[..@layout.job_count] {
    invariant if was.is_valid() {
      @has_only_staged(was)
        and @pending().results == was.pending().results
        and @pending().holds_first(table, job)
    }

    @stage_row(job, row)
  }
}

fn SavedState.stage_row(edit self, job: JobId, row: Row) {
  spec was = old self

  claim if was.is_valid() { @has_only_staged(was) }
  claim if was.is_valid() and job < @layout.job_count {
    @pending() == was.pending().with_row(job, row)
  }

  @stage_cell(:phase(job), encode_optional(row.run?.phase))
  @stage_cell(:trigger(job), encode_trigger(row.run?.trigger else :request(0)))
  @stage_cell(:call(job), encode_optional(row.call_due))
  @stage_cell(:gap_start(job), encode_optional(row.gap_start))
  proof if was.is_valid() and job < @layout.job_count {
    one_row_changes(was.pending_cells(), @pending_cells(), @layout.job_count, job)
  }
}

fn SavedState.stage_cell(edit self, cell: Cell, value: Value) {
  spec was = old self

  claim if was.is_valid() { @has_only_staged(was) }
  claim if was.is_valid() and cell.position() < @layout.results_at {
    @pending_cells() == was.pending_cells().with_item_at(cell.position(), value)
      and @pending().results == was.pending().results
  }

  word = checked_word.encode(value)
  @journal.stage(cell.position(), word)
  @journal.stage(@layout.second_table_at + cell.position(), word)
}

pub fn SavedState.stage_restart(edit self, restart: Restart) {
  spec was = old self

  claim if was.is_valid() { @pending() == was.pending() }

  record_at = @layout.record_at(restart.number)
  for offset, value in restart_log.encode(restart) {
    invariant if was.is_valid() {
      @has_only_staged(was)
        and @pending_cells() == was.pending_cells()
        and @pending().results == was.pending().results
    }

    word = checked_word.encode(value)
    proof if was.is_valid() {
      log_is_apart(@layout, @journal.pending(), record_at + offset, word)
    }

    @journal.stage(record_at + offset, word)
  }
}

// Returns none if the record was never written, has been replaced or is damaged.
pub fn SavedState.logged_restart(self, number: Size) -> Restart? {
  record_at = @layout.record_at(number)
  var record: Record = [0; record_size]
  for offset in 0..record_size {
    record[offset] = try checked_word.decode(@journal.load(record_at + offset))
  }

  restart = try restart_log.decode(record)
  if not restart.names_only(JobSet.first(@layout.job_count)) { return none }
  if restart.number == number { restart } else { none }
}

pub fn SavedState.cells_to_mend(self) -> Size {
  var count = 0
  for position in 0..@layout.cell_count() {
    (first, second) = @copies(position)
    count += Int(first != second)
  }

  count
}

// Fails if a cell that it needs has no copy that can be believed.
pub fn SavedState.table(self) -> PhaseTable {
  claim if @is_valid() and succeeds { @committed().holds(result) }
  claim if @is_valid() and @committed().is_readable() { succeeds }

  cutoff = Level.of(@cell(:cutoff)) else fail MemoryError.damaged
  var table = PhaseTable { restart_count: @cell(:restart_count), cutoff }
  for job in 0..@layout.job_count {
    invariant if @is_valid() { @committed().holds_first(table, job) }

    table.rows[job] = @row(job)
  }

  table
}

fn SavedState.row(self, job: JobId) -> Row {
  claim if @is_valid() and job < @layout.job_count {
    if succeeds { @committed().rows[job] == result } else { @committed().rows[job] is none }
  }

  Row {
    run: @run(job),
    call_due: decode_optional(@cell(:call(job))),
    gap_start: decode_optional(@cell(:gap_start(job))),
  }
}

fn SavedState.run(self, job: JobId) -> Run? {
  phase = try decode_optional(@cell(:phase(job)))
  trigger = phase_table.decode_trigger(@cell(:trigger(job))) else fail MemoryError.damaged
  Run { phase, trigger }
}

fn SavedState.cell(self, cell: Cell) -> Value {
  claim if @is_valid() and cell.position() < @layout.results_at {
    stored = @layout.cells(@journal.committed())[cell.position()]
    if succeeds { stored == result } else { stored is none }
  }

  (first, second) = @copies(cell.position())
  checked_word.decode_copies(first, second) else fail MemoryError.damaged
}

fn SavedState.copies(self, position: Size) -> (u64, u64) {
  (@journal.load(position), @journal.load(@layout.second_table_at + position))
}

// The claims above are written in these terms.

pub spec fn SavedState.is_valid(self) -> Bool {
  opaque
  @journal.is_valid() and @journal.shape() == @layout.exact_shape()
}

// A reset now would lead to just what's committed.
pub spec fn SavedState.is_resumable(self) -> Bool { @journal.is_resumable() }

// Nothing is staged either.
pub spec fn SavedState.is_settled(self) -> Bool {
  opaque

  claim if result {
    @is_valid() and @is_resumable() and @pending() == @committed()
  }

  claim if result {
    @layout.outcome(@memory().contents(), @signature()) == @committed()
  }

  claim if result { @survives_header_damage() }

  @is_valid() and @is_resumable() and @journal.staged == 0
}

pub spec fn SavedState.survives_header_damage(self) -> Bool {
  opaque
  @is_valid() and every address in 0..journal_layout.entries_at {
    every bad: u64 {
      @layout.outcome(@memory().contents().with_item_at(address, bad), @signature()) == @committed()
    }
  }
}

pub spec fn SavedState.is_formatted_as(self, layout: Layout, signature: Value) -> Bool {
  @layout == layout and @signature() == signature
}

pub spec fn SavedState.signature(self) -> Value { @journal.signature() }
pub spec fn SavedState.turning_points(self) -> Int { @journal.turning_points() }

pub spec fn SavedState.committed(self) -> Snapshot {
  opaque

  require @is_valid()

  claim result.rows.size == @layout.job_count and result.results.size == @layout.result_count()

  @layout.snapshot(@journal.committed())
}

// What the next commit will make it.
pub spec fn SavedState.pending(self) -> Snapshot {
  opaque

  require @is_valid()

  claim result.rows.size == @layout.job_count and result.results.size == @layout.result_count()

  @layout.snapshot(@journal.pending())
}

// None of the writes since `was` has changed what's committed, or what a reset would lead to.
pub spec fn SavedState.has_only_staged(self, was: SavedState<M>) -> Bool {
  @is_valid()
    and was.is_valid()
    and @layout == was.layout
    and @signature() == was.signature()
    and @committed() == was.committed()
    and @is_resumable() == was.is_resumable()
    and @turning_points() == was.turning_points()
}

pub spec fn Layout.fits(self, words: [u64]) -> Bool {
  @exact_shape() is some(shape) and shape.fits(words)
}

// What a reset would lead to, from these words of memory.
pub spec fn Layout.outcome(self, words: [u64], signature: Value) -> Snapshot? {
  shape = try @exact_shape()
  @snapshot(try shape.outcome(words, signature))
}
