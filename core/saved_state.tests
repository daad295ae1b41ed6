import ./memory { Ram }

const signature = 5
const last_tick = (1 << 47) - 1
const layout = Layout(job_count: 2, result_count: 2, log_size: 1)

fn formatted() -> SavedState<Ram> {
  SavedState<Ram>.format(Ram(layout.memory_size()), layout, signature, PhaseTable {})
}

fn busy_table() -> PhaseTable {
  var table = PhaseTable { restart_count: 9, cutoff: 256 }
  table.rows[0] = Row {
    run: Run { phase: 0, trigger: :request(0xffff_ffff) },
    call_due: 0,
    gap_start: 0,
  }

  table.rows[1] = Row {
    run: Run { phase: 7, trigger: :timed_call(last_tick) },
    call_due: last_tick,
    gap_start: last_tick - 1,
  }

  table
}

fn busy() -> SavedState<Ram> {
  var saved = formatted()
  saved.stage_table(busy_table())
  saved.stage_result(0, Int.min_value())
  saved.stage_result(1, Int.max_value())
  saved.commit(now: last_tick)
  saved
}

fn SavedState.table_and_time(self) -> (PhaseTable, Tick) { (@table(), @committed_at()) }

fn flip_bit(edit saved: SavedState<Ram>, address: Size) {
  var ram = copy saved.memory()
  ram.words[address] ^= 1 << 20
  saved = SavedState<Ram>.recover(ram, layout, signature)
}

test "a new memory has an empty table, and results of 0" {
  expect formatted().table_and_time() == (PhaseTable {}, 0)
  expect formatted().result(each(0, 1)) == 0
}

test "nothing is seen until it's committed" {
  var saved = formatted()
  saved.stage_result(0, 4)
  saved.stage_call(1, 30)
  expect saved.result(0) == 0 and saved.table() == PhaseTable {}

  saved.commit(now: 0)
  expect saved.result(0) == 4 and saved.table().rows[1] == Row { call_due: 30 }
}

test "the table and the results are recovered, with values at their limits" {
  saved = SavedState<Ram>.recover(busy().into_memory(), layout, signature)
  expect saved.table_and_time() == (busy_table(), last_tick)
  expect saved.result(0) == Int.min_value() and saved.result(1) == Int.max_value()
}

test "a cell survives damage to either copy, but not to both" {
  (first, second) = copies_at(layout, each(0..phase_table.cell_count(2)))
  (one, other) = each((first, second), (second, first))
  var saved = busy()
  flip_bit(edit saved, one)
  expect saved.table_and_time() == (busy_table(), last_tick) and saved.cells_to_mend() == 1

  flip_bit(edit saved, other)
  expect saved.table_and_time() fails :damaged
}

test "a time that's past the last tick is damage" {
  var saved = formatted()
  saved.stage_cell(:committed_at, last_tick + 1)
  saved.journal.commit()
  expect saved.committed_at() fails :damaged
}
