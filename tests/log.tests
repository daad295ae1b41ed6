import executive { Plan, Ram }
import ../core/phase_table
import ./helpers { appender, overflow, plan_of, request_all, started, with_damaged_copies }

fn plan() -> Plan {
  jobs = [
    appender([1]),
    appender([2], importance: :optional(2)),
    appender([3], importance: :optional(1)),
  ]

  Plan { ..plan_of(jobs, slots: 5), log_size: 3 }
}

test "the log names the source of a flood, and outlives a reset" {
  var system = started(plan())
  request_all(edit system, [0, 0, 1, 1, 1])
  _ = system.request(0, now: 40)

  resumed = executive.resume(plan(), system.into_memory(), now: 70)
  expect resumed.restart_count == 2
  expect resumed.explain(1)
    == "Restart 1 at 40: no slot was free for a request for job 1. "
      + "Discarded 3 queued requests (2 for job 2). Shed: job 3. Resumed: job 1, job 2."
  expect resumed.explain(2)
    == "Restart 2 at 70: the processor was reset. "
      + "Shed: job 2. Still shed: job 3. Resumed: job 1."
}

test "the log keeps the latest restarts, and says when one is missing" {
  var system = started(plan())
  expect system.logged_restart(each(0, 1)) is none
  for now in 1..=5 { _ = overflow(edit system, 0, now * 10) }

  for number in 3..=5 { expect system.logged_restart(number)?.at == number * 10 }
  expect system.logged_restart(6) is none
  expect system.explain(2) == "Restart 2 isn't in the log."
}

test "one request can cause a restart for each optional level, and so needs that many records" {
  log_size = each(29, 30)
  optional = List.filled_by(31, index => appender([2], importance: :optional(u8(min(index, 29)))))
  var system = started(Plan { ..plan_of([appender([1])] + optional, slots: 2), log_size })

  // The most important level holds both slots.
  request_all(edit system, [30, 31, 0])
  expect system.restart_count == 30
  expect (system.logged_restart(1) is not none) == (log_size == 30)
}

test "with a reset at any write, a restart that took effect is in the log" {
  var system = started(plan())
  formatted = system.memory().write_count()
  _ = overflow(edit system, 0)

  for ram in system.memory().history(from: formatted) {
    resumed = executive.resume(plan(), ram, 0)
    expect resumed.shed.size() == resumed.restart_count
    causes = List.filled_by(resumed.restart_count, at => resumed.logged_restart(at + 1)?.cause)
    expect causes is [some(:reset)] | [some(:request(0)), some(:reset)]
  }
}

fn mended(count: Size) -> executive.Executive<Ram> {
  executive.resume(
    plan(),
    with_damaged_copies(started(plan()).into_memory().latest, plan(), count),
    0,
  )
}

test "a restart mends a damaged copy of the table, and says so" {
  resumed = mended(1)
  expect resumed.explain(1).ends_with(" Mended 1 cell of the phase table.")
  expect executive.resume(plan(), resumed.into_memory(), 0).logged_restart(2)?.mended_cells == 0
}

test "the log counts every cell that a restart mends" {
  expect mended(3).explain(1).ends_with(" Mended 3 cells of the phase table.")
  for count in 0..=phase_table.cell_count(plan().jobs.size) {
    expect mended(count).logged_restart(1)?.mended_cells == count
  }
}
