// Restarts the executive, when the slots overflow or after a reset.

part of executive

// Restarts until a slot is free or the job is shed, and returns false in the second case. That
// takes at most one restart for each level, since essential jobs alone can't fill the slots.
fn Executive.make_room(edit self, job: JobId, cause: Cause, now: Tick) -> Bool {
  spec was = old self

  claim terminates
  claim if succeeds { result == not @shed.has(job) }
  claim @has_same_requests(was) and @has_same_starts(was)
  claim every other: JobId { @slots.queued_for[other] <= was.slots.queued_for[other] }
  claim if was.is_valid() and @plan.rules_out_overflow() and was.may_take_slot(job) {
    @restart_count == was.restart_count
  }

  claim @slots.waiting.is_within(was.slots.waiting)
  claim if was.is_valid() {
    succeeds and @has_same_work(was) and was.shed.is_within(@shed)
  }

  claim if was.is_valid() { @committed().is_dated_since(was.committed(), now) }
  claim if was.is_valid() { @has_kept_missed(was) }
  claim @has_same_turns(was)
  claim @missed_work.keeps_waits(was.missed_work)

  spec has_room = was.is_valid() and @plan.rules_out_overflow() and was.may_take_slot(job)
  prove if has_room { @has_spare_slot() } by { shares_leave_a_slot(@plan, @slots, job, max_jobs) }

  var shed_count = -1
  while not @shed.has(job) {
    decreases max_jobs - shed_count
    invariant if has_room { @has_spare_slot() and @restart_count == was.restart_count }
    invariant if was.is_valid() { @has_same_work(was) and was.shed.is_within(@shed) }
    invariant if was.is_valid() { @shed.size() > shed_count or @has_spare_slot() }

    if @slots.free() > 0 { return true }

    // Only a memory that doesn't keep what's written could make a restart free nothing and shed
    // nothing.
    if @shed.size() <= shed_count { fail MemoryError.damaged }
    shed_count = @shed.size()
    @restart(cause, now)
  }

  false
}

// Wipes the slots and the timers, sheds one more level, and rebuilds the rest from the phase table.
// A missed call stays missed, if its job is kept.
fn Executive.restart(edit self, cause: Cause, now: Tick) {
  spec was = old self

  claim if was.is_built() and succeeds {
    @follows(was) and @is_one_commit_after(was) and @has_restarted_from(was.committed())
  }

  claim if was.is_built() and succeeds { @committed().committed_at == now }
  claim if was.is_valid() and succeeds { @has_kept_missed(was) }
  claim if succeeds { @missed_work.calls.is_within(was.missed_work.calls) }
  claim @has_same_requests(was) and @has_same_starts(was)
  claim every job: JobId { @slots.queued_for[job] <= was.slots.queued_for[job] }
  claim @slots.waiting.is_within(was.slots.waiting)

  claim if was.is_valid() and succeeds {
    every job: JobId {
      @shed.has(job) == (was.shed.has(job) or was.is_next_to_go(job))
    }
  }

  claim if was.is_valid() and succeeds { @shed.size() > was.shed.size() or @has_spare_slot() }
  claim if was.is_valid() and was.slots.running.size() <= was.slots.capacity { succeeds }
  claim @has_same_turns(was)
  claim @missed_work.keeps_waits(was.missed_work)

  var table = @saved.table()
  already_shed = shedding.shed_jobs(@levels, table.cutoff)
  table.restart_count += 1
  table.cutoff = shedding.raised_cutoff(@levels, table.cutoff)
  shed = shedding.shed_jobs(@levels, table.cutoff)
  kept = JobSet.first(@job_count()).without(shed)
  resumed = table.with_runs(kept)
  proof if was.is_valid() { subset_is_smaller(resumed, was.slots.running, max_jobs) }
  if not @plan.can_hold(table, resumed) { fail MemoryError.damaged }

  record = Restart {
    number: table.restart_count,
    at: now,
    cause,
    discarded: @slots.backlog(),
    newly_shed: shed.without(already_shed),
    already_shed,
    resumed,
    restored_calls: table.with_calls(kept),
    mended_cells: @saved.cells_to_mend(),
  }

  // The record is in the same commit, so no restart takes effect without one.
  @saved.stage_restart(record)
  @saved.stage_table(table)
  @saved.commit(now)

  @missed_work.note_restart(record, shed_runs: table.with_runs(shed))
  count_discards(edit @tallies, @slots)
  @slots.wipe()
  @timers.wipe()
  @gaps.wipe()
  prove @is_wiped()
  restore(edit @slots, edit @timers, edit @gaps, table, kept)
  @restart_count = table.restart_count
  @shed = shed
  proof if was.is_built() {
    prove @committed().has_same_work(was.committed())
    prove every job: JobId {
      row_of(@slots, @timers, @gaps, job) == if kept.has(job) { table.rows[job] } else { Row {} }
    }

    prove @mirrors_table()
  }

  proof if was.is_valid() {
    subset_is_smaller(was.shed, @shed, max_jobs)
    if @shed.size() <= was.shed.size() {
      // Nothing more was shed, so only essential jobs are left, and they can't fill the slots.
      prove @shed.is_within(was.shed)

      essential_jobs_are_few(@plan, @slots.running, max_jobs)

      // The lemma counts every job, since a plan has no more than `max_jobs`.
      prove @slots.running.size() <= @plan.essential_count() < @slots.capacity
      prove @has_spare_slot()
    }
  }
}

fn count_discards(edit tallies: [Tally; max_jobs], slots: Slots) {
  spec was = old tallies

  claim every job: JobId {
    tallies[job] == Tally { ..was[job], discarded: was[job].discarded + slots.queued_for[job] }
  }

  for job in slots.waiting.iter() {
    invariant every other: JobId {
      added = if _rest.has(other) { 0 } else { slots.queued_for[other] }
      tallies[other] == Tally { ..was[other], discarded: was[other].discarded + added }
    }

    tallies[job].discarded += slots.queued_for[job]
  }
}

fn restore(
  edit slots: Slots,
  edit timers: Timers,
  edit gaps: Gaps,
  table: PhaseTable,
  restored: JobSet,
) {
  spec was_slots = old slots
  spec was_timers = old timers
  spec was_gaps = old gaps

  claim slots.capacity == was_slots.capacity and slots.queued == was_slots.queued
  claim slots.waiting == was_slots.waiting and slots.queued_for == was_slots.queued_for
  claim every job: JobId {
    row = row_of(was_slots, was_timers, was_gaps, job)
    row_of(slots, timers, gaps, job)
      == if restored.has(job) { restored_row(row, table.rows[job]) } else { row }
  }

  for job in restored.iter() {
    invariant every other: JobId {
      if _rest.has(other) { restored.has(other) }
    }

    invariant every other: JobId {
      is_done = restored.has(other) and not _rest.has(other)
      row = row_of(was_slots, was_timers, was_gaps, other)
      row_of(slots, timers, gaps, other)
        == if is_done { restored_row(row, table.rows[other]) } else { row }
    }

    if table.rows[job].run is some(run) { slots.start(job, run) }
    timers.set(job, table.rows[job].call_due)
    gaps.set_start(job, table.rows[job].gap_start)
  }
}
