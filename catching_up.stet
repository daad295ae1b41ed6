// Decides when missed work is done. That's the levels that were shed, and the optional jobs' calls
// that came due while they were shed or the power was off. core/missed_work.stet keeps the state.
//
// - A *lull* is a step in which the executive has time for one more run (`steps_for_lull`).
// - A run is *late* if a missed call started it, or it came back from shedding.
// - A job is *held up* if it would have to wait for a run that's under way, or take turns with a
//   late one.

part of executive

// Brings back shed and missed work a piece at a time, each in a lull. All at once, it could take
// the slots that the next call needs, and be shed for that after every calm period.
fn Executive.catch_up(edit self, now: Tick) {
  spec was = old self

  claim terminates
  claim if was.is_valid() { succeeds and @has_only_started_calls(was, now) }
  claim if was.is_valid() { was.slots.running.is_within(@slots.running) }
  claim @tallies == was.tallies and @slots.queued_for == was.slots.queued_for

  (was_due, shed_before) = (@is_return_due(now), @shed)
  if was_due and @may_catch_up(@missed_work.level_wait, now) {
    @readmit(now)
    if @shed != shed_before { @missed_work.begin_waits_again(@restart_count) }
  }

  prove if was.is_valid() { @has_only_started_calls(was, now) }

  if @next_missed_call(now) is some(call) and @slots.free() > 0 {
    @start_run(call.job, :timed_call(call.due), now)
  }

  is_return_blocked = was_due and @shed == shed_before and @slots.running.is_empty()
  @missed_work.count_call_waits(@paused_calls())
  @missed_work.count_level_wait(@next_level_standing(now), is_return_blocked)
}

// Under a flood, a level can come back and miss its calls over and over. So that it can't take
// every lull, older calls go first.
fn Executive.may_catch_up(self, wait: Wait, now: Tick) -> Bool {
  wait.steps >= @steps_for_lull()
    and @ready_calls(now).filter(job => @missed_work.call_waits[job].since < wait.since).is_empty()
}

// At first a lull is a step with no run under way. But a run may loop, or a flood may never let up,
// so one more is allowed each time that the wait has been long enough for every job to run once.
fn Executive.steps_for_lull(self) -> Int { @slots.running.size() * @plan.phase_count() }

// Missed calls.

// The calls that piled up while the power was off aren't an overload, so they wait for lulls. Only
// the essential jobs' can't wait.
fn Executive.miss_optional_calls(edit self, now: Tick) {
  spec was = old self

  claim if was.is_valid() { @is_valid() }
  claim if was.is_valid() and was.missed_work.calls.is_empty() { @misses_optional_calls(now) }

  missed = @timers.due_by(now).filter(job => @levels[job] != shedding.essential_level)
  @missed_work.note_resume(missed, now)
}

fn Executive.on_time_calls(self) -> JobSet { @timers.armed.without(@missed_work.calls) }

fn Executive.must_wait_for_lull(self, job: JobId, now: Tick) -> Bool {
  @missed_work.calls.has(job) and not @may_catch_up(@missed_work.call_waits[job], now)
}

// A call that would be held up goes last, so that it doesn't hold a slot while the others pass it.
fn Executive.next_missed_call(self, now: Tick) -> TimedCall? {
  claim if result is some(call) {
    @timers.get(call.job) == call.due and call.due <= now and not @slots.running.has(call.job)
  }

  if @missed_work.calls.is_empty() { return none }

  oldest = @missed_work.oldest(@ready_calls(now))
  @timers.earliest(among: oldest.without(@held_up(oldest))) else @timers.earliest(among: oldest)
}

// The idle jobs whose missed calls have a lull.
fn Executive.ready_calls(self, now: Tick) -> JobSet {
  idle = @missed_work.calls.without(@slots.running)
  if idle.is_empty() { return idle }

  needed = @steps_for_lull()
  idle.filter(job => @timers.is_due(job, now) and @missed_work.call_waits[job].steps >= needed)
}

// Shed levels.

fn Executive.next_level(self) -> Level { shedding.next_to_return(@levels, @shed) }

fn Executive.is_return_due(self, now: Tick) -> Bool {
  not @shed.is_empty() and now >= @calm_period_end()
}

// It can be past the clock's last tick.
fn Executive.calm_period_end(self) -> Int { @missed_work.calm_since + @plan.calm_period }

fn Executive.next_level_standing(self, now: Tick) -> Standing {
  if not @is_return_due(now) { :not_due } else if @is_return_paused() { :paused } else { :waiting }
}

// Brings back the most important shed level, unless there's no room yet for its unfinished runs.
fn Executive.readmit(edit self, now: Tick) {
  spec was = old self

  claim if was.is_valid() {
    succeeds and @has_same_work(was) and @is_one_commit_after(was)
  }

  claim if was.is_valid() {
    if was.has_room_for_return() {
      @committed().committed_at == now and @missed_work.calm_since == now and every job: JobId {
        @shed.has(job) == (was.shed.has(job) and not was.is_next_to_return(job))
      }
    } else {
      identical(self, was)
    }
  }

  claim if was.is_valid() { @has_kept_missed(was) and @misses_returned_calls(was, now) }

  claim @has_same_turns(was)

  var table = @saved.table()
  table.cutoff = shedding.lowered_cutoff(@levels, table.cutoff)
  shed = shedding.shed_jobs(@levels, table.cutoff)
  returning = @shed.without(shed)
  resumed = table.with_runs(returning)
  proof if was.is_valid() { returning_runs_agree(was, resumed, max_jobs) }
  if resumed.size() > @slots.free() { return }
  if not @plan.can_hold(table, resumed) { fail MemoryError.damaged }

  @saved.stage_table(table)
  @saved.commit(now)

  restore(edit @slots, edit @timers, edit @gaps, table, returning)
  @missed_work.note_return(returning, @timers, now)
  @shed = shed
  proof if was.is_valid() {
    prove @is_built()
    prove @shed.is_within(was.shed) and @sheds_by_cutoff()
    prove @committed().has_same_work(was.committed())
    prove every job: JobId {
      row_of(@slots, @timers, @gaps, job)
        == if returning.has(job) {
          table.rows[job]
        } else {
          row_of(was.slots, was.timers, was.gaps, job)
        }
    }

    prove @mirrors_table()
  }
}

// Keeping missed work from piling up.

// Behind a run that's looping, missed work could pile up until it filled the slots. So while a late
// run is under way, a step counts only for the calls that wouldn't be held up.
fn Executive.paused_calls(self) -> JobSet {
  if @late_runs().is_empty() { JobSet() } else { @held_up(@missed_work.calls) }
}

// The next level's unfinished runs could pile up in the same way. But the run that they'd be behind
// may never end, so the wait isn't paused if that would keep out a job that could run.
fn Executive.is_return_paused(self) -> Bool {
  (held_up, next_level) = (@held_up(@shed), @next_level())
  stuck_runs = @missed_work.shed_runs(held_up).filter(job => @levels[job] == next_level)
  @would_pile_up(stuck_runs) and not @could_run_a_shed_job(held_up, stuck_runs)
}

// One late run at a time is all that a plan is asked to leave room for.
fn Executive.would_pile_up(self, stuck_runs: JobSet) -> Bool {
  not stuck_runs.is_empty() and stuck_runs.size() + @late_runs().size() > 1
}

// Some shed job isn't held up, and the stuck runs would leave it a slot.
fn Executive.could_run_a_shed_job(self, held_up: JobSet, stuck_runs: JobSet) -> Bool {
  held_up != @shed and stuck_runs.size() < @slots.free()
}

// Returns those of the optional jobs that are held up.
fn Executive.held_up(self, among: JobSet) -> JobSet {
  if among.is_empty() { return among }

  any_run = @dispatcher.highest_urgency(@slots.running)
  late_run = @dispatcher.highest_urgency(@late_runs())
  among.filter(job => @plan.jobs[job].priority < any_run or @plan.jobs[job].priority <= late_run)
}

fn Executive.late_runs(self) -> JobSet { @missed_work.late_runs(@slots.running) }

// Waking for missed work. What has no room is overdue, so a caller that woke for it would never
// sleep.

fn Executive.calls_to_wake_for(self) -> JobSet {
  if @slots.queued == @slots.capacity { @on_time_calls() } else { @timers.armed }
}

fn Executive.wakes_for_return(self) -> Bool {
  not @shed.is_empty() and not @missed_work.is_return_blocked
}
