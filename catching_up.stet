// Catches up on missed work: the levels that were shed, and the calls that came due meanwhile.

part of executive

// Brings back shed and missed work a piece at a time, each in a lull. All at once, it could take
// the slots that the next call needs, and be shed for that after every calm period.
fn Executive.catch_up(edit self, now: Tick) {
  spec was = old self

  claim terminates
  claim if was.is_valid() { succeeds and @has_only_started_calls(was, now) }
  claim if was.is_valid() { was.slots.running.is_within(@slots.running) }
  claim @tallies == was.tallies and @slots.queued_for == was.slots.queued_for

  (was_due, shed_before) = (@is_return_due(now), @shed)
  if was_due and @may_catch_up(@missed_work.level_wait, now) {
    @readmit(now)
    if @shed != shed_before { @missed_work.begin_waits_again(@restart_count) }
  }

  prove if was.is_valid() { @has_only_started_calls(was, now) }

  if @next_missed_call(now) is some(call) and @slots.free() > 0 {
    @start_run(call.job, :timed_call(call.due), now)
  }

  is_return_blocked = was_due and @shed == shed_before and @slots.running.is_empty()
  @missed_work.count_call_waits(@paused_calls())
  @missed_work.count_level_wait(@next_level_standing(now), is_return_blocked)
}

// Behind a run that's looping, missed work could pile up until it filled the slots. So while a late
// run is under way, a step counts only for the calls that wouldn't be held up.
fn Executive.paused_calls(self) -> JobSet {
  if @late_runs().is_empty() { JobSet() } else { @held_up(@missed_work.calls) }
}

fn Executive.next_level_standing(self, now: Tick) -> Standing {
  if not @is_return_due(now) { :not_due } else if @is_return_paused() { :paused } else { :waiting }
}

// The next level's unfinished runs could pile up in the same way.
fn Executive.is_return_paused(self) -> Bool {
  var next_level: Level = 0
  for job in @shed.iter() { next_level = max(next_level, @levels[job]) }
  held_up = @held_up(@shed)
  stuck = held_up.intersection(@missed_work.late_runs).filter(job => @levels[job] == next_level)

  // The run that they'd be behind may never end, and mustn't keep out a job that could run.
  lets_a_job_run = held_up != @shed and stuck.size() < @slots.free()
  not stuck.is_empty() and stuck.size() + @late_runs().size() > 1 and not lets_a_job_run
}

fn Executive.late_runs(self) -> JobSet { @missed_work.late_runs.intersection(@slots.running) }

// Those of the optional jobs that would have to wait for a run, or take turns with a late one.
fn Executive.held_up(self, among: JobSet) -> JobSet {
  if among.is_empty() { return among }

  any_run = @dispatcher.highest_urgency(@slots.running)
  late_run = @dispatcher.highest_urgency(@late_runs())
  among.filter(job => @plan.jobs[job].priority < any_run or @plan.jobs[job].priority <= late_run)
}

// A call that would be held up goes last, so that it doesn't hold a slot while the others pass it.
fn Executive.next_missed_call(self, now: Tick) -> TimedCall? {
  claim if result is some(call) {
    @timers.get(call.job) == call.due and call.due <= now and not @slots.running.has(call.job)
  }

  if @missed_work.calls.is_empty() { return none }

  oldest = @missed_work.oldest(@ready_calls(now))
  @timers.earliest(among: oldest.without(@held_up(oldest))) else @timers.earliest(among: oldest)
}

// The idle jobs whose missed calls have a lull.
fn Executive.ready_calls(self, now: Tick) -> JobSet {
  idle = @missed_work.calls.without(@slots.running)
  if idle.is_empty() { return idle }

  needed = @steps_for_lull()
  idle.filter(job => @timers.is_due(job, now) and @missed_work.call_waits[job].steps >= needed)
}

// Under a flood, a level can come back and miss its calls over and over. So that it can't take
// every lull, older calls go first.
fn Executive.may_catch_up(self, wait: Wait, now: Tick) -> Bool {
  wait.steps >= @steps_for_lull()
    and @ready_calls(now).filter(job => @missed_work.call_waits[job].since < wait.since).is_empty()
}

fn Executive.is_return_due(self, now: Tick) -> Bool {
  not @shed.is_empty() and now >= @calm_period_end()
}

// It can be past the clock's last tick.
fn Executive.calm_period_end(self) -> Int { @missed_work.calm_since + @plan.calm_period }

// At first a lull is a step with no run under way. But a run may loop, or a flood may never let up,
// so one more is allowed each time that the wait has been long enough for every job to run once.
fn Executive.steps_for_lull(self) -> Int { @slots.running.size() * @plan.phase_count() }

// The calls that piled up while the power was off aren't an overload, so they wait for lulls. Only
// the essential jobs' can't wait.
fn Executive.miss_optional_calls(edit self, now: Tick) {
  spec was = old self

  claim if was.is_valid() { @is_valid() }
  claim if was.is_valid() and was.missed_work.calls.is_empty() { @misses_optional_calls(now) }

  missed = @timers.due_by(now).filter(job => @levels[job] != shedding.essential_level)
  @missed_work.note_resume(missed, now)
}

// Brings back the most important shed level, unless there's no room yet for its unfinished runs.
fn Executive.readmit(edit self, now: Tick) {
  spec was = old self

  claim if was.is_valid() {
    succeeds and @has_same_work(was) and @is_one_commit_after(was)
  }

  claim if was.is_valid() {
    if was.has_room_for_return() {
      @committed().committed_at == now and @missed_work.calm_since == now and every job: JobId {
        @shed.has(job) == (was.shed.has(job) and not was.is_next_to_return(job))
      }
    } else {
      identical(self, was)
    }
  }

  claim if was.is_valid() { @has_kept_missed(was) and @misses_returned_calls(was, now) }

  claim @has_same_turns(was)

  var table = @saved.table()
  table.cutoff = shedding.lowered_cutoff(@levels, table.cutoff)
  shed = shedding.shed_jobs(@levels, table.cutoff)
  returning = @shed.without(shed)
  resumed = table.with_runs(returning)
  proof if was.is_valid() { returning_runs_agree(was, resumed, max_jobs) }
  if resumed.size() > @slots.free() { return }
  if not @plan.can_hold(table, resumed) { fail MemoryError.damaged }

  @saved.stage_table(table)
  @saved.commit(now)

  restore(edit @slots, edit @timers, edit @gaps, table, returning)
  @missed_work.note_return(returning, @timers, now)
  @shed = shed
  proof if was.is_valid() {
    prove @is_built()
    prove @shed.is_within(was.shed) and @sheds_by_cutoff()
    prove @committed().has_same_work(was.committed())
    prove every job: JobId {
      row_of(@slots, @timers, @gaps, job)
        == if returning.has(job) {
          table.rows[job]
        } else {
          row_of(was.slots, was.timers, was.gaps, job)
        }
    }

    prove @mirrors_table()
  }
}

fn Executive.more_important(self, among: JobSet, than: JobId) -> JobSet {
  among.filter(job => @levels[job] > @levels[than])
}

fn Executive.on_time_calls(self) -> JobSet { @timers.armed.without(@missed_work.calls) }
