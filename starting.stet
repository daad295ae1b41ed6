// Starts runs, for the timed calls that are due and the requests that have waited. Each start is
// one commit.

part of executive

fn Executive.start_ready_work(edit self, now: Tick) {
  spec was = old self

  claim terminates
  claim if was.is_valid() {
    succeeds and @has_only_started_runs(was, now) and @has_kept_gaps(was, now)
  }

  claim if was.is_valid() {
    every job: JobId {
      if was.is_essential(job) and was.has_work(job, now) { @slots.running.has(job) }
    }
  }

  claim if was.has_only_missed_calls_due(now) { @restart_count == was.restart_count }
  claim if was.is_valid() and @plan.rules_out_overflow() { @restart_count == was.restart_count }
  claim @has_same_requests(was)

  @start_due_calls(now)
  prove if was.is_valid() {
    @has_only_started_runs(was, now) and @has_kept_gaps(was, now)
  }

  prove if was.is_valid() {
    every job: JobId {
      if was.is_essential(job) and was.has_work(job, now) { @slots.running.has(job) }
    }
  }

  spec after_calls = self
  @start_waiting_requests(now)
  proof if was.is_valid() {
    starts_add_up(was.committed(), after_calls.committed(), @committed(), now)
  }

  prove if was.is_valid() {
    @has_only_started_runs(was, now) and @has_kept_gaps(was, now)
  }

  spec after_requests = self
  @catch_up(now)
  proof if was.is_valid() {
    starts_add_up(was.committed(), after_requests.committed(), @committed(), now)
  }
}

// A call whose job is still running stays in the table, and takes no slot, until that run ends.
fn Executive.start_due_calls(edit self, now: Tick) {
  spec was = old self

  claim terminates
  claim if was.is_valid() { succeeds and @has_only_started_calls(was, now) }
  claim @slots.waiting.is_within(was.slots.waiting)
  claim @has_same_requests(was) and @has_same_starts(was)
  claim if was.is_valid() and @plan.rules_out_overflow() { @restart_count == was.restart_count }
  claim if was.has_only_missed_calls_due(now) { @restart_count == was.restart_count }

  // No call is left waiting, unless it's missed or its job is busy.
  claim if was.is_valid() {
    every job: JobId {
      if @timers.is_due(job, now) { @missed_work.calls.has(job) or @slots.running.has(job) }
    }
  }

  // Each job gets one try, so that this ends even if a faulty memory restores a call that's used
  // up.
  var tried = JobSet()
  while @timers.earliest(among: @on_time_calls().without(@slots.running).without(tried))
        is some(call)
      and call.due <= now {
    decreases max_jobs - tried.size()
    invariant @has_same_requests(was) and @has_same_starts(was)
    invariant if was.is_valid() and @plan.rules_out_overflow() {
      @restart_count == was.restart_count
    }

    invariant @slots.waiting.is_within(was.slots.waiting)
    invariant if was.has_only_missed_calls_due(now) {
      @has_only_missed_calls_due(now) and @restart_count == was.restart_count
    }

    invariant if was.is_valid() { @has_only_started_calls(was, now) }
    invariant if was.is_valid() {
      every job: JobId {
        if tried.has(job) { @shed.has(job) or @committed().run(job) is not none }
      }
    }

    spec earlier = tried
    tried.add(call.job)
    proof subset_is_smaller(earlier, tried, max_jobs)
    if @make_room(call.job, :timed_call(call.job), now) {
      @start_run(call.job, :timed_call(call.due), now)
    }
  }
}

fn Executive.start_waiting_requests(edit self, now: Tick) {
  spec was = old self

  claim terminates
  claim if was.is_valid() {
    @has_only_started_runs(was, now) and @has_kept_gaps(was, now)
  }

  claim if was.is_valid() { was.slots.running.is_within(@slots.running) }
  claim @shed == was.shed and @has_same_requests(was)

  for job in @slots.waiting.without(@slots.running).iter() {
    invariant if was.is_valid() {
      @has_only_started_runs(was, now) and @has_kept_gaps(was, now)
    }

    invariant every other: JobId {
      if _rest.has(other) { was.slots.waiting.has(other) }
    }

    @start_oldest_request(job, now)
  }
}

// If the job's gap has passed, its oldest waiting request starts in its own slot.
fn Executive.start_oldest_request(edit self, job: JobId, now: Tick) {
  spec was = old self

  claim if was.is_valid() and was.is_kept(job) {
    @follows(was)
      and @is_one_commit_after(was)
      and (@committed() == was.committed() or @has_started_oldest(job, was, now))
  }

  claim if was.is_valid() and was.is_kept(job) { @has_kept_gaps(was, now) }
  claim @shed == was.shed and @has_same_turns(was) and @has_same_requests(was)

  if @gap_end(job) <= now and @slots.dequeue(job) is some(input) {
    @start_run(job, :request(input), now)
  }
}

// A call that's due goes ahead of the queue, or a stream of requests could put it off forever. A
// missed one does so only in a lull.
fn Executive.start_next_run(edit self, job: JobId, now: Tick) {
  spec was = old self

  claim if was.is_valid() and was.is_kept(job) {
    @follows(was)
      and @is_one_commit_after(was)
      and @committed().is_dated_since(was.committed(), now)
      and (@committed().has_only_started_calls(was.committed(), now)
        or @has_started_oldest(job, was, now))
  }

  claim if was.is_valid() and was.is_kept(job) { @has_kept_gaps(was, now) }
  claim @shed == was.shed and @has_same_turns(was) and @has_same_requests(was)

  if @timers.get(job) is some(due) and due <= now and not @must_wait_for_lull(job, now) {
    @start_run(job, :timed_call(due), now)
  } else {
    @start_oldest_request(job, now)
  }
}

// A timed call is used up in the commit that starts its run, so it starts exactly one.
fn Executive.start_run(edit self, job: JobId, trigger: Trigger, now: Tick) {
  spec was = old self

  claim if was.is_valid() and was.is_kept(job) {
    @follows(was)
      and @is_one_commit_after(was)
      and was.committed().run(job) is none
      and @committed() == was.committed().with_start(job, trigger, now).dated(now)
  }

  claim @shed == was.shed and @has_same_turns(was) and @slots.run(job) == Run { phase: 0, trigger }
  claim @slots.waiting == was.slots.waiting and @slots.queued_for == was.slots.queued_for
  claim if trigger is :timed_call(_) { @tallies == was.tallies }
  claim if trigger is :request(_) {
    every other: JobId {
      @tallies[other]
        == Tally { ..was.tallies[other], started: was.tallies[other].started + Int(other == job) }
    }
  }

  claim @missed_work.calls.is_within(was.missed_work.calls)
  claim if trigger is :request(_) { @missed_work.calls == was.missed_work.calls }
  claim if trigger is :timed_call(_) { not @missed_work.calls.has(job) }

  if trigger is :timed_call(_) {
    @missed_work.start_call(job)
    @saved.stage_call(job, none)
    @timers.set(job, none)
  } else {
    @saved.stage_gap_start(job, now)
    @gaps.set_start(job, now)
    @tallies[job].started += 1
  }

  run = Run { phase: 0, trigger }
  @saved.stage_run(job, run)
  @saved.commit(now)
  @slots.start(job, run)
  proof if was.is_valid() and was.is_kept(job) {
    prove @is_built()
    prove every other: JobId {
      other == job
        or row_of(@slots, @timers, @gaps, other) == row_of(was.slots, was.timers, was.gaps, other)
    }

    prove @committed().row(job) == row_of(@slots, @timers, @gaps, job)
    prove @mirrors_table()
  }
}
