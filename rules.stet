// The terms that the executive's claims are written in. None of this is compiled.
//
// Those claims say `if is_valid()`, in place of a claim on the type or a `proved require`. An
// importer's release would have to prove either of those for its own Memory (test/importer.sh).

part of executive

// What holds between calls.
spec fn Executive.is_valid(self) -> Bool {
  // A reset now would lead to just what's committed.
  claim if result {
    @saved.layout.outcome(@memory().contents(), @saved.signature()) == @committed()
  }

  // So it would if any one word of the journal's header were damaged first, in any way.
  claim if result { @saved.survives_header_damage() }

  // No job is shed while a less important one is kept, and an essential job is never shed.
  claim if result {
    every job: JobId {
      if @shed.has(job) {
        job < @plan.jobs.size
          and @plan.jobs[job].importance is :optional(worth)
          and every kept: JobId {
            if @is_kept(kept) and @plan.jobs[kept].importance is :optional(other) { other > worth }
          }
      }
    }
  }

  @is_built()
    and @committed().is_readable()
    and @sheds_by_cutoff()
    and @mirrors_table()
    and @has_valid_queues()
}

// Its memory is laid out and signed as `resume` will expect for this plan.
spec fn Executive.is_for(self, plan: Plan) -> Bool {
  identical(@plan, plan) and @saved.is_formatted_as(plan.layout(), plan.signature())
}

// The time of the last commit that took effect in these words of memory.
spec fn last_commit_in(words: [u64], plan: Plan) -> Tick? {
  plan.layout().outcome(words, plan.signature())?.committed_at
}

// The phase table and the results.
spec fn Executive.committed(self) -> Snapshot {
  require @saved.is_valid()

  @saved.committed()
}

// Its parts are made for its plan, nothing is staged, the next phase will read just the committed
// results, and no essential job's call waits for a lull.
spec fn Executive.is_built(self) -> Bool {
  @plan.is_valid()
    and @saved.is_settled()
    and is_laid_out_for(@saved.layout, @plan)
    and @slots.capacity == @plan.slots
    and @levels.size == @plan.jobs.size
    and (every id, job in @plan.jobs { @levels[id] == level_of(job.importance) })
    and is_dispatcher_for(@dispatcher, @plan)
    and @stage.is_valid()
    and @stage.is_original()
    and @stage.plan_size() == @plan.jobs.size
    and @stage.values() == @committed().results
    and every job: JobId {
      if @missed_work.calls.has(job) { not @is_essential(job) }
    }
}

spec fn is_laid_out_for(layout: Layout, plan: Plan) -> Bool {
  layout.job_count == plan.jobs.size and layout.result_count() == plan.results
}

spec fn is_dispatcher_for(dispatcher: Dispatcher, plan: Plan) -> Bool {
  dispatcher.patience == plan.patience
    and dispatcher.contenders.size == plan.jobs.size
    and every id, job in plan.jobs {
      dispatcher.contenders[id].is_essential == (job.importance is :essential)
    }
}

spec fn level_of(importance: Importance) -> Int {
  if importance is :optional(worth) { worth } else { 256 }
}

spec fn Executive.sheds_by_cutoff(self) -> Bool {
  require @is_built()

  @committed().cutoff is some(cutoff) and every job: JobId {
    @shed.has(job) == (job < @levels.size and @levels[job] < cutoff)
  }
}

// The slots, the timers and the gaps hold just the rows of the jobs that are kept.
spec fn Executive.mirrors_table(self) -> Bool {
  require @is_built()

  @committed().restart_count == @restart_count
    and (every job: JobId {
      row = row_of(@slots, @timers, @gaps, job)
      if @is_kept(job) { @committed().row(job) == row } else { row == Row {} }
    })
    and (every id, job in @plan.jobs {
      if @committed().run(id) is some(run) { run.phase < job.phases.size }
    })
    and every job: JobId {
      if @missed_work.calls.has(job) { @timers.armed.has(job) }
    }
}

// Only the jobs that are kept have requests waiting, and none has more than its limit allows.
spec fn Executive.has_valid_queues(self) -> Bool {
  every job: JobId {
    if @slots.waiting.has(job) { @is_kept(job) and @can_queue(job, @slots.queued_for[job]) }
  }
}

spec fn Executive.limit_of(self, job: JobId) -> Limit? { @plan.jobs.get(job)?.limit }

spec fn Executive.can_queue(self, job: JobId, count: Int) -> Bool {
  if @limit_of(job) is some(limit) { count <= limit.queue_size } else { true }
}

// Its limit lets it have another slot, for a run or for a request that waits.
spec fn Executive.may_take_slot(self, job: JobId) -> Bool {
  job < @plan.jobs.size
    and (not @slots.running.has(job) or @can_queue(job, @slots.queued_for[job] + 1))
}

// It goes by what's committed, which is what a reset would leave.
spec fn Executive.is_inside_gap(self, job: JobId, now: Tick) -> Bool {
  require @is_valid()

  @limit_of(job) is some(limit)
    and @committed().gap_start(job) is some(start)
    and now - start < limit.gap
}

// A request for the job must wait, and there's no room for it to.
spec fn Executive.is_queue_full(self, job: JobId, now: Tick) -> Bool {
  require @is_valid()

  @is_kept(job)
    and (@committed().run(job) is not none
      or @slots.queued_for[job] > 0
      or @is_inside_gap(job, now))
    and @limit_of(job)?.queue_size == @slots.queued_for[job]
}

// The sum of a job's six counts.
spec fn Executive.request_count(self, job: JobId) -> Int {
  tally = @tallies[job]
  tally.started + @slots.queued_for[job] + tally.full + tally.dropped + tally.shed + tally.discarded
}

spec fn row_of(slots: Slots, timers: Timers, gaps: Gaps, job: JobId) -> Row {
  Row { run: slots.run(job), call_due: timers.get(job), gap_start: gaps.start(job) }
}

spec fn restored_row(held: Row, stored: Row) -> Row {
  Row { ..stored, run: stored.run else held.run }
}

spec fn Executive.is_wiped(self) -> Bool {
  every job: JobId {
    row_of(@slots, @timers, @gaps, job) == Row {} and not @slots.waiting.has(job)
  }
}

spec fn Executive.has_spare_slot(self) -> Bool {
  @slots.running.size() + @slots.queued < @slots.capacity
}

spec fn Executive.is_kept(self, job: JobId) -> Bool { job < @plan.jobs.size and not @shed.has(job) }

spec fn Executive.is_essential(self, job: JobId) -> Bool {
  job < @plan.jobs.size and @plan.jobs[job].importance is :essential
}

spec fn Executive.has_work(self, job: JobId, now: Tick) -> Bool {
  @slots.running.has(job) or @timers.is_due(job, now)
}

spec fn Executive.has_only_missed_calls_due(self, now: Tick) -> Bool {
  every job: JobId {
    if @timers.is_due(job, now) { @missed_work.calls.has(job) }
  }
}

// The calls that are missed are just the optional jobs' that are due.
spec fn Executive.misses_optional_calls(self, now: Tick) -> Bool {
  every job: JobId {
    @missed_work.calls.has(job) == (@timers.is_due(job, now) and not @is_essential(job))
  }
}

// The most steps that can go by before an essential job's turn.
spec fn Executive.longest_wait(self, job: JobId) -> Int {
  require @is_valid(), @is_essential(job)

  claim 0 <= result < @plan.patience + @plan.essential_count() by {
    essential_counts_agree(@dispatcher, @plan, @plan.jobs.size)
  }

  @dispatcher.longest_wait(job)
}

// It's optional, and no job that's kept is less important.
spec fn Executive.is_next_to_go(self, job: JobId) -> Bool {
  @is_kept(job) and not @is_essential(job) and every other: JobId {
    if @is_kept(other) { @worth(job) <= @worth(other) }
  }
}

// No job that's shed is more important.
spec fn Executive.is_next_to_return(self, job: JobId) -> Bool {
  every other: JobId {
    if @shed.has(other) { @worth(other) <= @worth(job) }
  }
}

// The free slots can hold the unfinished runs of the shed jobs that are next to return.
spec fn Executive.has_room_for_return(self) -> Bool {
  require @is_valid()

  @count_returning_runs(max_jobs) + @slots.running.size() + @slots.queued <= @slots.capacity
}

spec fn Executive.count_returning_runs(self, limit: Int) -> Int {
  require @is_valid(), 0 <= limit <= max_jobs

  if limit == 0 {
    0
  } else {
    @count_returning_runs(limit - 1) + Int(@has_returning_run(limit - 1))
  }
}

spec fn Executive.has_returning_run(self, job: JobId) -> Bool {
  require @is_valid()

  @shed.has(job) and @is_next_to_return(job) and @committed().run(job) is not none
}

spec fn Executive.worth(self, job: JobId) -> Int {
  if job < @plan.jobs.size { level_of(@plan.jobs[job].importance) } else { 0 }
}

// The rest compare it with what it `was` earlier.

spec fn Executive.follows(self, was: Executive<M>) -> Bool {
  @is_valid()
    and identical(@plan, was.plan)
    and @saved.is_formatted_as(was.saved.layout, was.saved.signature())
}

// A reset at any write in between would lead either to what it was or to what it is.
spec fn Executive.is_one_commit_after(self, was: Executive<M>) -> Bool {
  @saved.turning_points() <= was.saved.turning_points() + 1
}

// No phase has run, and no job has been passed over.
spec fn Executive.has_same_turns(self, was: Executive<M>) -> Bool {
  identical(@stage, was.stage) and identical(@dispatcher, was.dispatcher)
}

spec fn Executive.has_same_work(self, was: Executive<M>) -> Bool {
  require was.is_valid()

  @follows(was) and @committed().has_same_work(was.committed())
}

spec fn Executive.has_only_started_calls(self, was: Executive<M>, now: Tick) -> Bool {
  require was.is_valid()

  @follows(was)
    and @has_same_turns(was)
    and @committed().has_only_started_calls(was.committed(), now)
    and @committed().is_dated_since(was.committed(), now)
}

// Each run that has started was a due call's or a waiting request's.
spec fn Executive.has_only_started_runs(self, was: Executive<M>, now: Tick) -> Bool {
  require was.is_valid()

  @follows(was)
    and @has_same_turns(was)
    and @committed().has_only_started_runs(was.committed(), now)
    and @committed().is_dated_since(was.committed(), now)
    and every job: JobId {
      if @committed().has_started_request(job, was.committed(), now) {
        was.slots.waiting.has(job) and @slots.running.has(job)
      }
    }
}

spec fn Executive.has_started_oldest(self, job: JobId, was: Executive<M>, now: Tick) -> Bool {
  require was.is_valid(), was.is_kept(job), @is_valid()

  was.committed().run(job) is none
    and @committed().run(job)?.trigger is some(:request(input))
    and @committed() == was.committed().with_start(job, :request(input), now).dated(now)
}

// No job's requests have been lost from its counts, or added to them.
spec fn Executive.has_same_requests(self, was: Executive<M>) -> Bool {
  every job: JobId { @request_count(job) == was.request_count(job) }
}

// A job's gap has begun again just if a requested run of it has started. Then its last gap had
// passed, and it has started only one, unless its gap is 0.
spec fn Executive.has_kept_gaps(self, was: Executive<M>, now: Tick) -> Bool {
  require was.is_valid()

  @is_valid() and every job: JobId {
    begun = @tallies[job].started - was.tallies[job].started
    if begun == 0 {
      @committed().gap_start(job) == was.committed().gap_start(job)
    } else {
      @committed().gap_start(job) == now
        and not was.is_inside_gap(job, now)
        and (begun == 1 or (begun > 1 and (was.limit_of(job)?.gap else 0) == 0))
    }
  }
}

spec fn Executive.has_same_starts(self, was: Executive<M>) -> Bool {
  every job: JobId { @tallies[job].started == was.tallies[job].started }
}

// Each call that was missed still is, unless its job has been shed.
spec fn Executive.has_kept_missed(self, was: Executive<M>) -> Bool {
  every job: JobId {
    if was.missed_work.calls.has(job) { @missed_work.calls.has(job) or @shed.has(job) }
  }
}

// Each job that has come back has missed its call, if that's due.
spec fn Executive.misses_returned_calls(self, was: Executive<M>, now: Tick) -> Bool {
  every job: JobId {
    if was.shed.has(job) and @timers.is_due(job, now) { @missed_work.calls.has(job) }
  }
}

// It has the same work, has counted one more restart, and has shed one more level.
spec fn Executive.has_restarted_from(self, was: Snapshot) -> Bool {
  require @is_valid()

  @committed().has_same_work(was)
    and was.restart_count is some(count)
    and @restart_count == count + 1
    and was.cutoff is some(cutoff)
    and @committed().cutoff == shedding.raised_cutoff(@levels, cutoff)
}

// The job is under way, and the stage differs from what's committed only where it says that it
// does.
spec fn lists_its_changes(stage: Stage, committed: Snapshot, job: JobId) -> Bool {
  committed.is_readable()
    and committed.run(job) is not none
    and stage.is_valid()
    and stage.plan_size() == committed.rows.size <= max_jobs
    and stage.values().size == committed.results.size
    and every index in 0..committed.results.size {
      stage.listed().has(index) or stage.values()[index] == committed.results[index]
    }
}

// All of a phase's results and calls have taken effect, its run has moved on, and nothing else has
// changed.
spec fn is_phase_applied(now: Snapshot, was: Snapshot, stage: Stage, job: JobId) -> Bool {
  now == Snapshot { ..was, committed_at: now.committed_at, rows: now.rows, results: stage.values() }
    and now.rows.size == was.rows.size <= max_jobs
    and was.run(job) is some(run)
    and every other in 0..now.rows.size {
      now.rows[other] == Row {
        run: if other == job { run.moved_to(stage.following_phase()) } else { was.run(other) },
        call_due: if stage.sets_call(other) { stage.call_for(other) } else { was.call(other) },
        gap_start: was.gap_start(other),
      }
    }
}

// A step has run the phase that its job was at, or else the first phase of a call that was due or
// a request that was waiting. The results are that phase's, its run has moved on, and every other
// run is where it was.
spec fn Executive.has_run_just(
  self,
  finished: Finished,
  was: Snapshot,
  waited: JobSet,
  now: Tick,
) -> Bool {
  job = finished.job
  @is_valid()
    and (if was.run(job) is some(run) {
      finished.phase == run.phase
    } else {
      finished.phase == 0 and (waited.has(job) or (was.call(job) is some(due) and due <= now))
    })
    and @committed().results == @stage.values()
    and (if @stage.following_phase() is some(phase) {
      @committed().run(job)?.phase == phase
    } else {
      (@committed().run(job)?.phase else 0) == 0
    })
    and every other: JobId {
      if other != job and was.run(other) is not none { @committed().run(other) == was.run(other) }
    }
}

// After a step, each call is as the phase set it, or else as it was, unless it was due and has
// started its job. The job that ran may have started and finished such a run already.
spec fn Executive.has_kept_calls(self, ran: JobId, was: Snapshot, now: Tick) -> Bool {
  require @is_valid()

  every job: JobId {
    call = if @stage.sets_call(job) { @stage.call_for(job) } else { was.call(job) }
    @committed().call(job) == call
      or (@committed().call(job) is none
        and call is some(due)
        and due <= now
        and (job == ran or @committed().run(job) == Run { phase: 0, trigger: :timed_call(due) }))
  }
}

proof fn essential_jobs_are_few(plan: Plan, set: JobSet, limit: Int) {
  require 0 <= limit <= max_jobs
  require every job: JobId {
    if set.has(job) {
      job < plan.jobs.size and plan.jobs[job].importance is :essential
    }
  }

  claim set.count_below(limit)
    <= plan.jobs[..min(limit, plan.jobs.size)].count(job => job.importance is :essential)

  if limit > 0 { essential_jobs_are_few(plan, set, limit - 1) }
}

// Of the first `limit` jobs, none holds more than its share of the slots, and `job` holds less.
proof fn shares_leave_a_slot(plan: Plan, slots: Slots, job: JobId, limit: Int) {
  require 0 <= limit <= max_jobs, job < plan.jobs.size
  require every other: JobId {
    held = Int(slots.running.has(other)) + slots.queued_for[other] + Int(other == job)
    held <= if other < plan.jobs.size { plan.jobs[other].most_slots() } else { 0 }
  }

  claim slots.running.count_below(limit) + slots.queued_for[..limit].sum() + Int(job < limit)
    <= plan.jobs[..min(limit, plan.jobs.size)].sum(declared => declared.most_slots())

  if limit > 0 { shares_leave_a_slot(plan, slots, job, limit - 1) }
}

proof fn essential_counts_agree(dispatcher: Dispatcher, plan: Plan, limit: Int) {
  require is_dispatcher_for(dispatcher, plan), 0 <= limit <= plan.jobs.size

  claim dispatcher.contenders[..limit].count(contender => contender.is_essential)
    == plan.jobs[..limit].count(job => job.importance is :essential)

  if limit > 0 { essential_counts_agree(dispatcher, plan, limit - 1) }
}

proof fn returning_runs_agree<M: Memory + Owned>(system: Executive<M>, runs: JobSet, limit: Int) {
  require system.is_valid(), 0 <= limit <= max_jobs
  require every job: JobId { runs.has(job) == system.has_returning_run(job) }

  claim runs.count_below(limit) == system.count_returning_runs(limit)

  if limit > 0 { returning_runs_agree(system, runs, limit - 1) }
}
