// Runs one phase, and commits all that it staged.

part of executive

// Runs a job's phase. If that ends its run, its next one may start.
fn Executive.take_turn(edit self, job: JobId, run: Run, now: Tick) {
  spec was = old self
  spec is_sound = was.is_valid() and was.slots.run(job) == run

  claim if is_sound and @stage.is_original() {
    @follows(was)
      and @has_run_just(Finished { job, phase: run.phase }, was.committed(), JobSet(), now)
      and @has_kept_calls(job, was.committed(), now)
      and @has_kept_gaps(was, now)
      and @committed().committed_at == now
  }

  claim @shed == was.shed and identical(@dispatcher, was.dispatcher) and @has_same_requests(was)
  claim @stage.history == was.stage.history + [(job, run.phase)]

  @run_phase(job, run, now)
  if not @slots.running.has(job) {
    @missed_work.end_run(job)
    @start_next_run(job, now)
  }
}

fn Executive.run_phase(edit self, job: JobId, run: Run, now: Tick) {
  spec was = old self

  claim if was.is_valid() and was.slots.run(job) == run and @stage.is_original() {
    @follows(was)
      and @is_one_commit_after(was)
      and is_phase_applied(@committed(), was.committed(), @stage, job)
      and @committed().committed_at == now
  }

  claim @shed == was.shed and identical(@dispatcher, was.dispatcher)
  claim @stage.history == was.stage.history + [(job, run.phase)]
  claim @missed_work.calls == was.missed_work.calls.without(@stage.called_jobs())

  @stage.run(job, run, @timers.get(job), @plan.jobs[job].phases, now)
  commit_phase(edit @saved, @stage, job, now)
  arm_calls(edit @timers, @stage, @shed)
  @missed_work.forget_calls(@stage.called_jobs())
  @slots.set_phase(job, @stage.following_phase())
}

// The results, the timed calls and the move to the next phase are one commit, so that none of them
// can happen alone.
fn commit_phase<M: Memory + Owned>(edit saved: SavedState<M>, stage: Stage, job: JobId, now: Tick) {
  spec was = old saved
  spec is_ready = was.is_settled() and lists_its_changes(stage, was.committed(), job)

  claim saved.layout == was.layout
  claim if is_ready {
    saved.is_settled()
      and saved.signature() == was.signature()
      and saved.turning_points() <= was.turning_points() + 1
      and is_phase_applied(saved.committed(), was.committed(), stage, job)
      and saved.committed().committed_at == now
  }

  for done, index in stage.changed_results() {
    invariant if is_ready {
      saved.has_only_staged(was)
        and saved.pending() == Snapshot { ..was.committed(), results: saved.pending().results }
        and every at in 0..stage.values().size {
          saved.pending().results[at] == stage.values()[at] or stage.listed()[done..].has(at)
        }
    }

    saved.stage_result(index, stage.get(index))
  }

  for called in stage.called_jobs().iter() {
    invariant every other: JobId {
      if _rest.has(other) { stage.sets_call(other) }
    }

    invariant if is_ready {
      saved.has_only_staged(was)
        and saved.pending()
          == Snapshot { ..was.committed(), rows: saved.pending().rows, results: stage.values() }
        and every other in 0..saved.layout.job_count {
          is_done = stage.sets_call(other) and not _rest.has(other)
          call_due = if is_done { stage.call_for(other) } else { was.committed().call(other) }
          saved.pending().rows[other] == Row {
            run: was.committed().run(other),
            call_due,
            gap_start: was.committed().gap_start(other),
          }
        }
    }

    saved.stage_call(called, stage.call_for(called))
  }

  saved.stage_phase(job, stage.following_phase())
  saved.commit(now)
}

// A shed job's call is kept only in the table, until the job comes back.
fn arm_calls(edit timers: Timers, stage: Stage, shed: JobSet) {
  spec was = old timers

  claim every job: JobId {
    is_set = stage.sets_call(job) and not shed.has(job)
    timers.get(job) == if is_set { stage.call_for(job) } else { was.get(job) }
  }

  for called in stage.called_jobs().without(shed).iter() {
    invariant every job: JobId {
      if _rest.has(job) { stage.sets_call(job) and not shed.has(job) }
    }

    invariant every job: JobId {
      is_set = stage.sets_call(job) and not shed.has(job) and not _rest.has(job)
      timers.get(job) == if is_set { stage.call_for(job) } else { was.get(job) }
    }

    timers.set(called, stage.call_for(called))
  }
}
