// Decides what becomes of a request: whether it starts a run, waits or is refused.

part of executive

// The claims on `request` cover this.
inline fn Executive.admit(edit self, job: JobId, now: Tick, input: u32) -> Admission {
  if @plan.jobs[job].limit is some(limit)
      and not @shed.has(job)
      and @must_wait(job, now)
      and @slots.queued_for[job] >= limit.queue_size {
    return @meet_full_queue(job, limit.when_full, input)
  }

  if not @make_room(job, :request(job), now) {
    @tallies[job].shed += 1
    return :shed
  }

  if @must_wait(job, now) {
    @slots.enqueue(job, input)
    return :queued
  }

  @start_run(job, :request(input), now)
  :started
}

fn Executive.must_wait(self, job: JobId, now: Tick) -> Bool {
  if @slots.running.has(job) { return true }

  // Only a limit can hold up a job that has no run.
  @plan.jobs[job].limit is not none and (@slots.waiting.has(job) or now < @gap_end(job))
}

// The earliest time at which a requested run may start. It can be past the clock's last tick.
fn Executive.gap_end(self, job: JobId) -> Int {
  limit = @plan.jobs[job].limit else return 0
  gap_start = @gaps.start(job) else return 0
  gap_start + limit.gap
}

// It takes no further slot, so it never causes a restart.
fn Executive.meet_full_queue(edit self, job: JobId, when_full: WhenFull, input: u32) -> Admission {
  match when_full {
    :refuse => {
      @tallies[job].full += 1
      :full
    }
    :keep_latest => {
      _ = @slots.dequeue(job) else panic("a queue that keeps the latest has room for one")
      @tallies[job].dropped += 1
      @slots.enqueue(job, input)
      :replaced
    }
  }
}
