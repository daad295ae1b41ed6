// The job slots. Each holds either a run, or a request that's waiting to start one.

import ./jobs { JobId, JobSet, Run, max_jobs }
import ./restart_log { Discarded }

data Request { job: JobId, input: u32 }

// Runs are stored by job, so that finding one takes no search, but they count against `capacity`.
pub type Slots {
  pub readonly capacity: Size,
  pub readonly running: JobSet = JobSet(),
  runs: [Run; max_jobs] = [Run { phase: 0, trigger: :request(0) }; max_jobs],
  // The first `queued` items are in use, oldest first.
  queue: List<Request>,
  pub readonly queued: Size = 0,
  // The jobs that have requests in the queue, and how many each has.
  pub readonly waiting: JobSet = JobSet(),
  pub readonly queued_for: [Size; max_jobs] = [0; max_jobs],
}
  claim @queued == @queued_for.sum()
  claim every job: JobId { @waiting.has(job) == (@queued_for[job] > 0) }

pub fn Slots.new(capacity: Size) -> Slots {
  Slots { capacity, queue: List.filled(capacity, Request { job: 0, input: 0 }) }
}

pub fn Slots.free(self) -> Size { @capacity - @running.size() - @queued }

pub fn Slots.run(self, job: JobId) -> Run? {
  if @running.has(job) { @runs[job] } else { none }
}

pub fn Slots.start(edit self, job: JobId, run: Run) {
  require @free() > 0, not @running.has(job)

  claim @capacity == old @capacity and @queued == old @queued
  claim every other: JobId {
    @run(other) == if other == job { run } else { (old self).run(other) }
  }

  @running.add(job)
  @runs[job] = run
}

// With none, the run has ended and its slot is freed.
pub fn Slots.set_phase(edit self, job: JobId, phase: Size?) {
  claim @capacity == old @capacity
  claim every other: JobId { other == job or @run(other) == (old self).run(other) }
  claim if (old self).run(job) is some(run) { @run(job) == run.moved_to(phase) }

  if phase is some(next) { @runs[job].phase = next } else { @running.remove(job) }
}

pub fn Slots.enqueue(edit self, job: JobId, input: u32) {
  require @free() > 0

  claim @queued == old @queued + 1
  claim every other: JobId {
    @queued_for[other] == (old @queued_for)[other] + Int(other == job)
  }

  @queue[@queued] = Request { job, input }
  @queued += 1
  @queued_for[job] += 1
  @waiting.add(job)
}

// Frees the slot of a job's oldest queued request, and returns its input.
pub fn Slots.dequeue(edit self, job: JobId) -> u32? {
  claim @capacity == old @capacity and @running == old @running and @runs == old @runs
  claim @queued == old @queued - Int(result is not none)
  claim every other: JobId {
    @queued_for[other] == (old @queued_for)[other] - Int(other == job and result is not none)
  }

  found = try @queue[..@queued].find_where(request => request.job == job)
  input = @queue[found].input
  @queued -= 1
  @queued_for[job] -= 1
  if @queued_for[job] == 0 { @waiting.remove(job) }
  for index in found..@queued { @queue[index] = @queue[index + 1] }
  input
}

// Sums up the requests that a wipe would discard. A tie for the busiest job goes to the first.
pub fn Slots.backlog(self) -> Discarded? {
  if @queued == 0 { return none }

  var busiest_job: JobId = 0
  for job in @waiting.iter() {
    if @queued_for[job] > @queued_for[busiest_job] { busiest_job = job }
  }

  Discarded { total: @queued, busiest_job, for_busiest_job: @queued_for[busiest_job] }
}

pub fn Slots.wipe(edit self) {
  claim every job: JobId { @queued_for[job] == 0 }

  @running = JobSet()
  @queued = 0
  @waiting = JobSet()
  @queued_for = [0; max_jobs]
}
