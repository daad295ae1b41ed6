// What the log records about a restart, and how that's stored and explained.

import ./checked_word { Value }
import ./jobs { JobId, JobSet, Tick, max_jobs }

// Either the processor was reset, or a job's request or timed call found the slots full.
pub type Cause = reset | request(JobId) | timed_call(JobId)

// The queued requests that a restart threw away. The job that had most of them is the likely source
// of a flood, and needn't be the one that found the slots full.
pub data Discarded { total: Size, busiest_job: JobId, for_busiest_job: Size } where total > 0

pub data Restart {
  // The first restart is number 1.
  number: Size,
  at: Tick,
  cause: Cause,
  // This is none if nothing was queued, or after a reset, which leaves no trace of the queue.
  discarded: Discarded?,
  newly_shed: JobSet,
  already_shed: JobSet,
  resumed: JobSet,
  restored_calls: JobSet,
  // How many of the table's cells had one copy damaged, and were mended from the other.
  mended_cells: Size,
}

// Only damage that got past the checksums could make this false of a record.
internal fn Restart.names_only(self, known: JobSet) -> Bool {
  var named = JobSet(@newly_shed.bits | @already_shed.bits | @resumed.bits | @restored_calls.bits)
  if @cause is :request(job) | :timed_call(job) { named.add(job) }
  if @discarded is some(queue) { named.add(queue.busiest_job) }
  named.without(known).is_empty()
}

pub const record_size = 11

pub type Record = [Value; record_size]

pub fn encode(restart: Restart) -> Record {
  claim decode(result) == restart

  cause = match restart.cause {
    :request(job) => job
    :timed_call(job) => max_jobs + job
    :reset => 2 * max_jobs
  }

  [
    restart.number,
    restart.at,
    cause,
    restart.discarded?.total else 0,
    restart.discarded?.busiest_job else 0,
    restart.discarded?.for_busiest_job else 0,
    restart.newly_shed.bits,
    restart.already_shed.bits,
    restart.resumed.bits,
    restart.restored_calls.bits,
    restart.mended_cells,
  ]
}

pub fn decode(record: Record) -> Restart? {
  [number, at, cause, total, busiest, for_busiest_job, newly, already, resumed, calls, mended] =
    record
  busiest_job = try JobId.of(busiest)
  Restart {
    number,
    at: try Tick.of(at),
    cause: try decode_cause(cause),
    discarded: if total > 0 { Discarded { total, busiest_job, for_busiest_job } } else { none },
    newly_shed: JobSet(try u32.of(newly)),
    already_shed: JobSet(try u32.of(already)),
    resumed: JobSet(try u32.of(resumed)),
    restored_calls: JobSet(try u32.of(calls)),
    mended_cells: mended,
  }
}

fn decode_cause(value: Value) -> Cause? {
  match value / max_jobs {
    0 => :request(value % max_jobs)
    1 => :timed_call(value % max_jobs)
    2 => :reset
    else => none
  }
}

// Says in one line why a restart happened and what it did. `names` has each job's name.
pub fn explain(restart: Restart, names: [Text]) -> Text {
  cause = match restart.cause {
    :reset => "the processor was reset"
    :request(job) => "no slot was free for a request for {names[job]}"
    :timed_call(job) => "no slot was free for the timed call of {names[job]}"
  }

  var text = "Restart {restart.number} at {restart.at}: {cause}."
  if restart.discarded is some(queue) {
    text.add(" Discarded {queue.total.with_noun("queued request", "queued requests")}")
    text.add(" ({queue.for_busiest_job} for {names[queue.busiest_job]}).")
  }

  sets = [
    ("Shed", restart.newly_shed),
    ("Still shed", restart.already_shed),
    ("Resumed", restart.resumed),
    ("Timed calls restored", restart.restored_calls),
  ]

  for (label, listed) in sets {
    if not listed.is_empty() {
      text.add(" {label}: {listed.iter().map(job => names[job]).join(", ")}.")
    }
  }

  if restart.mended_cells > 0 {
    text.add(" Mended {restart.mended_cells.with_noun("cell", "cells")} of the phase table.")
  }

  text
}
