// Chooses the job to run next.
//
// Priority alone isn't enough. Urgent requests that come just as fast as they're served never fill
// the slots, so no restart sheds them, and they would hold up a less urgent essential job forever.

import ./jobs { JobId, JobSet, max_jobs }

const above_every_priority = 256

pub data Contender { priority: u8, is_essential: Bool, passed_over: Size = 0 }

// An essential job goes first once it has been passed over `patience` times in a row.
pub type Dispatcher { pub readonly contenders: List<Contender>, pub readonly patience: Size }

pub fn Dispatcher.new(take contenders: List<Contender>, patience: Size) -> Dispatcher {
  Dispatcher { contenders, patience }
}

// A tie goes to the job that has waited longest, and then to the one that's first in the plan.
pub fn Dispatcher.choose(edit self, ready: JobSet) -> JobId? {
  spec was = old self

  claim if result is some(job) { ready.has(job) } else { ready.is_empty() }
  claim @has_same_jobs(was)

  // An essential job that's passed over gets closer to its turn.
  claim every job: JobId {
    if ready.has(job) and result != job and was.is_essential(job) {
      @longest_wait(job) < was.longest_wait(job)
    }
  }

  var chosen: JobId? = none, best = (-1, 0)
  for job in ready.iter() {
    invariant every other: JobId {
      if _rest.has(other) { ready.has(other) }
    }

    invariant every other in 0..@contenders.size {
      is_done = other < max_jobs and ready.has(other) and not _rest.has(other)
      @contenders[other].passed_over == was.contenders[other].passed_over + Int(is_done)
    }

    invariant if chosen is some(leader) {
      ready.has(leader)
        and leader < @contenders.size
        and best.0 == was.contenders[leader].urgency(@patience)
        and best.1 == was.contenders[leader].passed_over
        and every other: JobId {
          if _rest.has(other) { leader < other }
        }
    } else {
      best.0 == -1
    }

    invariant every other: JobId {
      if ready.has(other) and not _rest.has(other) {
        chosen is some(leader) and (leader == other or was.outranks(leader, other))
      }
    }

    edit contender = @contenders[job]
    rank = (contender.urgency(@patience), Int(contender.passed_over))
    if rank > best {
      chosen = job
      best = rank
    }

    contender.passed_over += 1
  }

  winner = try chosen
  @contenders[winner].passed_over = 0
  prove every job: JobId {
    if ready.has(job) and job != winner and was.is_essential(job) {
      @longest_wait(job) < was.longest_wait(job)
    }
  } by {
    nobody_cuts_in(was, self, job, winner, @contenders.size)
  }

  winner
}

// It's -1 if there are no jobs.
pub fn Dispatcher.highest_urgency(self, among: JobSet) -> Int {
  var highest = -1
  for job in among.iter() { highest = max(highest, @contenders[job].urgency(@patience)) }
  highest
}

fn Contender.urgency(self, patience: Size) -> Int {
  if @is_essential and @passed_over >= patience { above_every_priority } else { @priority }
}

// The most times that an essential job can yet be passed over: what's left of its patience, and
// once for each essential job that's ahead of it.
pub spec fn Dispatcher.longest_wait(self, job: JobId) -> Int {
  require @is_essential(job)

  claim 0 <= result < @patience + @contenders.count(contender => contender.is_essential)

  max(@patience - @contenders[job].passed_over, 0) + @count_ahead(job, @contenders.size)
}

pub spec fn Dispatcher.is_essential(self, job: Int) -> Bool {
  0 <= job < @contenders.size and @contenders[job].is_essential
}

// They differ only in how long their jobs have waited.
pub spec fn Dispatcher.has_same_jobs(self, other: Dispatcher) -> Bool {
  @patience == other.patience
    and @contenders.size == other.contenders.size
    and every job in 0..@contenders.size {
      @contenders[job].is_essential == other.contenders[job].is_essential
        and @contenders[job].priority == other.contenders[job].priority
    }
}

spec fn Dispatcher.outranks(self, job: Int, other: Int) -> Bool {
  if not (0 <= job < @contenders.size and 0 <= other < @contenders.size) { return false }

  lead = @contenders[job].urgency(@patience) - @contenders[other].urgency(@patience)
  lead > 0 or (lead == 0 and @has_waited_longer(job, other))
}

spec fn Dispatcher.has_waited_longer(self, job: Int, other: Int) -> Bool {
  require 0 <= job < @contenders.size, 0 <= other < @contenders.size

  lead = @contenders[job].passed_over - @contenders[other].passed_over
  lead > 0 or (lead == 0 and job < other)
}

// How many of the first `limit` jobs are essential, and have waited longer than this one.
spec fn Dispatcher.count_ahead(self, job: JobId, limit: Int) -> Int {
  require @is_essential(job), 0 <= limit <= @contenders.size

  claim 0 <= result
  claim result + Int(job < limit) <= @contenders[..limit].count(contender => contender.is_essential)

  if limit == 0 { return 0 }
  last = limit - 1
  @count_ahead(job, last) + Int(@is_essential(last) and @has_waited_longer(last, job))
}

// While a job waits, no other gets ahead of it, and the winner falls behind it.
proof fn nobody_cuts_in(was: Dispatcher, now: Dispatcher, job: JobId, winner: JobId, limit: Int) {
  require now.has_same_jobs(was), was.is_essential(job), 0 <= limit <= was.contenders.size
  require winner < was.contenders.size, now.contenders[winner].passed_over == 0
  require now.contenders[job].passed_over == was.contenders[job].passed_over + 1
  require every other in 0..was.contenders.size {
    now.contenders[other].passed_over <= was.contenders[other].passed_over + 1
  }

  spec was_ahead =
    winner < limit and was.is_essential(winner) and was.has_waited_longer(winner, job)

  claim now.count_ahead(job, limit) + Int(was_ahead) <= was.count_ahead(job, limit)

  if limit > 0 { nobody_cuts_in(was, now, job, winner, limit - 1) }
}
