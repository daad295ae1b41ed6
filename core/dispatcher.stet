// Chooses the job to run next.
//
// Priority alone isn't enough. Urgent requests that come just as fast as they're served never fill
// the slots, so no restart sheds them, and they would hold up a less urgent essential job forever.

import ./jobs { JobId, JobSet }

const above_every_priority = 256

pub data Contender { priority: u8, is_essential: Bool, passed_over: Size = 0 }

// An essential job goes first once it has been passed over `patience` times in a row.
pub type Dispatcher { contenders: List<Contender>, patience: Size }

pub fn Dispatcher.new(take contenders: List<Contender>, patience: Size) -> Dispatcher {
  Dispatcher { contenders, patience }
}

// A tie goes to the job that has waited longest, and then to the one that's first in the plan.
pub fn Dispatcher.choose(edit self, ready: JobSet) -> JobId? {
  var chosen: JobId? = none, best = (-1, 0)
  for job in ready.iter() {
    edit contender = @contenders[job]
    rank = (contender.urgency(@patience), Int(contender.passed_over))
    if rank > best {
      chosen = job
      best = rank
    }

    contender.passed_over += 1
  }

  winner = try chosen
  @contenders[winner].passed_over = 0
  winner
}

fn Contender.urgency(self, patience: Size) -> Int {
  if @is_essential and @passed_over >= patience { above_every_priority } else { @priority }
}
