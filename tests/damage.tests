import executive { MemoryError, Plan, Ram }
import ../core/checked_word
import ./helpers { appender, overflow, plan_of, started }

fn plan() -> Plan {
  Plan { ..plan_of([appender([1, 2]), appender([3], importance: :optional(1))]), log_size: 2 }
}

// A memory with a logged restart, and a job that's between its phases.
fn used_memory() -> Ram {
  var system = started(plan())
  _ = overflow(edit system, 0)
  _ = system.step(0)
  system.into_memory().latest
}

// Resumes, reads the log, finishes the work and returns its result.
fn outcome(take ram: Ram) -> Int {
  var system = executive.resume(plan(), ram, now: 0)
  expect system.explain(1).starts_with("Restart 1 ")
  while system.step(5000) is not none {}
  system.result(0)
}

test "between commits, a flipped bit does no harm anywhere but in a result" {
  sound = used_memory()
  var harmful = List<u64>()
  for address, word in sound.words {
    var ram = copy sound
    ram.words[address] ^= 1 << 17
    if outcome(ram) != 12 { harmful.push(word) }
  }

  expect harmful == [1]
}

test "nonsense that passes the checksums may be refused, but never causes a panic" {
  nonsense = checked_word.encode(each(9, 40, 99, 300, 1 << 40))
  sound = used_memory()
  var refusals = 0

  // Every pair of words is tried, so both copies of each cell are among them.
  for first in 0..sound.words.size {
    for second in 0..first {
      var ram = copy sound
      ram.words[first] = nonsense
      ram.words[second] = nonsense
      _ = outcome(ram) catch MemoryError(_) { refusals += 1 }
    }
  }

  expect refusals > 0
}
