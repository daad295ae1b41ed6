import executive { ClockError, Job, Memory, MemoryError, Plan, Ram }
import sim
import tasks
import ../core/checked_word
import ../core/journal_layout
import ../core/phase_table
import ./helpers {
  BackedRam, Battery, Cells, appender, cell_addresses, overflow, plan_of, request_all, started,
}

fn plan() -> Plan {
  Plan { ..plan_of([appender([1, 2]), appender([3], importance: :optional(1))]), log_size: 2 }
}

// A memory with a logged restart, and a job that's between its phases.
fn used_memory() -> Ram {
  var system = started(plan())
  _ = overflow(edit system, 0)
  _ = system.step(0)
  system.into_memory().latest
}

// Resumes, reads the log, finishes the work and returns its result.
fn outcome(take ram: Ram) -> Int {
  var system = executive.resume(plan(), ram, now: 0)
  expect system.explain(1).starts_with("Restart 1 ")
  while system.step(5000) is not none {}
  system.result(0)
}

test "between commits, a flipped bit does no harm anywhere but in a result" {
  sound = used_memory()
  var harmful = List<u64>()
  for address, word in sound.words {
    var ram = copy sound
    ram.words[address] ^= 1 << 17
    if outcome(ram) != 12 { harmful.push(word) }
  }

  expect harmful == [1]
}

test "nonsense that passes the checksums may be refused, but never causes a panic" {
  value = each(9, 40, 99, 300, 1 << 40)
  nonsense = checked_word.encode(value)
  sound = used_memory()
  var refusals = 0, late_times = List<Int>()

  // Every pair of words is tried, so both copies of each cell are among them.
  for first in 0..sound.words.size {
    for second in 0..first {
      var ram = copy sound
      ram.words[first] = nonsense
      ram.words[second] = nonsense
      _ = outcome(ram) catch error {
        match error {
          MemoryError(_) => refusals += 1
          ClockError(:went_back(time)) => late_times.push(time)
          else => fail error
        }
      }
    }
  }

  expect refusals > 0

  // Just one pair holds the time of the last commit.
  expect late_times == [value]
}

test "a recall that needs a damaged table fails as a request does, and changes nothing" {
  // The first fails its checksum. The second passes, and is a phase that the job doesn't have.
  nonsense = each(checked_word.encode(1) ^ 1, checked_word.encode(phase_table.encode_optional(7)))
  with Battery = Cells { ram: used_memory() } {
    var system = executive.resume(plan(), BackedRam {}, now: 0)

    (first, second) = cell_addresses(plan(), phase_table.Cell.phase(1).position())
    for address in [first, second] { Battery.poke(address, nonsense) }
    damaged = copy Battery.ram

    expect system.recall(0, now: 0) == :kept
    expect system.recall(1, now: 0) fails :damaged
    expect system.shed.has(1) and Battery.ram == damaged

    for _ in 0..system.free_slots() { _ = system.request(0, now: 0) }
    expect system.request(0, now: 0) fails :damaged
  }
}

// A memory that has stopped taking writes.
type StuckRam { ram: Ram }

StuckRam is Memory {
  fn size(self) -> Size { @ram.words.size }
  fn load(self, address: Size) -> u64 { @ram.words[address] }
  fn store(edit self, _address: Size, _word: u64) {}
}

test "a memory that ignores writes makes a call fail, where it could restart forever" {
  jobs = [
    Job { ..appender([1]), first_call: 5 },
    appender([2], importance: :optional(1)),
    appender([3], importance: :optional(2)),
    appender([4], importance: :optional(2)),
  ]

  // Each restart finds the same table, and sheds only job 1, which frees no slot.
  crowded = plan_of(jobs, slots: 2)
  var sound = started(crowded)
  request_all(edit sound, [2, 3])
  var system = executive.resume(crowded, StuckRam { ram: sound.memory().latest }, now: 0)
  if each(true, false) {
    expect system.request(0, now: 0) fails :damaged
  } else {
    expect system.step(5) fails :damaged
  }
}

// A memory with one bit that always reads as 1. Like hardware, it wouldn't refuse a stray write.
type WornRam { ram: Ram, worn_address: Size, worn_bit: Int }

WornRam is Memory {
  fn size(self) -> Size { @ram.words.size }

  fn load(self, address: Size) -> u64 {
    @ram.words[address] | (u64(Int(address == @worn_address)) << @worn_bit)
  }

  fn store(edit self, address: Size, word: u64) {
    expect address < @size()
    @ram.words[address] = word
  }
}

// Starts, runs, overflows and resumes. Any of that may be refused, or may panic.
fn use_worn_memory(worn_address: Size, worn_bit: Int) {
  sim.allow_panics(1)
  tasks.isolated(() => {
    memory = WornRam { ram: Ram(plan().memory_size()), worn_address, worn_bit }
    var system = executive.start(plan(), memory)
    for _ in 0..5 { _ = system.request(0, now: 0) }
    _ = system.step(0)
    system = executive.resume(plan(), system.into_memory(), now: 0)
    _ = system.step(5000)
  }) catch _ {}
}

test "a stuck bit in the journal doesn't send a write outside the memory" {
  use_worn_memory(worn_address: journal_layout.entries_at, worn_bit: 10)
}

test "no stuck bit in any word sends a write outside the memory" {
  use_worn_memory(each(0..plan().memory_size()), each(0, 1, 2, 3, 4, 5, 6, 16, 17, 40, 55, 63))
}
