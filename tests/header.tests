// The journal's header is kept twice, so damage to one copy between commits does no harm.

import executive { Job, Plan, Ram, RecordingRam, Stage }
import ../core/checked_word
import ../core/journal_layout { entries_at }
import ./helpers { rest }

fn count(edit stage: Stage) { stage.add(0, 1) }

fn plan() -> Plan {
  phases: List<fn(edit Stage)> = [count, count, count]
  counter = Job { name: "counter", priority: 1, importance: :essential, phases }
  idle = Job { name: "idle", priority: 1, importance: :optional(1), phases: [rest] }
  Plan { jobs: [counter, idle, idle, idle], slots: 4, results: 1, calm_period: 500 }
}

// The reset's commit is longer than the later ones, so some of its entries are still in the
// journal.
fn counted_to_three() -> RecordingRam {
  var system = executive.start(plan(), RecordingRam(Ram(plan().memory_size())))
  _ = system.request(0, now: 0)
  _ = system.step(0)
  system = executive.resume(plan(), system.into_memory(), now: 1)
  for now in 1..=2 { _ = system.step(now) }
  expect system.result(0) == 3
  system.into_memory()
}

fn expect_no_harm(address: Size, flipped_bits: u64) {
  var ram = counted_to_three().latest
  ram.words[address] ^= flipped_bits
  var system = executive.resume(plan(), ram, now: 10)
  expect system.step(10) is none and system.result(0) == 3
}

test "two flipped bits that pass the commit mark's checksum repeat no phase" {
  expect_no_harm(address: 2, flipped_bits: (1 << 5) | (1 << 21))
}

test "no count in the header that passes its checksum repeats a phase" {
  (address, value) = (each(0..entries_at), each(0..64))
  expect_no_harm(address, counted_to_three().latest.words[address] ^ checked_word.encode(value))
}

test "one flipped bit in the header repeats no phase" {
  expect_no_harm(each(0..entries_at), flipped_bits: u64(1) << each(0..64))
}

test "a memory that an earlier version left still resumes, wherever the reset struck" {
  var digest: u64 = 0, results = List<Int>()
  for ram in counted_to_three().history() {
    for word in ram.words { digest = (digest ^ word) *% 0x100_0000_01b3 }
    var system = executive.resume(plan(), ram, now: 10) catch :not_formatted {
      expect results.is_empty()
      continue
    }

    while system.step(10) is not none {}
    results.push(system.result(0))
  }

  // Every version with this layout gives this digest, so these are the memories that they leave.
  expect digest == 7_522_858_041_266_320_541
  results.dedup()
  expect results == [0, 3]
}
