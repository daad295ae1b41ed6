import random
import ../executive { Ram, RecordingRam }
import ./journal_layout { entries_at }

const signature = 77

type Address = Int where 0 <= it < 4
type Changes = List<(Address, u64)> where it.size <= 4

const small = Shape { capacity: 4, data_size: 4 }

fn format(ram: Ram, words: [u64], shape: Shape = small) -> RecordingRam {
  var journal = Journal<RecordingRam>.erase(RecordingRam(ram), shape, signature)
  for address, word in words { journal.stage(address, word) }
  journal.commit()
  journal.sign()
  journal.into_memory()
}

fn formatted() -> Ram { format(Ram(small.memory_size()), [0, 1, 2, 3]).latest }

fn recovered_data(take ram: Ram, shape: Shape = small) -> List<u64> {
  journal = Journal<Ram>.recover(ram, shape, signature)
  List.filled_by(shape.data_size, address => journal.load(address))
}

// This makes no writes, where `recover` would.
fn opened(ram: Ram, shape: Shape) -> Journal<RecordingRam> {
  Journal { memory: WatchedMemory<RecordingRam>.new(RecordingRam(ram), shape, signature) }
}

fn history_of_commit(changes: Changes) -> List<Ram> {
  var journal = opened(formatted(), small)
  for (address, word) in changes { journal.stage(address, word) }
  journal.commit()
  journal.inner().history()
}

test "a commit is all or nothing, even if its recovery is interrupted too" (changes: Changes) {
  before: List<u64> = [0, 1, 2, 3]
  var after = copy before
  for (address, word) in changes { after[address] = word }

  for writes, interrupted in history_of_commit(changes) {
    expected = if writes >= 2 * changes.size + 2 { after } else { before }
    ram = Journal<RecordingRam>.recover(RecordingRam(interrupted), small, signature).into_memory()
    for interrupted_again in ram.history() { expect recovered_data(interrupted_again) == expected }
  }
}

// A journal's capacity and its data's size differ here, so that mixing them up would show.
test "commits of any size are all or nothing, one after another" (seed: u32) {
  var rng = random.new(seed)
  (capacity, size) = (1 + rng.below(40), 1 + rng.below(40))
  shape = Shape { capacity, data_size: size }
  var ram = format(Ram(shape.memory_size()), [], shape).latest, before = List.filled(size, u64(0))

  for count in [capacity, rng.below(capacity), 0, rng.below(capacity)] {
    var journal = opened(ram, shape), after = copy before
    for _ in 0..count {
      (address, word) = (rng.below(size), u64(rng.below(1 << 62)))
      journal.stage(address, word)
      after[address] = word
    }

    journal.commit()
    for writes, interrupted in journal.inner().history() {
      expect recovered_data(interrupted, shape)
        == if writes >= 2 * count + 2 { after } else { before }
    }

    ram = journal.inner().latest
    before = after
  }
}

test "a commit is all or nothing with one copy of the signature or the mark damaged" {
  address = each(0..entries_at)
  var outcomes = List<List<u64>>(), history = history_of_commit([(0, 8), (3, 9)])
  for edit ram in history {
    ram.words[address] ^= 1 << 16
    outcomes.push(recovered_data(ram))
  }

  outcomes.dedup()
  expect outcomes == [[0, 1, 2, 3], [8, 1, 2, 9]]
}

test "formatting that's cut short leaves the old data or the new, or is refused" {
  ram = format(formatted(), [5, 5, 5, 5])
  var outcomes = ram.history().map(cut => recovered_data(cut) catch :not_formatted { [] })
  outcomes.dedup()
  expect outcomes == [[0, 1, 2, 3], [], [5, 5, 5, 5]]
}

test "a memory that's blank or too small is refused" {
  expect recovered_data(Ram(16)) fails :not_formatted
  expect recovered_data(Ram(15)) fails :too_small(16)
  expect Journal<Ram>.erase(Ram(15), small, signature) fails :too_small(16)
}

test "a journal that makes no sense is refused" {
  one = checked_word.encode(1)
  too_many = checked_word.encode(5)
  (mark, address) = each((u64(0), 0), (too_many, 0), (one, 4))

  var ram = formatted()
  ram.words[mark_at..entries_at].fill(mark)
  ram.words[entries_at] = u64(address)
  expect recovered_data(ram) fails :damaged
}

test "a mark whose copies count different commits is refused" {
  var ram = formatted()
  ram.words[mark_at] = checked_word.encode(1)
  ram.words[mark_at + 1] = checked_word.encode(2)
  expect recovered_data(ram) fails :damaged
}
