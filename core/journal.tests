import random
import ../executive { Ram, RecordingRam }

const signature = 77

type Address = Int where 0 <= it < 4
type Changes = List<(Address, u64)> where it.size <= 4

fn new_journal() -> Journal { Journal(capacity: 4, data_size: 4) }

fn format(edit memory: any Memory, words: [u64]) {
  var journal = new_journal()
  journal.erase(edit memory)
  for address, word in words { journal.stage(edit memory, address, word) }
  journal.commit(edit memory)
  sign(edit memory, signature)
}

fn formatted() -> Ram {
  var ram = Ram(new_journal().memory_size())
  format(edit ram, [0, 1, 2, 3])
  ram
}

fn recovered_data(take ram: Ram, blank: Journal = new_journal()) -> List<u64> {
  var journal = copy blank
  journal.recover(edit ram, signature)
  List.filled_by(journal.data_size, address => journal.load(ram, address))
}

fn history_of_commit(changes: Changes) -> List<Ram> {
  var journal = new_journal(), ram = RecordingRam(formatted())
  for (address, word) in changes { journal.stage(edit ram, address, word) }
  journal.commit(edit ram)
  ram.history()
}

test "a commit is all or nothing, even if its recovery is interrupted too" (changes: Changes) {
  before: List<u64> = [0, 1, 2, 3]
  var after = copy before
  for (address, word) in changes { after[address] = word }

  for writes, interrupted in history_of_commit(changes) {
    expected = if writes > 2 * changes.size { after } else { before }
    var journal = new_journal(), ram = RecordingRam(interrupted)
    journal.recover(edit ram, signature)
    for interrupted_again in ram.history() { expect recovered_data(interrupted_again) == expected }
  }
}

// A journal's capacity and its data's size differ here, so that mixing them up would show.
test "commits of any size are all or nothing, one after another" (seed: u32) {
  var rng = random.new(seed)
  (capacity, size) = (1 + rng.below(40), 1 + rng.below(40))
  blank = Journal(capacity, data_size: size)
  var journal = copy blank, memory = Ram(blank.memory_size()), before = List.filled(size, u64(0))
  journal.erase(edit memory)
  sign(edit memory, signature)

  for count in [capacity, rng.below(capacity), 0, rng.below(capacity)] {
    var ram = RecordingRam(memory), after = copy before
    for _ in 0..count {
      (address, word) = (rng.below(size), u64(rng.below(1 << 62)))
      journal.stage(edit ram, address, word)
      after[address] = word
    }

    journal.commit(edit ram)
    for writes, interrupted in ram.history() {
      expect recovered_data(interrupted, blank) == if writes > 2 * count { after } else { before }
    }

    memory = ram.latest
    before = after
  }
}

test "a commit is all or nothing with one copy of the signature or the mark damaged" {
  address = each(0..entries_at)
  var outcomes = List<List<u64>>(), history = history_of_commit([(0, 8), (3, 9)])
  for edit ram in history {
    ram.words[address] ^= 1 << 16
    outcomes.push(recovered_data(ram))
  }

  outcomes.dedup()
  expect outcomes == [[0, 1, 2, 3], [8, 1, 2, 9]]
}

test "formatting that's cut short leaves the old data or the new, or is refused" {
  var ram = RecordingRam(formatted())
  format(edit ram, [5, 5, 5, 5])
  var outcomes = ram.history().map(cut => recovered_data(cut) catch :not_formatted { [] })
  outcomes.dedup()
  expect outcomes == [[0, 1, 2, 3], [], [5, 5, 5, 5]]
}

test "a memory that's blank or too small is refused" {
  expect recovered_data(Ram(16)) fails :not_formatted
  expect recovered_data(Ram(15)) fails :too_small(16)

  var small = Ram(15)
  expect new_journal().erase(edit small) fails :too_small(16)
}

test "a journal that makes no sense is refused" {
  one = checked_word.encode(1)
  too_many = checked_word.encode(5)
  (mark, address) = each((u64(0), 0), (too_many, 0), (one, 4))

  var ram = formatted()
  ram.words[mark_at..entries_at].fill(mark)
  ram.words[entries_at] = u64(address)
  expect recovered_data(ram) fails :damaged
}
