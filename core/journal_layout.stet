// Where the journal keeps its words, and what a reset would make of them. In each spec function,
// `words` is all of the memory.
//
//     signature (twice) | commit mark (twice) | entries (address, word) | data

part proofs/journal_layout

import ./checked_word { Value }

pub const signature_at = 0
pub const mark_at = 2
pub const entries_at = 4

// One commit may have up to `capacity` entries.
pub data Shape { capacity: Size, data_size: Size }

pub fn Shape.memory_size(self) -> Size { @data_at() + @data_size }
pub fn Shape.data_at(self) -> Size { entry_at(@capacity) }
pub fn entry_at(index: Size) -> Size { entries_at + 2 * index }

// Reads the commit mark from its two copies, and returns none if it can't be believed. Entries are
// only copied while both copies count them. So if either says 0 the data is whole, and the other
// may be damage that would replay what's left of an earlier commit.
pub fn decode_mark(first: u64, second: u64) -> Value? {
  if checked_word.decode(first) == 0 or checked_word.decode(second) == 0 { return 0 }
  checked_word.decode_copies(first, second)
}

// The data that a reset would lead to, or none if the memory would be refused.
pub spec fn Shape.outcome(self, words: [u64], signature: Value) -> [u64]? {
  if is_signed(words, signature) and @is_recoverable(words) { @recovered(words) } else { none }
}

pub spec fn Shape.recovered(self, words: [u64]) -> [u64] {
  require @is_recoverable(words)

  claim result.size == @data_size

  replayed(@data(words), entries(words, marked_count(words) else 0))
}

pub spec fn Shape.is_recoverable(self, words: [u64]) -> Bool {
  @fits(words)
    and marked_count(words) is some(count)
    and count <= @capacity
    and @are_in_range(words, count)
}

// No commit is in progress, though words may be staged.
pub spec fn Shape.is_idle(self, words: [u64], staged: Int) -> Bool {
  @fits(words)
    and holds_twice(words, mark_at, 0)
    and 0 <= staged <= @capacity
    and @are_in_range(words, staged)
}

pub spec fn holds_twice(words: [u64], address: Size, value: Value) -> Bool {
  address + 1 < words.size
    and checked_word.decode(words[address]) == value
    and checked_word.decode(words[address + 1]) == value
}

pub spec fn is_signed(words: [u64], signature: Value) -> Bool {
  words.size >= mark_at
    and (checked_word.decode(words[signature_at]) == signature
      or checked_word.decode(words[signature_at + 1]) == signature)
}

pub spec fn Shape.fits(self, words: [u64]) -> Bool {
  entries_at + 2 * @capacity + @data_size <= words.size
}

pub spec fn Shape.data(self, words: [u64]) -> [u64] {
  require @fits(words)

  words[entries_at + 2 * @capacity..entries_at + 2 * @capacity + @data_size]
}

pub spec fn marked_count(words: [u64]) -> Value? {
  require words.size >= entries_at

  decode_mark(words[mark_at], words[mark_at + 1])
}

pub spec fn Shape.are_in_range(self, words: [u64], count: Int) -> Bool {
  entries_at + 2 * count <= words.size
    and every index in 0..count { entry(words, index).address < @data_size }
}

pub spec data Entry { address: u64, word: u64 }

pub spec fn entry(words: [u64], index: Int) -> Entry {
  require 0 <= index, entries_at + 2 * index + 1 < words.size

  Entry { address: words[entries_at + 2 * index], word: words[entries_at + 2 * index + 1] }
}

pub spec fn entries(words: [u64], count: Int) -> [Entry] {
  require 0 <= count, entries_at + 2 * count <= words.size

  claim result.size == count
  claim every index in 0..count { result[index] == entry(words, index) }

  if count == 0 { [] } else { entries(words, count - 1) + [entry(words, count - 1)] }
}

pub spec fn replayed(data: [u64], list: [Entry]) -> [u64] {
  claim result.size == data.size

  last = list.last() else return data
  earlier = replayed(data, list[..list.size - 1])
  if last.address >= data.size { return earlier }
  earlier.with_item_at(Int(last.address), last.word)
}
