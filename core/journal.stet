// Changes several words of memory so that a reset leaves either all of the changes or none.
//
// Each change is first written to a list of entries. One word, the commit mark, then says how many
// entries there are, and only after that are they copied to their places. An entry holds the new
// word and not a difference, so recovery can copy it again however far the last attempt got.
//
//     signature (twice) | commit mark (twice) | entries (address, word) | data

import ./checked_word { Value }
import ./memory { Memory, MemoryError }

const signature_at = 0
const mark_at = 2
const entries_at = 4

// Its methods take addresses within the data. One commit may have up to `capacity` entries.
pub type Journal { capacity: Size, data_size: Size, staged: Size = 0 }

pub fn Journal.new(capacity: Size, data_size: Size) -> Journal { Journal { capacity, data_size } }

pub fn Journal.memory_size(self) -> Size { @data_at() + @data_size }

fn Journal.data_at(self) -> Size { entry_at(@capacity) }

fn entry_at(index: Size) -> Size { entries_at + 2 * index }

// Sets all of the data to 0. From here until `sign` is called, `recover` refuses the memory, so a
// reset can't leave one that's half set up.
pub fn Journal.erase(self, edit memory: any Memory) {
  if memory.size() < @memory_size() { fail MemoryError.too_small(@memory_size()) }

  memory.store(signature_at, 0)
  memory.store(signature_at + 1, 0)
  store_twice(edit memory, mark_at, 0)
  for address in @data_at()..@memory_size() { memory.store(address, 0) }
}

pub fn sign(edit memory: any Memory, signature: Value) {
  store_twice(edit memory, signature_at, signature)
}

// Returns the committed word, whatever has been staged since.
pub fn Journal.load(self, memory: any Memory, address: Size) -> u64 {
  require address < @data_size

  memory.load(@data_at() + address)
}

pub fn Journal.stage(edit self, edit memory: any Memory, address: Size, word: u64) {
  require address < @data_size, @staged < @capacity

  memory.store(entry_at(@staged), u64(address))
  memory.store(entry_at(@staged) + 1, word)
  @staged += 1
}

// The staged words count as changed from the first write that this makes.
pub fn Journal.commit(edit self, edit memory: any Memory) {
  store_twice(edit memory, mark_at, @staged)
  for index in 0..@staged {
    address = Size(memory.load(entry_at(index)))
    word = memory.load(entry_at(index) + 1)
    memory.store(@data_at() + address, word)
  }

  store_twice(edit memory, mark_at, 0)
  @staged = 0
}

// Finishes the commit that a reset interrupted, if there was one. It writes nothing if it fails.
pub fn Journal.recover(edit self, edit memory: any Memory, signature: Value) {
  if memory.size() < @memory_size() { fail MemoryError.too_small(@memory_size()) }
  if load_value(memory, signature_at) != signature
      and load_value(memory, signature_at + 1) != signature {
    fail MemoryError.not_formatted
  }

  // The mark's copies differ only before the first entry is copied or after the last one is, so
  // either copy leads to a whole state.
  mark = load_value(memory, mark_at) else load_value(memory, mark_at + 1)
  count = mark else fail MemoryError.damaged
  if count > @capacity { fail MemoryError.damaged }
  for index in 0..count {
    if memory.load(entry_at(index)) >= u64(@data_size) { fail MemoryError.damaged }
  }

  sign(edit memory, signature)  // This mends a damaged copy, as the commit does for the mark.
  @staged = count
  @commit(edit memory)
}

fn load_value(memory: any Memory, address: Size) -> Value? {
  checked_word.decode(memory.load(address))
}

fn store_twice(edit memory: any Memory, address: Size, value: Value) {
  word = checked_word.encode(value)
  memory.store(address, word)
  memory.store(address + 1, word)
}
