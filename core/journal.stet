// Changes several words of memory so that a reset leaves either all of the changes or none.
//
// Each change is first written to a list of entries. Both copies of the commit mark then say how
// many entries there are, and only after that are they copied to their places. An entry holds the
// new word and not a difference, so recovery can copy it again however far the last attempt got.
//
// That's proved a write at a time (watched_memory.stet): a commit has at most one turning point,
// staging and recovery have none, and recovery produces just what `outcome` says that it will.

import ./checked_word { Value }
import ./journal_layout {
  Shape, copying_is_unseen, header_is_apart, is_same_past_header, staging_is_unseen, entries, entry,
  decode_mark, entry_at, holds_twice, is_signed, mark_at, marked_count, replayed, signature_at,
}
import ./memory { Memory, MemoryError }
import ./watched_memory { WatchedMemory }

// Its methods take addresses within the data.
pub type Journal<M: Memory + Owned> { memory: WatchedMemory<M>, pub readonly staged: Size = 0 }
  claim every pub method {
    if (old self).is_valid() {
      @is_valid() and @shape() == (old self).shape() and @signature() == (old self).signature()
    }
  }

// Sets all of the data to 0. From here until `sign` is called, `recover` refuses the memory, so a
// reset can't leave one that's half set up.
pub fn Journal.erase(take inner: M, shape: Shape, signature: Value) -> Journal<M> {
  spec fits = shape.fits((old inner).contents())

  claim if fits {
    succeeds and result.is_valid() and result.shape() == shape and result.staged == 0
  }

  claim if fits and succeeds { result.signature() == signature }
  claim if fits and succeeds {
    every word in result.committed() { word == 0 }
  }

  if inner.size() < shape.memory_size() { fail MemoryError.too_small(shape.memory_size()) }

  var memory = WatchedMemory<M>.new(inner, shape, signature)
  memory.store(signature_at, 0)
  memory.store(signature_at + 1, 0)
  store_twice(edit memory, mark_at, 0)
  for address in shape.data_at()..shape.memory_size() {
    invariant if fits { shape.is_idle(memory.words(), 0) }
    invariant if fits {
      every done in shape.data_at()..address { memory.words()[done] == 0 }
    }

    memory.store(address, 0)
  }

  Journal { memory }
}

pub fn Journal.sign(edit self) {
  claim if (old self).is_valid() { @is_resumable() and @committed() == (old self).committed() }
  claim @staged == old @staged

  store_twice(edit @memory, signature_at, @memory.signature)
}

// Finishes the commit that a reset interrupted, if there was one. It writes nothing if it fails.
pub fn Journal.recover(take inner: M, shape: Shape, signature: Value) -> Journal<M> {
  spec found = (old inner).contents()
  spec fits = shape.fits(found)
  spec outcome = shape.outcome(found, signature)

  claim if fits { succeeds == (outcome is not none) }
  claim if fits and succeeds {
    result.is_valid() and result.is_resumable() and result.shape() == shape and result.staged == 0
  }

  claim if fits and succeeds {
    outcome == result.committed()
      and result.signature() == signature
      and result.turning_points() == 0
  }

  if inner.size() < shape.memory_size() { fail MemoryError.too_small(shape.memory_size()) }
  if load_value(inner, signature_at) != signature
      and load_value(inner, signature_at + 1) != signature {
    fail MemoryError.not_formatted
  }

  mark = decode_mark(inner.load(mark_at), inner.load(mark_at + 1))
  count = mark else fail MemoryError.damaged
  if count > shape.capacity { fail MemoryError.damaged }
  for index in 0..count {
    invariant if fits { shape.are_in_range(found, index) }

    if inner.load(entry_at(index)) >= u64(shape.data_size) { fail MemoryError.damaged }
  }

  // These mend any damaged copies.
  var memory = WatchedMemory<M>.new(inner, shape, signature)
  prove if fits {
    shape.outcome(found, signature) is not none and marked_count(found) == count
  }

  store_twice(edit memory, signature_at, signature)
  store_twice(edit memory, mark_at, count)
  prove if fits { memory.turning_points() == 0 and memory.outcome() == outcome }
  finish_commit(edit memory, count)
  Journal { memory }
}

pub fn Journal.inner(self) -> read M { @memory.inner }
pub fn Journal.into_memory(take self) -> M { @memory.into_inner() }

// Returns the committed word, whatever has been staged since.
pub fn Journal.load(self, address: Size) -> u64 {
  require address < @memory.shape.data_size

  claim if @is_valid() { result == @committed()[address] }

  @memory.inner.load(@memory.shape.data_at() + address)
}

pub fn Journal.stage(edit self, address: Size, word: u64) {
  require address < @memory.shape.data_size, @staged < @memory.shape.capacity

  spec was = old self

  claim if was.is_valid() {
    @pending() == was.pending().with_item_at(address, word)
      and @committed() == was.committed()
      and @is_resumable() == was.is_resumable()
      and @turning_points() == was.turning_points()
  }

  proof if was.is_valid() {
    staging_is_unseen(@memory.shape, @memory.words(), @staged, address, word)
  }

  @memory.store(entry_at(@staged), u64(address))
  @memory.store(entry_at(@staged) + 1, word)
  @staged += 1
}

// The staged words count as changed once both copies of the mark are written.
pub fn Journal.commit(edit self) {
  spec was = old self

  claim @staged == 0
  claim if was.is_valid() {
    @committed() == was.pending()
      and @is_resumable() == was.is_resumable()
      and @turning_points() <= was.turning_points() + 1
  }

  store_twice(edit @memory, mark_at, @staged)

  // That was the turning point: a reset from here on would finish the commit.
  prove if was.is_valid() {
    @memory.shape.is_recoverable(@memory.words())
      and @memory.shape.recovered(@memory.words()) == was.pending()
  }

  finish_commit(edit @memory, @staged)
  @staged = 0
}

// Copies the entries that the mark counts to their places, and then clears it.
fn finish_commit<M: Memory + Owned>(edit memory: WatchedMemory<M>, count: Size) {
  spec shape = (old memory).shape
  spec found = (old memory).words()
  spec is_marked = shape.is_recoverable(found) and marked_count(found) == count

  claim if is_marked {
    looks_the_same(memory, old memory) and shape.is_idle(memory.words(), 0)
  }

  claim if is_marked { shape.data(memory.words()) == shape.recovered(found) }

  for index in 0..count {
    invariant if is_marked { looks_the_same(memory, old memory) }
    invariant if is_marked {
      every at in 0..shape.data_at() { memory.words()[at] == found[at] }
    }

    invariant if is_marked {
      shape.data(memory.words()) == replayed(shape.data(found), entries(found, index))
    }

    address = Size(memory.inner.load(entry_at(index)))
    word = memory.inner.load(entry_at(index) + 1)
    proof if is_marked { copying_is_unseen(shape, memory.words(), count, index, word) }
    memory.store(memory.shape.data_at() + address, word)
  }

  store_twice(edit memory, mark_at, 0)
}

fn load_value(memory: any Memory, address: Size) -> Value? {
  checked_word.decode(memory.load(address))
}

fn store_twice<M: Memory + Owned>(edit memory: WatchedMemory<M>, address: Size, value: Value) {
  spec was = old memory
  spec word = checked_word.encode(value)
  spec is_header = (address == signature_at or address == mark_at) and was.shape.fits(was.words())

  claim if is_header { is_same_past_header(was.shape, memory.words(), was.words()) }

  claim memory.shape == was.shape and memory.signature == was.signature
  claim if is_header {
    memory.words() == was.words().with_item_at(address, word).with_item_at(address + 1, word)
  }

  // At most one of the writes is a turning point, unless they replace one commit's mark by
  // another's.
  claim if is_header
      and if address == mark_at {
        value == 0 or holds_twice(was.words(), mark_at, 0) or marked_count(was.words()) == value
      } else {
        value == was.signature
      } {
    memory.turning_points() == was.turning_points() + Int(memory.outcome() != was.outcome())
  }

  memory.store(address, checked_word.encode(value))
  proof if is_header { header_is_apart(memory.shape, was.words(), address, word) }
  proof if is_header {
    header_is_apart(memory.shape, memory.words(), address + 1, word)
  }

  memory.store(address + 1, checked_word.encode(value))
}

// The claims above are written in these terms.

pub spec fn Journal.shape(self) -> Shape { @memory.shape }
pub spec fn Journal.signature(self) -> Value { @memory.signature }
pub spec fn Journal.turning_points(self) -> Int { @memory.turning_points() }

// Between calls, no commit is in progress.
pub spec fn Journal.is_valid(self) -> Bool { @shape().is_idle(@memory.words(), @staged) }

// The data that `load` reads.
pub spec fn Journal.committed(self) -> [u64] {
  require @is_valid()

  claim result.size == @shape().data_size

  @shape().data(@memory.words())
}

// The data with the staged words.
pub spec fn Journal.pending(self) -> [u64] {
  require @is_valid()

  claim result.size == @shape().data_size
  claim if @staged == 0 { result == @committed() }

  replayed(@committed(), entries(@memory.words(), @staged))
}

// Both copies of the signature are sound, so a reset now would lead to just what's committed.
pub spec fn Journal.is_resumable(self) -> Bool {
  claim if @is_valid() and result { @memory.outcome() == @committed() }

  holds_twice(@memory.words(), signature_at, @memory.signature)
}

// None of the writes since `earlier` has changed what a reset would lead to.
spec fn looks_the_same<M: Memory + Owned>(
  memory: WatchedMemory<M>,
  earlier: WatchedMemory<M>,
) -> Bool {
  memory.turning_points() == earlier.turning_points()
    and memory.shape == earlier.shape
    and memory.signature == earlier.signature
    and memory.shape.is_recoverable(memory.words())
    and memory.shape.is_recoverable(earlier.words())
    and memory.words()[signature_at] == earlier.words()[signature_at]
    and memory.words()[signature_at + 1] == earlier.words()[signature_at + 1]
    and memory.shape.recovered(memory.words()) == memory.shape.recovered(earlier.words())
}
