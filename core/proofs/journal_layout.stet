part of journal_layout

// Replaying the entries hides whatever was in the places that they name.
proof fn replay_overwrites(data: [u64], other: [u64], list: [Entry], address: Int) {
  require data.size == other.size, 0 <= address < data.size
  require data[address] == other[address] or any listed in list { listed.address == address }

  claim replayed(data, list)[address] == replayed(other, list)[address]

  if list.last() is some(last) and last.address != address {
    replay_overwrites(data, other, list[..list.size - 1], address)
  }
}

// While the mark is set, it doesn't matter what's in the place of one of its entries.
pub proof fn copying_is_unseen(shape: Shape, words: [u64], count: Int, index: Int, word: u64) {
  require shape.is_recoverable(words), marked_count(words) == count, 0 <= index < count

  spec place = entries_at + 2 * shape.capacity + Int(entry(words, index).address)
  spec written = words.with_item_at(place, word)

  claim shape.is_recoverable(written) and shape.recovered(written) == shape.recovered(words)

  list = entries(words, count)
  prove every address in 0..shape.data_size {
    replayed(shape.data(written), list)[address] == replayed(shape.data(words), list)[address]
  } by {
    replay_overwrites(shape.data(written), shape.data(words), list, address)
  }
}

pub spec fn is_same_past_header(shape: Shape, words: [u64], other: [u64]) -> Bool {
  shape.fits(words)
    and shape.fits(other)
    and shape.data(words) == shape.data(other)
    and every count in 0..=shape.capacity {
      entries(words, count) == entries(other, count)
        and shape.are_in_range(words, count) == shape.are_in_range(other, count)
    }
}

pub proof fn header_is_apart(shape: Shape, words: [u64], address: Int, word: u64) {
  require shape.fits(words), 0 <= address < entries_at

  claim is_same_past_header(shape, words.with_item_at(address, word), words)
}

// With no mark set, neither word of a new entry changes the data or the earlier entries.
pub proof fn staging_is_unseen(shape: Shape, words: [u64], staged: Int, address: Size, word: u64) {
  require shape.is_idle(words, staged), staged < shape.capacity, address < shape.data_size

  spec halfway = words.with_item_at(entries_at + 2 * staged, u64(address))
  spec written = halfway.with_item_at(entries_at + 2 * staged + 1, word)

  claim shape.is_idle(halfway, staged) and shape.data(halfway) == shape.data(words)
  claim shape.is_idle(written, staged + 1) and shape.data(written) == shape.data(words)
  claim entries(written, staged) == entries(words, staged)
}
