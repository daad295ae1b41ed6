// The memory that outlives a restart.

// Words that keep their values through a reset, such as battery-backed RAM. A reset may come
// between any two writes, but each write has to land whole, and in the order that it was made.
//
// The package's proofs cover the words that `contents` lists, which have to keep the claims below.
// It's never run, and a memory that can't be proved, such as one in hardware, can leave it out.
pub trait Memory {
  spec contents(self) -> [u64] { [] }

  size(self) -> Size
    claim result >= @contents().size

  load(self, address: Size) -> u64
    claim if address < @contents().size { result == @contents()[address] }

  store(edit self, address: Size, word: u64)
    claim if address < (old self).contents().size {
      @contents() == (old self).contents().with_item_at(address, word)
    }
}

// Ordinary memory. To simulate a reset, drop everything else and keep this.
pub data Ram { words: List<u64> }

pub fn Ram.new(size: Size) -> Ram { Ram { words: List.filled(size, u64(0)) } }

pub Ram is Memory {
  spec fn contents(self) -> [u64] { @words }
  fn size(self) -> Size { @words.size }
  fn load(self, address: Size) -> u64 { @words[address] }
  fn store(edit self, address: Size, word: u64) { @words[address] = word }
}

pub type MemoryError =
  | too_small(Size)  // It holds the number of words that are needed.
  | not_formatted
  | damaged

MemoryError is Shown {
  fn text(self) -> LogLine {
    match self {
      :too_small(needed) => "the plan needs {needed} words of memory"
      :not_formatted => "the memory is blank, or was set up for another plan"
      :damaged => "the memory is damaged beyond repair"
    }
  }
}
