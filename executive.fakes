// A memory that remembers each write, so that a test can see what a reset would have left behind
// at any point.
pub type RecordingRam { first: Ram, pub readonly latest: Ram, writes: List<(Size, u64)> = [] }

pub fn RecordingRam.new(ram: Ram) -> RecordingRam { RecordingRam { first: ram, latest: ram } }

pub RecordingRam is Memory {
  spec fn contents(self) -> [u64] { @latest.words }
  fn size(self) -> Size { @latest.words.size }
  fn load(self, address: Size) -> u64 { @latest.words[address] }

  fn store(edit self, address: Size, word: u64) {
    @latest.words[address] = word
    @writes.push((address, word))
  }
}

pub fn RecordingRam.write_count(self) -> Size { @writes.size }

// Returns the memory as it was after the first `count` writes.
pub fn RecordingRam.after_writes(self, count: Size) -> Ram {
  var ram = @first
  for (address, word) in @writes[..count] { ram.words[address] = word }
  ram
}

// Returns every state that the memory has been in, oldest first, from its `from`th write on.
pub fn RecordingRam.history(self, from: Size = 0) -> List<Ram> {
  List.filled_by(@writes.size + 1 - from, index => @after_writes(from + index))
}
