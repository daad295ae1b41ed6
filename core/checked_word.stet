// Words that show when they've been damaged. Each has a 48-bit value and a 16-bit checksum.

must not panic

pub type Value = Int where 0 <= it < 1 << 48

// Without this, a word of all zeros or all ones would pass, and blank memory is full of those.
const checksum_seed: u64 = 0xa55a

fn checksum(bits: u64) -> u64 {
  (bits ^ (bits >> 16) ^ (bits >> 32) ^ checksum_seed) & 0xffff
}

pub fn encode(value: Value) -> u64 {
  claim decode(result) == value

  (u64(value) << 16) | checksum(u64(value))
}

// Returns none if the word is damaged.
pub fn decode(word: u64) -> Value? {
  if (word & 0xffff) == checksum(word >> 16) { Int(word >> 16) } else { none }
}

// Reads a value that was stored twice. Returns none if both copies are damaged, or if both look
// sound and yet differ, since nothing then says which to believe.
pub fn decode_copies(first: u64, second: u64) -> Value? {
  value = decode(first) else return decode(second)
  if first == second or decode(second) is none { value } else { none }
}

// Any damage within 16 neighboring bits is noticed.
pub proof fn a_burst_is_noticed(value: Value, burst: u16, shift: Int) {
  require burst != 0, 0 <= shift <= 48

  claim decode(encode(value) ^ (u64(burst) <<% shift)) is none
}

// Whatever happens to one copy, the answer is never a wrong value, and it's the right one if the
// damage is noticed.
pub proof fn one_bad_copy_never_misleads(value: Value, bad: u64) {
  claim decode_copies(encode(value), bad) == decode_copies(bad, encode(value))
  claim if decode_copies(bad, encode(value)) is some(found) { found == value }
  claim if decode(bad) is none { decode_copies(bad, encode(value)) == value }
}
