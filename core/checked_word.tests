test "blank memory doesn't pass for a value" { expect decode(each(0, u64.max_value())) is none }

test "either copy stands in for one with a flipped bit" (value: Value) {
  word = encode(value)
  expect decode_copies(word, word) == value
  for bit in 0..64 {
    flipped = word ^ (u64(1) << bit)
    expect decode_copies(flipped, word) == value
    expect decode_copies(word, flipped) == value
    expect decode_copies(flipped, flipped) is none
  }
}

test "two sound copies that differ are not believed" {
  expect decode_copies(encode(1), encode(2)) is none
}
