const levels: List<Level> = [7, essential_level, 0, 255, 7]

test "levels are shed from the bottom, and come back from the top" {
  var cutoff: Level = 0
  for expected in [0b00100, 0b10101, 0b11101, 0b11101] {
    cutoff = raised_cutoff(levels, cutoff)
    expect shed_jobs(levels, cutoff).bits == expected
  }

  for expected in [0b10101, 0b00100, 0, 0] {
    cutoff = lowered_cutoff(levels, cutoff)
    expect shed_jobs(levels, cutoff).bits == expected
  }
}

expect raised_cutoff([], 0) == 0 and lowered_cutoff([], 0) == 0
