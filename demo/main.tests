import system { FakeLog, FakeStdout }

test "the faults cost the flight no distance, fuel or frames" {
  computer = fly(is_faulty: each(true, false), watch: (_, _) => {})
  expect reading(computer, :meters_flown) == 3000
  expect reading(computer, :fuel_burned_ml) == 840
  expect reading(computer, :frames) == 240
}

expect fly(is_faulty: false, watch: (_, _) => {}).restart_count == 0

test "the demo blames the radar, and reports the reset" {
  var stdout = FakeStdout.new()
  code = with Console = edit stdout, Log = FakeLog.new() { main() }
  expect code == 0
  expect stdout.out.contains("Restart 1 at 12000: no slot was free for a request for radar.")
  expect stdout.out.contains("at 47510: the processor was reset.")
}
