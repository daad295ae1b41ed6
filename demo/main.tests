import system { FakeLog, FakeStdout }

test "the faults cost the flight no distance, fuel or frames" {
  radar_limit: Limit? = each(none, avionics.radar_limit)
  computer = fly(is_faulty: each(true, false), radar_limit, watch: (_, _) => {})
  expect reading(computer, :meters_flown) == 3000
  expect reading(computer, :fuel_burned_ml) == 840
  expect reading(computer, :frames) == 240
}

expect fly(is_faulty: false, radar_limit: none, watch: (_, _) => {}).restart_count == 0

test "with the radar limited, only the power dip causes a restart" {
  expect fly(is_faulty: true, avionics.radar_limit, watch: (_, _) => {}).restart_count == 1
}

test "the demo blames the radar, reports the reset, and shows the counts" {
  var stdout = FakeStdout.new()
  code = with Console = edit stdout, Log = FakeLog.new() { main() }
  expect code == 0
  expect stdout.out.contains("Restart 1 at 12000: no slot was free for a request for radar.")
  expect stdout.out.contains("at 47510: the processor was reset.")
  expect stdout.out.contains("216 started, 0 waiting, 0 full, 37349 dropped, 0 shed, 0 discarded")
}
