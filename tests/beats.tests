// A request doesn't move a periodic job's beat.

import executive { Job, Stage }
import ./flights { flown, navigation_with, slow_gauges }

test "three requests don't bunch staggered gauges together" {
  var system = flown(slow_gauges(), until: 0)
  for now in 0..20_000 {
    if [1001, 1201, 1401].find(now) is some(index) { _ = system.request(index + 2, now) }
    _ = system.step(now)
  }

  expect system.restart_count == 0
  expect List.filled_by(8, index => system.result(index + 1))
    == [100, 101, 101, 101, 100, 100, 100, 100]
  expect system.call_due(2) == 20_025
}

fn repeat(edit stage: Stage, cancels_first: Bool) {
  if cancels_first { stage.cancel_call(stage.job) }
  stage.repeat_every(200)
}

test "a requested run starts a beat if there's none, and moves it only by canceling it first" {
  (cancels_first, second_due) = each((false, 207), (true, 257))
  job = Job { name: "job", priority: 1, importance: :essential, phases: [repeat(_, cancels_first)] }
  var system = flown(navigation_with([job]), until: 0)
  for now in 0..=57 {
    if now is 7 | 57 { _ = system.request(1, now) }
    _ = system.step(now)
    if now == 7 { expect system.call_due(1) == 207 }
  }

  expect system.run_of(1) is none and system.call_due(1) == second_due
}
