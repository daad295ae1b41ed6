// `resume` refuses a clock that has gone back.

import executive
import ./flights { flown, navigation_with }

test "a clock that starts again from 0 is refused" {
  plan = navigation_with([])
  system = flown(plan, until: 1000)
  expect system.result(0) == 100
  expect executive.resume(plan, system.into_memory(), now: each(0, 989)) fails _
}

test "the time of the last commit is 0 after a start" {
  plan = navigation_with([])
  expect executive.resume(plan, flown(plan, until: 0).into_memory(), now: 0).restart_count == 1
}
