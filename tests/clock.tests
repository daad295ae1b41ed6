// `resume` refuses a clock that has gone back, and no other call checks the time.

import executive { Job, Stage }
import ./helpers {
  BackedRam, Battery, Cells, flight_plan, flown, job_of, navigation, navigation_job,
  navigation_with, started, with_damaged_copies,
}

test "a clock that starts again from 0 is refused, until it's set to the last commit's time" {
  plan = navigation_with([])
  system = flown(plan, until: 1000)
  expect system.result(0) == 100

  with Battery = Cells { ram: system.into_memory() } {
    for now in [0, 989] {
      expect executive.resume(plan, BackedRam {}, now) fails :went_back(990)
    }

    resumed = executive.resume(plan, BackedRam {}, now: 990)
    expect resumed.restart_count == 1 and resumed.call_due(0) == 1000
  }
}

test "the time of the last commit is 0 after a start, whatever the memory held" {
  plan = navigation_with([])
  system = executive.start(plan, flown(plan, until: each(0, 1000)).into_memory())
  expect executive.resume(plan, system.into_memory(), now: 0).restart_count == 1
}

test "after a refusal, `resume` goes as if it hadn't happened, wherever the reset struck" {
  spare = Job { ..navigation_with([]).jobs[0], importance: :optional(1) }
  plan = navigation_with([spare])
  var system = started(plan)
  _ = system.step(5)
  first_write = system.memory().write_count()
  _ = system.step(10)

  for ram in system.memory().history(from: first_write) {
    // The later `resume` has to find this damage too, or the log would lose it.
    damaged = with_damaged_copies(ram, plan, count: 1)
    with Battery = Cells { ram: damaged } {
      expect executive.resume(plan, BackedRam {}, now: 4) fails :went_back(5 | 10)
      _ = executive.resume(plan, BackedRam {}, now: 20)
      expect Battery.ram == executive.resume(plan, damaged, now: 20).into_memory()
    }
  }
}

test "memory from before commits had a time, or jobs a gap, is refused, and not misread" {
  // This is how those layouts signed the same plan.
  signature: u64 = each(17_918_339_970_354_079_511, 7_062_738_219_850_697_314)
  plan = navigation_with([])
  var ram = flown(plan, until: 0).into_memory()
  ram.words[..2].fill(signature)
  expect executive.resume(plan, ram, now: 0) fails :not_formatted
}

test "a request with an old time sets back the time of the last commit, but not a timed call" {
  plan = flight_plan([navigation_job()])
  var system = flown(plan, until: 1050)
  expect executive.resume(plan, copy system.memory(), now: 999) fails :went_back(1000)

  expect system.request(navigation, now: 10) == :started
  expect system.call_due(navigation) == 1100
  expect executive.resume(plan, copy system.memory(), now: 9) fails :went_back(10)
  expect executive.resume(plan, copy system.memory(), now: 10) succeeds
}

fn mend_beat(edit stage: Stage) { stage.call_at(navigation, 2100) }

test "a far too late step puts off a beat, until a phase sets the call again at the true time" {
  (mender, far_too_late) = (1, 1_000_000_000)
  mending = Job { ..job_of(:essential, priority: 1), phases: [mend_beat] }
  plan = flight_plan([navigation_job(), mending])
  var system = flown(plan, until: 1050)
  _ = system.step(far_too_late)
  for now in 1051..2050 { _ = system.step(now) }
  expect system.result(navigation) == 12 and system.call_due(navigation) == far_too_late + 100
  expect executive.resume(plan, copy system.memory(), now: 2050) fails :went_back(1_000_000_000)

  _ = system.request(mender, now: 2050)
  _ = system.step(2050)
  expect system.call_due(navigation) == 2100
  expect executive.resume(plan, copy system.memory(), now: 2050) succeeds

  for now in 2051..3000 { _ = system.step(now) }
  expect system.result(navigation) == 21 and system.restart_count == 0
}
