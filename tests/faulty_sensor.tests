// Flights in which a sensor floods the executive, with and without a limit.

import executive { Executive, Job, Limit, Plan, Ram, RequestCounts, Stage, Tick }
import ./helpers { flown, repeat, rest }

const sensor = 2
const keypad = 4

// Each job counts its finished runs in a result of its own.
fn finish(edit stage: Stage, period: Tick?) {
  stage.add(stage.job, 1)
  if period is some(ticks) { stage.repeat_every(ticks) }
}

fn job(name: Str, priority: u8, first_call: Tick? = none, period: Tick? = none) -> Job {
  Job { name, priority, importance: :essential, phases: [rest, finish(_, period)], first_call }
}

// It lasts a minute, and the sensor is essential.
fn flooded_flight(limit: Limit?) -> Executive<Ram> {
  var navigation = job("navigation", 20, first_call: 500, period: 1000)
  navigation.phases.insert(0, rest)
  jobs = [
    navigation,
    job("display", 10, first_call: 0, period: 250),
    Job { ..job("sensor", 30), limit },
    Job { ..job("weather", 5, first_call: 0, period: 2000), importance: :optional(1) },
    job("keypad", 15),
  ]

  plan = Plan { jobs, slots: 6, results: jobs.size, calm_period: 6000, patience: 8 }
  var system = executive.start(plan, Ram(plan.memory_size()))
  for now in 0..60_000 by 10 {
    if now % 1000 == 300 {
      for _ in 0..3 { _ = system.request(keypad, now) }
    }

    for _ in 0..25 { _ = system.request(sensor, now) }
    _ = system.step(now)
  }

  system
}

test "with no limit, the sensor costs the keypad and weather their runs" {
  system = flooded_flight(limit: none)
  expect system.restart_count == 39_419
  expect system.result(keypad) == 60 and system.result(3) == 0
  expect system.counts(sensor).total() == 150_000 and system.counts(keypad).total() == 180
}

test "with a limit, it costs the others nothing" {
  system = flooded_flight(Limit { queue_size: 1, when_full: :keep_latest, gap: 100 })
  expect system.restart_count == 0
  expect List.filled_by(5, index => system.result(index)) == [60, 240, 600, 30, 180]
  expect system.counts(sensor) == RequestCounts { started: 600, waiting: 1, dropped: 149_399 }
}

fn advance(edit stage: Stage) { stage.add(0, 2) }

// It lasts 100 ticks, and the sensor is job 1, and is optional.
fn short_flight(limit: Limit?) -> Executive<Ram> {
  var navigation = job("navigation", 1, first_call: 0)
  navigation.phases = [advance, repeat(_, 10)]
  sensing = Job { name: "sensor", priority: 9, importance: :optional(1), phases: [rest], limit }
  plan = Plan { jobs: [navigation, sensing], slots: 4, results: 1, calm_period: 500 }
  var system = flown(plan, until: 0)
  for now in 0..100 {
    for _ in 0..3 { _ = system.request(1, now) }
    _ = system.step(now)
  }

  system
}

test "an optional sensor's flood costs navigation nothing, and with a limit causes no restart" {
  unlimited = short_flight(limit: none)
  expect unlimited.result(0) == 20 and unlimited.restart_count == 1
  expect unlimited.counts(1) == RequestCounts { started: 2, shed: 296, discarded: 2 }

  limited = short_flight(Limit { queue_size: 1, when_full: :keep_latest, gap: 20 })
  expect limited.result(0) == 20 and limited.restart_count == 0
  expect limited.counts(1) == RequestCounts { started: 5, waiting: 1, dropped: 294 }
}
