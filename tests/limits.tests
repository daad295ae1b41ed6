// A job that limits its own requests.

import executive { Admission, Limit, Plan, Ram, RequestCounts, Stage, Tick, Trigger }
import ./helpers { Flight, rest, sensor, three_jobs, weather }

// These results show what started the sensor's last run: a request's input, or a call's due time.
const was_timed = 1
const input_or_due = 2

fn sense(edit stage: Stage) {
  match stage.trigger {
    :request(input) => {
      stage.set(was_timed, 0)
      stage.set(input_or_due, input)
    }
    :timed_call(due) => {
      stage.set(was_timed, 1)
      stage.set(input_or_due, due)
      stage.repeat_every(20)
    }
  }
}

// Returns when each of the sensor's phases ran, and what had started it.
fn sensed(flight: Flight) -> List<(Tick, Trigger)> {
  flight.turns.filter(turn => turn.job == sensor).map(turn => {
    number = turn.results[input_or_due]
    trigger: Trigger = if turn.results[was_timed] == 1 {
      :timed_call(number)
    } else {
      :request(u32(number))
    }

    (turn.at, trigger)
  })
}

fn plan_with(limit: Limit?) -> Plan {
  var plan = three_jobs()
  plan.jobs[sensor].phases = [sense]
  plan.jobs[sensor].limit = limit
  plan.jobs[weather].phases = [rest]
  plan
}

test "a full queue refuses a request" {
  var flight = Flight(plan_with(Limit { queue_size: 2, when_full: :refuse }))
  answers = List.filled_by(5, index => flight.request(sensor, at: 10, input: u32(index + 1)))
  expect answers == [:started, :queued, :queued, :full, :full]

  flight.fly_to(600)
  expect sensed(flight) == [(10, :request(1)), (11, :request(2)), (12, :request(3))]
  expect flight.system.counts(sensor) == RequestCounts { started: 3, full: 2 }
  expect flight.system.restart_count == 0
}

test "a full queue that keeps the latest drops its oldest request" {
  var flight = Flight(plan_with(Limit { queue_size: 2, when_full: :keep_latest }))
  answers = List.filled_by(5, index => flight.request(sensor, at: 10, input: u32(index + 1)))
  expect answers == [:started, :queued, :queued, :replaced, :replaced]

  flight.fly_to(600)
  expect sensed(flight) == [(10, :request(1)), (11, :request(4)), (12, :request(5))]
  expect flight.system.counts(sensor) == RequestCounts { started: 3, dropped: 2 }
  expect flight.system.restart_count == 0
}

test "a full queue causes no restart and writes nothing, even if the slots are full too" {
  limit = Limit { queue_size: 1, when_full: each(:refuse, :keep_latest) }
  var flight = Flight(plan_with(limit))
  for job in [sensor, sensor, weather, weather] { _ = flight.request(job, at: 10) }
  expect flight.system.free_slots() == 0

  before = copy flight.system.memory().latest
  answer = flight.system.request(sensor, now: 11)
  expect answer == if limit.when_full is :refuse { :full } else { :replaced }
  expect flight.system.memory().latest == before and flight.system.counts(weather).waiting == 1
}

test "a plan can't keep the latest in a queue of size 0, at the start or after a reset" {
  plan = plan_with(Limit { queue_size: 0, when_full: :keep_latest })
  expect executive.start(plan, Ram(plan.memory_size())) fails :no_queue_for_latest(1)

  memory = Flight(plan_with(none)).system.into_memory()
  expect executive.resume(plan, memory, now: 0) fails :no_queue_for_latest(1)
}

const latest_every_30 = Limit { queue_size: 1, when_full: :keep_latest, gap: 30 }

test "a request waits for its gap, and an idle executive wakes for it" {
  var flight = Flight(plan_with(latest_every_30))
  expect flight.request(sensor, at: 10, input: 1) == :started
  expect flight.request(sensor, at: 20, input: 2) == :queued
  expect flight.step() is none
  expect flight.system.free_slots() == 3 and flight.system.next_wake() == 40

  expect flight.request(sensor, at: 40, input: 3) == :replaced
  expect flight.request(sensor, at: 70, input: 4) == :started
  flight.fly_to(600)
  expect sensed(flight) == [(10, :request(1)), (40, :request(3)), (70, :request(4))]
}

test "timed calls neither wait for a gap nor begin one" {
  var plan = plan_with(latest_every_30)
  plan.jobs[sensor].first_call = 15
  var flight = Flight(plan)
  for at in [10, 20] { _ = flight.request(sensor, at) }

  flight.fly_to(60)
  expect sensed(flight) == [
    (10, :request(0)),
    (15, :timed_call(15)),
    (35, :timed_call(35)),
    (40, :request(0)),
    (55, :timed_call(55)),
  ]
}

test "a reset makes a gap neither shorter nor longer" {
  plan = plan_with(Limit { queue_size: 0, when_full: :refuse, gap: 30 })
  var flight = Flight(plan)
  expect flight.request(sensor, at: 10) == :started
  flight.reset(at: 20)
  expect flight.request(sensor, at: 39) == :full
  expect flight.request(sensor, at: 40) == :started
  flight.fly_to(600)
  expect flight.system.counts(sensor) == RequestCounts { started: 1, full: 1 }
}

test "a gap that's new after a reset counts from the last requested start" {
  var flight = Flight(plan_with(none))
  expect flight.request(sensor, at: 10) == :started
  flight.plan = plan_with(Limit { queue_size: 0, when_full: :refuse, gap: 50 })
  flight.reset(at: 20)
  expect flight.request(sensor, at: 59) == :full
  expect flight.request(sensor, at: 60) == :started
}

test "being shed makes a gap neither shorter nor longer" {
  plan = plan_with(Limit { queue_size: 0, when_full: :refuse, gap: 700 })
  var flight = Flight(plan)
  expect flight.request(sensor, at: 10) == :started
  for at in [20, 21] { flight.reset(at) }
  expect flight.request(sensor, at: 30) == :shed
  expect flight.request(sensor, at: 709) == :full
  expect flight.request(sensor, at: 710) == :started
}

test "a request that causes a restart is started or queued as things stand after it" {
  (at, answer) = each((20, Admission.queued), (40, Admission.started))
  var flight = Flight(plan_with(Limit { queue_size: 2, when_full: :refuse, gap: 30 }))
  _ = flight.request(sensor, at: 10, input: 1)
  _ = flight.request(sensor, at: 12, input: 2)
  for _ in 0..3 { _ = flight.request(weather, at) }
  expect flight.request(sensor, at, input: 3) == answer

  restart = flight.system.logged_restart(1) else panic("the slots were full")
  expect restart.discarded == executive.Discarded { total: 3, busiest_job: 2, for_busiest_job: 2 }
  expect restart.newly_shed.iter().list() == [weather]

  flight.fly_to(600)
  expect sensed(flight) == [(10, :request(1)), (40, :request(3))]
  expect flight.system.counts(sensor) == RequestCounts { started: 2, discarded: 1 }
  expect flight.system.counts(weather) == RequestCounts { started: 1, discarded: 2 }
  expect flight.system.restart_count == 1
}

test "the log blames a job whose requests were waiting for its gap, though it had no run" {
  var flight = Flight(plan_with(Limit { queue_size: 9, when_full: :refuse, gap: 30 }))
  for at in 10..=15 { _ = flight.request(sensor, at) }
  expect flight.system.explain(1).contains("Discarded 4 queued requests (4 for sensor).")
}

test "a request that waits for its gap spoils no lull" {
  var plan = plan_with(latest_every_30)
  plan.jobs[weather].first_call = 200
  var flight = Flight(plan), weather_runs = List<Tick>()
  for now in 0..600 {
    if now == 20 { flight.reset(now) }
    _ = flight.request(sensor, now)
    if flight.step() == weather { weather_runs.push(now) }
  }

  // Navigation goes first, so a run that starts on its beat has its phase a tick later.
  expect sensed(flight).map(run => run.0)
    == List<Tick>.filled_by(20, k => 30 * k + Int(k % 10 == 0))
  expect weather_runs == [520] and flight.system.restart_count == 1
  expect flight.system.counts(sensor) == RequestCounts { started: 19, waiting: 1, dropped: 560 }
}

test "a gap that would end after the clock's last tick never ends" {
  last_tick = (1 << 47) - 1
  began = each(last_tick - 30, last_tick - 29)
  var plan = plan_with(latest_every_30)
  plan.jobs[0].first_call = none
  var system = executive.start(plan, Ram(plan.memory_size()))
  for _ in 0..2 { _ = system.request(sensor, began) }
  while system.step(began) is not none {}

  expect system.next_wake() == Tick.of(began + 30)
  expect (system.step(last_tick) is none) == (began + 30 > last_tick)
}

test "a caller can sleep while a queue holds the slots that missed work needs" {
  var plan = plan_with(Limit { queue_size: 4, when_full: :refuse, gap: 1000 })
  plan.jobs[0].first_call = none

  // Weather is shed either with a call that it will miss, or with an unfinished run.
  has_call = each(true, false)
  if has_call { plan.jobs[weather].first_call = 200 }
  var flight = Flight(plan)
  if not has_call { _ = flight.request(weather, at: 0) }
  flight.reset(at: 0)
  _ = flight.request(sensor, at: 1)
  for _ in 0..4 { _ = flight.request(sensor, at: 2) }
  expect flight.step() is none and flight.system.next_wake() == 500

  flight.fly_to(500)
  expect flight.step() is none and flight.system.next_wake() == 1001
  expect flight.system.step(1001)?.job == sensor and flight.system.step(1002)?.job == weather
  expect flight.system.restart_count == 1
}

test "a plan asks for slots only if every job has a limit" {
  var plan = plan_with(Limit { queue_size: 2, when_full: :refuse })
  expect plan.slots_for_no_overflow() is none

  plan.jobs[0].limit = Limit { queue_size: 0, when_full: :refuse }
  expect plan.slots_for_no_overflow() is none

  plan.jobs[weather].limit = Limit { queue_size: 1, when_full: :keep_latest }
  expect plan.slots_for_no_overflow() == 6

  // Any plan needs a spare.
  plan.jobs.truncate(1)
  expect plan.slots_for_no_overflow() == 2
  plan.jobs.clear()
  expect plan.slots_for_no_overflow() == 1
}
