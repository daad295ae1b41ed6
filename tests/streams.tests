// No stream of requests or recalls puts off a missed call for good.

import executive { Executive, Job, JobId, Ram, Stage, Tick }
import random { Rng }
import ./helpers {
  after_a_power_cut, append_due, endless, flight_plan, job_of, navigation_job, periodic,
}

const gauge = 1
const sensor = 2

// Its one call comes due in the power cut.
fn gauge_of(importance: u8, priority: u8, phase_count: Size) -> Job {
  var job = job_of(:optional(importance), priority, phase_count)
  job.first_call = 1100
  job.phases[phase_count - 1] = append_due
  job
}

type Act = request(JobId, Size) | recall(JobId)  // A request is made that many times.

data Stream { act: Act, period: Tick = 1, offset: Tick = 0 }

fn feed(edit system: Executive<Ram>, streams: [Stream], now: Tick) {
  for stream in streams {
    if now % stream.period != stream.offset { continue }
    match stream.act {
      :request(job, count) => for _ in 0..count { _ = system.request(job, now) }
      :recall(job) => _ = system.recall(job, now)
    }
  }
}

fn expect_one_run(take system: Executive<Ram>, streams: [Stream]) {
  for now in 1200..2200 {
    feed(edit system, streams, now)
    _ = system.step(now)
  }

  expect system.result(gauge) == 1100
}

test "a flood doesn't put off the missed call of a more important job that has requests too" {
  jobs = [
    periodic(job_of(:essential, priority: 9, phase_count: 2), period: 5),
    gauge_of(importance: 2, priority: 9, phase_count: 4),
    periodic(job_of(:optional(1), priority: 10, phase_count: 2), period: 10),
  ]

  streams = [
    Stream { act: :request(gauge, 1), period: 10, offset: 1 },
    Stream { act: :request(sensor, 2) },
  ]
  expect_one_run(after_a_power_cut(flight_plan(jobs, slots: 5, calm_period: 5)), streams)
}

test "recalling a flooding job doesn't put off the missed call of one that has requests too" {
  jobs = [
    navigation_job(),
    gauge_of(importance: 2, priority: 5, phase_count: 4),
    periodic(job_of(:optional(1), priority: 5, phase_count: 1), period: 10),
  ]

  streams = [
    Stream { act: :request(gauge, 1), period: 5 },
    Stream { act: :request(sensor, 2) },
    Stream { act: :recall(sensor) },
  ]

  expect_one_run(after_a_power_cut(flight_plan(jobs, slots: 4, calm_period: 500)), streams)
}

test "recalling a flooded level doesn't put off its own missed call" {
  jobs = [
    navigation_job(),
    gauge_of(importance: 1, priority: 7, phase_count: 1),
    job_of(:optional(1), priority: 5, phase_count: 1),
  ]

  streams = [
    Stream { act: :request(sensor, 5) },
    Stream { act: :recall(sensor), period: each(1, 2, 50) },
  ]
  expect_one_run(after_a_power_cut(flight_plan(jobs, slots: 4, calm_period: 500)), streams)
}

fn call_again(edit stage: Stage, due: Tick) { stage.call_at(stage.job, due) }

test "a missed call starts, though navigation's calls keep shedding its job within a step" {
  weather = 3
  jobs = [
    periodic(job_of(:essential, priority: 9, phase_count: 2), period: 10),
    gauge_of(importance: 2, priority: 6, phase_count: 4),
    periodic(job_of(:optional(2), priority: 4, phase_count: 2), period: each(1..=10)),
    job_of(:optional(2), priority: 4, phase_count: 3),
    endless(:essential, priority: 0),
  ]

  streams = [
    Stream { act: :request(sensor, 1) },
    Stream { act: :request(weather, 2), period: 2, offset: 1 },
    Stream { act: :recall(weather) },
  ]

  expect_one_run(after_a_power_cut(flight_plan(jobs, slots: each(3, 4), calm_period: 20)), streams)
}

// It may miss a call each time that it's shed, and that may be due before the gauge's.
fn random_sensor(edit rng: Rng) -> Job {
  var job = job_of(:optional(u8(1 + rng.below(3))), u8(4 + rng.below(3)), 1 + rng.below(4))
  match rng.below(4) {
    0 => job
    1 => {
      job.phases[0] = call_again(_, 1000)
      Job { ..job, first_call: 1000 }
    }
    else => periodic(job, period: 1 + rng.below(10))
  }
}

fn random_stream(edit rng: Rng, act: Act) -> Stream {
  period = [1, 1, 1, 2, 3, 5, 10][rng.below(7)]
  Stream { act, period, offset: rng.below(period) }
}

// Whether the next step will have a slot left, even if every other job's due call takes one.
fn has_slot_for_gauge(system: Executive<Ram>, now: Tick) -> Bool {
  var free: Int = system.free_slots()
  for job in 0..system.job_count() {
    is_due = system.call_due(job) is some(due) and due <= now
    if job != gauge and is_due and system.run_of(job) is none { free -= 1 }
  }

  free > 0
}

fn expect_no_call_put_off(edit rng: Rng) {
  var jobs: List<Job> = [
    periodic(job_of(:essential, priority: 9, phase_count: 1 + rng.below(2)), 5 + 5 * rng.below(4)),
    gauge_of(u8(1 + rng.below(4)), u8(5 + rng.below(2)), 1 + rng.below(4)),
  ]

  var streams = List<Stream>()
  if rng.below(2) == 0 { streams.push(random_stream(edit rng, :request(gauge, 1))) }
  for job in sensor..=sensor + rng.below(2) {
    jobs.push(random_sensor(edit rng))
    count = 1 + rng.below(6)
    streams.push(random_stream(edit rng, :request(job, count)))
    if rng.below(4) > 0 { streams.push(random_stream(edit rng, :recall(job))) }
  }

  if rng.below(2) == 0 { streams.push(Stream { act: :recall(gauge) }) }
  if rng.below(3) == 0 { jobs.push(endless(:essential, priority: 0)) }

  calm_period = [0, 1, 5, 20, 500][rng.below(5)]
  var system =
    after_a_power_cut(flight_plan(jobs, slots: 3 + rng.below(4), calm_period: calm_period))
  var steps_with_a_slot = 0, steps_with_time = 0
  for now in 1200..1700 {
    feed(edit system, streams, now)
    if system.shed.has(gauge) { return }
    if system.result(gauge) != 0 { break }

    steps_with_a_slot += Int(has_slot_for_gauge(system, now))
    is_outranked = system.step(now) is some(ran) and jobs[ran.job].priority > jobs[gauge].priority
    steps_with_time += Int(not is_outranked)
  }

  expect system.result(gauge) == 1100
    or (system.result(gauge) == 0 and min(steps_with_a_slot, steps_with_time) < 150)
}

test "under any streams, a missed call runs if its job is kept and has slots and time" (seed: u32) {
  var rng = random.new(seed)
  for _ in 0..20 { expect_no_call_put_off(edit rng) }
}
