// No stream of requests or recalls puts off a missed call for good.

import executive { Executive, Importance, Job, JobId, Plan, Ram, Stage, Tick }
import ./flights { flown, rest }

const gauge = 1
const sensor = 2

fn repeat(edit stage: Stage, period: Tick) { stage.repeat_every(period) }

// Appends four digits to the result for each run that a timed call starts.
fn append_due(edit stage: Stage) {
  if stage.trigger is :timed_call(due) { stage.set(0, stage.get(0) * 10_000 + due) }
}

fn job_of(importance: Importance, priority: u8, phase_count: Size) -> Job {
  var job = Job { name: "job", priority, importance, phases: [] }
  for _ in 0..phase_count { job.phases.push(rest) }
  job
}

fn periodic(take job: Job, period: Tick) -> Job {
  job.first_call = 0
  job.phases[job.phases.size - 1] = repeat(_, period)
  job
}

fn navigation() -> Job {
  periodic(job_of(:essential, priority: 9, phase_count: 1), period: 100)
}

// Its one call comes due in the power cut.
fn gauge_of(importance: u8, priority: u8, phase_count: Size) -> Job {
  var job = job_of(:optional(importance), priority, phase_count)
  job.first_call = 1100
  job.phases[phase_count - 1] = append_due
  job
}

fn after_a_power_cut(jobs: [Job], slots: Size, calm_period: Tick) -> Executive<Ram> {
  plan = Plan { jobs, slots, results: 1, calm_period }
  executive.resume(plan, flown(plan, until: 1000).into_memory(), now: 1200)
}

type Act = request(JobId, Size) | recall(JobId)  // A request is made that many times.

data Stream { act: Act, period: Tick = 1, offset: Tick = 0 }

fn feed(edit system: Executive<Ram>, streams: [Stream], now: Tick) {
  for stream in streams {
    if now % stream.period != stream.offset { continue }
    match stream.act {
      :request(job, count) => for _ in 0..count { _ = system.request(job, now) }
      :recall(job) => _ = system.recall(job, now)
    }
  }
}

fn expect_one_run(take system: Executive<Ram>, streams: [Stream]) {
  for now in 1200..2200 {
    feed(edit system, streams, now)
    _ = system.step(now)
  }

  expect system.result(0) == 1100
}

test "a flood doesn't put off the missed call of a more important job that has requests too" {
  jobs = [
    periodic(job_of(:essential, priority: 9, phase_count: 2), period: 5),
    gauge_of(importance: 2, priority: 9, phase_count: 4),
    periodic(job_of(:optional(1), priority: 10, phase_count: 2), period: 10),
  ]

  streams = [
    Stream { act: :request(gauge, 1), period: 10, offset: 1 },
    Stream { act: :request(sensor, 2) },
  ]
  expect_one_run(after_a_power_cut(jobs, slots: 5, calm_period: 5), streams)
}

test "recalling a flooding job doesn't put off the missed call of one that has requests too" {
  jobs = [
    navigation(),
    gauge_of(importance: 2, priority: 5, phase_count: 4),
    periodic(job_of(:optional(1), priority: 5, phase_count: 1), period: 10),
  ]

  streams = [
    Stream { act: :request(gauge, 1), period: 5 },
    Stream { act: :request(sensor, 2) },
    Stream { act: :recall(sensor) },
  ]

  expect_one_run(after_a_power_cut(jobs, slots: 4, calm_period: 500), streams)
}

test "recalling a flooded level doesn't put off its own missed call" {
  jobs = [
    navigation(),
    gauge_of(importance: 1, priority: 7, phase_count: 1),
    job_of(:optional(1), priority: 5, phase_count: 1),
  ]

  streams = [Stream { act: :request(sensor, 5) }, Stream { act: :recall(sensor) }]
  expect_one_run(after_a_power_cut(jobs, slots: 4, calm_period: 500), streams)
}
