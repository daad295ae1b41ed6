// A missed call does start, once and with its own due time. loops.tests has the cases in which a
// run loops beside it.

import executive { Executive, Job, JobId, Plan, Ram, Stage, Tick }
import random { Rng }
import ./helpers {
  Flight, after_a_power_cut, after_a_reset, append_due, endless, flight_plan, flown, job_of,
  navigation, navigation_job, navigation_with, periodic, rest, run_until_idle, sensor, started,
  three_jobs, weather,
}

// After a calm period.

test "a shed level comes back for good, even if it missed more calls than there are slots" {
  // Their beats are staggered, so they need only one slot between them.
  gauges = List.filled_by(5, index => {
    periodic(job_of(:optional(1), priority: 1), period: 100, first_call: 10 * index + 10)
  })

  plan = flight_plan(gauges, calm_period: 1000)
  var system = executive.resume(plan, started(plan).into_memory(), now: 0)
  run_until_idle(edit system, 1000)
  for job in 0..5 { expect system.result(job) == 1 }

  for now in 1001..2000 { run_until_idle(edit system, now) }
  for job in 0..5 { expect system.result(job) == 11 }
  expect system.restart_count == 1
}

test "a missed call runs, even if requests never let the executive be idle" {
  busy = Job { ..job_of(:essential, priority: 1), phases: [append_due] }
  optional = Job { ..busy, importance: :optional(1), first_call: 130 }
  plan = flight_plan([busy, optional], calm_period: 1000)
  var system = executive.resume(plan, started(plan).into_memory(), now: 0)
  for now in 1000..1020 {
    for job in 0..2 {
      if system.run_of(job) is none { _ = system.request(job, now) }
    }

    _ = system.step(now)
  }

  expect system.result(1) == 130 and system.restart_count == 1
}

// After a recall.

test "a call that's due by the recall is missed, and runs once with its own due time" {
  var plan = three_jobs()
  plan.jobs[weather].first_call = 25
  var flight = after_a_reset(plan)
  expect flight.recall(weather, at: 100) == :back

  flight.fly_to(600)
  expect flight.phases_of(navigation).has((100, 0))
  expect flight.phases_of(weather) == [(101, 0)] and flight.system.result(weather) == 25
}

test "a job with no run comes back though the slots are full, and its missed call waits" {
  var plan = three_jobs()
  plan.jobs[weather].first_call = 25
  var flight = after_a_reset(plan)
  for _ in 0..4 { _ = flight.request(sensor, at: 30) }
  expect flight.recall(weather, at: 30) == :back

  flight.fly_to(600)
  expect flight.phases_of(weather) == [(34, 0)] and flight.system.restart_count == 1
}

test "a recalled job's missed call gives way just to one that has waited through a restart" {
  (traffic, has_overflow) = (3, each(true, false))
  var plan = three_jobs()
  plan.jobs[sensor].first_call = 20
  plan.jobs[weather].first_call = 15
  plan.jobs.push(Job {
    name: "traffic",
    priority: 1,
    importance: :optional(0),
    phases: [append_due],
  })

  // There's one restart for each level that's to be shed.
  var flight = Flight(plan)
  flight.cut_power(from: 10, until: 20)
  expect flight.shed() == [traffic]
  if has_overflow {
    for _ in 0..5 { _ = flight.request(navigation, at: 20) }
  } else {
    flight.reset(at: 20)
  }

  expect flight.recall(weather, at: 20) == :back
  flight.fly_to(100)
  order = flight.turns.map(turn => turn.job).filter(job => job != navigation)
  expect order == if has_overflow { [sensor, weather] } else { [weather, sensor] }
}

// After a power cut.

// It's called just once, from 100 to `cut_ends`.
fn random_optional_job(edit rng: Rng, cut_ends: Tick) -> Job {
  var job = Job {
    name: "optional",
    priority: u8(rng.below(12)),
    importance: :optional(u8(rng.below(8))),
    phases: [append_due],
    first_call: 100 + rng.below(cut_ends - 99),
  }

  for _ in 0..rng.below(3) { job.phases.push(rest) }
  job
}

// Takes a step, perhaps after a burst of requests. No optional job's call may cause a restart.
fn step_among_requests(edit system: Executive<Ram>, now: Tick, requested: [JobId]) {
  for job in requested { _ = system.request(job, now) }
  earlier = system.restart_count
  _ = system.step(now)
  for number in earlier + 1..=system.restart_count {
    expect system.logged_restart(number)?.cause == :timed_call(0)
  }
}

test "an optional call that came due in a power cut causes no restart, and runs once" (seed: u32) {
  var rng = random.new(seed)
  cut_ends = 100 + rng.below(20)
  optional = List.filled_by(1 + rng.below(16), _ => random_optional_job(edit rng, cut_ends))
  plan = Plan { ..navigation_with(optional), slots: 2 + rng.below(3), calm_period: rng.below(40) }
  var system = flown(plan, until: 90)

  // The cut may find jobs busy or shed. Floods, recalls and resets may come before the calls run.
  for now in 90..200 {
    if 100 <= now < cut_ends { continue }
    if now == cut_ends or rng.below(40) == 0 {
      system = executive.resume(plan, system.into_memory(), now)
    }

    if rng.below(8) == 0 { _ = system.recall(rng.below(plan.jobs.size), now) }
    burst = if rng.below(8) == 0 { rng.below(7) } else { 0 }
    step_among_requests(edit system, now, List.filled_by(burst, _ => rng.below(plan.jobs.size)))
  }

  for now in 200..1500 { step_among_requests(edit system, now, []) }
  for index, job in optional { expect system.result(index + 1) == job.first_call }
}

// While a less important job keeps flooding the slots.

const flooder = 2
const fuel_gauge = 3

// The fuel gauge's one call comes due in the power cut, and the reset sheds the flooder.
fn gauge_and_flooder(is_ever_idle: Bool) -> Plan {
  var background = endless(:essential, priority: 0)
  if is_ever_idle { background.first_call = none }

  flooding = Job { name: "flooder", priority: 5, importance: :optional(1), phases: [rest, rest] }
  gauging = Job {
    ..flooding,
    name: "gauge",
    importance: :optional(2),
    phases: [append_due],
    first_call: 1100,
  }

  navigation_with([background, flooding, gauging])
}

// The flooder is shed, comes back and floods the slots again, for the whole flight.
test "a missed call starts, however often a less important job is shed and comes back" {
  (calm_period, is_ever_idle) = (each(0, 1, 2, 3, 5, 8, 500), each(true, false))
  var system = after_a_power_cut(Plan { ..gauge_and_flooder(is_ever_idle), calm_period })
  for now in 1200..1400 {
    step_among_requests(edit system, now, List.filled(5, flooder))
  }

  expect not system.shed.has(fuel_gauge) and system.result(fuel_gauge) == 1100
}

fn call_again(edit stage: Stage, due: Tick?) {
  if due is some(time) { stage.call_at(stage.job, time) } else { stage.repeat_every(1) }
}

// With a call of its own, the flooder has missed that each time that it comes back.
test "a missed call starts, however often a less important job is shed and recalled" {
  var plan = gauge_and_flooder(is_ever_idle: each(true, false))
  if each(false, true) {
    plan.jobs[flooder].first_call = 1000
    plan.jobs[flooder].phases[0] = call_again(_, each<Tick?>(none, 1000))
  }

  var system = after_a_power_cut(plan)
  period = each(1, 2, 3, 5)
  for now in 1200..1400 {
    if now % period == 0 {
      while not system.shed.has(flooder) { _ = system.request(flooder, now) }
      expect system.recall(flooder, now) == :back
    }

    _ = system.step(now)
  }

  expect not system.shed.has(fuel_gauge) and system.result(fuel_gauge) == 1100
}

// Under steady streams of requests and recalls.

const gauge = 1

// Its one call comes due in the power cut.
fn gauge_of(importance: u8, priority: u8, phase_count: Size) -> Job {
  var job = job_of(:optional(importance), priority, phase_count)
  job.first_call = 1100
  job.phases[phase_count - 1] = append_due
  job
}

type Act = request(JobId, Size) | recall(JobId)  // A request is made that many times.

data Stream { act: Act, period: Tick = 1, offset: Tick = 0 }

fn feed(edit system: Executive<Ram>, streams: [Stream], now: Tick) {
  for stream in streams {
    if now % stream.period != stream.offset { continue }
    match stream.act {
      :request(job, count) => for _ in 0..count { _ = system.request(job, now) }
      :recall(job) => _ = system.recall(job, now)
    }
  }
}

fn expect_one_run(take system: Executive<Ram>, streams: [Stream]) {
  for now in 1200..2200 {
    feed(edit system, streams, now)
    _ = system.step(now)
  }

  expect system.result(gauge) == 1100
}

test "a flood doesn't put off the missed call of a more important job that has requests too" {
  jobs = [
    periodic(job_of(:essential, priority: 9, phase_count: 2), period: 5),
    gauge_of(importance: 2, priority: 9, phase_count: 4),
    periodic(job_of(:optional(1), priority: 10, phase_count: 2), period: 10),
  ]

  streams = [
    Stream { act: :request(gauge, 1), period: 10, offset: 1 },
    Stream { act: :request(flooder, 2) },
  ]
  expect_one_run(after_a_power_cut(flight_plan(jobs, slots: 5, calm_period: 5)), streams)
}

test "recalling a flooding job doesn't put off the missed call of one that has requests too" {
  jobs = [
    navigation_job(),
    gauge_of(importance: 2, priority: 5, phase_count: 4),
    periodic(job_of(:optional(1), priority: 5, phase_count: 1), period: 10),
  ]

  streams = [
    Stream { act: :request(gauge, 1), period: 5 },
    Stream { act: :request(flooder, 2) },
    Stream { act: :recall(flooder) },
  ]

  expect_one_run(after_a_power_cut(flight_plan(jobs, slots: 4, calm_period: 500)), streams)
}

test "recalling a flooded level doesn't put off its own missed call" {
  jobs = [
    navigation_job(),
    gauge_of(importance: 1, priority: 7, phase_count: 1),
    job_of(:optional(1), priority: 5, phase_count: 1),
  ]

  streams = [
    Stream { act: :request(flooder, 5) },
    Stream { act: :recall(flooder), period: each(1, 2, 50) },
  ]
  expect_one_run(after_a_power_cut(flight_plan(jobs, slots: 4, calm_period: 500)), streams)
}

test "a missed call starts, though navigation's calls keep shedding its job within a step" {
  traffic = 3
  jobs = [
    periodic(job_of(:essential, priority: 9, phase_count: 2), period: 10),
    gauge_of(importance: 2, priority: 6, phase_count: 4),
    periodic(job_of(:optional(2), priority: 4, phase_count: 2), period: each(1..=10)),
    job_of(:optional(2), priority: 4, phase_count: 3),
    endless(:essential, priority: 0),
  ]

  streams = [
    Stream { act: :request(flooder, 1) },
    Stream { act: :request(traffic, 2), period: 2, offset: 1 },
    Stream { act: :recall(traffic) },
  ]

  expect_one_run(after_a_power_cut(flight_plan(jobs, slots: each(3, 4), calm_period: 20)), streams)
}

// The flooder's missed calls keep using lulls. If they set the gauge's wait back too, this would
// take until 1576.
test "younger work that uses a lull doesn't set back an older call's wait" {
  jobs = [
    navigation_job(),
    gauge_of(importance: 2, priority: 5, phase_count: 4),
    periodic(job_of(:optional(1), priority: 5), period: 10),
    endless(:essential, priority: 0),
  ]

  streams = [
    Stream { act: :request(gauge, 1), period: 4 },
    Stream { act: :request(flooder, 2) },
    Stream { act: :recall(flooder) },
  ]

  var system = after_a_power_cut(flight_plan(jobs, calm_period: 5))
  for now in 1200..=1236 {
    feed(edit system, streams, now)
    expect system.call_due(gauge) == 1100
    _ = system.step(now)
  }

  expect system.call_due(gauge) is none and system.run_of(gauge)?.trigger == :timed_call(1100)
}

// It may miss a call each time that it's shed, and that may be due before the gauge's.
fn random_flooder(edit rng: Rng) -> Job {
  var job = job_of(:optional(u8(1 + rng.below(3))), u8(4 + rng.below(3)), 1 + rng.below(4))
  match rng.below(4) {
    0 => job
    1 => {
      job.phases[0] = call_again(_, 1000)
      Job { ..job, first_call: 1000 }
    }
    else => periodic(job, period: 1 + rng.below(10))
  }
}

fn random_stream(edit rng: Rng, act: Act) -> Stream {
  period = [1, 1, 1, 2, 3, 5, 10][rng.below(7)]
  Stream { act, period, offset: rng.below(period) }
}

// Whether the next step will have a slot left, even if every other job's due call takes one.
fn has_slot_for_gauge(system: Executive<Ram>, now: Tick) -> Bool {
  var free: Int = system.free_slots()
  for job in 0..system.job_count() {
    is_due = system.call_due(job) is some(due) and due <= now
    if job != gauge and is_due and system.run_of(job) is none { free -= 1 }
  }

  free > 0
}

fn expect_no_call_put_off(edit rng: Rng) {
  var jobs: List<Job> = [
    periodic(job_of(:essential, priority: 9, phase_count: 1 + rng.below(2)), 5 + 5 * rng.below(4)),
    gauge_of(u8(1 + rng.below(4)), u8(5 + rng.below(2)), 1 + rng.below(4)),
  ]

  var streams = List<Stream>()
  if rng.below(2) == 0 { streams.push(random_stream(edit rng, :request(gauge, 1))) }
  for job in flooder..=flooder + rng.below(2) {
    jobs.push(random_flooder(edit rng))
    count = 1 + rng.below(6)
    streams.push(random_stream(edit rng, :request(job, count)))
    if rng.below(4) > 0 { streams.push(random_stream(edit rng, :recall(job))) }
  }

  if rng.below(2) == 0 { streams.push(Stream { act: :recall(gauge) }) }
  if rng.below(3) == 0 { jobs.push(endless(:essential, priority: 0)) }

  calm_period = [0, 1, 5, 20, 500][rng.below(5)]
  var system =
    after_a_power_cut(flight_plan(jobs, slots: 3 + rng.below(4), calm_period: calm_period))
  var steps_with_a_slot = 0, steps_with_time = 0
  for now in 1200..1700 {
    feed(edit system, streams, now)
    if system.shed.has(gauge) { return }
    if system.result(gauge) != 0 { break }

    steps_with_a_slot += Int(has_slot_for_gauge(system, now))
    is_outranked = system.step(now) is some(ran) and jobs[ran.job].priority > jobs[gauge].priority
    steps_with_time += Int(not is_outranked)
  }

  expect system.result(gauge) == 1100
    or (system.result(gauge) == 0 and min(steps_with_a_slot, steps_with_time) < 150)
}

test "under any streams, a missed call runs if its job is kept and has slots and time" (seed: u32) {
  var rng = random.new(seed)
  for _ in 0..20 { expect_no_call_put_off(edit rng) }
}
