// The optional jobs' calls that come due during a power cut are missed, and aren't an overload.

import executive { Executive, Finished, Job, JobId, Plan, Ram, Run, Stage, Tick }
import random { Rng }
import ./helpers {
  after_a_power_cut, append_due, endless, flown, navigation_with, note_beat, ranked_gauges, rest,
  slow_gauges,
}

// Returns the job that ran at each tick.
fn jobs_run(edit system: Executive<Ram>, from: Tick, until: Tick) -> List<JobId?> {
  List.filled_by(until - from, index => system.step(from + index)?.job)
}

test "a short power cut sheds only the one level that any reset does" {
  var plan = ranked_gauges()
  for edit job in plan.jobs[1..] { job.phases = [note_beat(_, 200)] }
  var system = after_a_power_cut(plan)
  expect jobs_run(edit system, 1200, 1208) == [0, 2, 3, 4, 5, 6, 7, 8]
  for k in 2..=8 { expect system.result(k) == 985 + 20 * k }

  _ = jobs_run(edit system, 1208, 1701)
  expect system.shed.iter().list() == [1]
  expect system.step(1701)?.job == 1 and system.result(1) == 1005

  _ = jobs_run(edit system, 1702, 20_000)
  expect system.restart_count == 1 and system.shed.is_empty()
}

test "missed calls stay missed through an overflow's restart" {
  var system = after_a_power_cut(ranked_gauges())
  for _ in 0..4 { _ = system.request(0, 1200) }
  expect system.restart_count == 1

  // A request that's stamped with an earlier time makes no difference.
  _ = system.request(0, now: each(1200, 1000))
  expect system.logged_restart(2)?.discarded?.total == 3 and system.shed.iter().list() == [1, 2]
  expect jobs_run(edit system, 1200, 1209) == [0, 0, 0, 3, 4, 5, 6, 7, 8]

  _ = jobs_run(edit system, 1209, 20_000)
  expect system.restart_count == 2
}

test "the essential jobs' calls start at once after a power cut" {
  other = Job {
    name: "other",
    priority: 1,
    importance: :essential,
    phases: [rest],
    first_call: 1100,
  }

  var system = after_a_power_cut(navigation_with([other]))
  expect system.step(1200) == Finished { job: 0, phase: 0 }
  expect system.run_of(1) == Run { phase: 0, trigger: :timed_call(1100) }
}

// It's called just once, from 100 to `cut_ends`.
fn random_optional_job(edit rng: Rng, cut_ends: Tick) -> Job {
  var job = Job {
    name: "optional",
    priority: u8(rng.below(12)),
    importance: :optional(u8(rng.below(8))),
    phases: [append_due],
    first_call: 100 + rng.below(cut_ends - 99),
  }

  for _ in 0..rng.below(3) { job.phases.push(rest) }
  job
}

// Takes a step, perhaps after a burst of requests. No optional job's call may cause a restart.
fn step_among_requests(edit system: Executive<Ram>, now: Tick, requested: [JobId]) {
  for job in requested { _ = system.request(job, now) }
  earlier = system.restart_count
  _ = system.step(now)
  for number in earlier + 1..=system.restart_count {
    expect system.logged_restart(number)?.cause == :timed_call(0)
  }
}

test "an optional call that came due in a power cut causes no restart, and runs once" (seed: u32) {
  var rng = random.new(seed)
  cut_ends = 100 + rng.below(20)
  optional = List.filled_by(1 + rng.below(16), _ => random_optional_job(edit rng, cut_ends))
  plan = Plan { ..navigation_with(optional), slots: 2 + rng.below(3), calm_period: rng.below(40) }
  var system = flown(plan, until: 90)

  // The cut may find jobs busy or shed. Floods, recalls and resets may come before the calls run.
  for now in 90..200 {
    if 100 <= now < cut_ends { continue }
    if now == cut_ends or rng.below(40) == 0 {
      system = executive.resume(plan, system.into_memory(), now)
    }

    if rng.below(8) == 0 { _ = system.recall(rng.below(plan.jobs.size), now) }
    burst = if rng.below(8) == 0 { rng.below(7) } else { 0 }
    step_among_requests(edit system, now, List.filled_by(burst, _ => rng.below(plan.jobs.size)))
  }

  for now in 200..1500 { step_among_requests(edit system, now, []) }
  for index, job in optional { expect system.result(index + 1) == job.first_call }
}

const sensor = 2
const gauge = 3

// The gauge's one call comes due in the power cut, and the reset sheds the sensor.
fn gauge_and_sensor(is_ever_idle: Bool) -> Plan {
  var background = endless(:essential, priority: 0)
  if is_ever_idle { background.first_call = none }

  sensing = Job { name: "sensor", priority: 5, importance: :optional(1), phases: [rest, rest] }
  gauging = Job {
    ..sensing,
    name: "gauge",
    importance: :optional(2),
    phases: [append_due],
    first_call: 1100,
  }

  navigation_with([background, sensing, gauging])
}

// The sensor is shed, comes back and floods the slots again, for the whole flight.
test "a missed call starts, however often a less important job is shed and comes back" {
  (calm_period, is_ever_idle) = (each(0, 1, 2, 3, 5, 8, 500), each(true, false))
  var system = after_a_power_cut(Plan { ..gauge_and_sensor(is_ever_idle), calm_period })
  for now in 1200..1400 {
    step_among_requests(edit system, now, List.filled(5, sensor))
  }

  expect not system.shed.has(gauge) and system.result(gauge) == 1100
}

fn call_again(edit stage: Stage, due: Tick?) {
  if due is some(time) { stage.call_at(stage.job, time) } else { stage.repeat_every(1) }
}

// With a call of its own, the sensor has missed that each time that it comes back.
test "a missed call starts, however often a less important job is shed and recalled" {
  var plan = gauge_and_sensor(is_ever_idle: each(true, false))
  if each(false, true) {
    plan.jobs[sensor].first_call = 1000
    plan.jobs[sensor].phases[0] = call_again(_, each<Tick?>(none, 1000))
  }

  var system = after_a_power_cut(plan)
  period = each(1, 2, 3, 5)
  for now in 1200..1400 {
    if now % period == 0 {
      while not system.shed.has(sensor) { _ = system.request(sensor, now) }
      expect system.recall(sensor, now) == :back
    }

    _ = system.step(now)
  }

  expect not system.shed.has(gauge) and system.result(gauge) == 1100
}

test "a call from a power cut is missed, even if its job's recall is stamped with an earlier time" {
  var system = after_a_power_cut(slow_gauges())
  expect system.recall(1, now: each(1200, 1000)) == :back
  _ = jobs_run(edit system, 1200, 1300)
  expect system.restart_count == 1
}
