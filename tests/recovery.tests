// Once the trouble is over, the shed jobs come back, and the restarts stop.
//
// These tests take one step per tick, as a real caller does, so calls come due while others run.

import executive { Importance, Job, JobId, Plan, Ram, Tick }
import random { Rng }
import ./helpers { endless, job_of, periodic }

// Makes the requests and then resets. Returns the executive after many calm periods.
fn long_after_a_reset(plan: Plan, requested: [JobId]) -> executive.Executive<Ram> {
  var system = executive.start(plan, Ram(plan.memory_size()))
  for job in requested { _ = system.request(job, now: 0) }
  system = executive.resume(plan, system.into_memory(), now: 0)
  for now in 0..20_000 { _ = system.step(now) }
  system
}

test "missed calls don't crowd out an essential job's next call" {
  navigation = periodic(job_of(:essential, priority: 9, phase_count: 2), period: 10, in_phase: 0)
  gauges = List.filled_by(8, index => {
    periodic(
      job_of(:optional(1), priority: 1, phase_count: 4),
      period: 200,
      first_call: 20 * index + 3,
    )
  })

  plan = Plan { jobs: [navigation] + gauges, slots: 4, results: 9, calm_period: 500 }
  system = long_after_a_reset(plan, requested: [])
  expect system.restart_count == 1 and system.shed.is_empty()
}

test "unfinished runs come back, even if the calm period always ends at a busy moment" {
  urgent = job_of(:essential, priority: 9, phase_count: 2)
  beating = [6, 7].map(first_call => periodic(urgent, period: 7, first_call, in_phase: 0))
  optional = List.filled(3, job_of(:optional(1), priority: 1, phase_count: 1))
  plan = Plan { jobs: beating + optional, slots: 4, results: 5, calm_period: 1000 }
  system = long_after_a_reset(plan, requested: [2, 3, 4])
  expect system.restart_count == 1 and system.shed.is_empty()
}

test "an unfinished run frees its slot, even if its job has missed a call" {
  navigation = periodic(job_of(:essential, priority: 9, phase_count: 1), period: 5)
  gauges = List.filled_by(3, index => {
    gauge = job_of(:optional(1), priority: 1, phase_count: 3)
    periodic(gauge, period: 60, first_call: 20 * index + 1, in_phase: 0)
  })

  plan = Plan { jobs: [navigation] + gauges, slots: 3, results: 4, calm_period: 500 }
  system = long_after_a_reset(plan, requested: [1, 2, 3])
  expect system.restart_count <= 2 and system.shed.is_empty()
}

// Each frame has a call for every essential job, and for one optional job, in turn. That leaves a
// slot and the time for one more run, so nothing here is an overload.
fn roomy_plan(edit rng: Rng, has_background: Bool) -> (Plan, List<Tick>) {
  (essential, optional, longest) = (1 + rng.below(3), 1 + rng.below(12), 1 + rng.below(4))
  frame = (essential + 3) * longest
  periods = List<Tick>.filled_by(essential + optional, id => {
    if id < essential { frame } else { frame * optional }
  })

  var jobs = List<Job>()
  for id, period in periods {
    importance: Importance = if id < essential {
      :essential
    } else {
      :optional(u8(rng.below(3) / 2))
    }

    job = job_of(importance, priority: u8(1 + rng.below(3)), phase_count: 1 + rng.below(longest))
    first_call = max(id - essential, 0) * frame + rng.below(longest + 1)
    jobs.push(periodic(job, period, first_call, in_phase: rng.below(job.phases.size)))
  }

  // With this job, the executive is never idle.
  if has_background { jobs.push(endless(:optional(9), priority: 0)) }

  slots = essential + 2 + Int(has_background)

  // A calm period that's close to a whole number of frames ends at the same bad moment each time.
  calm_period = max(frame * rng.below(12) - rng.below(longest + 1), 0)
  (Plan { jobs, slots, results: jobs.size, calm_period }, periods)
}

fn expect_recovery(seed: Int, has_background: Bool) {
  var rng = random.new(seed)
  (plan, periods) = roomy_plan(edit rng, has_background)
  var system = executive.start(plan, Ram(plan.memory_size())), now = 0

  // The trouble is a few floods and power cuts.
  for _ in 0..=rng.below(3) {
    for _ in 0..=rng.below(200) {
      _ = system.step(now)
      now += 1
    }

    if rng.below(2) == 0 {
      first = rng.below(periods.size)
      for job in first..first + rng.below(30) { _ = system.request(job % periods.size, now) }
    } else {
      now += rng.below(100)
      system = executive.resume(plan, system.into_memory(), now)
    }
  }

  settled = now + 6000
  for tick in now..settled { _ = system.step(tick) }
  restart_count = system.restart_count
  beats = List.filled_by(periods.size, job => system.result(job))

  // From then on, every job runs on every beat, give or take one that's under way at either end.
  watched = 1500
  for tick in settled..settled + watched { _ = system.step(tick) }
  expect system.restart_count == restart_count and system.shed.is_empty()
  for job, period in periods {
    expect (system.result(job) - beats[job] - watched / period).abs() <= 1
  }
}

test "a plan with room to spare recovers from any floods and resets" (seed: u32) {
  expect_recovery(seed, has_background: seed % 2 == 1)
}
