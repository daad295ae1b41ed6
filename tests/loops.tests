// Catching up beside a run that loops, whether or not it will ever end.

import executive { Executive, Importance, Job, JobId, Plan, Ram, Stage, Tick }
import random { Rng }
import ./helpers { Flight, endless, flight_plan, flown, job_of, navigation, navigation_job }

const route = 1
const first_gauge = 2

const cycle = 600
const countless = 1 << 40

// Each job counts its steps in a result of its own.
fn work(edit stage: Stage, steps: Size, period: Tick) {
  stage.add(stage.job, 1)
  if stage.get(stage.job) % steps == 0 { stage.repeat_every(period) } else { stage.go_to(0) }
}

// Each of its runs takes that many steps.
fn looping_job(
  importance: Importance,
  priority: u8,
  first_call: Tick,
  steps: Size,
  period: Tick = cycle,
) -> Job {
  Job { name: "job", priority, importance, phases: [work(_, steps, period)], first_call }
}

fn route_with(gauges: [Job], route_steps: Size, slots: Size = 4) -> Plan {
  essential: List<Job> = [
    looping_job(:essential, priority: 9, first_call: 0, steps: 1, period: 100),
    looping_job(:essential, priority: 5, first_call: 0, steps: route_steps),
  ]

  flight_plan(essential + gauges, slots)
}

fn three_gauges(priority: u8) -> List<Job> {
  [210, 220, 230].map(first_call => looping_job(:optional(1), priority, first_call, steps: 1))
}

fn flown_with_a_reset(plan: Plan, at: Tick, until: Tick) -> Executive<Ram> {
  var system = executive.resume(plan, flown(plan, until: at).into_memory(), at)
  for now in at..until { _ = system.step(now) }
  system
}

test "missed calls don't pile up behind a run that loops for a while" {
  plan = route_with(three_gauges(priority: 1), route_steps: 150)
  system = flown_with_a_reset(plan, at: 1300, until: 20_000)
  expect system.restart_count == 1 and system.result(navigation) == 200
  for gauge in first_gauge..plan.jobs.size { expect system.result(gauge) == 33 }
}

test "a reset is the only restart, wherever it falls in the looping run's cycle" {
  plan = route_with(three_gauges(priority: 1), route_steps: 150)
  system = flown_with_a_reset(plan, at: each(1200..1800), until: 4000)
  expect system.restart_count == 1 and system.shed.is_empty()
}

test "a run that never ends doesn't keep out missed calls of a higher priority" {
  plan = route_with(three_gauges(priority: 7), route_steps: countless)
  system = flown_with_a_reset(plan, at: 1300, until: 20_000)
  expect system.restart_count == 1
  for gauge in first_gauge..plan.jobs.size { expect system.result(gauge) == 33 }
}

// The gauge misses its one call while it's shed.
fn beside_an_endless_map(map_importance: Importance, gauge_priority: u8) -> Flight {
  gauge = Job { ..job_of(:optional(1), gauge_priority), first_call: 300 }
  var flight = Flight(flight_plan([navigation_job(), endless(map_importance, priority: 3), gauge]))
  flight.reset(at: 150)
  flight.fly_to(20_000)
  expect flight.system.restart_count == 1
  flight
}

test "an endless run that came back from shedding keeps out a missed call of its own priority" {
  flight = beside_an_endless_map(:optional(1), gauge_priority: 3)
  expect flight.shed() == [] and flight.phases_of(first_gauge) == []
  expect flight.system.call_due(first_gauge) == 300
}

test "that call starts if it has a higher priority, or the endless run's job is essential" {
  expect beside_an_endless_map(:optional(1), gauge_priority: 4).phases_of(first_gauge) == [(653, 0)]
  expect beside_an_endless_map(:essential, gauge_priority: 3).phases_of(first_gauge) == [(657, 0)]
}

test "unfinished runs don't come back to fill the slots behind a run that loops for a while" {
  var gauges = List.filled(3, looping_job(:optional(1), priority: 1, first_call: 210, steps: 2))
  if each(false, true) {
    gauges.push(looping_job(:optional(1), priority: 7, first_call: 310, steps: 1))
  }

  plan = route_with(gauges, route_steps: 150)

  // The second reset puts the end of the calm period in the loop.
  var system =
    executive.resume(plan, flown_with_a_reset(plan, at: 211, until: 700).into_memory(), 700)
  for now in 700..4000 { _ = system.step(now) }
  expect system.restart_count == 2 and system.shed.is_empty()
}

test "a missed call that would be held up goes after one that can run, and one slot is enough" {
  gauges = [
    looping_job(:optional(1), priority: 1, first_call: 210, steps: 1),
    looping_job(:optional(1), priority: 7, first_call: 220, steps: 4),
  ]

  plan = route_with(gauges, route_steps: 150, slots: 3)
  expect flown_with_a_reset(plan, at: each(100..200), until: 2000).restart_count == 1
}

// Flies through a few resets, and expects each of the watched jobs to be back on every beat.
fn expect_beats_after_resets(edit rng: Rng, take plan: Plan, watched: [JobId]) {
  // A reset often cuts runs short, and a calm period often ends at the same bad moment each time.
  first_call = plan.jobs[rng.below(plan.jobs.size)].first_call else panic("each job has a call")
  reset_at = cycle * rng.below(2) + first_call + rng.below([3, cycle][rng.below(2)])
  plan.calm_period = cycle - rng.below([100, cycle][rng.below(2)])
  var system = flown(plan, until: reset_at)
  for _ in 0..=rng.below(2) {
    system = executive.resume(plan, system.into_memory(), reset_at)
  }

  settled = 12 * cycle
  for now in reset_at..settled { _ = system.step(now) }
  restart_count = system.restart_count
  results = watched.map(job => system.result(job))
  for now in settled..settled + 2 * cycle { _ = system.step(now) }
  expect system.restart_count == restart_count

  undisturbed = flown(plan, until: 2 * cycle)
  for index, job in watched {
    expect system.result(job) - results[index] == undisturbed.result(job)
  }
}

// The gauges are called in groups while the executive is idle, so there's a slot and the time for
// one more run. It leaves out the plans in which README.md says that the executive may guess wrong.
fn roomy_looping_plan(edit rng: Rng) -> Plan {
  (group_size, is_looping, shared_priority) = (1 + rng.below(3), rng.below(2) == 0, rng.below(5))
  gauges = List.filled_by(group_size * (1 + rng.below(4)), index => {
    (priority, steps) = if is_looping {
      (shared_priority, 1 + rng.below(20))
    } else {
      (rng.below(10), 1)
    }

    looping_job(
      :optional(u8(rng.below(4) / 3)),
      u8(priority),
      210 + index / group_size * 100,
      steps,
    )
  })

  route_with(gauges, route_steps: 100 + rng.below(80), slots: max(group_size + 1, 3))
}

test "a plan with a looping run and room for one more recovers from any resets" (seed: u32) {
  var rng = random.new(seed)
  for _ in 0..5 {
    plan = roomy_looping_plan(edit rng)
    expect_beats_after_resets(
      edit rng,
      plan,
      watched: List<JobId>.filled_by(plan.jobs.size, job => job),
    )
  }
}

test "whatever is stuck behind a run that never ends, the more urgent jobs recover" (seed: u32) {
  var rng = random.new(seed)
  gauges = List.filled_by(1 + rng.below(6), index => {
    looping_job(
      :optional(u8(rng.below(3))),
      [u8(1), 2, 6, 7][rng.below(4)],
      210 + 10 * index,
      steps: 1,
    )
  })

  // Each gauge that never gets to run holds a slot for good.
  var plan =
    route_with(gauges, route_steps: countless, slots: 3 + gauges.count(job => job.priority < 5))
  if rng.below(3) > 0 { plan.jobs[route].importance = :optional(u8(rng.below(3))) }
  jobs = List<JobId>.filled_by(plan.jobs.size, job => job)
  expect_beats_after_resets(
    edit rng,
    plan,
    watched: jobs.filter(job => plan.jobs[job].priority > 5),
  )
}
