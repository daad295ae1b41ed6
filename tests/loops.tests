// Catching up beside a run that loops, whether or not it will ever end.

import executive { Executive, Importance, Job, JobId, Plan, Ram, Stage, Tick }
import ./flights { flown }

const navigation = 0
const first_gauge = 2

const cycle = 600
const endless = 1 << 40

// Each job counts its steps in a result of its own.
fn work(edit stage: Stage, steps: Size, period: Tick) {
  stage.add(stage.job, 1)
  if stage.get(stage.job) % steps == 0 { stage.repeat_every(period) } else { stage.go_to(0) }
}

// Each of its runs takes that many steps.
fn job_of(
  importance: Importance,
  priority: u8,
  first_call: Tick,
  steps: Size,
  period: Tick = cycle,
) -> Job {
  Job { name: "job", priority, importance, phases: [work(_, steps, period)], first_call }
}

fn plan_with(gauges: [Job], route_steps: Size, slots: Size = 4) -> Plan {
  essential: List<Job> = [
    job_of(:essential, priority: 9, first_call: 0, steps: 1, period: 100),
    job_of(:essential, priority: 5, first_call: 0, steps: route_steps),
  ]

  Plan { jobs: essential + gauges, slots, results: first_gauge + gauges.size, calm_period: 500 }
}

fn three_gauges(priority: u8) -> List<Job> {
  [210, 220, 230].map(first_call => job_of(:optional(1), priority, first_call, steps: 1))
}

fn flown_with_a_reset(plan: Plan, at: Tick, until: Tick) -> Executive<Ram> {
  var system = executive.resume(plan, flown(plan, until: at).into_memory(), at)
  for now in at..until { _ = system.step(now) }
  system
}

test "missed calls don't pile up behind a run that loops for a while" {
  plan = plan_with(three_gauges(priority: 1), route_steps: 150)
  system = flown_with_a_reset(plan, at: 1300, until: 20_000)
  expect system.restart_count == 1 and system.result(navigation) == 200
  for gauge in first_gauge..plan.jobs.size { expect system.result(gauge) == 33 }
}

test "a reset is the only restart, wherever it falls in the looping run's cycle" {
  plan = plan_with(three_gauges(priority: 1), route_steps: 150)
  system = flown_with_a_reset(plan, at: each(1200..1800), until: 4000)
  expect system.restart_count == 1 and system.shed.is_empty()
}

test "a run that never ends doesn't keep out missed calls of a higher priority" {
  plan = plan_with(three_gauges(priority: 7), route_steps: endless)
  system = flown_with_a_reset(plan, at: 1300, until: 20_000)
  expect system.restart_count == 1
  for gauge in first_gauge..plan.jobs.size { expect system.result(gauge) == 33 }
}
