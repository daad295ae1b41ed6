// Plans like a real flight's: navigation, and eight gauges whose beats are staggered.

import executive { Executive, Job, Plan, Ram, Stage, Tick }

// Each job counts its finished runs in a result of its own.
fn count_and_repeat(edit stage: Stage, period: Tick) {
  stage.add(stage.job, 1)
  stage.repeat_every(period)
}

// Navigation is job 0, and the others follow it.
pub fn navigation_with(others: [Job]) -> Plan {
  navigation = Job {
    name: "navigation",
    priority: 9,
    importance: :essential,
    phases: [count_and_repeat(_, 10)],
    first_call: 0,
  }

  Plan { jobs: [navigation] + others, slots: 4, results: others.size + 1, calm_period: 500 }
}

pub fn rest(edit _stage: Stage) {}

// Gauge k is job k, from 1 to 8.
fn gauge(k: Int, importance: u8, phase_count: Size) -> Job {
  var job = Job {
    name: "gauge {k}",
    priority: 1,
    importance: :optional(importance),
    phases: [],
    first_call: 20 * k - 15,
  }

  for _ in 1..phase_count { job.phases.push(rest) }
  job.phases.push(count_and_repeat(_, 200))
  job
}

pub fn slow_gauges() -> Plan {
  navigation_with(List.filled_by(8, index => gauge(index + 1, importance: 1, phase_count: 4)))
}

pub fn ranked_gauges() -> Plan {
  navigation_with(List.filled_by(8, index => gauge(index + 1, u8(index + 1), phase_count: 1)))
}

// Takes one step at each tick before `until`.
pub fn flown(plan: Plan, until: Tick) -> Executive<Ram> {
  var system = executive.start(plan, Ram(plan.memory_size()))
  for now in 0..until { _ = system.step(now) }
  system
}
