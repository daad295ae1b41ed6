// A request doesn't move a periodic job's beat.

import executive { Job, Plan, Ram, Stage, Tick }
import random { Rng }
import ./helpers { flown, navigation_with, note_beat, rest, slow_gauges }

test "three requests don't bunch staggered gauges together" {
  var system = flown(slow_gauges(), until: 0)
  for now in 0..20_000 {
    if [1001, 1201, 1401].find(now) is some(index) { _ = system.request(index + 2, now) }
    _ = system.step(now)
  }

  expect system.restart_count == 0
  expect List.filled_by(8, index => system.result(index + 1))
    == [100, 101, 101, 101, 100, 100, 100, 100]
  expect system.call_due(2) == 20_025
}

fn set_beat(edit stage: Stage, cancels_first: Bool) {
  if cancels_first { stage.cancel_call(stage.job) }
  stage.repeat_every(200)
}

test "a requested run starts a beat if there's none, and moves it only by canceling it first" {
  (cancels_first, second_due) = each((false, 207), (true, 257))
  job = Job {
    name: "job",
    priority: 1,
    importance: :essential,
    phases: [set_beat(_, cancels_first)],
  }

  var system = flown(navigation_with([job]), until: 0)
  for now in 0..=57 {
    if now is 7 | 57 { _ = system.request(1, now) }
    _ = system.step(now)
    if now == 7 { expect system.call_due(1) == 207 }
  }

  expect system.run_of(1) is none and system.call_due(1) == second_due
}

fn random_periodic_job(edit rng: Rng, first_call: Tick, period: Tick) -> Job {
  var job = Job {
    name: "job",
    priority: u8(rng.below(3)),
    importance: if rng.below(3) == 0 { :essential } else { :optional(u8(rng.below(3))) },
    phases: [],
    first_call,
  }

  for _ in 0..=rng.below(3) { job.phases.push(rest) }
  job.phases[rng.below(job.phases.size)] = note_beat(_, period)
  job
}

test "no requests move a periodic job's beats, or use up one of its calls" (seed: u32) {
  var rng = random.new(seed), now = 0
  periods = List<Tick>.filled_by(1 + rng.below(6), _ => 2 + rng.below(40))
  var calls = periods.map(_ => 1 + rng.below(40))
  jobs = List.filled_by(periods.size, id => random_periodic_job(edit rng, calls[id], periods[id]))
  slots = jobs.count(job => job.importance is :essential) + 1 + rng.below(3)
  plan = Plan { jobs, slots, results: jobs.size, calm_period: rng.below(30) }
  var system = executive.start(plan, Ram(plan.memory_size()))

  for round in 0..400 {
    now += rng.below(3)
    if rng.below(50) == 0 {
      now += rng.below(60)
      system = executive.resume(plan, system.into_memory(), now)
    }

    // Quiet spells take turns with floods.
    for _ in 0..rng.below(1 + round / 25 % 4) { _ = system.request(rng.below(jobs.size), now) }
    _ = system.step(now)

    // A job gets a new call only once the last has run, and a whole number of periods after it.
    for job, period in periods {
      if system.call_due(job) is some(due) and due != calls[job] {
        expect system.result(job) == calls[job]
        expect due > calls[job] and (due - calls[job]) % period == 0
        calls[job] = due
      }
    }
  }
}
