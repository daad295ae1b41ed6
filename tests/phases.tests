import executive { Finished, Job, Plan, Ram, RecordingRam, Run, Stage }
import sim
import tasks
import ./helpers { append, appender, job_of, plan_of, request_all, run_until_idle, started }

fn append_input(edit stage: Stage) {
  if stage.trigger is :request(input) { append(edit stage, input) }
}

test "an urgent job cuts in between another's phases" {
  var system = started(plan_of([appender([1, 2, 3]), appender([8, 9], priority: 2)]))
  request_all(edit system, [0])
  expect system.step(0) == Finished { job: 0, phase: 0 }

  request_all(edit system, [1])
  run_until_idle(edit system)
  expect system.result(0) == 18923 and system.free_slots() == 4
}

test "requests for a busy job run one after another, each with its own input" {
  var system = started(plan_of([Job { ..appender([1]), phases: [append_input, append_input] }]))
  expect system.request(0, now: 0, input: 4) == :started
  expect system.request(0, now: 0, input: 5) == :queued
  expect system.request(0, now: 0, input: 6) == :queued
  expect system.run_of(0) == Run { phase: 0, trigger: :request(4) } and system.free_slots() == 1

  run_until_idle(edit system)
  expect system.result(0) == 445566
}

test "each phase takes effect once, with a reset at any write and another at any later one" {
  plan = plan_of([appender([1, 2, 3], priority: 2), appender([4, 5])])
  var system = started(plan)
  request_all(edit system, [0, 1])
  requested = system.memory().write_count()
  run_until_idle(edit system)

  for ram in system.memory().history(from: requested) {
    var second = executive.resume(plan, RecordingRam(ram), now: 0)
    run_until_idle(edit second)
    for ram_again in second.memory().history() {
      var third = executive.resume(plan, RecordingRam(ram_again), now: 0)
      run_until_idle(edit third)
      expect third.result(0) == 12345
    }
  }
}

test "a phase that has finished isn't run again after a reset" {
  plan = plan_of([appender([1, 2, 3])])
  var system = started(plan)
  request_all(edit system, [0])
  _ = system.step(0)

  var resumed = executive.resume(plan, system.memory().latest, now: 0)
  expect resumed.result(0) == 1
  expect resumed.step(0) == Finished { job: 0, phase: 1 }
}

fn add_one(edit stage: Stage) { stage.add(0, 1) }

fn divide(edit stage: Stage, checks_input: Bool) {
  if stage.trigger is :request(input) {
    stage.set(1, if checks_input and input == 0 { -1 } else { 100 / Int(input) })
  }
}

fn dividing_plan(checks_input: Bool) -> Plan {
  var job = job_of(:essential, priority: 1)
  job.phases = [add_one, divide(_, checks_input)]
  Plan { jobs: [job], slots: 4, results: 2, calm_period: 500 }
}

test "a phase that panics on its input does so after a reset too, until it's mended" {
  var system = started(dividing_plan(checks_input: false))
  _ = system.request(0, now: 0, input: 0)
  _ = system.step(0)
  ram = system.into_memory().latest

  sim.allow_panics(1)
  expect executive.resume(dividing_plan(checks_input: false), ram, now: 1) succeeds
  expect tasks.isolated(() => {
    var unmended = executive.resume(dividing_plan(checks_input: false), ram, now: 1)
    _ = unmended.step(1)
  }) fails tasks.StopReport { .. }

  var mended = executive.resume(dividing_plan(checks_input: true), ram, now: 1)
  expect mended.step(1) == Finished { job: 0, phase: 1 }
  expect mended.result(0) == 1 and mended.result(1) == -1
}

test "a plan or a memory that can't be used is refused" {
  plan = plan_of([appender([1])])
  size = plan.memory_size()
  expect executive.start(Plan { ..plan, slots: 1 }, Ram(size)) fails :too_few_slots(2)
  expect executive.start(plan, Ram(size - 1)) fails :too_small(_)
  expect executive.resume(plan, Ram(size), now: 0) fails :not_formatted

  other = started(plan_of([appender([1, 2])]))
  expect executive.resume(plan, other.memory().latest, now: 0) fails :not_formatted
}
