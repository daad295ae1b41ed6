// Setting timed calls, and keeping their due times. missed_calls.tests has those that are missed.

import executive { Importance, Job, JobId, Plan, RecordingRam, Stage, Tick }
import ./helpers {
  TestExecutive, appender, overflow, plan_of, repeat, request_all, run_until_idle, started,
}

fn call(edit stage: Stage, job: JobId, due: Tick) { stage.call_at(job, due) }
fn cancel(edit stage: Stage, job: JobId) { stage.cancel_call(job) }

// Appends three digits to result 0: the run's due time, or 999 if a request started it.
fn append_trigger(edit stage: Stage) {
  stage.set(0, stage.get(0) * 1000 + if stage.trigger is :timed_call(due) { due } else { 999 })
}

fn called_job(importance: Importance = :essential) -> Job {
  Job { name: "called", priority: 1, importance, phases: [append_trigger] }
}

// Job 0 sets a timed call for each of the others.
fn calling_plan(called: [(Job, Tick)], slots: Size = 4) -> Plan {
  var caller = Job { name: "caller", priority: 9, importance: :essential, phases: [] }
  for index, (_, due) in called { caller.phases.push(call(_, index + 1, due)) }
  plan_of([caller] + called.map(((job, _)) => job), slots)
}

fn with_calls_set(plan: Plan) -> TestExecutive {
  var system = started(plan)
  request_all(edit system, [0])
  run_until_idle(edit system)
  system
}

test "a timed call starts its job at its due time, and not before" {
  var system = with_calls_set(calling_plan([(called_job(), 500), (called_job(), 300)]))
  expect system.step(299) is none
  expect system.next_wake() == 300

  run_until_idle(edit system, 300)
  expect system.result(0) == 300 and system.next_wake() == 500
  run_until_idle(edit system, 800)
  expect system.result(0) == 300_500 and system.next_wake() is none
}

test "a timed call keeps its due time through an overflow and a reset" {
  plan = calling_plan([(called_job(), 500)])
  var system = with_calls_set(plan)
  _ = overflow(edit system, 1, now: 200)
  expect system.call_due(1) == 500
  expect executive.resume(plan, system.into_memory(), now: each(400, 900)).call_due(1) == 500
}

test "a timed call is set once and runs once, with a reset at any write" {
  plan = calling_plan([(called_job(), 500)])
  var system = started(plan)
  request_all(edit system, [0])
  requested = system.memory().write_count()
  run_until_idle(edit system, 600)

  for ram in system.memory().history(from: requested) {
    var resumed = executive.resume(plan, RecordingRam(ram), 700)
    run_until_idle(edit resumed, 700)
    expect resumed.result(0) == 500
  }
}

test "a canceled call doesn't come back after a reset" {
  var plan = calling_plan([(called_job(), 500)])
  plan.jobs[0].phases.push(cancel(_, 1))
  system = with_calls_set(plan)
  expect system.call_due(1) is none
  expect executive.resume(plan, system.into_memory(), 0).call_due(1) is none
}

test "a call for a busy job waits for its run, and then goes ahead of the queue" {
  var system = with_calls_set(calling_plan([(called_job(), 500)]))
  request_all(edit system, [1, 1])
  run_until_idle(edit system, 500)
  expect system.result(0) == 999_500_999
}

test "a call that finds the slots full restarts the executive, and isn't lost" {
  spare = Job { ..called_job(:optional(1)), name: "spare" }
  plan = calling_plan([(called_job(), 500), (spare, 900)])
  var system = with_calls_set(plan)
  request_all(edit system, [2, 2, 2, 2])
  run_until_idle(edit system, 500)
  expect system.result(0) == 500 and system.shed.has(2)
  expect system.explain(1)
    == "Restart 1 at 500: no slot was free for the timed call of called. "
      + "Discarded 3 queued requests (3 for spare). Shed: spare. Timed calls restored: called."
}

test "a periodic job that was shed comes back on its original beat" {
  periodic = Job { ..called_job(:optional(1)), phases: [append_trigger, repeat(_, 100)] }
  var plan = calling_plan([(periodic, 130)])
  plan.jobs.push(appender([0]))
  var system = with_calls_set(plan)
  _ = overflow(edit system, 2, now: 50)
  run_until_idle(edit system, 1049)
  expect system.result(0) == 0 and system.next_wake() == 1050

  run_until_idle(edit system, 1050)
  expect system.result(0) == 130 and system.next_wake() == 1130
}

test "a call that's set for a job that's already shed waits until the job comes back" {
  plan = calling_plan([(called_job(:optional(1)), 130)])
  var system = executive.resume(plan, started(plan).into_memory(), now: 0)
  request_all(edit system, [0])
  run_until_idle(edit system, 999)
  expect system.result(0) == 0 and system.call_due(1) is none

  run_until_idle(edit system, 1000)
  expect system.result(0) == 130
}

test "a start that's cut short at any write is either refused, or has its first calls" {
  plan = plan_of([Job { ..called_job(), first_call: 40 }])
  system = started(plan)
  expect system.call_due(0) == 40
  for ram in system.memory().history() {
    resumed = executive.resume(plan, ram, now: 0) catch :not_formatted { continue }
    expect resumed.call_due(0) == 40
  }
}

test "a shed level comes back, even if its calm period always ends on an essential job's beat" {
  beating = Job { ..called_job(), phases: [repeat(_, 100)], first_call: 0 }
  optional = [1, 2].map(digit => appender([digit], importance: :optional(1)))
  var system = started(plan_of([beating] + optional, slots: 2))
  request_all(edit system, [1, 2])
  for now in 0..=1000 by 100 { run_until_idle(edit system, now) }
  expect system.result(0) == 12 and system.restart_count == 1
}
