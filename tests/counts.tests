// The counts of what became of each job's requests, in plans with no limits.

import executive { Job, Plan, RequestCounts }
import ./helpers { appender, overflow, plan_of, request_all, run_until_idle, started }

fn plan() -> Plan {
  plan_of([Job { ..appender([1]), first_call: 50 }, appender([2], importance: :optional(1))])
}

test "a request that waited counts as started once it has, and a timed call doesn't count" {
  var system = started(plan())
  request_all(edit system, [0, 0, 0])
  expect system.counts(0) == RequestCounts { started: 1, waiting: 2 }

  run_until_idle(edit system, now: 50)
  expect system.result(0) == 1111
  expect system.counts(0) == RequestCounts { started: 3 } and system.counts(1) == RequestCounts {}
}

test "the counts last through an overflow, and begin at 0 after a reset" {
  var system = started(plan())
  request_all(edit system, [0, 0, 1, 1])
  expect overflow(edit system, 1) == :shed
  expect system.counts(0) == RequestCounts { started: 1, discarded: 1 }
  expect system.counts(1) == RequestCounts { started: 1, shed: 1, discarded: 1 }

  system = executive.resume(plan(), system.into_memory(), now: 0)
  run_until_idle(edit system)
  expect system.counts(each(0, 1)) == RequestCounts {}
}
