// The optional jobs' calls that come due during a power cut are missed, and aren't an overload.
// missed_calls.tests shows that they start, whatever else is going on.

import executive { Executive, Finished, Job, JobId, Ram, Run, Tick }
import ./helpers { after_a_power_cut, navigation_with, note_beat, ranked_gauges, rest, slow_gauges }

// Returns the job that ran at each tick.
fn jobs_run(edit system: Executive<Ram>, from: Tick, until: Tick) -> List<JobId?> {
  List.filled_by(until - from, index => system.step(from + index)?.job)
}

test "a short power cut sheds only the one level that any reset does" {
  var plan = ranked_gauges()
  for edit job in plan.jobs[1..] { job.phases = [note_beat(_, 200)] }
  var system = after_a_power_cut(plan)
  expect jobs_run(edit system, 1200, 1208) == [0, 2, 3, 4, 5, 6, 7, 8]
  for k in 2..=8 { expect system.result(k) == 985 + 20 * k }

  _ = jobs_run(edit system, 1208, 1701)
  expect system.shed.iter().list() == [1]
  expect system.step(1701)?.job == 1 and system.result(1) == 1005

  _ = jobs_run(edit system, 1702, 20_000)
  expect system.restart_count == 1 and system.shed.is_empty()
}

test "missed calls stay missed through an overflow's restart" {
  var system = after_a_power_cut(ranked_gauges())
  for _ in 0..4 { _ = system.request(0, 1200) }
  expect system.restart_count == 1

  // A request that's stamped with an earlier time makes no difference.
  _ = system.request(0, now: each(1200, 1000))
  expect system.logged_restart(2)?.discarded?.total == 3 and system.shed.iter().list() == [1, 2]
  expect jobs_run(edit system, 1200, 1209) == [0, 0, 0, 3, 4, 5, 6, 7, 8]

  _ = jobs_run(edit system, 1209, 20_000)
  expect system.restart_count == 2
}

test "the essential jobs' calls start at once after a power cut" {
  other = Job {
    name: "other",
    priority: 1,
    importance: :essential,
    phases: [rest],
    first_call: 1100,
  }

  var system = after_a_power_cut(navigation_with([other]))
  expect system.step(1200) == Finished { job: 0, phase: 0 }
  expect system.run_of(1) == Run { phase: 0, trigger: :timed_call(1100) }
}

test "a call from a power cut is missed, even if its job's recall is stamped with an earlier time" {
  var system = after_a_power_cut(slow_gauges())
  expect system.recall(1, now: each(1200, 1000)) == :back
  _ = jobs_run(edit system, 1200, 1300)
  expect system.restart_count == 1
}
