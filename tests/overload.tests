import executive { Job, JobId, Plan, RequestCounts, Run, Tick }
import ./helpers {
  Flight, TestExecutive, appender, endless, flight_plan, job_of, overflow, periodic, plan_of,
  request_all, run_forever, run_until_idle, started,
}

const vital = 0
const middling = 1
const trivial = 2

// The least important job is the most urgent, so that the two orders can't be confused.
fn three_levels(slots: Size = 4) -> Plan {
  jobs = [
    appender([1, 2], priority: 1),
    appender([3, 4], priority: 2, importance: :optional(20)),
    appender([5, 6], priority: 3, importance: :optional(10)),
  ]

  plan_of(jobs, slots)
}

fn shed(system: TestExecutive) -> List<JobId> { system.shed.iter().list() }

test "an overflow discards the queue, and resumes a run from its last phase" {
  var system = started(three_levels())
  request_all(edit system, [vital])
  _ = system.step(0)

  expect overflow(edit system, vital) == :queued
  expect system.run_of(vital) == Run { phase: 1, trigger: :request(0) }
  run_until_idle(edit system)
  expect system.result(0) == 1212
}

test "each restart sheds the least important job that's left, but never an essential one" {
  var system = started(three_levels())
  _ = overflow(edit system, vital)
  expect shed(system) == [trivial]
  expect system.request(trivial, 0) == :shed

  expect overflow(edit system, middling) == :shed
  expect shed(system) == [middling, trivial]

  expect overflow(edit system, vital) == :queued
  expect shed(system) == [middling, trivial]
}

test "an essential request sheds as many levels as it takes to get a slot" {
  var plan = three_levels(slots: 2)
  plan.jobs.push(appender([7], importance: :optional(30)))
  var system = started(plan)
  request_all(edit system, [middling, 3])

  expect system.request(vital, 0) == :started
  expect shed(system) == [middling, trivial]
}

test "resets shed work too, and remember what was shed before" {
  var system = started(three_levels())
  _ = overflow(edit system, vital)
  expect shed(executive.resume(three_levels(), system.memory(), 0)) == [middling, trivial]
}

test "shed jobs come back one level for each calm period, and carry on where they were" {
  var system = started(three_levels())
  request_all(edit system, [trivial])
  _ = system.step(0)
  _ = overflow(edit system, middling, now: 10)
  _ = overflow(edit system, middling, now: 20)

  for (now, expected) in [(1019, 5), (1020, 534), (2019, 534), (2020, 5346)] {
    run_until_idle(edit system, now)
    expect system.result(0) == expected
  }

  expect system.shed.is_empty()
}

test "a shed run waits for a free slot before it comes back" {
  var system = started(three_levels(slots: 2))
  request_all(edit system, [trivial])
  _ = overflow(edit system, vital)

  _ = system.step(1000)
  expect system.free_slots() == 0 and shed(system) == [trivial]
  run_until_idle(edit system, 1000)
  expect system.result(0) == 121256
}

test "a shed run comes back beside one that never ends, but only if it has a slot" {
  slots = each(2, 3)
  var plan = three_levels(slots)
  plan.jobs[vital].phases = [run_forever]
  var system = started(plan)
  request_all(edit system, [trivial])

  // One request is left in the queue, where it holds a slot for good.
  _ = overflow(edit system, vital)
  for now in 1000..1100 { _ = system.step(now) }
  expect system.result(0) == if slots == 3 { 56 } else { 0 }
}

test "no rate of requests freezes an essential job, whichever job they're for" {
  importance = each(executive.Importance.essential, :optional(255))
  per_step = each(1, 2, 3, 50)
  plan = plan_of([appender([1], priority: 0), appender([0], priority: 255, importance: importance)])
  var system = started(plan)
  request_all(edit system, [0])

  for now in 0..plan.patience + 2 {
    for _ in 0..per_step { _ = system.request(1, now) }
    _ = system.step(now)
  }

  expect system.run_of(0) is none and system.result(0) > 0
}

test "resets that come every `patience` steps keep an essential job waiting behind a busy one" {
  (period, expected) = each<(Int, List<(Tick, Size)>)>((8, []), (9, [(8, 0)]))
  waiting = Job { ..job_of(:essential, priority: 1), first_call: 0 }
  var flight = Flight(flight_plan([endless(:essential, priority: 9), waiting]))
  for at in 1..1000 {
    if at % period == 0 { flight.reset(at) }
  }

  flight.fly_to(1000)
  expect flight.phases_of(1) == expected
}

test "a job that overruns its period never gets to its queued request" {
  job = periodic(job_of(:essential, priority: 1, phase_count: 3), period: 2, in_phase: 0)
  var flight = Flight(flight_plan([job]))
  expect flight.request(0, at: 1) == :queued

  flight.fly_to(3000)
  expect flight.system.result(0) == 1000 and flight.system.counts(0) == RequestCounts { waiting: 1 }
}
