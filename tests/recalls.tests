// Bringing a shed job back on demand. missed_calls.tests has what becomes of its missed call.

import executive { Job, JobId, Limit, RequestCounts, Tick }
import sim
import tasks
import ./helpers { Flight, after_a_reset, append_due, navigation, sensor, three_jobs, weather }

fn expect_return(edit flight: Flight, job: JobId, at: Tick) {
  flight.fly_to(at)
  expect flight.system.shed.has(job)
  flight.fly_to(at + 1)
  expect not flight.system.shed.has(job)
}

test "a recalled job can be requested at once, and recalling a kept job changes nothing" {
  var flight = after_a_reset(three_jobs())
  expect flight.request(weather, at: 25) == :shed
  expect flight.recall(weather, at: 30) == :back
  expect flight.request(weather, at: 30) == :started
  for job in [navigation, sensor, weather] { expect flight.recall(job, at: 40) == :kept }

  flight.fly_to(600)
  expect flight.phases_of(weather) == [(30, 0)] and flight.system.restart_count == 1
  expect flight.system.counts(weather) == RequestCounts { started: 1, shed: 1 }
}

test "the next level's calm period counts from the recall" {
  var flight = after_a_reset(three_jobs())
  flight.reset(at: 30)
  expect flight.recall(sensor, at: 40) == :back
  expect_return(edit flight, weather, at: 540)
}

test "a recall with no slot for the unfinished run is refused, and isn't remembered" {
  var plan = three_jobs()
  plan.jobs[weather].phases = [append_due, append_due, append_due]
  var flight = Flight(plan)
  _ = flight.request(weather, at: 18)
  flight.reset(at: 20)
  for _ in 0..4 { _ = flight.request(sensor, at: 30) }
  expect flight.recall(weather, at: 30) == :not_now

  flight.fly_to(40)
  expect flight.phases_of(sensor) == [(30, 0), (31, 0), (32, 0), (33, 0)]
  expect flight.shed() == [weather]
  expect flight.recall(weather, at: 40) == :back

  flight.fly_to(600)
  expect flight.phases_of(weather) == [(18, 0), (19, 1), (40, 2)]
  expect flight.system.restart_count == 1
}

test "the jobs of the same importance come back too" {
  traffic = 3
  var plan = three_jobs()
  plan.jobs.push(Job { ..plan.jobs[weather], name: "traffic" })
  var flight = after_a_reset(plan)
  expect flight.shed() == [weather, traffic]
  expect flight.recall(weather, at: 30) == :back
  expect flight.request(traffic, at: 30) == :started and flight.shed() == []
}

test "a recall is committed with its time" {
  is_recalled = each(true, false)
  var flight = after_a_reset(three_jobs())
  if is_recalled {
    expect flight.recall(weather, at: 30) == :back
    ram = flight.system.memory().latest
    expect executive.resume(flight.plan, ram, now: 29) fails :went_back(30)
  }

  flight.reset(at: 35)
  expect flight.shed() == if is_recalled { [weather] } else { [sensor, weather] }
}

test "a later restart sheds a recalled job as usual" {
  var flight = after_a_reset(three_jobs())
  expect flight.recall(weather, at: 30) == :back
  answers = List.filled_by(5, _ => flight.request(weather, at: 40))
  expect answers == [:started, :queued, :queued, :queued, :shed]
  expect flight.system.logged_restart(2)?.newly_shed.iter().list() == [weather]

  expect_return(edit flight, weather, at: 540)
  flight.fly_to(600)
  expect flight.phases_of(weather) == [(540, 0)]
}

test "a job doesn't come back ahead of a more important one" {
  var flight = after_a_reset(three_jobs())
  flight.reset(at: 30)
  expect flight.recall(weather, at: 40) == :not_now and flight.shed() == [sensor, weather]
  expect flight.recall(sensor, at: 40) == :back and flight.shed() == [weather]
  expect flight.recall(weather, at: 40) == :back and flight.shed() == []
}

test "a recall that brings nothing back doesn't put off the calm period's end" {
  var flight = after_a_reset(three_jobs())
  flight.reset(at: 30)
  expect flight.recall(weather, at: 40) == :not_now and flight.recall(navigation, at: 40) == :kept
  expect_return(edit flight, sensor, at: 530)
}

test "a recalled job keeps its gap, and a call that isn't due yet" {
  var plan = three_jobs()
  plan.jobs[weather].first_call = 70
  plan.jobs[weather].limit = Limit { queue_size: 1, when_full: :refuse, gap: 40 }
  var flight = Flight(plan)
  _ = flight.request(weather, at: 10)
  flight.reset(at: 20)
  expect flight.recall(weather, at: 30) == :back
  expect flight.request(weather, at: 30) == :queued

  flight.fly_to(600)
  expect flight.phases_of(weather) == [(10, 0), (50, 0), (70, 0)]
}

test "a reset at any write of a recall leaves all of it or none" {
  var flight = after_a_reset(three_jobs())
  first_write = flight.system.memory().write_count()
  _ = flight.recall(weather, at: 30)

  // Each is the time of the last commit, and whether the next reset spared the sensor.
  var outcomes = flight.system.memory().history(from: first_write).map(ram => {
    is_spared = not executive.resume(flight.plan, ram, now: 35).shed.has(sensor)
    _ = executive.resume(flight.plan, ram, now: 29) catch :went_back(time) {
      return (time, is_spared)
    }

    (20, is_spared)
  })

  outcomes.dedup()
  expect outcomes == [(20, false), (30, true)]
}

test "recalling a job that isn't in the plan, or at a time that's too large, panics" {
  (job, now) = each((3, 30), (weather, 1 << 47))
  sim.allow_panics(1)
  expect tasks.isolated(() => {
    var flight = after_a_reset(three_jobs())
    _ = flight.system.recall(job, now)
  }) fails tasks.StopReport { .. }
}
