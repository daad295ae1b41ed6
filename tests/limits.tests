// A job that limits its own requests.

import executive {
  Admission, Executive, Job, JobId, Limit, Plan, Ram, RequestCounts, Stage, Tick, Trigger,
}

const sensor = 1
const weather = 2

fn navigate(edit stage: Stage) { stage.repeat_every(100) }
fn rest(edit _stage: Stage) {}

// Results 0 and 1 show what started the last run: a request's input, or a call's due time.
fn sense(edit stage: Stage) {
  match stage.trigger {
    :request(input) => {
      stage.set(0, 0)
      stage.set(1, input)
    }
    :timed_call(due) => {
      stage.set(0, 1)
      stage.set(1, due)
      stage.repeat_every(20)
    }
  }
}

fn plan_with(limit: Limit?) -> Plan {
  jobs = [
    Job {
      name: "navigation",
      priority: 9,
      importance: :essential,
      phases: [navigate],
      first_call: 0,
    },
    Job { name: "sensor", priority: 5, importance: :optional(2), phases: [sense], limit },
    Job { name: "weather", priority: 1, importance: :optional(1), phases: [rest] },
  ]

  Plan { jobs, slots: 4, results: 2, calm_period: 500 }
}

// It takes one step at every tick, after that tick's reset and requests.
unique type Flight {
  system: Executive<Ram>,
  now: Tick = 0,
  // When each of the sensor's phases ran, and what had started it.
  sensed: List<(Tick, Trigger)> = [],
}

fn Flight.new(plan: Plan) -> Flight {
  Flight { system: executive.start(plan, Ram(plan.memory_size())) }
}

// Stops before that tick's step.
fn Flight.fly_to(edit self, until: Tick) {
  while @now < until {
    if @system.step(@now)?.job == sensor {
      number = @system.result(1)
      @sensed.push(
        (@now, if @system.result(0) == 0 { :request(u32(number)) } else { :timed_call(number) })
      )
    }

    @now += 1
  }
}

fn Flight.request(edit self, job: JobId, at: Tick, input: u32 = 0) -> Admission {
  @fly_to(at)
  @system.request(job, at, input)
}

test "a full queue refuses a request" {
  var flight = Flight(plan_with(Limit { queue_size: 2, when_full: :refuse }))
  answers = List.filled_by(5, index => flight.request(sensor, at: 10, input: u32(index + 1)))
  expect answers == [:started, :queued, :queued, :full, :full]

  flight.fly_to(600)
  expect flight.sensed == [(10, :request(1)), (11, :request(2)), (12, :request(3))]
  expect flight.system.counts(sensor) == RequestCounts { started: 3, full: 2 }
  expect flight.system.restart_count == 0
}

test "a full queue that keeps the latest drops its oldest request" {
  var flight = Flight(plan_with(Limit { queue_size: 2, when_full: :keep_latest }))
  answers = List.filled_by(5, index => flight.request(sensor, at: 10, input: u32(index + 1)))
  expect answers == [:started, :queued, :queued, :replaced, :replaced]

  flight.fly_to(600)
  expect flight.sensed == [(10, :request(1)), (11, :request(4)), (12, :request(5))]
  expect flight.system.counts(sensor) == RequestCounts { started: 3, dropped: 2 }
  expect flight.system.restart_count == 0
}

test "a full queue causes no restart and writes nothing, even if the slots are full too" {
  limit = Limit { queue_size: 1, when_full: each(:refuse, :keep_latest) }
  var flight = Flight(plan_with(limit))
  for job in [sensor, sensor, weather, weather] { _ = flight.request(job, at: 10) }
  expect flight.system.free_slots() == 0

  before = copy flight.system.memory()
  answer = flight.system.request(sensor, now: 11)
  expect answer == if limit.when_full is :refuse { :full } else { :replaced }
  expect flight.system.memory() == before and flight.system.counts(weather).waiting == 1
}

test "a plan can't keep the latest in a queue of size 0, at the start or after a reset" {
  plan = plan_with(Limit { queue_size: 0, when_full: :keep_latest })
  expect executive.start(plan, Ram(plan.memory_size())) fails :no_queue_for_latest(1)

  memory = Flight(plan_with(none)).system.into_memory()
  expect executive.resume(plan, memory, now: 0) fails :no_queue_for_latest(1)
}
