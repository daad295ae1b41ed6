// Times steps and restarts, on a plan with a handful of jobs and on the largest that's allowed.

import executive { Executive, Job, Plan, Ram, Stage }

const rounds = 2_000_000

fn count_forever(edit stage: Stage) {
  stage.add(stage.job, 1)
  stage.repeat_every(1000)
  stage.go_to(0)
}

// Every job is essential, always under way and has a timed call, so none of the work is ever shed.
fn busy_executive(job_count: Size) -> Executive<Ram> {
  jobs = List.filled_by(job_count, id => {
    Job {
      name: "job {id}",
      priority: u8(id),
      importance: :essential,
      phases: [count_forever],
      first_call: 0,
    }
  })

  plan = Plan { jobs, slots: job_count + 1, results: job_count, calm_period: 1000 }
  executive.start(plan, Ram(plan.memory_size()))
}

fn nanoseconds_each<E>(action: fn(Size) fails E) -> Int {
  began = Clock.monotonic()
  for round in 0..rounds { action(round) }
  (Clock.monotonic() - began).micros() * 1000 / rounds
}

fn main() {
  for job_count in [1, 6, 32] {
    var system = busy_executive(job_count)
    step = nanoseconds_each(now => { _ = system.step(now) })

    // There's one spare slot, so every request but the first causes a restart.
    restart = nanoseconds_each(now => { _ = system.request(0, rounds + now) })

    phases = List.filled_by(job_count, job => system.result(job)).sum()
    Console.print("{job_count} jobs in {system.memory().words.size * 8} bytes:")
    Console.print("  {phases} steps at {step} ns, {system.restart_count} restarts at {restart} ns")
  }
}
