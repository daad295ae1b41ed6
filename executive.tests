// Runs the executive beside a plain model, on random plans, through floods, recalls and resets.

import random { Rng }
import ./tests/model as models {
  Durable, Effect, Entry, Model, Script, ScriptedJob, Setup, delayed, last_tick, longest_delay,
}

// One in four is in the past.
fn random_delay(edit rng: Rng) -> Int { longest_delay - rng.below(longest_delay * 4 / 3) }

fn random_script(edit rng: Rng, job_count: Size, phase_count: Size) -> Script {
  effect: Effect = match rng.below(14) {
    0..=3 => :call(rng.below(job_count), random_delay(edit rng))
    4 => :cancel(rng.below(job_count))
    5 => :go_to(rng.below(phase_count))
    6 => :finish
    7..=8 => :repeat(1 + rng.below(longest_delay))
    else => :nothing
  }

  results = models.result_count
  Script { from: rng.below(results), to: rng.below(results), salt: rng.below(1000), effect }
}

fn random_limit(edit rng: Rng) -> Limit {
  queue_size = rng.below(4)
  Limit {
    queue_size,
    when_full: if queue_size > 0 and rng.below(2) == 0 { :keep_latest } else { :refuse },
    gap: [0, 1, rng.below(8), rng.below(longest_delay + 1)][rng.below(4)],
  }
}

// In a third of the plans no job has a limit, and in another third they all do.
fn draw_limits(edit rng: Rng, edit setup: Setup) {
  share = rng.below(3)
  for edit job in setup.jobs {
    job.limit = if rng.below(2) < share { random_limit(edit rng) } else { none }
  }
}

fn random_job(edit rng: Rng, job_count: Size, now: Tick) -> ScriptedJob {
  numbers = [u8(0), 1, 2, 255]
  phase_count = 1 + rng.below(3)
  ScriptedJob {
    priority: numbers[rng.below(4)],
    importance: if rng.below(3) == 0 { :essential } else { :optional(numbers[rng.below(4)]) },
    scripts: List.filled_by(phase_count, _ => random_script(edit rng, job_count, phase_count)),
    first_call: if rng.below(3) == 0 { delayed(now, random_delay(edit rng)) } else { none },
    limit: none,
  }
}

fn random_setup(edit rng: Rng, job_count: Size, now: Tick) -> Setup {
  declared = List.filled_by(job_count, _ => random_job(edit rng, job_count, now))
  var setup = Setup {
    slots: declared.count(job => job.importance is :essential) + 1 + rng.below(3),
    jobs: declared,
    patience: rng.below(6),
    calm_period: rng.below(20),
  }

  draw_limits(edit rng, edit setup)
  setup
}

fn play(edit stage: Stage, script: Script) {
  value = models.stirred(script, stage.get(script.from), stage.get(script.to), stage.trigger)
  stage.set(script.to, value)
  stage.add(script.from, 1)
  match script.effect {
    :nothing => {}
    :call(job, delay) => stage.call_at(job, delayed(stage.now, delay))
    :cancel(job) => stage.cancel_call(job)
    :repeat(period) => if stage.now + period <= last_tick { stage.repeat_every(period) }
    :go_to(phase) => stage.go_to(phase)
    :finish => stage.finish()
  }
}

fn plan_for(setup: Setup) -> Plan {
  Plan {
    jobs: setup.jobs.map(scripted => {
      var job = Job {
        name: "job",
        priority: scripted.priority,
        importance: scripted.importance,
        phases: [],
        first_call: scripted.first_call,
        limit: scripted.limit,
      }

      for script in scripted.scripts { job.phases.push(play(_, script)) }
      job
    }),
    slots: setup.slots,
    results: models.result_count,
    calm_period: setup.calm_period,
    patience: setup.patience,
    log_size: 6,
  }
}

fn durable_state(system: Executive<RecordingRam>, ram: Ram, signature: Int) -> Durable {
  saved = SavedState<Ram>.recover(ram, system.plan.layout(), signature)
  table = saved.table()
  rows = table.rows[..system.job_count()]
  Durable {
    runs: rows.map(row => row.run),
    calls: rows.map(row => row.call_due),
    requested_starts: rows.map(row => row.gap_start),
    results: List.filled_by(models.result_count, index => saved.result(index)),
    shed: shedding.shed_jobs(system.levels, table.cutoff).iter().list(),
    restart_count: table.restart_count,
    committed_at: saved.committed_at(),
  }
}

fn entry_of(restart: Restart) -> Entry {
  Entry {
    at: restart.at,
    cause: restart.cause,
    discarded: restart.discarded,
    newly_shed: restart.newly_shed.iter().list(),
    already_shed: restart.already_shed.iter().list(),
    resumed: restart.resumed.iter().list(),
    restored_calls: restart.restored_calls.iter().list(),
  }
}

fn expect_agreement(system: Executive<RecordingRam>, model: Model) {
  expect system.free_slots() == model.free_slots()
  expect system.shed.iter().list() == model.durable.shed
  expect system.restart_count == model.durable.restart_count
  for index, value in model.durable.results { expect system.result(index) == value }
  for job in 0..system.job_count() {
    expect system.run_of(job) == if model.is_shed(job) { none } else { model.durable.runs[job] }
    expect system.call_due(job) == if model.is_shed(job) { none } else { model.durable.calls[job] }
    expect system.counts(job) == model.counts(job)
  }

  for age, entry in model.log.last_items(system.plan.log_size).reversed() {
    expect system.logged_restart(system.restart_count - age).map(entry_of) == entry
  }
}

// Expects resets at each of the writes since `first_write` to leave just the model's checkpoints,
// in order. Returns what one of those resets leaves.
fn reset_at_any_write(
  edit rng: Rng,
  system: Executive<RecordingRam>,
  model: Model,
  first_write: Size,
) -> (Ram, Durable) {
  history = system.memory().history(from: first_write)
  signature = system.plan.signature()
  var states = history.map(ram => durable_state(system, ram, signature))
  cut = rng.below(history.size)
  left = (history[cut], states[cut])

  var checkpoints = copy model.checkpoints
  states.dedup()
  checkpoints.dedup()
  expect states == checkpoints
  left
}

fn compare_with_model(seed: Int, job_count: Size, actions: Size, began: Tick) {
  var rng = random.new(seed), now = began
  var setup = random_setup(edit rng, job_count, now), plan = plan_for(setup)
  var system = start(plan, RecordingRam(Ram(plan.memory_size()))), model = models.start(setup)
  has_recalls = rng.below(2) == 0
  expect_agreement(system, model)
  for action in 0..actions {
    var first_write = system.memory().write_count()
    model.checkpoints = [model.durable]
    now = delayed(now, rng.below(3))

    is_flooded = action % 60 < 20
    if has_recalls and rng.below(5) == 0 {
      job = rng.below(job_count)
      expect system.recall(job, now) == model.recall(job, now)
    } else if rng.below(10) < if is_flooded { 7 } else { 1 } {
      (job, input) = (rng.below(job_count), u32(rng.below(1 << 32)))
      expect system.request(job, now, input) == model.request(job, now, input)
    } else {
      finished = system.step(now)
      expect finished == model.step(now)
      if finished is none { expect system.next_wake() == model.next_wake(now) }
    }

    expect_agreement(system, model)

    // Both carry on from a reset now and then, and another may cut that `resume` short.
    var is_reset = rng.below(15) == 0
    while is_reset {
      (ram, durable) = reset_at_any_write(edit rng, system, model, first_write)
      if rng.below(3) == 0 { draw_limits(edit rng, edit setup) }
      plan = plan_for(setup)
      system = resume(plan, RecordingRam(ram), now)
      model = models.resume(setup, durable, now)
      expect_agreement(system, model)
      first_write = 0
      is_reset = rng.below(4) == 0
    }
  }
}

test "the executive agrees with the model" (seed: u32) {
  compare_with_model(seed, job_count: 1 + seed % 6, actions: 240, began: 0)
}

test "the executive agrees with the model, up to the clock's last tick" (seed: u32) {
  compare_with_model(seed, job_count: 1 + seed % 6, actions: 120, began: last_tick - 80)
}

test "the executive agrees with the model, with as many jobs as there can be" {
  compare_with_model(seed: each(0..4), job_count: 32, actions: 600, began: 0)
}

test "an essential job waits no longer than promised, in any plan and any flood" (seed: u32) {
  var rng = random.new(seed)
  setup = random_setup(edit rng, job_count: 1 + seed % 12, now: 0)
  plan = plan_for(setup)
  essential = JobSet.first(plan.jobs.size).filter(job => plan.jobs[job].importance is :essential)
  var system = start(plan, Ram(plan.memory_size())), waited = [0; jobs.max_jobs]
  for now in 0..400 {
    // The flood changes its rate now and then, since a slow one may never cause a restart.
    for _ in 0..rng.below(1 + now / 50 % 4) { _ = system.request(rng.below(plan.jobs.size), now) }

    if rng.below(8) == 0 { _ = system.recall(rng.below(plan.jobs.size), now) }

    waiting = essential.filter(job => {
      system.run_of(job) is not none or (system.call_due(job) is some(due) and due <= now)
    })

    chosen = system.step(now)?.job
    for job in essential.iter() {
      waited[job] = if waiting.has(job) and chosen != job { waited[job] + 1 } else { 0 }
      expect waited[job] < plan.patience + essential.size()
    }
  }
}

test "an idle executive has no work before its time to wake, and lets its caller sleep" (
  seed: u32,
) {
  var rng = random.new(seed)
  plan = plan_for(random_setup(edit rng, job_count: 1 + seed % 4, now: 0))
  var system = start(plan, RecordingRam(Ram(plan.memory_size()))), asleep_until = 0
  for now in 0..400 {
    if rng.below(12) == 0 {
      job = rng.below(plan.jobs.size)
      for _ in 0..=rng.below(4) { _ = system.request(job, now) }
      asleep_until = now
    }

    if rng.below(20) == 0 and system.recall(rng.below(plan.jobs.size), now) is :back {
      asleep_until = now
    }

    (writes, shed) = (system.memory().write_count(), system.shed)
    is_idle = system.step(now) is none
    if now < asleep_until { expect is_idle and system.memory().write_count() == writes }
    if is_idle { asleep_until = system.next_wake() else last_tick }

    // With no calm period, the next level may come back as soon as one has.
    if is_idle and system.shed == shed { expect asleep_until > now }
  }
}

test "a plan with the slots that it asks for restarts only at a reset" (seed: u32) {
  var rng = random.new(seed), resets = 0
  var plan = plan_for(random_setup(edit rng, job_count: 1 + seed % 12, now: 0))
  for edit job in plan.jobs { job.limit = random_limit(edit rng) }
  plan.slots = plan.slots_for_no_overflow() else panic("every job has a limit")
  var system = start(plan, Ram(plan.memory_size()))
  for now in 0..400 {
    if rng.below(100) == 0 {
      system = resume(plan, system.into_memory(), now)
      resets += 1
    }

    for _ in 0..rng.below(1 + now / 50 % 4 * 8) {
      _ = system.request(rng.below(plan.jobs.size), now)
    }

    if rng.below(8) == 0 { _ = system.recall(rng.below(plan.jobs.size), now) }
    _ = system.step(now)
    expect system.restart_count == resets
  }
}

// It knows a requested run by its input, which no other request has, and not by the executive's own
// record of when it started.
test "requested runs keep their gaps and the counts add up, wherever resets strike" (seed: u32) {
  var rng = random.new(seed), now = 0
  var setup = random_setup(edit rng, job_count: 1 + seed % 4, now), plan = plan_for(setup)
  var system = start(plan, RecordingRam(Ram(plan.memory_size())))
  var started_at = Map<JobId, Tick>(), seen = Set<u32>(), requested = List<JobId>()
  signature = plan.signature()
  for action in 0..100 {
    first_write = system.memory().write_count()
    now += rng.below(3)
    if rng.below(2) == 0 {
      requested.push(rng.below(plan.jobs.size))
      _ = system.request(requested[requested.size - 1], now, input: u32(action))
    } else if rng.below(6) == 0 {
      _ = system.recall(rng.below(plan.jobs.size), now)
    } else {
      _ = system.step(now)
    }

    for job in 0..plan.jobs.size {
      expect system.counts(job).total() == requested.count(other => other == job)
    }

    var history = system.memory().history(from: first_write)
    is_reset = rng.below(10) == 0
    if is_reset { history.truncate(1 + rng.below(history.size)) }
    for ram in history {
      for job, run in durable_state(system, ram, signature).runs {
        if run?.trigger is some(:request(input)) and not seen.has(input) {
          if started_at.get(job) is some(last) {
            expect now - last >= (plan.jobs[job].limit?.gap else 0)
          }

          seen.add(input)
          started_at[job] = now
        }
      }
    }

    if is_reset {
      if rng.below(3) == 0 { draw_limits(edit rng, edit setup) }
      plan = plan_for(setup)
      system = resume(plan, RecordingRam(history[history.size - 1]), now)
      requested.clear()
    }
  }
}

fn refusal(plan: Plan, ram: Ram, now: Tick) -> ClockError? {
  _ = resume(plan, ram, now) catch ClockError(error) { return error }
  none
}

test "no reset lets `resume` carry on at a time before the last commit" (seed: u32) {
  var rng = random.new(seed), now = 0, changed_at = 0
  plan = plan_for(random_setup(edit rng, job_count: 1 + seed % 6, now))
  signature = plan.signature()
  var system = start(plan, RecordingRam(Ram(plan.memory_size())))
  for _ in 0..20 {
    var first_write = system.memory().write_count()
    before = durable_state(system, system.memory().latest, signature)
    now += 1 + rng.below(9)
    match rng.below(12) {
      0 => {
        system = resume(plan, RecordingRam(system.memory().latest), now)
        first_write = 0
      }
      1..=4 => _ = system.request(rng.below(plan.jobs.size), now)
      5..=6 => _ = system.recall(rng.below(plan.jobs.size), now)
      else => _ = system.step(now)
    }

    // A commit has taken effect once a reset would leave anything that it changed.
    for ram in system.memory().history(from: first_write) {
      left = durable_state(system, ram, signature)
      if Durable { ..left, committed_at: before.committed_at } != before { changed_at = now }
      expect resume(plan, ram, changed_at) succeeds
      if changed_at > 0 {
        expect refusal(plan, ram, changed_at - 1) == :went_back(changed_at)
      }
    }
  }
}

test "a log with a record for each optional level holds all the restarts of one call" (seed: u32) {
  var rng = random.new(seed)
  var plan = plan_for(random_setup(edit rng, job_count: 1 + seed % 12, now: 0))
  optional = plan.jobs.map(job => job.importance).filter(level => level is :optional(_))
  plan.log_size = max(Set.of(optional).size, 1)
  var system = start(plan, Ram(plan.memory_size()))
  for now in 0..400 {
    earlier = system.restart_count
    if rng.below(4) < now / 50 % 4 {
      _ = system.request(rng.below(plan.jobs.size), now)
    } else {
      _ = system.step(now)
    }

    for number in earlier + 1..=system.restart_count {
      expect system.logged_restart(number) is not none
    }
  }
}
