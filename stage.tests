fn begun(
  phase: Size = 0,
  trigger: Trigger = :request(0),
  now: Tick = 0,
  call_due: Tick? = none,
) -> Stage {
  var stage = Stage(job_count: 2, results: [10, 20, 30])
  stage.begin(1, Run { phase, trigger }, call_due, 3, now)
  stage
}

fn Stage.result_changes(self) -> List<(Size, Int)> {
  @changed_results().map(index => (index, @get(index)))
}

fn Stage.call_changes(self) -> List<(JobId, Tick?)> {
  @called_jobs().iter().map(job => (job, @call_for(job)))
}

test "a phase reads its own results, and each is staged once however often it's set" {
  var stage = begun()
  for _ in 0..1000 { stage.add(2, 1) }
  stage.set(0, stage.get(2) + stage.get(1))
  expect stage.result_changes() == [(2, 1030), (0, 1050)]
}

test "the next phase starts with nothing staged" {
  var stage = begun()
  stage.set(0, 1)
  stage.call_at(0, 5)
  stage.begin(0, Run { phase: 0, trigger: :request(0) }, none, 1, 0)
  expect stage.result_changes() == [] and stage.call_changes() == []

  stage.add(0, 1)
  expect stage.result_changes() == [(0, 2)]
}

test "phases follow in order, unless one jumps or finishes" {
  expect begun(phase: 2).following_phase() is none

  var stage = begun(phase: 1)
  expect stage.following_phase() == 2
  stage.go_to(0)
  expect stage.following_phase() == 0
  stage.finish()
  expect stage.following_phase() is none
}

test "the last word on a timed call stands" {
  var stage = begun()
  stage.call_at(0, 5)
  stage.cancel_call(0)
  stage.call_at(1, 9)
  stage.call_at(1, 7)
  expect stage.call_changes() == [(0, none), (1, 7)]
}

fn repeat_due(trigger: Trigger, now: Tick) -> Tick? {
  var stage = begun(trigger: trigger, now: now)
  stage.repeat_every(100)
  stage.calls[stage.job]
}

test repeat_due {
  :timed_call(130), 130 => 230
  :timed_call(130), 229 => 230
  :timed_call(130), 230 => 330
  :timed_call(130), 999 => 1030
  :request(7), 55       => 155
}

test "a requested run stages nothing for a call that's there, even an overdue one" {
  var stage = begun(now: 55, call_due: each(0, 55, 70, 900))
  stage.repeat_every(100)
  expect stage.call_changes() == []
}

test "a requested run goes by the call as its phase has left it so far" {
  var stage = begun(now: 55, call_due: each(none, some(70)))
  stage.call_at(1, 80)
  stage.repeat_every(100)
  expect stage.call_changes() == [(1, 80)]

  stage.cancel_call(1)
  stage.repeat_every(100)
  stage.repeat_every(7)
  expect stage.call_changes() == [(1, 155)]
}

test "a run that a timed call started replaces the call that's there" {
  var stage = begun(trigger: :timed_call(30), now: 55, call_due: 70)
  stage.repeat_every(100)
  expect stage.call_changes() == [(1, 130)]
}
