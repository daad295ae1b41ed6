fn rest(edit _stage: Stage) {}

fn job(importance: Importance) -> Job {
  Job { name: "job", priority: 1, importance, phases: [rest] }
}

fn plan_of(jobs: [Job], slots: Size = 3) -> Plan {
  Plan { jobs, slots, results: 1, calm_period: 100 }
}

test "a plan needs a slot for each essential job, and a spare" {
  jobs = [job(:essential), job(:essential), job(:optional(1))]
  expect plan_of(jobs, slots: 3).validate() succeeds
  expect plan_of(jobs, slots: 2).validate() fails :too_few_slots(3)
}

test "a plan has at most 32 jobs, and each has a phase" {
  expect plan_of(List.filled(32, job(:optional(1)))).validate() succeeds
  expect plan_of(List.filled(33, job(:optional(1)))).validate() fails :too_many_jobs

  empty = Job { ..job(:essential), phases: [] }
  expect plan_of([job(:essential), empty]).validate() fails :no_phases(1)
}

expect Plan { ..plan_of([]), log_size: 0 }.validate() fails :no_log

test "the signature follows a plan's shape, but not its priorities or limits" {
  usual = job(:essential)
  signature = plan_of([usual]).signature()
  expect plan_of([Job { ..usual, priority: 9 }]).signature() == signature

  limit = Limit { queue_size: 1, when_full: :refuse }
  expect plan_of([Job { ..usual, limit }]).signature() == signature

  other = each(
    plan_of([usual, usual]),
    plan_of([usual], slots: 4),
    plan_of([job(:optional(0))]),
    plan_of([Job { ..usual, name: "other" }]),
    plan_of([Job { ..usual, phases: [rest, rest] }]),
    Plan { ..plan_of([usual]), results: 2 },
    Plan { ..plan_of([usual]), log_size: 2 },
  )
  expect other.signature() != signature
}

test "a table with an unknown phase, or more runs than slots, isn't the plan's" {
  plan = plan_of([job(:optional(1)), job(:optional(2))], slots: 1)
  var table = PhaseTable {}
  for id in 0..2 {
    table.rows[id].run = jobs.Run { phase: 0, trigger: :request(0) }
  }

  expect plan.can_hold(table, JobSet(0b10)) and not plan.can_hold(table, JobSet(0b11))

  table.rows[0].run = jobs.Run { phase: 1, trigger: :request(0) }
  expect not plan.can_hold(table, JobSet(0b10))
}
