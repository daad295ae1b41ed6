fn essential(priority: u8) -> Contender { Contender { priority, is_essential: true } }
fn optional(priority: u8) -> Contender { Contender { priority, is_essential: false } }

// The first choices that are made while every job stays ready.
fn choices(contenders: [Contender], patience: Size, count: Size) -> List<JobId> {
  var dispatcher = Dispatcher(contenders, patience), ready = JobSet()
  for job in 0..contenders.size { ready.add(job) }
  List.filled_by(count, _ => dispatcher.choose(ready) else panic("a job is ready"))
}

test "only a ready job is chosen" {
  var dispatcher = Dispatcher([optional(1), essential(9)], patience: 8)
  expect dispatcher.choose(JobSet()) is none
  expect dispatcher.choose(JobSet(0b01)) == 0
}

test "the highest priority goes first, and equals take turns" {
  expect choices([optional(1), optional(5), optional(5)], 2, 6) == [1, 2, 1, 2, 1, 2]
}

test "an essential job goes first when its patience runs out" {
  expect choices([optional(255), essential(0)], 2, 6) == [0, 0, 1, 0, 0, 1]
}

type Field = List<(u8, Bool)> where 1 <= it.size <= 32
type Patience = Int where 0 <= it <= 10

test "an essential job's wait is bounded" (field: Field, patience: Patience) {
  contenders = field.map(((priority, is_essential)) => Contender { priority, is_essential })
  bound = patience + contenders.count(contender => contender.is_essential)
  chosen = choices(contenders, patience, 150)
  for job, contender in contenders {
    if not contender.is_essential { continue }
    for from in 0..=chosen.size - bound { expect chosen[from..from + bound].has(job) }
  }
}
