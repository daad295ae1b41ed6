# executive

This is a package for Stet programs that run jobs by priority in a few slots, and mustn't freeze when
they're flooded with requests. Like the Apollo guidance computer, it survives overload by restarting.
It wipes the slots, drops the least important jobs, and carries on with the rest from where they were.
It comes back from a reset of the processor in the same way, and a log explains each restart.

## A flood and a reset

Add the package to your project with `stet add PATH local/executive`, where PATH is this folder. Then
put this in src/main.stet, and run it with `stet run src/main.stet`.

```stet
import local/executive { Job, Plan, Ram, Stage }

const miles = 0  // A result's position.
const sensor = 1  // A job's position in the plan.

fn advance(edit stage: Stage) { stage.add(miles, 2) }
fn go_again(edit stage: Stage) { stage.repeat_every(10) }
fn read_sensor(edit _stage: Stage) {}

fn main() {
  navigation = Job {
    name: "navigation",
    priority: 1,
    importance: :essential,
    phases: [advance, go_again],
    first_call: 0,
  }

  sensing = Job { name: "sensor", priority: 9, importance: :optional(1), phases: [read_sensor] }
  plan = Plan { jobs: [navigation, sensing], slots: 4, results: 1, calm_period: 500 }
  var computer = executive.start(plan, Ram(plan.memory_size()))

  // The sensor is faulty, and floods the slots.
  for now in 0..100 {
    for _ in 0..3 { _ = computer.request(sensor, now) }
    _ = computer.step(now)
  }

  // A reset strikes between navigation's two phases, and only the memory is left.
  _ = computer.step(100)
  memory = computer.into_memory()
  computer = executive.resume(plan, memory, now: 101)
  for now in 101..200 { _ = computer.step(now) }

  Console.print("{computer.result(miles)} miles")
  for number in 1..=computer.restart_count { Console.print(computer.explain(number)) }
}
```
```text
40 miles
Restart 1 at 1: no slot was free for a request for sensor. Discarded 2 queued requests (2 for sensor). Shed: sensor. Resumed: navigation.
Restart 2 at 101: the processor was reset. Still shed: sensor. Resumed: navigation.
```

Navigation ran 20 times, and no mile was lost or counted twice. To outlive a real reset, implement
`Memory` for words that do, such as battery-backed RAM. Your tests can use `RecordingRam`, which shows
what a reset at each write would have left.

## How it works

- A job is a list of **phases**. A phase stages its results, and they're **committed** to the memory
  together when it returns. It can have no other effects, so it's always safe to begin again.
- A **run** of a job is started by a request or by the job's one **timed call**, which is like an alarm
  clock. A job has one run at a time. Each run holds a **slot**, and so does each request that waits.
- Each **step** runs one phase of the run with the highest priority. But an essential job that's passed
  over `patience` steps in a row goes first. That's a field of the plan, and is 8 by default.
- A **restart** happens when the slots overflow, and after a reset. It rebuilds the runs and timed calls
  from the **phase table**, which the memory holds twice.
- The optional jobs of one importance are a **level**. Every restart **sheds** the least important
  level that's left. A shed job's requests are refused, but it keeps its phase and its timed call. One
  level returns after each `calm_period` without a restart or a return, the most important first.
- An optional job's call is **missed** if it came due while the job was shed or the power was off.
  Missed calls, and levels whose calm period is over, are **missed work**.
- Missed work is done a piece at a time, each in a **lull**, which is a step with no run under way. If
  none comes, the executive settles for a busier step the longer that the work has waited.

| Call | What it does |
|-|-|
| `start(plan, memory)` | Erases the memory and starts afresh. |
| `resume(plan, memory, now)` | Restarts after a reset, from the memory alone. |
| `request(job, now, input)` | Asks for a run. Returns `:started`, `:queued` or `:shed`, and under a limit also `:full` or `:replaced`. |
| `recall(job, now)` | Brings a shed job back at once. |
| `step(now)` | Starts what's due, and runs one phase. Returns none if it's idle, and `next_wake()` then says when to call it again. |
| `result(index)`, `run_of(job)`, `call_due(job)`, `shed` | Show what's committed. |
| `counts(job)` | Counts a job's requests since the last reset, as `started`, `waiting`, refused as `full`, `dropped` for a later one, refused as `shed`, or `discarded` by a restart. |
| `restart_count`, `logged_restart(n)`, `explain(n)` | Read the log, as records or as text. |

A phase reads its stage's `trigger`, `now` and `get`. It stages results with `set` and `add`, timed
calls with `call_at`, `cancel_call` and `repeat_every`, and a jump with `go_to` or `finish`. Pass
readings in with `request`, and drive outputs from `result`.

`repeat_every` keeps a job on its beat, and skips the beats that have gone by. In a requested run, it
leaves the job's call as it is, even if it's overdue, and counts from now only if there's none. To move
the beat on purpose, call `cancel_call` first.

### Containing a flood

Give the sensor a `Limit` (import that too), and its flood causes no restart. After the 300 requests,
its counts show 5 started, 1 waiting and 294 dropped.

```stet
limit = Limit { queue_size: 1, when_full: :keep_latest, gap: 20 }
sensing = Job { name: "sensor", priority: 9, importance: :optional(1), phases: [read_sensor], limit }
```

- `queue_size` is how many of the job's requests may wait. One must wait if its job has a run, has
  requests waiting, or is inside its gap.
- `when_full` is for one that must wait and finds the queue full. `:refuse` answers `:full`.
  `:keep_latest`, which needs a size of at least 1, drops the oldest and answers `:replaced`. Neither
  causes a restart.
- `gap` is the least time between the starts of two requested runs, and is 0 by default. A run starts
  when it enters the phase table, however late its first phase runs. Timed calls neither wait for a gap
  nor begin one, and no restart or shedding changes it.

If every job has a limit, `plan.slots_for_no_overflow()` says how many slots rule out any overflow.

### Bringing a shed job back

If you know that the trouble is over, `recall` a job without waiting for the calm period.

- `:back` means that its level has returned, and that's committed. Its runs carry on, its calls that
  are due are missed, and the next level's calm period counts from now. Call `step` again before you go
  by `next_wake`.
- `:kept` means that the job wasn't shed.
- `:not_now` means that a more important job is shed too, or the free slots can't hold the level's
  unfinished runs. The recall isn't remembered. So recall the most important job first.

A recall runs no phase, and isn't counted or logged. The runs that return hold slots, and any later
restart sheds their jobs again, even at once.

## Limits

### Plans and requests
- A plan has at most 32 jobs, and needs a slot for each essential job and one spare. The plan that you
  give `resume` may have other limits, but not another number of slots.
- **Every restart, a reset too, sheds one more level, and discards the queued requests,** even an
  essential job's. The log counts those of an overflow, but a reset leaves no trace of them.
- **A job's due call goes ahead of its queue,** so one that always overruns its period never serves it.
- **A reset starts the count of `patience` again.** So resets that come every `patience` steps can keep
  a low-priority essential job waiting behind a busy one.
- **Starting or dropping a waiting request takes time for each one that waits,** about 2 µs with 3,000.

### Catching up
- **A busy executive takes longer to catch up.** A missed call causes no restart, but its run holds a
  slot like any other. So leave a slot and the time for one more run.
- **Queues that fill the slots keep missed work waiting,** for as long as a limited flood lasts, since
  no restart clears them. A request holds its slot while it waits for a gap, and a slot that's taken
  again before the next step doesn't help. Leave slots to spare beyond the queue sizes.
- **A level's unfinished runs return together, so they need that many free slots.** If a run that never
  ends has taken one of those, that level and all below it stay shed for good.
- **The executive can't know whether a looping run will end, so it guesses by priority.** Missed work
  waits for a run that's already catching up, unless it has a higher priority than that run and none
  under way outranks it. The executive doesn't learn from a wrong guess, and there are two kinds:
  - If an optional job's run never ends, and it came back from shedding or a missed call started it,
    then missed calls and shed runs of its priority or lower can wait for good. So give such a run a
    lower priority than any other job's, or make its job essential.
  - Work that goes ahead of a long run takes slots and time, and so do the unfinished runs of a level
    that returns for a more urgent job's sake. A plan with only one run's worth to spare can then be
    shed each time that it catches up. Leave more slots, or give the long run a higher priority than
    the optional jobs.

### The clock
- **You pass the time, and it has to stay below 2^47.** That's 4 years in microseconds, but 39 hours in
  nanoseconds.
- **It has to keep counting through a reset.** If it's earlier than the last commit's, `resume` fails
  with `ClockError.went_back(time)`. Add that time to your clock, and call `resume` again. The time that
  the executive was idle or off after that commit is then left out.
- **No other wrong time is noticed.** Only `resume` checks, so a `request`, `recall` or `step` that
  commits with an old time sets the last commit's time back.
- **One step with a far too late time puts off a periodic job's next beat until then,** and `resume`
  then refuses the true time. So check that a reading is plausible before you pass it. To recover,
  request a job, at the true time, whose phase sets those calls again with `call_at`.

### The memory and the log
- **Results and the log aren't protected from damage.** Only the phase table and the header of the
  journal, through which commits are made, are kept twice. One bad bit in a result, or in a commit
  that's in progress, can give a wrong result with no warning. In a commit it can also make `resume`
  refuse the memory, and so can several bad bits in one copy of the table. A damaged record of the log
  can be lost or wrong.
- **A failed `resume` uses up a `unique` memory,** even if it only refused the time. Open the memory
  again before you retry or `start` afresh.
- **One `request` or `step` can cause a restart for each level.** So that the log holds them all, make
  `log_size` at least the number of levels, and at least 1. It's 16 by default, and 32 always suffices.

### Panics
- **A job, a phase or a result that isn't in the plan panics,** though `run_of` and `call_due` just
  return none. So do a time from 2^47 on, a period of 0, a sum that overflows, and a write that a faulty
  memory would send outside the plan's words. Nothing of a phase that panics is committed.
- **A phase that panics on its input panics again after every reset.** So check an input before you
  request the job, or have the phase check it and `finish`. Once it has happened, `resume` with a plan
  whose phase is mended, or `start` afresh, which erases everything.

## What's proved, and what's tested

The proofs cover calls that don't panic, on `Ram` or any other `Memory` that lists its words in
`contents`. One that doesn't, such as one in hardware, is assumed to behave like `Ram`. Each write is
assumed to land whole and in order. Apart from the rules on damage, nothing else may change the memory.
The proofs don't look inside your phases, and suppose only that they use the stage's methods.

**Resets**
- *Proved:* A reset at any write, even during a recovery, leaves all of a commit or none. If `resume`
  returns, it has just what was committed. It refuses a time before the last commit's, and no other
  time.
- *Only tested:* `resume` accepts any memory that a reset can leave (that's proved in part), and
  refuses another plan's or an earlier layout's. A refused time changes nothing. A `start` that's cut
  short leaves the old state, the new one or a memory that's refused.

**Phases and timed calls**
- *Proved:* A phase is never applied twice, in part, or lost. A step runs at most one, the one that
  its job was at, and nothing else changes a result. A timed call never starts early, and is used up
  by the commit that starts its run. The beat that `repeat_every` works out is the first after now.
- *Only tested:* The function that's called is the one in the plan, it's given its run's trigger and
  call, and the stage's methods do what they say. No requests move a periodic job's beats.

**Restarts and shedding**
- *Proved:* A restart sheds just the least important level, and a return brings back just the most
  important. Both keep every job's phase, trigger, due time and gap. An essential job is never shed.
  With the slots from `slots_for_no_overflow`, no request or step causes a restart.
- *Only tested:* Only full slots or a reset cause a restart, and the log explains each. A level
  returns after its calm period. The restarts stop once the trouble is over, within the limits on
  catching up.

**Missed calls**
- *Proved:* `resume` misses just the due calls of the optional jobs that are kept, and they stay
  missed through any overflow that keeps their jobs. A step in which only missed calls are due causes
  no restart. No request or recall sets back a call's wait for a lull, once a step has begun it.
- *Only tested:* They cause no restart beside other calls either. Each starts under any requests and
  recalls, if its job is kept, its runs can end and a slot keeps coming free, within the limits on
  catching up. An endless run doesn't keep out those of a higher priority.

**Requests**
- *Proved:* The answer is `:shed` just when the job ends up shed, and `:full` or `:replaced` just when
  the request must wait and its queue is full. No queue outgrows its size, and a job's six counts add
  up to its answered requests. Two requested runs of a job never start less than its gap apart, though
  for a request that waited, the proof goes by the `started` count. With `Ram`, a request never
  allocates.
- *Only tested:* Each request is in the right count. Waiting requests start in order, as soon as they
  may, and spoil no lull. It's the oldest that's dropped.

**Recalls**
- *Proved:* A recall answers as described above, and only `:back` changes anything. That's one commit,
  which causes no restart and changes no phase, due time, gap, result or count.
- *Only tested:* It leaves the log as it was, and fails with `:damaged` on a damaged table.

**Progress**
- *Proved:* Under any flood, an essential job with a run or a due call runs a phase within `patience`
  steps plus one for each essential job, unless a reset comes. That doesn't cover a queued request.
  `request`, `recall`, `step` and `resume` always end, if the phases and the memory's methods do. On a
  sound memory, the first three never fail.
- *Only tested:* Runs go in order of priority. Nothing panics on a plan that `start` accepted, apart
  from the cases above.

**Reading the state**
- *Proved:* `result`, `run_of` and `call_due` show just what's committed, apart from hiding shed jobs.
  `next_wake` is never late for the call or the waiting request of a job that's idle and kept, unless
  the call is missed and waiting requests hold every slot.
- *Only tested:* `next_wake` is exact, and lets a caller sleep while queues keep missed work waiting.

**Damage**
- *Proved:* Between commits, no damage to one word of the journal's header repeats or loses a phase.
  Damage to one copy of a word of the table never gives a wrong value, and if it's within 16
  neighboring bits, the other copy is read. The table and the log decode to what was encoded.
- *Only tested:* A restart mends the damaged copy.

The tests reset at every write of a run, and again at every write of the recovery. They also compare the
executive with a plain model, on random plans, limits, floods, recalls and resets.

## Working on it

executive.stet has the public calls and their claims, and rules.stet defines the claims' terms. The work
is done in admitting.stet, starting.stet, committing.stet, catching_up.stet and restarting.stet, and
core/ has the state that they keep. NOTES.md has the finer rules. To check a change, run
`stet prove --thorough` and `stet test --thorough --scripts`.

The demo flies a bush plane through a radar's flood and a dip in the power, with and without a limit:

    stet build demo/main.stet -o tmp/demo && tmp/demo

bench/main.stet is built in the same way. On one x86-64 core, six busy jobs took 3.1 KB of `Memory`,
about 80 ns for a step and 0.8 µs for a restart. With 32, those were 8.7 KB, 0.2 µs and 3.5 µs.
