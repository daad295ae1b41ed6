# executive

A priority executive that survives overload by restarting, after the one in the Apollo guidance
computer. It's a package for Stet programs.

Each job is a list of *phases*. A phase stages its results, and they're committed together when it
returns. When the job slots run out, the executive wipes them, sheds the least important optional
jobs, and rebuilds the other jobs and their timed calls from a small phase table that it keeps in two
copies. It comes back from a reset of the processor in the same way. A log explains each restart.

## Using it

Add it to your project with `stet add PATH local/executive`, where PATH is this folder.

```stet
import local/executive { Job, Plan, Ram, Stage }

const miles = 0  // A result's position.
const sensor = 1  // A job's position in the plan.

fn advance(edit stage: Stage) { stage.add(miles, 2) }
fn go_again(edit stage: Stage) { stage.repeat_every(10) }
fn read_sensor(edit _stage: Stage) {}

fn main() {
  navigation = Job {
    name: "navigation",
    priority: 1,
    importance: :essential,
    phases: [advance, go_again],
    first_call: 0,
  }

  sensing = Job { name: "sensor", priority: 9, importance: :optional(1), phases: [read_sensor] }
  plan = Plan { jobs: [navigation, sensing], slots: 4, results: 1, calm_period: 500 }
  var computer = executive.start(plan, Ram(plan.memory_size()))

  for now in 0..100 {
    for _ in 0..3 { _ = computer.request(sensor, now) }  // The sensor is faulty.
    _ = computer.step(now)
  }

  Console.print("{computer.result(miles)} miles")
  Console.print(computer.explain(1))
}
```
```text
20 miles
Restart 1 at 1: no slot was free for a request for sensor. Discarded 2 queued requests (2 for sensor). Shed: sensor. Resumed: navigation.
```

| Call | What it does |
|-|-|
| `start(plan, memory)` | Erases the memory and starts afresh. |
| `resume(plan, memory, now)` | Restarts after a reset, from the memory alone. Refuses a time before the last commit's. |
| `request(job, now, input)` | Asks for a run of a job. Returns `:started`, `:queued` (which a restart would discard) or `:shed`, and under a limit also `:full` or `:replaced`. |
| `recall(job, now)` | Brings a shed job back at once. Returns `:back`, `:kept` or `:not_now`. |
| `step(now)` | Starts the timed calls that are due and the requests whose gaps have passed, and runs one phase. Returns none if idle, and `next_wake()` then says when to call it again. |
| `result(index)`, `run_of(job)`, `call_due(job)`, `shed` | Show the committed state. |
| `counts(job)` | Says how many of a job's requests have `started`, are `waiting`, were refused as `full`, were `dropped` for a later one, were refused as `shed`, and were `discarded` by restarts. They begin at 0 after a reset. |
| `restart_count`, `logged_restart(n)`, `explain(n)` | Read the log, as records or as text. |

A phase reads its stage's `trigger`, `now` and `get`. It stages results with `set` and `add`, timed
calls with `call_at`, `cancel_call` and `repeat_every`, and a jump with `go_to` or `finish`. The
compiler lets it have no other effects, so it's always safe to begin again. Pass readings in with
`request`, and drive outputs from `result`.

A request doesn't move a job's beat. In a requested run, `repeat_every` leaves the job's timed call as
it is, even if it's overdue, and counts from now only if there's none. It goes by the call as the phase
has left it so far, so `cancel_call` and then `repeat_every` moves the beat on purpose.

The package reads no clock. You pass the time, and it has to keep counting through a reset. Any unit
will do in which it stays below 2^47, which is 4 years in microseconds, but 39 hours in nanoseconds.
If your counter starts again from 0, `resume` fails with `ClockError.went_back(time)`, which holds the
time of the last commit. Add that to your clock, and call `resume` again.

To outlive a real reset, implement `Memory` for words that do, such as battery-backed RAM. Your tests
can use `RecordingRam`, which shows what a reset at each write would have left behind.

## Containing a flood

Above, the faulty sensor caused a restart. Give it a `Limit` (import that too), and it causes none:

```stet
limit = Limit { queue_size: 1, when_full: :keep_latest, gap: 20 }
sensing = Job { name: "sensor", priority: 9, importance: :optional(1), phases: [read_sensor], limit }
```

After the same 300 requests, `computer.counts(sensor)` shows 5 started, 1 waiting and 294 dropped.

- `queue_size` is how many of the job's requests may wait at once. A request must wait if its job has a
  run, has requests waiting, or is inside its gap.
- `when_full` says what becomes of one that must wait and finds the queue full. With `:refuse`, the
  answer is `:full`. With `:keep_latest`, which needs a size of at least 1, the oldest is dropped for
  it, and the answer is `:replaced`. Neither causes a restart.
- `gap` is the least time from the start of one requested run to the start of the next, and is 0 by
  default. A run starts when it enters the phase table, however late its first phase runs. Timed calls
  neither wait for a gap nor begin one, and no restart, reset or shedding changes it.

If every job has a limit, `plan.slots_for_no_overflow()` says how many slots rule out any overflow.
The plan that you give `resume` may have other limits, but not another number of slots.

## Bringing a shed job back

In the first example, the sensor stays shed for the calm period of 500. If you know that the trouble is
over, *recall* it:

```stet
match computer.recall(sensor, now: 100) {
  :back | :kept => _ = computer.request(sensor, now: 100)
  :not_now => Console.print("Try again later.")
}
```

- `:back`: the job was shed, and has returned with the jobs of the same importance. That's committed,
  with its time. The other shed jobs stay shed, and the next level's calm period counts from now.
- `:kept`: the job isn't shed, and nothing has changed.
- `:not_now`: the job stays shed, nothing has changed, and the recall isn't remembered. Either the free
  slots can't hold the unfinished runs that would return, or a more important job is shed too. So
  **recall the most important job first.**

Runs carry on from their phases, gaps and timed calls are as they were, and a call that's due by then is
missed, so it waits for a lull. After `:back`, call `step` again before you go by `next_wake`.

A recall runs no phase, causes no restart, and isn't counted or logged. But the runs that return hold
slots, and any later restart sheds their jobs again as usual, even at once.

## Limits

- **Every restart, a reset too, sheds one more level of importance,** and jobs of equal importance go
  together. A shed job's requests are refused, but it keeps its phase and its timed call. One level
  comes back after each `calm_period` without a restart or a return, unless you recall it sooner.
- **A restart discards the queued requests,** even an essential job's. The log counts those of an
  overflow, but a reset leaves no trace of them.
- **Missed work is done in lulls,** a piece at a time, so a busy executive takes longer to catch up.
  That's a level whose calm period is over, and each optional job's call that came due while the job was
  shed or the power was off. Such a call causes no restart, but once it has started, its run holds a
  slot like any other. So leave a slot and the time for one more run.
- **The executive can't know whether a looping run will end, so it goes by priority.** Missed work waits
  for the run that's already catching up, unless it has a higher priority than that run and none under
  way outranks it. That can be wrong in both ways:
  - If an optional job's run never ends, and it came back from shedding or a missed call started it,
    then missed calls and shed runs of its priority or lower can wait for good. So give a run that never
    ends a lower priority than any other job's, or make its job essential.
  - Work that goes ahead of a long run takes its slot and its time meanwhile, and so do the unfinished
    runs of a level that comes back so that a more urgent job can run. That can add up to more than one
    run's worth, and a plan with only that much to spare can then be shed each time that it catches up.
    Leave more slots, or give the long run a higher priority than the optional jobs.
- **Queues that fill the slots keep missed work waiting.** A request holds its slot while it waits for
  a gap, and a limited flood causes no restart that would clear it. So a missed call, or a shed level's
  unfinished runs, can wait for as long as the flood lasts. A slot that a request takes again before the
  next step doesn't help them. Leave slots to spare beyond the queue sizes.
- **Starting or dropping a waiting request takes time for each one that waits,** about 2 µs with 3,000.
- **A level's unfinished runs come back together, so they need that many free slots.** If a run that
  never ends has taken one of those, that level and all below it stay shed for good.
- **Results aren't protected from damage.** Only the phase table and the journal's header are kept
  twice. So one bad bit in a result, or in a commit that's in progress, can give a wrong result with no
  warning, and in a commit it can also make `resume` refuse the memory.
- **The log needn't hold every restart of one call.** A `request` or a `step` can cause one for each
  level. So that it does hold them, make `log_size` at least the number of different importances among
  your optional jobs, and at least 1. It's 16 by default, and 32 is enough for any plan.
- **A reset starts the count of `patience` again.** So resets that come every `patience` steps can keep
  a low-priority essential job waiting behind a busy one.
- **A wrong clock that isn't earlier than the last commit can't be noticed.** The executive doesn't know
  how long it was idle or off after that commit, either, so a clock that's set from the error leaves
  that time out.
- **One step with a far too late time puts a periodic job's next beat off until then,** and `resume` then
  refuses the true time. So check that a reading of the clock is plausible before you pass it. To recover,
  request a job, at the true time, whose phase sets those calls again with `call_at`.
- **A phase that panics on its input panics again after every reset,** since its run is resumed with the
  same input. So check an input before you request the job, or have the phase check it and `finish`. Once
  it has happened, `resume` with a plan whose phase is mended, or `start` afresh, which erases everything.
- **A failed `resume` uses up a `unique` memory,** even if it only refused the time. Open the memory
  again before you retry or `start` afresh.

## The demo

It flies a bush plane whose radar floods the navigation display, and whose power then dips. Then it
flies again with the radar limited. Both flights show the radar's counts.

    stet build demo/main.stet -o tmp/demo && tmp/demo

bench/main.stet is built in the same way. On one x86-64 core, six busy jobs took 3.1 KB of `Memory`,
about 80 ns for a step and 0.8 µs for a restart. With 32, the most that a plan can have, those were
8.7 KB, 0.2 µs and 3.5 µs.

## What's proved, and what's tested

rules.stet defines the terms that the executive's claims use. The proofs cover `Ram`, and any other
`Memory` that lists its words in `contents`. One that doesn't, such as one in hardware, runs the same
code, and is assumed to behave like `Ram`. They cover the calls that don't panic. Apart from the rules
on damage, they take it that nothing else changes the memory, even while the power is off.

**Proved**
- **A reset at any write leaves all of a commit or none of it,** even if more resets strike during
  the recovery. If `resume` returns, it has just the results, phases, triggers, due times and starts of
  gaps that were committed. That it accepts any memory that a reset can leave is proved in part, and
  otherwise tested.
- **`resume` never carries on at a time before the last commit,** wherever the reset struck. It fails
  with that commit's time, and refuses no other time. That time is 0 after `start`, and then the one
  that you gave the latest call that committed. Only `resume` checks it, so a `request`, `recall` or
  `step` that commits with an old time sets it back.
- **A phase is never applied twice, in part, or lost.** Its results, its timed calls and its run's move
  to the next phase are one commit, which is complete before `step` returns. A step runs at most one
  phase, the one that its job was at, on the committed results, and nothing else changes a result.
- **A restart, or a return from shedding, keeps every job's phase, trigger, due time and start of
  its gap,** whether or not the job is shed. Between calls, `result`, `run_of` and `call_due` show just
  what's committed, apart from hiding shed jobs.
- **A timed call never starts its job early.** The run has the original due time, and the call is used
  up in the same commit. `next_wake` is never later than the call of a job that's idle and isn't shed,
  unless that call is missed and waiting requests hold every slot.
- **Two requested runs of a job never start less than its gap apart.** A request starts a run only once
  the gap has passed since the committed start of the last, and that run's commit holds the new start.
  For a request that waited, the proof goes by the `started` count, and it's only tested that a step
  keeps that count right. `next_wake` is never later than the end of an idle job's gap, if a request is
  waiting for it.
- **With the slots that `slots_for_no_overflow` gives, no request or step causes a restart.**
- **A job's six counts add up to its requests** that were answered since `start` or the last reset.
  Which of the six holds a request is only tested.
- **No queue is ever longer than its size.** The answer is `:full` or `:replaced` exactly when the
  request must wait and its queue is full. It then commits nothing, and every queue keeps its length.
- **`resume` counts a due call as missed exactly when its job is optional and isn't shed.** It stays
  missed through any request and any overflow, unless its job is shed. A step in which only missed calls
  are due causes no restart. That they cause none when other calls are due too is only tested, and so is
  that a missed call ever starts.
- **No request or recall sets back a missed call's wait for a lull,** once a step has begun it. That the
  wait then grows and comes to an end is only tested.
- **`shed` never holds an essential job,** or an optional one that's as important as one that's kept.
  A restart sheds exactly the least important level that's left, and a return brings back exactly the
  most important one. When a calm period brings a level back is only tested.
- **A recall causes no restart, and changes no phase, trigger, due time, gap, result or count.** A reset
  leaves all of it or none. It answers `:back` exactly when the job is shed, no more important one is,
  and the free slots hold the level's unfinished runs. Then only that level returns, and its calls that
  are due are missed. It answers `:kept` exactly when the job isn't shed. `:kept` and `:not_now` change
  nothing.
- **No flood freezes an essential job.** Once it has a run or its call is due, it runs a phase within
  `patience` steps plus one for each essential job, whatever requests, recalls and overflows come
  between. A reset starts that count again. This doesn't cover a request that's still queued: a restart
  discards it, and the job's own timed calls go ahead of it for as long as one is due.
- **`request`, `recall`, `step` and `resume` always end,** if the phases and the memory's own methods
  do, even on a memory that's faulty. On a sound one, `request`, `recall` and `step` never fail.
- A request is answered `:shed` exactly when its job is shed by the end of the call. After any other
  answer, a job with no limit has a run. With `Ram`, a request never allocates, even if it causes restarts.
- **No damage to one word of the journal's header between commits repeats or loses a phase.** Whatever
  that word then holds, a reset leads to just what was committed.
- Damage within any 16 neighboring bits of a table's word is noticed, and that cell's other copy is
  then read correctly. No damage to just one copy makes a cell read as a wrong value.
- Phases, triggers, due times and log records decode to just what was encoded.
- The beat that `repeat_every` works out is the first one after now. In a requested run, it changes
  nothing if the stage has a call for the job. That the stage begins with that call is only tested.

The proofs about `step` stop at the call of a phase. They suppose that it changes its stage only by
the stage's methods, which is all that the compiler lets it do.

**Only tested**
- That the function which is called is the phase that the plan lists, that it's given its run's trigger,
  and that `get`, `add`, `call_at`, `cancel_call`, `repeat_every`, `go_to` and `finish` do what they say.
- That no requests move a periodic job's beats.
- That no stream of requests or recalls puts off a missed call for good, so long as its job is kept at
  each step, its runs get the time to end, and steps keep finding a slot free.
- That a recall leaves the log's records as they were, and fails with `:damaged` on a damaged table.
- That a refused time changes nothing for a later `resume`.
- That the restarts stop once a flood or a reset is over, if the plan leaves a slot and the time for
  one more run, within the limit on looping runs above. A tighter plan can still be shed again each time
  that it catches up.
- That a run which never ends doesn't keep out the missed calls of jobs with a higher priority.
- That each restart is logged, what its record and its explanation say, and how many one call can cause.
- The order of priorities and of queued requests, that a restart happens only when the slots are
  full or after a reset, that shed jobs come back and catch up, and the exact time in `next_wake`.
- That a waiting request starts as soon as it may and spoils no lull, that it's the oldest which is
  dropped, and that an idle executive's caller can sleep while queues keep missed work waiting.
- That a `start` which is cut short leaves the old state, the new one or a memory that's refused,
  and that `resume` refuses the memory of another plan, or of an earlier layout.
- That no call panics on a plan that `start` accepted, apart from the cases below.

The tests reset at every write of a run, and again at every write of the recovery. They also compare
the executive with a plain model, on random plans, limits, floods, recalls and resets, up to the
clock's last tick.

**Checked as it runs:** a job, a phase or a result that isn't in the plan, a time from 2^47 on and a
sum that overflows all panic, though `run_of` and `call_due` just return none for such a job. If a
phase panics, nothing of it is committed. A write that a faulty memory would send outside the plan's
words panics too, before it's made.

**Assumed:** each write of a word lands whole and in order.
