# Reviews

## 2027-01-08, at dd2a4b4

I tried the package from a separate program that imports it, and ran the demo.
- 20,000 random plans of up to 32 jobs, with ties, limits, floods, recalls, times near the clock's end,
  and resets at random writes, some of them during `resume`. No phase was repeated or lost, no beat
  moved, no call was lost or early, jobs were shed in order, and the latest restart was always in the log.
- 150,000 random steady floods after a power cut, each with and without recalls, to see whether a missed
  call starts. It always did if its job was never shed and had no requests of its own.
- The gaps that README.md and NOTES.md name, apart from the time that long queues take, a short log, a
  `unique` memory and a wrong clock that's later than the last commit.

### Bugs

Both use 4 slots, a calm period of 500, and an essential *navigation* job of priority 9, first called at
0, whose one phase is `repeat_every(100)`. No job has a limit. Step at each tick from 0 to 999, and
`resume` at 1200. The *gauge* has one call, due at 1100, which is during the power cut.

**1. Recalling a flooding job puts off a more important job's missed call for good, if that job also
gets requests.**
- Plan: navigation, the gauge (importance 2, priority 5, four phases) and a sensor (importance 1,
  priority 5, first called at 0, with the one phase `repeat_every(10)`).
- At each tick from 1200: request the gauge if the tick is a multiple of 5, request the sensor twice,
  recall the sensor, and step.
- Right: the gauge's call starts. NOTES.md says so in rule 9 and in "A stream of recalls can't put off a
  missed call for good". So did README.md, of a less important job that "is recalled each time that it's
  shed". Without the recalls, the call's first phase runs at 1205.
- Seen: after 1,000,000 ticks, `call_due(gauge)` is still 1100. The gauge was never shed, and finished
  100,000 requested runs. It had no run before 29% of the steps, and a slot was free before 69%. The
  call ran once the requests and recalls stopped. Shorter runs showed the same in other plans, with a
  gauge of two or three phases.

**2. Recalling a level that a flood keeps shedding puts off its own missed call for good.**
- Plan: navigation, the gauge (importance 1, priority 7) and a sensor (importance 1, priority 5, no
  call). Each has one phase.
- At each tick from 1200: request the sensor five times, recall the sensor, and step.
- Right: the gauge's call starts, by the same two lines of NOTES.md, which adds that "a recall doesn't
  begin that call's wait for a lull again". Without the recalls, it runs at 1701.
- Seen: after 1,000,000 ticks, the gauge has never run, and its call is still due at 1100. Before every
  step it was kept and idle, had a higher priority than the sensor, and a slot was free. It ran once the
  flood stopped.

### For the owner to decide

I saw each of these but the last. They look deliberate, but could hurt a user.
- **One flipped bit in a result gives a wrong answer with no warning.** A count of 10 came back from a
  reset as 1,048,586, and the log said nothing of it.
- **Only `resume` checks the time.** After steps up to 10,049, a request stamped 10 set the last commit's
  time back to 10. `resume` then accepted 20, which left navigation with no call until 10,100.
- **An optional job's flood discards an essential job's queued request,** which had been answered `:queued`.
- **A periodic job that overruns its period never serves its queue.** With `repeat_every(2)` in the first
  of three phases, an essential job's one request was still waiting after 100,000 steps.
- **Resets every `patience` steps freeze a low-priority essential job** behind a busy one. It didn't run
  in 10,000 steps.
- **A limited flood that keeps the slots full holds up a more important job's missed call.** It hadn't
  started after nearly 100,000 steps.
- **A run that never ends can keep a level shed for good,** if it holds a slot that the level's unfinished
  runs need. A recall then answers `:not_now`.
- **A recall answers `:not_now` while a more important job is shed,** where the ticket says `:back`. That's
  the open question in NOTES.md.
