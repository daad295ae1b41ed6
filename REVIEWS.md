# Reviews

## 2027-01-08, at dd2a4b4

I tried the package from a separate program that imports it, and ran the demo.
- 20,000 random plans of up to 32 jobs, with ties, limits, floods, recalls, times near the clock's end,
  and resets at random writes, some of them during `resume`. No phase was repeated or lost, no beat
  moved, no call was lost or early, jobs were shed in order, and the latest restart was always in the log.
- 150,000 random steady floods after a power cut, each with and without recalls, to see whether a missed
  call starts. It always did if its job was never shed and had no requests of its own.
- The gaps that README.md and NOTES.md name, apart from the time that long queues take, a short log, a
  `unique` memory and a wrong clock that's later than the last commit.

### Bugs

Both use 4 slots, a calm period of 500, and an essential *navigation* job of priority 9, first called at
0, whose one phase is `repeat_every(100)`. No job has a limit. Step at each tick from 0 to 999, and
`resume` at 1200. The *gauge* has one call, due at 1100, which is during the power cut.

**1. Recalling a flooding job puts off a more important job's missed call for good, if that job also
gets requests.**
- Plan: navigation, the gauge (importance 2, priority 5, four phases) and a sensor (importance 1,
  priority 5, first called at 0, with the one phase `repeat_every(10)`).
- At each tick from 1200: request the gauge if the tick is a multiple of 5, request the sensor twice,
  recall the sensor, and step.
- Right: the gauge's call starts. NOTES.md says so in rule 9 and in "A stream of recalls can't put off a
  missed call for good". So did README.md, of a less important job that "is recalled each time that it's
  shed". Without the recalls, the call's first phase runs at 1205.
- Seen: after 1,000,000 ticks, `call_due(gauge)` is still 1100. The gauge was never shed, and finished
  100,000 requested runs. It had no run before 29% of the steps, and a slot was free before 69%. The
  call ran once the requests and recalls stopped. Shorter runs showed the same in other plans, with a
  gauge of two or three phases.

**2. Recalling a level that a flood keeps shedding puts off its own missed call for good.**
- Plan: navigation, the gauge (importance 1, priority 7) and a sensor (importance 1, priority 5, no
  call). Each has one phase.
- At each tick from 1200: request the sensor five times, recall the sensor, and step.
- Right: the gauge's call starts, by the same two lines of NOTES.md, which adds that "a recall doesn't
  begin that call's wait for a lull again". Without the recalls, it runs at 1701.
- Seen: after 1,000,000 ticks, the gauge has never run, and its call is still due at 1100. Before every
  step it was kept and idle, had a higher priority than the sensor, and a slot was free. It ran once the
  flood stopped.

### For the owner to decide

I saw each of these but the last. They look deliberate, but could hurt a user.
- **One flipped bit in a result gives a wrong answer with no warning.** A count of 10 came back from a
  reset as 1,048,586, and the log said nothing of it.
- **Only `resume` checks the time.** After steps up to 10,049, a request stamped 10 set the last commit's
  time back to 10. `resume` then accepted 20, which left navigation with no call until 10,100.
- **An optional job's flood discards an essential job's queued request,** which had been answered `:queued`.
- **A periodic job that overruns its period never serves its queue.** With `repeat_every(2)` in the first
  of three phases, an essential job's one request was still waiting after 100,000 steps.
- **Resets every `patience` steps freeze a low-priority essential job** behind a busy one. It didn't run
  in 10,000 steps.
- **A limited flood that keeps the slots full holds up a more important job's missed call.** It hadn't
  started after nearly 100,000 steps.
- **A run that never ends can keep a level shed for good,** if it holds a slot that the level's unfinished
  runs need. A recall then answers `:not_now`.
- **A recall answers `:not_now` while a more important job is shed,** where the ticket says `:back`. That's
  the open question in NOTES.md.

## 2027-01-08, second review, at a085af9

I looked where the review above didn't, again from a separate program that imports the package.
- Whether the restarts stop after a reset. They did in 77,000 random periodic plans with one spare slot
  and no loops. A plan with a run that loops for a while gave bug 1.
- Whether a missed call starts under a flood with no recalls, when its job has requests too: bug 2.
- Every flip of one bit, and of two bits in one word, in a small plan's memory between commits.
- A short log, a wrong clock that's too late, a phase that panics, a plan with no jobs, and the README's
  examples. Each change that I made to the last of 32 jobs with very long names was refused by `resume`.
- A million results, a million log records and 100,000 phases. None was slow. Serving a queue of 100,000
  took 2.4 s, in line with README.md. I didn't try a `unique` memory.

### Bugs

**1. One reset makes a lightly loaded plan restart for good, and its optional jobs never run again.**
- Plan: 4 slots, a calm period of 500, and five jobs of one phase each, with no limits.
  - *Navigation* is essential, has priority 9, is first called at 0, and does `repeat_every(100)`.
  - *Route* is essential, has priority 5, and is first called at 0. Its phase counts in a result, and
    does `go_to(0)`, except that every 150th time it does `repeat_every(600)` and the run ends.
  - Three *gauges* have importance 1 and priority 1, are first called at 210, 220 and 230, and do
    `repeat_every(600)`.
- Step at each tick from 0, and `resume` at 1300, before that tick's step. There's no request or recall.
- Right: the gauges come back and run, and the restarts stop. README.md says that they do "if the plan
  leaves a slot and the time for one more run", and this one leaves more. Without the reset it never
  restarts, uses at most 2 of its 4 slots, and is idle in 73% of its steps. One more gauge run, at any
  of the 600 ticks of its cycle, causes no restart.
- Seen: "no slot was free for the timed call of navigation" at 1900, 2500, 3100 and so on, each time
  shedding the gauges. After 1,000,000 ticks there had been 1,665 restarts, and no gauge had run a phase
  since the reset. Without the reset, each runs 1,667 times.
- A reset at any tick from 1300 to 1364 keeps the restarts going, which is 65 of the cycle's 600. So do
  65 of them with a calm period of 550, or of 900 with periods of 1,000 in place of 600. With 5 slots,
  none did.

**2. A flood puts off a more important job's missed call for good, with no recall at all.** It's like
bug 1 of the review above, but a cure that only changes recalls would leave it.
- Plan: 5 slots, a calm period of 5, and three jobs with no limits.
  - *Navigation* is essential, has priority 9, and is first called at 0. The second of its two phases
    does `repeat_every(5)`.
  - The *gauge* has importance 2, priority 9, four phases and one call, due at 1100.
  - The *sensor* has importance 1, priority 10, and is first called at 0. The second of its two phases
    does `repeat_every(10)`.
- Step at each tick from 0 to 999, and `resume` at 1200. At each tick from 1200: request the gauge if
  the tick ends in 1, request the sensor twice, and step.
- Right: the gauge's call starts. NOTES.md says so in rule 9 and in "so that a flood can't put it off for
  good", and README.md in "even if a less important job floods the slots for good". Without the gauge's
  requests it runs at 1202, and without the sensor's, at 1223.
- Seen: after 1,000,000 ticks, `call_due(gauge)` is still 1100. The gauge was never shed, all 100,000 of
  its requests started, and a slot was free before 90% of the steps. When I ended the flood at 500,000,
  the call ran at 500,017.
- It's rare, and this plan is fine with a calm period of 500. Busier plans showed it with calm periods of
  up to 100, in runs to tick 30,000.

### For the owner to decide

I saw each of these. They look deliberate, or outside what's promised, but could hurt a user.
- **A phase that panics on its input stops everything, through any number of resets.** An essential
  keypad job of the top priority divided by its input, and was requested with 0. After each of 20
  resumes, the first step panicked again. No call drops the run, apart from `start`, which erases all.
- **One step with a time that's far too late freezes a periodic job.** In steps from 0 to 999,999, the one
  at 1050 was stamped 1,000,000,000. Navigation, which repeats every 100, never ran again, and there was
  no error. `resume` then refused the true time.
- **Two flipped bits in one copy of the commit mark can apply finished phases again, with no warning,**
  though README.md lists the header as kept twice. The plan has 4 slots, one result, an essential job
  whose three phases each add 1, and three idle optional jobs. Request the first and step at 0, resume and
  step at 1, and step at 2. The result is 3. Flip bits 5 and 21 of word 2, resume at 10 and step until
  idle, and it's 5. No other pair of bits in a word of the header gave a wrong result.
- **Two flipped bits in one word of the log can change what it says,** and one loses the record. Two in
  one copy of a cell can make `resume` refuse the memory, though the other copy is sound.
- **A log of size 1 loses restarts before the caller can read them.** One request caused three, and the
  first two were gone when it returned.
