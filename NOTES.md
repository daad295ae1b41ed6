# Notes

## Open questions about the spec
- **Should the executive learn from a wrong guess about a looping run?** Rule 18 makes it let urgent work
  past a loop that may yet end, and that can break rule 17. Say that a plan has 4 slots, a loop, and two
  essential jobs that are called together during it. A level with an urgent job and two unfinished runs
  that the loop holds up is shed again whenever its calm period ends in the loop. Waiting longer after
  each such restart would stop that, but it's a second rule, and the ticket asks for one simple one.

## Rules that must always hold
1. A phase's results are never applied twice, or in part, wherever a restart strikes.
2. A finished phase is never lost.
3. No job is dropped while a less important one is kept, and an essential job is never dropped.
4. A timed call keeps its due time through any restart, and starts its job once, never early.
5. No flood of requests freezes an essential job.
6. Every restart is explained in the log.
7. `resume` never carries on at a time before its last commit, wherever the reset struck.
8. No request changes when a periodic job's beats fall, unless its phase sets or cancels the call
   itself.
9. An optional job's call that came due during a power cut never causes a restart, and still starts
   its job once, with its original due time. It waits for as long as queues fill the slots.
10. Two requested runs of a job never start less than its gap apart, wherever restarts and resets
    strike.
11. A plan with the slots that it asks for restarts only at a reset, under any flood.
12. A job's six counts always add up to its requests since the start or the last reset.
13. A recall never causes a restart, and never loses or repeats a phase or a timed call.
14. A reset during a recall leaves all of it or none.
15. No damage to one copy of the header between commits ever repeats or loses a finished phase.
16. No stream of requests or recalls puts off a missed call for good, so long as its job is kept at each
    step, its runs end, and a slot keeps coming free.
17. Catching up never keeps the restarts going, in a plan that leaves a slot and the time for one more
    run. The one exception is a wrong guess about a looping run, which README.md's limits describe.
18. A run that never ends doesn't keep out the missed calls of jobs with a higher priority.

## Other rules
- A plan has at most 32 jobs, since a set of jobs is one word. It needs a slot for each essential job
  and one spare, so that restarts can always make room for an essential request.
- A job has one run at a time. A request *must wait* if its job has a run, has requests waiting, or is
  inside its gap. Those that wait each hold a slot, and start in order.
- A shed job's request is refused as shed, whatever its limit. Any other that must wait and finds its
  job's queue full takes no further slot and causes no restart. The rest need a slot, and are started,
  queued or shed as things stand after the restarts that this takes.
- The oldest waiting request starts in its own slot, once its job has no run and the gap has passed.
  That's at the end of the job's run, or else in the first step that's late enough, after the due calls
  and before a lull is judged. Several jobs' start in the plan's order. A new request never starts it.
- A gap counts from when the job's last requested run entered the phase table, even if the job had no
  limit then. A time before that start is inside the gap, even one of 0. A gap that would end after the
  clock's last tick never ends.
- Timed calls neither wait for a gap nor begin one.
- `next_wake` allows for the end of a gap that a request is waiting for. It leaves out missed work that
  an idle step couldn't start because waiting requests hold the slots, so that a caller can sleep.
- A request that fails with `:damaged` has no answer, and is in none of the counts.
- A job is interrupted only between phases. Among equal priorities, the job that has waited longest
  goes first, and then the one that's first in the plan.
- An essential job that's passed over `patience` steps in a row outranks every priority.
- The request or timed call that finds the slots full causes as many restarts as it takes to free a
  slot or to shed its own job. A missed call, below, is the exception.
- A job has one timed call, and setting it again replaces it. Until it starts a run it holds no slot.
- Calls that are due start in order of due time, ahead of their jobs' waiting requests. One whose job
  is busy waits for that run to end.
- A shed job's timed call is kept, and runs late, with its original due time, when the job comes back.
  `repeat_every` then skips the beats that were missed.
- A call that came due while its job was shed is *missed*. So is an optional job's call that's due at
  the time of a `resume`, or earlier, even if its job is then recalled with a time before that. The
  essential jobs' calls start at once.
- A call stays missed, through any overflow's restart, until it starts or a phase sets or cancels it.
  Missed calls start one at a time, each in a lull with a free slot, and other work goes ahead of them.
- One shed level comes back after each `calm_period` without a restart or a return, the most important
  first. It waits for a lull that has slots for all of its unfinished runs.
- A recall brings back its job's level at once, if no more important job is shed and the free slots can
  hold the level's unfinished runs. That's a return like any other, and is committed with its time.
  Otherwise it changes nothing and isn't remembered. No recall is counted or logged.
- A *lull* is a step in which no run is under way, even after the due calls have started. If none
  comes, one more run is allowed each time that the wait has lasted a step for every phase in the plan.
  A waiting request spoils no lull.
- Each missed call has its own wait, and so does the next level once its calm period is over. A call
  that has waited through a step keeps its wait, even while its job is shed. Only a reset loses it.
- A call is *older* than other missed work if it has waited through more restarts. An idle job's call
  that has a lull goes ahead of all younger work, a calm period's return included. When a call starts or
  a calm period brings a level back, every wait begins again, apart from those of older calls.
- A run is *late* if a missed call started it, or it came back from shedding, since the last reset. A job
  is *held up* if a run under way outranks it, or a late one has its priority. Among calls of one age
  that have a lull, those that are held up go last.
- While a late run is under way, a step doesn't count toward the wait of a call that's held up. Nor does
  it count for a level whose held-up runs would make more than one late run, unless some shed job isn't
  held up and they'd leave it a slot. Each restart counts as a step of every call's wait.
 `log_size` restarts. One that's cut short by a reset before it commits has
  no effect and no record, and the reset is logged in its place.
- `resume` fails with `:not_formatted` if `start` never finished, or if the plan's sizes, or its jobs'
  names, importance or numbers of phases, have changed. So it does on memory in an earlier layout, or
  with `:too_small` if that's also less than today's `memory_size`.
- `start` commits at time 0. A request that starts no run and causes no restart, and a step with nothing
  to do, commit nothing.
- `resume` accepts a time equal to the last commit's. If it refuses a time, it logs no restart and
  sheds nothing, so a later `resume` goes as if it hadn't happened.
- A commit takes effect once both copies of its mark are written. If either says that no commit is in
  progress, `resume` believes it. If they're sound and count different commits, it fails with `:damaged`.
- If neither copy of a cell can be believed, the call that needs the table fails with `:damaged`. The
  executive never guesses, and the caller decides whether to `start` afresh.
- A call also fails with `:damaged` if a restart neither frees a slot nor sheds a job, which can only
  happen if the memory doesn't keep what's written to it.
