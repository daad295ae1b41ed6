# Notes

## Rules that must always hold
1. A phase's results are never applied twice or in part, and a finished phase is never lost. That holds
   wherever a restart strikes, through any recall, and after any damage to one copy of the journal's
   header between commits.
2. No job is dropped while a less important one is kept, and an essential job is never dropped.
3. A timed call keeps its due time through any restart or recall, and starts its job once, never early.
   So does a missed call, under any stream of requests or recalls, so long as its job is kept at each
   step, its runs end, and a slot keeps coming free. It waits for as long as queues fill the slots. The
   one exception is a wrong guess about a looping run, which README.md's limits describe: an optional
   job's endless run that came back from shedding, or that a missed call started, can keep out the missed
   calls of its own priority or lower. No endless run keeps out those of a higher priority.
4. No flood of requests freezes an essential job.
5. Every restart is explained in the log.
6. `resume` never carries on at a time before its last commit, wherever the reset struck.
7. No request changes when a periodic job's beats fall, unless its phase sets or cancels the call itself.
8. Two requested runs of a job never start less than its gap apart, wherever restarts and resets strike.
9. A job's six counts always add up to its requests since the start or the last reset.
10. A reset during a recall leaves all of it or none.
11. Neither a recall nor a missed call ever causes a restart. In a plan with the slots that it asks for,
    nothing but a reset does, under any flood.
12. Catching up never keeps the restarts going, in a plan that leaves a slot and the time for one more
    run. The one exception is the other wrong guess about a looping run, which README.md's limits
    describe too: work that's let past a long run can use more than is spare.

## Other rules

### Requests
- A shed job's request is refused as shed, whatever its limit.
- The request or timed call that finds the slots full causes as many restarts as it takes to free a slot
  or to shed its own job. The request is then started, queued or shed as things stand after them.
- The oldest waiting request starts in its own slot, once its job has no run and the gap has passed.
  That's at the end of the job's run, or else in the first step that's late enough, after the due calls
  and before a lull is judged. Several jobs' start in the plan's order. A new request never starts it.
- A gap counts from the job's last requested start, even if the job had no limit then. A time before
  that start is inside the gap, even one of 0. A gap that would end after the clock's last tick never ends.
- A request that fails with `:damaged` has no answer, and is in none of the counts.

### Turns and timed calls
- Among equal priorities, the job that has waited longest goes first, and then the one that's first in
  the plan.
- Setting a job's timed call again replaces it. Until it starts a run it holds no slot.
- Calls that are due start in order of due time. One whose job is busy waits for that run to end.

### Catching up
- A call that's due at the very time of a `resume` is missed too, if its job is optional. A power cut's
  calls are missed even if their job is then recalled with a time before that `resume`.
- A call stays missed until it starts, or a phase sets or cancels it. It needs a free slot as well as a
  lull, and other work goes ahead of it.
- A lull is judged after the step's due calls have started. If none comes, one more run under way is
  allowed each time that the wait has lasted a step for every phase in the plan.
- Each missed call has its own wait for a lull, and so does the next level once its calm period is over.
  A call that has waited through a step keeps its wait, even while its job is shed, and each restart
  counts as a step of it. Only a reset loses it.
- A call is *older* than other missed work if it has waited through more restarts. An idle job's call
  that has a lull goes ahead of all younger work, a calm period's return included. When a missed call
  starts or a calm period brings a level back, every wait begins again, apart from those of older calls.
- A run is *late* if a missed call started it, or it came back from shedding, since the last reset. A job
  is *held up* if a run under way outranks it, or a late one has its priority. Among calls of one age
  that have a lull, those that are held up go last.
- While a late run is under way, a step doesn't count toward the wait of a call that's held up. Nor does
  a step count for a level whose held-up runs would make more than one late run, unless some shed job
  isn't held up and they'd leave it a slot.

### The memory and the log
- The log keeps the last `log_size` restarts. One that's cut short by a reset before it commits has no
  effect and no record, and the reset is logged in its place.
- `resume` fails with `:not_formatted` if `start` never finished, or if the plan's sizes, or its jobs'
  names, importance or numbers of phases, have changed. So it does on memory in an earlier layout, or
  with `:too_small` if that's also less than today's `memory_size`.
- `start` commits at time 0. A request that starts no run and causes no restart, and a step with nothing
  to do, commit nothing.
- A commit takes effect once both copies of its mark are written. If either says that no commit is in
  progress, `resume` believes it. If they're sound and count different commits, it fails with `:damaged`.
- A call fails with `:damaged` if it needs a cell of the table and neither copy can be believed, or if a
  restart neither frees a slot nor sheds a job, as when the memory doesn't keep what's written. The
  executive never guesses, and the caller decides whether to `start` afresh.
