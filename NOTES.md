# Notes

## Open questions about the spec
- **Is a dropped job gone for good?** Here it isn't. It loses its slot and its requests are refused,
  but its row stays in the phase table, and it carries on from there once things are calm. Otherwise
  one overload would end a periodic job for the rest of the flight, and leave another half done.
- **Does a restart keep requests that haven't started?** Here it doesn't, even for an essential job.
  The table holds one run of each job, and throwing away the requests queued behind that run is what
  clears a flood. The caller is told which kind its request is, and the log counts the discarded ones.
- **How much does a restart shed?** Here every restart, including the first and including a reset of
  the processor, sheds one more level of importance. Jobs of equal importance go together.

## Rules that must always hold
1. A phase's results are never applied twice, or in part, wherever a restart strikes.
2. A finished phase is never lost.
3. No job is dropped while a less important one is kept, and an essential job is never dropped.
4. A timed call keeps its due time through any restart, and starts its job once, never early.
5. No flood of requests freezes an essential job.
6. Every restart is explained in the log.
