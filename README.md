# executive

A priority executive that survives overload by restarting, after the one in the Apollo guidance
computer. It's a package for Stet programs.

Each job is a list of *phases*. A phase stages its results, and they're committed together when it
returns. When the job slots run out, the executive wipes them, sheds the least important optional
jobs, and rebuilds the other jobs and their timed calls from a small phase table that it keeps in two
copies. It comes back from a reset of the processor in the same way. A log explains each restart.

## Using it

Add it to your project with `stet add PATH local/executive`, where PATH is this folder.

```stet
import local/executive { Job, Plan, Ram, Stage }

const miles = 0  // A result's position.
const sensor = 1  // A job's position in the plan.

fn advance(edit stage: Stage) { stage.add(miles, 2) }
fn go_again(edit stage: Stage) { stage.repeat_every(10) }
fn read_sensor(edit _stage: Stage) {}

fn main() {
  navigation = Job {
    name: "navigation",
    priority: 1,
    importance: :essential,
    phases: [advance, go_again],
    first_call: 0,
  }

  sensing = Job { name: "sensor", priority: 9, importance: :optional(1), phases: [read_sensor] }
  plan = Plan { jobs: [navigation, sensing], slots: 4, results: 1, calm_period: 500 }
  var computer = executive.start(plan, Ram(plan.memory_size()))

  for now in 0..100 {
    for _ in 0..3 { _ = computer.request(sensor, now) }  // The sensor is faulty.
    _ = computer.step(now)
  }

  Console.print("{computer.result(miles)} miles")
  Console.print(computer.explain(1))
}
```
```text
20 miles
Restart 1 at 1: no slot was free for a request for sensor. Discarded 2 queued requests (2 for sensor). Shed: sensor. Resumed: navigation.
```

| Call | What it does |
|-|-|
| `start(plan, memory)` | Erases the memory and starts afresh. |
| `resume(plan, memory, now)` | Restarts after a reset, from the memory alone. |
| `request(job, now, input)` | Asks for a run of a job. Returns `:started`, `:queued` (which a restart would discard) or `:shed`. |
| `step(now)` | Starts the timed calls that are due, and runs one phase. Returns none if idle, and `next_wake()` then says when to call it again. |
| `result(index)`, `run_of(job)`, `call_due(job)`, `shed` | Show the committed state. |
| `restart_count`, `logged_restart(n)`, `explain(n)` | Read the log, as records or as text. |

A phase reads its stage's `trigger`, `now` and `get`. It stages results with `set` and `add`, timed
calls with `call_at`, `cancel_call` and `repeat_every`, and a jump with `go_to` or `finish`. The
compiler lets it have no other effects, so it's always safe to begin again. Pass readings in with
`request`, and drive outputs from `result`.

The package reads no clock. You pass the time, in any unit, and it has to keep counting through a
reset. To outlive a real reset, implement `Memory` for words that do, such as battery-backed RAM. Your
tests can use `RecordingRam`, which shows what a reset at each write would have left behind.

## The demo

It flies a bush plane whose radar floods the navigation display, and whose power then dips.

    stet build demo/main.stet -o tmp/demo && tmp/demo

bench/main.stet is built in the same way. On one x86-64 core, six busy jobs took 2.7 KB of `Memory`,
about 50 ns for a step and 0.4 µs for a restart. With 32, the most that a plan can have, those were
7 KB, 0.1 µs and 1.6 µs.

## What's proved, and what's tested

**Proved**
- The rule for shedding never picks an essential job, or one that's more important than a job that it
  keeps. It sheds, or brings back, exactly one level at a time while there is one. That restarts
  follow the rule is only tested.
- A request that returns is refused only if its job is shed, and otherwise that job is under way. With
  `Ram`, a request never allocates, even if it causes restarts.
- Damage within any 16 neighboring bits of a table's word is noticed, and that cell's other copy is
  then read correctly. No damage to just one copy makes a cell read as a wrong value.
- Phases, triggers, due times and log records decode to just what was encoded.
- The beat that `repeat_every` works out is the first one after now.

**Only tested**
- No phase is applied twice, applied in part or lost, timed calls keep their due times and run once,
  and each restart is logged. The tests reset at every write of a run, and again at every write of the
  recovery. They also compare the executive with a plain model, on random plans, floods and resets.
- No flood freezes an essential job, and `request` and `step` always return if the phases do
  and the memory is sound.

**Checked as it runs:** a job, a phase or a result that isn't in the plan, a time beyond 2^47 and a
sum that overflows all panic. If a phase panics, nothing of it is committed.

**Assumed:** each write of a word lands whole and in order. Only the phase table and the journal's
header are kept twice, so damage to a result, or to a commit that's in progress, goes unnoticed.
