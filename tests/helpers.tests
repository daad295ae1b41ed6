// The phases, jobs, plans and ways of running them that the tests in this folder share.

import executive {
  Admission, Executive, Importance, Job, JobId, Memory, Plan, Ram, Recall, RecordingRam, Stage,
  Tick,
}
import ../core/phase_table
import ../core/saved_state { Layout }

// Phases.

pub fn rest(edit _stage: Stage) {}
pub fn run_forever(edit stage: Stage) { stage.go_to(0) }
pub fn repeat(edit stage: Stage, period: Tick) { stage.repeat_every(period) }

// Appends a digit to result 0, which so shows every phase that took effect, in order.
pub fn append(edit stage: Stage, digit: Int) { stage.set(0, stage.get(0) * 10 + digit) }

// Counts every run in the job's own result.
pub fn count_and_repeat(edit stage: Stage, period: Tick) {
  stage.add(stage.job, 1)
  stage.repeat_every(period)
}

// Counts just the runs that timed calls start.
fn count_beat(edit stage: Stage, period: Tick) {
  if stage.trigger is :timed_call(_) { stage.add(stage.job, 1) }
  stage.repeat_every(period)
}

// Keeps the due time of the latest beat in the job's own result.
pub fn note_beat(edit stage: Stage, period: Tick) {
  if stage.trigger is :timed_call(due) { stage.set(stage.job, due) }
  stage.repeat_every(period)
}

// Appends each timed call's due time to the job's own result, as four digits.
pub fn append_due(edit stage: Stage) {
  if stage.trigger is :timed_call(due) { stage.set(stage.job, stage.get(stage.job) * 10_000 + due) }
}

// Jobs.

// Its phases do nothing.
pub fn job_of(importance: Importance, priority: u8, phase_count: Size = 1) -> Job {
  var job = Job { name: "job", priority, importance, phases: [] }
  for _ in 0..phase_count { job.phases.push(rest) }
  job
}

// One of its phases, the last by default, counts the beat and sets the next.
pub fn periodic(take job: Job, period: Tick, first_call: Tick = 0, in_phase: Size? = none) -> Job {
  job.first_call = first_call
  job.phases[in_phase else job.phases.size - 1] = count_beat(_, period)
  job
}

// Its run starts at 0 and never ends.
pub fn endless(importance: Importance, priority: u8) -> Job {
  Job { name: "endless", priority, importance, phases: [run_forever], first_call: 0 }
}

// A job with a phase that appends each of the digits.
pub fn appender(digits: [Int], priority: u8 = 1, importance: Importance = :essential) -> Job {
  var job = Job { name: "job {digits[0]}", priority, importance, phases: [] }
  for digit in digits { job.phases.push(append(_, digit)) }
  job
}

pub fn navigation_job(period: Tick = 100) -> Job {
  Job {
    name: "navigation",
    priority: 9,
    importance: :essential,
    phases: [count_and_repeat(_, period)],
    first_call: 0,
  }
}

// Gauge k is job k, from 1 to 8, and their beats are staggered.
fn staggered_gauge(k: Int, importance: u8, phase_count: Size) -> Job {
  var job = job_of(:optional(importance), priority: 1, phase_count)
  job.phases[phase_count - 1] = count_and_repeat(_, 200)
  Job { ..job, name: "gauge {k}", first_call: 20 * k - 15 }
}

// Plans.

// The jobs share one result.
pub fn plan_of(jobs: [Job], slots: Size = 4) -> Plan {
  Plan { jobs, slots, results: 1, calm_period: 1000 }
}

// Each job has a result of its own.
pub fn flight_plan(jobs: [Job], slots: Size = 4, calm_period: Tick = 500) -> Plan {
  Plan { jobs, slots, results: jobs.size, calm_period }
}

// Navigation is job 0 and beats every 10 ticks, and the others follow it.
pub fn navigation_with(others: [Job]) -> Plan { flight_plan([navigation_job(period: 10)] + others) }

// The jobs of `three_jobs`, in order of importance and of priority.
pub const navigation = 0
pub const sensor = 1
pub const weather = 2

pub fn three_jobs() -> Plan {
  flight_plan([
    navigation_job(),
    Job { name: "sensor", priority: 5, importance: :optional(2), phases: [append_due] },
    Job { name: "weather", priority: 1, importance: :optional(1), phases: [append_due] },
  ])
}

pub fn slow_gauges() -> Plan {
  navigation_with(List.filled_by(8, at => staggered_gauge(at + 1, importance: 1, phase_count: 4)))
}

pub fn ranked_gauges() -> Plan {
  navigation_with(List.filled_by(8, at => staggered_gauge(at + 1, u8(at + 1), phase_count: 1)))
}

// Running a plan.

pub type TestExecutive = Executive<RecordingRam>

pub fn started(plan: Plan) -> TestExecutive {
  executive.start(plan, RecordingRam(Ram(plan.memory_size())))
}

pub fn request_all(edit system: TestExecutive, jobs: [JobId]) {
  for job in jobs { _ = system.request(job, now: 0) }
}

pub fn run_until_idle(edit system: TestExecutive, now: Tick = 0) {
  while system.step(now) is not none {}
}

// Requests a job until the slots overflow, and returns what became of the last request.
pub fn overflow(edit system: TestExecutive, job: JobId, now: Tick = 0) -> Admission {
  for _ in 0..system.free_slots() { _ = system.request(job, now) }
  system.request(job, now)
}

// Takes one step at each tick before `until`.
pub fn flown(plan: Plan, until: Tick) -> Executive<Ram> {
  var system = executive.start(plan, Ram(plan.memory_size()))
  for now in 0..until { _ = system.step(now) }
  system
}

// The power is off from 1000 to 1199.
pub fn after_a_power_cut(plan: Plan) -> Executive<Ram> {
  executive.resume(plan, flown(plan, until: 1000).into_memory(), now: 1200)
}

// A phase that ran, and the results that it left.
pub data Turn { at: Tick, job: JobId, phase: Size, results: List<Int> }

// It takes one step at every tick, after whatever else happens at that tick.
pub unique type Flight {
  // The next reset resumes with this.
  pub plan: Plan,
  pub system: TestExecutive,
  pub readonly now: Tick = 0,
  pub readonly turns: List<Turn> = [],
}

pub fn Flight.new(plan: Plan) -> Flight { Flight { plan, system: started(plan) } }

// The reset at 20 sheds the least important level.
pub fn after_a_reset(plan: Plan) -> Flight {
  var flight = Flight(plan)
  flight.reset(at: 20)
  flight
}

// Returns the job that ran.
pub fn Flight.step(edit self) -> JobId? {
  at = @now
  @now += 1
  ran = try @system.step(at)
  results = List.filled_by(@plan.results, index => @system.result(index))
  @turns.push(Turn { at, job: ran.job, phase: ran.phase, results })
  ran.job
}

// Stops before that tick's step.
pub fn Flight.fly_to(edit self, until: Tick) {
  while @now < until { _ = @step() }
}

pub fn Flight.reset(edit self, at: Tick) { @cut_power(from: at, until: at) }

pub fn Flight.cut_power(edit self, from: Tick, until: Tick) {
  @fly_to(from)
  @now = until
  @system = executive.resume(@plan, RecordingRam(@system.memory().latest), until)
}

pub fn Flight.request(edit self, job: JobId, at: Tick, input: u32 = 0) -> Admission {
  @fly_to(at)
  @system.request(job, at, input)
}

// It also expects a write to the memory just if the job is back.
pub fn Flight.recall(edit self, job: JobId, at: Tick) -> Recall {
  @fly_to(at)
  writes = @system.memory().write_count()
  answer = @system.recall(job, at)
  expect (@system.memory().write_count() > writes) == (answer is :back)
  answer
}

pub fn Flight.shed(self) -> List<JobId> { @system.shed.iter().list() }

// Returns when each of the job's phases ran, and which it was.
pub fn Flight.phases_of(self, job: JobId) -> List<(Tick, Size)> {
  @turns.filter(turn => turn.job == job).map(turn => (turn.at, turn.phase))
}

// Memory.

// Where the two copies of a cell of the table are.
pub fn cell_addresses(plan: Plan, position: Size) -> (Size, Size) {
  saved_state.copies_at(Layout(plan.jobs.size, plan.results, plan.log_size), position)
}

// Flips a bit in the second copy of each of the table's last `count` cells.
pub fn with_damaged_copies(take ram: Ram, plan: Plan, count: Size) -> Ram {
  cell_count = phase_table.cell_count(plan.jobs.size)
  for position in cell_count - count..cell_count {
    ram.words[cell_addresses(plan, position).1] ^= 1
  }

  ram
}

// As in hardware, these words outlive a `resume` that fails, and can be damaged while in use.
pub port Battery {
  word_count() -> Size
  peek(address: Size) -> u64
  poke(address: Size, word: u64)
}

pub data Cells { ram: Ram }

pub Cells is Battery {
  fn word_count(self) -> Size { @ram.words.size }
  fn peek(self, address: Size) -> u64 { @ram.words[address] }
  fn poke(edit self, address: Size, word: u64) { @ram.words[address] = word }
}

pub data BackedRam {}

pub BackedRam is Memory {
  fn size(self) -> Size { Battery.word_count() }
  fn load(self, address: Size) -> u64 { Battery.peek(address) }
  fn store(edit self, address: Size, word: u64) { Battery.poke(address, word) }
}
