import executive { Executive, Importance, Job, JobId, Plan, Ram, RecordingRam, Stage, Tick }

pub type TestExecutive = Executive<RecordingRam>

pub fn plan_of(jobs: [Job], slots: Size = 4) -> Plan {
  Plan { jobs, slots, results: 1, calm_period: 1000 }
}

pub fn started(plan: Plan) -> TestExecutive {
  executive.start(plan, RecordingRam(Ram(plan.memory_size())))
}

// Appends a digit to result 0, which so shows every phase that took effect, in order.
pub fn append(edit stage: Stage, digit: Int) { stage.set(0, stage.get(0) * 10 + digit) }

// A job with a phase that appends each of the digits.
pub fn appender(digits: [Int], priority: u8 = 1, importance: Importance = :essential) -> Job {
  var job = Job { name: "job {digits[0]}", priority, importance, phases: [] }
  for digit in digits { job.phases.push(append(_, digit)) }
  job
}

pub fn request_all(edit system: TestExecutive, jobs: [JobId]) {
  for job in jobs { _ = system.request(job, now: 0) }
}

pub fn run_until_idle(edit system: TestExecutive, now: Tick = 0) {
  while system.step(now) is not none {}
}

// Requests a job until the slots overflow, and returns what became of the last request.
pub fn overflow(edit system: TestExecutive, job: JobId, now: Tick = 0) -> executive.Admission {
  for _ in 0..system.free_slots() { _ = system.request(job, now) }
  system.request(job, now)
}
