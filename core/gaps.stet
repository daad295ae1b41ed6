// When each job's last requested run started, which is the time that its gap counts from.

import ./jobs { JobId, Tick, max_jobs }

pub type Gaps { starts: [Tick?; max_jobs] = [none; max_jobs] }

pub fn Gaps.new() -> Gaps { Gaps {} }

pub fn Gaps.start(self, job: JobId) -> Tick? { @starts[job] }
pub fn Gaps.set_start(edit self, job: JobId, start: Tick?) { @starts[job] = start }
pub fn Gaps.wipe(edit self) { @starts = [none; max_jobs] }
