// What has become of one job's requests. Each is in exactly one of the counts.

pub data RequestCounts {
  // This includes those that waited first.
  started: Size = 0,
  waiting: Size = 0,
  // Refused, because the job's queue was full.
  full: Size = 0,
  // Dropped from the queue for a later one.
  dropped: Size = 0,
  // Refused, because the job was shed.
  shed: Size = 0,
  // Thrown out of the queue by a restart.
  discarded: Size = 0,
}

pub fn RequestCounts.total(self) -> Int {
  @started + @waiting + @full + @dropped + @shed + @discarded
}

// The counts that only ever go up. The slots count the requests that are still waiting.
pub data Tally {
  started: Size = 0,
  full: Size = 0,
  dropped: Size = 0,
  shed: Size = 0,
  discarded: Size = 0,
}

pub fn Tally.with_waiting(self, waiting: Size) -> RequestCounts {
  Tally { started, full, dropped, shed, discarded } = self
  RequestCounts { started, waiting, full, dropped, shed, discarded }
}
