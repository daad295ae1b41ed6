// What has become of one job's requests. Each is in exactly one of the counts.

pub data RequestCounts {
  // This includes those that waited first.
  started: Size = 0,
  waiting: Size = 0,
  // Refused, because the job's queue was full.
  full: Size = 0,
  // Dropped from the queue for a later one.
  dropped: Size = 0,
  // Refused, because the job was shed.
  shed: Size = 0,
  // Thrown out of the queue by a restart.
  discarded: Size = 0,
}

pub fn RequestCounts.total(self) -> Int {
  @started + @waiting + @full + @dropped + @shed + @discarded
}
