// Decides which jobs are shed. Each job has a level of importance, and one number, the cutoff, says
// how far the shedding has gone.

import ./jobs { JobId, JobSet, max_jobs }

pub const essential_level = 256

pub type Level = Int where 0 <= it <= essential_level

pub fn is_shed(level: Level, cutoff: Level) -> Bool {
  claim if level == essential_level { not result }

  level < cutoff
}

// Returns the cutoff that also sheds the least important optional jobs that are left.
pub fn raised_cutoff(levels: [Level], cutoff: Level) -> Level {
  claim every level in levels {
    is_shed(level, result) == (is_shed(level, cutoff) or is_next_to_go(level, levels, cutoff))
  }

  // It sheds something, unless only essential jobs are left.
  claim (any level in levels { is_shed(level, result) and not is_shed(level, cutoff) })
    or every level in levels { is_shed(level, result) or level == essential_level }

  var least: Level = essential_level
  for level in levels {
    if cutoff <= level < least { least = level }
  }

  if least == essential_level { cutoff } else { least + 1 }
}

// Returns the cutoff that brings back the most important of the shed jobs.
pub fn lowered_cutoff(levels: [Level], cutoff: Level) -> Level {
  claim every level in levels {
    is_shed(level, result) == any other in levels { is_shed(other, cutoff) and other > level }
  }

  next_to_return(levels, shed_jobs(levels, cutoff))
}

// Returns the level of the most important of the shed jobs, or 0 if there are none.
pub fn next_to_return(levels: [Level], shed: JobSet) -> Level {
  claim every job: JobId {
    if shed.has(job) { job < levels.size and levels[job] <= result }
  }

  claim result == 0 or any job: JobId {
    shed.has(job) and job < levels.size and levels[job] == result
  }

  var most: Level = 0
  for job in shed.iter() {
    invariant every other: JobId {
      if _rest.has(other) { shed.has(other) }
    }

    invariant every other: JobId {
      if shed.has(other) and not _rest.has(other) { other < levels.size and levels[other] <= most }
    }

    most = max(most, levels[job])
  }

  most
}

pub fn shed_jobs(levels: [Level], cutoff: Level) -> JobSet {
  claim every job: JobId {
    result.has(job) == (job < levels.size and is_shed(levels[job], cutoff))
  }

  claim every job, level in levels {
    if is_shed(level, cutoff) { job < max_jobs and result.has(job) }
  }

  var shed = JobSet()
  for job, level in levels {
    if is_shed(level, cutoff) { shed.add(job) }
  }

  shed
}

spec fn is_next_to_go(level: Level, levels: [Level], cutoff: Level) -> Bool {
  level != essential_level and every other in levels { is_shed(other, cutoff) or level <= other }
}
