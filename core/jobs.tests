test "a JobSet agrees with a Set" (added: List<JobId>, removed: List<JobId>) {
  var jobs = JobSet(), others = JobSet()
  for job in added { jobs.add(job) }
  for job in removed { others.add(job) }

  expected = Set.of(added).difference(Set.of(removed)).keys().sorted()
  expect jobs.without(others).iter().list() == expected

  for job in removed { jobs.remove(job) }
  expect jobs.iter().list() == expected and jobs.size() == expected.size
  expect jobs.is_empty() == expected.is_empty()
  for job in 0..max_jobs { expect jobs.has(job) == expected.has(job) }
}

expect JobSet.first(0).is_empty() and JobSet.first(max_jobs).size() == max_jobs
