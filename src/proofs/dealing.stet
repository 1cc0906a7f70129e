// Why each trail is followed by just one job.
part of following

pub spec fn trails_with(months: Int, trails: [read Trailed]) -> Int {
  trails.count(one => one.months == months)
}

pub spec fn followed_with(months: Int, followed: [Followed]) -> Int {
  followed.count(one => one.months == months)
}

// The trails from the first `end` states that are dealt to one job.
spec fn dealt_to(job: Int, months: Int, by_start: [List<read Trailed>], end: Int) -> Int {
  decreases end

  if not (0 < end <= by_start.size) { return 0 }
  dealt_to(job, months, by_start, end - 1)
    + if (end - 1) % job_count == job { trails_with(months, by_start[end - 1]) } else { 0 }
}

proof fn each_state_has_one_job(months: Int, by_start: [List<read Trailed>], end: Int) {
  require 0 <= end <= by_start.size
  decreases end

  claim range_list(0, job_count).sum(job => dealt_to(job, months, by_start, end))
    == by_start[..end].sum(trails => trails_with(months, trails))

  if end > 0 {
    each_state_has_one_job(months, by_start, end - 1)
    sum_differs_at(
      range_list(0, job_count),
      (end - 1) % job_count,
      job => dealt_to(job, months, by_start, end),
      job => dealt_to(job, months, by_start, end - 1),
    )
  }
}
