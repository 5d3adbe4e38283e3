// What it takes to prove that the jobs are in order.
part of jobs

spec fn Job.is_in_bounds(self) -> Bool {
  1 <= @survey.days_read <= 365
    and @gap.days_seen <= @survey.days_read
    and @gap.counted < @gap.band.needed
    and not @gap.is_retired
}

spec fn are_ready_to_sort(jobs: [Job]) -> Bool {
  (every job in jobs { job.is_in_bounds() }) and every j in 0..jobs.size {
    every i in 0..j {
      name_key(jobs[i].survey.station.name) <= name_key(jobs[j].survey.station.name)
    }
  }
}

proof fn filter_keeps_order(surveyed: [Survey], keep: fn(Survey) -> Bool) {
  require surveyed.all_distinct(it => it.id) and surveys.are_by_name(surveyed)
  claim surveyed.filter(keep).all_distinct(it => it.id)
  claim surveys.are_by_name(surveyed.filter(keep))
}

proof fn rounding_keeps_order(job: Job, other: Job) {
  require job.is_in_bounds() and other.is_in_bounds()

  spec (seen, read) = (job.gap.days_seen, job.survey.days_read)
  spec (other_seen, other_read) = (other.gap.days_seen, other.survey.days_read)
  claim (seen * other_read < other_seen * read) == (share_seen(job) < share_seen(other))
  claim (seen * other_read == other_seen * read) == (share_seen(job) == share_seen(other))

  if seen * other_read < other_seen * read {
    rarer_sorts_first(seen, read, other_seen, other_read)
  } else if seen * other_read > other_seen * read {
    rarer_sorts_first(other_seen, other_read, seen, read)
  } else {
    equal_shares_tie(seen, read, other_seen, other_read)
    equal_shares_tie(other_seen, other_read, seen, read)
  }
}

// Rounding never makes a rarer band tie with a commoner one, or puts it later.
pub proof fn rarer_sorts_first(seen: Size, read: Size, other_seen: Size, other_read: Size) {
  require seen <= read and 1 <= read <= 365 and other_seen <= other_read and 1 <= other_read <= 365
  require seen * other_read < other_seen * read
  claim millionths(seen, read) < millionths(other_seen, other_read)

  spec rarer = millionths(seen, read)
  prove rarer * read * other_read <= seen * other_read * 1_000_000

  // The two shares differ by at least 1 / (365 * 365), which is more than a millionth.
  prove read * other_read <= 365 * 365
}

proof fn equal_shares_tie(seen: Size, read: Size, other_seen: Size, other_read: Size) {
  require seen <= read and 1 <= read <= 365 and other_seen <= other_read and 1 <= other_read <= 365
  require seen * other_read == other_seen * read
  claim millionths(seen, read) <= millionths(other_seen, other_read)

  spec share = millionths(seen, read)
  prove share * other_read <= other_seen * 1_000_000
}
