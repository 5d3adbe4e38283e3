// The fieldwork list: the stations where the river is right, and who is going where.
import time { Date }
import server/backend { Now, User }
import ../share/gaps { Gap, Reading }
import ./state { State }
import ./surveys
import ./surveys { Survey }

// A station, and the unfinished band that it's in.
pub data Job {
  survey: Survey,
  gap: Gap,
  found_instead: Reading?,  // Someone has been since the reading, and found it outside the band.
}

pub data Board {
  today: Date,
  jobs: List<Job>,        // Nobody has claimed these.
  claimed: List<Survey>,  // These are listed until the claim ends, wherever the river has gone.
  station_count: Size,
  unread: List<Text>,  // These are the names of the stations that have no current reading.
}

export query board(user: User, db: State, now: Now) -> Board {
  surveyed = surveys.all(user, db, now)
  unclaimed = surveyed.filter(survey => survey.open_claim is none)
  Board {
    today: db.today(now),
    jobs: rarest_first(unclaimed.filter_map(survey => job_at(db, survey))),
    claimed: surveyed.filter(survey => survey.open_claim is not none),
    station_count: surveyed.size,
    unread: surveyed.filter(survey => survey.standing is :unread).map(it => Text(it.station.name)),
  }
}

fn job_at(db: State, survey: Survey) -> Job? {
  :unfinished(gap) = survey.standing else return none
  found = last_found(db, survey.id, since: (try survey.latest).day)
  is_outside = found is some(it) and not gap.band.contains(it.level)
  Job { survey, gap, found_instead: if is_outside { found } else { none } }
}

fn last_found(db: State, station_id: Str, since: Date) -> Reading? {
  measured = db.measurements.all().under(station_id).values()
  recent = measured.filter(it => not it.is_struck_out and it.finding.taken_on >= since)
  finding = (try recent.sorted_by(it => it.finding.taken_on).last()).finding
  Reading { day: finding.taken_on, level: finding.level }
}

// Of two bands that are equally rare, the one that needs more comes first.
fn rarest_first(take jobs: List<Job>) -> List<Job> {
  claim is_permutation(result, jobs)
  claim every i in 1..result.size { share_seen(result[i - 1]) <= share_seen(result[i]) }

  jobs.sorted_by(job => (share_seen(job), -job.gap.remaining()))
}

// This is a share and not a count of days, so that a station isn't put first just for being read
// less often.
fn share_seen(job: Job) -> Int { millionths(job.gap.days_seen, job.survey.days_read) }

// A job has at least its current reading, so `whole` isn't 0.
fn millionths(part: Size, whole: Size) -> Int { Int(part) * 1_000_000 / whole }

// Rounding never makes a rarer band tie with a commoner one, or puts it later.
pub proof fn rarer_sorts_first(seen: Size, read: Size, other_seen: Size, other_read: Size) {
  require seen <= read and 1 <= read <= 365 and other_seen <= other_read and 1 <= other_read <= 365
  require seen * other_read < other_seen * read
  claim millionths(seen, read) < millionths(other_seen, other_read)

  // The two shares differ by at least 1 / (365 * 365), which is more than a millionth.
  spec rarer = millionths(seen, read)
  prove rarer * read * other_read <= seen * other_read * 1_000_000
  prove read * other_read <= 365 * 365
}
