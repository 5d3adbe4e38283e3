// The fieldwork list: the stations where the river is right, and who is going where.
part proofs/jobs

import time { Date }
import unicode { name_key }
import server/backend { Now, User }
import ../share/gaps { Gap }
import ./meaning { is_claimed, is_job, is_true_gap, is_unread, needs_visit, read_in_year }
import ./state { State }
import ./surveys
import ./surveys { Survey }

// A station, and the unfinished band that it's in.
pub data Job { survey: Survey, gap: Gap }

pub data Board {
  today: Date,
  jobs: List<Job>,        // Nobody has claimed these.
  claimed: List<Survey>,  // These are listed until the claim ends, wherever the river has gone.
  station_count: Size,
  unread: List<Text>,  // These are the names of the stations that have no current reading.
}

export query board(user: User, db: State, now: Now) -> Board {
  claim succeeds and result.today == db.today(now)
  claim succeeds and if db.is_valid() { are_the_open_jobs(result.jobs, db, result.today) }
  claim succeeds and if db.is_valid() { are_in_order(result.jobs) }

  // No claim drops out of sight, where nobody could release it.
  claim succeeds
    and if db.is_valid() {
      every id: Text {
        (any it in result.claimed { it.id == id })
          == (db.stations.row(id) is not none and is_claimed(db, id))
      }
    }

  // No job is missed for want of a reading without the list saying so.
  claim succeeds
    and if db.is_valid() {
      every id: Text {
        if db.stations.row(id) is some(station) and is_unread(db, id, station, result.today) {
          result.unread.has(station.name)
        }
      }
    }

  surveyed = surveys.all(user, db, now)
  today = db.today(now)
  Board {
    today,
    jobs: rarest_first(open_jobs(db, surveyed, today)),
    claimed: surveyed.filter(survey => survey.open_claim is not none),
    station_count: surveyed.size,
    unread: surveyed.filter(survey => survey.standing is :unread).map(it => Text(it.station.name)),
  }
}

// The list has every job that nobody has claimed, once, and nothing else.
spec fn are_the_open_jobs(jobs: [Job], db: State, today: Date) -> Bool {
  (every id: Text {
    (any job in jobs { job.survey.id == id }) == (is_job(db, id, today) and not is_claimed(db, id))
  })
    and jobs.all_distinct(job => job.survey.id)
    and every job in jobs { job.is_true_of(db, today) }
}

// Its band needs a visit, and its figures are those of the saved rows.
spec fn Job.is_true_of(self, db: State, today: Date) -> Bool {
  (id, station) = (@survey.id, @survey.station)
  db.stations.row(id) == station
    and station.bands.has(@gap.band)
    and needs_visit(db, id, station, @gap.band, today)
    and is_true_gap(db, id, station, @gap, today)
    and @survey.days_read == read_in_year(db, id, today).size
}

spec fn are_in_order(jobs: [Job]) -> Bool {
  every j in 0..jobs.size {
    every i in 0..j { may_come_before(jobs[i], jobs[j]) }
  }
}

// The band that was seen on the smaller share of days comes first, with no rounding. After that,
// it's the one that needs more measurements, and then they go by name.
spec fn may_come_before(job: Job, other: Job) -> Bool {
  share = job.gap.days_seen * other.survey.days_read
  other_share = other.gap.days_seen * job.survey.days_read
  if share != other_share { return share < other_share }
  (needs, other_needs) =
    (job.gap.band.needed - job.gap.counted, other.gap.band.needed - other.gap.counted)
  if needs != other_needs { return needs > other_needs }
  name_key(job.survey.station.name) <= name_key(other.survey.station.name)
}

fn open_jobs(db: State, surveyed: [Survey], today: Date) -> List<Job> {
  spec are_right = surveys.are_of_every_station(surveyed, db, today)
  claim if are_right {
    are_the_open_jobs(result, db, today) and are_ready_to_sort(result)
  }

  unclaimed = surveyed.filter(survey => survey.open_claim is none)
  jobs = unclaimed.filter_map(survey => job_at(db, survey))
  proof if are_right {
    // The jobs keep the order of their surveys.
    spec kept = unclaimed.filter(survey => job_at(db, survey) is not none)
    filter_keeps_order(surveyed, survey => survey.open_claim is none)
    filter_keeps_order(unclaimed, survey => job_at(db, survey) is not none)
    prove jobs.size == kept.size and every i, job in jobs { job.survey == kept[i] }
    prove every job in jobs {
      any it in unclaimed { job_at(db, it) == job }
    }

    prove every it in surveyed {
      if is_job(db, it.id, today) and not is_claimed(db, it.id) {
        any job in jobs { job.survey.id == it.id }
      }
    }
  }

  jobs
}

fn job_at(db: State, survey: Survey) -> Job? {
  spec is_true = db.stations.row(survey.id) == survey.station and survey.is_true_of(db)
  claim if result is some(job) { job.survey == survey }
  claim if is_true { (result is not none) == is_job(db, survey.id, survey.today) }
  claim if is_true and result is some(job) {
    job.is_true_of(db, survey.today) and job.is_in_bounds()
  }

  :unfinished(gap) = survey.standing else return none
  Job { survey, gap }
}

// Of two bands that are equally rare, the one that needs more comes first. The sort is stable, so
// the rest stay in order of name.
fn rarest_first(take jobs: List<Job>) -> List<Job> {
  claim is_permutation(result, jobs)
  claim if are_ready_to_sort(jobs) { are_in_order(result) }

  sorted = jobs.sorted_by(job => (share_seen(job), -job.gap.remaining()))
  proof if are_ready_to_sort(old jobs) {
    prove every j in 0..sorted.size {
      every i in 0..j { may_come_before(sorted[i], sorted[j]) }
    } by {
      rounding_keeps_order(sorted[i], sorted[j])
    }
  }

  sorted
}

// This is a share and not a count of days, so that a station isn't put first just for being read
// less often.
fn share_seen(job: Job) -> Int { millionths(job.gap.days_seen, job.survey.days_read) }

// A job has at least its current reading, so `whole` isn't 0.
fn millionths(part: Size, whole: Size) -> Int { Int(part) * 1_000_000 / whole }
