// A survey is a station as it stands today. Every screen draws from one, so they all agree.
import time { Date }
import unicode { name_key }
import server/backend { Now, User }
import ../share/bands { Band }
import ../share/gaps { Gap, Reading, Standing }
import ./access
import ./lookups
import ./meaning {
  current_reading, is_claimed, is_job, is_true_gap, is_unread, needs_visit, read_in_year,
}
import ./rows { Measurement, Station }
import ./state { State }
import ./tally
import ./visits
import ./visits { OpenClaim }

pub data Survey {
  key id: Text,
  station: Station,
  today: Date,
  gaps: List<Gap>,
  standing: Standing,
  latest: Reading?,
  previous: Reading?,       // This is the one before `latest`.
  days_read: Size,          // This is how many readings there have been in the last year.
  found_instead: Reading?,  // It's a job, but someone has since found it outside the band.
  open_claim: OpenClaim? = none,
}

// Its figures and its current reading are those of the saved rows, and it's a job exactly when one
// of its bands needs a visit.
pub spec fn Survey.is_true_of(self, db: State) -> Bool {
  @gaps.size == @station.bands.size
    and (every i, gap in @gaps {
      gap.band == @station.bands[i] and is_true_gap(db, @id, @station, gap, @today)
    })
    and @days_read == read_in_year(db, @id, @today).size
    and @days_read <= 365
    and (if current_reading(db, @id, @today) is some(reading) { @latest == reading })
    and (@standing is :unread) == is_unread(db, @id, @station, @today)
    and if @standing is :unfinished(gap) {
      @gaps.has(gap)
        and needs_visit(db, @id, @station, gap.band, @today)
        and @latest is not none
        and @days_read >= 1
    } else {
      every band in @station.bands { not needs_visit(db, @id, @station, band, @today) }
    }
}

fn river_at(db: State, id: Str, station: Station, today: Date) -> Survey {
  claim result.id == id and result.station == station and result.today == today
  claim if db.is_valid() { result.is_true_of(db) }

  read = lookups.last_year(db, id, today)
  measured = lookups.measured_at(db, id)
  tallied = tally.gaps(station, measured, read.map(reading => reading.level), today)
  standing = tally.standing(station, tallied, read.last(), today)
  Survey {
    id,
    station,
    today,
    gaps: tallied,
    standing,
    latest: read.last(),
    previous: read.get(read.size - 2),
    days_read: read.size,
    found_instead: found_instead(measured, standing, read.last(), today),
  }
}

fn found_instead(
  measured: [Measurement],
  standing: Standing,
  latest: Reading?,
  today: Date,
) -> Reading? {
  :unfinished(gap) = standing else return none
  since = (try latest).day
  recent = measured.filter(it => not it.is_struck_out and since <= it.finding.taken_on <= today)

  // The sort is stable, so those that have no number stay in the order of their ids.
  finding = (try recent.sorted_by(it => (it.finding.taken_on, it.entry_number)).last()).finding
  if gap.band.contains(finding.level) { return none }
  Reading { day: finding.taken_on, level: finding.level }
}

pub fn survey(db: State, user: User, id: Str, station: Station, today: Date) -> Survey {
  claim result.id == id and result.station == station and result.today == today
  claim if db.is_valid() { result.is_true_of(db) }
  claim (result.open_claim is not none) == is_claimed(db, id)

  Survey { ..river_at(db, id, station, today), open_claim: visits.open_claim(db, user, id) }
}

// Returns the unfinished band that the station is in, if it's in one.
pub fn job_band(db: State, id: Str, today: Date) -> Band? {
  claim if db.is_valid() { (result is not none) == is_job(db, id, today) }
  claim if db.is_valid() and result is some(band) {
    db.stations.row(id) is some(station)
      and station.bands.has(band)
      and needs_visit(db, id, station, band, today)
  }

  station = try db.stations.get(id)
  if river_at(db, id, station, today).standing is :unfinished(gap) { gap.band } else { none }
}

pub spec fn are_of_every_station(surveyed: [Survey], db: State, today: Date) -> Bool {
  (every it in surveyed {
    it.today == today
      and db.stations.row(it.id) == it.station
      and it.is_true_of(db)
      and (it.open_claim is not none) == is_claimed(db, it.id)
  })
    and (every id: Text {
      if db.stations.row(id) is not none {
        any it in surveyed { it.id == id }
      }
    })
    and surveyed.all_distinct(it => it.id)
    and are_by_name(surveyed)
}

pub spec fn are_by_name(surveyed: [Survey]) -> Bool {
  every j in 0..surveyed.size {
    every i in 0..j {
      name_key(surveyed[i].station.name) <= name_key(surveyed[j].station.name)
    }
  }
}

// Gives every station, in order of name.
export query all(user: User, db: State, now: Now) -> List<Survey> {
  claim succeeds and if db.is_valid() { are_of_every_station(result, db, db.today(now)) }

  today = db.today(now)
  access.stations(db).map(((id, station)) => survey(db, user, id, station, today))
}

export query one(user: User, db: State, now: Now, id: Text) -> Survey {
  claim succeeds == (db.stations.row(id) is not none)
  claim if succeeds and db.is_valid() {
    result.id == id
      and db.stations.row(id) == result.station
      and result.today == db.today(now)
      and result.is_true_of(db)
      and (result.open_claim is not none) == is_claimed(db, id)
  }

  survey(db, user, id, access.station(db, id), db.today(now))
}

export query year_of_readings(_user: User, db: State, now: Now, id: Text) -> List<Reading> {
  _ = access.station(db, id)
  lookups.last_year(db, id, db.today(now))
}
