// What the saved rows mean, in the words of the brief. Only claims use these functions. They don't
// share the code that looks rows up, so that a slip there is caught.
import time { Date }
import ../share/bands { Band }
import ../share/gaps { Gap, Reading }
import ./rows { Measurement, Station, Visit }
import ./state { State }
import ./tally

// ## A station's rows

pub spec fn measured_at(db: State, id: Str) -> List<Measurement> {
  db.measurements.entries().filter(row => row.0.0 == id).map(row => row.1)
}

pub spec fn reading_on(db: State, id: Str, day: Date) -> Reading? {
  Reading { day, level: (try db.readings.row((id, day))).level }
}

// The year is the 365 days that end with today.
pub spec fn is_in_year(day: Date, today: Date) -> Bool {
  0 <= today.day_number() - day.day_number() < 365
}

pub spec fn read_in_year(db: State, id: Str, today: Date) -> List<Reading> {
  db.readings.entries()
    .filter(row => row.0.0 == id and is_in_year(row.0.1, today))
    .map(row => Reading { day: row.0.1, level: row.1.level })
}

// That's today's, or else yesterday's.
pub spec fn current_reading(db: State, id: Str, today: Date) -> Reading? {
  if reading_on(db, id, today) is some(todays) { return todays }
  reading_on(db, id, try today.plus_days(-1))
}

pub spec fn is_unread(db: State, id: Str, station: Station, today: Date) -> Bool {
  not station.is_retired and current_reading(db, id, today) is none
}

// ## Gaps and jobs

pub spec fn counted_in(db: State, id: Str, station: Station, band: Band, today: Date) -> Int {
  measured_at(db, id).count(it => tally.counts_toward(station, band, it, today))
}

pub spec fn queried_in(db: State, id: Str, station: Station, band: Band, today: Date) -> Int {
  measured_at(db, id).count(it => tally.is_queried_in(station, band, it, today))
}

pub spec fn days_seen_in(db: State, id: Str, band: Band, today: Date) -> Int {
  read_in_year(db, id, today).count(reading => band.contains(reading.level))
}

pub spec fn still_needed(station: Station, band: Band, counted: Int) -> Int {
  if station.is_retired or counted >= band.needed { 0 } else { band.needed - counted }
}

pub spec fn is_true_gap(db: State, id: Str, station: Station, gap: Gap, today: Date) -> Bool {
  gap.counted == counted_in(db, id, station, gap.band, today)
    and gap.queried == queried_in(db, id, station, gap.band, today)
    and gap.days_seen == days_seen_in(db, id, gap.band, today)
    and gap.remaining() == still_needed(station, gap.band, gap.counted)
}

// The river stands in this band, which is short of measurements.
pub spec fn needs_visit(db: State, id: Str, station: Station, band: Band, today: Date) -> Bool {
  not station.is_retired
    and current_reading(db, id, today) is some(reading)
    and band.contains(reading.level)
    and counted_in(db, id, station, band, today) < band.needed
}

pub spec fn is_job(db: State, id: Str, today: Date) -> Bool {
  db.stations.row(id) is some(station)
    and any band in station.bands { needs_visit(db, id, station, band, today) }
}

pub spec fn is_claimed(db: State, id: Str) -> Bool {
  any visit_id: Text {
    db.visits.row(visit_id) is some(visit) and visit.station_id == id and visit.status is :open
  }
}

// Its holder has claimed its station again. Visits' ids are in the order of their claims.
pub spec fn is_claimed_again(db: State, id: Str, visit: Visit) -> Bool {
  any later_id: Text {
    db.visits.row(later_id) is some(later)
      and later_id > id
      and later.holder_id == visit.holder_id
      and later.station_id == visit.station_id
  }
}
