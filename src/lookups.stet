// Finds the rows that a station's survey is worked out from.
part proofs/lookups

import time { Date }
import ../share/gaps { Reading }
import ./meaning { is_in_year, read_in_year, reading_on }
import ./rows { Measurement }
import ./state { State }

pub fn measured_at(db: State, station_id: Str) -> List<Measurement> {
  claim result == meaning.measured_at(db, station_id)

  found = db.measurements.all().under(station_id).to_list()
  proof are_its_measurements(db, station_id, found)

  var measured = List<Measurement>()
  for (_, measurement) in take found { measured.push(measurement) }
  measured
}

// A whole year has every season in it once.
const days_looked_back = 365

// Returns the readings of the 365 days that end with today, oldest first.
pub fn last_year(db: State, station_id: Str, today: Date) -> List<Reading> {
  claim if db.is_valid() {
    result == read_in_year(db, station_id, today) and result.size <= 365
  }

  claim if db.is_valid() {
    meaning.current_reading(db, station_id, today) == last_if_current(result, today)
  }

  // This stops by itself, since a proof can't follow a walk that's narrowed by a date. It goes by
  // each reading's own day, since copying out the keys would double the time of the job list.
  today_number = today.day_number()
  var read = List<Reading>()
  for row in db.readings.all().under(station_id).reversed() {
    invariant if db.is_valid() {
      is_read_so_far(db, station_id, today, read, _rest.rows_left())
    }

    reading = row.value()
    age = today_number - reading.day.day_number()
    if age >= days_looked_back { break }
    if age >= 0 { read.push(reading) }
  }

  read.reverse()
  proof if db.is_valid() {
    is_the_year(db, station_id, today, read)
    fits_in_a_year(db, station_id, today, read)
    ends_with_current(db, station_id, today, read)
  }

  read
}

pub spec fn last_if_current(read: [Reading], today: Date) -> Reading? {
  if read.last() is some(it) and it.is_current(today) { it } else { none }
}
