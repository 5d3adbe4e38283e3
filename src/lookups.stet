// Finds the rows that a station's survey is worked out from.
part proofs/lookups

import time { Date }
import ../share/gaps { Reading }
import ./meaning { is_in_year, read_in_year, reading_on }
import ./rows { Measurement }
import ./state { State }

pub fn measured_at(db: State, station_id: Str) -> List<Measurement> {
  claim result == meaning.measured_at(db, station_id)

  found = db.measurements.all().under(station_id).to_list()
  proof are_its_measurements(db, station_id, found)
  found.map(row => row.1)
}

// A whole year has every season in it once.
const days_looked_back = 365

// Returns the readings of the 365 days that end with today, oldest first.
pub fn last_year(db: State, station_id: Str, today: Date) -> List<Reading> {
  claim result == read_in_year(db, station_id, today)
  claim result.size <= 365
  claim meaning.current_reading(db, station_id, today)
    == if result.last() is some(it) and it.is_current(today) { some(it) } else { none }

  // This stops by itself, since a proof can't follow a walk that's narrowed by a date.
  var read = List<Reading>()
  for row in db.readings.all().under(station_id).reversed() {
    invariant every it in read {
      is_in_year(it.day, today) and reading_on(db, station_id, it.day) == it
    }

    invariant every day: Date {
      if is_in_year(day, today) and db.readings.row((station_id, day)) is not none {
        _rest.rows_left().has((station_id, day)) or any it in read { it.day == day }
      }
    }

    invariant every i in 1..read.size { read[i - 1].day > read[i].day }
    invariant every day: Date {
      if _rest.rows_left().has((station_id, day)) and read.last() is some(it) { day < it.day }
    }

    day = row.key().1
    age = today.day_number() - day.day_number()
    if age >= days_looked_back { break }
    if age >= 0 { read.push(Reading { day, level: row.value().level }) }
  }

  read.reverse()
  proof is_the_year(db, station_id, today, read)
  proof fits_in_a_year(db, station_id, today, read)
  proof ends_with_current(db, station_id, today, read)
  read
}
