// What the saved rows mean, in the words of the brief. Only claims use these functions. They don't
// share the code that looks rows up, so that a slip there is caught.
import time { Date }
import ../share/gaps { Gap, Reading }
import ./rows { Measurement, Station }
import ./state { State }
import ./tally

// ## A station's rows

pub spec fn measured_at(db: State, id: Str) -> List<Measurement> {
  db.measurements.entries().filter(row => row.0.0 == id).map(row => row.1)
}

pub spec fn reading_on(db: State, id: Str, day: Date) -> Reading? {
  Reading { day, level: (try db.readings.row((id, day))).level }
}

// The year is the 365 days that end with today.
pub spec fn is_in_year(day: Date, today: Date) -> Bool {
  0 <= today.day_number() - day.day_number() < 365
}

pub spec fn read_in_year(db: State, id: Str, today: Date) -> List<Reading> {
  db.readings.entries()
    .filter(row => row.0.0 == id and is_in_year(row.0.1, today))
    .map(row => Reading { day: row.0.1, level: row.1.level })
}
