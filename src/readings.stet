// The day's readings, which a hydrologist enters on one sheet for all the stations.
import calls { Edit }
import time { Date }
import tzdata
import server/backend { Now, Staff, Tx }
import ../share/bands { Bands, Level }
import ../share/gaps { Reading }
import ./access
import ./state { State, date_in }

// One station's place on the sheet, which is blank if it hasn't been read.
pub data Entry { key station_id: Text, level: Level? }

// What's shown beside an entry, to help with spotting a slip.
pub data Gauge { key station_id: Text, name: Text, river: Text, bands: Bands, previous: Reading? }

pub data Sheet {
  day: Date,
  today: Date,
  time_zone: Text,
  gauges: List<Gauge>,
  entries: List<Entry>,
}

// Returns the station's last reading before `day`.
fn last_before(db: State, station_id: Str, day: Date) -> Reading? {
  earlier = db.readings.all().under(station_id).before(some((station_id, day)))
  earlier.reversed().limit(1).values().first()
}

// With no `day`, this gives today's sheet.
export query sheet(_staff: Staff, db: State, now: Now, day: Date?) -> Sheet {
  today = db.today(now)
  shown = min(day else today, today)
  gauges = access.working_stations(db).map(((station_id, station)) => Gauge {
    station_id,
    name: station.name,
    river: station.river,
    bands: station.bands,
    previous: last_before(db, station_id, shown),
  })

  Sheet { day: shown, today, time_zone: db.time_zone, gauges, entries: entries_on(db, shown) }
}

fn entries_on(db: State, day: Date) -> List<Entry> {
  access.working_stations(db).map(((station_id, _)) => Entry {
    station_id,
    level: db.readings.get((station_id, day))?.level,
  })
}

export mutation save(
  _staff: Staff,
  edit db: State,
  edit tx: Tx,
  day: Date,
  change: Edit<List<Entry>>,
) -> List<Entry> {
  today = db.today(tx.now)
  for entry in change.over(entries_on(db, day)) {
    invariant db.has_good_dates(since: old db, today)

    _ = access.working_station(db, entry.station_id)
    match entry.level {
      some(level) => enter(edit db, entry.station_id, Reading { day, level }, today)
      none => db.readings.remove((entry.station_id, day))
    }
  }

  entries_on(db, day)
}

pub fn enter(edit db: State, station_id: Str, reading: Reading, today: Date) {
  if reading.day > today { fail calls.invalid("That day hasn't come yet.") }
  db.readings.put((station_id, reading.day), reading)
}

export mutation set_time_zone(_staff: Staff, edit db: State, edit tx: Tx, name: Text) {
  if tzdata.load(name) is none {
    fail calls.invalid("The server doesn't know that time zone.")
  }

  day_there = date_in(name, tx.now)
  if not db.is_dated_by(day_there) {
    fail calls.invalid(
      "It's still {day_there} in {name}, and there's a reading, a measurement or a channel change for a later day. Try again once that day has begun there."
    )
  }

  db.time_zone = name
}
