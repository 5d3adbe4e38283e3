// The gauging stations, as a hydrologist sets them up.
import calls { Edit }
import time { Date }
import unicode
import server/backend { Staff, Tx }
import ../share/bands { Band, Bands, max_bands }
import ../share/ratings { Rating, Tolerance, usual_tolerance }
import ./access
import ./rating_lines
import ./rows { Days, Months, Note, PlaceName, Station }
import ./state { State }

// What the form for a station holds. Its bands may be in any order, and neither they nor its rating
// have been checked yet.
pub data Setup {
  name: PlaceName,
  river: PlaceName,
  directions: Note = "",
  bands: List<Band>,
  months_counted: Months = 24,
  is_retired: Bool = false,
  rating_lines: Text = "",  // With none, it has no rating.
  tolerance: Tolerance = usual_tolerance,
  days_for_flow: Days? = none,
  channel_changed_on: Date? = none,
}

fn Setup.new(station: Station) -> Setup {
  Station {
    name,
    river,
    directions,
    bands: saved,
    months_counted,
    is_retired,
    rating,
    days_for_flow,
    channel_changed_on,
  } = station

  Setup {
    name,
    river,
    directions,
    bands: saved,
    months_counted,
    is_retired,
    rating_lines: rating.map(it => rating_lines.write(it.points)) else "",
    tolerance: rating?.tolerance else usual_tolerance,
    days_for_flow,
    channel_changed_on,
  }
}

export query setup(_staff: Staff, db: State, id: Text) -> Setup { Setup(access.station(db, id)) }

// Returns the new station's id.
export mutation add(_staff: Staff, edit db: State, edit tx: Tx, setup: Setup) -> Text {
  id = tx.new_id()
  db.stations.insert(id, checked(db, id, setup, db.today(tx.now)))
  id
}

export mutation update(
  _staff: Staff,
  edit db: State,
  edit tx: Tx,
  id: Text,
  change: Edit<Setup>,
) -> Setup {
  station = checked(db, id, change.over(Setup(access.station(db, id))), db.today(tx.now))
  db.stations.put(id, station)
  Setup(station)
}

fn checked(db: State, id: Str, setup: Setup, today: Date) -> Station {
  Setup {
    name,
    river,
    directions,
    bands: typed,
    months_counted,
    is_retired,
    rating_lines: lines,
    tolerance,
    days_for_flow,
    channel_changed_on,
  } = setup

  namesake = db.stations.find(it => it.name, unicode.name_key(name))
  if namesake is some((other_id, _)) and other_id != id {
    fail calls.invalid("Another station has that name.", field: "name")
  }

  // A day that a fast clock has left in the future doesn't stop other changes.
  is_new_day = channel_changed_on != db.stations.get(id)?.channel_changed_on
  if is_new_day and channel_changed_on is some(day) and day > today {
    fail calls.invalid("That day hasn't come yet.", field: "channel_changed_on")
  }

  Station {
    name,
    river,
    directions,
    bands: arranged(typed),
    months_counted,
    is_retired,
    rating: if lines.is_blank() {
      none
    } else {
      Rating { tolerance, points: rating_lines.parse(lines) }
    },
    days_for_flow,
    channel_changed_on,
  }
}

// Puts the bands in order from the lowest up, or says what's wrong with them.
fn arranged(typed: [Band]) -> Bands {
  if not (1 <= typed.size <= max_bands) {
    fail calls.invalid("A station needs from 1 to {max_bands} bands.")
  }

  for i, band in typed {
    if band.is_empty() {
      fail calls.invalid("This has to be above the lower limit.", field: "bands[{i}].below")
    }

    for earlier in typed[..i] { check_apart(earlier, band, name_field: "bands[{i}].name") }
  }

  Bands.of(typed.sorted_by(band => (band.from is not none, band.from?.units else 0)))
    else panic("bands that are apart have an order")
}

fn check_apart(earlier: Band, band: Band, name_field: Str) {
  if earlier.id == band.id or unicode.name_key(earlier.name) == unicode.name_key(band.name) {
    fail calls.invalid("This band is listed twice.", field: name_field)
  }

  if not (earlier.is_under(band) or band.is_under(earlier)) {
    fail calls.invalid("{earlier.name} and {band.name} overlap. A level can be in only one band.")
  }
}
