// How levels, bands and changes are put into words, so that every screen says them alike.
import ../../share/bands { Bands, Level, band_at }

pub fn metres(level: Level) -> Text { "{level} m" }

pub fn band_name_at(bands: Bands, level: Level) -> Text {
  if band_at(bands, level) is some(i) { bands[i].name } else { "No band" }
}

pub fn where_it_falls(bands: Bands, level: Level) -> Text {
  match band_at(bands, level) {
    some(i) => "{metres(level)} is in {bands[i].name}."
    none => "{metres(level)} is in no band. It will be kept, but won't fill a gap."
  }
}

pub fn change(earlier: Level, later: Level) -> Text {
  if later > earlier { return "up {later - earlier} m" }
  if later < earlier { return "down {earlier - later} m" }
  "steady"
}
