// How levels, bands and changes are put into words, so that every screen says them alike.
import locale
import time { Date }
import ../../share/bands { Band, Bands, Level, band_at }
import ../../share/gaps { Gap, Reading, Standing }
import ../../share/ratings { Percent }

pub fn metres(level: Level) -> Text { "{level} m" }

pub fn band_name_at(bands: Bands, level: Level) -> Text {
  if band_at(bands, level) is some(i) { bands[i].name } else { "No band" }
}

pub fn where_it_falls(bands: Bands, level: Level) -> Text {
  match band_at(bands, level) {
    some(i) => "{metres(level)} is in {bands[i].name}."
    none => "{metres(level)} is in no band. It will be kept, but won't fill a gap."
  }
}

pub fn change(earlier: Level, later: Level) -> Text {
  if later > earlier { return "up {later - earlier} m" }
  if later < earlier { return "down {earlier - later} m" }
  "steady"
}

pub fn range(band: Band) -> Text {
  match (band.from, band.below) {
    (some(low), some(high)) => "{low} to {high} m"
    (some(low), none) => "{low} m and above"
    (none, some(high)) => "below {high} m"
    (none, none) => "any level"
  }
}

pub fn progress(gap: Gap) -> Text {
  (counted, needed) = (gap.counted, gap.band.needed)
  if counted <= needed { return "{counted} of {needed}" }
  "{needed} of {needed}, and {counted - needed} extra"
}

pub fn difference(percent: Percent, minus: Str = "−") -> Text {
  sign = if percent > 0 { "+" } else if percent < 0 { minus } else { "" }
  "{sign}{percent.abs()}%"
}

pub fn days_seen(gap: Gap, days_read: Int) -> Text {
  "{gap.days_seen} of {days_read.with_noun("day", "days")}"
}

pub fn standing(where_it_stands: Standing) -> Text {
  match where_it_stands {
    :retired => "Retired"
    :unread => "No current reading"
    :between_bands => "In no band"
    :finished(_) => "Band finished"
    :unfinished(gap) => "Needs {gap.remaining()} more"
  }
}

// This fits after a level, as in "0.400 m yesterday".
pub fn when(day: Date, today: Date) -> Text {
  match today.day_number() - day.day_number() {
    0 => "today"
    1 => "yesterday"
    else => "on {locale.date(day, :month_and_day)}"
  }
}

// A change is only worth giving if it's from the day before.
pub fn when_and_trend(latest: Reading, previous: Reading?, today: Date) -> Text {
  if previous is some(earlier) and earlier.day.plus_days(1) == latest.day {
    return "{when(latest.day, today)}, {change(earlier.level, latest.level)}"
  }

  when(latest.day, today)
}

// A band that has been seen at all is never shown as 0%.
pub fn share(part: Int, whole: Int) -> Text {
  if part > 0 and part * 100 < whole { return "<1%" }
  locale.percent(F64(part) / F64(max(whole, 1)))
}

// Says why a trip may no longer be what its holder set out for, if there's a reason.
pub fn change_since_claim(now: Standing, claimed_band: Str) -> Text? {
  match now {
    :unfinished(gap) if gap.band.name == claimed_band => none
    :unfinished(gap) => "The river is now in {gap.band.name}, which needs {gap.remaining()} more."
    :finished(gap) => "The river is in {gap.band.name}, which is finished."
    :between_bands => "The river is now in no band."
    :unread => "There's no current reading, so the river may have moved."
    :retired => "This station has been retired."
  }
}
