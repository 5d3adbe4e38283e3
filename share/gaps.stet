// What a station still needs, and whether the river is right for it today.
import json { Json }
import time { Date }
import ./bands { Band, Level }

pub data Reading { day: Date, level: Level }
pub Reading is Json

// How far one band is from finished. `days_seen` is how many of the last year's readings were in
// it.
pub data Gap { band: Band, counted: Size, days_seen: Size }

pub fn Gap.remaining(self) -> Int { max(0, @band.needed - @counted) }

// Where the river stands. Only an unfinished band makes the station a job.
pub type Standing = retired | unread | between_bands | finished(Gap) | unfinished(Gap)

pub fn Standing.gap(self) -> Gap? {
  match self {
    :finished(gap) | :unfinished(gap) => gap
    :retired | :unread | :between_bands => none
  }
}

// Yesterday's reading stands in until today's has been entered.
pub fn Reading.is_current(self, today: Date) -> Bool {
  0 <= today.day_number() - @day.day_number() <= 1
}

// Returns whether a measurement from `taken_on` is too old to count.
pub fn has_lapsed(taken_on: Date, months_counted: Int, today: Date) -> Bool {
  taken_on.plus_months(months_counted) is some(end) and end <= today
}
