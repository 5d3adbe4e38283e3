// What a station still needs, and whether the river is right for it today.
import json { Json }
import time { Date, days_in_month }
import ./bands { Band, Level }

pub data Reading { day: Date, level: Level }
pub Reading is Json

// How far one band is from finished. `queried` is how many more would count but for a query, and
// `days_seen` is how many of the last year's readings were in it.
pub data Gap { band: Band, counted: Size, queried: Size, days_seen: Size, is_retired: Bool }

// A retired station needs nothing, whatever has been measured there.
pub fn Gap.remaining(self) -> Int {
  claim if @counted < @band.needed and not @is_retired {
    @counted + result == @band.needed
  } else {
    result == 0
  }

  if @is_retired { 0 } else { max(0, @band.needed - @counted) }
}

// Returns what a station with these gaps still needs, in all of its bands.
pub fn total_remaining(gaps: [Gap]) -> Int { gaps.sum(gap => gap.remaining()) }

// Where the river stands. Only an unfinished band makes the station a job.
pub type Standing = retired | unread | between_bands | finished(Gap) | unfinished(Gap)

pub fn Standing.gap(self) -> Gap? {
  match self {
    :finished(gap) | :unfinished(gap) => gap
    :retired | :unread | :between_bands => none
  }
}

// Yesterday's reading stands in until today's has been entered.
pub fn Reading.is_current(self, today: Date) -> Bool {
  claim result == (@day == today or @day.plus_days(1) == today)

  0 <= today.day_number() - @day.day_number() <= 1
}

// Returns whether a measurement from `taken_on` is too old to count.
pub fn has_lapsed(taken_on: Date, months_counted: Int, today: Date) -> Bool {
  require months_counted >= 1

  // That's from the same day of the month that many months later, or from that month's last day if
  // it's shorter.
  spec months_gone = (today.year - taken_on.year) * 12 + today.month - taken_on.month
  spec is_day_reached =
    today.day >= taken_on.day or today.day == days_in_month(today.year, today.month)
  claim result
    == (months_gone > months_counted or (months_gone == months_counted and is_day_reached))

  taken_on.plus_months(months_counted) is some(end) and end <= today
}

// Only a recent measurement counts. One is only in the future if the clock was fast when it was
// entered.
pub type Age = in_future | recent | too_old

pub fn age_of(taken_on: Date, months_counted: Int, today: Date) -> Age {
  require months_counted >= 1

  if taken_on > today { return :in_future }
  if has_lapsed(taken_on, months_counted, today) { :too_old } else { :recent }
}

// A measurement from the very day of the change is of the new channel.
pub fn is_old_channel(taken_on: Date, channel_changed_on: Date?) -> Bool {
  channel_changed_on is some(day) and taken_on < day
}

// Nobody's trip is wasted by its measurement lapsing within four weeks.
pub proof fn counts_for_four_weeks(taken_on: Date, months_counted: Int, today: Date) {
  require months_counted >= 1 and today.day_number() - taken_on.day_number() < 28
  claim not has_lapsed(taken_on, months_counted, today)
}

// A measurement that has got too old doesn't finish its band again on some later day.
pub proof fn stays_lapsed(taken_on: Date, months_counted: Int, today: Date, later: Date) {
  require months_counted >= 1 and today <= later and has_lapsed(taken_on, months_counted, today)
  claim has_lapsed(taken_on, months_counted, later)
}
