// Counts a station's measurements into its bands, and says where the river stands among them.
import time { Date }
import ../share/bands { Band, Level, band_at }
import ../share/gaps { Gap, Reading, Standing, age_of, has_lapsed, is_old_channel }
import ../share/ratings { Rating }
import ./rows { Measurement, Station }

// The first reason why a measurement doesn't count. Without one, it counts if it's in a band.
pub type Verdict = struck_out | in_future | too_old | old_channel | flow_overdue | queried | counts

pub fn verdict(station: Station, measurement: Measurement, today: Date) -> Verdict {
  spec is_live = is_in_play(station, measurement, today)
  claim (result is :flow_overdue) == (is_live and is_overdue(station, measurement, today))
  claim (result is :queried) == (is_live and has_query(station, measurement))
  claim (result is :flow_overdue | :queried | :counts) == is_live

  if measurement.is_struck_out { return :struck_out }
  match age_of(measurement.finding.taken_on, station.months_counted, today) {
    :in_future => :in_future
    :too_old => :too_old
    :recent if is_old_channel(measurement.finding.taken_on, station.channel_changed_on) =>
      :old_channel
    :recent if last_day_for_flow(station, measurement) is some(day) and day < today => :flow_overdue
    :recent if is_queried(station, measurement) => :queried
    :recent => :counts
  }
}

// Returns none if it has a flow, or may go without.
pub fn last_day_for_flow(station: Station, measurement: Measurement) -> Date? {
  if measurement.finding.flow is not none { return none }
  measurement.finding.taken_on.plus_days(try station.days_for_flow)
}

// Returns the rating that a measurement is compared with, if there is one.
pub fn rating_for(station: Station, measurement: Measurement) -> read Rating? {
  from station

  if is_old_channel(measurement.finding.taken_on, station.channel_changed_on) { return none }
  station.rating
}

pub fn is_queried(station: Station, measurement: Measurement) -> Bool {
  rating = rating_for(station, measurement) else return false
  flow = measurement.finding.flow else return false
  measurement.accepter_id is none and rating.is_outside(measurement.finding.level, flow)
}

// The claims use these and not `verdict`, so that they'd notice a slip there.
pub spec fn counts_toward(station: Station, band: Band, it: Measurement, today: Date) -> Bool {
  band.contains(it.finding.level)
    and is_in_play(station, it, today)
    and not (is_overdue(station, it, today) or has_query(station, it))
}

pub spec fn is_queried_in(station: Station, band: Band, it: Measurement, today: Date) -> Bool {
  band.contains(it.finding.level) and is_in_play(station, it, today) and has_query(station, it)
}

// Only its flow could stop it from counting.
pub spec fn is_in_play(station: Station, it: Measurement, today: Date) -> Bool {
  it.finding.taken_on <= today
    and (if station.channel_changed_on is some(day) { day <= it.finding.taken_on })
    and not (it.is_struck_out or has_lapsed(it.finding.taken_on, station.months_counted, today))
}

spec fn is_overdue(station: Station, it: Measurement, today: Date) -> Bool {
  it.finding.flow is none
    and station.days_for_flow is some(days)
    and today.day_number() - it.finding.taken_on.day_number() > days
}

pub spec fn has_query(station: Station, it: Measurement) -> Bool {
  station.rating is some(rating)
    and it.finding.flow is some(flow)
    and rating.is_outside(it.finding.level, flow)
    and it.accepter_id is none
}

// Returns a Gap for each band, from the lowest up.
pub fn gaps(
  station: Station,
  measured: [Measurement],
  levels_read: [Level],
  today: Date,
) -> List<Gap> {
  claim result.size == station.bands.size

  // A band's count goes by the levels that were found, and by nothing else about the trips.
  claim every i, gap in result {
    gap.band == station.bands[i]
      and gap.is_retired == station.is_retired
      and gap.counted == measured.count(it => counts_toward(station, gap.band, it, today))
      and gap.queried == measured.count(it => is_queried_in(station, gap.band, it, today))
      and gap.days_seen == levels_read.count(level => gap.band.contains(level))
  }

  station.bands.map(band => Gap {
    band,
    counted: measured.count(
      it => band.contains(it.finding.level) and verdict(station, it, today) is :counts
    ),
    queried: measured.count(
      it => band.contains(it.finding.level) and verdict(station, it, today) is :queried
    ),
    days_seen: levels_read.count(level => band.contains(level)),
    is_retired: station.is_retired,
  })
}

// One measurement never fills two gaps.
pub proof fn nothing_counts_twice(
  station: Station,
  one: Measurement,
  today: Date,
  i: Size,
  j: Size,
) {
  require i < j < station.bands.size
  claim gaps(station, [one], [], today)[i].counted + gaps(station, [one], [], today)[j].counted <= 1
}

pub proof fn struck_out_counts_nowhere(station: Station, one: Measurement, today: Date) {
  require one.is_struck_out
  claim every gap in gaps(station, [one], [], today) { gap.counted == 0 }
}

// Whatever date has been saved, a gap is only filled by what has really been measured of late.
pub proof fn only_recent_counts(station: Station, one: Measurement, today: Date) {
  spec taken_on = one.finding.taken_on
  spec months_ago = (today.year - taken_on.year) * 12 + today.month - taken_on.month
  claim every gap in gaps(station, [one], [], today) {
    if gap.counted > 0 { taken_on <= today and months_ago <= station.months_counted }
  }
}

// No gap is filled from a channel that has gone, or by a flow that never came, even if a
// hydrologist has accepted the measurement.
pub proof fn stale_counts_nowhere(station: Station, one: Measurement, today: Date) {
  spec taken_on = one.finding.taken_on

  require (station.channel_changed_on is some(day) and taken_on < day)
    or (one.finding.flow is none
      and station.days_for_flow is some(days)
      and taken_on.plus_days(days) is some(last)
      and last < today)

  claim every gap in gaps(station, [one], [], today) { gap.counted == 0 }
}

// Whatever the tolerance, a slipped decimal point fills no gap unless a hydrologist has accepted
// it.
pub proof fn wild_flow_counts_nowhere(station: Station, one: Measurement, today: Date, i: Size) {
  require one.accepter_id is none
  require station.rating is some(rating)
    and one.finding.flow is some(flow)
    and 1 <= i < rating.points.size
    and rating.points[i - 1].level <= one.finding.level <= rating.points[i].level
    and (flow.units > rating.points[i].flow.units * 2
      or flow.units * 2 < rating.points[i - 1].flow.units)
  claim every gap in gaps(station, [one], [], today) { gap.counted == 0 }
}

pub fn standing(station: Station, tallied: [Gap], latest: Reading?, today: Date) -> Standing {
  require tallied.size == station.bands.size
  require every i in 0..tallied.size {
    tallied[i].band == station.bands[i] and tallied[i].is_retired == station.is_retired
  }

  // A station is a job exactly when a current reading is in a band that's short of measurements.
  claim (result is :unfinished(_))
    == (not station.is_retired
      and latest is some(reading)
      and reading.is_current(today)
      and any i in 0..tallied.size {
        station.bands[i].contains(reading.level) and tallied[i].counted < tallied[i].band.needed
      })

  // Nobody is sent out for a band that's finished or that the river isn't in, or on a reading
  // that's from before yesterday.
  claim if result is :unfinished(gap) {
    gap.counted < gap.band.needed
      and latest is some(reading)
      and gap.band.contains(reading.level)
      and today.day_number() - reading.day.day_number() <= 1
  }

  claim if result is :unfinished(gap) { tallied.has(gap) }
  claim (result is :unread)
    == (not station.is_retired and not (latest is some(reading) and reading.is_current(today)))

  if station.is_retired { return :retired }
  current = latest else return :unread
  if not current.is_current(today) { return :unread }
  gap = tallied[band_at(station.bands, current.level) else return :between_bands]
  if gap.remaining() > 0 { :unfinished(gap) } else { :finished(gap) }
}
