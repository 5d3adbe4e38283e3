import ../share/bands { example_bands }
import ../share/ratings { Flow, example_rating }
import ./helpers { days_ago, found, gauged }

const ford = Station { name: "Ford", river: "Ash", bands: example_bands, months_counted: 12 }

fn measured_at(level: Level, age_in_days: Int = 0) -> Measurement {
  Measurement { finding: found(level, age_in_days), author_id: "ann" }
}

fn counts(measured: [Measurement]) -> List<Size> {
  gaps(ford, measured, [], days_ago(0)).map(gap => gap.counted)
}

test "each measurement counts in the one band that has its level, if any does" {
  expect counts([]) == [0, 0, 0]
  expect counts([
    measured_at(0.499), measured_at(0.5), measured_at(1.2), measured_at(2), measured_at(7),
  ]) == [1, 1, 2]
}

test "a measurement stops counting on its anniversary, or when it's struck out" {
  expect counts([measured_at(0.1, age_in_days: 364), measured_at(1, age_in_days: 365)]) == [1, 0, 0]
  expect counts([Measurement { ..measured_at(0.1), is_struck_out: true }]) == [0, 0, 0]
}

test "a measurement from the 31st lapses at the end of a shorter month" {
  expect not has_lapsed(days_ago(29), 1, days_ago(2)) and has_lapsed(days_ago(29), 1, days_ago(1))
}

test "extra measurements in one band don't make up for another" {
  tallied = gaps(ford, [measured_at(1), measured_at(1), measured_at(1)], [], days_ago(0))
  expect tallied.map(gap => gap.remaining()) == [2, 0, 3]
}

fn standing_at(level: Level, age_in_days: Int = 0, station: Station = ford) -> Standing {
  tallied = gaps(station, [measured_at(1)], [], days_ago(0))
  standing(station, tallied, Reading { day: days_ago(age_in_days), level }, days_ago(0))
}

test "only a current reading in an unfinished band makes a job" {
  expect standing_at(2.5, age_in_days: each(0, 1)) is :unfinished(gap) and gap.band.name == "High"
  expect standing_at(2.5, age_in_days: each(2, -1)) is :unread
  expect standing_at(1) is :finished(_)
  expect standing_at(1.5) is :between_bands
  expect standing_at(2.5, station: Station { ..ford, is_retired: true }) is :retired
}

test "a measurement is given the first reason why it doesn't count" {
  station = Station {
    ..ford,
    rating: example_rating,
    days_for_flow: 14,
    channel_changed_on: days_ago(30),
  }

  flow: Flow? = each(100, none)
  last_reason: Verdict = if flow is none { :flow_overdue } else { :queried }
  aged =
    [-1, 365, 31, 30].map(age => Measurement { finding: gauged(flow, 1, age), author_id: "ann" })
  expect aged.map(it => verdict(station, it, days_ago(0)))
    == [:in_future, :too_old, :old_channel, last_reason]
  expect aged.all(
    it => verdict(station, Measurement { ..it, is_struck_out: true }, days_ago(0)) is :struck_out
  )
}
