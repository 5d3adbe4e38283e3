// The rules that every change to the saved rows has to keep, by subject. If one is broken, nothing
// is saved. Each `proved require` has `stet prove` show that no mutation can break the rule above
// it.
//
// Below each subject's rules are their checks of one row. Those are given the row as it was and as
// it will be, where none means that it isn't there. Nothing here shares access.stet's code, so that
// a slip there is caught.
//
// A `check_saved_` function has rules about the rows themselves, and not about how they change, so
// a release also tests those on the rows that it starts with.
import time { Date }
import server/saved_state { Checks, Tx }
import ../share/gaps { Reading }
import ./roles
import ./rows { Correction, Fixed, Measurement, Station, UserName, Visit }
import ./state { State }
import ./surveys

// No visit or measurement has been added, changed or removed.
fn is_fieldwork_untouched(before: State, after: State) -> Bool {
  after.visits.all_changes(before.visits, (_, _, _) => false)
    and after.measurements.all_changes(before.measurements, (_, _, _) => false)
}

// ## People

pub fn check_people(before: State, after: State, edit tx: Tx) {
  hydrologist_gives_names = tx.keeps_rule(
    "only a hydrologist changes a name, or names someone else",
    after.names.all_changes(before.names, (id, was, _) => may_name(tx, id, was)),
  )
  proved require hydrologist_gives_names

  // This is only guarded, since the accounts aren't in the State. Nor does a rule see which of
  // them have changed, so it goes through all the unused invitations.
  tx.guard_rule(
    "an unused invitation's sender is a hydrologist who can sign in",
    after.inviters.all().values().all(id => is_in_charge(tx, id)),
  )

  // This is only guarded, since a proof doesn't know that a signed-in user's id isn't empty.
  tx.guard_rule(
    "a stranger claims and measures nothing",
    tx.user_id != "" or is_fieldwork_untouched(before, after),
  )
}

// Someone who has no name may also give themselves one, though no mutation lets them.
fn may_name(tx: Tx, user_id: Str, was: UserName?) -> Bool {
  roles.is_hydrologist(tx.role) or (user_id == tx.user_id and was is none)
}

fn is_in_charge(tx: Tx, user_id: Str) -> Bool {
  tx.members.get(user_id) is some(it) and roles.is_hydrologist(it.role) and not it.disabled
}

// ## Stations and readings

pub fn check_stations(before: State, after: State, edit tx: Tx) {
  hydrologist_sets_up_stations = tx.keeps_rule(
    "only a hydrologist sets up a station, and none is deleted",
    after.stations.all_changes(before.stations, (_, _, new) => may_set_up(tx, new)),
  )
  proved require hydrologist_sets_up_stations

  setup_spares_fieldwork = tx.keeps_rule(
    "a change to a station touches no measurement or visit",
    after.stations.all_changes(before.stations, (_, was, _) => was is none)
      or is_fieldwork_untouched(before, after),
  )
  proved require setup_spares_fieldwork

  hydrologist_enters_readings = tx.keeps_rule(
    "only a hydrologist enters a reading",
    after.readings.all_changes(before.readings, (_, _, _) => roles.is_hydrologist(tx.role)),
  )
  proved require hydrologist_enters_readings
}

pub fn check_saved_readings(before: State, after: State, edit checks: Checks) {
  reading_is_under_its_day = checks.keeps_rule(
    "a reading is saved under its own day",
    after.readings.all_changes(before.readings, (key, _, new) => is_under_its_day(key.1, new)),
  )
  proved require reading_is_under_its_day
}

fn may_set_up(tx: Tx, will_be: Station?) -> Bool {
  roles.is_hydrologist(tx.role) and will_be is not none
}

fn is_under_its_day(day: Date, will_be: Reading?) -> Bool { will_be is none or will_be?.day == day }

// ## The calendar

pub fn check_calendar(before: State, after: State, today: Date, edit tx: Tx) {
  hydrologist_sets_zone = tx.keeps_rule(
    "only a hydrologist sets the time zone",
    roles.is_hydrologist(tx.role) or after.time_zone == before.time_zone,
  )
  proved require hydrologist_sets_zone

  no_future_reading = tx.keeps_rule(
    "no reading is dated in the future",
    after.readings.all_new_values(before.readings, it => it.day, day => day <= today),
  )
  proved require no_future_reading

  no_future_measurement = tx.keeps_rule(
    "no measurement is dated in the future",
    after.measurements.all_new_values(
      before.measurements,
      it => it.finding.taken_on,
      day => day <= today,
    ),
  )
  proved require no_future_measurement

  no_future_channel_change = tx.keeps_rule(
    "no channel change is dated in the future",
    after.stations.all_new_values(
      before.stations,
      it => it.channel_changed_on,
      day => (day else today) <= today,
    ),
  )
  proved require no_future_channel_change

  new_zone_leaves_nothing_in_future = tx.keeps_rule(
    "a change of time zone leaves no reading, measurement or channel change in the future",
    after.time_zone == before.time_zone or after.is_dated_by(today),
  )
  proved require new_zone_leaves_nothing_in_future
}

// ## Measurements

pub fn check_measurements(before: State, after: State, edit tx: Tx) {
  author_stays = tx.keeps_rule(
    "a measurement is never deleted, or put in someone else's name",
    after.measurements.all_changes(
      before.measurements,
      (_, was, new) => keeps_author(tx, was, new),
    ),
  )
  proved require author_stays

  numbered_in_order = tx.keeps_rule(
    "a measurement is numbered after all that were there, and keeps its number",
    after.measurements.all_changes(
      before.measurements,
      (_, was, new) => is_numbered_in_order(before, after, was, new),
    ),
  )
  proved require numbered_in_order

  author_or_hydrologist_amends = tx.keeps_rule(
    "only a hydrologist strikes out a measurement, or corrects someone else's",
    after.measurements.all_changes(before.measurements, (_, was, new) => may_amend(tx, was, new)),
  )
  proved require author_or_hydrologist_amends

  hydrologist_moves_date_later = tx.keeps_rule(
    "only a hydrologist moves a measurement's date later",
    after.measurements.all_changes(before.measurements, (_, was, new) => may_redate(tx, was, new)),
  )
  proved require hydrologist_moves_date_later
}

fn keeps_author(tx: Tx, was: Measurement?, will_be: Measurement?) -> Bool {
  will_be?.author_id == (was?.author_id else tx.user_id)
}

fn is_numbered_in_order(
  before: State,
  after: State,
  was: Measurement?,
  will_be: Measurement?,
) -> Bool {
  number = will_be?.entry_number else return true
  match was {
    some(it) => number == it.entry_number
    none => before.measurements.size() < number <= after.measurements.size()
  }
}

fn may_amend(tx: Tx, was: Measurement?, will_be: Measurement?) -> Bool {
  previous = was else return true
  roles.is_hydrologist(tx.role)
    or (previous.author_id == tx.user_id and will_be?.is_struck_out == previous.is_struck_out)
}

fn may_redate(tx: Tx, was: Measurement?, will_be: Measurement?) -> Bool {
  (some(previous), some(next)) = (was, will_be) else return true
  roles.is_hydrologist(tx.role) or next.finding.taken_on <= previous.finding.taken_on
}

// ## Corrections

pub fn check_corrections(before: State, after: State, today: Date, edit tx: Tx) {
  every_correction_is_kept = tx.keeps_rule(
    "every correction is kept, with who made it, its day, and the values before and after",
    after.measurements.all_changes(before.measurements, (key, was, new) => {
      made = correction_made(tx, today, was, new) else return true
      is_added_to_history(before, after, key, made)
    }),
  )
  proved require every_correction_is_kept

  every_kept_correction_is_true = tx.keeps_rule(
    "no correction is removed, rewritten or made up",
    after.corrections.all_changes(
      before.corrections,
      (key, was, new) => was is none and is_true_addition(tx, today, before, after, key, new),
    ),
  )
  proved require every_kept_correction_is_true

  earlier_corrector_stays = tx.keeps_rule(
    "a measurement that was corrected before corrections were kept still says who did it",
    after.measurements.all_changes(
      before.measurements,
      (_, was, new) => keeps_earlier_corrector(was, new),
    ),
  )
  proved require earlier_corrector_stays

  fixed_marks_are_right = tx.keeps_rule(
    "a value is fixed exactly when its last change was a hydrologist's",
    after.measurements.all_changes(before.measurements, (_, was, new) => marks_fixed(tx, was, new)),
  )
  proved require fixed_marks_are_right

  hydrologist_changes_fixed_values = tx.keeps_rule(
    "only a hydrologist changes a fixed value, apart from a blank flow",
    after.measurements.all_changes(before.measurements, (_, was, new) => keeps_fixed(tx, was, new)),
  )
  proved require hydrologist_changes_fixed_values
}

// Returns what has to be kept of this change, or none if it corrects nothing.
fn correction_made(tx: Tx, today: Date, was: Measurement?, will_be: Measurement?) -> Correction? {
  (before, after) = ((try was).finding, (try will_be).finding)
  if before == after { none } else { Correction { by_id: tx.user_id, day: today, before, after } }
}

fn is_added_to_history(before: State, after: State, key: (Text, Text), made: Correction) -> Bool {
  next = (key.0, key.1, before.corrections.count_under(key))
  after.corrections.get(next) == made and not before.corrections.has(next)
}

// It's the next in its measurement's history, and says what this change did to that.
fn is_true_addition(
  tx: Tx,
  today: Date,
  before: State,
  after: State,
  key: (Text, Text, Int),
  added: Correction?,
) -> Bool {
  (station_id, id, number) = key
  corrected = (station_id, id)
  number == before.corrections.count_under(corrected)
    and added == correction_made(
      tx,
      today,
      before.measurements.get(corrected),
      after.measurements.get(corrected),
    )
}

fn keeps_earlier_corrector(was: Measurement?, will_be: Measurement?) -> Bool {
  will_be?.earlier_corrector_id == was?.earlier_corrector_id
}

fn marks_fixed(tx: Tx, was: Measurement?, will_be: Measurement?) -> Bool {
  next = will_be else return true
  previous = was else return next.fixed == Fixed {}
  (before, after, fixes) = (previous.finding, next.finding, roles.is_hydrologist(tx.role))
  next.fixed == Fixed {
    taken_on: if after.taken_on == before.taken_on { previous.fixed.taken_on } else { fixes },
    level: if after.level == before.level { previous.fixed.level } else { fixes },
    flow: if after.flow == before.flow { previous.fixed.flow } else { fixes },
  }
}

fn keeps_fixed(tx: Tx, was: Measurement?, will_be: Measurement?) -> Bool {
  (some(previous), some(next)) = (was, will_be) else return true
  (before, after, fixed) = (previous.finding, next.finding, previous.fixed)
  roles.is_hydrologist(tx.role)
    or ((not fixed.taken_on or after.taken_on == before.taken_on)
      and (not fixed.level or after.level == before.level)
      and (not fixed.flow or after.flow == before.flow or before.flow is none))
}

// ## Acceptances

pub fn check_acceptances(before: State, after: State, edit tx: Tx) {
  new_values_end_acceptance = tx.keeps_rule(
    "no acceptance stands for a new date, level or flow",
    after.measurements.all_changes(before.measurements, (_, was, new) => ends_acceptance(was, new)),
  )
  proved require new_values_end_acceptance

  hydrologist_accepts = tx.keeps_rule(
    "only a hydrologist accepts or withdraws, in their own name, and that changes nothing else",
    after.measurements.all_changes(
      before.measurements,
      (_, was, new) => may_change_acceptance(tx, was, new),
    ),
  )
  proved require hydrologist_accepts
}

fn ends_acceptance(was: Measurement?, will_be: Measurement?) -> Bool {
  next = will_be else return true
  next.accepter_id is none or (was is some(previous) and are_same_values(previous, next))
}

fn may_change_acceptance(tx: Tx, was: Measurement?, will_be: Measurement?) -> Bool {
  (some(previous), some(next)) = (was, will_be) else return true
  if next.accepter_id == previous.accepter_id or not are_same_values(previous, next) { return true }
  roles.is_hydrologist(tx.role)
    and (next.accepter_id is none or next.accepter_id == tx.user_id)
    and next == Measurement { ..previous, accepter_id: next.accepter_id }
}

fn are_same_values(one: Measurement, other: Measurement) -> Bool {
  one.finding.taken_on == other.finding.taken_on
    and one.finding.level == other.finding.level
    and one.finding.flow == other.finding.flow
}

// ## Claims

pub fn check_claims(before: State, after: State, today: Date, edit tx: Tx) {
  holder_stays = tx.keeps_rule(
    "a visit is claimed in your own name, and only its status changes afterward",
    after.visits.all_changes(before.visits, (_, was, new) => keeps_holder(tx, was, new)),
  )
  proved require holder_stays

  holder_or_hydrologist_releases = tx.keeps_rule(
    "only its holder or a hydrologist releases a claim, and it's never reopened",
    after.visits.all_changes(before.visits, (_, was, new) => may_change_status(tx, was, new)),
  )
  proved require holder_or_hydrologist_releases

  new_visit_comes_last = tx.keeps_rule(
    "a new visit comes after its holder's others to that station",
    after.visits.all_changes(before.visits, (id, was, new) => comes_last(before, id, was, new)),
  )
  proved require new_visit_comes_last

  // This goes by `after`, since a result that's saved with the claim may finish the band.
  only_jobs_are_claimed = tx.keeps_rule(
    "a station is only claimed while it's in an unfinished band",
    after.visits.all_new_values(
      before.visits,
      visit => visit.station_id,
      id => surveys.job_band(after, id, today) is not none,
    ),
  )
  proved require only_jobs_are_claimed
}

pub fn check_saved_claims(before: State, after: State, edit checks: Checks) {
  one_claim_at_a_time = checks.keeps_rule(
    "a station never has two open claims",
    after.visits.all_changes(before.visits, (_, _, new) => has_no_rival(after, new)),
  )
  proved require one_claim_at_a_time
}

fn keeps_holder(tx: Tx, was: Visit?, will_be: Visit?) -> Bool {
  visit = will_be else return false
  previous = was else return visit.holder_id == tx.user_id and visit.status is :open
  visit == Visit { ..previous, status: visit.status }
}

fn may_change_status(tx: Tx, was: Visit?, will_be: Visit?) -> Bool {
  (some(previous), some(visit)) = (was, will_be) else return true
  is_holder = previous.holder_id == tx.user_id
  match (previous.status, visit.status) {
    (:open, :released(release)) =>
      (is_holder or roles.is_hydrologist(tx.role)) and release.by_id == tx.user_id
    (_, :measured) => is_holder
    (earlier, later) => earlier == later
  }
}

fn comes_last(before: State, id: Str, was: Visit?, will_be: Visit?) -> Bool {
  (none, some(visit)) = (was, will_be) else return true
  not before.is_claimed_again(id, visit)
}

// Without `inline`, the prover can't show that a release starts on valid rows.
inline fn has_no_rival(after: State, will_be: Visit?) -> Bool {
  visit = will_be else return true
  visit.status is not :open or after.visits.count_by(it => it.open_at, visit.station_id) <= 1
}

// ## Results

pub fn check_results(before: State, after: State, edit tx: Tx) {
  holder_enters_result = tx.keeps_rule(
    "only its holder enters a visit's measurement, and only a hydrologist one with no visit",
    after.measurements.all_changes(
      before.measurements,
      ((station_id, id), was, _) => was is not none
        or may_add_measurement(tx, station_id, after.visits.get(id)),
    ),
  )
  proved require holder_enters_result

  closed_visit_takes_no_result = tx.keeps_rule(
    "a visit takes no result once its holder has claimed the station again",
    after.measurements.all_changes(
      before.measurements,
      ((_, id), was, _) => was is not none or not is_closed(before, id),
    ),
  )
  proved require closed_visit_takes_no_result
}

pub fn check_saved_results(before: State, after: State, edit checks: Checks) {
  // Either table's edits could break this.
  status_matches_measurement = checks.keeps_rule(
    "a visit is measured exactly when it has a measurement, which is in its holder's name",
    after.visits.all_changes(before.visits, (id, _, _) => keeps_outcome(before, after, id))
      and after.measurements.all_changes(
        before.measurements,
        (key, _, _) => keeps_outcome(before, after, key.1),
      ),
  )
  proved require status_matches_measurement
}

// `found` is the visit that has the new measurement's id, if one does.
fn may_add_measurement(tx: Tx, station_id: Str, found: Visit?) -> Bool {
  visit = found else return roles.is_hydrologist(tx.role)
  visit.station_id == station_id and visit.holder_id == tx.user_id and visit.status is :measured
}

fn is_closed(before: State, visit_id: Str) -> Bool {
  before.visits.get(visit_id) is some(visit) and before.is_claimed_again(visit_id, visit)
}

// A rule's proof starts from any rows at all, so this lets off a visit that was already wrong. None
// is, since a start tests them all against an empty `before`.
fn keeps_outcome(before: State, after: State, visit_id: Str) -> Bool {
  has_right_outcome(after, visit_id) or not has_right_outcome(before, visit_id)
}

fn has_right_outcome(db: State, visit_id: Str) -> Bool {
  visit = db.visits.get(visit_id) else return true
  found = db.measurements.get((visit.station_id, visit_id))
  if visit.status is :measured { found?.author_id == visit.holder_id } else { found is none }
}
