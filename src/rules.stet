// What may happen to one row, for `State.rules`. Each function is given the row as it was and as it
// will be, where none means that it isn't there. These don't share access.stet's code, so that a
// slip there is caught here.
import time { Date }
import server/saved_state { Tx }
import ./roles
import ./rows { Correction, Fixed, Measurement, Visit }

pub fn keeps_author(tx: Tx, was: Measurement?, will_be: Measurement?) -> Bool {
  will_be?.author_id == (was?.author_id else tx.user_id)
}

pub fn may_amend(tx: Tx, was: Measurement?, will_be: Measurement?) -> Bool {
  previous = was else return true
  roles.is_hydrologist(tx.role)
    or (previous.author_id == tx.user_id and will_be?.is_struck_out == previous.is_struck_out)
}

// Returns what has to be kept of this change, or none if it corrects nothing.
pub fn correction_made(
  tx: Tx,
  today: Date,
  was: Measurement?,
  will_be: Measurement?,
) -> Correction? {
  (before, after) = ((try was).finding, (try will_be).finding)
  if before == after { none } else { Correction { by_id: tx.user_id, day: today, before, after } }
}

pub fn marks_fixed(tx: Tx, was: Measurement?, will_be: Measurement?) -> Bool {
  next = will_be else return true
  previous = was else return next.fixed == Fixed {}
  (before, after, fixes) = (previous.finding, next.finding, roles.is_hydrologist(tx.role))
  next.fixed == Fixed {
    taken_on: if after.taken_on == before.taken_on { previous.fixed.taken_on } else { fixes },
    level: if after.level == before.level { previous.fixed.level } else { fixes },
    flow: if after.flow == before.flow { previous.fixed.flow } else { fixes },
  }
}

pub fn keeps_fixed(tx: Tx, was: Measurement?, will_be: Measurement?) -> Bool {
  (some(previous), some(next)) = (was, will_be) else return true
  (before, after, fixed) = (previous.finding, next.finding, previous.fixed)
  roles.is_hydrologist(tx.role)
    or ((not fixed.taken_on or after.taken_on == before.taken_on)
      and (not fixed.level or after.level == before.level)
      and (not fixed.flow or after.flow == before.flow or before.flow is none))
}

pub fn may_redate(tx: Tx, was: Measurement?, will_be: Measurement?) -> Bool {
  (some(previous), some(next)) = (was, will_be) else return true
  roles.is_hydrologist(tx.role) or next.finding.taken_on <= previous.finding.taken_on
}

pub fn ends_acceptance(was: Measurement?, will_be: Measurement?) -> Bool {
  next = will_be else return true
  next.accepter_id is none or (was is some(previous) and are_same_values(previous, next))
}

pub fn may_change_acceptance(tx: Tx, was: Measurement?, will_be: Measurement?) -> Bool {
  (some(previous), some(next)) = (was, will_be) else return true
  if next.accepter_id == previous.accepter_id or not are_same_values(previous, next) { return true }
  roles.is_hydrologist(tx.role)
    and (next.accepter_id is none or next.accepter_id == tx.user_id)
    and next == Measurement { ..previous, accepter_id: next.accepter_id }
}

fn are_same_values(one: Measurement, other: Measurement) -> Bool {
  one.finding.taken_on == other.finding.taken_on
    and one.finding.level == other.finding.level
    and one.finding.flow == other.finding.flow
}

pub fn keeps_holder(tx: Tx, was: Visit?, will_be: Visit?) -> Bool {
  visit = will_be else return false
  previous = was else return visit.holder_id == tx.user_id and visit.status is :open
  visit == Visit { ..previous, status: visit.status }
}

pub fn may_change_status(tx: Tx, was: Visit?, will_be: Visit?) -> Bool {
  (some(previous), some(visit)) = (was, will_be) else return true
  is_holder = previous.holder_id == tx.user_id
  match (previous.status, visit.status) {
    (:open, :released(release)) =>
      (is_holder or roles.is_hydrologist(tx.role)) and release.by_id == tx.user_id
    (_, :measured) => is_holder
    (earlier, later) => earlier == later
  }
}

// `found` is the visit that has the new measurement's id, if one does.
pub fn may_add_measurement(tx: Tx, station_id: Str, found: Visit?) -> Bool {
  visit = found else return roles.is_hydrologist(tx.role)
  visit.station_id == station_id and visit.holder_id == tx.user_id and visit.status is :measured
}
