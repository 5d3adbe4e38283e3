// A visit to a station, from its claim until it gives a measurement or is released.
import calls { Seen }
import time { Date }
import server/backend { Now, Tx, User }
import ../share/bands { Band }
import ../share/gaps { Standing }
import ./access
import ./account
import ./meaning { is_claimed, is_claimed_again, is_job, needs_visit }
import ./measurements
import ./roles
import ./rows { Finding, Measurement, Release, Visit }
import ./state { State }
import ./surveys
import ./surveys { Survey }

// The job that someone saw when they chose to claim it.
pub data Offer { station_id: Text, band_name: Text }

// A visit that's under way, as it's shown to one user.
pub data OpenClaim {
  visit_id: Text,
  holder: Text,
  claimed_at: Moment,
  band_name: Text,
  is_mine: Bool,
  may_release: Bool,
}

pub fn open_claim(db: State, user: User, station_id: Str) -> OpenClaim? {
  claim (result is not none) == is_claimed(db, station_id)

  (visit_id, visit) = try db.visits.all_with_key(it => it.open_at, station_id).to_list().first()
  OpenClaim {
    visit_id,
    holder: account.name_of(db, visit.holder_id),
    claimed_at: visit.claimed_at,
    band_name: visit.band_name,
    is_mine: access.is_holder(user, visit),
    may_release: access.may_release(user, visit),
  }
}

// Returns the new visit's id.
export mutation claim_job(user: User, edit db: State, edit tx: Tx, seen: Seen<Offer>) -> Text {
  // A job that's still as it was offered, and that nobody has claimed, can be claimed.
  claim if (old db).is_valid() {
    succeeds == is_on_offer(old db, seen.value, (old db).today(tx.now))
  }

  claim if succeeds {
    db.visits.row(result) is some(visit)
      and visit.station_id == seen.value.station_id
      and visit.holder_id == tx.user_id
      and visit.status is :open
  }

  // That closes all of their earlier visits there, and no others.
  claim if succeeds {
    every id: Text {
      if (old db).visits.row(id) is some(it) {
        is_claimed_again(db, id, it)
          == (is_claimed_again(old db, id, it)
            or (it.holder_id == tx.user_id and it.station_id == seen.value.station_id))
      }
    }
  }

  station_id = seen.value.station_id
  station = access.working_station(db, station_id)
  if db.visits.count_by(it => it.open_at, station_id) > 0 {
    held = open_claim(db, user, station_id) else panic("it has just been counted")
    fail calls.invalid(already_claimed(held, station.name))
  }

  today = db.today(tx.now)
  band = surveys.job_band(db, station_id, today) else fail calls.invalid(
    "{station.name} isn't a job now. The river has moved, the band is finished, or the reading is too old."
  )
  seen.check_unchanged(
    Offer { station_id, band_name: band.name },
    message: "{station.name} is now in {band.name}. Claim it again if you still want to go.",
  )

  add_claim(edit db, edit tx, station_id, band)
}

fn add_claim(edit db: State, edit tx: Tx, station_id: Str, band: Band) -> Text {
  id = tx.new_id()
  if db.measurements.get((station_id, id)) is not none { panic("a new id is no measurement's") }
  visit = Visit { station_id, holder_id: tx.user_id, claimed_at: tx.now, band_name: band.name }
  if db.is_claimed_again(id, visit) { panic("a new id sorts after all the others") }
  db.visits.insert(id, visit)
  id
}

spec fn is_on_offer(db: State, offer: Offer, today: Date) -> Bool {
  db.stations.row(offer.station_id) is some(station)
    and not is_claimed(db, offer.station_id)
    and any band in station.bands {
      band.name == offer.band_name and needs_visit(db, offer.station_id, station, band, today)
    }
}

fn already_claimed(held: OpenClaim, station_name: Str) -> Text {
  if held.is_mine { return "You've already claimed {station_name}." }
  "{held.holder} has already claimed {station_name}."
}

// This takes the visit's id and not the station's, so a screen that's out of date can't release a
// newer claim.
export mutation release(user: User, edit db: State, edit tx: Tx, id: Text) {
  // Its holder or a hydrologist can always release an open claim, and no other visit is touched.
  claim succeeds
    == ((old db).visits.row(id) is some(it)
      and it.status is :open
      and (it.holder_id == user.id or roles.is_hydrologist(user.role)))
  claim if succeeds { db.visits.row(id) is some(it) and it.status is :released(_) }
  claim db.visits.differs_only_at(old db.visits, id)

  visit = access.visit_to_release(db, user, id)
  match visit.status {
    :open => db.visits.put(id, Visit {
      ..visit,
      status: :released(Release { by_id: tx.user_id, at: tx.now }),
    })
    :released(_) => fail calls.invalid("That claim has already been released.")
    :measured =>
      fail calls.invalid("That visit has already been made, so there's no claim to release.")
  }
}

// A released visit is closed once its holder has claimed the station again, or else one trip could
// be entered under both claims.
pub type Stage = open | released(by: Text) | closed(reason: Text) | measured

pub fn stage(db: State, id: Str, visit: Visit) -> Stage {
  claim if succeeds {
    (result is :open | :released(_))
      == (visit.status is not :measured and not is_claimed_again(db, id, visit))
  }

  match visit.status {
    :measured => :measured
    _ if db.is_claimed_again(id, visit) => :closed(
      "You've claimed {access.station(db, visit.station_id).name} since, so this visit takes no result. A hydrologist can add a measurement from an earlier trip."
    )
    :released(ending) => :released(account.name_of(db, ending.by_id))
    :open => :open
  }
}

// A visit, as its holder sees it when they come back.
pub data Trip {
  survey: Survey,
  band_name: Text,
  stage: Stage,
  entered: Finding?,  // This is its result, before any correction.
}

export query trip(user: User, db: State, now: Now, id: Text) -> Trip {
  visit = access.own_visit(db, user, id)
  Trip {
    survey: surveys.one(user, db, now, visit.station_id),
    band_name: visit.band_name,
    stage: stage(db, id, visit),
    entered: measurements.as_entered(db, (visit.station_id, id)),
  }
}

// Saves what was found, which ends the claim. It's accepted after a release too, since the holder
// may have been standing in the river at the time.
export mutation record(user: User, edit db: State, edit tx: Tx, id: Text, finding: Finding) {
  spec today = (old db).today((old tx).now)

  claim succeeds == takes_result(old db, user, id, finding, today)

  // There's always a date that they can give, whatever the clock said when they claimed it.
  claim if (old db).visits.row(id) is some(it)
      and it.holder_id == user.id
      and it.status is not :measured
      and not is_claimed_again(old db, id, it)
      and finding.taken_on == today {
    succeeds
  }

  // What's saved is what was found, and no other visit is touched.
  claim if succeeds {
    db.visits.row(id) is some(it)
      and db.measurements.row((it.station_id, id)) is some(saved)
      and is_new_entry(saved, old db, finding, tx.user_id)
  }

  claim db.visits.differs_only_at(old db.visits, id)

  visit = access.own_visit(db, user, id)
  match stage(db, id, visit) {
    :open | :released(_) => {}
    :closed(reason) => fail calls.invalid(reason)
    :measured => fail calls.invalid(
      "This visit already has its measurement. You can correct it on the station's page."
    )
  }

  measurements.check_date(db, tx.now, id, finding)
  measurements.enter(edit db, tx, visit.station_id, id, finding)
  db.visits.put(id, Visit { ..visit, status: :measured })
}

// Nothing that has happened to the river, the station or the claim stops its holder, apart from
// their own next claim there.
spec fn takes_result(db: State, user: User, id: Str, finding: Finding, today: Date) -> Bool {
  db.visits.row(id) is some(it)
    and it.holder_id == user.id
    and it.status is not :measured
    and not is_claimed_again(db, id, it)
    and finding.taken_on <= today
    and (db.today(it.claimed_at) <= finding.taken_on or db.today(it.claimed_at) > today)
}

// It has nothing but the finding and its author, and is numbered after all that were there.
spec fn is_new_entry(saved: Measurement, before: State, finding: Finding, author_id: Str) -> Bool {
  saved == Measurement { finding, author_id, entry_number: saved.entry_number }
    and saved.entry_number == before.measurements.size() + 1
}

// The visit that follows a result, or why there's none.
pub type Sequel = claimed(visit_id: Text) | held(by: Text) | no_job(Standing)

// Saves what was found, and claims the station again in the same change. The result is kept even if
// the station can't be claimed, as when this very measurement finishes the band.
export mutation record_and_claim(
  user: User,
  edit db: State,
  edit tx: Tx,
  id: Text,
  finding: Finding,
) -> Sequel {
  spec today = (old db).today((old tx).now)
  spec place = (old db).visits.row(id)?.station_id else ""

  // This is true of every request that the server passes on.
  spec is_real = (old db).is_valid() and user.id == (old tx).user_id

  // It takes just the results that `record` takes, and saves that one measurement.
  claim if (old db).stations.row(place) is not none {
    succeeds == takes_result(old db, user, id, finding, today)
  }

  claim if succeeds {
    db.measurements.row((place, id)) is some(saved)
      and is_new_entry(saved, old db, finding, tx.user_id)
  }

  claim db.measurements.differs_only_at(old db.measurements, (place, id))

  // They get the station exactly when it's still a job, and no other visit holds it.
  claim if succeeds and is_real {
    (result is :claimed(_))
      == (is_job(db, place, today) and not is_held_by_another(old db, place, id))
  }

  claim if succeeds and is_real and result is :claimed(next_id) {
    (old db).visits.row(next_id) is none and is_fresh_claim(db, old tx, next_id, place, today)
  }

  // No other visit is made, and nobody else loses their claim.
  claim every other_id: Text {
    if other_id != id and not (succeeds and result == :claimed(other_id)) {
      db.visits.row(other_id) == (old db).visits.row(other_id)
    }
  }

  record(user, edit db, edit tx, id, finding)

  // The result leaves the rows valid, and ends no claim but its own.
  prove if is_real { db.is_valid() }
  prove is_claimed(db, place) == is_held_by_another(old db, place, id)

  claim_if_free(user, edit db, edit tx, access.visit(db, id).station_id)
}

fn claim_if_free(user: User, edit db: State, edit tx: Tx, station_id: Str) -> Sequel {
  spec today = (old db).today((old tx).now)
  claim succeeds == ((old db).stations.row(station_id) is not none)
  claim identical(db, State { ..old db, visits: db.visits })
  claim if succeeds and result is :claimed(id) {
    (old db).visits.row(id) is none and db.visits.differs_only_at(old db.visits, id)
  } else {
    identical(db.visits, old db.visits)
  }

  claim if succeeds and (old db).is_valid() {
    (result is :claimed(_))
      == (is_job(db, station_id, today) and not is_claimed(old db, station_id))
  }

  claim if succeeds and (old db).is_valid() and result is :claimed(id) {
    is_fresh_claim(db, old tx, id, station_id, today)
  }

  survey = surveys.survey(db, user, station_id, access.station(db, station_id), db.today(tx.now))
  if survey.open_claim is some(other) { return :held(other.holder) }
  :unfinished(gap) = survey.standing else return :no_job(survey.standing)
  :claimed(add_claim(edit db, edit tx, station_id, gap.band))
}

// The visit is the caller's from now, for the unfinished band that the river is in.
spec fn is_fresh_claim(db: State, tx: Tx, id: Str, station_id: Str, today: Date) -> Bool {
  db.visits.row(id) is some(it)
    and (it.station_id, it.holder_id, it.claimed_at) == (station_id, tx.user_id, tx.now)
    and it.status is :open
    and db.stations.row(station_id) is some(station)
    and any band in station.bands {
      band.name == it.band_name and needs_visit(db, station_id, station, band, today)
    }
}

spec fn is_held_by_another(db: State, station_id: Str, id: Str) -> Bool {
  any other_id: Text {
    other_id != id
      and db.visits.row(other_id) is some(it)
      and it.station_id == station_id
      and it.status is :open
  }
}
