// A visit to a station, from its claim until it gives a measurement or is released.
import calls { Seen }
import server/backend { Now, Tx, User }
import ./access
import ./account
import ./meaning { is_claimed }
import ./measurements
import ./rows { Finding, Measurement, Release, Visit }
import ./state { State }
import ./surveys
import ./surveys { Survey }

// The job that someone saw when they chose to claim it.
pub data Offer { station_id: Text, band_name: Text }

// A visit that's under way, as it's shown to one user.
pub data OpenClaim {
  visit_id: Text,
  holder: Text,
  claimed_at: Moment,
  band_name: Text,
  is_mine: Bool,
  may_release: Bool,
}

pub fn open_claim(db: State, user: User, station_id: Str) -> OpenClaim? {
  claim (result is not none) == is_claimed(db, station_id)

  (visit_id, visit) = try db.visits.all_with_key(it => it.open_at, station_id).to_list().first()
  OpenClaim {
    visit_id,
    holder: account.name_of(db, visit.holder_id),
    claimed_at: visit.claimed_at,
    band_name: visit.band_name,
    is_mine: access.is_holder(user, visit),
    may_release: access.may_release(user, visit),
  }
}

// Returns the new visit's id.
export mutation claim_job(user: User, edit db: State, edit tx: Tx, seen: Seen<Offer>) -> Text {
  station_id = seen.value.station_id
  station = access.working_station(db, station_id)
  if db.visits.count_by(it => it.open_at, station_id) > 0 {
    fail calls.invalid(already_claimed(db, user, station_id, station.name))
  }

  today = db.today(tx.now)
  band = surveys.job_band(db, station_id, today) else fail calls.invalid(
    "{station.name} isn't a job now. The river has moved, the band is finished, or the reading is too old."
  )
  seen.check_unchanged(
    Offer { station_id, band_name: band.name },
    message: "{station.name} is now in {band.name}. Claim it again if you still want to go.",
  )

  id = tx.new_id()
  if db.measurements.get((station_id, id)) is not none { panic("a new id is no measurement's") }
  db.visits.insert(id, Visit {
    station_id,
    holder_id: tx.user_id,
    claimed_at: tx.now,
    band_name: band.name,
  })

  id
}

fn already_claimed(db: State, user: User, station_id: Str, station_name: Str) -> Text {
  held = open_claim(db, user, station_id) else panic("it has just been counted")
  if held.is_mine { return "You've already claimed {station_name}." }
  "{held.holder} has already claimed {station_name}."
}

// This takes the visit's id and not the station's, so a screen that's out of date can't release a
// newer claim.
export mutation release(user: User, edit db: State, edit tx: Tx, id: Text) {
  visit = access.visit_to_release(db, user, id)
  match visit.status {
    :open => db.visits.put(id, Visit {
      ..visit,
      status: :released(Release { by_id: tx.user_id, at: tx.now }),
    })
    :released(_) => fail calls.invalid("That claim has already been released.")
    :measured =>
      fail calls.invalid("That visit has already been made, so there's no claim to release.")
  }
}

// A visit, as its holder sees it when they come back.
pub data Trip { survey: Survey, band_name: Text, released_by: Text?, is_measured: Bool }

export query trip(user: User, db: State, now: Now, id: Text) -> Trip {
  visit = access.own_visit(db, user, id)
  Trip {
    survey: surveys.one(user, db, now, visit.station_id),
    band_name: visit.band_name,
    released_by: if visit.status is :released(ending) {
      account.name_of(db, ending.by_id)
    } else {
      none
    },
    is_measured: visit.status is :measured,
  }
}

// Saves what was found, which ends the claim. It's accepted after a release too, since the holder
// may have been standing in the river at the time.
export mutation record(user: User, edit db: State, edit tx: Tx, id: Text, finding: Finding) {
  visit = access.own_visit(db, user, id)
  if visit.status is :measured {
    fail calls.invalid(
      "This visit already has its measurement. You can correct it on the station's page."
    )
  }

  measurements.check_date(db, tx.now, id, finding)
  db.measurements.insert((visit.station_id, id), Measurement { finding, author_id: tx.user_id })
  db.visits.put(id, Visit { ..visit, status: :measured })
}
