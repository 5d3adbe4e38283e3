// Claiming a visit to a station, and releasing the claim.
import calls { Seen }
import server/backend { Tx, User }
import ./access
import ./account
import ./rows { Release, Visit }
import ./state { State }
import ./surveys

// The job that someone saw when they chose to claim it.
pub data Offer { station_id: Text, band_name: Text }

// A visit that's under way, as it's shown to one user.
pub data OpenClaim {
  visit_id: Text,
  holder: Text,
  claimed_at: Moment,
  band_name: Text,
  is_mine: Bool,
  may_release: Bool,
}

pub fn open_claim(db: State, user: User, station_id: Str) -> OpenClaim? {
  (visit_id, visit) = try db.visits.all_with_key(it => it.open_at, station_id).to_list().first()
  OpenClaim {
    visit_id,
    holder: account.name_of(db, visit.holder_id),
    claimed_at: visit.claimed_at,
    band_name: visit.band_name,
    is_mine: access.is_holder(user, visit),
    may_release: access.may_release(user, visit),
  }
}

// Returns the new visit's id.
export mutation claim_job(user: User, edit db: State, edit tx: Tx, seen: Seen<Offer>) -> Text {
  station_id = seen.value.station_id
  station = access.working_station(db, station_id)
  if db.visits.count_by(it => it.open_at, station_id) > 0 {
    fail calls.invalid(already_claimed(db, user, station_id, station.name))
  }

  band = surveys.job_band(db, station_id, db.today(tx.now)) else fail calls.invalid(
    "{station.name} isn't a job now, since its latest reading isn't a current one in an unfinished band."
  )
  seen.check_unchanged(
    Offer { station_id, band_name: band.name },
    message: "{station.name} is now in {band.name}. Claim it again if you still want to go.",
  )

  id = tx.new_id()
  db.visits.insert(id, Visit {
    station_id,
    holder_id: tx.user_id,
    claimed_at: tx.now,
    band_name: band.name,
  })

  id
}

fn already_claimed(db: State, user: User, station_id: Str, station_name: Str) -> Text {
  held = open_claim(db, user, station_id) else panic("it has just been counted")
  if held.is_mine { return "You've already claimed {station_name}." }
  "{held.holder} has already claimed {station_name}."
}

// This takes the visit's id and not the station's, so a screen that's out of date can't release a
// newer claim.
export mutation release(user: User, edit db: State, edit tx: Tx, id: Text) {
  visit = access.visit_to_release(db, user, id)
  match visit.status {
    :open => db.visits.put(id, Visit {
      ..visit,
      status: :released(Release { by_id: tx.user_id, at: tx.now }),
    })
    :released(_) => fail calls.invalid("That claim has already been released.")
    :measured =>
      fail calls.invalid("That visit has already been made, so there's no claim to release.")
  }
}
