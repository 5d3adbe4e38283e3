// The record of who went where, and how each claim ended.
import server/backend { Now, User }
import ../share/bands { Level }
import ./access
import ./account
import ./rows { Visit }
import ./state { State }
import ./visits

pub type Outcome = open | released(by: Text) | measured(Level)

pub data LoggedVisit {
  key id: Text,
  station_id: Text,
  station_name: Text,
  holder: Text,
  claimed_at: Moment,
  band_name: Text,
  outcome: Outcome,
  may_record: Bool,
}

// Older visits are still known by their measurements.
const most_listed = 1_000

// A weekend may pass before its holder looks.
const notice_time = 72h

// Gives the newest first.
export query latest(user: User, db: State) -> List<LoggedVisit> {
  newest = db.visits.all().reversed().limit(most_listed).to_list()
  newest.map(((id, visit)) => logged(db, user, id, visit))
}

// Gives the user's claims that someone else has lately released, so that they can be told. That
// would only mislead them once they've claimed the station again.
export query lately_released(user: User, db: State, now: Now) -> List<LoggedVisit> {
  var lost = List<LoggedVisit>()
  for row in db.visits.all_by(it => it.taken_away_at).from(now - notice_time) {
    visit = row.value()
    if may_record(db, user, row.key(), visit) { lost.push(logged(db, user, row.key(), visit)) }
  }

  lost
}

fn logged(db: State, user: User, id: Str, visit: Visit) -> LoggedVisit {
  LoggedVisit {
    id,
    station_id: visit.station_id,
    station_name: access.station(db, visit.station_id).name,
    holder: account.name_of(db, visit.holder_id),
    claimed_at: visit.claimed_at,
    band_name: visit.band_name,
    outcome: match visit.status {
      :open => :open
      :released(release) => :released(account.name_of(db, release.by_id))
      :measured => :measured(access.measurement(db, visit.station_id, id).finding.level)
    },
    may_record: may_record(db, user, id, visit),
  }
}

fn may_record(db: State, user: User, id: Str, visit: Visit) -> Bool {
  access.is_holder(user, visit) and visits.stage(db, id, visit) is :open | :released(_)
}
