// The measurements that someone has to look at, because they're queried or have no flow.
import time { Date }
import server/backend { Now, User }
import ./access
import ./measurements { ListedMeasurement }
import ./roles
import ./rows { Measurement, Station }
import ./state { State }
import ./tally

pub data ToCheck { listed: ListedMeasurement, station_name: Text, last_day: Date? }

fn is_for(user: User, station: Station, saved: Measurement, today: Date) -> Bool {
  claim result
    == ((saved.author_id == user.id or roles.is_hydrologist(user.role))
      and tally.is_in_play(station, saved, today)
      and (saved.finding.flow is none or tally.has_query(station, saved)))

  if not access.may_correct(user, saved) { return false }
  match tally.verdict(station, saved, today) {
    :flow_overdue | :queried => true
    :counts => saved.finding.flow is none
    :struck_out | :in_future | :too_old | :old_channel => false
  }
}

// Gives the oldest first. The sort is stable, so each day's stay in order of station name.
export query list(user: User, db: State, now: Now) -> List<ToCheck> {
  today = db.today(now)
  var found = List<ToCheck>()
  for (station_id, station) in access.working_stations(db) {
    for row in db.measurements.all().under(station_id) {
      saved = row.value()
      if not is_for(user, station, saved, today) { continue }
      found.push(ToCheck {
        listed: ListedMeasurement(db, user, station, row.key(), saved, today),
        station_name: station.name,
        last_day: tally.last_day_for_flow(station, saved),
      })
    }
  }

  found.sort_by(it => it.listed.recorded.finding.taken_on)
  found
}

// This is for the menu on every screen, so it doesn't build the list.
export query count(user: User, db: State, now: Now) -> Int {
  today = db.today(now)
  access.working_stations(db).sum(((station_id, station)) => {
    db.measurements.all().under(station_id).values().count(it => is_for(user, station, it, today))
  })
}
