// Who may do what. Queries and mutations get their rows from these functions, and don't test the
// user themselves. An export that only a hydrologist may call says so by taking `Staff`.
import calls
import unicode { name_key }
import server/backend { User }
import ./roles
import ./rows { Finding, Fixed, Measurement, Station, Visit }
import ./state { State }

// ## Stations
// Everyone who is signed in may see every station.

pub fn station(db: State, id: Str) -> Station {
  db.stations.get(id) else fail calls.not_found("There's no such station.")
}

// Returns a station that still takes readings and claims.
pub fn working_station(db: State, id: Str) -> Station {
  found = station(db, id)
  if found.is_retired { fail calls.invalid("{found.name} has been retired.") }
  found
}

// Returns the stations with their ids, in order of name.
pub fn stations(db: State) -> List<(Text, Station)> {
  claim every row in result { db.stations.row(row.0) == row.1 }
  claim every id: Text {
    if db.stations.row(id) is not none {
      any row in result { row.0 == id }
    }
  }

  claim result.all_distinct(row => row.0)
  claim every j in 0..result.size {
    every i in 0..j { name_key(result[i].1.name) <= name_key(result[j].1.name) }
  }

  // The index has this order too, but a proof wouldn't know that it gives each station only once.
  db.stations.all().to_list().sorted_by(row => name_key(row.1.name))
}

pub fn working_stations(db: State) -> List<(Text, Station)> {
  stations(db).filter(((_, found)) => not found.is_retired)
}

// ## Measurements

pub fn measurement(db: State, station_id: Str, id: Str) -> Measurement {
  db.measurements.get((station_id, id)) else fail calls.not_found("There's no such measurement.")
}

pub fn may_correct(user: User, saved: Measurement) -> Bool {
  saved.author_id == user.id or roles.is_hydrologist(user.role)
}

pub fn measurement_to_correct(db: State, user: User, station_id: Str, id: Str) -> Measurement {
  saved = measurement(db, station_id, id)
  if not may_correct(user, saved) {
    fail calls.forbidden("Only whoever made a measurement, or a hydrologist, can correct it.")
  }

  saved
}

// Returns the values that this user can't change. A blank flow can always be filled in.
pub fn fixed_for(user: User, saved: Measurement) -> Fixed {
  if roles.is_hydrologist(user.role) { return Fixed {} }
  Fixed { ..saved.fixed, flow: saved.fixed.flow and saved.finding.flow is not none }
}

pub fn check_correction(user: User, saved: Measurement, typed: Finding) {
  (fixed, was) = (fixed_for(user, saved), saved.finding)
  if fixed.level and typed.level != was.level { fail fixed_error("level", field: "level") }
  if fixed.flow and typed.flow != was.flow { fail fixed_error("flow", field: "flow") }
  if fixed.taken_on and typed.taken_on != was.taken_on {
    fail fixed_error("date", field: "taken_on")
  }

  if typed.taken_on > was.taken_on and not roles.is_hydrologist(user.role) {
    fail calls.invalid("Only a hydrologist can move a measurement's date later.", field: "taken_on")
  }
}

fn fixed_error(value_name: Str, field: Str) -> calls.CallError {
  calls.invalid(
    "A hydrologist corrected the {value_name}, so only a hydrologist can change it.",
    field,
  )
}

// A hydrologist's correction fixes each value that it changes, whatever their role later becomes.
pub fn fixed_after(user: User, saved: Measurement, typed: Finding) -> Fixed {
  is_hydrologist = roles.is_hydrologist(user.role)
  var fixed = saved.fixed
  if typed.taken_on != saved.finding.taken_on { fixed.taken_on = is_hydrologist }
  if typed.level != saved.finding.level { fixed.level = is_hydrologist }
  if typed.flow != saved.finding.flow { fixed.flow = is_hydrologist }
  fixed
}

// ## Visits

pub fn visit(db: State, id: Str) -> Visit {
  db.visits.get(id) else fail calls.not_found("There's no such visit.")
}

pub fn is_holder(user: User, saved: Visit) -> Bool { saved.holder_id == user.id }

pub fn may_release(user: User, saved: Visit) -> Bool {
  is_holder(user, saved) or roles.is_hydrologist(user.role)
}

pub fn visit_to_release(db: State, user: User, id: Str) -> Visit {
  saved = visit(db, id)
  if not may_release(user, saved) {
    fail calls.forbidden("Only its holder or a hydrologist can release a claim.")
  }

  saved
}

pub fn own_visit(db: State, user: User, id: Str) -> Visit {
  saved = visit(db, id)
  if not is_holder(user, saved) { fail calls.forbidden("That's someone else's visit.") }
  saved
}
