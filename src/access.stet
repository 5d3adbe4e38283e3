// Who may do what. Queries and mutations get their rows from these functions, and don't test the
// user themselves. An export that only a hydrologist may call says so by taking `Staff`.
import calls
import ./rows { Station }
import ./state { State }

// Everyone who is signed in may see every station.
pub fn station(db: State, id: Str) -> Station {
  db.stations.get(id) else fail calls.not_found("There's no such station.")
}

// Returns a station that still takes readings and claims.
pub fn working_station(db: State, id: Str) -> Station {
  found = station(db, id)
  if found.is_retired { fail calls.invalid("{found.name} has been retired.") }
  found
}

// Returns the stations that aren't retired, with their ids, in order of name.
pub fn working_stations(db: State) -> List<(Text, Station)> {
  db.stations.all_by(it => it.name).to_list().filter(((_, found)) => not found.is_retired)
}
