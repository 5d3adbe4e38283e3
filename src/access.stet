// Who may do what. Queries and mutations get their rows from these functions, and don't test the
// user themselves. An export that only a hydrologist may call says so by taking `Staff`.
import calls
import ./rows { Station }
import ./state { State }

// Everyone who is signed in may see every station.
pub fn station(db: State, id: Str) -> Station {
  db.stations.get(id) else fail calls.not_found("There's no such station.")
}
