// The gauging stations, as a hydrologist sets them up.
import calls { Edit }
import unicode
import server/backend { Staff, Tx, User }
import ./access
import ./rows { Note, PlaceName, Station }
import ./state { State }

// What the form for a station holds.
pub data Setup { name: PlaceName, river: PlaceName, directions: Note = "" }

pub data Listed { key id: Text, name: Text, river: Text }

fn Setup.new(station: Station) -> Setup {
  Setup { name: station.name, river: station.river, directions: station.directions }
}

export query list(_user: User, db: State) -> List<Listed> {
  db.stations.all_by(it => it.name).map(row => {
    station = row.value()
    Listed { id: row.key(), name: station.name, river: station.river }
  })
}

export query setup(_staff: Staff, db: State, id: Text) -> Setup { Setup(access.station(db, id)) }

// Returns the new station's id.
export mutation add(_staff: Staff, edit db: State, edit tx: Tx, setup: Setup) -> Text {
  id = tx.new_id()
  db.stations.insert(id, checked(db, id, setup))
  id
}

export mutation update(_staff: Staff, edit db: State, id: Text, change: Edit<Setup>) -> Setup {
  station = checked(db, id, change.over(Setup(access.station(db, id))))
  db.stations.put(id, station)
  Setup(station)
}

fn checked(db: State, id: Str, setup: Setup) -> Station {
  if db.stations.find(it => it.name, unicode.name_key(setup.name)) is some((other_id, _))
      and other_id != id {
    fail calls.invalid("Another station has that name.", field: "name")
  }

  Station { name: setup.name, river: setup.river, directions: setup.directions }
}
