// These tests break each rule in `State.rules` on purpose. The mutations never do, so nothing else
// would notice if a rule were weakened or removed.
import ../share/bands { example_bands }

// Hana is a hydrologist, and everyone else is a technician.
fn is_allowed(user_id: Str, make_edit: fn(edit State)) -> Bool {
  role: Role = if user_id == "hana" { :hydrologist } else { :technician }
  before = example_state()
  var after = copy before, tx = saved_state.fake_tx(user_id, Moment.epoch(), role.rank())
  make_edit(edit after)
  saved_state.run_rules(before, after, edit tx)
  tx.broken_rule is none
}

fn example_state() -> State {
  var db = State {}
  db.stations.insert("ford", Station { name: "Ford", river: "Ash", bands: example_bands })
  db
}

test "only a hydrologist names someone else" {
  expect is_allowed("ann", db => db.names.put("ann", "Ann"))
  expect not is_allowed("bo", db => db.names.put("ann", "Ann"))
  expect is_allowed("hana", db => db.names.put("ann", "Ann"))
}

test "only a hydrologist sets up a station, and none is deleted" {
  (id, weir) = (each("ford", "weir"), Station { name: "Weir", river: "Ash", bands: example_bands })
  expect is_allowed("hana", db => db.stations.put(id, weir))
  expect not is_allowed("ann", db => db.stations.put(id, weir))
  expect not is_allowed("hana", db => db.stations.remove("ford"))
}
