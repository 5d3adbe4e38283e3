// These tests break each rule in rules.stet on purpose. The mutations never do, so nothing else
// would notice if a rule were weakened or removed.
import ../share/bands { example_bands }
import ./helpers { days_ago, found, gauged }
import ./rows { Finding, Fixed, PlaceName, Release, Status }

// Hana is a hydrologist, and everyone else is a technician.
fn is_allowed(user_id: Str, make_edit: fn(edit State)) -> Bool {
  is_allowed_from(example_state(), user_id, make_edit)
}

fn is_allowed_from(before: State, user_id: Str, make_edit: fn(edit State)) -> Bool {
  role: Role = if user_id == "hana" { :hydrologist } else { :technician }
  var after = copy before
  var tx = saved_state.fake_tx(user_id, days_ago(0).start_of_day(), role.rank())
  make_edit(edit after)
  saved_state.run_rules(before, after, edit tx)
  tx.broken_rule is none
}

fn example_state() -> State {
  var db = State {}
  db.names.insert("ann", "Ann")
  db.stations.insert("ford", Station { name: "Ford", river: "Ash", bands: example_bands })
  put_reading(edit db, days_ago(1))
  put_measurement(edit db, ("ford", "1"), anns_measurement())
  db.corrections.insert(("ford", "1", 0), Correction {
    ..correction("ann", found(1)),
    before: found(10),
  })

  for id in ["weir", "mill"] {
    db.stations.insert(id, Station {
      name: PlaceName.of(id) else panic("too long"),
      river: "Ash",
      bands: example_bands,
    })
  }

  // Ann claimed the mill, lost it and claimed it again. Her visit to the weir is her last there.
  db.visits.insert("earlier", Visit { ..visit_by("ann", "mill"), status: released_by("hana") })
  db.visits.insert("open", visit_by("ann", "mill"))
  db.visits.insert("over", Visit { ..visit_by("ann", "weir"), status: released_by("hana") })
  db.readings.put(("mill", days_ago(0)), Reading { day: days_ago(0), level: 3 })
  db
}

fn visit_by(holder_id: Str, station_id: Str) -> Visit {
  Visit { station_id, holder_id, claimed_at: Moment.epoch(), band_name: "Low" }
}

fn released_by(by_id: Str) -> Status { :released(Release { by_id, at: Moment.epoch() }) }

fn put_reading(edit db: State, day: Date) {
  db.readings.put(("ford", day), Reading { day, level: 0.3 })
}

fn anns_measurement() -> Measurement { Measurement { finding: found(1), author_id: "ann" } }

// This numbers it rightly, so that the rule about numbers hides no other.
fn put_measurement(edit db: State, key: (Text, Text), measurement: Measurement) {
  entry_number = db.measurements.get(key)?.entry_number else (db.measurements.size() + 1)
  db.measurements.put(key, Measurement { ..measurement, entry_number })
}

fn amend(edit db: State, make_edit: fn(edit Measurement)) {
  _ = db.measurements.update(("ford", "1"), it => make_edit(edit it))
}

fn correction(by_id: Str, finding: Finding) -> Correction {
  Correction { by_id, day: days_ago(0), before: found(1), after: finding }
}

// Corrects Ann's measurement, with all the records of that which the rules ask for.
fn correct(edit db: State, finding: Finding, by_id: Str) {
  before = (db.measurements.get(("ford", "1")) else panic("it's in the example")).finding
  day = db.today(days_ago(0).start_of_day())
  db.corrections.put(("ford", "1", 1), Correction { by_id, day, before, after: finding })
  amend(edit db, it => {
    it.finding = finding
    if finding.taken_on != before.taken_on { it.fixed.taken_on = by_id == "hana" }
    if finding.level != before.level { it.fixed.level = by_id == "hana" }
    if finding.flow != before.flow { it.fixed.flow = by_id == "hana" }
  })
}

test "only a hydrologist changes a name, or names someone else" {
  expect is_allowed("bo", db => db.names.put("bo", "Bo"))
  expect not is_allowed("ann", db => db.names.put("bo", "Bo"))
  expect not is_allowed(each("ann", "bo"), db => db.names.put("ann", "Hana"))
  expect not is_allowed("ann", db => db.names.remove("ann"))
  expect is_allowed("hana", db => db.names.put(each("ann", "bo"), "Amy"))
}

// Returns whether Cy's invitation may stand, if it's from an account that's in this condition.
fn may_invite(role: Role, is_disabled: Bool) -> Bool {
  var tx = saved_state.fake_tx("hana", days_ago(0).start_of_day(), Role.hydrologist.rank())
  sender = members.add_account(edit tx, "ida", members.no_password(), database)
  members.set_role(edit tx, sender.id, role.rank(), members.allowed_by_app(), database)
  if is_disabled {
    members.disable(edit tx, sender.id, members.allowed_by_app(), database)
  }

  var db = State {}
  db.inviters.put("cy", sender.id)
  saved_state.run_rules(db, db, edit tx)
  tx.broken_rule is none
}

test "an unused invitation's sender is a hydrologist who can sign in" {
  (role, is_disabled) = (each(Role.all), each(false, true))
  expect may_invite(role, is_disabled) == (role is :hydrologist and not is_disabled)
  expect not is_allowed("hana", db => db.inviters.put("cy", "nobody"))
}

test "a stranger claims and measures nothing" {
  expect not is_allowed("", db => db.visits.put("new", visit_by("", "ford")))
}

test "only a hydrologist sets up a station, and none is deleted" {
  (id, lock) = (each("ford", "lock"), Station { name: "Lock", river: "Ash", bands: example_bands })
  expect is_allowed("hana", db => db.stations.put(id, lock))
  expect not is_allowed("ann", db => db.stations.put(id, lock))
  expect not is_allowed("hana", db => db.stations.remove("ford"))
}

fn change_channel(edit db: State, day: Date) {
  _ = db.stations.update("ford", it => { it.channel_changed_on = day })
}

test "no channel change is dated in the future" {
  expect is_allowed("hana", db => change_channel(edit db, days_ago(0)))
  expect not is_allowed("hana", db => change_channel(edit db, days_ago(-1)))
}

test "a change to a station touches no measurement or visit" {
  expect not is_allowed("hana", db => {
    _ = db.stations.update("mill", it => { it.months_counted = 6 })
    if each(false, true) {
      correct(edit db, found(2), "hana")
    } else {
      _ = db.visits.update("open", visit => { visit.status = released_by("hana") })
    }
  })
}

test "only a hydrologist sets the time zone" {
  expect is_allowed("hana", db => db.time_zone = "Europe/Oslo")
  expect not is_allowed("ann", db => db.time_zone = "Europe/Oslo")
}

test "only a hydrologist enters a reading, and never for a day to come" {
  expect is_allowed("hana", db => put_reading(edit db, days_ago(0)))
  expect not is_allowed("hana", db => put_reading(edit db, days_ago(-1)))
  expect not is_allowed("ann", db => put_reading(edit db, days_ago(0)))
  expect not is_allowed("ann", db => db.readings.remove(("ford", days_ago(1))))
}

test "a measurement is never deleted, or put in someone else's name" {
  hanas = Measurement { finding: found(1), author_id: "hana" }
  expect is_allowed("hana", db => put_measurement(edit db, ("ford", "2"), hanas))
  expect not is_allowed("hana", db => put_measurement(edit db, ("ford", "1"), hanas))
  expect not is_allowed("hana", db => put_measurement(edit db, ("ford", "2"), anns_measurement()))
  expect not is_allowed("hana", db => db.measurements.remove(("ford", "1")))
}

test "a measurement is numbered after all that were there, and keeps its number" {
  entry_number = each(0..4)
  hanas = Measurement { finding: found(1), author_id: "hana", entry_number }
  expect is_allowed("hana", db => db.measurements.put(("ford", "0"), hanas)) == (entry_number == 2)
  is_accepted = is_allowed("ann", db => {
    correct(edit db, found(2), "ann")
    amend(edit db, it => it.entry_number = entry_number)
  })

  expect is_accepted == (entry_number == 1)
}

test "only a hydrologist strikes out a measurement, or corrects someone else's" {
  allowed = each("ann", "hana")
  expect is_allowed(allowed, db => correct(edit db, found(2), allowed))
  expect not is_allowed("bo", db => correct(edit db, found(2), "bo"))

  struck_out = Measurement { ..anns_measurement(), is_struck_out: true }
  expect is_allowed("hana", db => put_measurement(edit db, ("ford", "1"), struck_out))
  expect not is_allowed("ann", db => put_measurement(edit db, ("ford", "1"), struck_out))
}

test "every correction is kept, with who made it, its day, and the values before and after" {
  expect not is_allowed("ann", db => amend(edit db, it => it.finding = found(2)))
  true_one = correction("hana", found(2))
  false_one = each(
    Correction { ..true_one, by_id: "ann" },
    Correction { ..true_one, day: days_ago(1) },
    Correction { ..true_one, before: found(3) },
    Correction { ..true_one, after: found(3) },
  )
  expect not is_allowed("hana", db => {
    correct(edit db, found(2), "hana")
    db.corrections.put(("ford", "1", 1), false_one)
  })
}

test "no correction is removed, rewritten or made up" {
  expect not is_allowed("hana", db => db.corrections.remove(("ford", "1", 0)))
  expect not is_allowed("hana", db => correct(edit db, found(1), "hana"))
  expect not is_allowed("hana", db => {
    correct(edit db, found(2), "hana")
    db.corrections.put(("ford", "1", each(0, 2)), correction("hana", found(2)))
  })
}

test "a measurement that was corrected before corrections were kept still says who did it" {
  expect not is_allowed("ann", db => amend(edit db, it => it.earlier_corrector_id = "hana"))
}

const each_value_fixed = [Fixed { taken_on: true }, Fixed { level: true }, Fixed { flow: true }]

// Ann's measurement has a flow of 3 here.
fn example_with(fixed: Fixed) -> State {
  var db = example_state()
  amend(edit db, it => it = Measurement { ..it, finding: gauged(3, 1), fixed })
  db
}

test "a value is fixed exactly when its last change was a hydrologist's" {
  (fixed, user_id) = (each(each_value_fixed), each("ann", "hana"))
  expect not is_allowed(user_id, db => amend(edit db, it => it.fixed = fixed))
  expect not is_allowed_from(
    example_with(fixed),
    user_id,
    db => amend(edit db, it => it.fixed = Fixed {}),
  )
  expect not is_allowed("hana", db => {
    correct(edit db, gauged(3, 2, age_in_days: 1), "hana")
    amend(edit db, it => it.fixed = fixed)
  })

  expect not is_allowed("hana", db => {
    put_measurement(edit db, ("ford", "2"), Measurement {
      finding: found(1),
      author_id: "hana",
      fixed,
    })
  })
}

test "only a hydrologist changes a fixed value, apart from a blank flow" {
  each_value_changed = [gauged(3, 1, age_in_days: 1), gauged(3, 2), found(1)]
  (fixed, changed) = (each(0..3), each(0..3))
  (before, finding) = (example_with(each_value_fixed[fixed]), each_value_changed[changed])
  expect is_allowed_from(before, "ann", db => correct(edit db, finding, "ann"))
    == (fixed != changed)
  expect is_allowed_from(before, "hana", db => correct(edit db, finding, "hana"))

  var cleared = example_state()
  amend(edit cleared, it => it.fixed.flow = true)
  expect is_allowed_from(cleared, "ann", db => correct(edit db, gauged(3, 1), "ann"))
}

test "only a hydrologist moves a measurement's date later" {
  var before = example_state()
  amend(edit before, it => it.finding = found(1, age_in_days: 1))
  user_id = each("ann", "hana")
  expect is_allowed_from(before, user_id, db => correct(edit db, found(1), user_id))
    == (user_id == "hana")
}

fn example_accepted() -> State {
  var db = example_with(Fixed {})
  amend(edit db, it => it.accepter_id = "ida")
  db
}

test "no acceptance stands for a new date, level or flow" {
  (user_id, is_ended) = (each("ann", "hana"), each(false, true))
  finding = each(gauged(3, 1, age_in_days: 1), gauged(3, 2), found(1))
  is_accepted = is_allowed_from(example_accepted(), user_id, db => {
    correct(edit db, finding, user_id)
    if is_ended { amend(edit db, it => it.accepter_id = none) }
  })

  expect is_accepted == is_ended
  accepted = Measurement { finding: found(1), author_id: "hana", accepter_id: "hana" }
  expect not is_allowed("hana", db => put_measurement(edit db, ("ford", "2"), accepted))
}

test "only a hydrologist accepts or withdraws, in their own name, and that changes nothing else" {
  expect is_allowed("hana", db => amend(edit db, it => it.accepter_id = "hana"))
  expect not is_allowed("hana", db => amend(edit db, it => it.accepter_id = "ida"))
  expect not is_allowed("ann", db => amend(edit db, it => it.accepter_id = "ann"))

  before = example_accepted()
  expect is_allowed_from(before, "hana", db => amend(edit db, it => it.accepter_id = none))
  expect not is_allowed_from(before, "ann", db => amend(edit db, it => it.accepter_id = none))
  expect not is_allowed_from(before, "hana", db => {
    amend(edit db, it => it = Measurement { ..it, is_struck_out: true, accepter_id: none })
  })
}

test "no measurement is dated in the future" {
  expect not is_allowed("hana", db => correct(edit db, found(1, age_in_days: -1), "hana"))
}

// The rules are run at midnight UTC, when it's still the day before in Lima.
test "a change of time zone leaves no reading or measurement in the future" {
  (keeps_todays_reading, keeps_todays_measurement) = (each(false, true), each(false, true))
  is_accepted = is_allowed("hana", db => {
    if not keeps_todays_reading { db.readings.remove(("mill", days_ago(0))) }
    db.time_zone = "America/Lima"
    if not keeps_todays_measurement { correct(edit db, found(1, age_in_days: 1), "hana") }
  })

  expect is_accepted == not (keeps_todays_reading or keeps_todays_measurement)
}

test "a change of time zone leaves no channel change in the future" {
  age = each(0, 1)
  var before = State {}
  before.stations.insert("ford", Station { name: "Ford", river: "Ash", bands: example_bands })
  change_channel(edit before, days_ago(age))
  expect is_allowed_from(before, "hana", db => db.time_zone = "America/Lima") == (age == 1)
}

test "a visit is claimed in your own name, and only its status changes afterward" {
  expect is_allowed("bo", db => db.visits.put("new", visit_by("bo", "ford")))
  expect not is_allowed("hana", db => db.visits.put("new", visit_by("bo", "ford")))
  expect not is_allowed(each("bo", "hana"), db => db.visits.put("open", visit_by("bo", "mill")))
  expect not is_allowed("hana", db => db.visits.remove("open"))
}

fn may_set_status(user_id: Str, visit_id: Str, status: Status) -> Bool {
  is_allowed(user_id, db => _ = db.visits.update(visit_id, visit => { visit.status = status }))
}

test "only its holder or a hydrologist releases a claim, and it's never reopened" {
  expect may_set_status("ann", "open", released_by("ann"))
  expect may_set_status("hana", "open", released_by("hana"))
  expect not may_set_status("bo", "open", released_by("bo"))
  expect not may_set_status("hana", "open", released_by("ann"))
  expect not is_allowed("ann", db => {
    _ = db.visits.update("open", visit => { visit.status = released_by("ann") })
    _ = db.visits.update(each("earlier", "over"), visit => { visit.status = :open })
  })
}

test "a station is only claimed while it's in an unfinished band" {
  expect not is_allowed("bo", db => db.visits.put("new", visit_by("bo", each("weir", "nowhere"))))
}

test "a station never has two open claims" {
  expect not is_allowed("bo", db => db.visits.put("new", visit_by("bo", "mill")))
}

// Saves a measurement for Ann's open visit, which is to the mill.
fn record(edit db: State, user_id: Str, station_id: Str = "mill", status: Status = :measured) {
  put_measurement(edit db, (station_id, "open"), Measurement {
    finding: found(1),
    author_id: user_id,
  })

  _ = db.visits.update("open", visit => { visit.status = status })
}

test "only its holder enters a visit's measurement, and only a hydrologist one with no visit" {
  expect is_allowed("ann", db => record(edit db, "ann"))
  other = each("bo", "hana")
  expect not is_allowed(other, db => record(edit db, other))
  expect not is_allowed("ann", db => record(edit db, "ann", station_id: "ford"))
  expect not is_allowed("ann", db => record(edit db, "ann", status: :open))
  expect not is_allowed("ann", db => put_measurement(edit db, ("ford", "2"), anns_measurement()))
  expect not may_set_status(other, "open", :measured)

  // A hydrologist can't slip one in beside the visit, either.
  expect not is_allowed("hana", db => record(edit db, "hana", each("mill", "ford"), status: :open))
}

// The mill's river is in High, which needs three.
test "no claim comes with the measurement that finishes its band" {
  (already, high) = (each(1, 2), Measurement { finding: found(3), author_id: "ann" })
  var before = example_state()
  for i in 0..already { put_measurement(edit before, ("mill", "{i}"), high) }
  is_accepted = is_allowed_from(before, "ann", db => {
    record(edit db, "ann")
    put_measurement(edit db, ("mill", "open"), high)
    db.visits.put("z", visit_by("ann", "mill"))
  })

  expect is_accepted == (already == 1)
}

fn may_record(station_id: Str, visit_id: Str) -> Bool {
  is_allowed("ann", db => {
    put_measurement(edit db, (station_id, visit_id), anns_measurement())
    _ = db.visits.update(visit_id, visit => { visit.status = :measured })
  })
}

test "a visit takes no result once its holder has claimed the station again" {
  expect may_record("weir", "over") and not may_record("mill", "earlier")
}

test "a new visit comes after its holder's others to that station" {
  id = each("a", "z")
  is_accepted = is_allowed("ann", db => {
    _ = db.visits.update("open", visit => { visit.status = released_by("ann") })
    db.visits.put(id, visit_by("ann", "mill"))
  })

  expect is_accepted == (id == "z")
}

test "a visit doesn't give a second measurement at another station" {
  expect not is_allowed("ann", db => {
    record(edit db, "ann")
    record(edit db, "ann", station_id: "ford")
  })
}

test "a visit isn't measured without a measurement" {
  expect not may_set_status("ann", each("open", "over"), :measured)
}

test "a new visit doesn't take over a measurement that's already there" {
  expect not is_allowed("ann", db => db.visits.put("1", visit_by("ann", "ford")))
}

test "a reading is saved under its own day" {
  misplaced = Reading { day: days_ago(0), level: 0.3 }
  expect not is_allowed("hana", db => db.readings.put(("ford", days_ago(each(1, 2))), misplaced))
}
