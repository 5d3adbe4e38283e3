// Takes generated steps on the real server, and on a plain model of NOTES.md, which shares none of
// its code. After each step, they have to agree on whether it was accepted and on what's shown.
import calls { Edit, Seen }
import server/scenarios { Reply, TestClient, kill, start, wait }
import ../share/bands { Level }
import ../share/gaps { Reading }
import ../share/ratings { Flow, Tolerance }
import ./helpers {
  add_station, claiming, days_ago, example_setup, found, hydrologist, id_of, joined, waiting_for,
}
import ./jobs
import ./main { play }
import ./measurements { Gauging, ListedCorrection, Recorded }
import ./people
import ./readings { Entry }
import ./roles { Role }
import ./stations { Setup }
import ./surveys
import ./visit_log
import ./visits
import ./rows
import ./rows { Finding }

// ## The steps

type Person = ann | bo | hana
type Place = ford | weir

// These are at the edges of the example's bands. A level that's in no band needs nothing.
table Water | level: Level | band: Str | needed: Int {
  low       | 0.499        | "Low"     | 2
  middle    | 0.5          | "Middle"  | 1
  between   | 1.2          | ""        | 0
  high      | 2            | "High"    | 3
}

table Zone | title: Str         | hours_ahead: Int {
  utc      | "UTC"              | 0
  auckland | "Pacific/Auckland" | 13
  honolulu | "Pacific/Honolulu" | -10
}

// The last two are the last day of the year that's looked back on, and of a measurement's 24
// months.
table When  | age: Int {
  today     | 0
  yesterday | 1
  tomorrow  | -1
  last_year | 364
  long_ago  | 729
}

table Discharge | flow: Flow? {
  blank         | none
  small         | 3.2
  large         | 32
}

table Curve | lines: Str           | tolerance: Tolerance {
  unrated   | ""                   | 10
  steep     | "0.5, 3.2\n2, 32"    | 10
  flat      | "0.499, 3\n1.2, 3.5" | 7
}

// This is worked out by hand.
table is_off(curve: Curve, water: Water, discharge: Discharge) -> Bool {
  :steep | :middle         | :large           => true
  :steep | :between        | :small or :large => true
  :steep | :high           | :small           => true
  :flat  | :low or :middle | :large           => true
  :flat  | :between        | :small or :large => true
  _      | _               | _                => false
}

table Allowance | days: rows.Days? {
  unlimited     | none
  one_day       | 1
  most          | 364
}

type Setting = rating(Curve) | allowance(Allowance) | channel(When?) | toggle_retired

table Move | days: Int {
  earlier  | -1
  later    | 1
}

// A correction leaves a value alone where this has none.
data Typed { move: Move?, water: Water?, discharge: Discharge?, has_note: Bool? }

// A step that takes a u8 is about the visit or the measurement that's that many from the newest.
type Step =
  | read(Place, Water?, When)
  | take_job(Person, Place)
  | release(Person, u8)
  | record(Person, u8, Water, Discharge, When)
  | go_on(Person, u8, Water, Discharge, When)
  | add(Place, Water, Discharge, When)
  | correct(Person, u8, Typed)
  | toggle_struck_out(u8)
  | accept(Person, u8)
  | withdraw(Person, u8)
  | set(Person, Place, Setting)
  | toggle_anns_role
  | set_zone(Zone)
  | wait_ten_hours
  | restart

type Steps = List<Step> where it.size <= 30

// ## The model
// Its days are counted from the one on which a scene begins.

type Ending = open | released | closed | measured
data Trip { id: Text, place: Place, holder: Person, hour: Int, band: Text, ending: Ending = :open }
data Values { water: Water, day: Int, discharge: Discharge = :blank, has_note: Bool = false }
data Amendment { by: Person, was_hydrologist: Bool, day: Int, before: Values, after: Values }

data Found {
  id: Text,
  place: Place,
  author: Person,
  values: Values,
  amendments: List<Amendment> = [],
  is_struck_out: Bool = false,
  accepted_after: Size? = none,  // This is how many amendments it had when it was accepted.
}

data Settings {
  curve: Curve = :unrated,
  allowance: Allowance = :unlimited,
  channel_day: Int? = none,
  is_retired: Bool = false,
}

data ListedJob { place: Place, band: Text, needs: Int, seen: Int, read: Int }

data Model {
  hour: Int = 9,
  zone: Zone = :utc,
  is_ann_promoted: Bool = false,
  settings: List<Settings> = [Settings {}, Settings {}],
  readings: Map<(Place, Int), Water> = Map(),
  trips: List<Trip> = [],
  measured: List<Found> = [],
}

fn day_at(hour: Int, zone: Zone) -> Int { (hour + zone.hours_ahead).floor_div(24) }

fn Model.today(self) -> Int { day_at(@hour, @zone) }

fn Model.is_hydrologist(self, person: Person) -> Bool {
  person is :hana or (person is :ann and @is_ann_promoted)
}

fn Found.undoes<T: Equal>(self, typed: Values, value: fn(Values) -> T) -> Bool {
  last_change = @amendments.last_where(it => value(it.before) != value(it.after))
  value(typed) != value(@values) and last_change?.was_hydrologist == true
}

fn Model.may_correct(self, person: Person, chosen: Found, typed: Values) -> Bool {
  today = @today()
  claim_day = @trips.first_where(it => it.id == chosen.id).map(it => day_at(it.hour, @zone))
  is_before_claim = claim_day is some(day) and typed.day < day <= today
  if typed.day != chosen.values.day and (typed.day > today or is_before_claim) { return false }
  if @is_hydrologist(person) { return true }
  person == chosen.author
    and typed.day <= chosen.values.day
    and not chosen.undoes(typed, it => it.day)
    and not chosen.undoes(typed, it => it.water)
    and (chosen.values.discharge is :blank or not chosen.undoes(typed, it => it.discharge))
}

fn Model.at(self, place: Place) -> Settings { @settings[Int(place)] }

fn Found.is_accepted(self) -> Bool {
  since = @accepted_after else return false
  @amendments[since..].all(it => Values { ..it.before, has_note: it.after.has_note } == it.after)
}

fn Model.is_new_channel(self, it: Found) -> Bool {
  it.values.day >= (@at(it.place).channel_day else it.values.day)
}

fn Model.is_queried(self, it: Found) -> Bool {
  is_off(@at(it.place).curve, it.values.water, it.values.discharge)
    and @is_new_channel(it)
    and not it.is_accepted()
}

fn Model.last_day(self, it: Found) -> Int? {
  if it.values.discharge is :blank {
    it.values.day + (try @at(it.place).allowance.days)
  } else {
    none
  }
}

fn Model.is_in_use(self, it: Found) -> Bool {
  not it.is_struck_out and @today() - it.values.day < 730 and @is_new_channel(it)
}

// Returns how many count toward the band, and how many are queried in it.
fn Model.tally(self, place: Place, water: Water) -> (Int, Int) {
  today = @today()
  there = @measured.filter(it => it.place == place and it.values.water == water and @is_in_use(it))
  queried = there.count(it => @is_queried(it))
  (there.size - queried - there.count(it => (@last_day(it) else today) < today), queried)
}

fn Model.to_check(self, person: Person) -> List<Found> {
  @measured
    .filter(it => it.values.discharge is :blank or @is_queried(it))
    .filter(it => @is_in_use(it) and not @at(it.place).is_retired)
    .filter(it => it.author == person or @is_hydrologist(person))
    .sorted_by(it => (it.values.day, Int(it.place), it.id[..]))
}

fn Model.job_at(self, place: Place) -> ListedJob? {
  today = @today()
  water = @readings.get((place, today)) else try @readings.get((place, today - 1))
  (counted, _) = @tally(place, water)
  is_claimed = @trips.any(it => it.place == place and it.ending is :open)
  if counted >= water.needed or is_claimed or @at(place).is_retired { return none }
  ListedJob {
    place,
    band: water.band,
    needs: water.needed - counted,
    seen: @readings.count((key, it) => key.0 == place and today - key.1 < 365 and it == water),
    read: @readings.count((key, _) => key.0 == place and today - key.1 < 365),
  }
}

// Returns what was last found at a job, claimed or not, if that's outside its band.
fn Model.warning_at(self, place: Place) -> Reading? {
  today = @today()
  read_on = if @readings.has((place, today)) { today } else { today - 1 }
  water = try @readings.get((place, read_on))
  if @tally(place, water).0 >= water.needed or @at(place).is_retired { return none }

  // `measured` is in the order that they were entered.
  there = @measured.filter(it => it.place == place and not it.is_struck_out)
  for day in reverse read_on..=today {
    last = (there.last_where(it => it.values.day == day) else continue).values.water
    return if last == water { none } else { Reading { day: days_ago(-day), level: last.level } }
  }

  none
}

fn Model.jobs(self) -> List<ListedJob> {
  listed = Place.all.filter_map(place => @job_at(place))
  [first, second] = listed else return listed
  (share, second_share) = (first.seen * second.read, second.seen * first.read)
  is_reversed = second_share < share or (second_share == share and second.needs > first.needs)
  if is_reversed { listed.reversed() } else { listed }
}

// ## Both at once

data Team { clients: List<TestClient>, station_ids: List<Text> }

fn Team.hana(self) -> read TestClient { @clients[Int(Person.hana)] }

fn Team.id_of(self, place: Place) -> Str { @station_ids[Int(place)] }

fn name_of(place: Place) -> rows.PlaceName {
  if place is :ford { "Ford" } else { "Weir" }
}

fn Values.finding(self) -> Finding {
  Finding {
    ..found(@water.level, -@day),
    flow: @discharge.flow,
    note: if @has_note { "Weedy" } else { "" },
  }
}

fn Team.shown(self, it: Found) -> Recorded {
  Recorded {
    id: it.id,
    station_id: @id_of(it.place),
    finding: it.values.finding(),
    is_struck_out: it.is_struck_out,
  }
}

fn Team.seeing(self, chosen: Found) -> Seen<Gauging> {
  listed = @hana().send(Server.measurements.at_station(@id_of(chosen.place)))
  Seen.of(
    listed.first_where(it => it.recorded.id == chosen.id)?.gauging
      else panic("a measurement is missing")
  )
}

fn Settings.setup(self, place: Place) -> Setup {
  Setup {
    ..example_setup(name_of(place)),
    is_retired: @is_retired,
    rating_lines: @curve.lines,
    tolerance: @curve.tolerance,
    days_for_flow: @allowance.days,
    channel_changed_on: @channel_day.map(day => days_ago(-day)),
  }
}

// Returns `is_allowed`, once the server has agreed. A 500 is never a refusal.
fn agrees(reply: Reply, is_allowed: Bool) -> Bool {
  expect if is_allowed { reply.status() == 200 } else { reply.status() is 400 | 403 }
  is_allowed
}

fn from_newest(count: Size, back: u8) -> Int? {
  if count == 0 { none } else { count - 1 - Int(back) % count }
}

fn take_step(edit model: Model, team: Team, step: Step) {
  today = model.today()
  match step {
    :read(place, water, when) => {
      (day, station_id) = (today - when.age, Text(team.id_of(place)))
      seen = team.hana().send(Server.readings.sheet(days_ago(-day))).entries
      blank = seen.map(it => Entry { ..it, level: none })
      change =
        Edit.of(if day > today { blank } else { seen }, [Entry { station_id, level: water?.level }])
      reply = team.hana().post_call(Server.readings.save(days_ago(-day), change))
      if agrees(reply, not model.at(place).is_retired and (day <= today or water is none)) {
        match water {
          some(it) => model.readings[(place, day)] = it
          none => _ = model.readings.swap_remove((place, day))
        }
      }
    }
    :take_job(person, place) => {
      job = model.job_at(place)
      reply =
        team.clients[Int(person)].post_call(claiming(team.id_of(place), job?.band else "High"))
      if agrees(reply, job is not none) { add_trip(edit model, team, person, place) }
    }
    :release(person, back) => {
      is_hydrologist = model.is_hydrologist(person)
      edit trip = model.trips[from_newest(model.trips.size, back) else return]
      reply = team.clients[Int(person)].post_call(Server.visits.release(trip.id))
      if agrees(reply, trip.ending is :open and (person == trip.holder or is_hydrologist)) {
        trip.ending = :released
      }
    }
    :record(person, back, water, discharge, when)
        | :go_on(person, back, water, discharge, when) => {
      position = from_newest(model.trips.size, back) else return
      (trip, day) = (copy model.trips[position], today - when.age)
      (client, values) = (team.clients[Int(person)], Values { water, day, discharge })
      goes_on = step is :go_on(..)
      reply = if goes_on {
        client.post_call(Server.visits.record_and_claim(trip.id, values.finding()))
      } else {
        client.post_call(Server.visits.record(trip.id, values.finding()))
      }

      is_in_time = day_at(trip.hour, model.zone) <= day <= today
      if agrees(reply, person == trip.holder and trip.ending is :open | :released and is_in_time) {
        model.trips[position].ending = :measured
        model.measured.push(Found { id: trip.id, place: trip.place, author: person, values })
        if goes_on { add_trip(edit model, team, person, trip.place) }
      }
    }
    :add(place, water, discharge, when) => {
      day = today - when.age
      values = Values { water, day, discharge }
      reply = team.hana().post_call(Server.measurements.add(team.id_of(place), values.finding()))
      if agrees(reply, day <= today) {
        listed = team.hana().send(Server.measurements.at_station(team.id_of(place)))
        id = listed.map(it => it.recorded.id).max() else panic("a measurement is missing")
        model.measured.push(Found { id, place, author: :hana, values })
      }
    }
    :correct(person, back, typed) =>
      correct(edit model, team, person, from_newest(model.measured.size, back) else return, typed)
    :toggle_struck_out(back) => {
      edit chosen = model.measured[from_newest(model.measured.size, back) else return]
      seen = team.shown(chosen)
      chosen.is_struck_out = not chosen.is_struck_out
      team.hana().send(Server.measurements.set_struck_out(Seen.of(seen), chosen.is_struck_out))
    }
    :accept(person, back) => {
      position = from_newest(model.measured.size, back) else return
      chosen = copy model.measured[position]
      reply = team.clients[Int(person)].post_call(Server.measurements.accept(team.seeing(chosen)))
      if agrees(reply, model.is_hydrologist(person) and model.is_queried(chosen)) {
        model.measured[position].accepted_after = chosen.amendments.size
      }
    }
    :withdraw(person, back) => {
      is_hydrologist = model.is_hydrologist(person)
      edit chosen = model.measured[from_newest(model.measured.size, back) else return]
      withdrawing = Server.measurements.withdraw_acceptance(team.seeing(chosen))
      reply = team.clients[Int(person)].post_call(withdrawing)
      if agrees(reply, is_hydrologist and chosen.is_accepted()) { chosen.accepted_after = none }
    }
    :set(person, place, setting) => {
      var typed = model.at(place)
      match setting {
        :rating(curve) => typed.curve = curve
        :allowance(allowance) => typed.allowance = allowance
        :channel(when) => typed.channel_day = when.map(it => today - it.age)
        :toggle_retired => typed.is_retired = not typed.is_retired
      }

      change =
        Edit.of(team.hana().send(Server.stations.setup(team.id_of(place))), typed.setup(place))
      reply = team.clients[Int(person)].post_call(Server.stations.update(team.id_of(place), change))
      if agrees(reply, model.is_hydrologist(person) and (typed.channel_day else today) <= today) {
        model.settings[Int(place)] = typed
      }
    }
    :toggle_anns_role => {
      model.is_ann_promoted = not model.is_ann_promoted
      role: Role = if model.is_ann_promoted { :hydrologist } else { :technician }
      _ = team.hana().send(Server.people.set_role(id_of(team.hana(), "ann"), role))
    }
    :set_zone(zone) => {
      day = day_at(model.hour, zone)
      is_all_past = model.readings.all((key, _) => key.1 <= day)
        and model.measured.all(it => it.values.day <= day)
        and model.settings.all(it => (it.channel_day else day) <= day)
      reply = team.hana().post_call(Server.readings.set_time_zone(zone.title))
      if agrees(reply, is_all_past) { model.zone = zone }
    }
    :wait_ten_hours => {
      wait(10h)
      model.hour += 10
    }
    :restart => {
      kill()
      start([])
    }
  }
}

// This does nothing unless the place is a job that nobody has claimed.
fn add_trip(edit model: Model, team: Team, person: Person, place: Place) {
  job = model.job_at(place) else return
  id = copy team.hana().send(Server.visit_log.latest())[0].id
  for edit trip in model.trips {
    is_theirs = trip.holder == person and trip.place == place
    if is_theirs and trip.ending is :released { trip.ending = :closed }
  }

  model.trips.push(Trip { id, place, holder: person, hour: model.hour, band: job.band })
}

fn correct(edit model: Model, team: Team, person: Person, position: Int, typed: Typed) {
  chosen = copy model.measured[position]
  (station_id, before) = (team.id_of(chosen.place), chosen.values)
  after = Values {
    water: typed.water else before.water,
    day: before.day + (typed.move?.days else 0),
    discharge: typed.discharge else before.discharge,
    has_note: typed.has_note else before.has_note,
  }

  change = Edit.of(before.finding(), after.finding())
  reply =
    team.clients[Int(person)].post_call(Server.measurements.correct(station_id, chosen.id, change))
  if agrees(reply, model.may_correct(person, chosen, after)) and after != before {
    made = Amendment {
      by: person,
      was_hydrologist: model.is_hydrologist(person),
      day: model.today(),
      before,
      after,
    }

    model.measured[position].values = after
    model.measured[position].amendments.push(made)
  }

  expect team.clients[Int(Person.bo)].send(
    Server.measurements.history(station_id, chosen.id)
  ).corrections
    == model.measured[position].amendments.reversed().map(it => ListedCorrection {
      by: if it.by is :hana { "Hydrologist" } else { it.by.name },
      day: days_ago(-it.day),
      before: it.before.finding(),
      after: it.after.finding(),
    })
}

fn compare(model: Model, team: Team) {
  ann = team.clients[Int(Person.ann)]
  board = ann.send(Server.jobs.board())
  expect board.today == days_ago(-model.today())
  expect board.jobs.map(job => ListedJob {
    place: if job.survey.id == team.id_of(:ford) { :ford } else { :weir },
    band: job.gap.band.name,
    needs: job.gap.remaining(),
    seen: job.gap.days_seen,
    read: job.survey.days_read,
  }) == model.jobs()

  for i, survey in ann.send(Server.surveys.all()) {
    expect survey.gaps.map(gap => (Int(gap.counted), Int(gap.queried)))
      == [Water.low, :middle, :high].map(water => model.tally(Place.all[i], water))
    expect survey.found_instead == model.warning_at(Place.all[i])
  }

  expect waiting_for(ann).map(it => (it.listed.recorded, it.last_day)) == model.to_check(:ann)
    .map(it => (team.shown(it), model.last_day(it).map(day => days_ago(-day))))

  under_way = model.trips.filter(it => it.ending is :open).sorted_by(it => Int(it.place))
  expect board.claimed.map(it => it.open_claim?.visit_id) == under_way.map(it => some(it.id))

  logged = ann.send(Server.visit_log.latest()).reversed()
  expect logged.map(it => match it.outcome {
    :open => Ending.open
    :released(_) => :released
    :measured(_) => :measured
  }) == model.trips.map(it => if it.ending is :closed { :released } else { it.ending })

  expect logged.map(it => Text(it.band_name)) == model.trips.map(it => it.band)
  expect logged.map(it => it.may_record)
    == model.trips.map(it => it.holder is :ann and it.ending is :open | :released)

  noticed = ann.send(Server.visit_log.lately_released())
  expect noticed.all(notice => model.trips.any(it => it.id == notice.id and it.ending is :released))
}

// So that a short list of steps has jobs and visits to work with.
const opening: List<Step> = [
  :read(:ford, :middle, :today),
  :read(:weir, :low, :today),
  :read(:weir, :high, :last_year),
  :add(:weir, :low, :blank, :long_ago),
  :take_job(:ann, :ford),
  :release(:hana, 0),
  :take_job(:ann, :ford),
]

fn play_steps(steps: [Step]) {
  play(() => {
    hana = hydrologist()
    team = Team {
      clients: [joined("ann"), joined("bo"), copy hana],
      station_ids: Place.all.map(place => add_station(hana, name_of(place))),
    }

    var model = Model {}
    for step in opening + steps {
      take_step(edit model, team, step)
      compare(model, team)
    }
  })
}

test "the server agrees with a plain model of the fieldwork" (steps: Steps) with scenarios {
  set_time_limit(5m)
  play_steps(steps)
}

type Turn = by_ann(Typed) | by_hana(Typed) | toggle_anns_role
type Turns = List<Turn> where it.size <= 20

// Those steps seldom correct one measurement twice. Here Ann enters hers two days after her claim,
// so that its date has room to move.
test "the server agrees with the model on a run of corrections" (turns: Turns) with scenarios {
  set_time_limit(5m)
  entered = List.filled(5, Step.wait_ten_hours) + [Step.record(:ann, 0, :high, :blank, :yesterday)]
  play_steps(
    entered + turns.map(turn => match turn {
      :by_ann(typed) => Step.correct(:ann, 0, typed)
      :by_hana(typed) => :correct(:hana, 0, typed)
      :toggle_anns_role => :toggle_anns_role
    })
  )
}

type Check = set(Setting) | correct(Typed) | accept | withdraw | toggle_struck_out | wait_ten_hours
type Checks = List<Check> where it.size <= 20

// Nor do they often query a measurement and then go on with it. Here Ann's begins as accepted.
test "the server agrees with the model on a run of checks" (checks: Checks) with scenarios {
  set_time_limit(5m)
  accepted: List<Step> = [
    :set(:hana, :ford, :rating(:steep)),
    :set(:hana, :ford, :allowance(:one_day)),
    :record(:ann, 0, :middle, :large, :today),
    :accept(:hana, 0),
  ]
  play_steps(
    accepted + checks.map(check => match check {
      :set(setting) => Step.set(:hana, :ford, setting)
      :correct(typed) => :correct(:hana, 0, typed)
      :accept => :accept(:hana, 0)
      :withdraw => :withdraw(:hana, 0)
      :toggle_struck_out => :toggle_struck_out(0)
      :wait_ten_hours => :wait_ten_hours
    })
  )
}

type Leg = go_on(u8, Water, Discharge) | read(Water?) | release | take_job(Person) | wait_ten_hours
type Legs = List<Leg> where it.size <= 20

// Nor do they often go on twice in a row. Here Ann has just gone on, with the river in High.
test "the server agrees with the model on an outing of several measurements" (legs: Legs)
    with scenarios {
  set_time_limit(5m)
  begun: List<Step> = [
    :set(:hana, :ford, :rating(:steep)),
    :read(:ford, :high, :today),
    :go_on(:ann, 0, :high, :large, :today),
  ]
  play_steps(
    begun + legs.map(leg => match leg {
      :go_on(back, water, discharge) => Step.go_on(:ann, back % 2, water, discharge, :today)
      :read(water) => :read(:ford, water, :today)
      :release => :release(:hana, 0)
      :take_job(person) => :take_job(person, :ford)
      :wait_ten_hours => :wait_ten_hours
    })
  )
}

type Event =
  | add(Water, When)
  | record(u8, Water)
  | hand_to_bo
  | bo_goes_on(Water)
  | correct(u8, Typed)
  | toggle_struck_out(u8)
  | wait_ten_hours
  | restart

type Events = List<Event> where it.size <= 12

// Nor do they often measure one station several times in a day. Here Ann holds Ford for High.
test "the server agrees with the model on a run of measurements at one job" (events: Events)
    with scenarios {
  set_time_limit(5m)
  play_steps(
    [Step.read(:ford, :high, :today)] + events.flat_map(event => match event {
      :add(water, when) => [Step.add(:ford, water, :blank, when)]
      :record(back, water) => [Step.record(:ann, back % 3, water, :blank, :today)]
      :hand_to_bo => [Step.release(:hana, 0), :take_job(:bo, :ford)]
      :bo_goes_on(water) => [Step.go_on(:bo, 0, water, :blank, :today)]
      :correct(back, typed) => [Step.correct(:hana, back, typed)]
      :toggle_struck_out(back) => [Step.toggle_struck_out(back)]
      :wait_ten_hours => [Step.wait_ten_hours]
      :restart => [Step.restart]
    })
  )
}
