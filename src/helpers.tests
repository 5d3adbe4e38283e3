// What the server's tests share. They import this and `play`, and never each other.
//
// `Server.FILE.NAME(…)` makes the call that the page would. A client's `send` sends it and returns
// the result, or fails as it would on the page. `post_call` returns the whole reply.
import calls { Edit, Seen }
import test_tabs { BrowserTab, css }
import time { Date }
import server/scenarios {
  Checkpoint, TestClient, anonymous, as_user, becomes_true, checkpoint, last_as_reply,
}
import ../share/bands { Band, Level, Needed, example_bands }
import ../share/ratings { Flow }
import ./account
import ./jobs
import ./measurements { Gauging, Recorded }
import ./people
import ./readings { Entry }
import ./reset
import ./roles { Role }
import ./rows { Days, Finding, PlaceName }
import ./stations { Setup }
import ./surveys
import ./to_check { ToCheck }
import ./visits { Offer }

// ## People

// The settings in `play` add the first hydrologist.
pub fn hydrologist() -> TestClient { signed_in("admin") }

pub fn signed_in(name: Str) -> TestClient {
  signing_in = Server.account.sign_in("{name}@example.com", "a-password")
  as_user(name).with_login(anonymous().post_call(signing_in))
}

pub fn sign_in_by_form(tab: BrowserTab, name: Str, password: Str) {
  tab.type("Email", "{name}@example.com")
  tab.type("Password", password)
  tab.click("Sign in")
}

// Returns the code in the newest mail to them, which starts with a link that ends in it.
pub fn mailed_code(name: Str, since: Checkpoint) -> Text {
  to_them: Text = "MAIL {name.lower_ascii()}@example.com"
  expect becomes_true(20s, () => not since.outgoing_calls(to_them).is_empty())
  line = copy last_as_reply(since.outgoing_calls(to_them)).body.lines()[0]
  Text(line.cut('#').1 else panic("that's no link"))
}

// Returns the code in the link.
pub fn invite(sender: TestClient, name: Str, role: Role = :technician) -> Text {
  since = checkpoint()
  sender.send(Server.people.invite(name, "{name}@example.com", role))
  mailed_code(name, since)
}

pub fn joins_by(code: Str) -> Bool {
  anonymous().post_call(Server.reset.set_password(code, "a-password")).status() == 200
}

// Returns someone whom the hydrologist has invited, and their account's id.
pub fn invited(name: Str, role: Role = :technician) -> (TestClient, Text) {
  hana = hydrologist()
  expect joins_by(invite(hana, name, role))
  (signed_in(name), id_of(hana, name))
}

pub fn joined(name: Str) -> TestClient { invited(name).0 }

pub fn id_of(staff: TestClient, name: Str) -> Text {
  everyone = staff.send(Server.people.list())
  copy (everyone.first_where(it => it.email == "{name}@example.com") else panic("not listed")).id
}

// ## Stations and readings

// Counts back from the day on which a scene begins.
pub fn days_ago(count: Int) -> Date {
  Date.of(2027, 3, 1)?.plus_days(-count) else panic("that's a date")
}

pub const example_lines = "0.200, 0\n1.000, 4\n2.000, 16"

pub fn example_setup(name: PlaceName) -> Setup {
  Setup { name, river: "Ash", bands: example_bands }
}

// Returns its id.
pub fn add_station(hana: TestClient, name: PlaceName) -> Text {
  hana.send(Server.stations.add(example_setup(name)))
}

// Adds Weir 10 to Weir 39, of which the last five are on the sheet's second page.
pub fn add_thirty_weirs(hana: TestClient) {
  for number in 10..40 {
    _ = add_station(hana, PlaceName.of("Weir {number}") else panic("too long"))
  }
}

// Changes the station's setup, from how it now stands.
pub fn change_setup(hana: TestClient, station_id: Str, make_edit: fn(edit Setup)) {
  seen = hana.send(Server.stations.setup(station_id))
  var typed = copy seen
  make_edit(edit typed)
  _ = hana.send(Server.stations.update(station_id, Edit.of(seen, typed)))
}

// Enters one station's reading, for today unless a day is given.
pub fn read_gauge(hana: TestClient, station_id: Str, level: Level?, day: Date? = none) {
  seen = hana.send(Server.readings.sheet(day))
  typed = seen.entries.map(it => if it.station_id == station_id {
    Entry { station_id, level }
  } else {
    it
  })

  _ = hana.send(Server.readings.save(seen.day, Edit.of(seen.entries, typed)))
}

// Adds Ford, with the river in its band High, and returns its id.
pub fn ford_in_flood(hana: TestClient) -> Text {
  ford = add_station(hana, "Ford")
  read_gauge(hana, ford, 2.5)
  ford
}

// Adds a Ford whose bands Low and High meet at 1 m. Low needs two, and the river is at 1.5 m.
pub fn two_band_ford(hana: TestClient, high_needs: Needed = 2) -> Text {
  drawn: List<Band> = [
    Band { id: 1, name: "Low", from: none, below: 1, needed: 2 },
    Band { id: 2, name: "High", from: 1, below: none, needed: high_needs },
  ]
  ford = hana.send(Server.stations.add(Setup { name: "Ford", river: "Ash", bands: drawn }))
  read_gauge(hana, ford, 1.5)
  ford
}

// Adds that Ford with a rating, which expects 10 m³/s at 1.5 m.
pub fn rated_ford(hana: TestClient, high_needs: Needed = 2, days_for_flow: Days? = 14) -> Text {
  ford = two_band_ford(hana, high_needs)
  change_setup(hana, ford, it => it = Setup { ..it, rating_lines: example_lines, days_for_flow })
  ford
}

// ## Measurements

// This has no flow yet.
pub fn found(level: Level, age_in_days: Int = 0) -> Finding {
  Finding { taken_on: days_ago(age_in_days), level, flow: none }
}

pub fn gauged(flow: Flow?, level: Level = 1.5, age_in_days: Int = 0) -> Finding {
  Finding { ..found(level, age_in_days), flow }
}

pub fn add_all(hana: TestClient, station_id: Str, findings: [Finding]) {
  for finding in findings { hana.send(Server.measurements.add(station_id, finding)) }
}

pub fn findings_at(client: TestClient, station_id: Str) -> List<Finding> {
  client.send(Server.measurements.at_station(station_id)).map(it => it.recorded.finding)
}

pub fn newest_at(client: TestClient, station_id: Str) -> Recorded {
  copy client.send(Server.measurements.at_station(station_id))[0].recorded
}

pub fn seeing_newest(client: TestClient, station_id: Str) -> Seen<Gauging> {
  Seen.of(client.send(Server.measurements.at_station(station_id))[0].gauging)
}

// Corrects the station's newest measurement, from how it now stands.
pub fn change_newest(client: TestClient, station_id: Str, make_edit: fn(edit Finding)) {
  seen = newest_at(client, station_id)
  var typed = copy seen.finding
  make_edit(edit typed)
  _ = client.send(Server.measurements.correct(station_id, seen.id, Edit.of(seen.finding, typed)))
}

pub fn accept_newest(hana: TestClient, station_id: Str) {
  hana.send(Server.measurements.accept(seeing_newest(hana, station_id)))
}

// Returns how many measurements count in each band, from the lowest up.
pub fn counted_at(client: TestClient, station_id: Str) -> List<Size> {
  client.send(Server.surveys.one(station_id)).gaps.map(gap => gap.counted)
}

// Returns the list, once the menu's number has agreed with it.
pub fn waiting_for(client: TestClient) -> List<ToCheck> {
  waiting = client.send(Server.to_check.list())
  expect client.send(Server.to_check.count()) == waiting.size
  waiting
}

// ## Jobs and visits

pub fn job_names(client: TestClient) -> List<Text> {
  client.send(Server.jobs.board()).jobs.map(job => Text(job.survey.station.name))
}

pub fn claiming(station_id: Str, band_name: Str = "High") -> calls.ExportCall<Text> {
  Server.visits.claim_job(Seen.of(Offer { station_id, band_name }))
}

pub fn holder_of(client: TestClient, station_id: Str) -> Text? {
  client.send(Server.surveys.one(station_id)).open_claim?.holder
}

// Claims the station for High, and enters what was found.
pub fn enter_result(client: TestClient, station_id: Str, finding: Finding) {
  client.send(Server.visits.record(client.send(claiming(station_id)), finding))
}

// Returns the new visit's id.
pub fn going_on(client: TestClient, visit: Str, finding: Finding) -> Text {
  sequel = client.send(Server.visits.record_and_claim(visit, finding))
  :claimed(next) = sequel else panic("there should be a new claim")
  next
}

// Ann has just claimed the rated Ford by `visit`, and its High needs three.
pub data Outing { hana: TestClient, ann: TestClient, bo: TestClient, ford: Text, visit: Text }

pub fn set_out() -> Outing {
  (hana, ann, bo) = (hydrologist(), joined("ann"), joined("bo"))
  ford = rated_ford(hana, high_needs: 3, days_for_flow: none)
  visit = ann.send(claiming(ford))
  Outing { hana, ann, bo, ford, visit }
}

// ## Tables on the page
// A table is named by its label, and a column by its heading.

pub fn headings(tab: BrowserTab, table: Str) -> List<Text> {
  tab.texts(css("table[aria-label='{table}'] thead th"))
}

pub fn column(tab: BrowserTab, table: Str, heading: Str) -> List<Text> {
  position =
    headings(tab, table).find_where(it => it == heading) else panic("{table} has no {heading}")
  tab.texts(css("table[aria-label='{table}'] tbody td:nth-child({position + 1})"))
}

// Returns each row's cells in those columns, as in "1.500 | High".
pub fn rows_under(tab: BrowserTab, table: Str, wanted: [Str]) -> List<Text> {
  columns = wanted.map(heading => column(tab, table, heading))
  List.filled_by(columns[0].size, row => columns.map(cells => cells[row]).join(" | "))
}

pub fn measured_column(tab: BrowserTab, heading: Str) -> List<Text> {
  column(tab, "Measurements", heading)
}

// The oldest is first.
pub fn checked_rows(tab: BrowserTab) -> List<Text> {
  rows_under(tab, "Measurements", ["Flow (m³/s)", "Expected", "Difference", "Counts toward"])
    .reversed()
}

// Returns what each band has, from the highest down.
pub fn progress(tab: BrowserTab) -> List<Text> { column(tab, "Bands", "Measured") }

// ## Forms on the page

pub fn fill_in(tab: BrowserTab, level: Str, flow: Str) {
  tab.type("Level found (m)", level)
  tab.type("Flow (m³/s)", flow)
}

pub fn comparison(tab: BrowserTab) -> Text { tab.texts(css("#comparison p")).join("") }

pub fn is_warned(tab: BrowserTab) -> Bool { tab.count(css("#comparison .warning")) == 1 }

// Types wherever the focus is.
pub fn press_keys(tab: BrowserTab, text: Str) {
  for character in text.chars { tab.press("{character}") }
}

pub fn not_taken(text: Str) -> Text {
  "The form was busy, so it didn't take what you typed: “{text}”"
}
