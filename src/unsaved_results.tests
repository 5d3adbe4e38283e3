// However a visit comes to take no more results, what was typed for it can be read on its page,
// unless that's just what was saved.
import calls { Edit }
import test_tabs { BrowserTab, css, open_blank_tab }
import server/scenarios { TestClient, wait }
import ../share/bands { Level }
import ../share/ratings { Flow }
import ./helpers {
  Outing, add_station, claiming, days_ago, fill_in, findings_at, gauged, hydrologist, joined,
  read_gauge, set_out, sign_in_by_form, two_band_ford,
}
import ./main { play }
import ./measurements
import ./rows
import ./rows { Finding }
import ./visits

with scenarios, test_tabs

const has_result = "This visit has its measurement."
const unsaved = "You typed this earlier, and it hasn't been saved."

test "typing is shown as unsaved once its visit is measured from another device" {
  play(() => {
    Outing { ann, ford, visit, .. } = set_out()
    (tab, phone) =
      (ann.open_tab("/visits/{visit}"), ann.open_tab("/visits/{visit}", browser: "phone"))
    fill_in(tab, "1.45", "9.4")
    tab.type("Notes", "second")
    fill_in(phone, "1.500", "10")
    phone.click(each("Save the measurement", "Save and measure again"))
    wait(5s)
    for _ in 0..2 {
      expect tab.is_visible(has_result) and tab.is_visible(unsaved)
      expect ["1.45", "9.4", "second"].all(text => tab.is_visible(text))
      tab.reload()
    }

    tab.click("Discard")
    for _ in 0..2 {
      expect tab.is_visible(has_result) and not tab.is_visible(unsaved)
      expect not tab.screen().contains("1.45")
      tab.reload()
    }

    expect findings_at(ann, ford) == [gauged(10)]
  })
}

test "a result that was saved isn't shown as unsaved after a lost reply and a reload" {
  play(() => {
    Outing { ann, ford, visit, .. } = set_out()
    tab = ann.open_tab("/visits/{visit}")
    fill_in(tab, "1.500", "10")
    wait(3s)
    tab.set_network(:lost_reply(1))
    tab.click(each("Save the measurement", "Save and measure again"))
    tab.reload()
    for _ in 0..2 {
      expect tab.is_visible(has_result) and not tab.screen().contains("saved")
      tab.click("Jobs")
      expect not tab.screen().contains("saved")
      tab.back()
      wait(20s)
    }

    expect findings_at(ann, ford) == [gauged(10)]
  })
}

test "a result that's saved for one visit leaves the same figures in another's form" {
  play(() => {
    Outing { hana, ann, visit, .. } = set_out()
    weir = add_station(hana, "Weir")
    read_gauge(hana, weir, 2.5)
    tab = ann.open_tab("/visits/{ann.send(claiming(weir))}")
    fill_in(tab, "1.5", "10")
    tab.click("Jobs")
    tab.click("Enter result for Ford")
    fill_in(tab, "1.5", "10")
    tab.click("Save the measurement")

    tab.visit("/visits/{visit}")
    wait(5s)
    expect tab.is_visible(has_result) and not tab.screen().contains("saved")
    tab.click("Jobs")
    tab.click("Enter result for Weir")
    expect tab.value("Level found (m)") == "1.5" and tab.value("Flow (m³/s)") == "10"
  })
}

// ## Any typing, and any result

table Water | text: Str | level: Level {
  usual     | "1.500"   | 1.5
  lower     | "1.45"    | 1.45
}

table Discharge | text: Str | flow: Flow? {
  usual         | "10"      | 10
  blank         | ""        | none
  less          | " 9.4"    | 9.4
}

table Remark | note: rows.Note {
  blank      | ""
  second     | "second"
}

// The form starts with today's date.
table Day   | text: Str    | age: Int {
  today     | ""           | 0
  yesterday | "2027-03-01" | 1
}

data Values { water: Water, discharge: Discharge, remark: Remark, day: Day }

fn Values.finding(self) -> Finding {
  Finding {
    level: @water.level,
    flow: @discharge.flow,
    note: @remark.note,
    taken_on: days_ago(@day.age - 1),
  }
}

// So that a result often differs from the typing in just one value, or in none.
type Difference = water(Water) | discharge(Discharge) | remark(Remark) | todays_date

fn Values.with_difference(self, difference: Difference?) -> Values {
  match difference else return self {
    :water(water) => Values { ..self, water }
    :discharge(discharge) => Values { ..self, discharge }
    :remark(remark) => Values { ..self, remark }
    :todays_date => Values { ..self, day: :today }
  }
}

table Language | tag: Str | mark: Str {
  english      | "en-US"  | "."
  german       | "de"     | ","
}

type Ending = measured_elsewhere | measured_in_outage | measured_with_tab_closed | closed

// Returns the label and the text of each field that they type in.
fn Values.entries(self, language: Language) -> List<(Text, Text)> {
  all: List<(Text, Text)> = [
    ("Level found (m)", @water.text.replace(".", language.mark)),
    ("Flow (m³/s)", @discharge.text.replace(".", language.mark)),
    ("Notes", @remark.note),
    ("Date", @day.text),
  ]
  all.filter(it => not it.1.is_empty())
}

test "typing stays readable exactly when it isn't the visit's result as that was entered" (
  typed: Values,
  difference: Difference?,
  correction: Difference?,
  ending: Ending,
  language: Language,
) {
  set_time_limit(5m)
  play(() => {
    (hana, ann) = (hydrologist(), joined("ann"))
    ford = two_band_ford(hana)
    visit = ann.send(claiming(ford))
    wait(24h)

    tab = open_blank_tab()
    tab.set_language(language.tag)
    tab.visit("/visits/{visit}")
    sign_in_by_form(tab, "ann", "a-password")
    for (label, text) in typed.entries(language) { tab.type(label, text) }

    entered = typed.with_difference(difference)
    if ending is :measured_in_outage { tab.set_network(:offline) }
    if ending is :measured_with_tab_closed { tab.close() }
    if ending is :closed {
      ann.send(Server.visits.release(visit))
      _ = ann.send(claiming(ford))
    } else {
      ann.send(Server.visits.record(visit, entered.finding()))
      change = Edit.of(entered.finding(), entered.with_difference(correction).finding())
      _ = hana.send(Server.measurements.correct(ford, visit, change))
    }

    var back = copy tab
    if ending is :measured_in_outage {
      tab.click("Save the measurement")
      tab.set_network(:ok)
    } else if ending is :measured_with_tab_closed {
      // The form would now start with another date.
      wait(24h)
      back = test_tabs.open_tab("/visits/{visit}")
    }

    is_unsaved = ending is :closed or typed != entered
    wait(10s)
    for _ in 0..2 {
      expect back.has_text(css("main"), "been saved") == is_unsaved
      expect typed.entries(language).all(((_, text)) => back.is_visible(text.trim()) == is_unsaved)
      back.reload()
    }
  })
}
