// Save and measure again. Ford's Low needs 2, its High needs 3, and it expects 10 m³/s at 1.5 m.
import tasks
import test_tabs { BrowserTab, css }
import server/scenarios { TestClient, kill, start, wait }
import ./helpers {
  Outing, add_all, change_setup, checked_rows, claiming, counted_at, fill_in, findings_at, gauged,
  going_on, holder_of, measured_column, newest_at, not_taken, press_keys, progress, read_gauge,
  set_out, waiting_for,
}
import ./main { play }
import ./measurements
import ./rows { Finding }
import ./surveys
import ./visit_log
import ./visits { Sequel }

with scenarios, test_tabs

// Returns who made each visit, for which band, and how it ended, oldest first.
fn logged(client: TestClient) -> List<Text> {
  client.send(Server.visit_log.latest()).reversed().map(it => {
    outcome = match it.outcome {
      :open => "open"
      :released(_) => "released"
      :measured(level) => "{level}"
    }

    "{it.holder} | {it.band_name} | {outcome}"
  })
}

test "the new visit is for the band of the current reading, whatever was found" {
  play(() => {
    Outing { hana, ann, ford, visit, .. } = set_out()
    has_fallen = each(false, true)
    if has_fallen { read_gauge(hana, ford, 0.8) }
    _ = going_on(ann, visit, gauged(3.5, 0.9))
    expect counted_at(ann, ford) == [1, 0]
    expect logged(ann)
      == ["ann | High | 0.900", if has_fallen { "ann | Low | open" } else { "ann | High | open" }]
  })
}

test "nobody but its holder goes on from a visit, not even the hydrologist" {
  play(() => {
    Outing { hana, ann, bo, ford, visit } = set_out()
    for other in [copy hana, copy bo] {
      expect going_on(other, visit, gauged(10)) fails e
        and e.message == "That's someone else's visit."
    }

    expect logged(ann) == ["ann | High | open"]
    expect ann.send(Server.measurements.at_station(ford)).is_empty()
  })
}

test "a visit that's closed gives no result and no new claim" {
  play(() => {
    Outing { ann, ford, visit, .. } = set_out()
    ann.send(Server.visits.release(visit))
    ann.send(Server.visits.release(ann.send(claiming(ford))))
    expect going_on(ann, visit, gauged(10)) fails e
      and e.message.starts_with("You've claimed Ford since")
    expect counted_at(ann, ford) == [0, 0] and holder_of(ann, ford) is none
  })
}

test "a result that would finish the band but is queried still gives a new claim" {
  play(() => {
    Outing { hana, ann, ford, visit, .. } = set_out()
    add_all(hana, ford, [gauged(10), gauged(10)])
    second = going_on(ann, visit, gauged(100))
    expect ann.send(Server.visits.record_and_claim(second, gauged(10))) is :no_job(:finished(_))
    expect counted_at(ann, ford) == [0, 3] and holder_of(ann, ford) is none
  })
}

test "a rival's claim never gets in between the result and the new claim" {
  play(() => {
    Outing { hana, ann, bo, ford, visit } = set_out()
    simulate(only: [], () => {
      calls_made = [
        bo.new_call(claiming(ford)),
        ann.new_call(Server.visits.record_and_claim(visit, gauged(10))),
        hana.new_call(claiming(ford)),
      ]
      replies = tasks.map_index(3, i => calls_made[i].send())
      expect replies.map(it => it.status()) == [400, 200, 400]
      expect logged(ann) == ["ann | High | 1.500", "ann | High | open"]
    })
  })
}

test "after a release, the result is saved and one of two rivals gets the station" {
  play(() => {
    Outing { hana, ann, bo, ford, visit } = set_out()
    hana.send(Server.visits.release(visit))
    simulate(only: [], () => {
      calls_made = [
        ann.new_call(Server.visits.record_and_claim(visit, gauged(10))),
        bo.new_call(claiming(ford)),
      ]
      replies = tasks.map_index(2, i => calls_made[i].send())
      winner = if replies[1].status() == 200 { "bo" } else { "ann" }
      expect replies[0].status() == 200
      expect logged(ann) == ["ann | High | 1.500", "{winner} | High | open"]
    })
  })
}

test "going on from one visit on two devices at once makes one measurement and one visit" {
  play(() => {
    Outing { ann, visit, .. } = set_out()
    simulate(only: [], () => {
      replies =
        tasks.map_index(2, _ => ann.post_call(Server.visits.record_and_claim(visit, gauged(10))))
      expect replies.map(it => it.status()).sorted() == [200, 400]
      expect logged(ann) == ["ann | High | 1.500", "ann | High | open"]
    })
  })
}

// ## The form

const again = "Save and measure again"
const welcome = "Your last result was saved. Ford is yours, so you can measure again."

fn typed_in(tab: BrowserTab) -> List<Text> {
  ["Level found (m)", "Flow (m³/s)", "Date", "Notes"].map(label => tab.value(label))
}

fn is_at_open_visit(tab: BrowserTab, client: TestClient, ford: Str) -> Bool {
  held = client.send(Server.surveys.one(ford)).open_claim else return false
  held.is_mine and tab.address() == "/visits/{held.visit_id}?again=true"
}

test "going on saves the result, keeps the station and opens a blank form" {
  play(() => {
    Outing { ann, bo, ford, visit, .. } = set_out()
    tab = ann.open_tab("/visits/{visit}")
    expect not tab.is_visible(welcome)
    fill_in(tab, "1.500", "10")
    tab.type("Notes", "first")
    tab.click(again)
    expect is_at_open_visit(tab, ann, ford) and typed_in(tab) == ["", "", "2027-03-01", ""]
    expect tab.is_visible(welcome) and tab.is_visible("Saved. 1.500 m is in High.")
    expect newest_at(ann, ford).finding == Finding { ..gauged(10), note: "first" }
    expect logged(ann) == ["ann | High | 1.500", "ann | High | open"]

    expect bo.open_tab("/").has_text(css("#others .holder"), "ann claimed this for High")
    expect bo.send(claiming(ford)) fails e and e.message == "ann has already claimed Ford."

    tab.click("Cancel")
    expect tab.has_text(css("#mine .holder"), "You claimed this for High")
    tab.click("Ford")
    expect progress(tab) == ["1 of 3", "0 of 2"]

    // Nothing of the first result is left on the device as unsaved.
    tab.visit("/visits/{visit}")
    expect tab.is_visible("This visit has its measurement.")
      and not tab.has_text(css("body"), "hasn't been saved")
  })
}

test "three measurements in one outing finish the band" {
  play(() => {
    Outing { ann, ford, visit, .. } = set_out()
    tab = ann.open_tab("/visits/{visit}")
    fill_in(tab, "1.500", "10")
    tab.click(again)
    fill_in(tab, "1.450", "9.4")
    tab.click(again)
    fill_in(tab, "1.400", "8.8")
    tab.click("Save the measurement")
    expect progress(tab)[0] == "3 of 3" and measured_column(tab, "By") == ["ann", "ann", "ann"]
    expect measured_column(tab, "Difference") == ["0.0%", "0.0%", "0.0%"]
    expect logged(ann) == ["ann | High | 1.500", "ann | High | 1.450", "ann | High | 1.400"]
    expect holder_of(ann, ford) is none
  })
}

test "a queried result stays as it is, and Enter saves the next without going on" {
  play(() => {
    Outing { ann, ford, visit, .. } = set_out()
    tab = ann.open_tab("/visits/{visit}")
    fill_in(tab, "1.500", "100")
    tab.click(again)
    expect waiting_for(ann).map(it => it.listed.verdict) == [:queried]
    expect counted_at(ann, ford) == [0, 0]

    fill_in(tab, "1.500", "10")
    tab.press_in("Flow (m³/s)", "enter")
    expect progress(tab)[0] == "1 of 3"
    expect checked_rows(tab)
      == ["100.000 | 10.000 | +900.0% | Queried", "10.000 | 10.000 | 0.0% | High"]
    expect ann.send(Server.measurements.history(ford, visit)).corrections.is_empty()
    tab.click("Jobs")
    expect tab.is_visible("Claim Ford")
      and tab.texts(css("#open .queries")) == ["1 measurement is queried in High."]
  })
}

test "a refused result makes no claim, and stays in the form" {
  play(() => {
    Outing { ann, ford, visit, .. } = set_out()
    tab = ann.open_tab("/visits/{visit}")
    fill_in(tab, "1.500", "10")
    tab.type("Date", "2027-03-02")
    tab.click(again)
    expect tab.is_visible("That day hasn't come yet.") and tab.is_focused("Date")
    expect typed_in(tab) == ["1.500", "10", "2027-03-02", ""]
    expect logged(ann) == ["ann | High | open"] and counted_at(ann, ford) == [0, 0]

    // The form doesn't remember which button was refused.
    tab.type("Date", "2027-03-01")
    tab.press_in("Flow (m³/s)", "enter")
    expect logged(ann) == ["ann | High | 1.500"]
  })
}

test "going on from a released visit gives a claim that can be released in its turn" {
  play(() => {
    Outing { hana, ann, ford, visit, .. } = set_out()
    hana.send(Server.visits.release(visit))
    tab = ann.open_tab("/")
    tab.click("I went anyway")
    fill_in(tab, "1.500", "10")
    tab.click(again)
    expect is_at_open_visit(tab, ann, ford) and counted_at(ann, ford) == [0, 1]

    tab.click("Jobs")
    expect not tab.has_text(css("main"), "released your claim")
    tab.click("Release Ford")
    tab.click("Release the claim")
    expect tab.is_visible("Claim Ford") and counted_at(ann, ford) == [0, 1]
    expect logged(ann) == ["ann | High | 1.500", "ann | High | released"]
  })
}

test "the new form stops saying that the station is theirs once it's released" {
  play(() => {
    Outing { hana, ann, visit, .. } = set_out()
    tab = ann.open_tab("/visits/{visit}")
    fill_in(tab, "1.500", "10")
    tab.click(again)
    hana.send(Server.visits.release(hana.send(Server.visit_log.latest())[0].id))
    wait(5s)
    expect tab.has_text(css("main"), "Hydrologist released this claim.")
      and not tab.is_visible(welcome)
  })
}

test "one press makes one measurement and one visit, whatever the network does" {
  play(() => {
    Outing { ann, ford, visit, .. } = set_out()
    tab = ann.open_tab("/visits/{visit}")
    fill_in(tab, "1.500", "10")
    tab.set_network(each(:lost_request(1), :lost_reply(1), :late_reply(10s), :repeat(5s)))
    tab.click(again)
    wait(45s)
    expect is_at_open_visit(tab, ann, ford) and typed_in(tab) == ["", "", "2027-03-01", ""]
    expect going_on(ann, visit, gauged(10)) fails e
      and e.message.starts_with("This visit already has its measurement.")

    kill()
    start([])
    expect logged(ann) == ["ann | High | 1.500", "ann | High | open"]
    expect counted_at(ann, ford) == [0, 1] and holder_of(ann, ford) == "ann"
  })
}

test "a flow that's typed before the reply comes doesn't become the next level" {
  play(() => {
    Outing { ann, ford, visit, .. } = set_out()
    tab = ann.open_tab("/visits/{visit}")
    fill_in(tab, "1.500", "10")
    tab.set_network(:late_reply(1500ms))
    tab.click(again)
    tab.click("Flow (m³/s)")
    press_keys(tab, "9.4")
    wait(5s)
    expect is_at_open_visit(tab, ann, ford) and typed_in(tab) == ["", "", "2027-03-01", ""]
    expect tab.is_visible(not_taken("9.4"))
    expect findings_at(ann, ford) == [gauged(10)]
  })
}

test "nor does any of a whole result that's typed meanwhile, even in an outage" {
  play(() => {
    Outing { ann, ford, visit, .. } = set_out()
    (tab, is_cut_off, uses_tab_key) =
      (ann.open_tab("/visits/{visit}"), each(false, true), each(false, true))
    fill_in(tab, "1.500", "10")
    tab.set_network(if is_cut_off { :lost_reply(1) } else { :late_reply(1500ms) })
    tab.click(again)
    if is_cut_off { tab.set_network(:offline) }
    tab.click("Level found (m)")
    press_keys(tab, "1.45")
    if uses_tab_key { tab.press("tab") } else { tab.click("Flow (m³/s)") }
    press_keys(tab, "9.4")
    tab.click("Notes")
    press_keys(tab, "second")
    if is_cut_off {
      wait(1m)
      tab.set_network(:ok)
    }

    wait(30s)
    expect is_at_open_visit(tab, ann, ford) and typed_in(tab) == ["", "", "2027-03-01", ""]
    expect ["1.45", "9.4", "second"].all(text => tab.is_visible(not_taken(text)))
    expect findings_at(ann, ford) == [gauged(10)]
  })
}

test "typing that goes on as the new form comes doesn't run into its level" {
  play(() => {
    Outing { ann, visit, .. } = set_out()
    (tab, keys_before) = (ann.open_tab("/visits/{visit}"), each(0..3))
    fill_in(tab, "1.500", "10")
    tab.set_network(:late_reply(1500ms))
    tab.click(again)
    tab.click("Flow (m³/s)")
    press_keys(tab, "9.4"[..keys_before])
    wait(1600ms)
    press_keys(tab, "9.4"[keys_before..])
    wait(5s)
    expect tab.is_visible(welcome) and typed_in(tab) == ["", "", "2027-03-01", ""]
  })
}

test "typing on while the next screen loads doesn't have the saved flow called unsaved" {
  play(() => {
    Outing { ann, visit, .. } = set_out()
    tab = ann.open_tab("/visits/{visit}")
    (button, next_query) = each((again, "visits/trip"), ("Save the measurement", "surveys/one"))
    fill_in(tab, "1.500", "10")
    tab.set_network(:late_reply(1500ms))
    tab.click(button)
    tab.set_network(:late_reply(1500ms), only: next_query)
    tab.click("Flow (m³/s)")
    for key in ["9", ".", "4"] {
      tab.press(key)
      wait(1s)
    }

    wait(5s)
    expect not tab.screen().contains("been saved")
  })
}

test "someone who waits for the new form can type its level straight away" {
  play(() => {
    Outing { ann, visit, .. } = set_out()
    tab = ann.open_tab("/visits/{visit}")
    for level in ["1.500", "1.450"] {
      press_keys(tab, level)
      expect tab.value("Level found (m)") == level
      tab.set_network(:late_reply(1500ms))
      tab.click(again)
      wait(5s)
    }

    expect tab.is_visible(welcome) and tab.is_focused("Level found (m)")
  })
}

test "a form that was denied the focus takes it when it's next opened from Jobs" {
  play(() => {
    Outing { ann, visit, .. } = set_out()
    tab = ann.open_tab("/visits/{visit}")
    fill_in(tab, "1.500", "10")
    tab.set_network(:late_reply(1500ms))
    tab.click(again)
    tab.click("Flow (m³/s)")
    wait(5s)
    expect tab.is_visible(welcome) and not tab.is_focused("Level found (m)")

    tab.click("Jobs")
    tab.click("Enter result for Ford")
    expect tab.is_focused("Level found (m)") and not tab.is_visible(welcome)
  })
}

test "going on the next day gives a visit of that day" {
  play(() => {
    Outing { hana, ann, visit, ford, .. } = set_out()
    wait(24h)
    read_gauge(hana, ford, 1.5)
    tab = ann.open_tab("/visits/{visit}")
    fill_in(tab, "1.500", "10")
    tab.type("Date", "2027-03-01")
    tab.click(again)
    expect tab.value("Date") == "2027-03-02"

    fill_in(tab, "1.500", "10")
    tab.type("Date", "2027-03-01")
    tab.click("Save the measurement")
    expect tab.is_visible("That's before the visit was claimed.")
    tab.type("Date", "2027-03-02")
    tab.click("Save the measurement")
    expect progress(tab)[0] == "2 of 3"
  })
}

table Obstacle | reason: Str {
  finishing    | "The river is in High, which is finished."
  stale        | "There's no current reading, so the river may have moved."
  retired      | "This station has been retired."
  overtaken    | "bo has claimed Ford."
}

test "if the station can't be claimed, the result is saved and they're told why" {
  play(() => {
    Outing { hana, ann, bo, ford, visit } = set_out()
    obstacle = each(Obstacle.all)
    match obstacle {
      :finishing => add_all(hana, ford, [gauged(10), gauged(10)])
      :stale => wait(48h)
      :retired => change_setup(hana, ford, it => it.is_retired = true)
      :overtaken => {
        hana.send(Server.visits.release(visit))
        _ = bo.send(claiming(ford))
      }
    }

    tab = ann.open_tab("/visits/{visit}")
    fill_in(tab, "1.500", "10")
    tab.click(again)
    expect tab.address() == "/stations/{ford}" and tab.is_visible("Saved. 1.500 m is in High.")
    wait(20s)
    expect tab.is_visible("You have no new claim. {obstacle.reason}")
    expect logged(ann).join(", ")
      == "ann | High | 1.500{if obstacle is :overtaken { ", bo | High | open" } else { "" }}"
  })
}

test "if the river is now in no band, the result is kept and there's no new claim" {
  play(() => {
    Outing { hana, ann, ford, visit, .. } = set_out()
    change_setup(hana, ford, it => it.bands[1].from = 1.6)
    tab = ann.open_tab("/visits/{visit}")
    fill_in(tab, "1.500", "10")
    tab.click(again)
    expect tab.address() == "/stations/{ford}"
    expect tab.is_visible("Saved. 1.500 m is in no band. It will be kept, but won't fill a gap.")
    expect tab.is_visible("You have no new claim. The river is now in no band.")
    expect holder_of(ann, ford) is none and counted_at(ann, ford) == [0, 0]
  })
}

test "the dialogs that add and correct a measurement don't offer to go on" {
  play(() => {
    Outing { hana, ford, .. } = set_out()
    add_all(hana, ford, [gauged(10)])
    tab = hana.open_tab("/stations/{ford}")
    tab.click(each("Add a measurement", "Correct 1.500 m on Mar 1, 2027"))
    expect tab.is_visible("Level found (m)") and not tab.is_visible(again)
  })
}

test "all three buttons fit a phone" {
  play(() => {
    Outing { ann, visit, .. } = set_out()
    (tab, width) = (ann.open_tab("/visits/{visit}"), each(320, 390))
    tab.resize(width, 700)
    boxes = ["Save the measurement", again, "Cancel"].map(label => tab.bounding_box(label))
    expect boxes.all(box => box.x >= 0.0 and box.x + box.width <= F64(width))
    expect not tab.overflows_horizontally(css("html, main form, main form button"))
  })
}
