// Which flows count. Ford's bands meet at 1 m and need two each, and 10 m³/s is expected at 1.5 m.
import calls { Edit, Seen }
import tasks
import test_tabs { BrowserTab, css }
import server/scenarios { TestClient, kill, move_clock, start, wait }
import ./helpers {
  accept_newest, add_all, change_newest, change_setup, checked_rows, claiming, comparison,
  counted_at, days_ago, enter_result, example_setup, gauged, holder_of, hydrologist, invited,
  is_warned, job_names, joined, measured_column, newest_at, progress, rated_ford, read_gauge,
  seeing_newest, waiting_for,
}
import ./main { play }
import ./measurements
import ./people
import ./readings
import ./rows { Finding, Fixed }
import ./stations { Setup }
import ./visits

with scenarios, test_tabs

test "a flow outside the tolerance is queried, and the download has the same figures" {
  play(() => {
    hana = hydrologist()
    ford = rated_ford(hana)
    add_all(hana, ford, [gauged(11), gauged(9), gauged(11.001), gauged(16, 2), gauged(99, 2.001)])
    add_all(hana, ford, [gauged(0, 0.2), gauged(0.001, 0.2)])
    tab = hana.open_tab("/stations/{ford}")
    expect checked_rows(tab) == [
      "11.000 | 10.000 | +10.0% | High",
      "9.000 | 10.000 | −10.0% | High",
      "11.001 | 10.000 | +10.0% | Queried",
      "16.000 | 16.000 | 0.0% | High",
      "99.000 |  |  | High",
      "0.000 | 0.000 |  | Low",
      "0.001 | 0.000 |  | Queried",
    ]
    expect progress(tab) == ["2 of 2, and 2 extra", "1 of 2"]

    tab.click("Download CSV")
    expect tab.downloads()[0].text().replace("\"", "").lines()[1..].reversed() == [
      "2027-03-01,1.500,11.000,High,Hydrologist,,10.000,+10.0%",
      "2027-03-01,1.500,9.000,High,Hydrologist,,10.000,-10.0%",
      "2027-03-01,1.500,11.001,Queried,Hydrologist,,10.000,+10.0%",
      "2027-03-01,2.000,16.000,High,Hydrologist,,16.000,0.0%",
      "2027-03-01,2.001,99.000,High,Hydrologist,,,",
      "2027-03-01,0.200,0.000,Low,Hydrologist,,0.000,",
      "2027-03-01,0.200,0.001,Queried,Hydrologist,,0.000,",
    ]
  })
}

test "a job says how many are queried in its own band, whether or not it's claimed" {
  play(() => {
    (hana, ann) = (hydrologist(), joined("ann"))
    ford = rated_ford(hana)
    add_all(hana, ford, [gauged(100, 0.5), gauged(100, age_in_days: 800)])
    tab = ann.open_tab("/")
    expect tab.is_visible("Claim Ford") and tab.count(css(".queries")) == 0

    add_all(hana, ford, [gauged(100), gauged(1)])
    if each(false, true) { _ = ann.send(claiming(ford)) }
    for address in ["/", "/stations/{ford}"] {
      tab.visit(address)
      expect tab.texts(css(".queries")) == ["2 measurements are queried in High."]
    }
  })
}

// ## Accepting

test "an acceptance is of exactly the values that were seen, and ends for good if they change" {
  play(() => {
    (hana, ann) = (hydrologist(), joined("ann"))
    ford = rated_ford(hana)
    enter_result(ann, ford, gauged(12))
    tab = ann.open_tab("/stations/{ford}")
    expect checked_rows(tab) == ["12.000 | 10.000 | +20.0% | Queried"]
    expect tab.texts(css("#measurements td button")) == ["Correct"]
    expect accept_newest(ann, ford) fails e and e.kind is :forbidden

    twelve = seeing_newest(hana, ford)
    change_newest(ann, ford, it => it.flow = 13)
    expect hana.send(Server.measurements.accept(twelve)) fails e
      and e.message.contains("changed since you saw it")
    accept_newest(hana, ford)
    expect counted_at(ann, ford) == [0, 1]

    change_newest(ann, ford, it => it.note = "Weedy")
    for is_struck_out in [true, false] {
      hana.send(Server.measurements.set_struck_out(Seen.of(newest_at(hana, ford)), is_struck_out))
    }

    kill()
    start([])
    tab.reload()
    expect progress(tab)[0] == "1 of 2" and tab.is_visible("Accepted by Hydrologist")
    expect ann.send(Server.measurements.withdraw_acceptance(seeing_newest(ann, ford))) fails e
      and e.kind is :forbidden

    change_newest(ann, ford, it => it.flow = 14)
    change_newest(ann, ford, it => it.flow = 13)
    tab.reload()
    expect checked_rows(tab) == ["13.000 | 10.000 | +30.0% | Queried"]
    expect progress(tab)[0] == "0 of 2" and not tab.is_visible("Accepted by Hydrologist")
  })
}

test "a flow that has been changed and changed back has to be seen again to be accepted" {
  play(() => {
    (hana, ann) = (hydrologist(), joined("ann"))
    ford = rated_ford(hana)
    enter_result(ann, ford, gauged(13))
    seen = seeing_newest(hana, ford)
    change_newest(ann, ford, it => it.flow = 14)
    change_newest(ann, ford, it => it.flow = 13)
    expect hana.send(Server.measurements.accept(seen)) fails e
      and e.message.contains("changed since you saw it")
    accept_newest(hana, ford)
  })
}

test "a hydrologist's own change of date, level or flow ends an acceptance too" {
  play(() => {
    hana = hydrologist()
    ford = rated_ford(hana)
    add_all(hana, ford, [gauged(13)])
    accept_newest(hana, ford)
    typed = each(gauged(13, age_in_days: 1), gauged(13, 1.501), gauged(none))
    change_newest(hana, ford, it => it = typed)
    expect hana.send(Server.measurements.at_station(ford))[0].accepted_by is none
  })
}

test "a change that arrives on a hydrologist's screen stops their Accept, unless it's the note" {
  play(() => {
    (hana, ann) = (hydrologist(), joined("ann"))
    ford = rated_ford(hana)
    enter_result(ann, ford, gauged(12))
    tab = hana.open_tab("/stations/{ford}")
    is_note = each(false, true)
    change_newest(ann, ford, it => if is_note { it.note = "Weedy" } else { it.flow = 13 })
    wait(5s)
    tab.click("Accept 1.500 m on Mar 1, 2027")
    expect counted_at(hana, ford) == [0, if is_note { 1 } else { 0 }]
  })
}

test "a new rating recounts at once, and an acceptance outlasts it" {
  play(() => {
    hana = hydrologist()
    ford = rated_ford(hana)
    add_all(hana, ford, [gauged(10), gauged(12)])
    tab = hana.open_tab("/stations/{ford}")
    tab.click("Accept 1.500 m on Mar 1, 2027")
    add_all(hana, ford, [gauged(13)])
    change_setup(hana, ford, it => it.rating_lines = "0.200, 0\n1.000, 4\n2.000, 26")
    wait(5s)
    expect checked_rows(tab) == [
      "10.000 | 15.000 | −33.3% | Queried",
      "12.000 | 15.000 | −20.0% | High",
      "13.000 | 15.000 | −13.3% | Queried",
    ]

    change_setup(hana, ford, it => it.tolerance = 15)
    wait(5s)
    expect measured_column(tab, "Counts toward") == ["High", "High", "Queried"]
    tab.click("Withdraw the acceptance of 1.500 m on Mar 1, 2027")
    expect measured_column(tab, "Counts toward") == ["High", "Queried", "Queried"]
    expect counted_at(hana, ford) == [0, 1]

    change_setup(hana, ford, it => it.rating_lines = "")
    expect counted_at(hana, ford) == [0, 3]
    expect hana.send(Server.measurements.at_station(ford)).all(it => it.corrected_by is none)
  })
}

test "an acceptance ends no claim, fixes no value, and outlasts its hydrologist" {
  play(() => {
    (hana, ann, (ida, ida_id)) = (hydrologist(), joined("ann"), invited("ida", :hydrologist))
    ford = rated_ford(hana)
    enter_result(ann, ford, gauged(12))
    add_all(hana, ford, [gauged(10, age_in_days: 1)])
    visit = ann.send(claiming(ford))
    accept_newest(ida, ford)
    _ = hana.send(Server.people.set_role(ida_id, :technician))
    listed = ann.send(Server.measurements.at_station(ford))[0]
    expect listed.accepted_by == "ida" and listed.fixed == Fixed {}
    expect counted_at(ann, ford) == [0, 2] and holder_of(ann, ford) == "ann"
    ann.send(Server.visits.record(visit, gauged(100)))
  })
}

test "only what's queried can be accepted, and only what's accepted can be withdrawn" {
  play(() => {
    hana = hydrologist()
    ford = rated_ford(hana)
    for finding in [gauged(none), gauged(11), gauged(99, 2.001)] {
      add_all(hana, ford, [finding])
      expect accept_newest(hana, ford) fails e and e.message.contains("isn't queried")
    }

    add_all(hana, ford, [gauged(12)])
    withdrawing = Server.measurements.withdraw_acceptance(seeing_newest(hana, ford))
    expect hana.send(withdrawing) fails e and e.message == "That measurement is no longer accepted."
    change_newest(hana, ford, it => it.flow = 13)
    accept_newest(hana, ford)
    expect accept_newest(hana, ford) fails e
      and e.message == "Hydrologist has already accepted that measurement."
    expect hana.send(withdrawing) fails e and e.message.contains("changed since you saw it")
  })
}

test "an acceptance that crosses a correction never stands for the new flow" {
  play(() => {
    (hana, ann) = (hydrologist(), joined("ann"))
    ford = rated_ford(hana)
    enter_result(ann, ford, gauged(12))
    (id, seen) = (newest_at(hana, ford).id, seeing_newest(hana, ford))
    simulate(only: [], () => {
      calls_made = [
        hana.new_call(Server.measurements.accept(seen)),
        ann.new_call(Server.measurements.correct(ford, id, Edit.of(gauged(12), gauged(120)))),
      ]
      replies = tasks.map_index(2, i => calls_made[i].send())
      expect replies[0].status() == 200 or replies[0].contains("changed since")
      expect newest_at(ann, ford).finding == gauged(120) and counted_at(ann, ford) == [0, 0]
    })
  })
}

// ## Flows that are overdue

test "a measurement with no flow counts through its last day, and then not until it has one" {
  play(() => {
    (hana, ann, bo) = (hydrologist(), joined("ann"), joined("bo"))
    ford = rated_ford(hana)
    add_all(hana, ford, [gauged(10)])
    enter_result(ann, ford, gauged(none))
    expect waiting_for(ann).map(it => it.last_day) == [days_ago(-14)]
    expect accept_newest(hana, ford) fails e and e.kind is :invalid

    move_clock(24h * 14)
    expect counted_at(ann, ford) == [0, 2]
    move_clock(24h)
    read_gauge(hana, ford, 1.5)
    tab = ann.open_tab("/stations/{ford}")
    expect checked_rows(tab)[1] == " | 10.000 |  | No flow" and progress(tab)[0] == "1 of 2"

    visit = bo.send(claiming(ford))
    change_newest(ann, ford, it => it.flow = 10.5)
    tab.reload()
    expect checked_rows(tab)[1] == "10.500 | 10.000 | +5.0% | High" and progress(tab)[0] == "2 of 2"
    expect holder_of(ann, ford) == "bo"
    bo.send(Server.visits.record(visit, gauged(10, age_in_days: -15)))
  })
}

// ## A channel that has changed

test "nothing from before the channel changed counts or is compared, until that day is cleared" {
  play(() => {
    (hana, ann) = (hydrologist(), joined("ann"))
    ford = rated_ford(hana)
    add_all(hana, ford, [gauged(20, age_in_days: 21)])
    accept_newest(hana, ford)
    add_all(hana, ford, [gauged(30, age_in_days: 20), gauged(10, age_in_days: 20)])
    add_all(hana, ford, [gauged(10, age_in_days: 19)])
    seen = hana.send(Server.stations.setup(ford))
    change = Edit.of(seen, Setup { ..seen, channel_changed_on: days_ago(19) })
    expect ann.send(Server.stations.update(ford, change)) fails e and e.kind is :forbidden

    tab = hana.open_tab("/stations/{ford}/setup")
    tab.type("Day the channel changed", "2027-03-02")
    tab.click("Save")
    expect tab.is_visible("That day hasn't come yet.") and tab.is_focused("Day the channel changed")
    tab.type("Day the channel changed", "2027-02-10")
    tab.click("Save")
    expect tab.has_text(css("#checks"), "The channel changed on Feb 10, 2027")
    expect checked_rows(tab) == [
      "20.000 |  |  | Old channel",
      "30.000 |  |  | Old channel",
      "10.000 |  |  | Old channel",
      "10.000 | 10.000 | 0.0% | High",
    ]
    expect progress(tab)[0] == "1 of 2" and job_names(ann) == ["Ford"]
    expect waiting_for(hana).is_empty()

    tab.click("Set up")
    tab.type("Day the channel changed", "")
    tab.click("Save")
    expect progress(tab)[0] == "2 of 2, and 1 extra"
    expect waiting_for(hana).map(it => it.listed.recorded.finding.flow) == [30]
  })
}

test "a channel change ends no claim, and a result from before it is still saved" {
  play(() => {
    (hana, ann) = (hydrologist(), joined("ann"))
    ford = rated_ford(hana)
    visit = ann.send(claiming(ford))
    wait(24h)
    change_setup(hana, ford, it => it.channel_changed_on = days_ago(-1))
    expect holder_of(ann, ford) == "ann"
    ann.send(Server.visits.record(visit, gauged(100)))
    expect ann.send(Server.measurements.at_station(ford))[0].verdict is :old_channel
    expect accept_newest(hana, ford) fails e and e.message.contains("isn't queried")
  })
}

test "neither a new station nor a change of time zone puts a channel change in the future" {
  play(() => {
    hana = hydrologist()
    setup = Setup { ..example_setup("Ford"), channel_changed_on: days_ago(0) }
    expect hana.send(Server.stations.add(Setup {
      ..setup,
      channel_changed_on: days_ago(-1),
    })) fails e and e.message == "That day hasn't come yet."

    _ = hana.send(Server.stations.add(setup))
    expect hana.send(Server.readings.set_time_zone("Pacific/Honolulu")) fails e
      and e.message.starts_with("It's still 2027-02-28")
    wait(1h)
    hana.send(Server.readings.set_time_zone("Pacific/Honolulu"))
  })
}

test "a channel change that a fast clock has left in the future is marked, and blocks no save" {
  play(() => {
    hana = hydrologist()
    ford = rated_ford(hana)
    add_all(hana, ford, [gauged(10)])
    move_clock(72h)
    change_setup(hana, ford, it => it.channel_changed_on = days_ago(-3))
    move_clock(-72h)
    change_setup(hana, ford, it => it.tolerance = 20)
    expect change_setup(hana, ford, it => it.channel_changed_on = days_ago(-2)) fails e
      and e.message == "That day hasn't come yet."
    tab = hana.open_tab("/stations/{ford}")
    expect tab.has_text(css("#checks"), "That day is in the future.")
    expect measured_column(tab, "Counts toward") == ["Old channel"]
  })
}

// ## The forms

test "every measurement form compares the flow as it's typed, and warns if it would be queried" {
  play(() => {
    hana = hydrologist()
    ford = rated_ford(hana)
    add_all(hana, ford, [gauged(none)])
    _ = hana.send(claiming(ford))
    change_setup(hana, ford, it => it.channel_changed_on = days_ago(1))
    tab = hana.open_tab("/stations/{ford}")
    tab.click(each("Enter result for Ford", "Add a measurement", "Correct 1.500 m on Mar 1, 2027"))
    tab.type("Level found (m)", "1.5")
    expect comparison(tab) == ""
    tab.type("Flow (m³/s)", "9")
    expect comparison(tab) == "The rating expects 10.000 m³/s, and this is −10.0%."
      and not is_warned(tab)
    tab.type("Flow (m³/s)", "11.001")
    expect is_warned(tab)
      and comparison(tab)
        == "The rating expects 10.000 m³/s, and this is +10.0%. That's outside the tolerance of 10%, so it will be queried and won't count. Measure again if you can."
    tab.type("Level found (m)", "0.2")
    expect is_warned(tab) and comparison(tab).starts_with("The rating expects 0.000 m³/s. That's")
    tab.type("Level found (m)", "2.001")
    expect comparison(tab) == "The rating doesn't reach that level, so the flow isn't checked."
    tab.type("Level found (m)", "1.5")
    tab.type("Date", "2027-02-28")
    expect is_warned(tab)
    tab.type("Date", "2027-02-27")
    expect comparison(tab)
      == "That's from before the channel changed, so it won't be compared or counted."
  })
}

test "an accepted measurement's form only warns once its date, level or flow is changed" {
  play(() => {
    hana = hydrologist()
    ford = rated_ford(hana)
    add_all(hana, ford, [gauged(13)])
    accept_newest(hana, ford)
    tab = hana.open_tab("/stations/{ford}")
    tab.click("Correct 1.500 m on Mar 1, 2027")
    tab.type("Notes", "Weedy")
    expect comparison(tab).ends_with("+30.0%. A hydrologist has accepted it.")
      and not is_warned(tab)
    (field, typed) =
      each(("Date", "2027-02-28"), ("Level found (m)", "1.501"), ("Flow (m³/s)", "14"))
    tab.type(field, typed)
    expect is_warned(tab)
  })
}

test "the page gives the greatest possible difference exactly" {
  play(() => {
    hana = hydrologist()
    ford = rated_ford(hana)
    change_setup(hana, ford, it => it.rating_lines = "-500, 0\n9000, 0.001")
    add_all(hana, ford, [gauged(500_000, -499.999)])
    tab = hana.open_tab("/stations/{ford}")
    expect measured_column(tab, "Difference") == ["+474999999999999900.0%"]
    tab.click("Correct -499.999 m on Mar 1, 2027")
    expect comparison(tab).contains("+474999999999999900.0%")
  })
}
