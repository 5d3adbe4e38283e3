import calls { Edit }
import tasks
import test_tabs { css }
import server/scenarios { TestClient, anonymous, becomes_true, kill, move_clock, start, wait }
import ./helpers {
  add_station, claiming, column, counted_at, enter_result, example_setup, ford_in_flood, found,
  holder_of, hydrologist, invited, job_names, joined, measured_column, newest_at, progress,
  read_gauge, two_band_ford,
}
import ./main { play }
import ./measurements
import ./people
import ./readings
import ./stations { Setup }
import ../share/bands
import ../share/bands { Band }

with scenarios

test "a claim is shown to everyone, and offered for release to its holder and the hydrologist"
    with test_tabs {
  play(() => {
    hana = hydrologist()
    address = "/stations/{ford_in_flood(hana)}"
    (ann, bo) = (joined("ann").open_tab(address), joined("bo").open_tab(address))
    office = hana.open_tab(address)
    ann.click("Claim Ford")
    expect ann.has_text(css(".holder"), "You claimed this for High")
      and ann.is_visible("Release Ford")
    expect becomes_true(5s, () => not bo.is_visible("Claim Ford"))
    expect bo.has_text(css(".holder"), "ann claimed this for High")
      and not bo.is_visible("Release Ford")

    office.click("Release Ford")
    expect office.is_visible("Release ann's claim on Ford?")
    office.click("Release the claim")
    expect becomes_true(5s, () => bo.is_visible("Claim Ford"))
  })
}

test "of five people who claim a station at once, exactly one gets it" {
  play(() => {
    simulate(only: [], () => {
      ford = ford_in_flood(hydrologist())
      rivals = ["ann", "bo", "cy", "di", "ed"].map(name => joined(name))
      replies = tasks.map_index(rivals.size, i => rivals[i].post_call(claiming(ford)))
      expect replies.count(reply => reply.status() == 200) == 1
      expect replies.count(reply => reply.contains("has already claimed Ford.")) == 4
    })
  })
}

test "someone whose claim is overtaken is told who got there first" with test_tabs {
  play(() => {
    (ford, bo) = (ford_in_flood(hydrologist()), joined("bo"))
    tab = joined("ann").open_tab("/stations/{ford}")
    tab.set_network(:late_request(2s))
    tab.click("Claim Ford")
    _ = bo.send(claiming(ford))
    expect becomes_true(10s, () => tab.is_visible("bo has already claimed Ford."))
  })
}

test "a claim is made once and shown as made, whatever the network does" with test_tabs {
  play(() => {
    tab = joined("ann").open_tab("/stations/{ford_in_flood(hydrologist())}")
    tab.set_network(each(:lost_request(1), :lost_reply(1), :repeat(5s)))
    tab.click("Claim Ford")
    wait(45s)
    expect tab.is_visible("Release Ford") and not tab.has_text(css("body"), "already claimed")
  })
}

test "a claim outlasts a restart and a week, until its holder releases it" {
  play(() => {
    (ford, ann, bo) = (ford_in_flood(hydrologist()), joined("ann"), joined("bo"))
    visit = ann.send(claiming(ford))
    kill()
    start([])
    wait(168h)
    expect bo.send(Server.visits.release(visit)) fails e
      and e.message == "Only its holder or a hydrologist can release a claim."
    expect anonymous().send(Server.visits.release(visit)) fails e and e.kind is :signed_out
    expect holder_of(bo, ford) == "ann"
    ann.send(Server.visits.release(visit))
    expect holder_of(bo, ford) is none
  })
}

test "releasing an old claim doesn't release the one that followed it" {
  play(() => {
    (hana, ann, bo) = (hydrologist(), joined("ann"), joined("bo"))
    ford = ford_in_flood(hana)
    first = ann.send(claiming(ford))
    ann.send(Server.visits.release(first))
    _ = bo.send(claiming(ford))
    expect hana.send(Server.visits.release(first)) fails e
      and e.message == "That claim has already been released."
    expect holder_of(hana, ford) == "bo"
  })
}

test "a question about one claim is withdrawn if another takes its place" with test_tabs {
  play(() => {
    (hana, ann, bo) = (hydrologist(), joined("ann"), joined("bo"))
    ford = ford_in_flood(hana)
    first = ann.send(claiming(ford))
    tab = hana.open_tab(each("/", "/stations/{ford}"))
    tab.click("Release Ford")
    ann.send(Server.visits.release(first))
    _ = bo.send(claiming(ford))
    wait(5s)
    expect not tab.is_visible("Release the claim") and holder_of(hana, ford) == "bo"
  })
}

test "a claim whose holder has left, at a station that's retired, can still be released"
    with test_tabs {
  play(() => {
    (hana, (ann, ann_id), setup) = (hydrologist(), invited("ann"), example_setup("Ford"))
    ford = ford_in_flood(hana)
    _ = ann.send(claiming(ford))
    _ = hana.send(Server.people.set_disabled(ann_id, true))
    _ = hana.send(Server.stations.update(ford, Edit.of(setup, Setup { ..setup, is_retired: true })))
    tab = hana.open_tab("/")
    expect tab.is_visible("This station has been retired.")
    tab.click("Release Ford")
    tab.click("Release the claim")
    expect tab.count(css(".job")) == 0
    expect hana.send(claiming(ford)) fails e and e.message == "Ford has been retired."
  })
}

test "a station can't be claimed once the river has moved on, or its reading has gone stale" {
  play(() => {
    (hana, ann) = (hydrologist(), joined("ann"))
    ford = ford_in_flood(hana)
    hana.send(Server.measurements.add(ford, found(1)))
    finished_or_bandless: List<bands.Level> = [1, 1.5]
    for level in finished_or_bandless {
      read_gauge(hana, ford, level)
      expect ann.send(claiming(ford, "Middle")) fails e
        and e.message.starts_with("Ford isn't a job now")
    }

    read_gauge(hana, ford, 0.2)
    expect ann.send(claiming(ford, "High")) fails e and e.message.starts_with("Ford is now in Low.")

    // That's a minute past midnight on Wednesday, and the reading is Monday's.
    wait(39h + 1m)
    expect ann.send(claiming(ford, "Low")) fails e and e.message.starts_with("Ford isn't a job now")
  })
}

// ## Coming back

test "a trip for High that finds Middle counts toward Middle, and High is a job again"
    with test_tabs {
  play(() => {
    (ford, ann) = (ford_in_flood(hydrologist()), joined("ann"))
    tab = ann.open_tab("/")
    tab.click("Claim Ford")
    tab.click("Enter result for Ford")
    tab.click("Save the measurement")
    expect tab.is_focused("Level found (m)") and counted_at(ann, ford) == [0, 0, 0]
    tab.type("Level found (m)", "1.199")
    expect tab.is_visible("1.199 m is in Middle.")
    tab.click("Save the measurement")

    expect tab.address() == "/stations/{ford}" and tab.is_visible("Saved. 1.199 m is in Middle.")
    expect progress(tab) == ["0 of 3", "1 of 1", "0 of 2"]
    expect measured_column(tab, "By") == ["ann"]
      and measured_column(tab, "Notes") == ["Went for High"]
    expect tab.is_visible("Claim Ford") and tab.is_visible("Correct 1.199 m on Mar 1, 2027")
  })
}

test "the measurement that finishes a band takes the station off the list" {
  play(() => {
    (ford, ann) = (ford_in_flood(hydrologist()), joined("ann"))
    for _ in 0..3 {
      expect job_names(ann) == ["Ford"]
      enter_result(ann, ford, found(2))
    }

    expect job_names(ann).is_empty() and counted_at(ann, ford) == [0, 0, 3]
  })
}

test "a visit gives one measurement, whatever the network does" with test_tabs {
  play(() => {
    (ford, ann) = (ford_in_flood(hydrologist()), joined("ann"))
    visit = ann.send(claiming(ford))
    tab = ann.open_tab("/visits/{visit}")
    tab.type("Level found (m)", "2.4")
    tab.set_network(each(:lost_request(1), :lost_reply(1), :repeat(5s)))
    tab.click("Save the measurement")
    wait(45s)
    expect tab.address() == "/stations/{ford}"
    expect ann.send(Server.visits.record(visit, found(2.4))) fails e
      and e.message.starts_with("This visit already has its measurement.")
    expect ann.send(Server.visits.release(visit)) fails e and e.kind is :invalid
    expect counted_at(ann, ford) == [0, 0, 1]
  })
}

test "nobody but its holder enters a visit's result, not even the hydrologist" {
  play(() => {
    (hana, ann, bo) = (hydrologist(), joined("ann"), joined("bo"))
    ford = ford_in_flood(hana)
    visit = ann.send(claiming(ford))
    for other in [copy hana, bo] {
      expect other.send(Server.visits.record(visit, found(2.4))) fails e
        and e.message == "That's someone else's visit."
    }

    expect holder_of(hana, ford) == "ann" and counted_at(hana, ford) == [0, 0, 0]
  })
}

test "a measurement made under a released claim counts, and leaves the new claim alone"
    with test_tabs {
  play(() => {
    (hana, ann, bo) = (hydrologist(), joined("ann"), joined("bo"))
    ford = ford_in_flood(hana)
    visit = ann.send(claiming(ford))
    tab = ann.open_tab("/visits/{visit}")
    tab.type("Level found (m)", "2.4")
    hana.send(Server.visits.release(visit))
    _ = bo.send(claiming(ford))
    expect becomes_true(5s, () => tab.has_text(css("main"), "Hydrologist released this claim."))
    tab.click("Save the measurement")
    expect counted_at(hana, ford) == [0, 0, 1] and holder_of(hana, ford) == "bo"
  })
}

test "a result and a release that cross never lose the measurement" {
  play(() => {
    simulate(only: [], () => {
      (hana, ann) = (hydrologist(), joined("ann"))
      ford = ford_in_flood(hana)
      visit = ann.send(claiming(ford))
      calls_made = [
        ann.new_call(Server.visits.record(visit, found(2))),
        hana.new_call(Server.visits.release(visit)),
      ]
      replies = tasks.map_index(2, i => calls_made[i].send())
      expect replies[0].status() == 200
      expect counted_at(hana, ford) == [0, 0, 1] and holder_of(hana, ford) is none
    })
  })
}

test "a visit is dated from its claim to today, and its holder can move it back to the claim" {
  play(() => {
    (ford, ann) = (ford_in_flood(hydrologist()), joined("ann"))
    visit = ann.send(claiming(ford))
    wait(48h)
    too_early = "That's before the visit was claimed."
    expect ann.send(Server.visits.record(visit, found(2, age_in_days: 1))) fails e
      and e.message == too_early
    expect ann.send(Server.visits.record(visit, found(2, age_in_days: -3))) fails e
      and e.message == "That day hasn't come yet."
    entered = found(2, age_in_days: -2)
    ann.send(Server.visits.record(visit, entered))

    backdated = Edit.of(entered, found(2, age_in_days: 1))
    expect ann.send(Server.measurements.correct(ford, visit, backdated)) fails e
      and e.message == too_early
    _ = ann.send(Server.measurements.correct(ford, visit, Edit.of(entered, found(0.2))))
    expect counted_at(ann, ford) == [1, 0, 0]
  })
}

test "a flow can be added after a change of time zone has moved the day of the claim" {
  play(() => {
    (hana, ann) = (hydrologist(), joined("ann"))
    ford = ford_in_flood(hana)

    // At 19:00 UTC on March 1, it's March 2 in Auckland.
    wait(10h)
    visit = ann.send(claiming(ford))
    ann.send(Server.visits.record(visit, found(2)))
    hana.send(Server.readings.set_time_zone("Pacific/Auckland"))
    with_flow = Finding { ..found(2), flow: 12.5 }
    _ = ann.send(Server.measurements.correct(ford, visit, Edit.of(found(2), with_flow)))
    expect newest_at(ann, ford).finding == with_flow
  })
}

test "a claim that was made while the server's clock was fast still takes its result" {
  play(() => {
    (hana, ann) = (hydrologist(), joined("ann"))
    move_clock(72h)
    ford = ford_in_flood(hana)
    visit = ann.send(claiming(ford))
    move_clock(-72h)

    // She went on Monday, and enters it on Tuesday.
    wait(24h)
    ann.send(Server.visits.record(visit, found(2)))
    expect counted_at(ann, ford) == [0, 0, 1] and holder_of(ann, ford) is none
  })
}

test "a measurement that was dated by a fast clock can be given its real date" {
  play(() => {
    (hana, ann) = (hydrologist(), joined("ann"))
    move_clock(72h)
    ford = ford_in_flood(hana)
    (visit, misdated) = (ann.send(claiming(ford)), found(2, age_in_days: -3))
    ann.send(Server.visits.record(visit, misdated))
    move_clock(-72h)
    _ = ann.send(Server.measurements.correct(ford, visit, Edit.of(misdated, found(2))))
    expect newest_at(ann, ford).finding == found(2)
  })
}

// ## Claiming a station again

const closed_reason = "You've claimed Ford since, so this visit takes no result. A hydrologist can add a measurement from an earlier trip."

test "a trip that was released, claimed again and measured counts once" with test_tabs {
  play(() => {
    (hana, ann) = (hydrologist(), joined("ann"))
    ford = two_band_ford(hana)
    hana.send(Server.visits.release(ann.send(claiming(ford))))
    first_tab = ann.open_tab("/")
    first_tab.click("I went anyway")
    first_tab.type("Level found (m)", "1.5")

    // The first tab hears nothing of what she does in the other, until it has sent its form.
    first_tab.set_network(:offline)
    tab = ann.open_tab("/", browser: "phone")
    tab.click("Claim Ford")
    tab.click("Enter result for Ford")
    tab.type("Level found (m)", "1.5")
    tab.click("Save the measurement")
    first_tab.click("Save the measurement")
    first_tab.set_network(:ok)
    wait(45s)
    expect counted_at(ann, ford) == [0, 1] and job_names(ann) == ["Ford"]
    expect first_tab.is_visible(closed_reason)

    tab.click("Jobs")
    expect not tab.has_text(css("main"), "released") and not tab.is_visible("I went anyway")
    tab.click("Visits")
    expect column(tab, "Visits", "Outcome") == ["Found 1.500 m", "Released by Hydrologist"]
    expect column(tab, "Visits", "Result") == ["", ""]
  })
}

test "of two visits that their holder released, only the later takes a result" {
  play(() => {
    (ford, ann) = (two_band_ford(hydrologist()), joined("ann"))
    first = ann.send(claiming(ford))
    ann.send(Server.visits.release(first))

    // It's the order of the claims that matters, and not what the clock said.
    move_clock(each(0h, -2h))
    kill()
    start([])
    second = ann.send(claiming(ford))
    ann.send(Server.visits.release(second))
    kill()
    start([])
    expect ann.send(Server.visits.record(first, found(1.5))) fails e and e.message == closed_reason
    ann.send(Server.visits.record(second, found(1.5)))
    expect counted_at(ann, ford) == [0, 1]
  })
}

test "neither time, someone else's claim nor a claim elsewhere closes a released visit" {
  play(() => {
    (hana, ann, bo) = (hydrologist(), joined("ann"), joined("bo"))
    (ford, weir) = (two_band_ford(hana), add_station(hana, "Weir"))
    read_gauge(hana, weir, 2.5)
    visit = ann.send(claiming(ford))
    hana.send(Server.visits.release(visit))
    _ = bo.send(claiming(ford))
    _ = ann.send(claiming(weir))
    wait(240h)
    ann.send(Server.visits.record(visit, found(1.4)))
    expect counted_at(ann, ford) == [0, 1] and holder_of(ann, ford) == "bo"
  })
}

test "a closed visit's page says why, offers no result, and keeps what was typed" with test_tabs {
  play(() => {
    (hana, ann) = (hydrologist(), joined("ann"))
    ford = two_band_ford(hana)
    first = ann.send(claiming(ford))
    hana.send(Server.visits.release(first))
    tab = ann.open_tab("/visits/{first}")
    tab.type("Level found (m)", "1.375")
    _ = ann.send(claiming(ford))
    expect becomes_true(5s, () => tab.is_visible(closed_reason))
    expect tab.count(css("main form")) == 0 and not tab.has_text(css("main"), "released")
    expect becomes_true(5s, () => tab.screen().contains("1.375"))
  })
}

test "a result that crosses its holder's next claim counts exactly when it's accepted" {
  play(() => {
    (ford, ann) = (two_band_ford(hydrologist()), joined("ann"))
    first = ann.send(claiming(ford))
    ann.send(Server.visits.release(first))
    simulate(only: [], () => {
      calls_made = [
        ann.new_call(Server.visits.record(first, found(1.5))),
        ann.new_call(claiming(ford)),
      ]
      replies = tasks.map_index(2, i => calls_made[i].send())
      is_saved = replies[0].status() == 200
      expect is_saved or replies[0].contains("A hydrologist can add a measurement")
      expect counted_at(ann, ford)[1] == Int(is_saved) and holder_of(ann, ford) == "ann"
    })
  })
}
