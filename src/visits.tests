import tasks
import test_tabs { css }
import server/scenarios { TestClient, anonymous, becomes_true, kill, start, wait }
import ./account { hydrologist, joined }
import ./main { play }
import ./measurements
import ./measurements { found }
import ./readings { read_gauge }
import ./stations { add_station }
import ../share/bands

with scenarios

// Adds Ford, with the river in its band High, and returns its id.
pub fn ford_in_flood(hana: TestClient) -> Text {
  ford = add_station(hana, "Ford")
  read_gauge(hana, ford, 2.5)
  ford
}

pub fn claiming(station_id: Str, band_name: Str = "High") -> calls.ExportCall<Text> {
  Server.visits.claim_job(Seen.of(Offer { station_id, band_name }))
}

pub fn holder_of(client: TestClient, station_id: Str) -> Text? {
  client.send(Server.surveys.one(station_id)).open_claim?.holder
}

test "a claim is shown to everyone, and offered for release to its holder and the hydrologist"
    with test_tabs {
  play(() => {
    hana = hydrologist()
    address = "/stations/{ford_in_flood(hana)}"
    (ann, bo) = (joined("ann").open_tab(address), joined("bo").open_tab(address))
    office = hana.open_tab(address)
    ann.click("Claim Ford")
    expect ann.has_text(css(".holder"), "You claimed this for High")
      and ann.is_visible("Release Ford")
    expect becomes_true(5s, () => not bo.is_visible("Claim Ford"))
    expect bo.has_text(css(".holder"), "ann claimed this for High")
      and not bo.is_visible("Release Ford")

    office.click("Release Ford")
    expect office.is_visible("Release ann's claim on Ford?")
    office.click("Release the claim")
    expect becomes_true(5s, () => bo.is_visible("Claim Ford"))
  })
}

test "of five people who claim a station at once, exactly one gets it" {
  play(() => {
    simulate(only: [], () => {
      ford = ford_in_flood(hydrologist())
      rivals = ["ann", "bo", "cy", "di", "ed"].map(name => joined(name))
      replies = tasks.map_index(rivals.size, i => rivals[i].post_call(claiming(ford)))
      expect replies.count(reply => reply.status() == 200) == 1
      expect replies.count(reply => reply.contains("has already claimed Ford.")) == 4
    })
  })
}

test "someone whose claim is overtaken is told who got there first" with test_tabs {
  play(() => {
    (ford, bo) = (ford_in_flood(hydrologist()), joined("bo"))
    tab = joined("ann").open_tab("/stations/{ford}")
    tab.set_network(:late_request(2s))
    tab.click("Claim Ford")
    _ = bo.send(claiming(ford))
    expect becomes_true(10s, () => tab.is_visible("bo has already claimed Ford."))
  })
}

test "a claim is made once and shown as made, whatever the network does" with test_tabs {
  play(() => {
    tab = joined("ann").open_tab("/stations/{ford_in_flood(hydrologist())}")
    tab.set_network(each(:lost_request(1), :lost_reply(1), :repeat(5s)))
    tab.click("Claim Ford")
    wait(45s)
    expect tab.is_visible("Release Ford") and not tab.has_text(css("body"), "already claimed")
  })
}

test "a claim outlasts a restart and a week, until its holder releases it" {
  play(() => {
    (ford, ann, bo) = (ford_in_flood(hydrologist()), joined("ann"), joined("bo"))
    visit = ann.send(claiming(ford))
    kill()
    start([])
    wait(168h)
    expect bo.send(Server.visits.release(visit)) fails e
      and e.message == "Only its holder or a hydrologist can release a claim."
    expect anonymous().send(Server.visits.release(visit)) fails e and e.kind is :signed_out
    expect holder_of(bo, ford) == "ann"
    ann.send(Server.visits.release(visit))
    expect holder_of(bo, ford) is none
  })
}

test "releasing an old claim doesn't release the one that followed it" {
  play(() => {
    (hana, ann, bo) = (hydrologist(), joined("ann"), joined("bo"))
    ford = ford_in_flood(hana)
    first = ann.send(claiming(ford))
    ann.send(Server.visits.release(first))
    _ = bo.send(claiming(ford))
    expect hana.send(Server.visits.release(first)) fails e
      and e.message == "That claim has already been released."
    expect holder_of(hana, ford) == "bo"
  })
}

test "a station can't be claimed once the river has moved on, or its reading has gone stale" {
  play(() => {
    (hana, ann) = (hydrologist(), joined("ann"))
    ford = ford_in_flood(hana)
    hana.send(Server.measurements.add(ford, found(1)))
    finished_or_bandless: List<bands.Level> = [1, 1.5]
    for level in finished_or_bandless {
      read_gauge(hana, ford, level)
      expect ann.send(claiming(ford, "Middle")) fails e
        and e.message.starts_with("Ford isn't a job now")
    }

    read_gauge(hana, ford, 0.2)
    expect ann.send(claiming(ford, "High")) fails e and e.message.starts_with("Ford is now in Low.")

    // That's a minute past midnight on Wednesday, and the reading is Monday's.
    wait(39h + 1m)
    expect ann.send(claiming(ford, "Low")) fails e and e.message.starts_with("Ford isn't a job now")
  })
}
