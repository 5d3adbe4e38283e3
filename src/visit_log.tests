import test_tabs { css }
import server/scenarios { becomes_true, wait }
import ./helpers {
  claiming, column, enter_result, ford_in_flood, found, headings, hydrologist, joined,
}
import ./main { play }
import ./visits

with scenarios

test "the log says how each claim ended, newest first" with test_tabs {
  play(() => {
    (hana, ann, bo) = (hydrologist(), joined("ann"), joined("bo"))
    tab = ann.open_tab("/visits")
    expect tab.is_visible("Nobody has claimed a visit yet.")
    ford = ford_in_flood(hana)
    hana.send(Server.visits.release(ann.send(claiming(ford))))
    enter_result(ann, ford, found(0.75))
    ann.send(Server.visits.release(ann.send(claiming(ford))))
    _ = bo.send(claiming(ford))

    tab.reload()
    expect headings(tab, "Visits") == ["Station", "Claimed", "By", "Went for", "Outcome", "Result"]
    expect column(tab, "Visits", "By") == ["bo", "ann", "ann", "ann"]
    expect column(tab, "Visits", "Outcome")
      == ["Under way", "Released by ann", "Found 0.750 m", "Released by Hydrologist"]
    expect column(tab, "Visits", "Result") == ["", "Enter result", "", ""]
  })
}

test "for three days, a holder is told that someone else released their claim" with test_tabs {
  play(() => {
    (hana, ann, bo) = (hydrologist(), joined("ann"), joined("bo"))
    ford = ford_in_flood(hana)
    bo.send(Server.visits.release(bo.send(claiming(ford))))
    tab = ann.open_tab("/")
    hana.send(Server.visits.release(ann.send(claiming(ford))))
    expect becomes_true(5s, () => tab.is_visible("Hydrologist released your claim on Ford."))
    expect bo.send(Server.visit_log.lately_released()).is_empty()
    tab.click("I went anyway")
    expect tab.is_visible("What did you find at Ford?")

    tab.close()
    wait(71h)
    expect ann.send(Server.visit_log.lately_released()).size == 1
    wait(2h)
    expect ann.send(Server.visit_log.lately_released()).is_empty()
  })
}

test "a release notice goes for good at its holder's next claim there, however that ends" {
  play(() => {
    (hana, ann) = (hydrologist(), joined("ann"))
    ford = ford_in_flood(hana)
    hana.send(Server.visits.release(ann.send(claiming(ford))))
    again = ann.send(claiming(ford))
    expect ann.send(Server.visit_log.lately_released()).is_empty()

    is_taken_away = each(false, true)
    (if is_taken_away { hana } else { ann }).send(Server.visits.release(again))
    noticed = ann.send(Server.visit_log.lately_released()).map(it => it.id)
    expect noticed == if is_taken_away { [again] } else { [] }
  })
}

test "of over a thousand visits, it's the oldest that the log leaves out" {
  set_time_limit(2m)
  play(() => {
    (ford, ann) = (ford_in_flood(hydrologist()), joined("ann"))
    var ids = List<Text>()
    for _ in 0..1_001 {
      ids.push(ann.send(claiming(ford)))
      ann.send(Server.visits.release(ids[ids.size - 1]))
      wait(1s)
    }

    expect ann.send(Server.visit_log.latest()).map(it => it.id) == ids[1..].reversed()
  })
}
