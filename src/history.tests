import test_tabs
import server/scenarios
import ./helpers { add_station, days_ago, example_setup, hydrologist, read_gauge }
import ./main { play }
import ./stations { Setup }
import ./surveys

test "pasted readings are added, unless a line is wrong or its day has one"
    with scenarios, test_tabs {
  play(() => {
    hana = hydrologist()
    ford = add_station(hana, "Ford")
    read_gauge(hana, ford, 2.5)
    tab = hana.open_tab("/stations/{ford}")
    tab.click("Paste earlier readings")
    tab.type("Readings", "2027-02-27, 0.4\n2027-03-02, 0.3")
    tab.click("Add the readings")
    expect tab.is_visible("Line 2 is for a day that hasn't come yet.")
    expect hana.send(Server.surveys.one(ford)).days_read == 1

    tab.type("Readings", "2027-02-27, 0.4\n\n2027-03-01,0.3\n2027-02-26\t-0.05\n")
    tab.click("Add the readings")
    expect tab.is_visible("Added 2 readings. 1 day already had one.")
    expect hana.send(Server.surveys.year_of_readings(ford)).map(it => it.level) == [-0.05, 0.4, 2.5]
  })
}

test "a line that could be misread is refused" {
  line = each(
    "2027-02-27",
    "27/02/2027 0.4",
    "2027-02-30 0.4",
    "2027-02-27\t0,4",
    "2027-02-27\t,4",
    "2027-02-27,,4",
    "2027-02-27 0.4001",
    "2027-02-27 9001",
  )
  expect parse(line, days_ago(0)) fails e
    and e.message.starts_with("Line 1 isn't a date and a level")
}

test "however a level is written, it's read as that level or refused" (level: Level) {
  (separator, mark) = (each(",", ", ", "\t", " ", "  "), each(".", ","))
  written = "{level}".replace(".", mark)
  number = each(written, written.strip_prefix("0") else written)
  read = parse_line("2027-02-27{separator}{number}")
  expect read == Reading { day: days_ago(2), level } or (read is none and mark == ",")
}

test "a paste needs a reading, and has at most one a day" {
  expect parse(" \n", days_ago(0)) fails e and e.message == "Paste at least one reading."
  expect parse("2027-02-27 1\r\n2027-02-27 2", days_ago(0)) fails e
    and e.message == "Line 2 is the second for 2027-02-27."
}

test "nothing is pasted in for a station that's retired" with scenarios {
  play(() => {
    hana = hydrologist()
    ford = hana.send(Server.stations.add(Setup { ..example_setup("Ford"), is_retired: true }))
    expect hana.send(Server.history.add(ford, "2027-02-27, 0.4")) fails e
      and e.message == "Ford has been retired."
  })
}
