// Scenes run the real main on a simulated network, disk and clock.
import test_tabs { css, open_tab }
import server/scenarios
import ./helpers { fill_in, progress, sign_in_by_form }
import ./helpers { hydrologist, joined }  // so that stet eval has them

// Starts the server and runs a scene, which begins on Monday 2027-03-01, just after 09:00 UTC.
pub fn play(scene: fn()) {
  settings: [Str] = [
    "ADMIN_EMAIL=admin@example.com",
    "ADMIN_PASSWORD=a-password",
    "SMTP={scenarios.mail_relay_address("smtp")}",
    "MAIL_FROM=app@example.com",
    "SITE_URL=https://app.example",
  ]

  scenarios.run(main, settings: settings, scene)
}

test "the first visit in README.md goes as it says" with scenarios, test_tabs {
  play(() => {
    tab = open_tab("/")
    sign_in_by_form(tab, "admin", "a-password")
    tab.click("Add a station")
    tab.type("Station name", "Ford")
    tab.type("River", "Ash")
    tab.type("Band 1 below", "0.5")
    tab.type("Band 2 from", "0.5")
    tab.type("Band 2 below", "1.2")
    tab.type("Band 3 from", "1.2")
    tab.type("Measurements in band 3", "1")
    tab.click("Add the station")
    expect tab.texts(css(".stats dd"))[4..] == ["7", "in 3 of 3 bands"]

    tab.click("Readings")
    tab.type("Level at Ford", "1.5")
    tab.click("Save the readings")
    tab.click("Jobs")
    expect tab.texts(css("#open .fact strong")) == ["High", "Seen 100% of days", "Needs 1 more"]
    tab.click(css("button", text: "Claim visit"))
    expect tab.texts(css("#mine h3")) == ["Ford"]

    tab.click(css("a", text: "Enter result"))
    fill_in(tab, "1.45", "9.4")
    tab.click("Save the measurement")
    expect tab.is_visible("Saved. 1.450 m is in High.")
    expect tab.count(css(".gap-chart .dot.filled")) == 1
    expect progress(tab) == ["1 of 1", "0 of 3", "0 of 3"]
    expect tab.texts(css(".stats dd"))[4..] == ["6", "in 2 of 3 bands"]
    tab.click("Jobs")
    expect tab.has_text(css("#open"), "There's nothing to claim.")
  })
}
