// Scenes run the real main on a simulated network, disk and clock.
import server/scenarios
import ./helpers { hydrologist, joined }  // so that stet eval has them

// Starts the server and runs a scene, which begins on Monday 2027-03-01, just after 09:00 UTC.
pub fn play(scene: fn()) {
  settings: [Str] = [
    "ADMIN_EMAIL=admin@example.com",
    "ADMIN_PASSWORD=a-password",
    "SMTP={scenarios.mail_relay_address("smtp")}",
    "MAIL_FROM=app@example.com",
    "SITE_URL=https://app.example",
  ]

  scenarios.run(main, settings: settings, scene)
}
