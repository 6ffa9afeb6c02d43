// Scenes run the real main on a simulated network, disk and clock.
import test_tabs
import server/scenarios
import ./account { joined }

// Starts the server and runs a scene. Put any settings that the server needs here, as in "LIMIT=5".
pub fn play(scene: fn()) {
  settings: [Str] = [
    "ADMIN_EMAIL=forester@example.com",
    "ADMIN_PASSWORD=a-password",
    "SMTP={scenarios.mail_relay_address("smtp")}",
    "MAIL_FROM=app@example.com",
    "SITE_URL=https://app.example",
  ]

  scenarios.run(main, settings: settings, scene)
}

test "the Home link leads back to the first screen" with scenarios, test_tabs {
  play(() => {
    tab = joined("anna").open_tab("/plots")
    tab.click("Home")
    expect tab.is_visible("Grüß Gott, anna")
  })
}
