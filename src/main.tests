// Scenes run the real main on a simulated network, disk and clock.
import test_tabs
import test_tabs { css }
import server/scenarios
import ./fixtures/accounts { joined }
import ./fixtures/cast { Cast }

// Starts the server and runs a scene.
pub fn play(scene: fn()) {
  settings: [Str] = [
    "ADMIN_EMAIL=forester@example.com",
    "ADMIN_PASSWORD=a-password",
    "SMTP={scenarios.mail_relay_address("smtp")}",
    "MAIL_FROM=app@example.com",
    "SITE_URL=https://app.example",
  ]

  scenarios.run(main, settings: settings, scene)
}

test "the Home link leads back to the first screen" with scenarios, test_tabs {
  play(() => {
    tab = joined("anna").open_tab("/plots")
    tab.click("Home")
    expect tab.is_visible("Grüß Gott, anna")
  })
}

test "every link on every screen has an address, and the navigation leads where it says"
    with scenarios, test_tabs {
  is_forester = each(false, true)
  play(() => {
    cast = Cast()
    details: List<Text> = ["/plots/{cast.plot_id}", "/outings/{cast.approved(6)}", "/account"]
    var sections: List<(Text, Text)> = [
      ("Home", "/"), ("Plots", "/plots"), ("Outings", "/outings"), ("Book", "/book"),
    ]
    if is_forester {
      sections.extend([("Training", "/training"), ("People", "/people")])
    } else {
      sections.push(("My kit", "/kit"))
    }

    tab = (if is_forester { cast.forester } else { cast.anna.client }).open_tab("/")
    for address in details + sections.map(it => copy it.1) {
      tab.visit(address)
      expect tab.texts(css("a:not([href])")) == []
    }

    expect tab.texts(css("header nav a")) == sections.map(it => copy it.0)
    for (label, address) in sections {
      tab.click(css("header nav a", text: label))
      expect tab.address() == address and tab.texts(css("header nav [aria-current]")) == [label]
    }
  })
}
