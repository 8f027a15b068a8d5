// Scenes run the real main on a simulated network, disk and clock.
import test_tabs { css }
import server/scenarios { kill, start }
import ./account { signed_in }
import ./busy_night
import ./catalog

// Starts the server and runs a scene. Put any settings that the server needs here, as in "LIMIT=5".
pub fn play(scene: fn()) { play_on([], scene) }

// The same, on a disk that already has these files.
pub fn play_on(files: [(Str, [u8])], scene: fn()) {
  settings: [Str] = [
    "ADMIN_EMAIL=admin@example.com",
    "ADMIN_PASSWORD=a-password",
    "SMTP={scenarios.mail_relay_address("smtp")}",
    "MAIL_FROM=app@example.com",
    "SITE_URL=https://app.example",
  ]

  scenarios.run(main, settings: settings, files: files, scene)
}

test "the example in README.md goes as it says" with scenarios, test_tabs {
  play(() => {
    tab = signed_in("admin").open_tab("/")
    tab.click("Settings")
    tab.click("Add a setting")
    tab.type("Name", "Refresh")
    tab.type(css("input[name=system]"), "SCADA")
    tab.type("Normal value", "10")
    tab.type("Unit", "s")
    tab.click("Add")
    for (title, value) in [("Storm", "5"), ("Fire", "2")] {
      tab.click("Overview")
      tab.click("Open an incident")
      tab.type("Title", title)
      tab.click("Open it")
      tab.click("Log a change")
      tab.type("Setting", "Refresh (SCADA)")
      tab.type("What you set it to", value)
      tab.click("Log it")
    }

    for (from, to) in [("2 s", "5 s"), ("5 s", "10 s")] {
      tab.click("End incident")
      tab.click("End it")
      expect tab.texts(css("[aria-label='To restore'] .value")) == [from, to]
      tab.click("Confirm that Refresh is set to {to}")
      tab.click("Overview")
      if to == "5 s" { tab.click(css(".incident-card a", text: "Storm")) }
    }

    expect tab.is_visible("Every setting is at its proper value.")
  })
}

test "after a bad night and a restart, doing what the page says leaves everything normal"
    with scenarios, test_tabs {
  play(() => {
    tab = busy_night.set_up().open_tab("/")
    kill()
    start([])
    for id in [2, 4] {
      tab.visit("/incidents/{id}")
      tab.click("End incident")
      tab.click("End it")
    }

    tab.click("Overview")
    for (name, normal) in [
      ("Priority 3 horn", "On"),
      ("Display refresh", "4 s"),
      ("Analog deadband", "0.5%"),
      ("Restoration estimates", "Automatic"),
      ("Callback batch size", "50 calls"),
      ("Public map updates", "10 min"),
    ] {
      tab.click("Confirm that {name} is set to {normal}")
    }

    expect tab.count(css(".steps > li")) == 6
    expect signed_in("admin").send(Server.catalog.list()).all(it => it.actual == it.normal)
  })
}
