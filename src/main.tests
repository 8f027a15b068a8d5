// Scenes run the real main on a simulated network, disk and clock.
import test_tabs { css }
import server/scenarios { kill, start }
import ./account { signed_in }
import ./busy_night
import ./catalog

// Starts the server and runs a scene. Put any settings that the server needs here, as in "LIMIT=5".
pub fn play(scene: fn()) { play_on([], scene) }

// The same, on a disk that already has these files.
pub fn play_on(files: [(Str, [u8])], scene: fn()) {
  settings: [Str] = [
    "ADMIN_EMAIL=admin@example.com",
    "ADMIN_PASSWORD=a-password",
    "SMTP={scenarios.mail_relay_address("smtp")}",
    "MAIL_FROM=app@example.com",
    "SITE_URL=https://app.example",
  ]

  scenarios.run(main, settings: settings, files: files, scene)
}

test "after a bad night and a restart, doing what the page says leaves everything normal"
    with scenarios, test_tabs {
  play(() => {
    tab = busy_night.set_up().open_tab("/")
    kill()
    start([])
    for id in [2, 4] {
      tab.visit("/incidents/{id}")
      tab.click("End incident")
      tab.click("End it")
    }

    tab.click("Overview")
    for (name, normal) in [
      ("Priority 3 horn", "On"),
      ("Display refresh", "4 s"),
      ("Analog deadband", "0.5%"),
      ("Restoration estimates", "Automatic"),
      ("Callback batch size", "50 calls"),
      ("Public map updates", "10 min"),
    ] {
      tab.click("Confirm that {name} is set to {normal}")
    }

    expect tab.count(css(".steps > li")) == 6
    expect signed_in("admin").send(Server.catalog.list()).all(it => it.actual == it.normal)
  })
}
