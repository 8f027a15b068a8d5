// The warning that takes the place of a step that has been overtaken or edited.
import test_tabs { BrowserTab, css }
import server/scenarios { wait }
import ./account { signed_in }
import ./busy_night
import ./catalog { add_to, edit_details, set_normal_to, standing_of }
import ./changes { log_change }
import ./holds { hand, release_from }
import ./incidents { end_incident }
import ./main { play }
import ./restoring { put_back }
import ./room { Room, accept, after_storm, fire, new_room, storm, ticked, yes }
import ./overview

fn shows_one(tab: BrowserTab, selector: Str, parts: [Str]) -> Bool {
  tab.texts(css(selector)).count(text => parts.all(part => text.contains(part))) == 1
}

test "two settings with the same name can be told apart, in their warnings and in each list"
    with scenarios, test_tabs {
  play(() => {
    Room { ann, bo, refresh, .. } = new_room()
    in_ems = add_to("EMS", "Refresh", "10", unit: "s", instructions: "Console 7")
    for id in [refresh, in_ems] { log_change(ann, storm, id, "5") }
    end_incident(ann, storm)
    tab = bo.open_tab("/")
    log_change(ann, fire, refresh, "2")
    log_change(ann, fire, in_ems, "60")
    wait(15s)
    expect shows_one(tab, ".overtaken", ["SCADA", "Console 1", "set it to 2 s"])
    expect shows_one(tab, ".overtaken", ["EMS", "Console 7", "set it to 60 s"])

    for (address, rows) in [
      ("/", ".incident-card li"),
      ("/incidents/{fire}", ".changes li"),
      ("/incidents/{fire}", ".history li"),
      ("/log", "tbody tr"),
    ] {
      tab.visit(address)
      expect shows_one(tab, rows, ["Refresh", "SCADA", "2 s"])
      expect shows_one(tab, rows, ["Refresh", "EMS", "60 s"])
    }
  })
}

// A setting's own screen is left out, since its heading has the system.
test "on every screen, each row that names a setting shows its system" with scenarios, test_tabs {
  play(() => {
    priya = busy_night.set_up()
    tab = priya.open_tab(
      each(
        "/",
        "/incidents/1",
        "/incidents/2",
        "/incidents/3",
        "/incidents/4",
        "/settings",
        "/log?page_size=50",
      )
    )

    // These overtake a step in each checklist, and add more kinds of row.
    [horn, _, callbacks, map, estimates, deadband, refresh] =
      priya.send(Server.catalog.list()) else never
    set_normal_to(horn.id, "Quiet")
    edit_details(deadband.id, details => { details.instructions = "Console 3" })
    log_change(priya, 4, refresh.id, "1")
    release_from(priya, 2, estimates.id)
    hand(priya, 4, 2, callbacks.id)
    signed_in("admin").send(Server.changes.withdraw(map.id, 2))
    wait(15s)

    rows = tab.texts(css("main li, main tr"))
    for setting in priya.send(Server.catalog.list()) {
      expect rows.filter(row => row.contains(setting.name) and not row.contains(setting.system))
        == []
    }

    expect rows.any(row => row.contains(refresh.name))
  })
}

// ## A warning stays until it's read

test "a colleague's confirmation ticks an unchanged step, but doesn't replace a warning"
    with scenarios, test_tabs {
  play(() => {
    Room { ann, bo, deadband, refresh, timeout, .. } = after_storm()
    (tab, is_hidden) = (bo.open_tab("/"), each(false, true))
    if is_hidden { tab.hide() }
    edit_details(refresh, details => {
      details.system = "EMS"
      details.instructions = "Console 9"
    })

    log_change(ann, fire, timeout, "2")
    end_incident(ann, fire)
    wait(15s)
    for id in [deadband, refresh, timeout] { put_back(ann, id) }
    wait(15s)
    if is_hidden { tab.show() }
    wait(15s)

    expect ticked(tab) == ["Deadband"]
    expect shows_one(tab, ".overtaken", ["now listed as Refresh, in EMS", "Console 9"])
    tab.click("Got it, for Refresh")
    wait(1h)
    expect tab.texts(css(".overtaken [role=alert]")) == [
      "Timeout in SCADA has changed since this screen was loaded. It should still be 30 s, but check that it really is.",
    ]
    tab.click("Got it, for Timeout")
    expect tab.count(css(".steps > li")) == 1
  })
}

test "my own confirmation doesn't hide an edit that was made before it was saved"
    with scenarios, test_tabs {
  play(() => {
    Room { bo, refresh, .. } = after_storm()
    tab = bo.open_tab("/")
    tab.set_network(each(:late_request(5s), :offline))
    if each(false, true) {
      tab.click("Confirm that Refresh is set to 10 s")
    } else {
      accept(tab, 3)
    }

    edit_details(refresh, details => { details.instructions = "Console 9" })
    wait(6s)
    tab.set_network(:ok)
    wait(1m)
    expect standing_of(bo, refresh).status is :normal
    expect shows_one(tab, ".overtaken", ["Refresh", "Console 9"])
      and tab.count(css(".overtaken")) == 1
  })
}

test "a warning doesn't turn back into its step while its setting is being fetched"
    with scenarios, test_tabs {
  play(() => {
    Room { ann, bo, refresh, .. } = after_storm()
    tab = bo.open_tab("/")
    edit_details(refresh, details => { details.name = "Zoom" })
    wait(15s)
    tab.set_network(:late_reply(5s), only: "/_calls/catalog/one")
    put_back(ann, refresh)
    expect scenarios.consistently(15s, () => tab.count(css(".overtaken")) == 1)
  })
}

test "an edit that's put back while Confirm all is asking still stops it"
    with scenarios, test_tabs {
  play(() => {
    Room { bo, refresh, .. } = after_storm()
    tab = bo.open_tab("/")
    tab.click("Confirm all 3 in SCADA")
    for place in ["Console 9", "Console 1"] {
      edit_details(refresh, details => { details.instructions = place })
    }

    wait(15s)
    tab.click(yes)
    expect tab.has_text(css("dialog"), "That wasn't confirmed. Refresh has been edited")
    expect bo.send(Server.overview.get()).due.size == 3
  })
}
