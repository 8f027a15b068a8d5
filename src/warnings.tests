// The warning that takes the place of a step that has been overtaken or edited.
import test_tabs { BrowserTab, css }
import server/scenarios { becomes_true, wait }
import ./account { signed_in }
import ./busy_night
import ./catalog { add_to, edit_details, set_normal_to, standing_of }
import ./changes { log_change }
import ./holds { hand, release_from }
import ./incidents { edit_incident, end_incident, open_incident, reopen_incident }
import ./main { play }
import ./people { engineer }
import ./restoring { confirm_refresh, leftover_refresh, put_back }
import ./room { Room, accept, after_storm, fire, new_room, offered, storm, ticked, yes }
import ./overview

fn shows_one(tab: BrowserTab, selector: Str, parts: [Str]) -> Bool {
  tab.texts(css(selector)).count(text => parts.all(part => text.contains(part))) == 1
}

test "someone who comes back from the console is warned that their step was overtaken"
    with scenarios, test_tabs {
  play(() => {
    (ann, bo) = (engineer("ann"), engineer("bo"))
    refresh = leftover_refresh(ann)
    tab = ann.open_tab(each("/", "/settings/{refresh}"))
    log_change(bo, open_incident(bo, "Flood"), refresh, "1")
    wait(20m)
    expect tab.is_visible(
      "It should now be 1 s for Flood, and not 10 s. If you've already changed it, set it to 1 s."
    )
    expect not tab.is_visible(confirm_refresh)
    tab.click("Got it, for Refresh")
    expect tab.count(css(".steps li")) == 0
  })
}

test "a new value to restore can't be confirmed until it has been read" with scenarios, test_tabs {
  play(() => {
    ann = engineer("ann")
    refresh = leftover_refresh(ann)
    tab = ann.open_tab("/")
    set_normal_to(refresh, "15")
    wait(20m)
    expect tab.texts(css(".steps button")) == ["Got it"]
    tab.click("Got it, for Refresh")
    tab.click("Confirm that Refresh is set to 15 s")
    expect standing_of(ann, refresh).actual == "15 s"
  })
}

test "a step has to be read again if a supervisor corrects where its setting is"
    with scenarios, test_tabs {
  play(() => {
    ann = engineer("ann")
    refresh = leftover_refresh(ann)
    tab = ann.open_tab("/")
    edit_details(refresh, details => { details.system = "EMS" })
    wait(20m)
    expect tab.texts(css(".steps button")) == ["Got it"]
    expect tab.has_text(css(".steps"), "It's now listed as Refresh, in EMS.")
    tab.click("Got it, for Refresh")
    tab.click(confirm_refresh)
    expect standing_of(ann, refresh).status is :normal
  })
}

test "a step whose value has changed and changed back has to be read again"
    with scenarios, test_tabs {
  play(() => {
    (ann, bo) = (engineer("ann"), engineer("bo"))
    refresh = leftover_refresh(ann)
    tab = ann.open_tab("/")
    reopen_incident(bo, 1)
    end_incident(bo, 1)
    wait(20m)
    expect tab.has_text(css(".steps"), "It should still be 10 s, but check that it really is")
    expect tab.texts(css(".steps button")) == ["Got it"]
    tab.click("Got it, for Refresh")
    tab.click(confirm_refresh)
    expect standing_of(ann, refresh).status is :normal
  })
}

test "retiring a setting or renaming its incident isn't warned of, but recasing its name is"
    with scenarios, test_tabs {
  play(() => {
    Room { ann, bo, deadband, refresh, .. } = after_storm()
    tab = bo.open_tab("/")
    edit_details(deadband, details => { details.is_retired = true })
    edit_incident(ann, storm, details => { details.title = "Ice storm" })
    wait(15s)
    expect tab.count(css(".overtaken")) == 0 and offered(tab) == ["Confirm all 3 in SCADA"]

    edit_details(refresh, details => { details.name = "REFRESH" })
    wait(15s)
    expect tab.count(css(".overtaken")) == 1 and offered(tab) == ["Confirm all 2 in SCADA"]
    tab.click("Got it, for REFRESH")
    expect offered(tab) == ["Confirm all 3 in SCADA"]
  })
}

// ## A step that someone else has ticked

test "a step that someone else does is ticked off, but is still watched" with scenarios, test_tabs {
  play(() => {
    (ann, bo) = (engineer("ann"), engineer("bo"))
    refresh = leftover_refresh(ann)
    tab = ann.open_tab("/")
    put_back(bo, refresh)
    expect becomes_true(15s, () => tab.is_visible("Set to 10 s"))

    log_change(bo, open_incident(bo, "Flood"), refresh, "1")
    expect becomes_true(15s, () => tab.has_text(css(".steps"), "It should now be 1 s for Flood"))
  })
}

test "a step that someone else did is no longer ticked off once it has a new value to go to"
    with scenarios, test_tabs {
  play(() => {
    (ann, bo) = (engineer("ann"), engineer("bo"))
    refresh = leftover_refresh(ann)
    tab = ann.open_tab("/")
    put_back(bo, refresh)
    set_normal_to(refresh, "15")
    expect becomes_true(15s, () => tab.has_text(css(".steps"), "It should now be 15 s"))
    expect tab.count(css(".done")) == 0
  })
}

test "a step that a mistaken change ticked off comes back when that's withdrawn"
    with scenarios, test_tabs {
  play(() => {
    (ann, bo) = (engineer("ann"), engineer("bo"))
    (refresh, flood) = (leftover_refresh(ann), open_incident(bo, "Flood"))
    tab = ann.open_tab("/")
    log_change(bo, flood, refresh, "10")
    expect becomes_true(15s, () => tab.is_visible("Set to 10 s"))

    bo.send(Server.changes.withdraw(refresh, 2))
    if each(true, false) { end_incident(bo, flood) }
    wait(15s)
    tab.click("Got it, for Refresh")
    expect tab.is_visible("Its last change was withdrawn, so check what it's really at")
    expect tab.texts(css(".steps .value")) == ["10 s"]
    tab.click(confirm_refresh)
    expect standing_of(ann, refresh).status is :normal
  })
}

// ## Which setting is meant

test "two settings with the same name can be told apart, in their warnings and in each list"
    with scenarios, test_tabs {
  play(() => {
    Room { ann, bo, refresh, .. } = new_room()
    in_ems = add_to("EMS", "Refresh", "10", unit: "s", instructions: "Console 7")
    for id in [refresh, in_ems] { log_change(ann, storm, id, "5") }
    end_incident(ann, storm)
    tab = bo.open_tab("/")
    log_change(ann, fire, refresh, "2")
    log_change(ann, fire, in_ems, "60")
    wait(15s)
    expect shows_one(tab, ".overtaken", ["SCADA", "Console 1", "set it to 2 s"])
    expect shows_one(tab, ".overtaken", ["EMS", "Console 7", "set it to 60 s"])

    for (address, rows) in [
      ("/", ".incident-card li"),
      ("/incidents/{fire}", ".changes li"),
      ("/incidents/{fire}", ".history li"),
      ("/log", "tbody tr"),
    ] {
      tab.visit(address)
      expect shows_one(tab, rows, ["Refresh", "SCADA", "2 s"])
      expect shows_one(tab, rows, ["Refresh", "EMS", "60 s"])
    }
  })
}

// A setting's own screen is left out, since its heading has the system.
test "on every screen, each row that names a setting shows its system" with scenarios, test_tabs {
  play(() => {
    priya = busy_night.set_up()
    tab = priya.open_tab(
      each(
        "/",
        "/incidents/1",
        "/incidents/2",
        "/incidents/3",
        "/incidents/4",
        "/settings",
        "/log?page_size=50",
      )
    )

    // These overtake a step in each checklist, and add more kinds of row.
    [horn, _, callbacks, map, estimates, deadband, refresh] =
      priya.send(Server.catalog.list()) else never
    set_normal_to(horn.id, "Quiet")
    edit_details(deadband.id, details => { details.instructions = "Console 3" })
    log_change(priya, 4, refresh.id, "1")
    release_from(priya, 2, estimates.id)
    hand(priya, 4, 2, callbacks.id)
    signed_in("admin").send(Server.changes.withdraw(map.id, 2))
    wait(15s)

    rows = tab.texts(css("main li, main tr"))
    for setting in priya.send(Server.catalog.list()) {
      expect rows.filter(row => row.contains(setting.name) and not row.contains(setting.system))
        == []
    }

    expect rows.any(row => row.contains(refresh.name))
  })
}

// ## A warning stays until it's read

test "a colleague's confirmation ticks an unchanged step, but doesn't replace a warning"
    with scenarios, test_tabs {
  play(() => {
    Room { ann, bo, deadband, refresh, timeout, .. } = after_storm()
    (tab, is_hidden) = (bo.open_tab("/"), each(false, true))
    if is_hidden { tab.hide() }
    edit_details(refresh, details => {
      details.system = "EMS"
      details.instructions = "Console 9"
    })

    log_change(ann, fire, timeout, "2")
    end_incident(ann, fire)
    wait(15s)
    for id in [deadband, refresh, timeout] { put_back(ann, id) }
    wait(15s)
    if is_hidden { tab.show() }
    wait(15s)

    expect ticked(tab) == ["Deadband"]
    expect shows_one(tab, ".overtaken", ["now listed as Refresh, in EMS", "Console 9"])
    tab.click("Got it, for Refresh")
    wait(1h)
    expect tab.texts(css(".overtaken [role=alert]")) == [
      "Timeout in SCADA has changed since this screen was loaded. It should still be 30 s, but check that it really is.",
    ]
    tab.click("Got it, for Timeout")
    expect tab.count(css(".steps > li")) == 1
  })
}

test "my own confirmation doesn't hide an edit that was made before it was saved"
    with scenarios, test_tabs {
  play(() => {
    Room { bo, refresh, .. } = after_storm()
    tab = bo.open_tab("/")
    tab.set_network(each(:late_request(5s), :offline))
    if each(false, true) {
      tab.click("Confirm that Refresh is set to 10 s")
    } else {
      accept(tab, 3)
    }

    edit_details(refresh, details => { details.instructions = "Console 9" })
    wait(6s)
    tab.set_network(:ok)
    wait(1m)
    expect standing_of(bo, refresh).status is :normal
    expect shows_one(tab, ".overtaken", ["Refresh", "Console 9"])
      and tab.count(css(".overtaken")) == 1
  })
}

test "a warning doesn't turn back into its step while its setting is being fetched"
    with scenarios, test_tabs {
  play(() => {
    Room { ann, bo, refresh, .. } = after_storm()
    tab = bo.open_tab("/")
    edit_details(refresh, details => { details.name = "Zoom" })
    wait(15s)
    tab.set_network(:late_reply(5s), only: "/_calls/catalog/one")
    put_back(ann, refresh)
    expect scenarios.consistently(15s, () => tab.count(css(".overtaken")) == 1)
  })
}

test "an edit that's put back while Confirm all is asking still stops it"
    with scenarios, test_tabs {
  play(() => {
    Room { bo, refresh, .. } = after_storm()
    tab = bo.open_tab("/")
    tab.click("Confirm all 3 in SCADA")
    for place in ["Console 9", "Console 1"] {
      edit_details(refresh, details => { details.instructions = place })
    }

    wait(15s)
    tab.click(yes)
    expect tab.has_text(css("dialog"), "That wasn't confirmed. Refresh has been edited")
    expect bo.send(Server.overview.get()).due.size == 3
  })
}
