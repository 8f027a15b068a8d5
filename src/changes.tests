import calls { Edit }
import test_tabs { css }
import server/scenarios { TestClient, kill, start, wait }
import ./account { signed_in }
import ./catalog
import ./incidents { end_incident, open_incident, reopen_incident, seen_now }
import ./main { play }
import ./people { engineer, invited }
import ./catalog { add_setting, edit_details, set_normal_to, standing_of }

pub fn log_change(client: TestClient, incident_id: Int, setting_id: Str, value: Str) {
  client.send(Server.changes.log(incident_id, setting_id, value))
}

test "the proper value is the newest change from an open incident, or else the normal one"
    with scenarios {
  play(() => {
    (ann, refresh) = (engineer("ann"), add_setting("Refresh", "10"))
    (storm, flood) = (open_incident(ann, "Storm"), open_incident(ann, "Flood"))
    expect standing_of(ann, refresh).proper == "10 s"

    // The older incident makes the newer change.
    log_change(ann, storm, refresh, "2")
    log_change(ann, flood, refresh, "5")
    log_change(ann, storm, refresh, "1")
    expect standing_of(ann, refresh).proper == "1 s"

    end_incident(ann, storm)
    expect standing_of(ann, refresh).proper == "5 s"
    set_normal_to(refresh, "15")
    expect standing_of(ann, refresh).proper == "5 s"
    end_incident(ann, flood)
    expect standing_of(ann, refresh).proper == "15 s"

    // Reopening an incident doesn't make its changes any newer.
    reopen_incident(ann, storm)
    reopen_incident(ann, flood)
    expect standing_of(ann, refresh).proper == "1 s"
  })
}

test "a change isn't logged by a viewer, or against anything that's gone" with scenarios {
  play(() => {
    (ann, (vi, _), refresh) =
      (engineer("ann"), invited("vi", :viewer), add_setting("Refresh", "10"))
    storm = open_incident(ann, "Storm")
    expect log_change(vi, storm, refresh, "2") fails e and e.kind is :forbidden
    expect log_change(ann, 7, refresh, "2") fails e and e.message == "There's no such incident."
    expect log_change(ann, storm, "x", "2") fails e and e.message == "There's no such setting."

    details = ann.send(Server.catalog.one(refresh)).details
    retiring = Edit.of(details, catalog.Details { ..details, is_retired: true })
    _ = signed_in("admin").send(Server.catalog.update(refresh, retiring))
    expect log_change(ann, storm, refresh, "2") fails e and e.message.contains("has been retired")
    expect ann.send(Server.changes.choices()).settings.is_empty()

    end_incident(ann, storm)
    expect log_change(ann, storm, refresh, "2") fails e and e.message.starts_with("Storm has ended")
    expect ann.send(Server.changes.choices()).incidents.is_empty()
    expect standing_of(ann, refresh).actual == "10 s"
  })
}

test "an incident isn't ended by someone who hasn't seen its latest change" with scenarios {
  play(() => {
    (ann, bo, refresh) = (engineer("ann"), engineer("bo"), add_setting("Refresh", "10"))
    storm = open_incident(ann, "Storm")
    seen = seen_now(bo, storm)
    log_change(ann, storm, refresh, "2")
    expect bo.send(Server.incidents.end(seen)) fails e and e.code == "changed_elsewhere"

    seen_again = seen_now(bo, storm)
    ann.send(Server.changes.withdraw(refresh, 1))
    expect bo.send(Server.incidents.end(seen_again)) fails e and e.code == "changed_elsewhere"
  })
}

test "a change that's sent again after a crash doesn't jump ahead of a newer one" with scenarios {
  play(() => {
    (ann, bo, refresh) = (engineer("ann"), engineer("bo"), add_setting("Refresh", "10"))
    (storm, flood) = (open_incident(ann, "Storm"), open_incident(bo, "Flood"))
    same_call = ann.with_header("idempotency-key", "k1")
    log_change(same_call, storm, refresh, "2")
    kill()
    start([])
    log_change(bo, flood, refresh, "5")
    log_change(same_call, storm, refresh, "2")
    expect standing_of(ann, refresh).proper == "5 s"
  })
}

test "a change is withdrawn once, by its author or a supervisor, while its incident is open"
    with scenarios {
  play(() => {
    (ann, bo, refresh) = (engineer("ann"), engineer("bo"), add_setting("Refresh", "10"))
    storm = open_incident(ann, "Storm")
    for value in ["1", "2", "3"] { log_change(ann, storm, refresh, value) }
    expect bo.send(Server.changes.withdraw(refresh, 3)) fails e and e.kind is :forbidden
    ann.send(Server.changes.withdraw(refresh, 3))
    expect ann.send(Server.changes.withdraw(refresh, 3)) fails e and e.message.contains("already")
    signed_in("admin").send(Server.changes.withdraw(refresh, 2))
    expect standing_of(ann, refresh).proper == "1 s"

    end_incident(ann, storm)
    expect not ann.send(Server.incidents.one(storm)).changes.any(row => row.may_withdraw)
    expect ann.send(Server.changes.withdraw(refresh, 1)) fails e and e.message.contains("has ended")
  })
}

test "a value can have 200 characters, counting its unit" with scenarios {
  play(() => {
    (ann, refresh) = (engineer("ann"), add_setting("Refresh", "10"))
    (storm, ones) = (open_incident(ann, "Storm"), "1".repeat(198))
    log_change(ann, storm, refresh, ones)
    expect log_change(ann, storm, refresh, "{ones}1") fails e
      and e.message == "Enter a value of up to 200 characters."
    expect standing_of(ann, refresh).actual == "{ones} s"
  })
}

test "a unit that begins with a comma takes none of a number" with scenarios {
  play(() => {
    (ann, step_size) = (engineer("ann"), add_setting("Step size", "2", unit: ",5 s"))
    (typed, saved) = each(("1,5 s", "1,5 s"), ("01", "1 ,5 s"))
    log_change(ann, open_incident(ann, "Storm"), step_size, typed)
    expect standing_of(ann, step_size).actual == saved
  })
}

// ## Through the page

test "an engineer logs a change, and is told whose it will override" with scenarios, test_tabs {
  play(() => {
    (ann, refresh) = (engineer("ann"), add_setting("Refresh", "10"))
    (storm, flood) = (open_incident(ann, "Storm"), open_incident(ann, "Flood"))
    log_change(ann, storm, refresh, "2")

    tab = ann.open_tab("/incidents/{flood}")
    expect tab.is_visible("No changes have been logged.")
    tab.click("Log a change")
    tab.type("Setting", "scada ref")
    tab.click("Refresh (SCADA)")
    expect tab.is_visible(
      "It's at 2 s, and normal is 10 s. Storm needs 2 s, which your change will override."
    )
    expect tab.is_visible("A plain number is taken to be in s.")
    tab.type("What you set it to", "5")
    tab.type("Why", "The link is slow.")
    tab.click("Log it")
    expect tab.texts(css(".changes .value")) == ["2 s", "5 s"]
      and tab.is_visible("The link is slow.")
    expect tab.texts(css(".changes .badge")) == ["Proper value"]

    // Their own change doesn't count as someone else's, which would stop them once.
    tab.click("End incident")
    tab.click("End it")
    expect tab.is_visible("Confirm that Refresh is set to 2 s")
  })
}

test "the screens show which of several overlapping changes wins" with scenarios, test_tabs {
  play(() => {
    (ann, refresh) = (engineer("ann"), add_setting("Refresh", "10"))
    (_, horn) = (add_setting("Deadband", "1"), add_setting("Horn", "On", unit: ""))
    [storm, flood, fire] = ["Storm", "Flood", "Fire"].map(it => open_incident(ann, it)) else never
    log_change(ann, storm, refresh, "3")
    log_change(ann, storm, refresh, "2")
    log_change(ann, flood, refresh, "5")
    log_change(ann, fire, horn, "Off")
    end_incident(ann, fire)

    tab = ann.open_tab("/settings")
    expect tab.texts(css("tbody .status")) == ["Normal", "To restore", "Changed"]
    expect tab.texts(css("tbody .value"))
      == ["1 s", "1 s", "1 s", "Off", "On", "On", "5 s", "5 s", "10 s"]

    tab.click("Refresh")
    expect tab.texts(css(".stats dd")) == ["5 s", "5 s", "10 s"]
    expect tab.texts(css(".layers .value")) == ["5 s", "2 s", "10 s"]
    expect tab.count(css(".layers .badge")) == 1
      and tab.has_text(css(".layers li:first-child"), "Proper value")

    tab.visit("/incidents/{storm}")
    expect tab.texts(css(".changes .badge")) == ["Overridden by #2", "Replaced"]
    log_change(ann, open_incident(ann, "Gale"), refresh, "7")
    tab.reload()
    expect tab.texts(css(".changes .badge")) == ["Overridden by #4", "Replaced"]

    tab.visit("/settings/{horn}")
    tab.click("Log a change")
    expect tab.is_visible("It's at Off, and normal is On.")
  })
}

test "a change is logged once, whatever the network does" with scenarios, test_tabs {
  play(() => {
    (ann, _) = (engineer("ann"), add_setting("Refresh", "10"))
    tab = ann.open_tab("/incidents/{open_incident(ann, "Storm")}")
    tab.click("Log a change")
    tab.type("Setting", "Refresh (SCADA)")
    tab.type("What you set it to", "2")
    tab.set_network(each(:lost_request(1), :lost_reply(1), :repeat(5s)))
    tab.click("Log it")
    wait(45s)
    expect tab.count(css(".changes li")) == 1
  })
}

test "if the incident ends while a change is being typed, the engineer is told, and keeps it"
    with scenarios, test_tabs {
  play(() => {
    (ann, bo, _) = (engineer("ann"), engineer("bo"), add_setting("Refresh", "10"))
    storm = open_incident(ann, "Storm")
    tab = ann.open_tab("/incidents/{storm}")
    tab.click("Log a change")
    tab.type("Setting", "Refresh (SCADA)")
    tab.type("What you set it to", "2")
    end_incident(bo, storm)
    wait(15s)
    tab.click("Log it")
    expect tab.has_text(css("dialog"), "Storm has ended, so this wasn't logged.")
    expect tab.value("What you set it to") == "2"
  })
}

test "if the setting is retired while a change is being typed, the engineer is told, and keeps it"
    with scenarios, test_tabs {
  play(() => {
    (ann, refresh) = (engineer("ann"), add_setting("Refresh", "10"))
    _ = open_incident(ann, "Storm")
    tab = ann.open_tab("/settings/{refresh}")
    tab.click("Log a change")
    tab.type("What you set it to", "2")
    edit_details(refresh, details => { details.is_retired = true })
    wait(15s)
    tab.click("Log it")
    expect tab.has_text(css("dialog"), "Refresh has been retired.")
    expect tab.value("What you set it to") == "2"
    tab.click("Cancel")
    expect not tab.is_visible("Log a change")
  })
}

test "on any screen, a change that has been typed is either logged or refused with the real reason"
    with scenarios, test_tabs {
  play(() => {
    (ann, bo, refresh) = (engineer("ann"), engineer("bo"), add_setting("Refresh", "10"))
    storm = open_incident(ann, "Storm")
    tab = ann.open_tab(each("/", "/incidents/{storm}", "/settings/{refresh}"))
    tab.click("Log a change")
    tab.type("Setting", "Refresh (SCADA)")
    tab.type("What you set it to", "2")

    meanwhile = each("ended", "retired", "renamed", "overridden", "given a new normal value")
    match meanwhile {
      "ended" => end_incident(bo, storm)
      "retired" => edit_details(refresh, details => { details.is_retired = true })
      "renamed" => edit_details(refresh, details => { details.name = "Display refresh" })
      "overridden" => log_change(bo, open_incident(bo, "Flood"), refresh, "5")
      else => set_normal_to(refresh, "15")
    }

    wait(15s)
    tab.click("Log it")
    if meanwhile is "ended" | "retired" {
      reason = if meanwhile == "ended" { "Storm has ended" } else { "Refresh has been retired" }
      expect tab.has_text(css("dialog"), reason) and tab.value("What you set it to") == "2"
    } else {
      expect standing_of(ann, refresh) is Standing { actual: "2 s", status: :held, .. }
    }
  })
}

test "a setting that's added while the form is open can be chosen" with scenarios, test_tabs {
  play(() => {
    ann = engineer("ann")
    tab = ann.open_tab("/incidents/{open_incident(ann, "Storm")}")
    tab.click("Log a change")
    refresh = add_setting("Refresh", "10")
    wait(15s)
    tab.type("Setting", "Refresh (SCADA)")
    tab.type("What you set it to", "2")
    tab.click("Log it")
    expect standing_of(ann, refresh).actual == "2 s"
  })
}

test "an engineer withdraws a mistake, and is asked to check the setting"
    with scenarios, test_tabs {
  play(() => {
    (ann, bo, refresh) = (engineer("ann"), engineer("bo"), add_setting("Refresh", "10"))
    storm = open_incident(ann, "Storm")
    log_change(bo, storm, refresh, "2")
    log_change(ann, storm, refresh, "200")

    tab = ann.open_tab("/incidents/{storm}")
    expect tab.count(css(".changes button")) == 1
    tab.click("Withdraw the change of Refresh to 200 s")
    tab.click("Withdraw it")
    expect tab.texts(css(".changes .badge")) == ["Withdrawn", "Proper value"]
    expect tab.count(css(".changes button")) == 0
    expect tab.is_visible("Its last change was withdrawn, so check what it's really at")
    tab.click("Confirm that Refresh is set to 2 s")
    expect standing_of(ann, refresh).status is :held
  })
}

test "the form picks an incident only if just one is open when it appears"
    with scenarios, test_tabs {
  play(() => {
    (ann, refresh) = (engineer("ann"), add_setting("Refresh", "10"))
    storm = open_incident(ann, "Storm")
    tab = ann.open_tab("/settings/{refresh}")
    tab.click("Log a change")
    expect tab.value("Incident") == "{storm}" and tab.value("Setting") == "Refresh (SCADA)"
    tab.click("Cancel")

    _ = open_incident(ann, "Flood")
    wait(1s)
    tab.click("Log a change")
    expect tab.value("Incident") == ""
    tab.type("Incident", "#2 Flood")
    tab.type("What you set it to", "2")
    tab.click("Log it")
    expect standing_of(ann, refresh).needed_by?.title == "Flood"
  })
}

test "the form starts blank again once a change has been logged" with scenarios, test_tabs {
  play(() => {
    (ann, _) = (engineer("ann"), add_setting("Refresh", "10"))
    tab = ann.open_tab("/incidents/{open_incident(ann, "Storm")}")
    tab.click("Log a change")
    tab.type("Setting", "Refresh (SCADA)")
    tab.type("What you set it to", "2")
    tab.type("Why", "The link is slow.")
    wait(5s)
    tab.set_network(each(:ok, :lost_reply(1)))
    tab.click("Log it")
    wait(45s)
    if each(true, false) { tab.reload() }

    tab.click("Log a change")
    expect ["Setting", "What you set it to", "Why"].all(field => tab.value(field) == "")
    expect not tab.has_text(css("dialog"), "It's at")
    expect tab.count(css("*", text: "The link is slow.")) == 1
  })
}
