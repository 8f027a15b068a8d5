import test_tabs { BrowserTab, css }
import server/scenarios { TestClient, becomes_true, wait }
import ./busy_night
import ./changes { log_change }
import ./incidents { end_incident, open_incident, reopen_incident }
import ./main { play }
import ./people { engineer }
import ./restoring { leftover_refresh, put_back }
import ./catalog { add_setting, left_by, set_normal_to, standing_of }

// Sets up every kind of overlap for an incident called Ice, which is still open, and returns its
// id.
fn overlapping_ice(ann: TestClient) -> Int {
  _ = leftover_refresh(ann)
  set_normal_to(add_setting("Due, but not left over", "10"), "15")
  (flood, ice) = (open_incident(ann, "Flood"), open_incident(ann, "Ice"))
  overlaps: [(Str, List<(Int, Text)>)] = [
    ("Alone", [(ice, "1")]),
    ("Beneath", [(ice, "2"), (flood, "3")]),
    ("On top", [(flood, "4"), (ice, "5")]),
    ("Same", [(flood, "6"), (ice, "6")]),
    ("Undone", [(ice, "7"), (ice, "10")]),
    ("Untouched", [(flood, "8")]),
  ]
  for (name, changes) in overlaps {
    setting = add_setting(name, "10")
    for (incident, value) in changes { log_change(ann, incident, setting, value) }
  }

  ice
}

fn names_and_values(tab: BrowserTab, section: Str) -> Text {
  within = "section[aria-label='{section}']"
  tab.texts(css("{within} .step-title > a, {within} .value")).join(", ")
}

test "ending an incident lists what to restore, what to leave and what others left"
    with scenarios, test_tabs {
  play(() => {
    ann = engineer("ann")
    tab = ann.open_tab("/incidents/{overlapping_ice(ann)}")
    expect names_and_values(tab, "If it ended now")
      == "Alone, 1 s, 10 s, On top, 5 s, 4 s, Beneath, 3 s, Same, 6 s"
    expect not tab.is_visible("To restore")

    tab.click("End incident")
    expect tab.is_visible("That leaves 2 settings to restore.")
    tab.click("End it")
    expect names_and_values(tab, "To restore") == "Alone, 1 s, 10 s, On top, 5 s, 4 s"
    expect names_and_values(tab, "Leave as they are") == "Beneath, 3 s, Same, 6 s"
    expect names_and_values(tab, "Back to normal") == "Undone, 10 s"
    expect names_and_values(tab, "Leftovers from other incidents") == "Refresh, 2 s, 10 s"
    expect tab.texts(css(".target small")) == [
      "its normal value",
      "for Flood",
      "Flood still needs it",
      "Flood still needs it",
      "its normal value",
    ]

    tab.click("Confirm that Alone is set to 10 s")
    tab.click("Confirm that On top is set to 4 s")
    tab.reload()
    expect tab.is_visible("There's nothing left to restore for this incident.")
    expect names_and_values(tab, "Leave as they are") == "Beneath, 3 s, On top, 4 s, Same, 6 s"
  })
}

test "everyone is warned of the steps that ending an incident overtakes, even whoever ends it"
    with scenarios, test_tabs {
  play(() => {
    (own, other) =
      (busy_night.set_up().open_tab("/incidents/2"), engineer("bo").open_tab("/incidents/2"))
    own.click("End incident")
    own.click("End it")
    expect own.count(css(".overtaken")) == 2
    expect own.is_visible("Confirm that Restoration estimates is set to Automatic")
    own.click("Got it, for Display refresh")
    expect own.is_visible("Confirm that Display refresh is set to 4 s")
    expect becomes_true(15s, () => other.count(css(".overtaken")) == 2)
  })
}

test "ending an incident doesn't wipe a warning that hasn't been read" with scenarios, test_tabs {
  play(() => {
    (ann, bo, refresh) = (engineer("ann"), engineer("bo"), add_setting("Refresh", "10"))
    (storm, flood) = (open_incident(ann, "Storm"), open_incident(ann, "Flood"))
    log_change(ann, storm, refresh, "2")
    log_change(ann, flood, refresh, "5")
    end_incident(ann, flood)
    tab = ann.open_tab("/incidents/{storm}")
    expect tab.is_visible("Confirm that Refresh is set to 2 s")

    tab.click("End incident")
    log_change(bo, open_incident(bo, "Fire"), refresh, "1")
    wait(15s)
    tab.click("End it")
    wait(15s)
    expect tab.has_text(css("main"), "It should now be 1 s for Fire, and not 2 s.")
  })
}

test "someone who is restoring is warned if the incident is reopened" with scenarios, test_tabs {
  play(() => {
    (ann, bo) = (engineer("ann"), engineer("bo"))
    _ = leftover_refresh(ann)
    tab = ann.open_tab("/incidents/1")
    reopen_incident(bo, 1)
    expect becomes_true(15s, () => tab.has_text(css("main"), "It should now be 2 s for Storm"))
  })
}

test "another incident's leftover stays on the screen, and is watched, if this one is reopened"
    with scenarios, test_tabs {
  play(() => {
    (ann, bo) = (engineer("ann"), engineer("bo"))
    (refresh, flood) = (leftover_refresh(ann), open_incident(bo, "Flood"))
    end_incident(bo, flood)
    tab = ann.open_tab("/incidents/{flood}")
    reopen_incident(bo, flood)
    wait(15s)
    expect tab.texts(css("h1")) == ["Flood Open"]
    expect names_and_values(tab, "Leftovers from other incidents") == "Refresh, 2 s, 10 s"
    expect not bo.open_tab("/incidents/{flood}").is_visible("Leftovers from other incidents")

    log_change(bo, flood, refresh, "1")
    expect becomes_true(15s, () => tab.has_text(css("main"), "It should now be 1 s for Flood"))
  })
}

test "a value that two incidents shared is left over from the one that ended last" with scenarios {
  play(() => {
    (ann, refresh) = (engineer("ann"), add_setting("Refresh", "10"))
    (storm, flood) = (open_incident(ann, "Storm"), open_incident(ann, "Flood"))
    for incident in [storm, flood] { log_change(ann, incident, refresh, "2") }
    for incident in [flood, storm] { end_incident(ann, incident) }
    expect left_by(standing_of(ann, refresh))?.id == storm
  })
}

test "a leftover stays its incident's until it's put back, and no longer" with scenarios {
  play(() => {
    (ann, refresh) = (engineer("ann"), add_setting("Refresh", "10"))
    (storm, flood) = (open_incident(ann, "Storm"), open_incident(ann, "Flood"))
    log_change(ann, storm, refresh, "2")
    log_change(ann, flood, refresh, "5")
    for incident in [flood, storm] { end_incident(ann, incident) }
    expect left_by(standing_of(ann, refresh))?.id == flood

    // The supervisor decides that the flood's value was better all along, and then thinks again.
    set_normal_to(refresh, "5")
    expect standing_of(ann, refresh).status is :normal
    set_normal_to(refresh, "10")
    expect standing_of(ann, refresh).cause is some(:new_normal)
  })
}

test "a value that was restored for an incident is left over from when that one ends"
    with scenarios {
  play(() => {
    ann = busy_night.set_up()
    refresh = ann.send(Server.incidents.one(3)).plan.restore[1].id
    put_back(ann, refresh)
    wait(1h)
    end_incident(ann, 2)
    ice = ann.send(Server.incidents.one(2)).summary
    expect standing_of(ann, refresh).cause?.as_leftover() is some(it)
      and it.incident.id == 2
      and it.since == ice.ended?.at
  })
}

test "a withdrawn value that nobody puts back is left over once its incident ends" with scenarios {
  play(() => {
    (ann, refresh) = (engineer("ann"), add_setting("Refresh", "10"))
    (storm, flood) = (open_incident(ann, "Storm"), open_incident(ann, "Flood"))
    log_change(ann, storm, refresh, "200")
    ann.send(Server.changes.withdraw(refresh, 1))
    expect standing_of(ann, refresh).cause is some(:withdrawn)

    for incident in [storm, flood] { end_incident(ann, incident) }
    expect ann.send(Server.incidents.one(flood)).plan.leftovers is [only]
      and left_by(only)?.id == storm
  })
}

// In each of these, the real setting is still at 2, where the storm needed it.
test "a change that was logged by mistake, and withdrawn, doesn't hide a leftover" with scenarios {
  play(() => {
    (ann, refresh) = (engineer("ann"), add_setting("Refresh", "10"))
    (storm, flood) = (open_incident(ann, "Storm"), open_incident(ann, "Flood"))
    log_change(ann, storm, refresh, "2")
    ends_first = each(true, false)
    if ends_first { end_incident(ann, storm) }
    log_change(ann, flood, refresh, "10")
    ann.send(Server.changes.withdraw(refresh, 2))
    if not ends_first { end_incident(ann, storm) }

    expect ann.send(Server.incidents.one(storm)).plan.restore is [only] and only.proper == "10 s"
    put_back(ann, refresh)
    expect standing_of(ann, refresh).status is :normal
  })
}
