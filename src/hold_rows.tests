// Releasing and handing over, through the page.
import test_tabs { BrowserTab, css }
import server/scenarios { kill, start, wait }
import ./catalog { add_setting }
import ./changes { log_change }
import ./holds { hand, in_words, release_from, repairs, seen_hold, set_up }
import ./incidents { end_incident }
import ./main { play }
import ./people { downloaded, invited }
import ./room { fire, storm }

fn steps(tab: BrowserTab) -> List<Text> {
  within = "section[aria-label='To restore']"
  tab.texts(css("{within} .step-title > a, {within} .step-title small, {within} .value"))
}

test "a released setting is its incident's leftover, and ages from the release"
    with scenarios, test_tabs {
  set_time_limit(5m)
  play(() => {
    (ann, bo, refresh) = set_up([(storm, "5"), (storm, "2")])
    horn = add_setting("Horn", "On", unit: "")
    log_change(ann, storm, horn, "Off")
    tab = bo.open_tab(each("/incidents/{storm}", "/settings/{refresh}"))
    tab.click("Release Refresh from Storm")
    expect tab.has_text(css("dialog"), "Storm's changes to 5 s, then 2 s will no longer count.")
    expect tab.is_visible("It will need setting to its normal 10 s.")
    tab.click("Release it")
    wait(1h)

    released: List<Text> = ["Refresh", "Released by Storm 1 hour ago", "2 s", "10 s"]
    for address in ["/", "/incidents/{storm}"] {
      tab.visit(address)
      expect steps(tab) == released
    }

    expect tab.texts(css("h1")) == ["Storm Open 1 left over"]
    expect tab.texts(css(".changes .badge")) == ["Proper value", "Released", "Released"]
    expect tab.texts(css(".changes small")).count(it => it.starts_with("Released by Bo, Mar 1"))
      == 2
    expect in_words(ann, horn) == "held at Off for Storm"

    end_incident(ann, storm)
    if each(false, true) {
      kill()
      start([])
    }

    own = ann.open_tab("/incidents/{storm}")
    expect own.texts(css("h1")) == ["Storm Ended 2 left over"]
    expect steps(own)[..4] == ["Horn", "Left over from Storm, which ended now", "Off", "On"]
    expect steps(own)[4..] == released
    expect not own.is_visible("Release or hand over")

    own.click("Confirm that Refresh is set to 10 s")
    expect downloaded(ann).last() == "Ann,Restored,SCADA,Refresh,2 s,10 s,#1 Storm,"
    own.click("Withdraw the confirmation that Refresh is set to 10 s")
    own.click("Withdraw it")
    expect own.is_visible("Released by Storm 1 hour ago")
  })
}

test "before a release, the person is told what follows" with scenarios, test_tabs {
  cases: [(List<(Int, Str)>, Str)] = [
    ([(fire, "5"), (storm, "2")], "It will need setting to 5 s for Fire."),
    ([(storm, "5"), (fire, "2")], "Fire still needs it at 2 s, so leave it as it is."),
    ([(fire, "5"), (storm, "5")], "Fire still needs it at 5 s, so leave it as it is."),
    ([(storm, "5"), (storm, "10")], "It's at its normal 10 s, so there's nothing to do."),
  ]
  (changes, told) = cases[each(0..4)]
  play(() => {
    (_, bo, refresh) = set_up(changes)
    tab = bo.open_tab("/settings/{refresh}")
    tab.click("Release Refresh from Storm")
    expect tab.texts(css("dialog [role=status]")) == [told]
  })
}

test "what follows a release is kept up to date, and says if the setting is in doubt"
    with scenarios, test_tabs {
  play(() => {
    (ann, bo, refresh) = set_up([(storm, "5"), (fire, "10")])
    tab = bo.open_tab("/incidents/{storm}")
    tab.click("Release Refresh from Storm")
    ann.send(Server.changes.withdraw(refresh, 2))
    wait(15s)
    expect tab.texts(css("dialog [role=status]")) == [
      "It will need setting to its normal 10 s. It's recorded as at that already, but is in doubt.",
    ]
    tab.click("Release it")
    expect in_words(ann, refresh) == "10 s to 10 s, in doubt"
  })
}

test "someone whose release is overtaken is told why, though the page has moved on"
    with scenarios, test_tabs {
  play(() => {
    (ann, bo, refresh) = set_up([(storm, "5")])
    tab = bo.open_tab(each("/incidents/{storm}", "/settings/{refresh}"))
    tab.click("Release Refresh from Storm")
    reason = each("aren't the ones that you were shown", "holds no change", "Storm has ended")
    match reason {
      "holds no change" => release_from(ann, storm, refresh)
      "Storm has ended" => end_incident(ann, storm)
      else => log_change(ann, storm, refresh, "2")
    }

    wait(15s)
    tab.click("Release it")
    expect tab.has_text(css("dialog"), reason)
    expect not downloaded(ann).any(row => row.starts_with("Bo"))
  })
}

test "any engineer undoes a release from either screen, and a viewer is offered nothing"
    with scenarios, test_tabs {
  play(() => {
    (ann, bo, refresh) = set_up([(storm, "5"), (storm, "2")])
    address = each("/incidents/{storm}", "/settings/{refresh}")
    tab = bo.open_tab(address)
    tab.click("Release Refresh from Storm")
    tab.type("Why", "The link is back.")
    tab.click("Release it")
    tab.click("Confirm that Refresh is set to 10 s")
    expect invited("Vi", :viewer).0.open_tab(address).count(css(".holds")) == 0

    own = ann.open_tab(address)
    expect own.has_text(css(".holds"), "Released by Bo")
    expect own.has_text(css(".holds"), "SCADA") == address.starts_with("/incidents")
    own.click("Undo the release of Refresh at 2 s from Storm")
    own.type("Why", "It's down again.")
    own.click("Undo it")
    expect steps(own) == ["Refresh", "Its release was undone", "10 s", "2 s"]
    expect own.count(css(".holds li")) == 1 and not own.is_visible("Undo release")
    expect downloaded(ann).filter(row => row.contains("Release")) == [
      "Bo,Released,SCADA,Refresh,2 s,,#1 Storm,The link is back.",
      "Ann,Release undone,SCADA,Refresh,,2 s,#1 Storm,It's down again.",
    ]

    wait(15s)
    tab.click("Release Refresh from Storm")
    expect tab.value("Why") == ""
  })
}

test "someone's own release doesn't stop their End" with scenarios, test_tabs {
  play(() => {
    (_, bo, _) = set_up([(storm, "5")])
    tab = bo.open_tab("/incidents/{storm}")
    for button in ["Release Refresh from Storm", "Release it", "End incident", "End it"] {
      tab.click(button)
    }

    expect tab.texts(css("h1")) == ["Storm Ended 1 left over"]
  })
}

// ## Handing over

test "both incidents show what was handed over, and where it came from or went"
    with scenarios, test_tabs {
  play(() => {
    (ann, bo, refresh) = set_up([(storm, "5"), (fire, "2")])
    tab = bo.open_tab(each("/incidents/{storm}", "/settings/{refresh}"))
    tab.click("Hand over Refresh from Storm")
    expect tab.texts(css("dialog option")) == ["Choose one", "#3 Repairs", "#2 Fire"]
    tab.type("Hand it to", "#3 Repairs")
    tab.type("Why", "Poles are down.")
    tab.click("Hand it over")
    expect not tab.is_visible("Hand over Refresh from Storm")
    expect downloaded(ann).last()
      == "Bo,Handed over,SCADA,Refresh,,5 s,#1 Storm to #3 Repairs,Poles are down."

    for address in ["/settings/{refresh}", "/incidents/{repairs}", "/incidents/{storm}"] {
      tab.visit(address)
      expect tab.texts(css(".handovers")) == ["Logged against Storm, and handed to Repairs"]
      if address.starts_with("/incidents") {
        expect tab.texts(css(".preview h3, .preview .step-title > a")) == ["Leave", "Refresh"]
      }
    }

    tab.click("End incident")
    tab.click("End it")
    expect tab.texts(css("[aria-label='Leave as they are'] .step-title > a")) == ["Refresh"]
    hand(ann, repairs, fire, refresh)
    wait(15s)
    expect tab.texts(css(".handovers"))
      == ["Logged against Storm, and handed to Repairs, then to Fire"]
    tab.click("Reopen")
    expect tab.has_text(css("dialog"), "unless they were released or handed over")
  })
}

test "someone whose handover is overtaken is told why" with scenarios, test_tabs {
  play(() => {
    (ann, bo, refresh) = set_up([(storm, "5")])
    tab = bo.open_tab("/incidents/{storm}")
    tab.click("Hand over Refresh from Storm")
    tab.type("Hand it to", "#3 Repairs")
    reason = each("aren't the ones that you were shown", "Repairs has ended")
    if reason == "Repairs has ended" {
      end_incident(ann, repairs)
    } else {
      log_change(ann, storm, refresh, "2")
    }

    wait(15s)
    tab.click("Hand it over")
    expect tab.has_text(css("dialog"), reason)
    expect in_words(ann, refresh).ends_with("for Storm")
  })
}

test "a handover stops an End that's on screen, but not a confirmation" with scenarios, test_tabs {
  play(() => {
    (ann, bo, refresh) = set_up([(storm, "5"), (storm, "2")])
    ann.send(Server.changes.withdraw(refresh, 2))
    (ending, restoring) = (ann.open_tab("/incidents/{repairs}"), ann.open_tab("/"))
    ending.click("End incident")
    hand(bo, storm, repairs, refresh)
    wait(15s)
    ending.click("End it")
    expect ending.texts(css("h1")) == ["Repairs Open"]

    restoring.click("Confirm that Refresh is set to 5 s")
    expect in_words(ann, refresh) == "held at 5 s for Repairs"
  })
}

// ## The log and the timeline

test "the log, and each history that a release or a handover is in, say who did it and why"
    with scenarios, test_tabs {
  play(() => {
    (ann, bo, refresh) = set_up([(storm, "5")])
    bo.send(Server.holds.hand_over(seen_hold(bo, storm, refresh), repairs, "Poles are down."))
    release_from(bo, repairs, refresh, reason: "They're up.")

    tab = ann.open_tab("/log?search=repairs")
    expect tab.texts(css("tbody .badge")) == ["Released", "Handed over", "Incident opened"]
    expect tab.has_text(css("tbody tr:nth-child(2)"), "Storm to Repairs")
    expect tab.texts(css("tbody .note")) == ["They're up.", "Poles are down."]

    for (address, is_released) in [
      ("/settings/{refresh}", true),
      ("/incidents/{repairs}", true),
      ("/incidents/{storm}", false),
    ] {
      tab.visit(address)
      expect tab.has_text(css(".history"), "from Storm to Repairs")
      expect tab.has_text(css(".history"), "Bo, Mar 1, 2027, 9:00 AM · Poles are down.")
      expect tab.has_text(css(".history"), "They're up.") == is_released
    }
  })
}

test "an open incident's leftover is counted in the list of incidents, and on the timeline"
    with scenarios, test_tabs {
  play(() => {
    (ann, bo, refresh) = set_up([(storm, "5")])
    wait(3h + 1m)
    release_from(bo, storm, refresh)
    wait(1h)

    tab = ann.open_tab("/")
    expect tab.is_visible("The oldest was left 1 hour ago")
    expect tab.attribute(css(".lane .tail"), "style") == "left: 75%; width: 25%;"
    expect tab.count(css(".lane[aria-label$=', with 1 leftover']")) == 1
    tab.click("Incidents")
    expect tab.texts(css("tbody .badge")) == ["Open", "Open", "Open", "1 left over"]
  })
}
