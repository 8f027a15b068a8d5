import test_tabs { css }
import server/scenarios { becomes_true, wait }
import ./account { signed_in }
import ./busy_night
import ./changes { log_change }
import ./incidents { end_incident, open_incident, reopen_incident }
import ./main { play }
import ./people { engineer, invited }
import ./restoring { confirm_refresh, leftover_refresh }
import ./catalog { add_setting, set_normal_to, standing_of }

test "each setting that's out of place is listed with why, oldest leftover first"
    with scenarios, test_tabs {
  play(() => {
    ann = engineer("ann")
    (alarm, horn, _) =
      (add_setting("Alarm delay", "3"), add_setting("Horn", "On"), add_setting("Zoom", "1"))
    _ = leftover_refresh(ann)
    wait(2h)
    flood = open_incident(ann, "Flood")
    log_change(ann, flood, horn, "Off")
    end_incident(ann, flood)
    set_normal_to(alarm, "4")
    wait(1h)

    tab = ann.open_tab("/")
    expect tab.texts(css(".step-title > a")) == ["Refresh", "Horn", "Alarm delay"]
    expect tab.texts(css(".steps .value")) == ["2 s", "10 s", "Off", "On", "3 s", "4 s"]
    expect tab.texts(css(".step-title small")) == [
      "Left over from Storm, which ended 3 hours ago",
      "Left over from Flood, which ended 1 hour ago",
      "Its normal value was changed",
    ]
  })
}

test "an engineer ticks a step off, and a viewer only watches" with scenarios, test_tabs {
  play(() => {
    ann = engineer("ann")
    refresh = leftover_refresh(ann)
    (tab, wall) = (ann.open_tab("/"), invited("vi", :viewer).0.open_tab("/"))
    expect wall.count(css(".steps li")) == 1 and wall.count(css("main button")) == 0
    expect not tab.is_visible("People")

    tab.set_network(each(:ok, :lost_reply(1)))
    tab.click(confirm_refresh)
    expect becomes_true(45s, () => tab.is_visible("Set to 10 s"))
    expect standing_of(ann, refresh).status is :normal
    expect becomes_true(15s, () => wall.is_visible("Every setting is at its proper value."))
    expect wall.count(css(".lane .bar")) == 1 and wall.count(css(".lane .tail")) == 0
  })
}

test "a step that has been confirmed is listed afresh if it's due again" with scenarios, test_tabs {
  play(() => {
    (ann, bo) = (engineer("ann"), engineer("bo"))
    _ = leftover_refresh(ann)
    tab = ann.open_tab("/")
    tab.click(confirm_refresh)

    reopen_incident(bo, 1)
    expect becomes_true(15s, () => tab.is_visible("An incident that needs it was reopened"))
    tab.click("Confirm that Refresh is set to 2 s")
    expect tab.texts(css(".done .value")) == ["10 s", "2 s"]
  })
}

test "a confirmation that's overtaken on its way is refused, and the page says why"
    with scenarios, test_tabs {
  play(() => {
    (ann, bo) = (engineer("ann"), engineer("bo"))
    (refresh, flood) = (leftover_refresh(ann), open_incident(bo, "Flood"))
    tab = ann.open_tab("/")
    tab.set_network(:late_request(1s))
    tab.click(confirm_refresh)
    log_change(bo, flood, refresh, "1")
    wait(15s)
    expect tab.has_text(css("body"), "That wasn't confirmed. Refresh should now be 1 s")
    expect standing_of(ann, refresh).actual == "1 s" and tab.count(css(".done")) == 0
  })
}

test "the figures, the open incidents and the timeline match a busy night"
    with scenarios, test_tabs {
  play(() => {
    tab = busy_night.set_up().open_tab("/")
    expect tab.texts(css(".stats dd")) == ["3", "The oldest was left 1 day ago", "3", "1", "2"]
    expect tab.texts(css(".incident-card h3"))
      == ["Call center overload", "Ice storm, north district"]
    expect tab.texts(css(".incident-card .value"))
      == ["200 calls", "60 min", "Manual", "2%", "10 s"]
    expect tab.count(css(".incident-card .badge")) == 2

    // The night is 43h 45m long. The flood ran from 35h 10m to 43h 20m, and the winds until 9h 4m.
    expect tab.count(css(".lane")) == 4 and tab.count(css(".lane .open")) == 2
    expect tab.attribute(css(".lane:nth-of-type(2) .bar"), "style") == "left: 80%; width: 19%;"
    expect tab.attribute(css(".lane:nth-of-type(4) .tail"), "style") == "left: 20%; width: 80%;"

    tab.click("Incidents")
    expect tab.texts(css("tbody .badge"))
      == ["Open", "Ended", "2 left over", "Open", "Ended", "1 left over"]
    expect tab.texts(css("tbody .change-count")) == ["2", "3", "3", "2"]
  })
}

test "an old incident stays on the timeline for just as long as it has leftovers"
    with scenarios, test_tabs {
  play(() => {
    _ = leftover_refresh(engineer("ann"))
    wait(192h)
    tab = signed_in("ann").open_tab("/")
    expect tab.attribute(css(".lane .tail"), "style") == "left: 0%; width: 100%;"
    tab.click(confirm_refresh)
    expect tab.count(css(".lane")) == 0 and tab.texts(css(".stats dd")) == ["0", "0", "1", "0"]
  })
}

test "an incident without leftovers is on the timeline until a week after it ends" with scenarios {
  play(() => {
    ann = engineer("ann")
    (storm, flood) = (open_incident(ann, "Storm"), open_incident(ann, "Flood"))
    end_incident(ann, storm)
    wait(167h)
    expect ann.send(Server.overview.get()).recent.map(it => it.id) == [flood, storm]
    wait(2h)
    expect ann.send(Server.overview.get()).recent.map(it => it.id) == [flood]
  })
}

test "a new server tells each person how to begin" with scenarios, test_tabs {
  play(() => {
    expect signed_in("admin").open_tab("/").is_visible("List the settings")
    tab = engineer("ann").open_tab("/")
    expect tab.has_text(css("main"), "A supervisor has to list the settings")
    expect not tab.is_visible("Log a change")
  })
}
