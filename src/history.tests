import test_tabs { css }
import server/scenarios { anonymous, wait }
import ./busy_night
import ./catalog { add_setting, add_to, edit_details, set_normal_to }
import ./changes { log_change }
import ./incidents { edit_incident, end_incident, open_incident, reopen_incident }
import ./main { play }
import ./people { engineer }
import ./restoring { leftover_refresh, put_back }
import ./room { Room, fire, new_room, storm }

fn in_brief(line: Line) -> Text {
  parts = [line.setting?.name, line.from, line.to, line.incident?.title]
  "{line.signed.by} {line.kind.name}: {parts.filter_map(part => part).join(", ")}"
}

test "the log has who did each thing, newest first" with scenarios {
  play(() => {
    (ann, bo) = (engineer("ann"), engineer("bo"))
    refresh = leftover_refresh(ann)
    put_back(bo, refresh)
    set_normal_to(refresh, "15")
    set_normal_to(refresh, "15.0")
    reopen_incident(bo, 1)
    ann.send(Server.changes.withdraw(refresh, 1))

    expect bo.send(Server.history.search(Query {})).rows.map(line => in_brief(line)) == [
      "ann withdrawn: Refresh, 2 s, Storm",
      "bo reopened: Storm",
      "Supervisor new_normal: Refresh, 10 s, 15 s",
      "bo restored: Refresh, 2 s, 10 s, Storm",
      "ann ended: Storm",
      "ann changed: Refresh, 10 s, 2 s, Storm",
      "ann opened: Storm",
      "Supervisor setting_added: Refresh, 10 s",
    ]
    expect anonymous().send(Server.history.search(Query {})) fails e and e.kind is :signed_out
  })
}

test "each restoration is logged under the incident whose value it clears away, if any"
    with scenarios {
  play(() => {
    Room { ann, refresh, .. } = new_room()
    log_change(ann, storm, refresh, "5")
    log_change(ann, fire, refresh, "2")
    for incident in [fire, storm] {
      end_incident(ann, incident)
      put_back(ann, refresh)
    }

    set_normal_to(refresh, "15")
    put_back(ann, refresh)
    restored = ann.send(Server.history.search(Query { filter: "kind:restored" })).rows
    expect restored.reversed().map(line => in_brief(line)) == [
      "Ann restored: Refresh, 2 s, 5 s, Fire",
      "Ann restored: Refresh, 5 s, 10 s, Storm",
      "Ann restored: Refresh, 10 s, 15 s",
    ]
  })
}

test "the log's screen pages, searches and filters" with scenarios, test_tabs {
  play(() => {
    // That's 7 settings added, 4 incidents opened, 10 changes, 2 incidents ended and a restoration.
    tab = busy_night.set_up().open_tab("/log?page_size=10")
    expect tab.is_visible("1–10 of 24")
    expect tab.texts(css("tbody .badge"))[..3] == ["Incident ended", "Changed", "Changed"]

    tab.type("Search", "deadband marcus")
    wait(1s)
    expect tab.texts(css("tbody .value")) == ["2%", "1%"]

    tab.visit("/log?filter=kind:restored")
    expect tab.texts(css("tbody a")) == ["Last-gasp filter", "High winds, coastal feeders"]
  })
}

test "a setting and an incident each show their own history" with scenarios, test_tabs {
  play(() => {
    tab = busy_night.set_up().open_tab("/incidents/1")
    expect tab.texts(css(".history .badge"))
      == ["Restored", "Incident ended", "Changed", "Changed", "Incident opened"]

    tab.visit("/settings")
    tab.click("Display refresh")
    expect tab.texts(css(".history .value")) == ["10 s", "2 s", "4 s", "10 s", "4 s"]
  })
}

test "a history has the latest 20 entries, and the log and the list of changes have them all"
    with scenarios, test_tabs {
  play(() => {
    Room { ann, refresh, .. } = new_room()
    for value in 1..=25 { log_change(ann, storm, refresh, "{value}") }
    tab = ann.open_tab("/settings/{refresh}")
    shown = tab.texts(css(".history .transition"))
    expect shown == List.filled_by(20, i => "{24 - i} s to {25 - i} s")
    tab.click("Search the log")
    expect tab.is_visible("1–25 of 26")

    tab.visit("/incidents/{storm}")
    expect tab.count(css(".history li")) == 20 and tab.count(css(".changes li")) == 25
  })
}

test "a search tells two settings with the same name apart by their systems" with scenarios {
  play(() => {
    (Room { ann, refresh, .. }, in_ems) = (new_room(), add_to("EMS", "Refresh", "10", unit: "s"))
    log_change(ann, storm, refresh, "5")
    log_change(ann, storm, in_ems, "60")
    found = ["ems", "refresh scada ann"].map(search => {
      ann.send(Server.history.search(Query { search })).rows.map(line => in_brief(line))
    })

    expect found[0]
      == ["Ann changed: Refresh, 10 s, 60 s, Storm", "Supervisor setting_added: Refresh, 10 s"]
    expect found[1] == ["Ann changed: Refresh, 10 s, 5 s, Storm"]
  })
}

test "the log downloads as a spreadsheet that can't run a formula" with scenarios {
  play(() => {
    ann = engineer("ann")
    ann.send(
      Server.changes.log(open_incident(ann, "Storm"), add_setting("Refresh", "10"), "2", "=1+1")
    )
    rows = ann.get("/log.csv").body.lines()
    expect rows.size == 4
      and rows[3].ends_with(`,"ann","Changed","SCADA","Refresh","10 s","2 s","#1 Storm","'=1+1"`)
    expect anonymous().get("/log.csv").status() == 401
  })
}

test "a rename, a move or a retirement is in the log, its download and its own history"
    with scenarios, test_tabs {
  play(() => {
    (bo, refresh) = (engineer("bo"), add_setting("Refresh", "10"))
    end_incident(bo, open_incident(bo, "Wind"))
    wait(1h)
    edit_incident(bo, 1, details => { details.title = "Drill" })
    edit_details(refresh, details => { details.name = "Display refresh" })
    edit_details(refresh, details => { details.system = "OMS" })
    for is_retired in [true, false] {
      edit_details(refresh, it => { it.is_retired = is_retired })
    }

    edit_incident(bo, 1, details => { details.notes = "It was only a drill." })

    rows = bo.get("/log.csv").body.lines()
    expect rows[1..].map(row => (row.cut(',').1 else "").replace(`"`, "")) == [
      "Supervisor,Setting added,OMS,Display refresh,,10 s,,",
      "bo,Incident opened,,,,,#1 Drill,",
      "bo,Incident ended,,,,,#1 Drill,",
      "bo,Incident renamed,,,Wind,Drill,#1 Drill,",
      "Supervisor,Setting renamed,OMS,Display refresh,Refresh,Display refresh,,",
      "Supervisor,Setting moved,OMS,Display refresh,SCADA,OMS,,",
      "Supervisor,Setting retired,OMS,Display refresh,,,,",
      "Supervisor,Setting brought back,OMS,Display refresh,,,,",
    ]
    expect rows[4..].all(row => row.contains("2027-03-01T10:00"))

    tab = bo.open_tab("/log")
    expect tab.count(css("tbody tr")) == 8
    expect tab.texts(css("tbody .value"))
      == ["SCADA", "OMS", "Refresh", "Display refresh", "Wind", "Drill", "10 s"]

    tab.visit("/incidents/1")
    expect tab.texts(css(".history .badge, .history .value"))
      == ["Incident renamed", "Wind", "Drill", "Incident ended", "Incident opened"]

    tab.visit("/settings/{refresh}")
    expect tab.texts(css(".history .badge")) == [
      "Setting brought back",
      "Setting retired",
      "Setting moved",
      "Setting renamed",
      "Setting added",
    ]
    expect tab.texts(css(".history .value"))
      == ["SCADA", "OMS", "Refresh", "Display refresh", "10 s"]
  })
}

test "one save has an entry for each thing that it changes, and none for the rest" with scenarios {
  play(() => {
    (bo, refresh) = (engineer("bo"), add_setting("Refresh", "10"))
    edit_incident(bo, open_incident(bo, "Wind"), details => { details.title = " Wind " })
    edit_details(refresh, details => { details.name = " Refresh " })
    edit_details(refresh, _ => {})
    edit_details(refresh, details => {
      details.name = " REFRESH "
      details.system = "OMS"
      details.instructions = "Console 2"
      details.is_retired = true
    })

    expect bo.send(Server.history.search(Query {})).rows.map(line => in_brief(line)) == [
      "Supervisor retired: REFRESH",
      "Supervisor moved: REFRESH, SCADA, OMS",
      "Supervisor renamed: REFRESH, Refresh, REFRESH",
      "bo opened: Wind",
      "Supervisor setting_added: REFRESH, 10 s",
    ]
  })
}
