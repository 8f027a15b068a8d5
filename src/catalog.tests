import test_tabs { css, open_tab }
import server/scenarios { TestClient, anonymous }
import ../share/incident_names { IncidentName }
import ./account { joined, signed_in }
import ./main { play }
import ./people { invited }

test "only someone who has signed in sees the settings" with scenarios, test_tabs {
  play(() => {
    expect anonymous().send(Server.catalog.list()) fails e and e.kind is :signed_out
    expect open_tab("/settings").is_visible("Sign in")
    expect joined("vi").open_tab("/settings").has_text(css("main"), "No settings are listed yet.")
  })
}

// Has the first supervisor add a setting to SCADA, and returns its id.
pub fn add_setting(name: Str, normal: Str, unit: Str = "s") -> Text {
  add_to("SCADA", name, normal, unit: unit)
}

pub fn add_to(system: Str, name: Str, normal: Str, unit: Str = "", instructions: Str = "") -> Text {
  signed_in("admin").send(Server.catalog.add(Details { name, system, unit, instructions }, normal))
}

pub fn standing_of(client: TestClient, id: Str) -> Standing {
  client.send(Server.catalog.one(id)).standing
}

// Gives the incident whose leftover the setting is, if it's one.
pub fn left_by(setting: Standing) -> IncidentName? { setting.cause?.as_leftover()?.incident }

pub fn set_normal_to(id: Str, normal: Str) {
  admin = signed_in("admin")
  _ = admin.send(Server.catalog.set_normal(id, Edit.of(standing_of(admin, id).normal, normal)))
}

pub fn edit_details(id: Str, make_edit: fn(edit Details)) {
  admin = signed_in("admin")
  saved = admin.send(Server.catalog.one(id)).details
  var edited = copy saved
  make_edit(edit edited)
  _ = admin.send(Server.catalog.update(id, Edit.of(saved, edited)))
}

test "a supervisor adds a setting, edits it and changes its normal value"
    with scenarios, test_tabs {
  play(() => {
    tab = signed_in("admin").open_tab("/settings")
    tab.click("Add a setting")
    tab.type("Name", " Display refresh ")
    tab.type(css("input[name=system]"), "SCADA")
    tab.type("Normal value", "10.0")
    tab.type("Unit", "s")
    expect tab.has_text(css("dialog"), "It can't be added, changed or removed later.")
    tab.click("Add")
    expect tab.texts(css("tbody td"))
      == ["Display refresh", "SCADA", "Normal", "10 s", "10 s", "10 s", ""]

    tab.click("Display refresh")
    tab.click("Edit")
    expect tab.value("Unit") == "s" and tab.is_disabled("Unit")
    expect tab.has_text(css("dialog"), "This can't be changed.")
    tab.type("Where to change it", "Console > Displays")
    tab.click("Save")
    expect tab.is_visible("Console > Displays")

    tab.click("Change normal value")
    tab.type("Normal value", "15")
    tab.click("Save")
    expect tab.texts(css(".stats dd")) == ["10 s", "15 s", "15 s"]
  })
}

test "a system can't have the same setting twice, however it's spelled" with scenarios {
  play(() => {
    (admin, _, horn) = (signed_in("admin"), add_setting("Refresh", "10"), add_setting("Horn", "On"))
    twin = Details { name: " REFRESH", system: "scada", unit: "s" }
    refusal = "SCADA already has a setting called “Refresh”."
    expect admin.send(Server.catalog.add(twin, "5")) fails e and e.message == refusal

    renaming = Edit.of(admin.send(Server.catalog.one(horn)).details, twin)
    expect admin.send(Server.catalog.update(horn, renaming)) fails e and e.message == refusal
    _ = admin.send(Server.catalog.add(Details { name: "Refresh", system: "Outage map" }, "5"))
  })
}

test "a retired setting's name is still taken" with scenarios {
  play(() => {
    edit_details(add_setting("Refresh", "10"), details => { details.is_retired = true })
    expect add_setting("refresh", "10") fails e
      and e.message == "SCADA already has a setting called “Refresh”."
  })
}

test "a setting's name can have 100 letters, however many bytes they take"
    with scenarios, test_tabs {
  play(() => {
    (admin, count) = (signed_in("admin"), each(100, 101))
    tab = admin.open_tab("/settings")
    tab.click("Add a setting")
    tab.type("Name", "é".repeat(count))
    tab.type(css("input[name=system]"), "SCADA")
    tab.type("Normal value", "On")
    tab.click("Add")
    expect tab.is_visible("Enter a name of up to 100 characters.") == (count == 101)
    expect admin.send(Server.catalog.list()).map(it => it.name)
      == if count == 100 { ["é".repeat(100)] } else { [] }
  })
}

test "only a supervisor is offered, or allowed, a change to the settings"
    with scenarios, test_tabs {
  play(() => {
    (id, (ann, _)) = (add_setting("Refresh", "10"), invited("ann", each(:viewer, :engineer)))
    tab = ann.open_tab("/settings")
    expect not tab.is_visible("Add a setting")
    tab.click("Refresh")
    expect not tab.is_visible("Change normal value") and not tab.is_visible("Edit")

    details = ann.send(Server.catalog.one(id)).details
    expect ann.send(Server.catalog.set_normal(id, Edit.of("10 s", "1"))) fails e
      and e.kind is :forbidden
    expect ann.send(Server.catalog.update(id, Edit.of(details, details))) fails e
      and e.kind is :forbidden
    expect ann.send(Server.catalog.add(Details { name: "Horn", system: "SCADA" }, "On")) fails e
      and e.kind is :forbidden
  })
}

test "a supervisor doesn't overwrite a normal value that another has just saved" with scenarios {
  play(() => {
    (id, (sue, _)) = (add_setting("Refresh", "10"), invited("sue", :supervisor))
    _ = signed_in("admin").send(Server.catalog.set_normal(id, Edit.of("10 s", "15")))
    expect sue.send(Server.catalog.set_normal(id, Edit.of("10 s", "20"))) fails e
      and e.code == "changed_elsewhere"
    expect sue.send(Server.catalog.one(id)).standing.normal == "15 s"
  })
}

test "an edit that would change a setting's unit, or its lack of one, is refused whole"
    with scenarios {
  play(() => {
    (unit, edited) = each(("s", "ms"), ("s", ""), ("", "s"), ("s", "S"))
    (admin, id) = (signed_in("admin"), add_setting("Refresh", "10", unit: unit))
    saved = admin.send(Server.catalog.one(id))
    expect edit_details(id, details => {
      details.unit = edited
      details.instructions = "Console 2"
    }) fails e and e.message.starts_with("A setting's unit can't be changed.")

    expect admin.send(Server.catalog.one(id)) == saved

    edit_details(id, details => {
      details.unit = " {unit} "
      details.instructions = "Console 2"
    })

    page = admin.send(Server.catalog.one(id))
    expect page.details == Details { ..saved.details, instructions: "Console 2" }
    expect page.history == saved.history and page.standing.normal == saved.standing.normal
  })
}

test "a new setting keeps all its details, without the spaces around them" with scenarios {
  play(() => {
    admin = signed_in("admin")
    typed = Details { name: " Refresh ", system: " EMS ", unit: " s ", instructions: "Console 2" }
    page = admin.send(Server.catalog.one(admin.send(Server.catalog.add(typed, "10"))))
    expect page.details == Details { ..typed, name: "Refresh", system: "EMS", unit: "s" }
    expect page.standing.normal == "10 s"
  })
}

test "a setting gets a new unit by being renamed, retired and added again" with scenarios {
  play(() => {
    edit_details(add_setting("Refresh", "10"), details => {
      details.name = "Refresh (old)"
      details.is_retired = true
    })

    added = add_setting("Refresh", "500", unit: "ms")
    expect standing_of(signed_in("admin"), added).normal == "500 ms"
  })
}
