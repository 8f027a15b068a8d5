import test_tabs { css }
import server/scenarios { TestClient }
import ./main { play }
import ./people { engineer, invited }
import ./room { fire, new_room }

pub fn open_incident(client: TestClient, title: Str) -> Int {
  client.send(Server.incidents.open(Details { title }))
}

pub fn end_incident(client: TestClient, id: Int) {
  client.send(Server.incidents.end(seen_now(client, id)))
}

pub fn reopen_incident(client: TestClient, id: Int) {
  client.send(Server.incidents.reopen(seen_now(client, id)))
}

pub fn edit_incident(client: TestClient, id: Int, make_edit: fn(edit Details)) {
  saved = client.send(Server.incidents.one(id)).details
  var edited = copy saved
  make_edit(edit edited)
  _ = client.send(Server.incidents.update(id, Edit.of(saved, edited)))
}

pub fn seen_now(client: TestClient, id: Int) -> Seen<Version> {
  Seen.of(client.send(Server.incidents.one(id)).version)
}

test "an engineer opens an incident, edits it, ends it and reopens it" with scenarios, test_tabs {
  play(() => {
    tab = engineer("ann").open_tab("/incidents")
    expect tab.is_visible("There haven't been any incidents.")
    tab.click("Open an incident")
    tab.type("Title", "Ice storm")
    tab.type("Notes", "It began at dusk.")
    tab.click("Open it")
    expect tab.is_visible("It began at dusk.")
    expect tab.address() == "/incidents/1" and tab.texts(css("h1")) == ["Ice storm Open"]

    tab.click("Edit")
    tab.type("Notes", "Lines are down in the north.")
    tab.click("Save")
    expect tab.is_visible("Lines are down in the north.")

    tab.click("End incident")
    tab.click("End it")
    expect tab.texts(css("h1")) == ["Ice storm Ended"]
      and tab.has_text(css("hgroup"), "Ended by ann")
    tab.click("Reopen")
    tab.click("Reopen it")
    expect tab.texts(css("h1")) == ["Ice storm Open"]
  })
}

test "the same incident isn't opened twice, but its title is free once it ends" with scenarios {
  play(() => {
    (ann, bo) = (engineer("ann"), engineer("bo"))
    storm = open_incident(ann, "Ice storm")
    expect open_incident(bo, "ice storm ") fails e
      and e.message == "“Ice storm” is already open, as #1."
    end_incident(ann, storm)
    expect open_incident(bo, "Ice storm") == 2
  })
}

test "an incident isn't renamed with the title of another that's open" with scenarios {
  play(() => {
    ann = engineer("ann")
    (storm, flood) = (open_incident(ann, "Ice storm"), open_incident(ann, "Flood"))
    renaming = Edit.of(Details { title: "Flood" }, Details { title: "ICE STORM" })
    expect ann.send(Server.incidents.update(flood, renaming)) fails e
      and e.message == "“Ice storm” is already open, as #1."

    recasing = Edit.of(Details { title: "Ice storm" }, Details { title: "Ice Storm" })
    expect ann.send(Server.incidents.update(storm, recasing)).title == "Ice Storm"
  })
}

test "nor is one that has ended, though its notes can still be edited" with scenarios {
  play(() => {
    ann = new_room().ann
    end_incident(ann, fire)
    expect edit_incident(ann, fire, details => { details.title = "storm" }) fails e
      and e.message == "“Storm” is already open, as #1."

    edit_incident(ann, fire, details => { details.notes = "It's out." })
    expect ann.send(Server.incidents.one(fire)).details
      == Details { title: "Fire", notes: "It's out." }
  })
}

test "a late End doesn't undo someone else's Reopen" with scenarios {
  play(() => {
    (ann, bo) = (engineer("ann"), engineer("bo"))
    storm = open_incident(ann, "Ice storm")
    late_end = Server.incidents.end(seen_now(bo, storm))
    end_incident(ann, storm)
    expect bo.send(late_end) fails e and e.message == "ann has already ended this incident."
    reopen_incident(ann, storm)
    expect bo.send(late_end) fails e and e.message == changed_meanwhile
    expect reopen_incident(bo, storm) fails e and e.message == "This incident is already open."
  })
}

test "a viewer isn't offered, or allowed, a change to an incident" with scenarios, test_tabs {
  play(() => {
    (ann, (vi, _)) = (engineer("ann"), invited("vi", :viewer))
    (storm, flood) = (open_incident(ann, "Ice storm"), open_incident(ann, "Flood"))
    end_incident(ann, flood)
    tab = vi.open_tab("/incidents")
    expect tab.texts(css("tbody a")) == ["Flood", "Ice storm"]
    expect tab.texts(css("tbody .badge")) == ["Ended", "Open"]
    expect not tab.is_visible("Open an incident")
    tab.click("Ice storm")
    expect tab.count(css("main > header button")) == 0

    renaming = Edit.of(Details { title: "Ice storm" }, Details { title: "Drizzle" })
    expect vi.send(Server.incidents.update(storm, renaming)) fails e and e.kind is :forbidden
    expect open_incident(vi, "Fire") fails e and e.kind is :forbidden
    expect end_incident(vi, storm) fails e and e.kind is :forbidden
    expect reopen_incident(vi, flood) fails e and e.kind is :forbidden
  })
}

test "an incident isn't reopened while another that's open has its title" with scenarios {
  play(() => {
    ann = engineer("ann")
    storm = open_incident(ann, "Ice storm")
    end_incident(ann, storm)
    _ = open_incident(ann, "ice storm")
    expect reopen_incident(ann, storm) fails e
      and e.message == "“ice storm” is already open, as #2. Rename one of them, and try again."

    renaming = Edit.of(Details { title: "Ice storm" }, Details { title: "First ice storm" })
    _ = ann.send(Server.incidents.update(storm, renaming))
    reopen_incident(ann, storm)
  })
}
