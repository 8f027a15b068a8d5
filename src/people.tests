import concurrency_check
import tasks
import test_tabs { css, open_tab }
import server/scenarios { TestClient, anonymous, checkpoint, wait }
import ./account { mailed_code, signed_in }
import ./main { play }
import ./people
import ./reset
import ./roles { Role }

// Returns someone whom the first supervisor has invited, and their account's id.
pub fn invited(name: Str, role: Role = :viewer) -> (TestClient, Text) {
  (admin, since) = (signed_in("admin"), checkpoint())
  admin.send(Server.people.invite(name, "{name.lower_ascii()}@example.com", role))
  anonymous().send(Server.reset.set_password(mailed_code(name, since), "a-password"))
  (signed_in(name), id_of(admin, name))
}

pub fn engineer(name: Str) -> TestClient { invited(name, :engineer).0 }

fn id_of(staff: TestClient, name: Str) -> Text {
  everyone = staff.send(Server.people.list())
  copy (everyone.first_where(it => it.email == "{name.lower_ascii()}@example.com")
    else panic("not listed")).id
}

test "a supervisor invites another, demotes them, and disables them" with scenarios, test_tabs {
  play(() => {
    (office, since) = (signed_in("admin").open_tab("/account"), checkpoint())
    office.click("People")
    office.click("Invite someone")
    office.type("Their name", "ann")
    office.type("Their email", "ann@example.com")
    office.type("Their role", "supervisor")
    office.click("Invite")
    anonymous().send(Server.reset.set_password(mailed_code("ann", since), "a-password"))

    ann = signed_in("ann")
    expect ann.send(Server.people.list()).size == 2
    office.click("Change ann@example.com")
    office.click("Make engineer")
    expect ann.send(Server.people.list()) fails e and e.kind is :forbidden
    office.click("Change ann@example.com")
    office.click("Disable")
    expect ann.send(Server.people.list()) fails e and e.kind is :signed_out
  })
}

test "an engineer can't invite anyone, give a role or disable an account" with scenarios {
  play(() => {
    ((ann, _), _) = (invited("ann", :engineer), invited("bo", :viewer))
    inviting = Server.people.invite("cy", "cy@example.com", :viewer)
    expect ann.send(inviting) fails e and e.kind is :forbidden
    for person in signed_in("admin").send(Server.people.list()) {
      expect ann.send(Server.people.set_role(person.id, :supervisor)) fails e
        and e.kind is :forbidden
      expect ann.send(Server.people.set_disabled(person.id, true)) fails e and e.kind is :forbidden
    }
  })
}

test "a supervisor can disable another, even the first, but not themselves" with scenarios {
  play(() => {
    ((ann, ann_id), first) = (invited("ann", :supervisor), signed_in("admin"))
    ann.send(Server.people.set_disabled(id_of(ann, "admin"), true))
    expect first.send(Server.people.list()) fails e and e.kind is :signed_out
    expect ann.send(Server.people.set_disabled(ann_id, true)) fails e and e.kind is :forbidden
  })
}

test "when two supervisors remove each other at once, one is left" (
  lags: [u8; 2],
  disables: [Bool; 2],
) with scenarios {
  play(() => {
    (ann, ann_id) = invited("ann", :supervisor)
    pair = [(copy ann, id_of(ann, "admin")), (signed_in("admin"), ann_id)]
    _ = tasks.map_index(2, i => {
      (client, other) = pair[i]
      pace = concurrency_check.Timing { gaps: [1ms * Int(lags[i] % 4)] }
      concurrency_check.call((), pace, _ => if disables[i] {
        client.post_call(Server.people.set_disabled(other, true))
      } else {
        client.post_call(Server.people.set_role(other, :engineer))
      })
    })

    expect pair.count(((client, _)) => client.post_call(Server.people.list()).status() == 200) == 1
  })
}

test "inviting a member's address doesn't change their name or their role" with scenarios {
  play(() => {
    (ann, admin) = (engineer("ann"), signed_in("admin"))
    expect admin.send(Server.people.invite("Amy", "ANN@example.com", :viewer)) fails e
      and e.kind is :invalid
    expect ann.send(Server.account.me()) is account.Me { name: "ann", role: :engineer, .. }
  })
}

test "the first supervisor gives themselves a name, but an engineer can't"
    with scenarios, test_tabs {
  play(() => {
    tab = signed_in("admin").open_tab("/people")
    tab.click("Change admin@example.com")
    expect not tab.is_visible("Disable")
    tab.click("Rename")
    tab.type("Their name", "Sue")
    tab.click("Save")
    expect signed_in("admin").send(Server.account.me()).name == "Sue"

    (ann, id) = invited("ann", :engineer)
    expect ann.send(Server.people.rename(id, Edit.of("ann", "Sue"))) fails e
      and e.kind is :forbidden
  })
}

// Gives the download's rows, each without its time.
pub fn downloaded(client: TestClient) -> List<Text> {
  client.get("/log.csv").body.lines()[1..].map(row => (row.cut(',').1 else "").replace(`"`, ""))
}

test "renaming a person is logged, but saving the same name or inviting someone isn't"
    with scenarios, test_tabs {
  play(() => {
    ((bo, id), admin) = (invited("Bo", :engineer), signed_in("admin"))
    wait(1h)
    for was in ["Bo", "Robert"] {
      _ = admin.send(Server.people.rename(id, Edit.of(was, "Robert")))
    }

    _ = engineer("Cy")

    expect downloaded(bo) == ["Supervisor,Person renamed,,,Bo,Robert,,"]
    expect bo.get("/log.csv").body.contains("2027-03-01T10:00")
    tab = bo.open_tab("/log")
    expect tab.texts(css("tbody .badge, tbody .value")) == ["Person renamed", "Bo", "Robert"]
    expect tab.has_text(css("tbody"), "Supervisor") and tab.has_text(css("tbody time"), "10:00")
  })
}

test "a second invitation is only logged if it renames someone" with scenarios {
  play(() => {
    admin = signed_in("admin")
    for name in ["Bo", "Bo", "Robert"] {
      admin.send(Server.people.invite(name, "bo@example.com", :engineer))
      wait(1h)
    }

    expect downloaded(admin) == ["Supervisor,Person renamed,,,Bo,Robert,,"]
  })
}
