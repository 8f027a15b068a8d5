// Steps that join a list after its screen was loaded.
import test_tabs { BrowserTab, css }
import server/scenarios { wait }
import ./account { signed_in }
import ./catalog { left_by, set_normal_to, standing_of }
import ./changes { log_change }
import ./checklist { Event, cause, directions }
import ./incidents { end_incident, open_incident }
import ./main { play }
import ./people { invited }
import ./restoring { put_back }
import ./room {
  Room, accept, after_storm, during_both, fire, marked_new, offered, scada_by_bo, storm, ticked,
  yes,
}
import ./overview

test "Confirm all leaves out a step that was listed while I was away" with scenarios, test_tabs {
  play(() => {
    room = after_storm()
    Room { ann, bo, deadband, horn, .. } = room
    log_change(ann, fire, horn, "Off")
    tab = bo.open_tab("/")
    expect offered(tab) == ["Confirm all 3 in SCADA"]
    put_back(ann, deadband)
    end_incident(ann, fire)
    wait(15s)
    expect offered(tab) == ["Confirm all 2 in SCADA"]
    expect tab.texts(css(".steps .step-title > a")).last() == "Horn" and marked_new(tab) == ["Horn"]
    expect tab.texts(css(".steps .badge")) == ["New"]

    accept(tab, 2)
    expect room.restored_by_bo() == scada_by_bo[1..]
    expect left_by(standing_of(ann, horn))?.id == fire
    tab.click("Confirm that Horn is set to On")
    expect standing_of(ann, horn).status is :normal
    expect marked_new(tab).is_empty() and not tab.screen().contains("Acknowledge")
  })
}

fn press_end(tab: BrowserTab) {
  tab.click("End incident")
  tab.click("End it")
}

test "an ending's steps are new on every screen but the one where it was done"
    with scenarios, test_tabs {
  play(() => {
    Room { ann, bo, .. } = during_both()
    (watching, own) = (ann.open_tab("/"), bo.open_tab("/incidents/{storm}"))
    second_tab = bo.open_tab("/incidents/{storm}")
    press_end(own)
    expect offered(own) == ["Confirm all 2 in SCADA"] and marked_new(own).is_empty()

    own.visit("/incidents/{fire}")
    press_end(own)
    expect offered(own) == ["Confirm all 2 in SCADA", "Confirm all 2 in SCADA"]
    wait(15s)
    for tab in [watching, second_tab] {
      expect marked_new(tab).size == 4 and offered(tab).is_empty()
    }

    if each(false, true) { watching.reload() } else { watching.click("Acknowledge 4 new steps") }
    expect offered(watching) == ["Confirm all 4 in SCADA"] and marked_new(watching).is_empty()
  })
}

test "only my own ending's steps aren't new, however late its reply is" with scenarios, test_tabs {
  play(() => {
    Room { ann, bo, .. } = during_both()
    tab = bo.open_tab("/incidents/{storm}")
    tab.click("End incident")
    tab.set_network(each(:ok, :late_reply(10s), :lost_reply(1)), only: "/_calls/incidents/end")
    tab.click("End it")
    is_hidden = each(false, true)
    if is_hidden { tab.hide() }
    wait(100ms)
    end_incident(ann, fire)
    wait(1m)
    if is_hidden { tab.show() }
    wait(15s)
    expect marked_new(tab) == ["Deadband", "Horn"] and offered(tab) == ["Confirm all 2 in SCADA"]
  })
}

test "if someone else ends it first, its steps are new" with scenarios, test_tabs {
  play(() => {
    Room { ann, bo, .. } = during_both()
    tab = bo.open_tab("/incidents/{storm}")
    tab.click("End incident")
    tab.set_network(:late_request(5s), only: "/_calls/incidents/end")
    tab.click("End it")
    end_incident(ann, storm)
    wait(15s)
    expect marked_new(tab) == ["Refresh", "Timeout"] and offered(tab).is_empty()
  })
}

test "my ending doesn't acknowledge a step that was already new, or one that's listed again"
    with scenarios, test_tabs {
  play(() => {
    tab = during_both().bo.open_tab("/incidents/{storm}")
    tab.click("Release Refresh from Storm")
    tab.click("Release it")
    press_end(tab)
    expect marked_new(tab) == ["Refresh"]

    tab.click("Confirm that Timeout is set to 30 s")
    tab.click("Withdraw the confirmation that Timeout is set to 30 s")
    tab.click("Withdraw it")
    expect marked_new(tab) == ["Refresh", "Timeout"] and offered(tab).is_empty()
  })
}

test "a press only acknowledges the new steps that its list shows" with scenarios, test_tabs {
  play(() => {
    Room { ann, bo, timeout, .. } = during_both()
    tab = bo.open_tab("/incidents/{storm}")
    for incident in [storm, fire] { end_incident(ann, incident) }
    wait(15s)
    set_normal_to(timeout, "45")
    wait(15s)
    tab.click("Acknowledge 1 new step")
    expect marked_new(tab) == ["Deadband", "Horn"]

    tab.click("Got it, for Timeout")
    expect marked_new(tab) == ["Timeout", "Deadband", "Horn"] and offered(tab).is_empty()
  })
}

test "steps are new even if there were no settings when the screen was loaded"
    with scenarios, test_tabs {
  play(() => {
    tab = signed_in("admin").open_tab("/")
    tab.hide()
    _ = after_storm()
    tab.show()
    wait(15s)
    expect marked_new(tab).size == 3 and offered(tab).is_empty()
  })
}

test "steps that I've acknowledged are confirmed together, and a viewer has none to acknowledge"
    with scenarios, test_tabs {
  play(() => {
    room = during_both()
    (tab, viewing) = (room.bo.open_tab("/"), invited("Vi", :viewer).0.open_tab("/"))
    for incident in [storm, fire] {
      end_incident(room.ann, incident)
      wait(15s)
      expect viewing.count(css(".steps .badge, main button")) == 0
    }

    put_back(room.ann, room.refresh)
    wait(15s)
    expect ticked(tab) == ["Refresh"]
    expect viewing.texts(css(".steps .step-title > a")) == ["Timeout", "Deadband", "Horn"]
    expect viewing.count(css(".steps .badge, main button")) == 0

    tab.click("Acknowledge 3 new steps")
    accept(tab, 3)
    expect room.restored_by_bo()
      == ["Bo: Timeout, 60 s, 30 s, Storm", "Bo: Deadband, 2%, 1%, Fire", "Bo: Horn, Off, On, Fire"]
  })
}

test "the steps that my own reopening lists are new" with scenarios, test_tabs {
  play(() => {
    room = after_storm()
    accept(room.ann.open_tab("/"), 3)
    tab = room.bo.open_tab("/incidents/{storm}")
    tab.click("Reopen")
    tab.click("Reopen it")
    expect marked_new(tab) == ["Deadband", "Refresh", "Timeout"] and offered(tab).is_empty()

    tab.click("Acknowledge 3 new steps")
    accept(tab, 3)
    expect [room.deadband, room.refresh, room.timeout].map(id => standing_of(room.bo, id).actual)
      == ["2%", "5 s", "60 s"]
  })
}

// ## Whatever happens while Bo is away

type Which = Int where 0 <= it <= 3

fn press_each_confirm_all(tab: BrowserTab) {
  while offered(tab).first() is some(label) {
    list = if tab.count(css("[aria-label='To restore'] button", text: label)) == 1 {
      "='To restore'"
    } else {
      "^=Leftovers"
    }

    tab.click(css("[aria-label{list}] button", text: label))
    tab.click(yes)
  }
}

test "Confirm all only confirms steps that have stayed as they were when the screen was loaded" (
  is_overview: Bool,
  is_hidden: Bool,
  events: [(Which, Event); 8],
) with scenarios, test_tabs {
  set_time_limit(5m)
  play(() => {
    room = after_storm()
    Room { ann, bo, deadband, horn, refresh, timeout, .. } = room
    (other, ids) = (signed_in("admin"), [deadband, horn, refresh, timeout])
    _ = open_incident(ann, "Repairs")
    log_change(ann, fire, horn, "Off")
    tab = bo.open_tab(if is_overview { "/" } else { "/incidents/{storm}" })
    if is_hidden { tab.hide() }
    var read = ann.send(Server.overview.get()).due
    for (which, event) in events {
      if event is :press_end_or_reopen { continue }
      _ = cause(other, tab, ids[which], event) catch error { expect error.kind is :invalid }
      wait(3s)
      read.retain(first => {
        now = standing_of(ann, first.id)
        now.status is :due and directions(now) == directions(first)
      })
    }

    if is_hidden { tab.show() }
    wait(15s)
    press_each_confirm_all(tab)
    as_read = read.map(it => "Bo: {it.name}, {it.actual}, {it.proper}, Storm")
    expect room.restored_by_bo() == if read.size >= 2 { as_read } else { [] }
  })
}
