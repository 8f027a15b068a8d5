// Confirming all of one system's steps with one press.
import tasks
import test_tabs { css }
import extra/data_table { Query }
import server/scenarios { kill, start, wait }
import ./account { signed_in }
import ./catalog { Details, add_setting, add_to, edit_details, left_by, set_normal_to, standing_of }
import ./changes { log_change }
import ./confirmations { withdraw_confirmation }
import ./history
import ./holds { release_from }
import ./incidents { end_incident, reopen_incident }
import ./main { play }
import ./overview
import ./people { engineer, invited }
import ./restoring { Lag, Step, post_after, put_back, step_for }
import ./room {
  Room, accept, during_both, fire, new_room, offered, scada_by_bo, storm, ticked, yes,
}
import ./standing { Standing }

// Storm has also left Horn changed, which is in Alarms.
fn after_storm_in_two_systems() -> Room {
  room = new_room(horn_system: "Alarms")
  log_change(room.ann, storm, room.horn, "Off")
  room.weather_storm()
  room
}

fn Room.scada_steps(self) -> List<Step> {
  [@deadband, @refresh, @timeout].map(id => step_for(@bo, id))
}

test "an engineer confirms several steps in the order that they're sent, and a viewer can't"
    with scenarios {
  play(() => {
    (room, (vi, _)) = (after_storm_in_two_systems(), invited("vi", :viewer))
    [deadband, _, timeout] = room.scada_steps() else never
    confirming = Server.restoring.confirm_all("scada", [timeout, deadband])
    expect vi.send(confirming) fails e and e.kind is :forbidden
    room.bo.send(confirming)
    expect room.restored() == [scada_by_bo[2], scada_by_bo[0]]
    expect room.due() == ["Horn", "Refresh"]
  })
}

test "if any one step is out of date, none is confirmed" with scenarios {
  play(() => {
    room = after_storm_in_two_systems()
    steps = room.scada_steps()
    id = steps[each(0..3)].setting_id
    reason = each("should now be 7", "has changed since", "already recorded", "now listed in EMS")
    match reason {
      "should now be 7" => log_change(room.ann, fire, id, "7")
      "has changed since" => for normal in ["7", standing_of(room.bo, id).normal] {
        set_normal_to(id, normal)
      }
      "already recorded" => put_back(room.ann, id)
      else => edit_details(id, details => { details.system = "EMS" })
    }

    were = (room.restored(), room.bo.send(Server.catalog.list()))
    expect room.bo.send(Server.restoring.confirm_all("SCADA", steps)) fails e
      and e.code == "out_of_date"
      and e.message.contains(reason)
    expect (room.restored(), room.bo.send(Server.catalog.list())) == were
  })
}

test "a caller can't slip in another system's step, a repeat, or one that they've made up"
    with scenarios {
  play(() => {
    room = after_storm_in_two_systems()
    [deadband, refresh, timeout] = room.scada_steps() else never
    extra = each(
      step_for(room.bo, room.horn),
      copy deadband,
      Step { ..deadband, revision: deadband.revision + 1 },
      Step { ..timeout, value: "7 s" },
      Step { ..timeout, setting_id: "nothing" },
    )

    expect room.bo.send(Server.restoring.confirm_all("SCADA", [deadband, refresh, extra])) fails e
      and e.kind is :invalid | :not_found
    expect room.restored().is_empty() and room.due().size == 4
  })
}

test "of three people whose confirmations overlap, just one succeeds" (lags: [Lag; 3])
    with scenarios {
  play(() => {
    room = after_storm_in_two_systems()
    (steps, team) = (room.scada_steps(), [room.ann, room.bo, engineer("Cy")])
    sent = [copy steps, steps.reversed(), [copy steps[1]]]
    replies = tasks.map_index(team.size, i => {
      post_after(
        lags[i],
        team[i],
        if i == 2 {
          Server.restoring.confirm(steps[1])
        } else {
          Server.restoring.confirm_all("SCADA", sent[i])
        },
      )
    })

    expect replies.count(reply => reply.contains("already recorded")) == 2
    winner = replies.find_where(reply => reply.status() < 300) else never
    expect room.restored_lines().filter_map(it => it.setting?.id)
      == sent[winner].map(it => it.setting_id)
  })
}

test "confirming all never undoes a change that races it" (lags: [Lag; 2]) with scenarios {
  play(() => {
    room = after_storm_in_two_systems()
    confirming = Server.restoring.confirm_all("SCADA", room.scada_steps())
    (reply, _) = tasks.all(
      () => post_after(lags[0], room.bo, confirming),
      () => post_after(lags[1], room.ann, Server.changes.log(fire, room.timeout, "90")),
    )

    expect standing_of(room.bo, room.timeout).actual == "90 s"
    expect room.restored() == if reply.status() < 300 { scada_by_bo } else { [] }
  })
}

// Storm has ended, and left M001 to M100 at 2. The odd ones are in "Meters", and the even ones in
// "meters".
fn after_meters() -> Room {
  (room, admin) = (new_room(), signed_in("admin"))
  for n in 1..=100 {
    system = if n % 2 == 1 { "Meters" } else { "meters" }
    id = admin.send(Server.catalog.add(Details { name: "M{n.zero_pad(3)}", system }, "1"))
    log_change(room.ann, storm, id, "2")
  }

  end_incident(room.ann, storm)
  room
}

const meters_by_bo = List.filled_by(100, i => "Bo: M{(i + 1).zero_pad(3)}, 2, 1, Storm")

test "wherever the server is killed, all hundred are confirmed with one entry each, or none is"
    with scenarios {
  set_time_limit(5m)
  play(() => {
    room = after_meters()
    listed = room.bo.send(Server.incidents.one(storm)).plan.restore
    confirming = Server.restoring.confirm_all("Meters", listed.map(it => it.step))
    same_call = room.bo.with_header("idempotency-key", "k1")
    reply = simulate(() => same_call.post_call(confirming))
    kill()
    start([])

    meters = room.bo.send(Server.catalog.list()).filter(it => it.name.starts_with("M"))
    if room.restored().is_empty() {
      expect reply.end is not :status(200..=299)
      expect meters.count(it => it.actual == "2" and it.status is :due) == 100
    } else {
      expect room.restored() == meters_by_bo
      expect meters.count(it => it.actual == "1" and it.status is :normal) == 100
    }

    // The page sends it again if the reply is lost.
    same_call.send(confirming)
    expect room.restored() == meters_by_bo and room.due().is_empty()
  })
}

// ## Through the page

fn Room.leftovers_of(self, incident: Int) -> List<Text> {
  @bo.send(Server.overview.get()).due.filter(it => left_by(it)?.id == incident).map(it => it.name)
}

test "one press, once it's accepted, confirms a system's steps" with scenarios, test_tabs {
  play(() => {
    (room, (vi, _)) = (after_storm_in_two_systems(), invited("vi", :viewer))
    (tab, viewing) = (room.bo.open_tab("/incidents/{storm}"), vi.open_tab("/incidents/{storm}"))
    expect offered(tab) == ["Confirm all 3 in SCADA"]
    expect viewing.count(css(".steps > li")) == 4 and not viewing.screen().contains("Confirm")

    log = room.bo.send(Server.history.search(Query {}))
    tab.click("Confirm all 3 in SCADA")
    tab.click("Cancel")
    expect room.bo.send(Server.history.search(Query {})).rows == log.rows and ticked(tab).is_empty()

    accept(tab, 3)
    expect ticked(tab) == ["Deadband", "Refresh", "Timeout"] and offered(tab).is_empty()
    expect tab.texts(css(".steps .step-title > a")) == ["Horn", "Deadband", "Refresh", "Timeout"]
    expect tab.is_visible("Confirm that Horn is set to On")
    if each(false, true) {
      kill()
      start([])
    }

    expect room.restored() == scada_by_bo and room.leftovers_of(storm) == ["Horn"]
    expect room.bo.send(Server.history.search(Query {})).total == log.total + 3
    lines = room.restored_lines()
    expect lines.all(line => line.signed == lines[0].signed)
  })
}

test "a ticked step is left alone, and each of the rest can be withdrawn by itself"
    with scenarios, test_tabs {
  play(() => {
    room = after_storm_in_two_systems()
    (tab, timeout) = (room.bo.open_tab("/incidents/{storm}"), step_for(room.bo, room.timeout))
    tab.click("Confirm that Deadband is set to 1%")
    accept(tab, 2)
    expect room.restored() == scada_by_bo

    tab.click("Withdraw the confirmation that Refresh is set to 10 s")
    tab.click("Withdraw it")
    expect room.leftovers_of(storm) == ["Horn", "Refresh"] and room.due() == ["Horn", "Refresh"]
    expect standing_of(room.bo, room.refresh).has_withdrawn_confirmation
    expect tab.is_visible("Confirmation of 10 s withdrawn")
    expect ticked(tab) == ["Deadband", "Timeout"] and offered(tab).is_empty()

    expect withdraw_confirmation(room.ann, timeout) fails e and e.kind is :forbidden
    withdraw_confirmation(signed_in("admin"), timeout)
    accept(room.ann.open_tab("/"), 2)
    expect room.due() == ["Horn"]
  })
}

test "what another incident still needs is left, or set for that one" with scenarios, test_tabs {
  play(() => {
    room = new_room()
    log_change(room.ann, fire, room.timeout, "90")
    log_change(room.ann, storm, room.timeout, "60")
    log_change(room.ann, storm, room.refresh, "5")
    log_change(room.ann, fire, room.refresh, "2")
    log_change(room.ann, fire, room.deadband, "2")
    end_incident(room.ann, fire)
    tab = room.bo.open_tab("/incidents/{fire}")
    expect tab.texts(css(".leave .step-title > a")) == ["Timeout"]

    accept(tab, 2)
    expect room.restored() == ["Bo: Deadband, 2%, 1%, Fire", "Bo: Refresh, 2 s, 5 s, Fire"]
    expect standing_of(room.bo, room.deadband) is Standing { actual: "1%", status: :normal, .. }
    for (id, value) in [(room.refresh, "5 s"), (room.timeout, "60 s")] {
      held = standing_of(room.bo, id)
      expect held.status is :held and held.actual == value and held.needed_by?.title == "Storm"
    }
  })
}

// Storm has left Refresh and Timeout, and then Fire has left the rest.
fn after_both() -> Room {
  room = during_both(horn_system: "Alarms")
  log_change(room.ann, fire, room.filter, "9")
  for incident in [storm, fire] { end_incident(room.ann, incident) }
  room
}

const others = "Leftovers from other incidents"

test "each list has buttons for its own steps alone" with scenarios, test_tabs {
  play(() => {
    room = after_both()
    tab = room.bo.open_tab("/")
    expect offered(tab) == ["Confirm all 3 in SCADA", "Confirm all 2 in Alarms"]
    tab.visit("/incidents/{fire}")
    expect offered(tab, heading: "To restore") == ["Confirm all 2 in Alarms"]
    expect offered(tab, heading: others) == ["Confirm all 2 in SCADA"]

    accept(tab, 2)
    expect room.restored() == scada_by_bo[1..]
    expect room.leftovers_of(fire) == ["Filter", "Horn", "Deadband"]
  })
}

test "retired settings, and those in doubt, are confirmed too, in the list's order"
    with scenarios, test_tabs {
  play(() => {
    room = new_room()
    log_change(room.ann, storm, room.timeout, "60")
    release_from(room.bo, storm, room.timeout)
    edit_details(room.timeout, details => { details.is_retired = true })
    log_change(room.ann, storm, room.refresh, "10")
    room.ann.send(Server.changes.withdraw(room.refresh, 1))
    set_normal_to(room.deadband, "3")

    accept(room.bo.open_tab("/"), 3)
    expect room.restored() == [
      "Bo: Timeout, 60 s, 30 s, Storm",
      "Bo: Deadband, 1%, 3%",
      "Bo: Refresh, 10 s, 10 s, Storm",
    ]
    expect room.due().is_empty()
  })
}

test "systems that differ only in case have one button, spelled as in the first step"
    with scenarios, test_tabs {
  set_time_limit(5m)
  play(() => {
    room = after_meters()
    (tab, watching) = (room.bo.open_tab("/incidents/{storm}"), room.ann.open_tab("/"))
    expect offered(tab) == ["Confirm all 100 in Meters"]
    is_first_done = each(false, true)
    if is_first_done { tab.click("Confirm that M001 is set to 1") }
    accept(tab, if is_first_done { 99 } else { 100 }, system: "Meters")
    expect room.restored() == meters_by_bo and room.due().is_empty()

    wait(15s)
    for it in [tab, watching] { expect ticked(it).size == 100 and offered(it).is_empty() }
  })
}

test "case is ignored in any alphabet, but accents aren't" with scenarios, test_tabs {
  play(() => {
    room = new_room()
    for i, system in ["RÉSEAU", "réseau", "Reseau"] {
      set_normal_to(add_to(system, "R{i}", "1"), "2")
    }

    tab = room.bo.open_tab("/")
    expect offered(tab) == ["Confirm all 2 in RÉSEAU"]
    accept(tab, 2, system: "RÉSEAU")
    expect room.due() == ["R2"]
  })
}

// ## While someone is at the console

type Surprise = new_change | there_and_back | confirmed | moved | renamed | new_instructions

fn Room.surprise_timeout(self, surprise: Surprise) {
  match surprise {
    :new_change => log_change(@ann, fire, @timeout, "90")
    :there_and_back => for normal in ["45", "30"] { set_normal_to(@timeout, normal) }
    :confirmed => put_back(@ann, @timeout)
    :moved => edit_details(@timeout, details => { details.system = "EMS" })
    :renamed => edit_details(@timeout, details => { details.name = "Timer" })
    :new_instructions => edit_details(@timeout, details => { details.instructions = "Console 9" })
  }
}

test "a step that's overtaken, or that someone else has confirmed, is left out"
    with scenarios, test_tabs {
  play(() => {
    room = after_storm_in_two_systems()
    tab = room.bo.open_tab(each("/", "/incidents/{storm}"))
    surprise = Surprise.all[each(0..Surprise.all.size)]
    room.surprise_timeout(surprise)
    wait(15s)
    accept(tab, 2)
    expect room.restored_by_bo() == scada_by_bo[..2]
    expect tab.count(css(".overtaken")) == if surprise is :confirmed { 0 } else { 1 }
  })
}

test "a step is counted again, with its new value, once its warning has been read"
    with scenarios, test_tabs {
  play(() => {
    room = after_storm_in_two_systems()
    tab = room.bo.open_tab("/")
    set_normal_to(room.timeout, "45")
    wait(15s)
    tab.click("Got it, for Timeout")
    accept(tab, 3)
    expect room.restored() == scada_by_bo[..2] + ["Bo: Timeout, 60 s, 45 s, Storm"]
  })
}

table reason_for(surprise: Surprise) -> Str {
  :new_change     => "Timeout should now be 90 s, and not 30 s."
  :there_and_back => "Timeout has changed since this screen was loaded."
  :confirmed      => "Timeout is already recorded as set to 30 s."
  else            => "Timeout has been edited since this screen was loaded."
}

test "if a step is overtaken while the person is being asked, none is confirmed, and they're told why"
    with scenarios, test_tabs {
  play(() => {
    room = after_storm_in_two_systems()

    // With only two steps left, the button goes while it's asking.
    count = each(3, 2)
    if count == 2 { put_back(room.ann, room.deadband) }
    tab = room.bo.open_tab("/")
    tab.click("Confirm all {count} in SCADA")
    surprise = Surprise.all[each(0..Surprise.all.size)]
    room.surprise_timeout(surprise)
    wait(15s)
    tab.click(yes)
    expect tab.has_text(css("body"), "That wasn't confirmed. {reason_for(surprise)}")
    tab.click("Cancel")
    expect room.restored_by_bo().is_empty()
    expect ticked(tab) == if surprise is :confirmed { ["Timeout"] } else { [] }
    expect tab.count(css(".overtaken")) == if surprise is :confirmed { 0 } else { 1 }
  })
}

test "a step that's listed while the person is being asked is left out" with scenarios, test_tabs {
  play(() => {
    room = after_storm_in_two_systems()
    tab = room.bo.open_tab("/")
    tab.click("Confirm all 3 in SCADA")
    set_normal_to(add_setting("Zoom", "1"), "2")
    wait(15s)
    tab.click(yes)
    expect room.restored() == scada_by_bo and tab.is_visible("Confirm that Zoom is set to 2 s")
  })
}

test "steps that outlast their incident's reopening can still be confirmed together"
    with scenarios, test_tabs {
  play(() => {
    room = after_both()
    tab = room.bo.open_tab("/incidents/{fire}")
    reopen_incident(room.ann, fire)
    wait(15s)
    accept(tab, 2)
    expect room.restored() == scada_by_bo[1..]
  })
}

test "a press whose reply is lost is saved once, and ticks its steps" with scenarios, test_tabs {
  play(() => {
    room = after_storm_in_two_systems()
    tab = room.bo.open_tab("/")
    tab.set_network(:lost_reply(1))
    accept(tab, 3)
    wait(1m)
    expect room.restored() == scada_by_bo and ticked(tab).size == 3
    expect not tab.is_visible(yes)
  })
}
