// Confirming all of one system's steps with one press.
import tasks
import extra/data_table { Query }
import server/scenarios { TestClient, kill, start }
import ./account { signed_in }
import ./catalog { Details, add_setting, edit_details, set_normal_to, standing_of }
import ./changes { log_change }
import ./history { Line }
import ./incidents { end_incident, open_incident, reopen_incident }
import ./main { play }
import ./overview
import ./people { engineer, invited }
import ./restoring { Lag, Step, post_after, put_back, step_for }

const storm = 1
const fire = 2

// Two engineers, and the ids of three settings in SCADA and two in Alarms.
data Room {
  ann: TestClient,
  bo: TestClient,
  deadband: Text,
  refresh: Text,
  timeout: Text,
  filter: Text,
  horn: Text,
}

fn add_to(system: Str, name: Str, normal: Str, unit: Str = "") -> Text {
  signed_in("admin").send(Server.catalog.add(Details { name, system, unit }, normal))
}

// Storm and Fire are open, and have changed nothing.
fn new_room() -> Room {
  ann = engineer("Ann")
  for title in ["Storm", "Fire"] { _ = open_incident(ann, title) }
  Room {
    ann,
    bo: engineer("Bo"),
    deadband: add_setting("Deadband", "1", unit: "%"),
    refresh: add_setting("Refresh", "10"),
    timeout: add_setting("Timeout", "30"),
    filter: add_to("Alarms", "Filter", "5", unit: "s"),
    horn: add_to("Alarms", "Horn", "On"),
  }
}

// Storm has ended, and left everything but the filter changed.
fn after_storm() -> Room {
  room = new_room()
  log_change(room.ann, storm, room.refresh, "5")
  log_change(room.ann, storm, room.timeout, "60")
  log_change(room.ann, storm, room.deadband, "2")
  log_change(room.ann, storm, room.horn, "Off")
  end_incident(room.ann, storm)
  room
}

fn Room.scada_steps(self) -> List<Step> {
  [@deadband, @refresh, @timeout].map(id => step_for(@bo, id))
}

fn Room.due(self) -> List<Text> { @bo.send(Server.overview.get()).due.map(it => it.name) }

// Gives the oldest first.
fn Room.restored_lines(self) -> List<Line> {
  @bo.send(Server.history.search(Query { filter: "kind:restored", page_size: 200 })).rows.reversed()
}

fn Room.restored(self) -> List<Text> {
  @restored_lines().map(it => {
    parts = [it.setting?.name, it.from, it.to, it.incident?.title]
    "{it.signed.by}: {parts.filter_map(part => part).join(", ")}"
  })
}

const scada_by_bo: List<Text> = [
  "Bo: Deadband, 2%, 1%, Storm",
  "Bo: Refresh, 5 s, 10 s, Storm",
  "Bo: Timeout, 60 s, 30 s, Storm",
]

test "an engineer confirms several steps in the order that they're sent, and a viewer can't"
    with scenarios {
  play(() => {
    (room, (vi, _)) = (after_storm(), invited("vi", :viewer))
    [deadband, _, timeout] = room.scada_steps() else never
    confirming = Server.restoring.confirm_all("scada", [timeout, deadband])
    expect vi.send(confirming) fails e and e.kind is :forbidden
    room.bo.send(confirming)
    expect room.restored() == [scada_by_bo[2], scada_by_bo[0]]
    expect room.due() == ["Horn", "Refresh"]
  })
}

test "if any one step is out of date, none is confirmed" with scenarios {
  play(() => {
    room = after_storm()
    steps = room.scada_steps()
    id = steps[each(0..3)].setting_id
    reason = each("should now be 7", "has changed since", "already recorded", "now listed in EMS")
    match reason {
      "should now be 7" => log_change(room.ann, fire, id, "7")
      "has changed since" => for normal in ["7", standing_of(room.bo, id).normal] {
        set_normal_to(id, normal)
      }
      "already recorded" => put_back(room.ann, id)
      else => edit_details(id, details => { details.system = "EMS" })
    }

    were = (room.restored(), room.bo.send(Server.catalog.list()))
    expect room.bo.send(Server.restoring.confirm_all("SCADA", steps)) fails e
      and e.code == "out_of_date"
      and e.message.contains(reason)
    expect (room.restored(), room.bo.send(Server.catalog.list())) == were
  })
}

test "a caller can't slip in another system's step, a repeat, or one that they've made up"
    with scenarios {
  play(() => {
    room = after_storm()
    [deadband, refresh, timeout] = room.scada_steps() else never
    extra = each(
      step_for(room.bo, room.horn),
      copy deadband,
      Step { ..deadband, revision: deadband.revision + 1 },
      Step { ..timeout, value: "7 s" },
      Step { ..timeout, setting_id: "nothing" },
    )

    expect room.bo.send(Server.restoring.confirm_all("SCADA", [deadband, refresh, extra])) fails e
      and e.kind is :invalid | :not_found
    expect room.restored().is_empty() and room.due().size == 4
  })
}

test "of three people whose confirmations overlap, just one succeeds" (lags: [Lag; 3])
    with scenarios {
  play(() => {
    room = after_storm()
    (steps, team) = (room.scada_steps(), [room.ann, room.bo, engineer("Cy")])
    sent = [copy steps, steps.reversed(), [copy steps[1]]]
    replies = tasks.map_index(team.size, i => {
      post_after(
        lags[i],
        team[i],
        if i == 2 {
          Server.restoring.confirm(steps[1])
        } else {
          Server.restoring.confirm_all("SCADA", sent[i])
        },
      )
    })

    expect replies.count(reply => reply.contains("already recorded")) == 2
    winner = replies.find_where(reply => reply.status() < 300) else never
    expect room.restored_lines().filter_map(it => it.setting?.id)
      == sent[winner].map(it => it.setting_id)
  })
}

test "confirming all never undoes a change that races it" (lags: [Lag; 2]) with scenarios {
  play(() => {
    room = after_storm()
    confirming = Server.restoring.confirm_all("SCADA", room.scada_steps())
    (reply, _) = tasks.all(
      () => post_after(lags[0], room.bo, confirming),
      () => post_after(lags[1], room.ann, Server.changes.log(fire, room.timeout, "90")),
    )

    expect standing_of(room.bo, room.timeout).actual == "90 s"
    expect room.restored() == if reply.status() < 300 { scada_by_bo } else { [] }
  })
}

// Storm has ended, and left M001 to M100 at 2. The odd ones are in "Meters", and the even ones in
// "meters".
fn after_meters() -> Room {
  (room, admin) = (new_room(), signed_in("admin"))
  for n in 1..=100 {
    system = if n % 2 == 1 { "Meters" } else { "meters" }
    id = admin.send(Server.catalog.add(Details { name: "M{n.zero_pad(3)}", system }, "1"))
    log_change(room.ann, storm, id, "2")
  }

  end_incident(room.ann, storm)
  room
}

test "wherever the server is killed, all hundred are confirmed with one entry each, or none is"
    with scenarios {
  set_time_limit(5m)
  play(() => {
    room = after_meters()
    listed = room.bo.send(Server.incidents.one(storm)).plan.restore
    confirming = Server.restoring.confirm_all("Meters", listed.map(it => it.step))
    same_call = room.bo.with_header("idempotency-key", "k1")
    reply = simulate(() => same_call.post_call(confirming))
    kill()
    start([])

    entries = List.filled_by(100, i => "Bo: M{(i + 1).zero_pad(3)}, 2, 1, Storm")
    meters = room.bo.send(Server.catalog.list()).filter(it => it.name.starts_with("M"))
    if room.restored().is_empty() {
      expect reply.end is not :status(200..=299)
      expect meters.count(it => it.actual == "2" and it.status is :due) == 100
    } else {
      expect room.restored() == entries
      expect meters.count(it => it.actual == "1" and it.status is :normal) == 100
    }

    // The page sends it again if the reply is lost.
    same_call.send(confirming)
    expect room.restored() == entries and room.due().is_empty()
  })
}
