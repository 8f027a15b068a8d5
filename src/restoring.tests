import concurrency_check
import tasks
import server/scenarios { Reply, TestClient, kill, start }
import ./changes { log_change }
import ./incidents { end_incident, open_incident, reopen_incident }
import ./main { play }
import ./standing { Standing }
import ./people { engineer, invited }
import ./catalog { add_setting, set_normal_to, standing_of }

pub fn step_for(client: TestClient, setting_id: Str) -> Step {
  standing_of(client, setting_id).step
}

pub fn put_back(client: TestClient, setting_id: Str) {
  client.send(Server.restoring.confirm(step_for(client, setting_id)))
}

// Returns the id of Refresh, which is normally 10 s, and which incident #1, Storm, has left at 2 s.
pub fn leftover_refresh(client: TestClient) -> Text {
  (refresh, storm) = (add_setting("Refresh", "10"), open_incident(client, "Storm"))
  log_change(client, storm, refresh, "2")
  end_incident(client, storm)
  refresh
}

// The button of that leftover's step.
pub const confirm_refresh = "Confirm that Refresh is set to 10 s"

test "a restoration is confirmed by an engineer, and not by a viewer" with scenarios {
  play(() => {
    (ann, (vi, _)) = (engineer("ann"), invited("vi", :viewer))
    refresh = leftover_refresh(ann)
    expect put_back(vi, refresh) fails e and e.kind is :forbidden
    put_back(ann, refresh)
    kill()
    start([])
    expect standing_of(vi, refresh) is Standing { actual: "10 s", status: :normal, .. }
  })
}

test "a restoration is refused if the proper value has changed, for whatever reason"
    with scenarios {
  play(() => {
    (ann, bo) = (engineer("ann"), engineer("bo"))
    refresh = leftover_refresh(ann)
    shown = step_for(ann, refresh)
    match each("new change", "new normal", "reopened") {
      "new change" => log_change(bo, open_incident(bo, "Flood"), refresh, "2")
      "new normal" => set_normal_to(refresh, "2")
      else => reopen_incident(bo, 1)
    }

    expect ann.send(Server.restoring.confirm(shown)) fails e
      and e.message.contains("Refresh should now be 2 s, and not 10 s.")
    expect standing_of(ann, refresh).actual == "2 s"
  })
}

test "a restoration is refused if the proper value has changed and changed back" with scenarios {
  play(() => {
    (ann, bo) = (engineer("ann"), engineer("bo"))
    refresh = leftover_refresh(ann)
    shown = step_for(ann, refresh)
    if each(true, false) {
      reopen_incident(bo, 1)
      end_incident(bo, 1)
    } else {
      for normal in ["15", "10"] { set_normal_to(refresh, normal) }
    }

    expect ann.send(Server.restoring.confirm(shown)) fails e
      and e.message.contains("has changed since this screen was loaded")
    put_back(ann, refresh)
  })
}

test "a restoration is accepted after things that leave the proper value alone" with scenarios {
  play(() => {
    (ann, refresh, horn) =
      (engineer("ann"), add_setting("Refresh", "10"), add_setting("Horn", "On"))
    [storm, flood, fire] = ["Storm", "Flood", "Fire"].map(it => open_incident(ann, it)) else never
    for i, incident in [storm, flood, fire] { log_change(ann, incident, refresh, "{i + 1}") }
    end_incident(ann, fire)
    shown = step_for(ann, refresh)

    end_incident(ann, storm)
    set_normal_to(refresh, "15")
    log_change(ann, flood, horn, "Off")
    ann.send(Server.restoring.confirm(shown))
    expect standing_of(ann, refresh) is Standing { actual: "2 s", status: :held, .. }
  })
}

test "a caller can't confirm a value of their own" with scenarios {
  play(() => {
    ann = engineer("ann")
    made_up = Step { ..step_for(ann, leftover_refresh(ann)), value: "7 s" }
    expect ann.send(Server.restoring.confirm(made_up)) fails e and e.code == "out_of_date"
  })
}

// How many milliseconds someone is behind. Each set of these also gets its own order of tasks.
pub type Lag = Int where 0 <= it <= 9

pub fn post_after<T: Owned>(lag: Lag, client: TestClient, call: calls.ExportCall<T>) -> Reply {
  pace = concurrency_check.Timing { gaps: [1ms * lag] }
  concurrency_check.call((), pace, _ => client.post_call(call)).result else never
}

test "of three people who confirm at once, one succeeds, and the rest are told" (lags: [Lag; 3])
    with scenarios {
  play(() => {
    team = ["ann", "bo", "cy"].map(name => engineer(name))
    confirming = Server.restoring.confirm(step_for(team[0], leftover_refresh(team[0])))
    replies = tasks.map_index(team.size, i => post_after(lags[i], team[i], confirming))
    expect replies.count(reply => reply.status() < 300) == 1
    expect replies.count(reply => reply.contains("already recorded as set to 10 s")) == 2
  })
}

test "a restoration that races a new change never undoes it" (lags: [Lag; 2]) with scenarios {
  play(() => {
    (ann, bo) = (engineer("ann"), engineer("bo"))
    refresh = leftover_refresh(ann)
    confirming = Server.restoring.confirm(step_for(ann, refresh))
    logging = Server.changes.log(open_incident(bo, "Flood"), refresh, "1")
    _ = tasks.all(
      () => post_after(lags[0], ann, confirming),
      () => post_after(lags[1], bo, logging),
    )
    expect standing_of(ann, refresh) is Standing { actual: "1 s", status: :held, .. }
  })
}

test "a restoration is saved, and isn't refused as a repeat, if the server crashes or its disk fails"
    with scenarios {
  play(() => {
    ann = engineer("ann")
    refresh = leftover_refresh(ann)
    confirming = Server.restoring.confirm(step_for(ann, refresh))
    same_call = ann.with_header("idempotency-key", "k1")
    _ = simulate(() => same_call.post_call(confirming))
    same_call.send(confirming)
    expect standing_of(ann, refresh).status is :normal
  })
}
