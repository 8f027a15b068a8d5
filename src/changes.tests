import calls { Edit }
import server/scenarios { TestClient, kill, start }
import ./account { signed_in }
import ./settings
import ./incidents { end_incident, open_incident, reopen_incident, seen_now }
import ./main { play }
import ./people { engineer, invited }
import ./settings { add_setting, set_normal_to, standing_of }

pub fn log_change(client: TestClient, incident_id: Int, setting_id: Str, value: Str) {
  client.send(Server.changes.log(incident_id, setting_id, value))
}

test "the proper value is the newest change from an open incident, or else the normal one"
    with scenarios {
  play(() => {
    (ann, refresh) = (engineer("ann"), add_setting("Refresh", "10"))
    (storm, flood) = (open_incident(ann, "Storm"), open_incident(ann, "Flood"))
    expect standing_of(ann, refresh).proper == "10 s"

    // The older incident makes the newer change.
    log_change(ann, storm, refresh, "2")
    log_change(ann, flood, refresh, "5")
    log_change(ann, storm, refresh, "1")
    expect standing_of(ann, refresh).proper == "1 s"

    end_incident(ann, storm)
    expect standing_of(ann, refresh).proper == "5 s"
    set_normal_to(refresh, "15")
    expect standing_of(ann, refresh).proper == "5 s"
    end_incident(ann, flood)
    expect standing_of(ann, refresh).proper == "15 s"

    // Reopening an incident doesn't make its changes any newer.
    reopen_incident(ann, storm)
    reopen_incident(ann, flood)
    expect standing_of(ann, refresh).proper == "1 s"
  })
}

test "a change isn't logged by a viewer, or against anything that's gone" with scenarios {
  play(() => {
    (ann, (vi, _), refresh) =
      (engineer("ann"), invited("vi", :viewer), add_setting("Refresh", "10"))
    storm = open_incident(ann, "Storm")
    expect log_change(vi, storm, refresh, "2") fails e and e.kind is :forbidden
    expect log_change(ann, 7, refresh, "2") fails e and e.message == "There's no such incident."
    expect log_change(ann, storm, "x", "2") fails e and e.message == "There's no such setting."

    details = ann.send(Server.settings.one(refresh)).details
    retiring = Edit.of(details, settings.Details { ..details, is_retired: true })
    _ = signed_in("admin").send(Server.settings.update(refresh, retiring))
    expect log_change(ann, storm, refresh, "2") fails e and e.message.contains("has been retired")

    end_incident(ann, storm)
    expect log_change(ann, storm, refresh, "2") fails e and e.message.starts_with("Storm has ended")
    expect standing_of(ann, refresh).actual == "10 s"
  })
}

test "an incident isn't ended by someone who hasn't seen its latest change" with scenarios {
  play(() => {
    (ann, bo, refresh) = (engineer("ann"), engineer("bo"), add_setting("Refresh", "10"))
    storm = open_incident(ann, "Storm")
    seen = seen_now(bo, storm)
    log_change(ann, storm, refresh, "2")
    expect bo.send(Server.incidents.end(seen)) fails e and e.code == "changed_elsewhere"
  })
}

test "a change that's sent again after a crash doesn't jump ahead of a newer one" with scenarios {
  play(() => {
    (ann, bo, refresh) = (engineer("ann"), engineer("bo"), add_setting("Refresh", "10"))
    (storm, flood) = (open_incident(ann, "Storm"), open_incident(bo, "Flood"))
    same_call = ann.with_header("idempotency-key", "k1")
    log_change(same_call, storm, refresh, "2")
    kill()
    start([])
    log_change(bo, flood, refresh, "5")
    log_change(same_call, storm, refresh, "2")
    expect standing_of(ann, refresh).proper == "5 s"
  })
}
