import server/scenarios { TestClient, wait }
import ./catalog { add_setting, edit_details, standing_of }
import ./changes { log_change }
import ./incidents { end_incident, open_incident, reopen_incident, seen_now }
import ./main { play }
import ./people { downloaded, engineer, invited }
import ./standing { Standing }

pub const storm = 1
pub const fire = 2
pub const repairs = 3

// Returns Ann and Bo, who are engineers, and Refresh, which is normally 10 s. Storm, Fire and
// Repairs are open, and Ann has logged `changes` to Refresh.
pub fn set_up(changes: [(Int, Str)]) -> (TestClient, TestClient, Text) {
  (ann, bo, refresh) = (engineer("Ann"), engineer("Bo"), add_setting("Refresh", "10"))
  for title in ["Storm", "Fire", "Repairs"] { _ = open_incident(ann, title) }
  for (incident, value) in changes { log_change(ann, incident, refresh, value) }
  (ann, bo, refresh)
}

// Gives what someone would be shown of the incident's hold on the setting, which may be nothing.
pub fn seen_hold(client: TestClient, incident_id: Int, setting_id: Str) -> Seen<Holding> {
  rows = client.send(Server.incidents.one(incident_id)).changes.filter(row => {
    row.setting_id == setting_id
      and row.incident.id == incident_id
      and row.fate is :in_force | :overridden(_) | :replaced
  })

  Seen.of(Holding { incident_id, setting_id, numbers: rows.map(row => row.number).sorted() })
}

pub fn release_from(client: TestClient, incident_id: Int, setting_id: Str, reason: Str = "") {
  client.send(Server.holds.release(seen_hold(client, incident_id, setting_id), reason))
}

// Says where the setting stands, as in "held at 2 s for Fire".
pub fn in_words(client: TestClient, setting_id: Str) -> Text {
  setting = standing_of(client, setting_id)
  whose = setting.needed_by.map(incident => " for {incident.title}") else ""
  why = match setting.cause {
    some(:leftover(left)) =>
      ", {if left.is_released { "released" } else { "left" }} by {left.incident.title}"
    some(cause) => ", {cause_name(cause)}"
    none => ""
  }

  if setting.status is :due {
    "{setting.actual} to {setting.proper}{whose}{why}"
  } else {
    "{setting.status.name} at {setting.actual}{whose}"
  }
}

fn cause_name(cause: standing.Cause) -> Str {
  if cause is :withdrawn { "in doubt" } else { "needed again" }
}

test "a release lets go of one setting, which is then the open incident's leftover" with scenarios {
  play(() => {
    (ann, bo, refresh) = set_up([(fire, "5"), (storm, "3"), (storm, "2")])
    horn = add_setting("Horn", "On", unit: "")
    log_change(ann, storm, horn, "Off")
    release_from(bo, storm, refresh, reason: "The link is back.")

    expect in_words(ann, refresh) == "2 s to 5 s for Fire, released by Storm"
    expect in_words(ann, horn) == "held at Off for Storm"
    expect downloaded(ann).last() == "Bo,Released,SCADA,Refresh,2 s,,#1 Storm,The link is back."
    expect ann.send(Server.incidents.list()).map(it => it.leftover_count) == [0, 0, 1]

    end_incident(ann, repairs)
    expect ann.send(Server.incidents.one(repairs)).plan.leftovers.map(it => it.id) == [refresh]
  })
}

test "a released value's age counts from the release, whether its incident ends or reopens"
    with scenarios {
  play(() => {
    (ann, bo, refresh) = set_up([(storm, "5")])
    release_from(bo, storm, refresh)
    cause = standing_of(ann, refresh).cause
    wait(1h)
    end_incident(ann, storm)
    expect standing_of(ann, refresh).cause == cause
    reopen_incident(ann, storm)
    expect standing_of(ann, refresh).cause == cause
  })
}

test "a released change can't be withdrawn, but the incident's new ones count as usual"
    with scenarios {
  play(() => {
    (ann, bo, refresh) = set_up([(storm, "5")])
    release_from(bo, storm, refresh)
    expect not ann.send(Server.incidents.one(storm)).changes[0].may_withdraw
    expect ann.send(Server.changes.withdraw(refresh, 1)) fails e
      and e.message == "That change has been released, so it no longer counts anyway."

    log_change(ann, storm, refresh, "3")
    expect in_words(ann, refresh) == "held at 3 s for Storm"
  })
}

test "a release is refused unless the incident's changes to that setting are as they were shown"
    with scenarios {
  play(() => {
    (ann, bo, refresh) = set_up([(storm, "5"), (storm, "3")])
    seen = seen_hold(bo, storm, refresh)
    meanwhile = each("logged", "withdrawn", "released", "ended", "overridden", "retired", "other")
    match meanwhile {
      "logged" => log_change(ann, storm, refresh, "3")
      "withdrawn" => ann.send(Server.changes.withdraw(refresh, 1))
      "released" => release_from(ann, storm, refresh)
      "ended" => end_incident(ann, storm)
      "overridden" => log_change(ann, fire, refresh, "2")
      "retired" => edit_details(refresh, details => { details.is_retired = true })
      else => log_change(ann, storm, add_setting("Horn", "On", unit: ""), "Off")
    }

    reason = match meanwhile {
      "logged" | "withdrawn" => "Storm's changes to Refresh aren't the ones that you were shown."
      "released" => "Storm holds no change to Refresh that still counts."
      "ended" => "Storm has ended"
      else => return bo.send(Server.holds.release(seen))
    }

    expect bo.send(Server.holds.release(seen)) fails e and e.message.starts_with(reason)
  })
}

test "a release puts an End that's on screen out of date" with scenarios {
  play(() => {
    (ann, bo, refresh) = set_up([(storm, "5")])
    seen = seen_now(ann, storm)
    release_from(bo, storm, refresh)
    expect ann.send(Server.incidents.end(seen)) fails e and e.code == "changed_elsewhere"
  })
}
