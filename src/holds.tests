import tasks
import server/scenarios { TestClient, wait }
import ../share/causes { Cause }
import ./catalog { add_setting, edit_details, standing_of }
import ./changes { log_change }
import ./incidents { end_incident, open_incident, reopen_incident, seen_now }
import ./main { play }
import ./people { downloaded, engineer, invited }
import ./restoring { Lag, post_after, put_back, step_for }
import ./room { fire, storm }
import ./overview

pub const repairs = 3

// Returns Ann and Bo, who are engineers, and Refresh, which is normally 10 s. Storm, Fire and
// Repairs are open, and Ann has logged `changes` to Refresh.
pub fn set_up(changes: [(Int, Str)]) -> (TestClient, TestClient, Text) {
  (ann, bo, refresh) = (engineer("Ann"), engineer("Bo"), add_setting("Refresh", "10"))
  for title in ["Storm", "Fire", "Repairs"] { _ = open_incident(ann, title) }
  for (incident, value) in changes { log_change(ann, incident, refresh, value) }
  (ann, bo, refresh)
}

// Gives what someone would be shown of the incident's hold on the setting, which may be nothing.
pub fn seen_hold(client: TestClient, incident_id: Int, setting_id: Str) -> Seen<Holding> {
  rows = client.send(Server.incidents.one(incident_id)).changes.filter(row => {
    row.setting_id == setting_id
      and row.incident.id == incident_id
      and row.fate is :in_force | :overridden(_) | :replaced
  })

  Seen.of(Holding { incident_id, setting_id, numbers: Set.of(rows.map(row => row.number)) })
}

pub fn release_from(client: TestClient, incident_id: Int, setting_id: Str, reason: Str = "") {
  client.send(Server.holds.release(seen_hold(client, incident_id, setting_id), reason))
}

pub fn hand(client: TestClient, giver: Int, receiver: Int, setting_id: Str) {
  client.send(Server.holds.hand_over(seen_hold(client, giver, setting_id), receiver))
}

// Gives the call that would undo the incident's latest release of the setting.
pub fn undoing(client: TestClient, incident_id: Int, setting_id: Str) -> calls.ExportCall<()> {
  rows = client.send(Server.incidents.one(incident_id)).changes.filter(row => {
    row.setting_id == setting_id and row.incident.id == incident_id
  })

  revisions = rows.filter_map(row => if row.fate is :released(_, it) { it } else { none })
  Server.holds.undo_release(incident_id, setting_id, revisions.max() else 0)
}

pub fn undo_latest(client: TestClient, incident_id: Int, setting_id: Str) {
  client.send(undoing(client, incident_id, setting_id))
}

// Says where the setting stands, as in "held at 2 s for Fire".
pub fn in_words(client: TestClient, setting_id: Str) -> Text {
  setting = standing_of(client, setting_id)
  whose = setting.needed_by.map(incident => " for {incident.title}") else ""
  why = match setting.cause {
    some(:leftover(left)) =>
      ", {if left.is_released { "released" } else { "left" }} by {left.incident.title}"
    some(cause) => ", {cause_name(cause)}"
    none => ""
  }

  if setting.status is :due {
    "{setting.actual} to {setting.proper}{whose}{why}"
  } else {
    "{setting.status.name} at {setting.actual}{whose}"
  }
}

fn cause_name(cause: Cause) -> Str {
  match cause {
    :withdrawn => "in doubt"
    :release_undone => "undone"
    :reopened => "reopened"
    else => "other"
  }
}

test "a release lets go of one setting, which is then the open incident's leftover" with scenarios {
  play(() => {
    (ann, bo, refresh) = set_up([(fire, "5"), (storm, "3"), (storm, "2")])
    horn = add_setting("Horn", "On", unit: "")
    log_change(ann, storm, horn, "Off")
    release_from(bo, storm, refresh, reason: "The link is back.")

    expect in_words(ann, refresh) == "2 s to 5 s for Fire, released by Storm"
    expect in_words(ann, horn) == "held at Off for Storm"
    expect downloaded(ann).last() == "Bo,Released,SCADA,Refresh,2 s,,#1 Storm,The link is back."
    expect ann.send(Server.incidents.list()).map(it => it.leftover_count) == [0, 0, 1]

    end_incident(ann, repairs)
    expect ann.send(Server.incidents.one(repairs)).plan.leftovers.map(it => it.id) == [refresh]
  })
}

test "a released value's age counts from the release, whether its incident ends or reopens"
    with scenarios {
  play(() => {
    (ann, bo, refresh) = set_up([(storm, "5")])
    release_from(bo, storm, refresh)
    cause = standing_of(ann, refresh).cause
    wait(1h)
    end_incident(ann, storm)
    expect standing_of(ann, refresh).cause == cause
    reopen_incident(ann, storm)
    expect standing_of(ann, refresh).cause == cause
  })
}

test "a released change can't be withdrawn, but the incident's new ones count as usual"
    with scenarios {
  play(() => {
    (ann, bo, refresh) = set_up([(storm, "5")])
    release_from(bo, storm, refresh)
    expect not ann.send(Server.incidents.one(storm)).changes[0].may_withdraw
    expect ann.send(Server.changes.withdraw(refresh, 1)) fails e
      and e.message == "That change has been released, so it no longer counts anyway."

    log_change(ann, storm, refresh, "3")
    expect in_words(ann, refresh) == "held at 3 s for Storm"
  })
}

test "a release or a handover is refused unless the changes are the ones that were shown"
    with scenarios {
  play(() => {
    (ann, bo, refresh) = set_up([(storm, "5"), (storm, "3")])
    seen = seen_hold(bo, storm, refresh)
    call = each(Server.holds.release(seen), Server.holds.hand_over(seen, repairs))
    meanwhile =
      each("logged", "withdrawn", "released", "handed", "ended", "overridden", "retired", "other")
    match meanwhile {
      "logged" => log_change(ann, storm, refresh, "3")
      "withdrawn" => ann.send(Server.changes.withdraw(refresh, 1))
      "released" => release_from(ann, storm, refresh)
      "handed" => hand(ann, storm, fire, refresh)
      "ended" => end_incident(ann, storm)
      "overridden" => log_change(ann, fire, refresh, "2")
      "retired" => edit_details(refresh, details => { details.is_retired = true })
      else => log_change(ann, storm, add_setting("Horn", "On", unit: ""), "Off")
    }

    reason = match meanwhile {
      "logged" | "withdrawn" => "Storm's changes to Refresh aren't the ones that you were shown."
      "released" | "handed" => "Storm holds no change to Refresh that still counts."
      "ended" => "Storm has ended"
      else => return bo.send(call)
    }

    expect bo.send(call) fails e and e.message.starts_with(reason)
  })
}

test "a release or its undoing puts an End that's on screen out of date" with scenarios {
  play(() => {
    (ann, bo, refresh) = set_up([(storm, "5")])
    seen = seen_now(ann, storm)
    release_from(bo, storm, refresh)
    expect ann.send(Server.incidents.end(seen)) fails e and e.code == "changed_elsewhere"

    seen_again = seen_now(ann, storm)
    undo_latest(bo, storm, refresh)
    expect ann.send(Server.incidents.end(seen_again)) fails e and e.code == "changed_elsewhere"
  })
}

test "a step from before a release was undone is refused, even once it's released again"
    with scenarios {
  play(() => {
    (ann, bo, refresh) = set_up([(storm, "5"), (fire, "2")])
    release_from(bo, fire, refresh)
    expect in_words(ann, refresh) == "2 s to 5 s for Storm, released by Fire"
    (step, first_undoing) = (step_for(ann, refresh), undoing(bo, fire, refresh))
    bo.send(first_undoing)
    expect in_words(ann, refresh) == "held at 2 s for Fire"
    expect ann.send(Server.overview.get()).due.is_empty()

    release_from(bo, fire, refresh)
    expect bo.send(first_undoing) fails e and e.message == "That release has already been undone."
    expect ann.send(Server.restoring.confirm(step)) fails e and e.code == "out_of_date"
    put_back(ann, refresh)
    expect downloaded(ann).last() == "Ann,Restored,SCADA,Refresh,2 s,5 s,#2 Fire,"
    expect in_words(ann, refresh) == "held at 5 s for Storm"
  })
}

test "a release outlasts a reopening, and undoing it doesn't make its changes any newer"
    with scenarios {
  play(() => {
    (ann, bo, refresh) = set_up([(storm, "5"), (fire, "2")])
    release_from(bo, storm, refresh)
    expect ann.send(Server.overview.get()).due.is_empty()
    end_incident(ann, fire)
    expect in_words(ann, refresh) == "2 s to 10 s, left by Fire"
    end_incident(ann, storm)
    expect undo_latest(ann, storm, refresh) fails e
      and e.message == "Storm has ended, so its release of Refresh can't be undone."

    reopen_incident(ann, storm)
    expect in_words(ann, refresh) == "2 s to 10 s, left by Fire"
    reopen_incident(ann, fire)
    undo_latest(ann, storm, refresh)
    expect downloaded(ann).last() == "Ann,Release undone,SCADA,Refresh,,5 s,#1 Storm,"
    expect in_words(ann, refresh) == "held at 2 s for Fire"
    end_incident(ann, fire)
    expect in_words(ann, refresh) == "2 s to 5 s for Storm, left by Fire"
  })
}

test "each of an incident's releases is undone by itself" with scenarios {
  play(() => {
    (ann, bo, refresh) = set_up([(storm, "5")])
    release_from(bo, storm, refresh)
    first_undoing = undoing(bo, storm, refresh)
    log_change(ann, storm, refresh, "3")
    release_from(bo, storm, refresh)
    bo.send(first_undoing)
    expect in_words(ann, refresh) == "3 s to 5 s for Storm, released by Storm"
    undo_latest(bo, storm, refresh)
    expect in_words(ann, refresh) == "held at 3 s for Storm"
  })
}

test "a setting that's needed again says whether an undoing or a reopening did that"
    with scenarios {
  play(() => {
    (ann, bo, refresh) = set_up([(storm, "5")])
    release_from(bo, storm, refresh)
    put_back(ann, refresh)
    undo_latest(bo, storm, refresh)
    expect in_words(ann, refresh) == "10 s to 5 s for Storm, undone"

    put_back(ann, refresh)
    end_incident(ann, storm)
    put_back(ann, refresh)
    reopen_incident(ann, storm)
    expect in_words(ann, refresh) == "10 s to 5 s for Storm, reopened"
  })
}

// ## Handing over

test "a change that's handed over keeps its place, and is the receiver's from then on"
    with scenarios {
  play(() => {
    (ann, bo, refresh) = set_up([(storm, "5"), (fire, "2")])
    bo.send(Server.holds.hand_over(seen_hold(bo, storm, refresh), repairs, "Poles are down."))
    expect in_words(ann, refresh) == "held at 2 s for Fire"
    end_incident(ann, storm)
    expect ann.send(Server.incidents.one(storm)).plan.leave.map(it => it.id) == [refresh]
    end_incident(ann, fire)
    expect in_words(ann, refresh) == "2 s to 5 s for Repairs, left by Fire"
    put_back(ann, refresh)
    expect ann.send(Server.incidents.one(repairs)).preview?.restore is some([only])
      and (only.actual, only.proper) == ("5 s", "10 s")

    end_incident(ann, repairs)
    reopen_incident(ann, storm)
    expect in_words(ann, refresh) == "5 s to 10 s, left by Repairs"
    put_back(ann, refresh)
    expect downloaded(ann).filter(row => row.contains("Refresh"))[1..] == [
      "Ann,Changed,SCADA,Refresh,10 s,5 s,#1 Storm,",
      "Ann,Changed,SCADA,Refresh,5 s,2 s,#2 Fire,",
      "Bo,Handed over,SCADA,Refresh,,5 s,#1 Storm to #3 Repairs,Poles are down.",
      "Ann,Restored,SCADA,Refresh,2 s,5 s,#2 Fire,",
      "Ann,Restored,SCADA,Refresh,5 s,10 s,#3 Repairs,",
    ]

    histories = [storm, fire, repairs].map(id => ann.send(Server.incidents.one(id)).history)
      + [ann.send(Server.catalog.one(refresh)).history]
    expect histories.map(lines => lines.count(it => it.kind is :handed_over)) == [1, 0, 1, 1]
  })
}

test "a receiver can hand a setting on with its own changes, and a step outlasts that"
    with scenarios {
  play(() => {
    (ann, bo, refresh) = set_up([(repairs, "8"), (storm, "5")])
    hand(bo, storm, repairs, refresh)
    expect in_words(ann, refresh) == "held at 5 s for Repairs"
    end_incident(ann, storm)
    expect bo.send(Server.changes.withdraw(refresh, 2)) fails e and e.kind is :forbidden
    ann.send(Server.changes.withdraw(refresh, 2))
    expect downloaded(ann).last() == "Ann,Change withdrawn,SCADA,Refresh,5 s,,#3 Repairs,"
    expect in_words(ann, refresh) == "5 s to 8 s for Repairs, in doubt"

    step = step_for(ann, refresh)
    hand(bo, repairs, fire, refresh)
    ann.send(Server.restoring.confirm(step))
    end_incident(ann, repairs)
    expect in_words(ann, refresh) == "held at 8 s for Fire"
  })
}

test "a released change stays behind, and a handover puts each incident's End out of date"
    with scenarios {
  play(() => {
    (ann, bo, refresh) = set_up([(storm, "5")])
    seen = seen_hold(bo, storm, refresh)
    log_change(ann, storm, add_setting("Horn", "On", unit: ""), "Off")
    bo.send(Server.holds.release(seen))
    log_change(ann, storm, refresh, "3")
    expect in_words(ann, refresh) == "held at 3 s for Storm"

    handing = Server.holds.hand_over(seen_hold(bo, storm, refresh), repairs)
    log_change(ann, storm, refresh, "2")
    expect bo.send(handing) fails e and e.code == "changed_elsewhere"
    endings = [storm, repairs].map(id => Server.incidents.end(seen_now(ann, id)))
    hand(bo, storm, repairs, refresh)
    for ending in endings {
      expect ann.send(ending) fails e and e.code == "changed_elsewhere"
    }

    undo_latest(bo, storm, refresh)
    end_incident(ann, repairs)
    expect in_words(ann, refresh) == "2 s to 5 s for Storm, left by Repairs"
  })
}

test "each incident that a change has passed through lists it once, even if it comes back"
    with scenarios {
  play(() => {
    (ann, bo, refresh) = set_up([(storm, "5")])
    for (giver, receiver) in [(storm, repairs), (repairs, storm), (storm, fire)] {
      hand(bo, giver, receiver, refresh)
    }

    page = ann.send(Server.incidents.one(each(storm, fire, repairs)))
    expect page.summary.change_count == 1 and page.plan.leave.size == 1
    expect page.changes is [only]
      and only.handed_from.map(it => it.id) == [storm, repairs, storm]
      and only.incident.id == fire
      and only.logged.by == "Ann"
  })
}

test "what's refused isn't logged, and a release doesn't settle a doubt" with scenarios {
  play(() => {
    ((ann, bo, refresh), (vi, _)) = (set_up([(storm, "5"), (storm, "10")]), invited("Vi", :viewer))
    ann.send(Server.changes.withdraw(refresh, 2))
    end_incident(ann, fire)
    edit_details(refresh, details => { details.is_retired = true })
    logged = downloaded(ann)
    expect release_from(vi, storm, refresh) fails e and e.kind is :forbidden
    expect hand(vi, storm, repairs, refresh) fails e and e.kind is :forbidden
    expect hand(bo, storm, storm, refresh) fails e and e.message.starts_with("Storm already holds")
    expect hand(bo, storm, fire, refresh) fails e and e.message.starts_with("Fire has ended")
    expect hand(bo, storm, 9, refresh) fails e and e.kind is :not_found
    expect release_from(bo, repairs, refresh) fails e and e.message.starts_with("Repairs holds no")
    expect downloaded(ann) == logged

    release_from(bo, storm, refresh)
    expect in_words(ann, refresh) == "10 s to 10 s, in doubt"
    expect ann.send(Server.overview.get()).due.size == 1
    expect release_from(bo, storm, refresh) fails e and e.message.starts_with("Storm holds no")
    expect hand(bo, storm, repairs, refresh) fails e and e.message.starts_with("Storm holds no")
    expect ann.send(Server.changes.withdraw(refresh, 1)) fails e and e.message.contains("released")
    expect undo_latest(vi, storm, refresh) fails e and e.kind is :forbidden

    call = undoing(bo, storm, refresh)
    bo.send(call)
    expect bo.send(call) fails e and e.message == "That release has already been undone."
    expect downloaded(ann).size == logged.size + 2
  })
}

// ## Races and crashes

test "of two people who undo a release at once, one succeeds" (lags: [Lag; 2]) with scenarios {
  play(() => {
    (ann, bo, refresh) = set_up([(storm, "5")])
    release_from(bo, storm, refresh)
    (call, team) = (undoing(bo, storm, refresh), [ann, bo])
    replies = tasks.map_index(team.size, i => post_after(lags[i], team[i], call))
    expect replies.count(reply => reply.status() < 300) == 1
    expect replies.count(reply => reply.contains("already been undone")) == 1
  })
}

test "a handover is saved whole, and once, if the server crashes or its disk fails" with scenarios {
  play(() => {
    (ann, bo, refresh) = set_up([(storm, "5"), (storm, "2")])
    handing = Server.holds.hand_over(seen_hold(bo, storm, refresh), repairs)
    same_call = bo.with_header("idempotency-key", "k1")
    _ = simulate(() => same_call.post_call(handing))
    same_call.send(handing)
    expect seen_hold(ann, repairs, refresh).value.numbers == Set.of([1, 2])
    expect downloaded(ann).count(row => row.contains("Handed over")) == 1
  })
}
