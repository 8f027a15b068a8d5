// What to do when an incident ends. It's worked out afresh each time, as things stand now.
import ./standing { Standing }
import ./state { Incident, Stamp, State }

// Each setting that the incident changed is in just one of the first three lists.
pub data Plan {
  restore: List<Standing>,
  leave: List<Standing>,  // An open incident still needs these as they are.
  at_normal: List<Standing>,
  leftovers: List<Standing>,  // Other incidents left these, and this one never touched them.
}

pub fn of(db: State, incident_id: Int) -> Plan {
  // Nothing that the incident changed is missed.
  claim every id: Text, number: Int {
    if db.changes.row((id, number))?.incident_id == incident_id
        and db.settings.row(id) is not none {
      result.restore.any(it => it.id == id)
        or result.leave.any(it => it.id == id)
        or result.at_normal.any(it => it.id == id)
    }
  }

  claim every it in result.restore { standing.is_true(db, it) and it.status is :due }
  claim every it in result.leave { standing.is_true(db, it) and it.status is :held }
  claim every it in result.at_normal { standing.is_true(db, it) and it.status is :normal }

  changed = settings_changed_by(db, incident_id)
  own = standing.all(db).filter(setting => changed.has(setting.id))
  Plan {
    restore: own.filter(setting => setting.status is :due),
    leave: own.filter(setting => setting.status is :held),
    at_normal: own.filter(setting => setting.status is :normal),
    leftovers: standing.due(db)
      .filter(setting => setting.is_leftover() and not changed.has(setting.id)),
  }
}

fn settings_changed_by(db: State, incident_id: Int) -> List<Text> {
  claim every id: Text, number: Int {
    if db.changes.row((id, number))?.incident_id == incident_id { result.has(id) }
  }

  db.changes.all_with_key(it => it.incident, incident_id).keys().map(key => key.0)
}

// Gives the plan that an open incident would have if it ended now.
pub fn preview(db: State, incident_id: Int, now: Moment) -> Plan {
  var imagined = copy db
  ended = Incident { ..db.incident(incident_id), ended: Stamp { at: now, by: "" } }

  // allow(lost-edit): This is a dry run.
  imagined.incidents.put(incident_id, ended)
  of(imagined, incident_id)
}
