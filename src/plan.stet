// What to do when an incident ends. It's worked out afresh each time, as things stand now.
import ./standing { Standing }
import ./state { Incident, Stamp, State }

// Each setting that the incident changed, or was handed, is in just one of the first three lists.
pub data Plan {
  restore: List<Standing>,
  leave: List<Standing>,  // An open incident still needs these as they are.
  at_normal: List<Standing>,
  leftovers: List<Standing>,  // Other incidents left these, and this one never touched them.
}

pub fn of(db: State, incident_id: Int) -> Plan {
  claim is_right(db, incident_id, result)

  changed = settings_changed_by(db, incident_id)
  settings = standing.all(db)
  own = settings.filter(setting => changed.has(setting.id))
  due = standing.due(db)

  proof standing.filter_adds_no_repeats(settings, setting => changed.has(setting.id))
  proof standing.filter_adds_no_repeats(own, setting => setting.status is :due)
  proof standing.filter_adds_no_repeats(own, setting => setting.status is :held)
  proof standing.filter_adds_no_repeats(own, setting => setting.status is :normal)
  proof standing.filter_adds_no_repeats(due, it => it.is_leftover() and not changed.has(it.id))
  Plan {
    restore: own.filter(setting => setting.status is :due),
    leave: own.filter(setting => setting.status is :held),
    at_normal: own.filter(setting => setting.status is :normal),
    leftovers: due.filter(it => it.is_leftover() and not changed.has(it.id)),
  }
}

fn settings_changed_by(db: State, incident_id: Int) -> List<Text> {
  claim every id: Text { result.has(id) == has_changed(db, incident_id, id) }

  db.changes.all_with_key(it => it.incident, incident_id).keys().map(key => key.0)
}

// Gives the plan that an open incident would have if it ended now.
pub fn preview(db: State, incident_id: Int, now: Moment) -> Plan {
  claim is_right(as_if_ended(db, incident_id, now), incident_id, result)

  of(as_if_ended(db, incident_id, now), incident_id)
}

// Gives a copy of the State that differs only in that the incident has ended.
pub fn as_if_ended(db: State, incident_id: Int, now: Moment) -> State {
  claim identical(result, State { ..db, incidents: result.incidents })
  claim result.incidents.differs_only_at(db.incidents, incident_id)
  claim result.incidents.row(incident_id)
    == db.incidents.row(incident_id).map(it => Incident { ..it, ended: Stamp { at: now, by: "" } })

  var imagined = copy db
  _ = imagined.incidents.update(incident_id, incident => {
    incident.ended = Stamp { at: now, by: "" }
  })

  imagined
}

// ## What the claims mean

// Whether each list has all the settings that belong in it, once each, and no others.
pub spec fn is_right(db: State, incident_id: Int, plan: Plan) -> Bool {
  misses_nothing(db, incident_id, plan)
    and standing.has_no_repeats(plan.restore)
    and standing.has_no_repeats(plan.leave)
    and standing.has_no_repeats(plan.at_normal)
    and standing.has_no_repeats(plan.leftovers)
    and every it in plan.restore { is_own(db, incident_id, it) and it.status is :due }
    and every it in plan.leave { is_own(db, incident_id, it) and it.status is :held }
    and every it in plan.at_normal { is_own(db, incident_id, it) and it.status is :normal }
    and every it in plan.leftovers {
      standing.is_true(db, it)
        and not has_changed(db, incident_id, it.id)
        and it.cause is some(:leftover(_))
    }
}

spec fn misses_nothing(db: State, incident_id: Int, plan: Plan) -> Bool {
  every id: Text {
    if db.settings.row(id) is some(setting) {
      if has_changed(db, incident_id, id) {
        plan.restore.any(it => it.id == id)
          or plan.leave.any(it => it.id == id)
          or plan.at_normal.any(it => it.id == id)
      } else {
        if standing.is_left_over(db, id, setting) { plan.leftovers.any(it => it.id == id) }
      }
    }
  }
}

spec fn is_own(db: State, incident_id: Int, shown: Standing) -> Bool {
  standing.is_true(db, shown) and has_changed(db, incident_id, shown.id)
}

// Whether it holds a change to the setting, or ever has.
spec fn has_changed(db: State, incident_id: Int, setting_id: Str) -> Bool {
  any number: Int {
    db.changes.row((setting_id, number)) is some(change)
      and (change.incident_id == incident_id or change.handed_from.has(incident_id))
  }
}
