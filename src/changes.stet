// Logging the temporary changes that engineers make.
import calls
import server/backend { Tx, User }
import ../share/incident_names { IncidentName }
import ./access
import ./proper { Proper }
import ./revisions
import ./roles { Role }
import ./standing { Standing }
import ./state { Change, Entry, Note, Setting, State, Value }
import ./values { read_value }

// What a change can be logged against.
pub data Choices { incidents: List<IncidentName>, settings: List<Standing> }

export query choices(_: User, db: State) -> Choices {
  Choices {
    incidents: db.incidents.all()
      .reversed()
      .keys()
      .filter(id => db.is_open(id))
      .map(id => standing.incident_name(db, id)),
    settings: standing.all(db).filter(setting => not setting.is_retired),
  }
}

// This records something that has already been done, so it's accepted whatever the setting was at.
export mutation log(
  edit db: State,
  edit tx: Tx,
  incident_id: Int,
  setting_id: Text,
  value: Value,
  reason: Note = "",
) {
  claim succeeds
    == (old tx.role >= Role.engineer.rank()
      and old db.incidents.row(incident_id) is some(was)
      and was.ended is none
      and old db.settings.row(setting_id) is some(earlier)
      and not earlier.is_retired
      and values.is_acceptable(value, earlier.unit))

  // What was typed becomes the proper value, for that incident, and the setting is at it.
  claim if succeeds {
    db.settings.row(setting_id) is some(now)
      and now.actual == read_value(value, now.unit)
      and proper.of(db, setting_id, now) == Proper { value: now.actual, change: now.change_count }
      and db.changes.row((setting_id, now.change_count)) is some(logged)
      and (logged.incident_id, logged.reason) == (incident_id, reason)
  }

  claim db.settings.differs_only_at(old db.settings, setting_id)
  claim every id: Text, number: Int {
    if id != setting_id {
      proper.is_live(db, id, number) == proper.is_live(old db, id, number)
    }
  }

  access.check_may_work(tx.role)
  (incident, setting) = (db.incident(incident_id), db.setting(setting_id))
  if incident.ended is not none {
    fail calls.invalid(
      "{incident.title} has ended, so this wasn't logged. Reopen it, or log this against another incident."
    )
  }

  if setting.is_retired {
    fail calls.invalid(
      "{setting.name} has been retired. Ask a supervisor to bring it back.",
      field: "setting_id",
    )
  }

  actual = read_value(value, setting.unit, field: "value")
  number = setting.change_count + 1
  change = Change {
    incident_id,
    value: actual,
    replaced: setting.actual,
    reason,
    logged: state.stamp(tx),
  }

  db.changes.insert((setting_id, number), change)
  changed = Setting {
    ..revisions.set_to(setting, actual),
    stands_for: number,
    change_count: number,
    confirmation: none,
  }

  db.settings.put(setting_id, changed)
  revisions.note_work_on(edit db, incident_id)
  db.record(Entry {
    stamp: state.stamp(tx),
    kind: :changed,
    setting_id,
    incident_id,
    from: setting.actual,
    to: actual,
    note: reason,
  })
}

// Nothing is assumed about the real setting. If its recorded value is this change's, it's listed.
export mutation withdraw(edit db: State, edit tx: Tx, setting_id: Text, number: Int) {
  claim succeeds
    == (proper.is_live(old db, setting_id, number)
      and (old tx.role >= Role.supervisor.rank()
        or (old tx.role >= Role.engineer.rank()
          and old db.changes.row((setting_id, number))?.logged.by == old tx.user_id)))

  // That change stops counting, and no other does.
  claim if succeeds {
    every id: Text, other: Int {
      proper.is_live(db, id, other)
        == (proper.is_live(old db, id, other) and not (id == setting_id and other == number))
    }
  }

  claim identical(db.settings, old db.settings)

  access.check_may_work(tx.role)
  change = db.changes.get((setting_id, number)) else fail calls.not_found("There's no such change.")
  if not access.may_withdraw(tx.user_id, tx.role, change.logged) {
    fail calls.forbidden("Only whoever logged a change, or a supervisor, can withdraw it.")
  }

  incident = db.incident(change.incident_id)
  if change.withdrawn is not none {
    fail calls.invalid("That change has already been withdrawn.")
  }

  if change.released() is not none {
    fail calls.invalid("That change has been released, so it no longer counts anyway.")
  }

  if incident.ended is not none {
    fail calls.invalid("{incident.title} has ended, so that change no longer counts anyway.")
  }

  db.changes.put((setting_id, number), Change { ..change, withdrawn: state.stamp(tx) })
  revisions.note_work_on(edit db, change.incident_id)
  db.record(Entry {
    stamp: state.stamp(tx),
    kind: :withdrawn,
    setting_id,
    incident_id: change.incident_id,
    from: change.value,
  })
}
