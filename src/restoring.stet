// Confirming that a setting has been put back to its proper value.
import calls
import fields
import server/backend { Tx }
import ./access
import ./proper
import ./roles { Role }
import ./state { Confirmation, Entry, Setting, State }

// What a screen told someone to do, and the setting's revision when it did.
pub data Step { setting_id: Text, value: Text, revision: Int }

pub Step is fields.Fields

export mutation confirm(edit db: State, edit tx: Tx, shown: Step) {
  // It's accepted exactly when the screen is up to date and there's something to put back.
  claim succeeds
    == (old tx.role >= Role.engineer.rank()
      and old db.settings.row(shown.setting_id) is some(was)
      and shown.revision == was.revision
      and shown.value == proper.of(old db, shown.setting_id, was).value
      and proper.is_due(old db, shown.setting_id, was))

  // What's recorded is what the person was told to set, and never a value that they haven't seen.
  claim if succeeds { db.settings.row(shown.setting_id)?.actual == shown.value }
  claim if succeeds {
    db.settings.row(shown.setting_id) is some(now) and not proper.is_due(db, shown.setting_id, now)
  }

  claim db.settings.differs_only_at(old db.settings, shown.setting_id)

  access.check_may_work(tx.role)
  id = shown.setting_id
  setting = db.setting(id)
  wanted = proper.of(db, id, setting)
  check_is_current(db, shown, setting, wanted.value)

  revision = setting.revision + 1
  db.settings.put(id, Setting {
    ..setting,
    actual: wanted.value,
    stands_for: wanted.change,
    revision,
    confirmation: Confirmation {
      revision: shown.revision,
      made: state.stamp(tx),
      stood_for: setting.stands_for,
    },
  })

  db.record(Entry {
    stamp: state.stamp(tx),
    kind: :restored,
    setting_id: id,
    incident_id: incident_behind(db, id, setting),
    from: setting.actual,
    to: wanted.value,
  })
}

// A restoration is logged under the incident whose value it clears away, if there is one.
pub fn incident_behind(db: State, id: Str, setting: Setting) -> Int? {
  db.changes.get((id, try setting.stands_for))?.incident_id
}

// The person may have changed the real setting already, so each refusal says what to do about it.
fn check_is_current(db: State, shown: Step, setting: Setting, wanted: Str) {
  if shown.value != wanted {
    fail out_of_date(
      "{setting.name} should now be {wanted}, and not {shown.value}. If you've already changed it, set it to {wanted}."
    )
  }

  if proper.is_at(db, shown.setting_id, setting, wanted) {
    fail out_of_date("{setting.name} is already recorded as set to {wanted}.")
  }

  if shown.revision != setting.revision {
    fail out_of_date(
      "{setting.name} has changed since this screen was loaded. Check that it's really at {wanted}, and confirm again."
    )
  }
}

fn out_of_date(reason: Str) -> calls.CallError {
  calls.invalid("That wasn't confirmed. {reason}").with_code("out_of_date")
}
