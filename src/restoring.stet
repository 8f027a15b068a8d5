// Confirming that settings have been put back to their proper values.
import calls
import fields
import unicode
import server/backend { Tx }
import ./access
import ./proper
import ./roles { Role }
import ./state { Confirmation, Entry, Setting, Stamp, State }

// What a screen told someone to do, and the setting's revision when it did.
pub data Step { setting_id: Text, value: Text, revision: Int }

pub Step is fields.Fields

export mutation confirm(edit db: State, edit tx: Tx, shown: Step) {
  // It's accepted exactly when the screen is up to date and there's something to put back.
  claim succeeds
    == (old tx.role >= Role.engineer.rank()
      and old db.settings.row(shown.setting_id) is some(was)
      and shown.revision == was.revision
      and shown.value == proper.of(old db, shown.setting_id, was).value
      and proper.is_due(old db, shown.setting_id, was))

  // What's recorded is what the person was told to set, and never a value that they haven't seen.
  claim if succeeds { db.settings.row(shown.setting_id)?.actual == shown.value }
  claim if succeeds {
    db.settings.row(shown.setting_id) is some(now) and not proper.is_due(db, shown.setting_id, now)
  }

  claim db.settings.differs_only_at(old db.settings, shown.setting_id)

  access.check_may_work(tx.role)
  check_is_current(db, shown)
  record_confirmation(edit db, state.stamp(tx), shown)
}

// Confirms the steps in order. It's one change, so a refusal or a crash saves none of them.
export mutation confirm_all(edit db: State, edit tx: Tx, system: Text, shown: List<Step>) {
  access.check_may_work(tx.role)
  for step in shown {
    check_is_in(db, system, step)
    check_is_current(db, step)
    record_confirmation(edit db, state.stamp(tx), step)
  }
}

fn record_confirmation(edit db: State, stamp: Stamp, shown: Step) {
  id = shown.setting_id
  setting = db.setting(id)
  wanted = proper.of(db, id, setting)
  db.settings.put(id, Setting {
    ..setting,
    actual: wanted.value,
    stands_for: wanted.change,
    revision: setting.revision + 1,
    confirmation: Confirmation {
      revision: shown.revision,
      made: stamp,
      stood_for: setting.stands_for,
    },
  })

  db.record(Entry {
    stamp,
    kind: :restored,
    setting_id: id,
    incident_id: incident_behind(db, id, setting),
    from: setting.actual,
    to: wanted.value,
  })
}

// A restoration is logged under the incident whose value it clears away, if there is one.
pub fn incident_behind(db: State, id: Str, setting: Setting) -> Int? {
  db.changes.get((id, try setting.stands_for))?.incident_id
}

// The person may have changed the real setting already, so each refusal says what to do about it.
fn check_is_current(db: State, shown: Step) {
  setting = db.setting(shown.setting_id)
  wanted = proper.of(db, shown.setting_id, setting).value
  if shown.value != wanted {
    fail out_of_date(
      "{setting.name} should now be {wanted}, and not {shown.value}. If you've already changed it, set it to {wanted}."
    )
  }

  if proper.is_at(db, shown.setting_id, setting, wanted) {
    fail out_of_date("{setting.name} is already recorded as set to {wanted}.")
  }

  if shown.revision != setting.revision {
    fail out_of_date(
      "{setting.name} has changed since this screen was loaded. Check that it's really at {wanted}, and confirm again."
    )
  }
}

// Moving a setting leaves its revision alone, so `check_is_current` wouldn't notice.
fn check_is_in(db: State, system: Str, shown: Step) {
  setting = db.setting(shown.setting_id)
  if unicode.name_key(setting.system) != unicode.name_key(system) {
    fail out_of_date(
      "{setting.name} is now listed in {setting.system}. Check that you went to the right place."
    )
  }
}

fn out_of_date(reason: Str) -> calls.CallError {
  calls.invalid("That wasn't confirmed. {reason}").with_code("out_of_date")
}
