// Confirming that a setting has been put back to its proper value.
import calls
import fields
import server/backend { Tx }
import ./access
import ./proper
import ./state { Entry, Setting, State }

// What a screen told someone to do, and the setting's revision when it did.
pub data Step { setting_id: Text, value: Text, revision: Int }

pub Step is fields.Fields

export mutation confirm(edit db: State, edit tx: Tx, shown: Step) {
  access.check_may_work(tx.role)
  id = shown.setting_id
  was = db.setting(id)
  restore(edit db, shown)

  // The entry goes with the incident whose value has been cleared away, if there is one.
  incident_id = if was.stands_for is some(number) {
    db.changes.get((id, number))?.incident_id
  } else {
    none
  }

  db.record(Entry {
    stamp: state.stamp(tx),
    kind: :restored,
    setting_id: id,
    incident_id,
    from: was.actual,
    to: shown.value,
  })
}

fn restore(edit db: State, shown: Step) {
  // It's accepted exactly when the screen is up to date and there's something to put back.
  claim succeeds
    == (old db.settings.row(shown.setting_id) is some(was)
      and shown.revision == was.revision
      and shown.value == proper.of(old db, shown.setting_id, was).value
      and shown.value != was.actual)

  // What's recorded is what the person was told to set, and never a value that they haven't seen.
  claim if succeeds { db.settings.row(shown.setting_id)?.actual == shown.value }
  claim db.settings.differs_only_at(old db.settings, shown.setting_id)

  setting = db.setting(shown.setting_id)
  wanted = proper.of(db, shown.setting_id, setting)
  check_is_current(shown, setting, wanted.value)
  restored = Setting {
    ..setting,
    actual: wanted.value,
    stands_for: wanted.change,
    revision: setting.revision + 1,
  }

  db.settings.put(shown.setting_id, restored)
}

// The person may have changed the real setting already, so each refusal says what to do about it.
fn check_is_current(shown: Step, setting: Setting, wanted: Str) {
  if shown.value != wanted {
    fail out_of_date(
      "{setting.name} should now be {wanted}, and not {shown.value}. If you've already changed it, set it to {wanted}."
    )
  }

  if setting.actual == wanted {
    fail out_of_date("{setting.name} is already recorded as set to {wanted}.")
  }

  if shown.revision != setting.revision {
    fail out_of_date(
      "{setting.name} has changed since this screen was loaded. Check that it's really at {wanted}, and confirm again."
    )
  }
}

fn out_of_date(reason: Str) -> calls.CallError {
  calls.invalid("That wasn't confirmed. {reason}").with_code("out_of_date")
}
