// Confirming that settings have been put back to their proper values.
import calls
import fields
import server/backend { Tx }
import ./access
import ./proper
import ./revisions
import ./roles { Role }
import ./spelling
import ./state { Confirmation, Entry, Setting, Stamp, State }

// What a screen told someone to do, and the setting's revision when it did.
pub data Step { setting_id: Text, value: Text, revision: Int }

pub Step is fields.Fields

export mutation confirm(edit db: State, edit tx: Tx, shown: Step) {
  // It's accepted exactly when the screen is up to date and there's something to put back.
  claim succeeds
    == (old tx.role >= Role.engineer.rank()
      and old db.settings.row(shown.setting_id) is some(was)
      and shown.revision == was.revision
      and shown.value == proper.of(old db, shown.setting_id, was).value
      and proper.is_due(old db, shown.setting_id, was))

  // What's recorded is what the person was told to set, and never a value that they haven't seen.
  claim if succeeds { db.settings.row(shown.setting_id)?.actual == shown.value }
  claim if succeeds {
    db.settings.row(shown.setting_id) is some(now) and not proper.is_due(db, shown.setting_id, now)
  }

  claim db.settings.differs_only_at(old db.settings, shown.setting_id)

  access.check_may_work(tx.role)
  check_is_current(db, shown)
  record_confirmation(edit db, state.stamp(tx), shown)
}

// Confirms the steps in order. It's one change, so a refusal or a crash saves none of them.
export mutation confirm_all(edit db: State, edit tx: Tx, system: Text, shown: List<Step>) {
  // It's accepted exactly when each step is in that system, comes once, and would be by itself.
  claim succeeds == (old tx.role >= Role.engineer.rank() and are_acceptable(old db, system, shown))

  claim if succeeds {
    are_confirmed(old db, db, Stamp { at: tx.now, by: tx.user_id }, shown)
  }

  // None of them is left for the next shift, and no other system's setting is touched.
  claim if succeeds {
    every step in shown {
      db.settings.row(step.setting_id) is some(now)
        and now.actual == step.value
        and not proper.is_due(db, step.setting_id, now)
    }
  }

  claim if succeeds {
    every id: Text {
      if old db.settings.row(id) is some(was) and not is_in(was, system) {
        db.settings.row(id) == was
      }
    }
  }

  access.check_may_work(tx.role)
  for done, step in shown {
    invariant are_acceptable(old db, system, shown[..done])
    invariant are_confirmed(old db, db, state.stamp(tx), shown[..done])

    check_is_in(db, system, step)
    check_is_current(db, step)
    record_confirmation(edit db, state.stamp(tx), step)
  }
}

fn record_confirmation(edit db: State, stamp: Stamp, shown: Step) {
  id = shown.setting_id
  setting = db.setting(id)
  wanted = proper.of(db, id, setting)
  db.settings.put(id, Setting {
    ..revisions.set_to(setting, wanted.value),
    stands_for: wanted.change,
    confirmation: Confirmation {
      revision: shown.revision,
      made: stamp,
      stood_for: setting.stands_for,
    },
  })

  db.record(Entry {
    stamp,
    kind: :restored,
    setting_id: id,
    incident_id: incident_behind(db, id, setting),
    from: setting.actual,
    to: wanted.value,
  })
}

// A restoration is logged under the incident whose value it clears away, if there is one.
pub fn incident_behind(db: State, id: Str, setting: Setting) -> Int? {
  db.changes.get((id, try setting.stands_for))?.incident_id
}

// The person may have changed the real setting already, so each refusal says what to do about it.
fn check_is_current(db: State, shown: Step) {
  setting = db.setting(shown.setting_id)
  wanted = proper.of(db, shown.setting_id, setting).value
  if shown.value != wanted {
    fail out_of_date(
      "{setting.name} should now be {wanted}, and not {shown.value}. If you've already changed it, set it to {wanted}."
    )
  }

  if proper.is_at(db, shown.setting_id, setting, wanted) {
    fail out_of_date("{setting.name} is already recorded as set to {wanted}.")
  }

  if shown.revision != setting.revision {
    fail out_of_date(
      "{setting.name} has changed since this screen was loaded. Check that it's really at {wanted}, and confirm again."
    )
  }
}

// Moving a setting leaves its revision alone, so `check_is_current` wouldn't notice.
fn check_is_in(db: State, system: Str, shown: Step) {
  setting = db.setting(shown.setting_id)
  if spelling.key(setting.system) != spelling.key(system) {
    fail out_of_date(
      "{setting.name} is now listed in {setting.system}. Check that you went to the right place."
    )
  }
}

fn out_of_date(reason: Str) -> calls.CallError {
  calls.invalid("That wasn't confirmed. {reason}").with_code("out_of_date")
}

// ## What the claims mean

spec fn is_in(setting: Setting, system: Str) -> Bool {
  spelling.key(setting.system) == spelling.key(system)
}

spec fn are_acceptable(db: State, system: Str, steps: [Step]) -> Bool {
  steps.all_distinct(step => step.setting_id) and every step in steps {
    db.settings.row(step.setting_id) is some(setting)
      and is_in(setting, system)
      and step.revision == setting.revision
      and step.value == proper.of(db, step.setting_id, setting).value
      and proper.is_due(db, step.setting_id, setting)
  }
}

// Whether each step has been confirmed, with one entry each in their order, and nothing else done.
spec fn are_confirmed(before: State, after: State, stamp: Stamp, steps: [Step]) -> Bool {
  first = before.log.size() + 1
  identical(after, State { ..before, settings: after.settings, log: after.log })
    and after.log.size() == before.log.size() + steps.size
    and every i, step in steps {
      before.settings.row(step.setting_id) is some(was)
        and is_confirmed(before, stamp, step, was, after.settings.row(step.setting_id))
        and before.log.row(first + i) is none
        and is_entry_for(before, stamp, step, was, after.log.row(first + i))
    }
    and every id: Text {
      steps.any(step => step.setting_id == id)
        or identical(after.settings.row(id), before.settings.row(id))
    }
    and every number: Int {
      first <= number < first + steps.size
        or identical(after.log.row(number), before.log.row(number))
    }
}

spec fn is_confirmed(db: State, made: Stamp, step: Step, was: Setting, row: Setting?) -> Bool {
  now = row else return false
  now.actual == step.value
    and now.revision == was.revision + 1
    and now == Setting {
      ..was,
      actual: now.actual,
      revision: now.revision,
      stands_for: proper.of(db, step.setting_id, was).change,
      confirmation: Confirmation { revision: step.revision, made, stood_for: was.stands_for },
    }
}

spec fn is_entry_for(db: State, stamp: Stamp, step: Step, was: Setting, row: Entry?) -> Bool {
  row == Entry {
    stamp,
    kind: :restored,
    setting_id: step.setting_id,
    incident_id: incident_behind(db, step.setting_id, was),
    from: was.actual,
    to: step.value,
  }
}
