// Withdrawing a confirmation that was made by mistake.
import calls
import server/backend { Tx, User }
import ./access
import ./account { Signature }
import ./proper
import ./restoring
import ./roles { Role }
import ./state { Confirmation, Entry, Setting, State }

// A setting's confirmation, as the page shows it.
pub data Confirmed {
  setting_id: Text,
  revision: Int,
  edition: Int,  // The setting's present one.
  setting_name: Text,
  value: Text,
  signed: Signature,
  is_withdrawn: Bool,
  may_withdraw: Bool,
}

// Gives each setting's latest, unless a change has been logged to it since.
export query latest(user: User, db: State) -> List<Confirmed> {
  db.settings.all().to_list().filter_map(((id, setting)) => describe(db, user, id, setting))
}

pub fn describe(db: State, user: User, id: Str, setting: Setting) -> Confirmed? {
  confirmation = try setting.confirmation
  Confirmed {
    setting_id: id,
    revision: confirmation.revision,
    edition: setting.edition,
    setting_name: setting.name,
    value: setting.actual,
    signed: account.signature(db, confirmation.made),
    is_withdrawn: confirmation.is_withdrawn,
    may_withdraw: not confirmation.is_withdrawn
      and access.may_withdraw(user.id, user.role, confirmation.made),
  }
}

// `revision` is that of the step that was confirmed. Nothing is assumed about the real setting, so
// its recorded value stays as it is, but is in doubt.
export mutation withdraw(edit db: State, edit tx: Tx, setting_id: Text, revision: Int) {
  claim succeeds
    == (old db.settings.row(setting_id)?.confirmation is some(latest)
      and latest.revision == revision
      and not latest.is_withdrawn
      and (old tx.role >= Role.supervisor.rank()
        or (old tx.role >= Role.engineer.rank() and latest.made.by == old tx.user_id)))

  // The setting is listed again, for the change that it stood for before it was confirmed.
  claim if succeeds {
    db.settings.row(setting_id) is some(now)
      and proper.is_due(db, setting_id, now)
      and old db.settings.row(setting_id)?.confirmation is some(latest)
      and now.stands_for == latest.stood_for
  }

  // No setting gets a new proper or recorded value.
  claim every id: Text {
    if old db.settings.row(id) is some(was) {
      db.settings.row(id) is some(now)
        and now.actual == was.actual
        and proper.of(db, id, now) == proper.of(old db, id, was)
    }
  }

  claim db.settings.differs_only_at(old db.settings, setting_id)

  access.check_may_work(tx.role)
  setting = db.setting(setting_id)
  confirmation = still_standing(setting, revision)
  if not access.may_withdraw(tx.user_id, tx.role, confirmation.made) {
    fail calls.forbidden("Only whoever confirmed it, or a supervisor, can withdraw a confirmation.")
  }

  in_doubt = Setting {
    ..setting,
    stands_for: confirmation.stood_for,
    confirmation: Confirmation { ..confirmation, is_withdrawn: true },
  }

  db.settings.put(setting_id, in_doubt)
  db.record(Entry {
    stamp: state.stamp(tx),
    kind: :confirmation_withdrawn,
    setting_id,
    incident_id: restoring.incident_behind(db, setting_id, in_doubt),
    from: setting.actual,
  })
}

fn still_standing(setting: Setting, revision: Int) -> Confirmation {
  latest = setting.confirmation else fail too_late("a change has been logged to {setting.name}")
  if latest.revision != revision { fail too_late("{setting.name} has been confirmed again") }
  if latest.is_withdrawn {
    fail calls.invalid("That confirmation has already been withdrawn.")
  }

  latest
}

fn too_late(event: Str) -> calls.CallError {
  calls.invalid("A confirmation can't be withdrawn once {event}.")
}
