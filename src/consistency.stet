// What has to be true of the saved rows, whichever release saved them. `State.invariants` checks
// them when a new release starts, and has it proved that every change keeps this true.
import ./proper
import ./standing { Standing }
import ./state { Change, Setting, State }

pub spec fn holds(db: State) -> Bool { has_sound_changes(db) and has_sound_settings(db) }

pub proof fn holds_at_first() { claim holds(State {}) }

spec fn has_sound_changes(db: State) -> Bool {
  every id: Text, number: Int {
    if db.changes.row((id, number)) is some(change) { is_within_reach(db, id, number, change) }
  }
}

spec fn has_sound_settings(db: State) -> Bool {
  every id: Text {
    if db.settings.row(id) is some(setting) { is_accounted_for(db, id, setting) }
  }
}

// `proper.of` only looks at the changes that a setting has counted.
fn is_within_reach(db: State, id: Str, number: Int, change: Change) -> Bool {
  db.incidents.has(change.incident_id)
    and db.settings.get(id) is some(setting)
    and 1 <= number <= setting.change_count
}

// While a setting is known to be at its proper value, it stands for the change that gives that. It
// then goes on standing for that one, which is how a leftover is traced to its incident.
fn is_accounted_for(db: State, id: Str, setting: Setting) -> Bool {
  // Withdrawing a confirmation takes the setting back to the change that it stood for before.
  if setting.confirmation is some(latest) {
    if latest.stood_for is some(number) and not db.changes.has((id, number)) { return false }
    if latest.is_withdrawn { return setting.stands_for == latest.stood_for }
  }

  wanted = proper.of(db, id, setting)
  if proper.is_at(db, id, setting, wanted.value) { return setting.stands_for == wanted.change }

  number = setting.stands_for else return true
  db.changes.get((id, number))?.value == setting.actual
}

// ## Checking the rows that a release starts with

pub fn check_all(db: State) -> Bool {
  claim result == holds(db)

  db.changes.all().to_list().all(((key, change)) => is_within_reach(db, key.0, key.1, change))
    and db.settings.all().to_list().all(((id, setting)) => is_accounted_for(db, id, setting))
}

// ## What follows from that

// No change from an open incident is passed over, whatever its number.
pub proof fn nothing_newer_is_live(db: State, id: Str, setting: Setting, number: Int) {
  require holds(db) and db.settings.row(id) == setting
  claim if proper.is_live(db, id, number) {
    proper.of(db, id, setting).change is some(chosen) and chosen >= number
  }
}

// An incident is only blamed for a leftover once it has ended or released it, and for a value that
// it asked for. If a confirmation was withdrawn, the recorded value is still the confirmed one.
pub proof fn leftover_is_its_incidents(db: State, shown: Standing) {
  require holds(db) and standing.is_true(db, shown)
  claim if shown.cause is some(:leftover(left)) {
    any number: Int {
      db.changes.row((shown.id, number)) is some(change)
        and change.incident_id == left.incident.id
        and standing.dates(db, left, change)
        and (change.value == shown.actual or shown.has_withdrawn_confirmation)
    }
  }
}
