// Works out a setting's proper value. It's never saved, so it can't go out of date.
import ./state { Setting, State, Value }

// `change` is the number of the change that the value comes from, or none for the normal value.
pub data Proper { value: Value, change: Int? }

// Gives the newest change from a still-open incident, or the normal value if there is none.
pub fn of(db: State, id: Str, setting: Setting) -> Proper {
  claim match result.change {
    some(number) => 1 <= number <= setting.change_count
      and is_live(db, id, number)
      and db.changes.row((id, number))?.value == result.value
    none => result.value == setting.normal
  }

  // No open incident's change is ever passed over for an older one, or for the normal value.
  claim every number in 1..=setting.change_count {
    if is_live(db, id, number) { result.change is some(chosen) and chosen >= number }
  }

  for number in reverse 1..=setting.change_count {
    change = db.changes.get((id, number)) else continue
    if counts(db, change) { return Proper { value: change.value, change: number } }
  }

  Proper { value: setting.normal, change: none }
}

pub fn counts(db: State, change: state.Change) -> Bool {
  change.withdrawn is none and change.released() is none and db.is_open(change.incident_id)
}

// Whether the setting's recorded value is that of a withdrawn change or confirmation. It may never
// have been set, so someone has to go and look, even if the value is the proper one.
pub fn is_in_doubt(db: State, id: Str, setting: Setting) -> Bool {
  claim result
    == ((setting.confirmation is some(latest) and latest.is_withdrawn)
      or (setting.stands_for is some(number)
        and db.changes.row((id, number))?.withdrawn is not none))

  if setting.has_withdrawn_confirmation() { return true }
  number = setting.stands_for else return false
  db.changes.get((id, number))?.withdrawn is not none
}

// Whether the setting is known to be at `wanted`.
pub fn is_at(db: State, id: Str, setting: Setting, wanted: Str) -> Bool {
  setting.actual == wanted and not is_in_doubt(db, id, setting)
}

// Whether someone has to go to the setting. The claims use this, and not `is_at`.
pub spec fn is_due(db: State, id: Str, setting: Setting) -> Bool {
  setting.actual != of(db, id, setting).value or is_in_doubt(db, id, setting)
}

// The brief's "change from a still-open incident". It shares no code with `counts`, so that a slip
// in either would be noticed.
pub spec fn is_live(db: State, id: Str, number: Int) -> Bool {
  db.changes.row((id, number)) is some(change)
    and change.withdrawn is none
    and released_at(change) is none
    and db.incidents.row(change.incident_id) is some(incident)
    and incident.ended is none
}

pub spec fn released_at(change: state.Change) -> Moment? {
  if change.release is some(release) and release.undone is none { release.made.at } else { none }
}
