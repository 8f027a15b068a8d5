// Works out a setting's proper value. It's never saved, so it can't go out of date.
import ./state { Setting, State, Value }

// `change` is the number of the change that the value comes from, or none for the normal value.
pub data Proper { value: Value, change: Int? }

// Gives the newest change from a still-open incident, or the normal value if there is none.
pub fn of(db: State, id: Str, setting: Setting) -> Proper {
  claim match result.change {
    some(number) => 1 <= number <= setting.change_count
      and is_live(db, id, number)
      and db.changes.row((id, number))?.value == result.value
    none => result.value == setting.normal
  }

  // No open incident's change is ever passed over for an older one, or for the normal value.
  claim every number in 1..=setting.change_count {
    if is_live(db, id, number) { result.change is some(chosen) and chosen >= number }
  }

  for number in reverse 1..=setting.change_count {
    change = db.changes.get((id, number)) else continue
    if counts(db, change) { return Proper { value: change.value, change: number } }
  }

  Proper { value: setting.normal, change: none }
}

pub fn counts(db: State, change: state.Change) -> Bool {
  change.withdrawn is none and db.is_open(change.incident_id)
}

// The brief's "change from a still-open incident". It shares no code with `counts`, so that a slip
// in either would be noticed.
pub spec fn is_live(db: State, id: Str, number: Int) -> Bool {
  db.changes.row((id, number)) is some(change)
    and change.withdrawn is none
    and db.incidents.row(change.incident_id) is some(incident)
    and incident.ended is none
}
