// An open incident holds a setting for as long as any of its changes to that count. It can let go
// of one setting without ending, by releasing it or by handing it to another incident.
import calls { Seen }
import server/backend { Tx }
import ./access
import ./plan
import ./proper
import ./revisions
import ./roles { Role }
import ./state { Change, Entry, Note, Release, State }

// The numbers of an incident's changes to a setting that count.
pub data Holding { incident_id: Int, setting_id: Text, numbers: Set<Int> }

pub fn holding(db: State, incident_id: Int, setting_id: Str) -> Holding {
  claim result.incident_id == incident_id and result.setting_id == setting_id
  claim every number: Int {
    result.numbers.has(number) == is_held(db, incident_id, setting_id, number)
  }

  numbers =
    numbers_where(db, setting_id, it => { it.incident_id == incident_id and proper.counts(db, it) })

  Holding { incident_id, setting_id, numbers }
}

export mutation release(edit db: State, edit tx: Tx, seen: Seen<Holding>, reason: Note = "") {
  claim succeeds == (old tx.role >= Role.engineer.rank() and is_current(old db, seen.value))

  // That incident's changes to the setting stop counting, and no others do.
  claim if succeeds {
    every id: Text, number: Int {
      proper.is_live(db, id, number)
        == (proper.is_live(old db, id, number) and not is_among(old db, seen.value, id, number))
    }
  }

  // The setting gets the proper value that ending the incident would give it, and no other moves.
  claim if succeeds {
    every id: Text {
      if db.settings.row(id) is some(setting) {
        proper.of(db, id, setting)
          == if id == seen.value.setting_id {
            proper.of(plan.as_if_ended(old db, seen.value.incident_id, tx.now), id, setting)
          } else {
            proper.of(old db, id, setting)
          }
      }
    }
  }

  claim keeps_values_and_doubts(old db, db)

  access.check_may_work(tx.role)
  check_is_current(db, seen)
  Holding { incident_id, setting_id, numbers } = seen.value
  stamp = state.stamp(tx)
  made = Release { revision: db.incident(incident_id).revision, made: stamp }
  from = db.changes.get((setting_id, newest_of(numbers)))?.value
  edit_changes(edit db, setting_id, numbers, change => Change { ..change, release: made })
  revisions.note_work_on(edit db, incident_id)
  db.record(Entry { stamp, kind: :released, setting_id, incident_id, from, note: reason })
}

// `revision` says which of the incident's releases it is, so a late call can't undo a newer one.
export mutation undo_release(
  edit db: State,
  edit tx: Tx,
  incident_id: Int,
  setting_id: Text,
  revision: Int,
  reason: Note = "",
) {
  claim succeeds
    == (old tx.role >= Role.engineer.rank()
      and old db.is_open(incident_id)
      and old db.settings.has(setting_id)
      and any number: Int {
        is_released_by(old db, incident_id, revision, setting_id, number)
      })

  // That release's changes count again, and no others do. It has none left to bring back.
  claim if succeeds {
    every id: Text, number: Int {
      proper.is_live(db, id, number)
        == if id == setting_id and is_released_by(old db, incident_id, revision, id, number) {
          db.changes.row((id, number))?.withdrawn is none
        } else {
          proper.is_live(old db, id, number)
        }
    }
  }

  claim if succeeds {
    every number: Int {
      not is_released_by(db, incident_id, revision, setting_id, number)
    }
  }

  claim keeps_values_and_doubts(old db, db)

  access.check_may_work(tx.role)
  (incident, setting) = (db.incident(incident_id), db.setting(setting_id))
  numbers = numbers_where(db, setting_id, it => {
    it.incident_id == incident_id and it.released()?.revision == revision
  })

  if numbers.is_empty() { fail calls.invalid("That release has already been undone.") }
  if incident.ended is not none {
    fail calls.invalid(
      "{incident.title} has ended, so its release of {setting.name} can't be undone."
    )
  }

  stamp = state.stamp(tx)
  to = db.changes.get((setting_id, newest_of(numbers)))?.value
  edit_changes(edit db, setting_id, numbers, change => Change {
    ..change,
    release: change.release.map(it => Release { ..it, undone: stamp }),
  })

  revisions.note_work_on(edit db, incident_id)
  db.record(Entry { stamp, kind: :release_undone, setting_id, incident_id, to, note: reason })
}

export mutation hand_over(
  edit db: State,
  edit tx: Tx,
  seen: Seen<Holding>,
  receiver_id: Int,
  reason: Note = "",
) {
  claim succeeds
    == (old tx.role >= Role.engineer.rank()
      and is_current(old db, seen.value)
      and old db.is_open(receiver_id)
      and receiver_id != seen.value.incident_id)

  // The receiver holds what the giver did, and no other change has moved.
  claim if succeeds {
    every id: Text, number: Int {
      db.changes.row((id, number))?.incident_id
        == if is_among(old db, seen.value, id, number) {
          some(receiver_id)
        } else {
          old db.changes.row((id, number))?.incident_id
        }
    }
  }

  // Nobody has anything more to do, or less.
  claim every id: Text {
    if db.settings.row(id) is some(setting) {
      proper.of(db, id, setting) == proper.of(old db, id, setting)
        and proper.is_due(db, id, setting) == proper.is_due(old db, id, setting)
    }
  }

  claim keeps_values_and_doubts(old db, db)

  access.check_may_work(tx.role)
  check_is_current(db, seen)
  Holding { incident_id, setting_id, numbers } = seen.value
  receiver = db.incident(receiver_id)
  if receiver_id == incident_id {
    fail calls.invalid(
      "{receiver.title} already holds it. Choose another incident.",
      field: "receiver_id",
    )
  }

  if receiver.ended is not none {
    fail calls.invalid("{receiver.title} has ended. Choose an open incident.", field: "receiver_id")
  }

  to = db.changes.get((setting_id, newest_of(numbers)))?.value
  edit_changes(edit db, setting_id, numbers, change => Change {
    ..change,
    incident_id: receiver_id,
    handed_from: change.handed_from + [incident_id],
  })

  revisions.note_work_on(edit db, incident_id)
  revisions.note_work_on(edit db, receiver_id)
  db.record(Entry {
    stamp: state.stamp(tx),
    kind: :handed_over,
    setting_id,
    incident_id,
    receiver_id,
    to,
    note: reason,
  })
}

fn check_is_current(db: State, seen: Seen<Holding>) {
  claim succeeds == is_current(db, seen.value)

  (incident, setting) = (db.incident(seen.value.incident_id), db.setting(seen.value.setting_id))
  if incident.ended is not none {
    fail calls.invalid("{incident.title} has ended, so its changes no longer count anyway.")
  }

  held = holding(db, seen.value.incident_id, seen.value.setting_id)
  if held.numbers.is_empty() {
    fail calls.invalid("{incident.title} holds no change to {setting.name} that still counts.")
  }

  seen.check_unchanged(
    held,
    message: "{incident.title}'s changes to {setting.name} aren't the ones that you were shown. Cancel, look them over, and try again.",
  )
}

fn numbers_where(db: State, setting_id: Str, is_wanted: fn(Change) -> Bool) -> Set<Int> {
  claim every number: Int {
    result.has(number)
      == (db.changes.row((setting_id, number)) is some(change) and is_wanted(change))
  }

  keys = db.changes.all().under(setting_id).keys()
  numbers = keys.map(key => key.1)
  prove every number: Int {
    if db.changes.row((setting_id, number)) is not none { keys.has((setting_id, number)) }
  }

  prove every number: Int {
    if db.changes.row((setting_id, number)) is not none { numbers.has(number) }
  }

  Set.of(
    numbers.filter(number => db.changes.get((setting_id, number)) is some(it) and is_wanted(it))
  )
}

fn newest_of(numbers: Set<Int>) -> Int {
  require not numbers.is_empty()
  claim numbers.has(result)

  numbers.into_list().max() else never
}

fn edit_changes(edit db: State, setting_id: Str, numbers: Set<Int>, edited: fn(Change) -> Change) {
  claim identical(db, State { ..old db, changes: db.changes })
  claim every id: Text, number: Int {
    was = old db.changes.row((id, number))
    db.changes.row((id, number))
      == if id == setting_id and numbers.has(number) { was.map(edited) } else { was }
  }

  original = copy db.changes
  for number in numbers {
    invariant identical(db, State { ..old db, changes: db.changes })
    invariant every id: Text, other: Int {
      was = original.row((id, other))
      db.changes.row((id, other))
        == if id == setting_id and numbers.has(other) and not _rest.has(other) {
          was.map(edited)
        } else {
          was
        }
    }

    change = original.get((setting_id, number)) else panic("changes are never removed")
    db.changes.put((setting_id, number), edited(change))
  }
}

// ## What the claims mean

spec fn is_held(db: State, incident_id: Int, setting_id: Str, number: Int) -> Bool {
  proper.is_live(db, setting_id, number)
    and db.changes.row((setting_id, number))?.incident_id == incident_id
}

spec fn is_among(db: State, shown: Holding, setting_id: Str, number: Int) -> Bool {
  setting_id == shown.setting_id and is_held(db, shown.incident_id, setting_id, number)
}

spec fn is_released_by(
  db: State,
  incident_id: Int,
  revision: Int,
  setting_id: Str,
  number: Int,
) -> Bool {
  db.changes.row((setting_id, number)) is some(change)
    and change.incident_id == incident_id
    and change.release is some(made)
    and made.revision == revision
    and made.undone is none
}

// Whether those are just the incident's changes to the setting that count, and there are some.
spec fn is_current(db: State, shown: Holding) -> Bool {
  db.settings.has(shown.setting_id) and not shown.numbers.is_empty() and every number: Int {
    shown.numbers.has(number) == is_held(db, shown.incident_id, shown.setting_id, number)
  }
}

spec fn keeps_values_and_doubts(before: State, after: State) -> Bool {
  identical(after.settings, before.settings) and every id: Text {
    if after.settings.row(id) is some(setting) {
      proper.is_in_doubt(after, id, setting) == proper.is_in_doubt(before, id, setting)
    }
  }
}
