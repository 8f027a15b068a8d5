// How a rule finds the log entries that a save has added.
//
// Use `any_about` unless you need the entry itself, since it works however many there are. `last`
// is only for something that's the one thing that its save does, such as ending an incident.
import ./state { Entry, State }

pub type Subject = setting(Str) | incident(Int)

// One save can confirm many settings, so this goes by an index, and not over all of its entries.
pub fn any_about(
  before: State,
  after: State,
  subject: Subject,
  is_wanted: fn(Entry) -> Bool,
) -> Bool {
  claim result == any number: Int {
    number > before.log.size()
      and before.log.row(number) is none
      and after.log.row(number) is some(entry)
      and is_about(entry, subject)
      and is_wanted(entry)
  }

  numbers = numbers_after(after, before.log.size(), subject)
  numbers.any(number => {
    not before.log.has(number) and after.log.get(number) is some(entry) and is_wanted(entry)
  })
}

fn numbers_after(db: State, start: Int, subject: Subject) -> List<Int> {
  claim every number: Int {
    result.has(number)
      == (number > start and db.log.row(number) is some(entry) and is_about(entry, subject))
  }

  match subject {
    :setting(id) => db.log.all_with_key(it => it.setting, id).after(start).keys()
    :incident(id) => db.log.all_with_key(it => it.incident, id).after(start).keys()
  }
}

spec fn is_about(entry: Entry, subject: Subject) -> Bool {
  match subject {
    :setting(id) => entry.setting_id == id
    :incident(id) => entry.incident_id == id or entry.receiver_id == id
  }
}

// Gives the last entry in the log, if this save added it. A rule that uses this doesn't see any
// other, so a mutation has to record the entry that such a rule looks for last.
pub fn last(before: State, after: State) -> Entry? {
  number = after.log.size()
  if before.log.has(number) { none } else { after.log.get(number) }
}
