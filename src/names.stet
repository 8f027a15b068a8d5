// Reads the names that people type, and finds who already has one. That goes for settings, systems,
// incidents' titles and people. spelling.stet says which names count as the same.
import calls
import unicode
import ./spelling
import ./state { Name, Setting, State }

// ## Reading

// Gives a setting's name, a system or a title, without the spaces around it.
pub fn read(typed: Str, field: Str) -> Name {
  if spelling.has_something_visible(typed) and Name.of(Text(unicode.trim(typed))) is some(name) {
    return name
  }

  fail no_name(field)
}

// Only `read_person` makes one, so code that takes this needn't check it.
pub type PersonName { pub readonly text: Name }

// A person's name is kept just as it was typed.
pub fn read_person(typed: Name, field: Str? = none) -> PersonName {
  if not spelling.has_something_visible(typed) { fail no_name(field) }
  PersonName { text: typed }
}

fn no_name(field: Str?) -> calls.CallError { calls.invalid("Enter a name.", field: field) }

// ## Namesakes

// Gives the id of a setting that has this one's name and system, other than `id`.
pub fn setting_namesake(db: State, id: Str, setting: Setting) -> Text? {
  claim match result {
    some(found) => is_setting_namesake(db, id, setting, found)
    none => every other_id: Text { not is_setting_namesake(db, id, setting, other_id) }
  }

  db.settings.all_with_key(it => it.name, setting.name_key()).keys().first_where(it => it != id)
}

// Gives the id of an open incident that has this title, other than `id`. Screens name an incident
// by its title, so two that are open mustn't share one.
pub fn incident_namesake(db: State, id: Int, title: Str) -> Int? {
  claim match result {
    some(found) => is_incident_namesake(db, id, title, found)
    none => is_title_unused(db, id, title)
  }

  for row in db.incidents.all() {
    other = row.value()
    if other.ended is not none or row.key() == id { continue }
    if spelling.key(other.title) == spelling.key(title) { return row.key() }
  }

  none
}

// ## What the claims mean

spec fn is_setting_namesake(db: State, id: Str, setting: Setting, other_id: Str) -> Bool {
  other_id != id
    and db.settings.row(other_id) is some(other)
    and other.name_key() == setting.name_key()
}

spec fn is_incident_namesake(db: State, id: Int, title: Str, other_id: Int) -> Bool {
  other_id != id
    and db.incidents.row(other_id) is some(other)
    and other.ended is none
    and spelling.key(other.title) == spelling.key(title)
}

pub spec fn is_title_unused(db: State, id: Int, title: Str) -> Bool {
  every other_id: Int { not is_incident_namesake(db, id, title, other_id) }
}
