// Where a setting stands, as the page shows it.
import fields
import ./proper
import ./restoring { Step }
import ./state { Setting, State, Value }

// A setting is `held` while it's at the value that an open incident needs, and `due` while it isn't
// at its proper value.
pub type Status = due | held | normal

pub data IncidentName { id: Int, title: Text }

pub IncidentName is fields.Fields

pub data Standing {
  key id: Text,
  name: Text,
  system: Text,
  is_retired: Bool,
  status: Status,
  normal: Value,
  actual: Text,
  proper: Text,
  needed_by: IncidentName?,  // none if the proper value is the normal one
  step: Step,
}

pub Standing is fields.Fields

// Gives them by system, and then by name.
pub fn all(db: State) -> List<Standing> {
  db.settings.all_by(it => it.name).map(row => of(db, row.key(), row.value()))
}

pub fn of(db: State, id: Str, setting: Setting) -> Standing {
  wanted = proper.of(db, id, setting)
  Standing {
    id,
    name: setting.name,
    system: setting.system,
    is_retired: setting.is_retired,
    status: status_of(
      is_proper: setting.actual == wanted.value,
      is_needed: wanted.change is not none,
    ),
    normal: setting.normal,
    actual: setting.actual,
    proper: wanted.value,
    step: Step { setting_id: id, value: wanted.value, revision: setting.revision },
    needed_by: wanted.change.map(number => incident_of(db, id, number)),
  }
}

table status_of(is_proper: Bool, is_needed: Bool) -> Status {
  false | _     => :due
  true  | true  => :held
  true  | false => :normal
}

fn incident_of(db: State, setting_id: Str, number: Int) -> IncidentName {
  change = db.changes.get((setting_id, number)) else panic("changes are never removed")
  incident_name(db, change.incident_id)
}

pub fn incident_name(db: State, id: Int) -> IncidentName {
  IncidentName { id, title: db.incidents.get(id)?.title else panic("incidents are never removed") }
}
