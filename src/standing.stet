// Where a setting stands, as the page shows it.
import fields
import ./state { Setting, Value }

pub data Standing { key id: Text, name: Text, system: Text, normal: Value, actual: Text }

pub Standing is fields.Fields

pub fn of(id: Str, setting: Setting) -> Standing {
  Standing {
    id,
    name: setting.name,
    system: setting.system,
    normal: setting.normal,
    actual: setting.actual,
  }
}
