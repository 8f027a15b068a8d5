// The list of settings and their normal values, which supervisors keep.
import calls { Edit }
import unicode
import server/backend { Now, Staff, Tx, User }
import ./change_rows { ChangeRow }
import ./confirmations { Confirmed }
import ./history { Line }
import ./hold_rows { Holds }
import ./names
import ./standing { Standing }
import ./state { Entry, Label, Name, Note, Setting, Stamp, State }
import ./values { read_value }

pub type Value = state.Value

// What a supervisor says about a setting, apart from its normal value.
pub data Details {
  name: Name,
  system: Name,
  unit: Label = "",
  instructions: Note = "",
  is_retired: Bool = false,
}

pub data SettingPage {
  standing: Standing,
  details: Details,
  layers: List<ChangeRow>,
  holds: Holds,
  confirmed: Confirmed?,
  history: List<Line>,
}

export query list(_: User, db: State) -> List<Standing> {
  claim succeeds and standing.is_everything(db, result)

  standing.all(db)
}

export query one(user: User, db: State, now: Now, id: Text) -> SettingPage {
  claim succeeds == db.settings.has(id)
  claim if succeeds {
    result.standing.id == id and standing.is_true(db, result.standing)
  }

  setting = db.setting(id)
  SettingPage {
    standing: standing.of(db, id, setting),
    details: details_of(setting),
    layers: change_rows.still_needed(db, user, id),
    holds: hold_rows.of_setting(db, id, setting, now),
    confirmed: confirmations.describe(db, user, id, setting),
    history: history.of_setting(db, id),
  }
}

// A new setting is taken to be at its normal value.
export mutation add(
  _: Staff,
  edit db: State,
  edit tx: Tx,
  details: Details,
  normal: Value,
) -> Text {
  claim if succeeds {
    db.settings.row(result) is some(added)
      and added.normal == read_value(normal, added.unit)
      and added.actual == added.normal
      and db.settings.differs_only_at(old db.settings, result)
  }

  Details { name, system, unit, instructions, is_retired } = read_details(details)
  value = read_value(normal, unit, field: "normal")
  setting = Setting { name, system, unit, instructions, is_retired, normal: value, actual: value }
  id = tx.new_id()
  check_name_is_free(db, id, setting)
  db.settings.insert(id, setting)
  db.record(Entry { stamp: state.stamp(tx), kind: :setting_added, setting_id: id, to: value })
  id
}

export mutation update(
  _: Staff,
  edit db: State,
  edit tx: Tx,
  id: Text,
  change: Edit<Details>,
) -> Details {
  saved = db.setting(id)
  Details { name, system, unit, instructions, is_retired } =
    read_details(change.over(details_of(saved)))
  if unit != saved.unit {
    fail calls.invalid(
      "A setting's unit can't be changed. Rename and retire this setting, and add another.",
      field: "unit",
    )
  }

  setting = Setting { ..saved, name, system, instructions, is_retired }
  if (name, system) != (saved.name, saved.system) { check_name_is_free(db, id, setting) }
  db.settings.put(id, setting)
  record_edits(edit db, state.stamp(tx), id, saved, setting)
  details_of(setting)
}

fn record_edits(edit db: State, stamp: Stamp, setting_id: Str, was: Setting, now: Setting) {
  if now.name != was.name {
    db.record(Entry { stamp, kind: :renamed, setting_id, from: was.name, to: now.name })
  }

  if now.system != was.system {
    db.record(Entry { stamp, kind: :moved, setting_id, from: was.system, to: now.system })
  }

  if now.is_retired != was.is_retired {
    db.record(Entry {
      stamp,
      kind: if now.is_retired { :retired } else { :brought_back },
      setting_id,
    })
  }
}

export mutation set_normal(
  _: Staff,
  edit db: State,
  edit tx: Tx,
  id: Text,
  change: Edit<Value>,
) -> Value {
  claim succeeds
    == (old db.settings.row(id) is some(was)
      and change.over(was.normal) returns typed
      and values.is_acceptable(typed, was.unit))
  claim if succeeds {
    old db.settings.row(id) is some(was)
      and result == read_value(change.over(was.normal), was.unit)
      and db.settings.row(id) == Setting { ..was, normal: result }
  }

  claim db.settings.differs_only_at(old db.settings, id)

  saved = db.setting(id)
  normal = read_value(change.over(saved.normal), saved.unit)
  if normal != saved.normal {
    db.settings.put(id, Setting { ..saved, normal })
    db.record(Entry {
      stamp: state.stamp(tx),
      kind: :new_normal,
      setting_id: id,
      from: saved.normal,
      to: normal,
    })
  }

  normal
}

fn details_of(setting: Setting) -> Details {
  Setting { name, system, unit, instructions, is_retired, .. } = setting
  Details { name, system, unit, instructions, is_retired }
}

fn read_details(details: Details) -> Details {
  Details {
    ..details,
    name: names.read(details.name, field: "name"),
    system: names.read(details.system, field: "system"),
    unit: Label.of(Text(unicode.trim(details.unit))) else details.unit,
  }
}

fn check_name_is_free(db: State, id: Str, setting: Setting) {
  other = db.setting(names.setting_namesake(db, id, setting) else return)
  fail calls.invalid("{other.system} already has a setting called “{other.name}”.", field: "name")
}
