// These tests break each rule on purpose. The mutations never do, so nothing else would notice if a
// rule were weakened or removed.
import server/saved_state
import ./revisions
import ./state { Change, Entry, Incident, Setting, Stamp, Value }

const by_ann = Stamp { at: Moment.epoch(), by: "ann" }

const storm = 1
const flood = 2

// The storm is open, and needs the refresh at 2. The flood, which has ended, left it at 5.
pub fn sample_state() -> State {
  var sample = State {}
  refresh = Setting {
    name: "Refresh",
    system: "EMS",
    normal: "10",
    actual: "5",
    stands_for: 2,
    change_count: 2,
  }

  sample.settings.insert("refresh", refresh)
  sample.incidents.insert(storm, Incident { title: "Storm", opened: by_ann })
  sample.incidents.insert(flood, Incident { title: "Flood", opened: by_ann, ended: by_ann })
  sample.changes.insert(("refresh", 1), change_to("2", storm))
  sample.changes.insert(("refresh", 2), change_to("5", flood, by: "bo"))
  sample.record(entry_for("refresh", "2"))
  sample
}

fn change_to(value: Value, incident_id: Int, by: Str = "ann") -> Change {
  Change { incident_id, value, replaced: "10", logged: Stamp { at: Moment.epoch(), by } }
}

// Returns the name of the rule that stops Ann from making this edit in this role, if any does.
fn broken_rule(role: Role, make_edit: fn(edit State)) -> Text? {
  before = sample_state()
  var after = copy before, tx = saved_state.fake_tx("ann", Moment.epoch(), role.rank())
  make_edit(edit after)
  saved_state.run_rules(before, after, edit tx)
  tx.broken_rule.map(error => "{error.text()}")
}

pub fn edit_refresh(edit db: State, make_edit: fn(edit Setting)) {
  _ = db.settings.update("refresh", setting => make_edit(edit setting))
}

fn entry_for(setting_id: Str, to: Str) -> Entry {
  Entry { stamp: by_ann, kind: :changed, setting_id, to }
}

fn set_normal(edit db: State, normal: Value) {
  edit_refresh(edit db, setting => { setting.normal = normal })
  db.record(entry_for("refresh", normal))
}

test "only a supervisor names someone else" {
  expect broken_rule(:viewer, db => db.names.put("ann", "Ann")) is none
  expect broken_rule(:supervisor, db => db.names.put("bo", "Bo")) is none
  expect broken_rule(:engineer, db => db.names.put("bo", "Bo"))
    == "only a supervisor names someone else"
}

test "only a supervisor sets normal values" {
  role = each(Role.viewer, Role.engineer, Role.supervisor)
  expected: Text? = if role is :supervisor { none } else { "only a supervisor sets normal values" }
  expect broken_rule(role, db => set_normal(edit db, "5")) == expected
  expect broken_rule(role, db => edit_refresh(edit db, setting => { setting.name = "Zoom" }))
    == expected

  added = Setting { name: "Horn", system: "EMS", normal: "On", actual: "On" }
  expect broken_rule(role, db => {
    db.settings.insert("horn", added)
    db.record(entry_for("horn", "On"))
  }) == expected
}

test "a viewer changes nothing" {
  refusal = "a viewer changes nothing"
  fire = Incident { title: "Fire", opened: by_ann }
  expect broken_rule(:engineer, db => db.incidents.insert(9, fire)) is none
  expect broken_rule(:viewer, db => db.incidents.insert(9, fire)) == refusal
  expect broken_rule(:viewer, db => edit_refresh(edit db, setting => { setting.revision += 1 }))
    == refusal
}

fn set_refresh(edit db: State, actual: Value) {
  edit_refresh(edit db, setting => {
    setting.actual = actual
    setting.revision += 1
  })

  db.record(entry_for("refresh", actual))
}

test "a setting is only ever set to its proper value" {
  expect broken_rule(:engineer, db => set_refresh(edit db, "2")) is none
  expect broken_rule(:supervisor, db => set_refresh(edit db, each("10", "7")))
    == "a setting is only ever set to its proper value"
}

test "a leftover stays with the incident that last needed it" {
  other: Int? = each(some(1), none)
  expect broken_rule(:supervisor, db => edit_refresh(edit db, setting => {
    setting.stands_for = other
  })) == "a leftover stays with the incident that last needed it"
}

test "a new value puts every earlier screen out of date" {
  refusal = "a new value puts every earlier screen out of date"
  expect broken_rule(:engineer, db => edit_refresh(edit db, setting => { setting.actual = "2" }))
    == refusal
  expect broken_rule(:engineer, db => edit_refresh(edit db, setting => { setting.revision = 0 }))
    == refusal
}

// `broken_rule` would follow the new proper value, as every change does, so this asks the rule.
test "so does a new proper value" {
  var after = sample_state()
  after.incidents.put(flood, Incident { title: "Flood", opened: by_ann })
  expect not revisions_follow_values(sample_state(), after)
  revisions.follow_proper_values(sample_state(), edit after)
  expect revisions_follow_values(sample_state(), after)
}

fn add_change(edit db: State, number: Int, change: Change) {
  db.changes.insert(("refresh", number), change)
  edit_refresh(edit db, setting => { setting.change_count += 1 })
}

test "a new change is the newest, for an open incident, in its author's name" {
  refusal = "a new change is the newest, for an open incident, in its author's name"
  expect broken_rule(:engineer, db => add_change(edit db, 3, change_to("2", storm))) is none
  expect broken_rule(:engineer, db => add_change(edit db, 0, change_to("2", storm))) == refusal
  expect broken_rule(:engineer, db => add_change(edit db, 3, change_to("2", flood))) == refusal
  expect broken_rule(:engineer, db => add_change(edit db, 3, change_to("2", storm, by: "bo")))
    == refusal
}

test "a change is only ever withdrawn, by its author or a supervisor" {
  refusal = "a change is only ever withdrawn, by its author or a supervisor"
  anns = Change { ..change_to("2", storm), withdrawn: by_ann }
  bos = Change { ..change_to("5", flood, by: "bo"), withdrawn: by_ann }
  expect broken_rule(:engineer, db => db.changes.put(("refresh", 1), anns)) is none
  expect broken_rule(:supervisor, db => db.changes.put(("refresh", 2), bos)) is none
  expect broken_rule(:engineer, db => db.changes.put(("refresh", 2), bos)) == refusal
  expect broken_rule(:supervisor, db => db.changes.put(("refresh", 2), Change {
    ..bos,
    value: "6",
  })) == refusal

  expect broken_rule(:supervisor, db => db.changes.remove(("refresh", 2))) == refusal
}

test "no setting, incident or change is dropped" {
  refusal = "no setting, incident or change is dropped"
  expect broken_rule(:supervisor, db => db.settings.remove("refresh")) == refusal
  expect broken_rule(:supervisor, db => db.incidents.remove(flood)) == refusal
  expect broken_rule(:supervisor, db => edit_refresh(edit db, setting => {
    setting.change_count = 1
  })) == refusal
}

test "the log only grows, in the name of whoever acts" {
  refusal = "the log only grows, in the name of whoever acts"
  forged = Entry { stamp: Stamp { ..by_ann, by: "bo" }, kind: :ended }
  expect broken_rule(:supervisor, db => db.record(forged)) == refusal
  expect broken_rule(:supervisor, db => db.log.put(1, entry_for("refresh", "3"))) == refusal
  expect broken_rule(:supervisor, db => db.log.remove(1)) == refusal
}

test "every new value is in the log" {
  unlogged = broken_rule(:supervisor, db => {
    edit_refresh(edit db, setting => {
      if each(true, false) { setting.normal = "2" } else { setting.actual = "2" }
      setting.revision += 1
    })

    if each(true, false) {
      db.record(each(entry_for("refresh", "3"), entry_for("horn", "2")))
    }
  })

  expect unlogged == "every new value is in the log"
}
