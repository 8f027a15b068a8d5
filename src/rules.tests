// These tests break each rule on purpose. The mutations never do, so nothing else would notice if a
// rule were weakened or removed.
import server/saved_state
import ./state { Incident, Setting, Stamp }

const by_ann = Stamp { at: Moment.epoch(), by: "ann" }

fn sample_state() -> State {
  var sample = State {}
  sample.settings.insert("refresh", Setting {
    name: "Refresh",
    system: "EMS",
    normal: "10",
    actual: "10",
  })

  sample
}

// Returns the name of the rule that stops Ann from making this edit in this role, if any does.
fn broken_rule(role: Role, make_edit: fn(edit State)) -> Text? {
  before = sample_state()
  var after = copy before, tx = saved_state.fake_tx("ann", Moment.epoch(), role.rank())
  make_edit(edit after)
  saved_state.run_rules(before, after, edit tx)
  tx.broken_rule.map(error => "{error.text()}")
}

fn edit_refresh(edit db: State, make_edit: fn(edit Setting)) {
  _ = db.settings.update("refresh", setting => make_edit(edit setting))
}

test "only a supervisor names someone else" {
  expect broken_rule(:viewer, db => db.names.put("ann", "Ann")) is none
  expect broken_rule(:supervisor, db => db.names.put("bo", "Bo")) is none
  expect broken_rule(:engineer, db => db.names.put("bo", "Bo"))
    == "only a supervisor names someone else"
}

test "only a supervisor sets normal values" {
  role = each(Role.viewer, Role.engineer, Role.supervisor)
  expected: Text? = if role is :supervisor { none } else { "only a supervisor sets normal values" }
  expect broken_rule(role, db => edit_refresh(edit db, setting => { setting.normal = "5" }))
    == expected

  added = Setting { name: "Horn", system: "EMS", normal: "On", actual: "On" }
  expect broken_rule(role, db => db.settings.insert("horn", added)) == expected
}

test "a viewer changes nothing" {
  refusal = "a viewer changes nothing"
  fire = Incident { title: "Fire", opened: by_ann }
  expect broken_rule(:engineer, db => db.incidents.insert(9, fire)) is none
  expect broken_rule(:viewer, db => db.incidents.insert(9, fire)) == refusal
  expect broken_rule(:viewer, db => edit_refresh(edit db, setting => { setting.unit = "m" }))
    == refusal
}
