// These tests break each rule on purpose. The mutations never do, so nothing else would notice if a
// rule were weakened or removed.
import server/saved_state
import ./revisions
import ./state { Change, Confirmation, Entry, Incident, Name, Release, Setting, Stamp, Value }

const by_ann = Stamp { at: Moment.epoch(), by: "ann" }

const storm = 1
const flood = 2

// The storm is open, and needs the refresh at 2. The flood, which has ended, left it at 5.
// Bo has set the zoom, which is retired, for the storm.
pub fn sample_state() -> State {
  var sample = State {}
  refresh = Setting {
    name: "Refresh",
    system: "EMS",
    normal: "10",
    actual: "5",
    stands_for: 2,
    change_count: 2,
  }

  sample.settings.insert("refresh", refresh)
  sample.incidents.insert(storm, Incident { title: "Storm", opened: by_ann })
  sample.incidents.insert(flood, Incident { title: "Flood", opened: by_ann, ended: by_ann })
  sample.changes.insert(("refresh", 1), change_to("2", storm))
  sample.changes.insert(("refresh", 2), change_to("5", flood, by: "bo"))
  zoom = Setting {
    name: "Zoom",
    system: "EMS",
    is_retired: true,
    normal: "10",
    actual: "3",
    stands_for: 1,
    change_count: 1,
  }

  sample.settings.insert("zoom", zoom)
  sample.changes.insert(("zoom", 1), change_to("3", storm, by: "bo"))
  sample.record(entry_for(:changed, "10", "2"))
  sample
}

fn change_to(value: Value, incident_id: Int, by: Str = "ann") -> Change {
  Change { incident_id, value, replaced: "10", logged: Stamp { at: Moment.epoch(), by } }
}

// Returns the name of the rule that stops Ann from making this edit in this role, if any does.
fn broken_rule(role: Role, make_edit: fn(edit State), before: State = sample_state()) -> Text? {
  var after = copy before, tx = saved_state.fake_tx("ann", Moment.epoch(), role.rank())
  make_edit(edit after)
  saved_state.run_rules(before, after, edit tx)
  tx.broken_rule.map(error => "{error.text()}")
}

pub fn edit_refresh(edit db: State, make_edit: fn(edit Setting)) {
  _ = db.settings.update("refresh", setting => make_edit(edit setting))
}

fn edit_incident(edit db: State, id: Int, make_edit: fn(edit Incident)) {
  _ = db.incidents.update(id, incident => {
    make_edit(edit incident)
    incident.revision += 1
  })
}

fn entry_for(kind: Kind, from: Text?, to: Text?) -> Entry {
  Entry { stamp: by_ann, kind, setting_id: "refresh", incident_id: storm, from, to }
}

// Gives no entry at all, or one that's wrong in just one way.
fn each_wrong(entry: Entry) -> Entry? {
  each(
    none,
    some(Entry { ..entry, kind: :setting_added }),
    some(Entry { ..entry, setting_id: "zoom" }),
    some(Entry { ..entry, from: "7" }),
  )
}

fn set_normal(edit db: State, normal: Value) {
  edit_refresh(edit db, setting => { setting.normal = normal })
  db.record(entry_for(:new_normal, "10", normal))
}

test "only a supervisor names someone else" {
  expect broken_rule(:viewer, db => db.names.put("ann", "Ann")) is none
  expect broken_rule(:supervisor, db => db.names.put("bo", "Bo")) is none
  expect broken_rule(:engineer, db => db.names.put("bo", "Bo"))
    == "only a supervisor names someone else"
}

const ann_to_bo = Entry { stamp: by_ann, kind: :person_renamed, from: "Ann", to: "Bo" }

test "only a supervisor changes a name, even their own" {
  role = each(Role.engineer, Role.supervisor)
  var before = State {}
  before.names.insert("ann", "Ann")
  expected: Text? = if role is :supervisor { none } else { "only a supervisor changes a name" }
  expect broken_rule(role, db => {
    db.names.put("ann", "Bo")
    db.record(ann_to_bo)
  }, before: before) == expected

  expect broken_rule(role, db => db.names.remove("ann"), before: before) == expected
}

test "only a supervisor sets normal values" {
  role = each(Role.viewer, Role.engineer, Role.supervisor)
  expected: Text? = if role is :supervisor { none } else { "only a supervisor sets normal values" }
  expect broken_rule(role, db => set_normal(edit db, "5")) == expected
  expect broken_rule(role, db => {
    entry = make_edit_of(edit db, :renamed)
    db.record(entry)
  }) == expected

  added = Setting { name: "Horn", system: "EMS", normal: "On", actual: "On" }
  expect broken_rule(role, db => {
    db.settings.insert("horn", added)
    db.record(Entry { ..entry_for(:setting_added, none, "On"), setting_id: "horn" })
  }) == expected
}

fn open_fire(edit db: State, opened: Stamp) {
  db.incidents.insert(9, Incident { title: "Fire", opened })
  db.record(Entry { stamp: by_ann, kind: :opened, incident_id: 9 })
}

test "a viewer changes nothing" {
  refusal = "a viewer changes nothing"
  expect broken_rule(:engineer, db => open_fire(edit db, by_ann)) is none
  expect broken_rule(:viewer, db => open_fire(edit db, by_ann)) == refusal
  expect broken_rule(:viewer, db => edit_incident(edit db, storm, _ => {})) == refusal
  expect broken_rule(:viewer, db => db.record(entry_for(:ended, none, none))) == refusal
  expect broken_rule(:viewer, db => edit_refresh(edit db, setting => { setting.revision += 1 }))
    == refusal
}

fn mark_confirmed(edit setting: Setting) {
  setting.confirmation = Confirmation {
    revision: setting.revision,
    made: by_ann,
    stood_for: setting.stands_for,
  }

  setting.revision += 1
}

fn set_refresh(edit db: State, actual: Value, incident_id: Int? = flood) {
  edit_refresh(edit db, setting => {
    mark_confirmed(edit setting)
    setting.actual = actual
  })

  db.record(Entry { ..entry_for(:restored, "5", actual), incident_id })
}

test "a setting is only ever set to its proper value" {
  expect broken_rule(:engineer, db => set_refresh(edit db, "2")) is none
  expect broken_rule(:supervisor, db => set_refresh(edit db, each("10", "7")))
    == "a setting is only ever set to its proper value"
}

test "a unit never changes" {
  var before = sample_state()
  edit_refresh(edit before, setting => { setting.unit = each("", "s") })
  unit = each("", "s", "ms")
  broken = broken_rule(
    :supervisor,
    db => edit_refresh(edit db, setting => { setting.unit = unit }),
    before: before,
  )

  is_same = before.settings.get("refresh")?.unit == unit
  expect broken == if is_same { none } else { some("a unit never changes") }
}

test "a leftover stays with the incident that last needed it" {
  other: Int? = each(some(1), none)
  expect broken_rule(:supervisor, db => edit_refresh(edit db, setting => {
    setting.stands_for = other
  })) == "a leftover stays with the incident that last needed it"
}

test "a withdrawn value is in doubt until someone sets the setting" {
  var doubtful = sample_state()
  _ = mark_withdrawn(edit doubtful, "refresh", 2)
  edit_refresh(edit doubtful, setting => { setting.actual = "2" })
  right = Entry { ..entry_for(:restored, "2", "2"), incident_id: flood }
  logged: Entry? = each(
    some(copy right),
    none,
    some(Entry { ..right, kind: :withdrawn }),
    some(Entry { ..right, setting_id: "zoom" }),
    some(Entry { ..right, to: "3" }),
  )

  broken = broken_rule(:engineer, db => {
    edit_refresh(edit db, setting => {
      mark_confirmed(edit setting)
      setting.stands_for = 1
    })

    if logged is some(entry) { db.record(entry) }
  }, before: doubtful)

  refusal = "a withdrawn value is in doubt until someone sets the setting"
  expect broken == if logged == right { none } else { some(refusal) }
}

test "a new value puts every earlier screen out of date" {
  refusal = "a new value puts every earlier screen out of date"
  expect broken_rule(:engineer, db => edit_refresh(edit db, setting => { setting.actual = "2" }))
    == refusal
  expect broken_rule(:engineer, db => edit_refresh(edit db, setting => { setting.revision = 0 }))
    == refusal
}

// `broken_rule` would follow the new proper value, as every change does, so this asks the rule.
test "so does a new proper value" {
  var after = sample_state()
  after.incidents.put(flood, Incident { title: "Flood", opened: by_ann })
  expect not revisions_follow_values(sample_state(), after)
  revisions.follow_settings(sample_state(), edit after)
  expect revisions_follow_values(sample_state(), after)
}

test "a step that's edited or overtaken gets a new edition, and one that's only done doesn't" {
  (before, happening) = (confirmed_state(), each("edited", "overtaken", "withdrawn"))
  var after = copy before
  match happening {
    "edited" => edit_refresh(edit after, setting => { setting.instructions = "Console 9" })
    "overtaken" => after.incidents.put(flood, Incident { title: "Flood", opened: by_ann })
    else => _ = take_back(edit after)
  }

  expect not editions_follow_steps(before, after)
  revisions.follow_settings(before, edit after)
  expect editions_follow_steps(before, after)

  var done = confirmed_state()
  expect editions_follow_steps(sample_state(), done)
  edit_refresh(edit done, setting => { setting.edition += 1 })
  expect not editions_follow_steps(sample_state(), done)
}

fn add_change(edit db: State, number: Int, change: Change) {
  db.changes.insert(("refresh", number), change)
  edit_refresh(edit db, setting => { setting.change_count += 1 })
  edit_incident(edit db, change.incident_id, _ => {})
  db.record(entry_for(:changed, change.replaced, change.value))
}

const not_now_by_ann = [Stamp { ..by_ann, by: "bo" }, Stamp { ..by_ann, at: Moment.epoch() - 1h }]

test "a new change is the newest, for an open incident, in its author's name" {
  refusal = "a new change is the newest, for an open incident, in its author's name"
  expect broken_rule(:engineer, db => add_change(edit db, 3, change_to("2", storm))) is none
  expect broken_rule(:engineer, db => add_change(edit db, 0, change_to("2", storm))) == refusal
  expect broken_rule(:engineer, db => add_change(edit db, 3, change_to("2", flood))) == refusal
  for logged in not_now_by_ann {
    forged = Change { ..change_to("2", storm), logged }
    expect broken_rule(:engineer, db => add_change(edit db, 3, forged)) == refusal
  }

  // It can't take a number that the setting has already counted.
  var gapped = sample_state()
  gapped.changes.remove(("refresh", 2))
  expect broken_rule(
    :engineer,
    db => db.changes.insert(("refresh", 2), change_to("2", storm)),
    before: gapped,
  ) == refusal

  void = each(
    Change { ..change_to("2", storm), withdrawn: by_ann },
    Change { ..change_to("2", storm), release: first_release },
    Change { ..change_to("2", storm), handed_from: [flood] },
  )
  expect broken_rule(:engineer, db => add_change(edit db, 3, void)) == refusal
  expect broken_rule(:engineer, db => {
    db.changes.insert(("zoom", 2), change_to("3", storm))
    _ = db.settings.update("zoom", setting => { setting.change_count += 1 })
  }) == refusal
}

// Withdraws a change, without saying so in the log.
fn mark_withdrawn(edit db: State, setting_id: Str, number: Int) -> Entry {
  change = db.changes.get((setting_id, number)) else never
  db.changes.put((setting_id, number), Change { ..change, withdrawn: by_ann })
  edit_incident(edit db, change.incident_id, _ => {})
  Entry { ..entry_for(:withdrawn, change.value, none), setting_id, incident_id: change.incident_id }
}

fn withdraw(edit db: State, setting_id: Str, number: Int) {
  entry = mark_withdrawn(edit db, setting_id, number)
  db.record(entry)
}

test "a change is never rewritten, and only its author or a supervisor withdraws it" {
  refusal = "a change is never rewritten, and only its author or a supervisor withdraws it"
  expect broken_rule(:engineer, db => withdraw(edit db, "refresh", 1)) is none
  expect broken_rule(:supervisor, db => withdraw(edit db, "zoom", 1)) is none
  expect broken_rule(:engineer, db => withdraw(edit db, "zoom", 1)) == refusal

  var withdrawn = sample_state()
  withdrawn.changes.put(("refresh", 1), Change {
    ..change_to("2", storm),
    withdrawn: not_now_by_ann[0],
  })

  expect broken_rule(:supervisor, db => withdraw(edit db, "refresh", 1), before: withdrawn)
    == refusal

  rewritten = Change { ..change_to("6", storm), withdrawn: by_ann }
  expect broken_rule(:supervisor, db => db.changes.put(("refresh", 1), rewritten)) == refusal
  expect broken_rule(:supervisor, db => db.changes.remove(("refresh", 2))) == refusal
}

test "nothing is done to a change once its incident has ended" {
  expect broken_rule(:supervisor, db => withdraw(edit db, "refresh", 2))
    == "nothing is done to a change once its incident has ended"
}

test "an incident is opened and ended now, in the name of whoever acts" {
  refusal = "an incident is opened and ended now, in the name of whoever acts"
  already_over = Incident { title: "Fire", opened: by_ann, ended: by_ann }
  expect broken_rule(:supervisor, db => db.incidents.insert(9, already_over)) == refusal
  for stamp in not_now_by_ann {
    expect broken_rule(:supervisor, db => open_fire(edit db, stamp)) == refusal
    expect broken_rule(:supervisor, db => edit_incident(edit db, each(storm, flood), incident => {
      if each(true, false) { incident.opened = stamp } else { incident.ended = stamp }
    })) == refusal
  }
}

test "no incident takes the title of another that's open" {
  var before = sample_state()
  before.incidents.insert(3, Incident { title: "Gale", opened: by_ann })
  (id, kind) = each((9, Kind.opened), (flood, Kind.reopened), (3, Kind.retitled))
  title: Name = each("STORM", "Flood")
  broken = broken_rule(:engineer, db => {
    db.incidents.put(id, Incident { title, opened: by_ann, revision: 2 })
    entry = Entry { stamp: by_ann, kind, incident_id: id }
    db.record(if kind is :retitled { Entry { ..entry, from: "Gale", to: title } } else { entry })
  }, before: before)

  refusal = "no incident takes the title of another that's open"
  expect broken == if title == "STORM" { some(refusal) } else { none }
}

test "two open incidents that already share a title can still be worked on" {
  var before = sample_state()
  before.incidents.insert(3, Incident { title: "Storm", opened: by_ann })
  expect broken_rule(:engineer, db => add_change(edit db, 3, change_to("2", storm)), before: before)
    is none
}

test "no setting takes the name of another in its system" {
  var before = sample_state()
  other = Setting { name: "Zoom", system: "OMS", normal: "10", actual: "10" }
  before.settings.insert("other", other)
  refusal = "no setting takes the name of another in its system"
  twin = each(
    Setting { ..other, system: "ems\u{200b}" },
    Setting { ..other, name: " REFRESH", system: "EMS" },
  )
  expect broken_rule(
    :supervisor,
    db => db.settings.put(each("other", "added"), twin),
    before: before,
  ) == refusal

  // Two that already share one can still be worked on.
  before.settings.put("other", twin)
  edited = Setting { ..twin, instructions: "Console 2" }
  expect broken_rule(:supervisor, db => db.settings.put("other", edited), before: before) is none
}

test "no setting, incident or change is dropped" {
  refusal = "no setting, incident or change is dropped"
  expect broken_rule(:supervisor, db => db.settings.remove("refresh")) == refusal
  expect broken_rule(:supervisor, db => db.incidents.remove(flood)) == refusal
  expect broken_rule(:supervisor, db => edit_refresh(edit db, setting => {
    setting.change_count = 1
  })) == refusal
}

test "the log only grows, in the name of whoever acts" {
  refusal = "the log only grows, in the name of whoever acts"
  for stamp in not_now_by_ann {
    expect broken_rule(:supervisor, db => db.record(Entry { stamp, kind: :ended })) == refusal
  }

  entry = Entry { stamp: by_ann, kind: :opened, incident_id: 9 }
  expect broken_rule(:supervisor, db => {
    db.incidents.insert(9, Incident { title: "Fire", opened: by_ann })
    db.log.put(2, entry)
  }) is none

  expect broken_rule(:supervisor, db => db.log.put(each(0, 1, 3), entry)) == refusal
  expect broken_rule(:supervisor, db => db.log.remove(1)) == refusal
}

test "every new value is in the log" {
  unlogged = broken_rule(:supervisor, db => {
    is_normal = each(true, false)
    edit_refresh(edit db, setting => {
      if is_normal { setting.normal = "2" } else { setting.actual = "2" }
      setting.revision += 1
    })

    right = if is_normal {
      entry_for(:new_normal, "10", "2")
    } else {
      entry_for(:restored, "5", "2")
    }

    wrong = if each(true, false) { each_wrong(right) } else { Entry { ..right, to: "3" } }
    if wrong is some(entry) { db.record(entry) }
  })

  expect unlogged == "every new value is in the log"
}

test "one entry doesn't do for two new values" {
  logged = each(entry_for(:new_normal, "10", "2"), entry_for(:restored, "5", "2"))
  expect broken_rule(:supervisor, db => {
    edit_refresh(edit db, setting => {
      setting = Setting { ..setting, normal: "2", actual: "2", revision: 2 }
    })

    db.record(logged)
  }) == "every new value is in the log"
}

test "opening, ending or reopening an incident is in the log" {
  (id, kind) = each((9, Kind.opened), (storm, Kind.ended), (flood, Kind.reopened))
  right = Entry { stamp: by_ann, kind, incident_id: id }
  logged: Entry? = each(
    some(copy right),
    none,
    some(Entry { ..right, kind: :changed }),
    some(Entry { ..right, incident_id: 7 }),
  )

  broken = broken_rule(:engineer, db => {
    ended: Stamp? = if kind is :ended { by_ann } else { none }
    title = db.incidents.get(id)?.title else "Fire"
    db.incidents.put(id, Incident { title, opened: by_ann, ended, revision: 2 })
    if logged is some(entry) { db.record(entry) }
  })

  expect broken
    == if logged == right {
      none
    } else {
      some("opening, ending or reopening an incident is in the log")
    }
}

test "all that is done to a change is in the log" {
  unlogged = broken_rule(:engineer, db => {
    right = if each(true, false) {
      mark_withdrawn(edit db, "refresh", 1)
    } else {
      add_change(edit db, 3, change_to("2", storm))
      db.log.remove(2)
      entry_for(:changed, "10", "2")
    }

    wrong = if each(true, false) {
      each_wrong(right)
    } else {
      each(Entry { ..right, incident_id: flood }, Entry { ..right, kind: :changed, to: "3" })
    }

    if wrong is some(entry) { db.record(entry) }
  })

  expect unlogged == "all that is done to a change is in the log"
}

// Makes an edit of this kind, and returns the entry for it without recording that.
fn make_edit_of(edit db: State, kind: Kind) -> Entry {
  match kind {
    :retitled => {
      edit_incident(edit db, storm, incident => { incident.title = "Drill" })
      entry_for(kind, "Storm", "Drill")
    }
    :renamed => {
      edit_refresh(edit db, setting => { setting.name = "Pan" })
      entry_for(kind, "Refresh", "Pan")
    }
    :moved => {
      edit_refresh(edit db, setting => { setting.system = "OMS" })
      entry_for(kind, "EMS", "OMS")
    }
    else => {
      setting_id = if kind is :retired { "refresh" } else { "zoom" }
      _ = db.settings.update(setting_id, setting => { setting.is_retired = kind is :retired })
      Entry { ..entry_for(kind, none, none), setting_id }
    }
  }
}

const edit_kinds: [Kind] = [:retitled, :renamed, :moved, :retired, :brought_back]

test "renaming, moving, retiring or bringing back is in the log" {
  // All five are done at once, and one of their entries is then spoiled.
  spoiled = edit_kinds[each(0..edit_kinds.size)]
  fault = each("none", "missing", "about another")
  broken = broken_rule(:supervisor, db => {
    for kind in edit_kinds {
      entry = make_edit_of(edit db, kind)
      if kind != spoiled or fault == "none" {
        db.record(entry)
      } else if fault == "about another" {
        db.record(Entry { ..entry, setting_id: "horn", incident_id: flood })
      }
    }
  })

  refusal = "renaming, moving, retiring or bringing back is in the log"
  expect broken == if fault == "none" { none } else { some(refusal) }
}

test "the entry for a rename or a move has the old and the new wording" {
  expect broken_rule(:supervisor, db => {
    entry = make_edit_of(edit db, each(Kind.retitled, Kind.renamed, Kind.moved))
    db.record(each(Entry { ..entry, from: "Wind" }, Entry { ..entry, to: none }))
  }) == "every entry is of something that was done"
}

test "renaming a person is in the log, with the old and the new name" {
  var before = State {}
  before.names.insert("ann", "Ann")
  wrong: Entry? = each(
    none,
    some(Entry { ..ann_to_bo, kind: :renamed }),
    some(Entry { ..ann_to_bo, from: "Amy" }),
    some(Entry { ..ann_to_bo, to: "Cy" }),
  )

  expect broken_rule(:supervisor, db => {
    db.names.put("ann", "Bo")
    if wrong is some(entry) { db.record(entry) }
  }, before: before) == "renaming a person is in the log"

  expect broken_rule(:supervisor, db => db.record(ann_to_bo), before: before)
    == "every entry is of something that was done"
}

test "work on an incident puts every earlier screen of it out of date" {
  unnoticed = broken_rule(:engineer, db => {
    match each(Kind.changed, Kind.withdrawn, Kind.ended) {
      :changed => add_change(edit db, 3, change_to("2", storm))
      :withdrawn => withdraw(edit db, "refresh", 1)
      else => {
        edit_incident(edit db, storm, incident => { incident.ended = by_ann })
        db.record(entry_for(:ended, none, none))
      }
    }

    _ = db.incidents.update(storm, incident => { incident.revision = 1 })
  })

  expect unnoticed == "work on an incident puts every earlier screen of it out of date"
}

test "every entry is of something that was done" {
  refusal = "every entry is of something that was done"
  kind = Kind.all[each(0..Kind.all.size)]
  (from, to) = each(("10", "10"), ("5", "5"), ("5", "2"), ("2", "10"))
  idle = Entry { ..entry_for(kind, from, to), incident_id: each(storm, flood) }
  expect broken_rule(:supervisor, db => db.record(idle)) == refusal

  // Nor can one be slipped in beside the entry for what was really done.
  expect broken_rule(:supervisor, db => {
    db.record(Entry { ..idle, setting_id: "zoom" })
    withdraw(edit db, "refresh", 1)
  }) == refusal
}

test "a restoration is logged under the incident whose value it clears away, or else under none" {
  var before = sample_state()
  (stands_for, right): (Int?, Int?) =
    each((some(1), some(storm)), (some(2), some(flood)), (none, none))
  edit_refresh(edit before, setting => { setting.stands_for = stands_for })
  incident_id: Int? = each(some(storm), some(flood), none)
  expect broken_rule(
    :engineer,
    db => set_refresh(edit db, "2", incident_id: incident_id),
    before: before,
  ) == if incident_id == right { none } else { some("every entry is of something that was done") }
}

// ## Confirmations

const confirmation_rule = "a confirmation stands until it's withdrawn, or the setting is set again"

// Gives the sample once someone has confirmed that the refresh is at 2, for the storm.
pub fn confirmed_state(by: Str = "ann") -> State {
  var confirmed = sample_state()
  set_refresh(edit confirmed, "2")
  edit_refresh(edit confirmed, setting => { setting.stands_for = 1 })
  edit_confirmation(edit confirmed, confirmation => { confirmation.made.by = by })
  confirmed
}

pub fn edit_confirmation(edit db: State, make_edit: fn(edit Confirmation)) {
  edit_refresh(edit db, setting => {
    if edit setting.confirmation is some(confirmation) { make_edit(edit confirmation) }
  })
}

// Withdraws the confirmation, without saying so in the log.
pub fn take_back(edit db: State) -> Entry {
  edit_confirmation(edit db, confirmation => { confirmation.is_withdrawn = true })
  edit_refresh(edit db, setting => { setting.stands_for = 2 })
  Entry { ..entry_for(:confirmation_withdrawn, "2", none), incident_id: flood }
}

fn withdraw_confirmation(edit db: State) {
  entry = take_back(edit db)
  db.record(entry)
}

test "a confirmation is saved with all that it takes to withdraw it" {
  expect broken_rule(:engineer, db => {
    set_refresh(edit db, "2")
    match each("missing", "step", "stamp", "incident") {
      "missing" => edit_refresh(edit db, setting => { setting.confirmation = none })
      "step" => edit_confirmation(edit db, it => { it.revision = 7 })
      "stamp" => edit_confirmation(edit db, it => { it.made = not_now_by_ann[each(0, 1)] })
      else => edit_confirmation(edit db, it => { it.stood_for = 1 })
    }
  }) == confirmation_rule
}

test "each of several restorations in one save needs its own entry and its own confirmation" {
  var before = sample_state()
  _ = mark_withdrawn(edit before, "zoom", 1)
  spoiled = each("refresh", "zoom")
  fault = each("none", "no entry", "no confirmation")
  broken = broken_rule(:engineer, db => {
    for (id, actual, incident_id) in [("refresh", "2", flood), ("zoom", "10", storm)] {
      var setting = db.settings.get(id) else never
      entry = Entry { ..entry_for(:restored, setting.actual, actual), setting_id: id, incident_id }
      mark_confirmed(edit setting)
      setting.actual = Value.of(actual) else never
      setting.stands_for = if id == "refresh" { 1 } else { none }
      if id == spoiled and fault == "no confirmation" { setting.confirmation = none }
      db.settings.put(id, setting)
      if id != spoiled or fault != "no entry" { db.record(entry) }
    }
  }, before: before)

  expect broken == match (fault, spoiled) {
    ("no confirmation", _) => some(confirmation_rule)
    ("no entry", "refresh") => some("every new value is in the log")
    ("no entry", _) => some("a withdrawn value is in doubt until someone sets the setting")
    else => none
  }
}

test "an earlier save's entry doesn't do for a new value" {
  var before = sample_state()
  before.record(Entry { ..entry_for(:restored, "5", "2"), incident_id: flood })
  expect broken_rule(
    :engineer,
    db => edit_refresh(edit db, setting => {
      mark_confirmed(edit setting)
      setting.actual = "2"
    }),
    before: before,
  ) == "every new value is in the log"
}

test "a confirmation is only withdrawn by its author or a supervisor" {
  (role, by) = (each(Role.engineer, Role.supervisor), each("ann", "bo"))
  expect broken_rule(role, db => withdraw_confirmation(edit db), before: confirmed_state(by: by))
    == if role is :supervisor or by == "ann" { none } else { some(confirmation_rule) }
}

test "a confirmation is withdrawn once, in the log, and gives the setting back its incident" {
  before = confirmed_state()
  expect broken_rule(:engineer, db => { _ = take_back(edit db) }, before: before)
    == confirmation_rule

  untrue = "every entry is of something that was done"
  expect broken_rule(:engineer, db => {
    withdraw_confirmation(edit db)
    edit_refresh(edit db, setting => { setting.stands_for = each(some(1), none) })
  }, before: before) == untrue

  expect broken_rule(:engineer, db => {
    entry = take_back(edit db)
    db.record(each(Entry { ..entry, from: "7" }, Entry { ..entry, incident_id: storm }))
  }, before: before) == untrue

  var withdrawn = copy before
  withdraw_confirmation(edit withdrawn)
  expect broken_rule(:engineer, db => withdraw_confirmation(edit db), before: withdrawn) == untrue
}

test "a withdrawn confirmation is in doubt until someone sets the setting" {
  var before = confirmed_state()
  withdraw_confirmation(edit before)
  expect broken_rule(:supervisor, db => {
    if each(true, false) { set_normal(edit db, "2") }
    if each(true, false) {
      edit_refresh(edit db, setting => { setting.confirmation = none })
    } else {
      edit_confirmation(edit db, confirmation => { confirmation.is_withdrawn = false })
    }
  }, before: before) == confirmation_rule
}

test "a new change leaves no confirmation to withdraw" {
  is_cleared = each(true, false)
  broken = broken_rule(:engineer, db => {
    add_change(edit db, 3, change_to("2", storm))
    if is_cleared {
      edit_refresh(edit db, setting => { setting.confirmation = none })
    }
  }, before: confirmed_state())

  expect broken == if is_cleared { none } else { some(confirmation_rule) }
}

// ## Releases and handovers

const marking_rule = "a change is never rewritten, and only its author or a supervisor withdraws it"
const first_release = Release { revision: 1, made: by_ann }

// Edits the storm's change to the refresh, and returns an entry for that without recording it.
fn mark(edit db: State, kind: Kind, make_edit: fn(edit Change)) -> Entry {
  _ = db.changes.update(("refresh", 1), change => make_edit(edit change))
  edit_incident(edit db, storm, _ => {})
  entry_for(kind, "2", none)
}

fn release(edit db: State, made: Release = first_release) {
  entry = mark(edit db, :released, change => { change.release = made })
  db.record(entry)
}

fn released_state() -> State {
  var released = sample_state()
  release(edit released)
  released
}

test "a change is released now, in the name of whoever acts, and is then left alone" {
  expect broken_rule(:engineer, db => release(edit db)) is none
  forged = each(
    Release { ..first_release, revision: 7 },
    Release { ..first_release, made: not_now_by_ann[each(0, 1)] },
  )

  expect broken_rule(:supervisor, db => release(edit db, made: forged)) == marking_rule
  expect broken_rule(
    :supervisor,
    db => match each("withdrawn", "released", "wiped") {
      "withdrawn" => withdraw(edit db, "refresh", 1)
      "released" => release(edit db, made: Release { ..first_release, revision: 2 })
      else => {
        _ = mark(edit db, :released, change => { change.release = none })
      }
    },
    before: released_state(),
  ) == marking_rule
}

test "a release is in the log, under its setting and its incident" {
  expect broken_rule(:engineer, db => {
    right = mark(edit db, :released, change => { change.release = first_release })
    wrong: Entry? = each(
      none,
      some(Entry { ..right, kind: :withdrawn }),
      some(Entry { ..right, setting_id: "zoom" }),
      some(Entry { ..right, incident_id: flood }),
    )

    if wrong is some(entry) { db.record(entry) }
  }) == "all that is done to a change is in the log"
}

fn undo_release(edit db: State, undone: Stamp = by_ann) {
  entry = mark(edit db, :release_undone, it => { it.release = Release { ..first_release, undone } })
  db.record(Entry { ..entry, from: none, to: "2" })
}

test "a release is undone once, while its incident is open, in the name of whoever acts" {
  var before = released_state()
  expect broken_rule(:engineer, db => undo_release(edit db), before: before) is none
  forged = not_now_by_ann[each(0, 1)]
  expect broken_rule(:supervisor, db => undo_release(edit db, undone: forged), before: before)
    == marking_rule

  var undone = copy before
  undo_release(edit undone, undone: forged)
  expect broken_rule(:supervisor, db => undo_release(edit db), before: undone) == marking_rule

  edit_incident(edit before, storm, incident => { incident.ended = by_ann })
  expect broken_rule(:supervisor, db => undo_release(edit db), before: before)
    == "nothing is done to a change once its incident has ended"
}

test "a release raises no doubt" {
  var before = sample_state()
  edit_refresh(edit before, setting => {
    setting = Setting { ..setting, actual: "10", stands_for: none }
  })

  _ = mark_withdrawn(edit before, "refresh", 2)
  expect broken_rule(:engineer, db => {
    release(edit db)
    edit_refresh(edit db, setting => { setting.stands_for = 2 })
  }, before: before) == "a release or a handover leaves the recorded value, and any doubt, alone"
}

const gale = 3

fn with_gale() -> State {
  var db = sample_state()
  db.incidents.insert(gale, Incident { title: "Gale", opened: by_ann })
  db
}

// Hands the storm's change over, and returns the entry for that without recording it.
fn mark_handed(edit db: State, receiver_id: Int = gale) -> Entry {
  entry = mark(edit db, :handed_over, change => {
    change.incident_id = receiver_id
    change.handed_from.push(storm)
  })

  edit_incident(edit db, receiver_id, _ => {})
  Entry { ..entry, from: none, to: "2", receiver_id }
}

fn hand_over(edit db: State, receiver_id: Int = gale) {
  entry = mark_handed(edit db, receiver_id: receiver_id)
  db.record(entry)
}

test "a change that counts is handed to an open incident as it is, and says where it came from" {
  var before = with_gale()
  expect broken_rule(:engineer, db => hand_over(edit db), before: before) is none
  expect broken_rule(:supervisor, db => hand_over(edit db, receiver_id: flood)) == marking_rule
  expect broken_rule(:supervisor, db => {
    hand_over(edit db)
    _ = db.changes.update(
      ("refresh", 1),
      change => match each("no origin", "false origin", "author") {
        "no origin" => change.handed_from = []
        "false origin" => change.handed_from = [flood, storm]
        else => change.logged.by = "bo"
      },
    )
  }, before: before) == marking_rule

  if each(true, false) { release(edit before) } else { withdraw(edit before, "refresh", 1) }
  expect broken_rule(:supervisor, db => hand_over(edit db), before: before) == marking_rule
}

test "a handover is logged under both incidents, and puts the screens of both out of date" {
  expect broken_rule(:engineer, db => {
    right = mark_handed(edit db)
    db.record(
      each(
        Entry { ..right, incident_id: gale },
        Entry { ..right, receiver_id: each(none, some(flood)) },
      )
    )
  }, before: with_gale()) == "all that is done to a change is in the log"

  expect broken_rule(:engineer, db => {
    hand_over(edit db)
    _ = db.incidents.update(each(storm, gale), incident => { incident.revision = 1 })
  }, before: with_gale()) == "work on an incident puts every earlier screen of it out of date"
}

test "no other entry names a receiver" {
  expect broken_rule(:engineer, db => {
    db.incidents.insert(9, Incident { title: "Fire", opened: by_ann })
    db.record(Entry { stamp: by_ann, kind: :opened, incident_id: 9, receiver_id: storm })
  }) == "every entry is of something that was done"
}
