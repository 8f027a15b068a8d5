// Where a setting stands, as the page shows it.
import fields
import ../share/causes { Cause, Leftover }
import ../share/incident_names { IncidentName }
import ./proper { Proper }
import ./restoring { Step }
import ./spelling
import ./state { Change, Setting, State, Value }

// A setting is `held` while it's at the value that an open incident needs, and `due` while it isn't
// known to be at its proper value.
pub type Status = due | held | normal

pub data Standing {
  key id: Text,
  name: Text,
  system: Text,
  system_key: Text,  // The same for names that read the same.
  unit: Text,
  instructions: Text,
  is_retired: Bool,
  status: Status,
  normal: Value,
  actual: Text,
  proper: Text,
  needed_by: IncidentName?,  // none if the proper value is the normal one
  cause: Cause?,
  has_withdrawn_confirmation: Bool,
  step: Step,
  edition: Int,
}

pub Standing is fields.Fields

pub fn Standing.is_leftover(self) -> Bool { @cause is some(:leftover(_)) }

// Gives them by system, and then by name.
pub fn all(db: State) -> List<Standing> {
  claim is_everything(db, result) and result.size == db.settings.size()

  rows = db.settings.all().to_list().sorted_by(((_, setting)) => setting.name_key())
  rows.map(((id, setting)) => of(db, id, setting))
}

// Gives every setting that's due, starting with the oldest leftover.
pub fn due(db: State) -> List<Standing> {
  claim is_all_that_is_due(db, result)

  settings = all(db)
  proof filter_adds_no_repeats(settings, setting => setting.status is :due)
  settings.filter(setting => setting.status is :due).sorted_by(setting => urgency(setting))
}

fn urgency(setting: Standing) -> Int {
  setting.cause?.as_leftover()?.since.ms() else Int.max_value()
}

pub fn of(db: State, id: Str, setting: Setting) -> Standing {
  claim result.id == id
  claim describes(db, result, setting)

  wanted = proper.of(db, id, setting)
  Standing {
    id,
    name: setting.name,
    system: setting.system,
    system_key: spelling.key(setting.system),
    unit: setting.unit,
    instructions: setting.instructions,
    is_retired: setting.is_retired,
    status: status_of(
      is_proper: proper.is_at(db, id, setting, wanted.value),
      is_needed: wanted.change is not none,
    ),
    normal: setting.normal,
    actual: setting.actual,
    proper: wanted.value,
    cause: cause_of(db, id, setting, wanted),
    has_withdrawn_confirmation: setting.has_withdrawn_confirmation(),
    step: Step { setting_id: id, value: wanted.value, revision: setting.revision },
    edition: setting.edition,
    needed_by: wanted.change.map(
      number => incident_name(db, change_of(db, id, number).incident_id)
    ),
  }
}

table status_of(is_proper: Bool, is_needed: Bool) -> Status {
  false | _     => :due
  true  | true  => :held
  true  | false => :normal
}

fn cause_of(db: State, id: Str, setting: Setting, wanted: Proper) -> Cause? {
  if proper.is_at(db, id, setting, wanted.value) { return none }

  if setting.stands_for is some(number) {
    if leftover_of(db, change_of(db, id, number)) is some(leftover) { return :leftover(leftover) }
  }

  if proper.is_in_doubt(db, id, setting) { return :withdrawn }
  needed = wanted.change else return :new_normal
  undone = change_of(db, id, needed).release?.undone else return :reopened

  // An undoing from before the setting was last confirmed isn't why it's due now.
  is_older = setting.confirmation is some(latest) and undone.at < latest.made.at
  if is_older { :reopened } else { :release_undone }
}

fn leftover_of(db: State, change: Change) -> Leftover? {
  released = change.released()?.made
  let_go = released else try db.incidents.get(change.incident_id)?.ended
  Leftover {
    incident: incident_name(db, change.incident_id),
    since: let_go.at,
    is_released: released is not none,
  }
}

fn change_of(db: State, setting_id: Str, number: Int) -> Change {
  db.changes.get((setting_id, number)) else panic("changes are never removed")
}

pub fn incident_name(db: State, id: Int) -> IncidentName {
  IncidentName { id, title: db.incidents.get(id)?.title else panic("incidents are never removed") }
}

// ## What the claims mean

pub spec fn is_everything(db: State, listed: [Standing]) -> Bool {
  has_no_repeats(listed) and every it in listed { is_true(db, it) } and every id: Text {
    if db.settings.row(id) is not none { listed.any(it => it.id == id) }
  }
}

// No leftover is forgotten, and nobody is sent to a setting that's already right.
pub spec fn is_all_that_is_due(db: State, listed: [Standing]) -> Bool {
  has_no_repeats(listed)
    and every it in listed { is_true(db, it) and it.status is :due }
    and every id: Text {
      if db.settings.row(id) is some(setting) and proper.is_due(db, id, setting) {
        listed.any(it => it.id == id)
      }
    }
}

pub spec fn has_no_repeats(listed: [Standing]) -> Bool { listed.all_distinct(it => it.id) }

pub proof fn filter_adds_no_repeats(listed: [Standing], keep: fn(Standing) -> Bool) {
  require has_no_repeats(listed)
  claim has_no_repeats(listed.filter(keep))

  if listed.size > 0 { filter_adds_no_repeats(listed[..listed.size - 1], keep) }
}

// Whether all that `shown` says is true of the setting that it names.
pub spec fn is_true(db: State, shown: Standing) -> Bool {
  db.settings.row(shown.id) is some(setting) and describes(db, shown, setting)
}

spec fn describes(db: State, shown: Standing, setting: Setting) -> Bool {
  opaque  // It's long, and the proofs about lists seldom need to look inside it.

  // A new field won't compile until it's listed here.
  Standing {
    id,
    name,
    system,
    system_key,
    unit,
    instructions,
    is_retired,
    status,
    normal,
    actual,
    proper: value,
    needed_by,
    cause,
    has_withdrawn_confirmation,
    step,
    edition,
  } = shown

  wanted = proper.of(db, id, setting)
  (name, system, unit, instructions, is_retired)
      == (setting.name, setting.system, setting.unit, setting.instructions, setting.is_retired)
    and system_key == spelling.key(setting.system)
    and (actual, value, normal) == (setting.actual, wanted.value, setting.normal)
    and step == Step { setting_id: id, value: wanted.value, revision: setting.revision }
    and edition == setting.edition
    and (status is :due) == proper.is_due(db, id, setting)
    and match status {
      :due => true
      :held => setting.actual == wanted.value and wanted.change is not none
      :normal => setting.actual == setting.normal and wanted.change is none
    }
    and match needed_by {
      some(incident) => is_behind(db, incident, id, wanted.change)
      none => wanted.change is none
    }
    and (cause is some(:leftover(_))) == is_left_over(db, id, setting)
    and explains(db, cause, id, setting)
    and has_withdrawn_confirmation == (setting.confirmation is some(latest) and latest.is_withdrawn)
}

spec fn explains(db: State, cause: Cause?, id: Str, setting: Setting) -> Bool {
  wanted = proper.of(db, id, setting)
  is_withdrawn = proper.is_in_doubt(db, id, setting)
  (cause is not none) == proper.is_due(db, id, setting) and match cause {
    some(:leftover(left)) => is_behind(db, left.incident, id, setting.stands_for)
      and setting.stands_for is some(number)
      and db.changes.row((id, number)) is some(change)
      and dates(db, left, change)
    some(:withdrawn) => is_withdrawn
    some(:reopened) => not is_withdrawn and wanted.change is not none
    some(:release_undone) => not is_withdrawn
      and wanted.change is some(number)
      and db.changes.row((id, number))?.release?.undone is not none
    some(:new_normal) => not is_withdrawn and wanted.change is none
    none => true
  }
}

// A leftover's age counts from its release, if it had one, and otherwise from its incident's end.
pub spec fn dates(db: State, left: Leftover, change: Change) -> Bool {
  match proper.released_at(change) {
    some(at) => left.is_released and left.since == at
    none => not left.is_released and db.incidents.row(change.incident_id)?.ended?.at == left.since
  }
}

// Whether `named` is the incident that holds this change, under its present title.
spec fn is_behind(db: State, named: IncidentName, setting_id: Str, change: Int?) -> Bool {
  change is some(number)
    and db.changes.row((setting_id, number))?.incident_id == named.id
    and db.incidents.row(named.id)?.title == named.title
}

// The setting is due, and was last set for an incident that's over, or that has released it.
pub spec fn is_left_over(db: State, id: Str, setting: Setting) -> Bool {
  proper.is_due(db, id, setting)
    and setting.stands_for is some(number)
    and db.changes.row((id, number)) is some(change)
    and (db.incidents.row(change.incident_id)?.ended is not none
      or proper.released_at(change) is not none)
}
