// The rules that every change to the saved data has to follow. `State.rules` applies them in this
// order, to the State as it was `before` the change and as it would be `after`.
import server/saved_state { Tx }
import ../share/entry_kinds { Kind }
import ./names
import ./new_entries
import ./proper
import ./roles { Role }
import ./state { Change, Confirmation, Entry, Release, Setting, Stamp, State }

// ## Who may do what

fn is_supervisor(tx: Tx) -> Bool { tx.role >= Role.supervisor.rank() }

pub fn only_supervisors_name_others(before: State, after: State, tx: Tx) -> Bool {
  is_supervisor(tx) or after.names.all_changes(before.names, (id, _, _) => id == tx.user_id)
}

// Otherwise an engineer could appear in the log under a colleague's name.
pub fn only_supervisors_rename(before: State, after: State, tx: Tx) -> Bool {
  is_supervisor(tx) or after.names.all_old_rows(before.names, _ => false)
}

// This covers adding a setting, and also renaming one, which would give it another's normal value.
pub fn only_supervisors_set_normals(before: State, after: State, tx: Tx) -> Bool {
  is_supervisor(tx) or after.settings.all_changes(before.settings, (_, was, now) => {
    (some(earlier), some(setting)) = (was, now) else return false
    Setting { actual, stands_for, change_count, revision, confirmation, edition, .. } = setting
    setting
      == Setting { ..earlier, actual, stands_for, change_count, revision, confirmation, edition }
  })
}

pub fn viewers_change_nothing(before: State, after: State, tx: Tx) -> Bool {
  if tx.role >= Role.engineer.rank() { return true }

  after.settings.all_changes(before.settings, (_, _, _) => false)
    and after.incidents.all_changes(before.incidents, (_, _, _) => false)
    and after.changes.all_changes(before.changes, (_, _, _) => false)
    and after.log.all_changes(before.log, (_, _, _) => false)
}

// ## Values

pub fn only_proper_values_are_set(before: State, after: State) -> Bool {
  after.settings.all_changes(before.settings, (id, was, now) => {
    setting = now else return true
    was?.actual == setting.actual or setting.actual == proper.of(after, id, setting).value
  })
}

// Values are saved with their unit, so a new one would set them apart from the same values in
// future.
pub fn units_never_change(before: State, after: State) -> Bool {
  after.settings.all_changes(before.settings, (_, was, now) => {
    (some(earlier), some(setting)) = (was, now) else return true
    setting.unit == earlier.unit
  })
}

// What a setting stands for can only be changed while it's at its proper value, or by withdrawing
// its confirmation.
pub fn leftovers_keep_their_incidents(before: State, after: State) -> Bool {
  after.settings.all_changes(before.settings, (id, was, now) => {
    setting = now else return true
    was?.stands_for == setting.stands_for
      or setting.actual == proper.of(after, id, setting).value
      or is_taken_back(was, setting)
  })
}

// Whether its confirmation has just been withdrawn, and it stands for what it did before that one.
fn is_taken_back(was: Setting?, now: Setting) -> Bool {
  latest = was?.confirmation else return false
  not latest.is_withdrawn
    and now.confirmation == Confirmation { ..latest, is_withdrawn: true }
    and now.stands_for == latest.stood_for
}

// A withdrawn change may never have been made, so nobody knows what its setting is really at. The
// setting goes on standing for it, and so stays listed, until someone says that they've set it.
// Withdrawing a confirmation only swaps one doubt for another.
pub fn doubts_are_only_settled_by_people(before: State, after: State) -> Bool {
  after.settings.all_changes(before.settings, (id, was, now) => {
    (some(number), some(setting)) = (was?.stands_for, now) else return true
    if setting.stands_for == number or after.changes.get((id, number))?.withdrawn is none {
      return true
    }

    if is_taken_back(was, setting) { return true }
    new_entries.any_about(before, after, :setting(id), entry => {
      entry.kind is :changed | :restored and entry.to == setting.actual
    })
  })
}

// ## The record

// Whether the stamp has the present time, and the name of whoever is acting.
fn is_signed(stamp: Stamp, tx: Tx) -> Bool { stamp.at == tx.now and stamp.by == tx.user_id }

pub fn new_changes_are_honest(before: State, after: State, tx: Tx) -> Bool {
  after.changes.all_changes(before.changes, (key, was, now) => {
    (none, some(change)) = (was, now) else return true
    after.is_open(change.incident_id)
      and is_signed(change.logged, tx)
      and change.withdrawn is none
      and change.release is none
      and change.handed_from.is_empty()
      and after.settings.get(key.0)?.change_count == key.1
      and before.settings.get(key.0) is some(setting)
      and setting.change_count < key.1
      and not setting.is_retired
  })
}

pub fn changes_are_only_marked(before: State, after: State, tx: Tx) -> Bool {
  stamp = Stamp { at: tx.now, by: tx.user_id }
  after.changes.all_changes(before.changes, (_, was, now) => {
    change = was else return true
    marked = now else return false
    if change.released() is some(release) {
      return marked == Change { ..change, release: Release { ..release, undone: stamp } }
    }

    if change.withdrawn is not none { return false }

    match kind_of_edit(change, marked) {
      :withdrawn => marked == Change { ..change, withdrawn: stamp }
        and (change.logged.by == tx.user_id or is_supervisor(tx))
      :handed_over => after.is_open(marked.incident_id)
        and marked == Change {
          ..change,
          incident_id: marked.incident_id,
          handed_from: change.handed_from + [change.incident_id],
        }
      else => before.incidents.get(change.incident_id) is some(incident)
        and marked
          == Change { ..change, release: Release { revision: incident.revision, made: stamp } }
    }
  })
}

// Gives the kind of entry that an edit to a change needs.
fn kind_of_edit(was: Change, now: Change) -> Kind {
  if now.withdrawn != was.withdrawn { return :withdrawn }
  if now.incident_id != was.incident_id { return :handed_over }
  if was.released() is none { :released } else { :release_undone }
}

pub fn ended_incidents_keep_their_changes(before: State, after: State) -> Bool {
  after.changes.all_old_rows(before.changes, change => before.is_open(change.incident_id))
}

// A leftover's age counts from its incident's end, so that can't be backdated or moved.
pub fn incidents_are_signed(before: State, after: State, tx: Tx) -> Bool {
  after.incidents.all_changes(before.incidents, (_, was, now) => {
    incident = now else return true
    earlier = was else return is_signed(incident.opened, tx) and incident.ended is none
    incident.opened == earlier.opened and match (earlier.ended, incident.ended) {
      (none, some(ended)) => is_signed(ended, tx)
      (some(first), some(second)) => first == second
      (_, none) => true
    }
  })
}

// Rows that are already saved may share a title, so this only looks at an incident that has just
// been opened, reopened or renamed.
pub fn open_incidents_have_their_own_titles(before: State, after: State) -> Bool {
  after.incidents.all_changes(before.incidents, (id, was, now) => {
    incident = now else return true
    incident.ended is not none
      or (before.is_open(id) and was?.title == incident.title)
      or names.incident_namesake(after, id, incident.title) is none
  })
}

// Likewise, this only looks at a setting that has just been added, renamed or moved.
pub fn settings_have_their_own_names(before: State, after: State) -> Bool {
  after.settings.all_changes(before.settings, (id, was, now) => {
    setting = now else return true
    (was?.name == setting.name and was?.system == setting.system)
      or names.setting_namesake(after, id, setting) is none
  })
}

// Otherwise a change could be lost by cutting it off from its setting or its incident.
pub fn nothing_is_dropped(before: State, after: State) -> Bool {
  after.incidents.all_changes(before.incidents, (_, _, now) => now is not none)
    and after.settings.all_changes(before.settings, (_, was, now) => {
      now is some(setting) and setting.change_count >= (was?.change_count else 0)
    })
}

// ## The counts that put a screen out of date

pub fn revisions_follow_values(before: State, after: State) -> Bool {
  before.settings.all().keys().all(id => {
    (some(was), some(now)) = (before.settings.get(id), after.settings.get(id)) else return true
    is_same = now.actual == was.actual
      and proper.of(after, id, now).value == proper.of(before, id, was).value
    now.revision > was.revision or (is_same and now.revision == was.revision)
  })
}

// A screen warns of a step just if its setting has a new edition. So that's never missed, however
// much has happened since, and never comes of the step merely being done.
pub fn editions_follow_steps(before: State, after: State) -> Bool {
  before.settings.all().keys().all(id => {
    (some(was), some(now)) = (before.settings.get(id), after.settings.get(id)) else return true
    told = proper.of(before, id, was).value
    is_same = (now.name, now.system, now.instructions) == (was.name, was.system, was.instructions)
      and proper.of(after, id, now).value == told
      and (proper.is_at(after, id, now, told) or not proper.is_at(before, id, was, told))
    if is_same { now.edition == was.edition } else { now.edition > was.edition }
  })
}

// Ending or reopening an incident is refused unless the person has seen its latest revision.
pub fn revisions_follow_incidents(before: State, after: State) -> Bool {
  follow_status = after.incidents.all_changes(before.incidents, (_, was, now) => {
    (some(earlier), some(incident)) = (was, now) else return true
    incident.revision > earlier.revision
      or (incident.revision == earlier.revision and incident.ended == earlier.ended)
  })

  follow_status and after.changes.all_changes(before.changes, (_, was, now) => {
    has_moved_on(before, after, was) and has_moved_on(before, after, now)
  })
}

// Whether the revision of the change's incident has gone up.
fn has_moved_on(before: State, after: State, change: Change?) -> Bool {
  id = change?.incident_id else return true
  earlier = before.incidents.get(id) else return true
  after.incidents.get(id) is some(incident) and incident.revision > earlier.revision
}

// ## The log

pub fn log_only_grows(before: State, after: State, tx: Tx) -> Bool {
  after.log.all_changes(before.log, (number, was, now) => {
    (none, some(entry)) = (was, now) else return false
    before.log.size() < number <= after.log.size() and is_signed(entry.stamp, tx)
  })
}

pub fn new_values_are_logged(before: State, after: State) -> Bool {
  after.settings.all_changes(before.settings, (id, was, now) => {
    setting = now else return true
    if was?.normal == setting.normal and was?.actual == setting.actual { return true }

    new_entries.any_about(before, after, :setting(id), entry => match (entry.kind, was) {
      (:setting_added, none) => entry.to == setting.normal and entry.to == setting.actual
      (:new_normal, some(earlier)) => entry.from == earlier.normal
        and entry.to == setting.normal
        and setting.actual == earlier.actual
      (:changed | :restored, some(earlier)) => entry.from == earlier.actual
        and entry.to == setting.actual
        and setting.normal == earlier.normal
      else => false
    })
  })
}

pub fn incidents_are_logged(before: State, after: State) -> Bool {
  after.incidents.all_changes(before.incidents, (id, was, now) => {
    incident = now else return true
    if was is some(earlier) and earlier.ended == incident.ended { return true }

    kind: Kind = if was is none {
      :opened
    } else if incident.ended is none {
      :reopened
    } else {
      :ended
    }

    new_entries.last(before, after) is some(entry)
      and entry.kind == kind
      and entry.incident_id == id
  })
}

pub fn changes_are_logged(before: State, after: State) -> Bool {
  after.changes.all_changes(before.changes, (key, was, now) => {
    change = now else return true
    entry = new_entries.last(before, after) else return false
    entry.setting_id == key.0 and match was {
      some(earlier) => tells_of_mark(entry, earlier, change)
        and (entry.kind is not :withdrawn or entry.from == change.value)
      none => entry.kind is :changed
        and entry.incident_id == change.incident_id
        and entry.from == change.replaced
        and entry.to == change.value
    }
  })
}

fn tells_of_mark(entry: Entry, was: Change, now: Change) -> Bool {
  entry.kind == kind_of_edit(was, now)
    and entry.incident_id == was.incident_id
    and (entry.receiver_id else was.incident_id) == now.incident_id
}

// The log shows present names, so an edit to one would change how it reads with no trace.
pub fn edits_are_logged(before: State, after: State) -> Bool {
  has_titles = after.incidents.all_changes(before.incidents, (id, was, now) => {
    (some(earlier), some(incident)) = (was, now) else return true
    earlier.title == incident.title
      or new_entries.any_about(before, after, :incident(id), entry => {
        entry.kind is :retitled and entry.incident_id == id
      })
  })

  has_titles and after.settings.all_changes(before.settings, (id, was, now) => {
    (some(earlier), some(setting)) = (was, now) else return true
    retirement: Kind = if setting.is_retired { :retired } else { :brought_back }
    edits: [(Bool, Kind); 3] = [
      (earlier.name != setting.name, :renamed),
      (earlier.system != setting.system, :moved),
      (earlier.is_retired != setting.is_retired, retirement),
    ]
    edits.all(((is_made, kind)) => {
      not is_made or new_entries.any_about(before, after, :setting(id), entry => entry.kind == kind)
    })
  })
}

pub fn new_names_are_logged(before: State, after: State) -> Bool {
  after.names.all_changes(before.names, (_, was, now) => {
    (some(earlier), some(name)) = (was, now) else return true
    new_entries.last(before, after) is some(entry)
      and entry.kind is :person_renamed
      and tells_of_edit(entry, earlier, name)
  })
}

// The other way round: the log never says that something was done when it wasn't.
pub fn entries_are_true(before: State, after: State) -> Bool {
  after.log.all_changes(before.log, (_, _, now) => {
    entry = now else return true
    if entry.receiver_id is not none and entry.kind is not :handed_over { return false }

    match (entry.kind, entry.setting_id, entry.incident_id) {
      (:opened, _, some(id)) => not before.incidents.has(id) and after.is_open(id)
      (:ended, _, some(id)) => before.is_open(id) and not after.is_open(id)
      (:reopened, _, some(id)) => before.incidents.get(id)?.ended is not none and after.is_open(id)
      (:retitled, _, some(id)) => before.incidents.get(id) is some(was)
        and after.incidents.get(id) is some(incident)
        and tells_of_edit(entry, was.title, incident.title)
      (:person_renamed, none, none) => is_true_of_person(before, after, entry)
      (:withdrawn | :released | :release_undone | :handed_over, some(id), _) =>
        is_true_of_change(before, after, entry, id)
      (_, some(id), _) => is_true_of_setting(before, after, entry, id)
      else => false
    }
  })
}

fn is_true_of_person(before: State, after: State, entry: Entry) -> Bool {
  not after.names.all_changes(before.names, (_, was, now) => {
    (some(earlier), some(name)) = (was, now) else return true
    not tells_of_edit(entry, earlier, name)
  })
}

// The entry doesn't have the change's number, so this looks among the setting's.
fn is_true_of_change(before: State, after: State, entry: Entry, id: Str) -> Bool {
  claim result == any number: Int {
    is_about(entry, before.changes.row((id, number)), after.changes.row((id, number)))
  }

  keys = before.changes.all().under(id).keys()
  prove every number: Int {
    keys.has((id, number)) == (before.changes.row((id, number)) is not none)
  }

  keys.any(key => is_about(entry, before.changes.get(key), after.changes.get(key)))
}

fn is_about(entry: Entry, was: Change?, now: Change?) -> Bool {
  (some(earlier), some(change)) = (was, now) else return false
  value = if entry.kind is :withdrawn | :released { entry.from } else { entry.to }
  change != earlier and tells_of_mark(entry, earlier, change) and value == change.value
}

fn is_true_of_setting(before: State, after: State, entry: Entry, id: Str) -> Bool {
  now = after.settings.get(id) else return false
  was = before.settings.get(id) else return entry.kind is :setting_added and entry.to == now.normal
  match entry.kind {
    :new_normal => entry.from == was.normal and entry.to == now.normal and now.normal != was.normal
    :restored => entry.from == was.actual
      and entry.to == now.actual
      and is_under_incident_of(before, entry, id, was)
      and not proper.is_at(before, id, was, now.actual)
      and proper.is_at(after, id, now, proper.of(before, id, was).value)
    :confirmation_withdrawn => entry.from == was.actual
      and is_taken_back(was, now)
      and is_under_incident_of(after, entry, id, now)
    :changed => now.change_count > was.change_count
      and after.changes.get((id, now.change_count)) is some(change)
      and entry.incident_id == change.incident_id
      and (entry.from, entry.to) == (some(change.replaced), some(change.value))
      and entry.note == change.reason
    :renamed => tells_of_edit(entry, was.name, now.name)
    :moved => tells_of_edit(entry, was.system, now.system)
    :retired => not was.is_retired and now.is_retired
    :brought_back => was.is_retired and not now.is_retired
    else => false
  }
}

// Whether the entry is under the incident that the setting's value is there for, or under none if
// there isn't one. It shares no code with `restoring.incident_behind`, which it checks.
fn is_under_incident_of(db: State, entry: Entry, id: Str, setting: Setting) -> Bool {
  match setting.stands_for {
    some(number) => entry.incident_id == db.changes.get((id, number))?.incident_id
    none => entry.incident_id is none
  }
}

fn tells_of_edit(entry: Entry, was: Str, now: Str) -> Bool {
  was != now and entry.from == was and entry.to == now
}

// ## What goes with an entry

// Any confirmation can be withdrawn, until the setting is set again. Nothing but that gets rid of
// one that has been withdrawn either, so its setting stays listed until then.
pub fn confirmations_follow_the_log(before: State, after: State, tx: Tx) -> Bool {
  after.settings.all_changes(before.settings, (id, was, now) => {
    setting = now else return true
    earlier = was else return setting.confirmation is none
    if new_entries.any_about(before, after, :setting(id), entry => entry.kind is :restored) {
      return setting.revision > earlier.revision
        and setting.confirmation == Confirmation {
          revision: earlier.revision,
          made: Stamp { at: tx.now, by: tx.user_id },
          stood_for: earlier.stands_for,
        }
    }

    entry = new_entries.last(before, after)
    match if entry?.setting_id == id { entry?.kind } else { none } {
      some(:confirmation_withdrawn) => is_taken_back(earlier, setting)
        and (earlier.confirmation?.made.by == tx.user_id or is_supervisor(tx))
      some(:changed) => setting.confirmation is none
      else => setting.confirmation == earlier.confirmation
    }
  })
}

// Nobody has been to the real setting, so no more is known about it than before, and no less.
pub fn letting_go_tells_nothing_new(before: State, after: State) -> Bool {
  entry = new_entries.last(before, after) else return true
  if entry.kind is not :released | :release_undone | :handed_over { return true }

  id = entry.setting_id else return true
  (some(was), some(now)) = (before.settings.get(id), after.settings.get(id)) else return true
  now.actual == was.actual
    and proper.is_in_doubt(after, id, now) == proper.is_in_doubt(before, id, was)
}
