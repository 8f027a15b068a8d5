// The rules that every change to the saved data has to follow. `State.rules` applies them, to the
// State as it was `before` the change and as it would be `after`.
import server/saved_state { Tx }
import ./proper
import ./roles { Role }
import ./state { Change, Setting, Stamp, State }

// ## Who may do what

fn is_supervisor(tx: Tx) -> Bool { tx.role >= Role.supervisor.rank() }

pub fn only_supervisors_name_others(before: State, after: State, tx: Tx) -> Bool {
  is_supervisor(tx) or after.names.all_changes(before.names, (id, _, _) => id == tx.user_id)
}

// This covers adding a setting, and also renaming one, which would give it another's normal value.
pub fn only_supervisors_set_normals(before: State, after: State, tx: Tx) -> Bool {
  is_supervisor(tx) or after.settings.all_changes(before.settings, (_, was, now) => {
    (some(earlier), some(setting)) = (was, now) else return false
    Setting { actual, stands_for, change_count, revision, .. } = setting
    setting == Setting { ..earlier, actual, stands_for, change_count, revision }
  })
}

pub fn viewers_change_nothing(before: State, after: State, tx: Tx) -> Bool {
  if tx.role >= Role.engineer.rank() { return true }

  after.settings.all_changes(before.settings, (_, _, _) => false)
    and after.incidents.all_changes(before.incidents, (_, _, _) => false)
    and after.changes.all_changes(before.changes, (_, _, _) => false)
    and after.log.all_changes(before.log, (_, _, _) => false)
}

// ## Values

pub fn only_proper_values_are_set(before: State, after: State) -> Bool {
  after.settings.all_changes(before.settings, (id, was, now) => {
    setting = now else return true
    was?.actual == setting.actual or setting.actual == proper.of(after, id, setting).value
  })
}

// What a setting stands for can only be changed while it's at its proper value.
pub fn leftovers_keep_their_incidents(before: State, after: State) -> Bool {
  after.settings.all_changes(before.settings, (id, was, now) => {
    setting = now else return true
    was?.stands_for == setting.stands_for or setting.actual == proper.of(after, id, setting).value
  })
}

pub fn revisions_follow_values(before: State, after: State) -> Bool {
  before.settings.all().keys().all(id => {
    (some(was), some(now)) = (before.settings.get(id), after.settings.get(id)) else return true
    is_same = now.actual == was.actual
      and proper.of(after, id, now).value == proper.of(before, id, was).value
    now.revision > was.revision or (is_same and now.revision == was.revision)
  })
}

// ## The record

pub fn new_changes_are_honest(before: State, after: State, tx: Tx) -> Bool {
  after.changes.all_changes(before.changes, (key, was, now) => {
    (none, some(change)) = (was, now) else return true
    after.is_open(change.incident_id)
      and change.logged.by == tx.user_id
      and after.settings.get(key.0)?.change_count == key.1
  })
}

pub fn changes_are_only_withdrawn(before: State, after: State, tx: Tx) -> Bool {
  after.changes.all_changes(before.changes, (_, was, now) => {
    change = was else return true
    change.withdrawn is none
      and now == Change { ..change, withdrawn: Stamp { at: tx.now, by: tx.user_id } }
      and (change.logged.by == tx.user_id or is_supervisor(tx))
  })
}

// Otherwise a change could be lost by cutting it off from its setting or its incident.
pub fn nothing_is_dropped(before: State, after: State) -> Bool {
  after.incidents.all_changes(before.incidents, (_, _, now) => now is not none)
    and after.settings.all_changes(before.settings, (_, was, now) => {
      now is some(setting) and setting.change_count >= (was?.change_count else 0)
    })
}

pub fn log_only_grows(before: State, after: State, tx: Tx) -> Bool {
  after.log.all_changes(before.log, (_, was, now) => was is none and now?.stamp.by == tx.user_id)
}

pub fn new_values_are_logged(before: State, after: State) -> Bool {
  after.settings.all_changes(before.settings, (id, was, now) => {
    setting = now else return true
    (was?.normal == setting.normal or is_logged(before, after, id, setting.normal))
      and (was?.actual == setting.actual or is_logged(before, after, id, setting.actual))
  })
}

fn is_logged(before: State, after: State, id: Str, value: Str) -> Bool {
  number = after.log.size()
  number > before.log.size()
    and after.log.get(number) is some(entry)
    and entry.setting_id == id
    and entry.to == value
}
