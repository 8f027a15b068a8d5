// Logged changes as the page lists them, each with what has become of it.
import server/backend { User }
import ../share/incident_names { IncidentName }
import ./access
import ./account { Signature }
import ./proper
import ./standing
import ./state { Change, State }

// A change is `overridden` by a newer one from another incident, and counts again if that ends
// first. One that's `replaced`, by its own incident, doesn't.
pub type Fate =
  | in_force
  | overridden(by: IncidentName)
  | replaced
  | withdrawn
  | released(signed: Signature, revision: Int)
  | ended

pub data ChangeRow {
  setting_id: Text,
  number: Int,
  setting_name: Text,
  system: Text,
  incident: IncidentName,
  handed_from: List<IncidentName>,  // starting with the one that it was logged against
  value: Text,
  replaced: Text,
  reason: Text,
  logged: Signature,
  fate: Fate,
  may_withdraw: Bool,
}

// Gives the changes that an incident holds, or has handed over, newest first.
pub fn of_incident(db: State, user: User, incident_id: Int) -> List<ChangeRow> {
  var rows = List<ChangeRow>()
  for row in db.changes.all_with_key(it => it.incident, incident_id) {
    rows.push(describe(db, user, row.key().0, row.key().1, row.value()))
  }

  rows.sorted_by(row => row.logged.at).reversed()
}

// Gives the changes that a setting could still go back to, newest first.
pub fn still_needed(db: State, user: User, setting_id: Str) -> List<ChangeRow> {
  var rows = List<ChangeRow>()
  for row in db.changes.all().under(setting_id).reversed() {
    change = row.value()
    if proper.counts(db, change)
        and not rows.any(newer => newer.incident.id == change.incident_id) {
      rows.push(describe(db, user, setting_id, row.key().1, change))
    }
  }

  rows
}

fn describe(db: State, user: User, setting_id: Str, number: Int, change: Change) -> ChangeRow {
  setting = db.setting(setting_id)
  ChangeRow {
    setting_id,
    number,
    setting_name: setting.name,
    system: setting.system,
    incident: standing.incident_name(db, change.incident_id),
    handed_from: change.handed_from.map(id => standing.incident_name(db, id)),
    value: change.value,
    replaced: change.replaced,
    reason: change.reason,
    logged: account.signature(db, change.logged),
    fate: fate_of(db, setting_id, number, change),
    may_withdraw: proper.counts(db, change)
      and access.may_withdraw(user.id, user.role, change.logged),
  }
}

fn fate_of(db: State, setting_id: Str, number: Int, change: Change) -> Fate {
  if change.withdrawn is not none { return :withdrawn }
  if change.released() is some(release) {
    return :released(account.signature(db, release.made), release.revision)
  }

  if not db.is_open(change.incident_id) { return :ended }

  later = db.changes.all().under(setting_id).after((setting_id, number)).values()
  rivals = later.filter(other => proper.counts(db, other))
  newest = rivals.last() else return :in_force
  if rivals.any(other => other.incident_id == change.incident_id) { return :replaced }
  :overridden(standing.incident_name(db, newest.incident_id))
}
