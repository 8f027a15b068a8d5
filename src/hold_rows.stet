// What the page offers to release, hand over or undo.
import ../share/incident_names { IncidentName }
import ./account { Signature }
import ./holds { Holding }
import ./plan
import ./standing { Standing }
import ./state { Setting, State }

// `values` are those of the changes that count, oldest first.
pub data Hold {
  holding: Holding,
  incident: IncidentName,
  values: List<Text>,
  if_released: Standing,
}

// A release that can be undone. `value` is that of its newest change.
pub data Released {
  setting_id: Text,
  setting_name: Text,
  system: Text,
  incident: IncidentName,
  revision: Int,
  value: Text,
  signed: Signature,
}

pub data Holds { held: List<Hold> = [], released: List<Released> = [] }

pub fn of_incident(db: State, incident_id: Int, now: Moment) -> Holds {
  var found = Holds {}
  if not db.is_open(incident_id) { return found }

  keys = db.changes.all_with_key(it => it.incident, incident_id).keys()
  settings = db.settings.get_all(Set.of(keys.map(key => key.0)).into_list())
  for (id, setting) in settings.sorted_by(((_, it)) => it.name_key()) {
    found.add(db, incident_id, id, setting, now)
  }

  found
}

pub fn of_setting(db: State, id: Str, setting: Setting, now: Moment) -> Holds {
  var found = Holds {}
  for incident_id in Set.of(
    db.changes.all().under(id).reversed().map(row => row.value().incident_id)
  ) {
    if db.is_open(incident_id) { found.add(db, incident_id, id, setting, now) }
  }

  found
}

fn Holds.add(
  edit self,
  db: State,
  incident_id: Int,
  setting_id: Str,
  setting: Setting,
  now: Moment,
) {
  incident = standing.incident_name(db, incident_id)
  holding = holds.holding(db, incident_id, setting_id)
  if not holding.numbers.is_empty() {
    @held.push(Hold {
      holding,
      incident,
      values: holding.numbers.into_list()
        .sorted()
        .filter_map(number => db.changes.get((setting_id, number))?.value),
      if_released: standing.of(plan.as_if_ended(db, incident_id, now), setting_id, setting),
    })
  }

  var listed = Set<Int>()
  for change in db.changes.all().under(setting_id).reversed().values() {
    release = change.released() else continue
    if change.incident_id != incident_id or listed.has(release.revision) { continue }

    listed.add(release.revision)
    @released.push(Released {
      setting_id,
      setting_name: setting.name,
      system: setting.system,
      incident,
      revision: release.revision,
      value: change.value,
      signed: account.signature(db, release.made),
    })
  }
}
