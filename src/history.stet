// Reading the log of who did what, and when.
import fields
import text_search
import extra/data_table { Query, ServerPage }
import server/backend { User }
import ../share/entry_kinds { Kind }
import ../share/incident_names { IncidentName }
import ./account { Signature }
import ./standing
import ./state { Entry, State }

pub data SettingName { id: Text, name: Text, system: Text }

pub SettingName is fields.Fields

pub data Line {
  key number: Int,
  signed: Signature,
  kind: Kind,
  setting: SettingName?,
  incident: IncidentName?,
  receiver: IncidentName?,
  from: Text?,
  to: Text?,
  note: Text,
}

pub Line is fields.Fields

// A setting's or an incident's own screen shows this many of its entries.
const recent_count = 20

// Gives the newest first, as all of these do.
export query search(_: User, db: State, query: Query) -> ServerPage<Line> {
  (words, kinds) = (query.search_words(), query.filter_values("kind"))
  var found = db.log.all().reversed().map(row => line(db, row.key(), row.value()))
  found.retain(it => kinds.is_empty() or kinds.has(it.kind.name))
  found.retain(it => words.all(word => text_search.contains(searchable_text(it), word)))
  query.page_of(found)
}

pub fn of_setting(db: State, id: Str) -> List<Line> {
  entries = db.log.all_with_key(it => it.setting, id)
  entries.reversed().limit(recent_count).map(row => line(db, row.key(), row.value()))
}

pub fn of_incident(db: State, id: Int) -> List<Line> {
  entries = db.log.all_with_key(it => it.incident, id)
  entries.reversed().limit(recent_count).map(row => line(db, row.key(), row.value()))
}

pub fn line(db: State, number: Int, entry: Entry) -> Line {
  Line {
    number,
    signed: account.signature(db, entry.stamp),
    kind: entry.kind,
    setting: entry.setting_id.map(id => setting_name(db, id)),
    incident: entry.incident_id.map(id => standing.incident_name(db, id)),
    receiver: entry.receiver_id.map(id => standing.incident_name(db, id)),
    from: entry.from,
    to: entry.to,
    note: entry.note,
  }
}

fn setting_name(db: State, id: Str) -> SettingName {
  setting = db.settings.get(id) else panic("settings are never removed")
  SettingName { id, name: setting.name, system: setting.system }
}

fn searchable_text(line: Line) -> Text {
  parts = [
    line.setting?.name,
    line.setting?.system,
    line.incident?.title,
    line.receiver?.title,
    line.from,
    line.to,
  ]
  "{line.signed.by} {line.note} {parts.filter_map(part => part).join(" ")}"
}
