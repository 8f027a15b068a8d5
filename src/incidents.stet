// Opening, ending and reopening the incidents that changes are logged against.
import calls { Edit, Seen }
import fields
import server/backend { Now, Tx, User }
import ../share/causes { Leftover }
import ./access
import ./account { Signature }
import ./change_rows { ChangeRow }
import ./consistency
import ./history { Line }
import ./hold_rows { Holds }
import ./names
import ./plan { Plan }
import ./proper
import ./revisions { Version }
import ./roles { Role }
import ./standing { Standing }
import ./state { Entry, Incident, Name, Note, State }

pub data Details { title: Name, notes: Note = "" }

pub data Summary {
  key id: Int,
  title: Text,
  opened: Signature,
  ended: Signature?,
  change_count: Int,
  leftover_count: Int,
  oldest_leftover: Moment?,
}

pub Summary is fields.Fields

pub data IncidentPage {
  summary: Summary,
  details: Details,
  version: Version,
  changes: List<ChangeRow>,
  holds: Holds,
  history: List<Line>,
  plan: Plan,
  preview: Plan?,  // none once it has ended
}

export query list(_: User, db: State) -> List<Summary> { summaries(db, standing.all(db)) }

export query one(user: User, db: State, now: Now, id: Int) -> IncidentPage {
  claim if consistency.holds(db) { succeeds == db.incidents.has(id) }
  claim if succeeds { plan.is_right(db, id, result.plan) }
  claim if succeeds {
    match result.preview {
      some(preview) => db.is_open(id) and plan.is_right(plan.as_if_ended(db, id, now), id, preview)
      none => not db.is_open(id)
    }
  }

  claim if succeeds {
    result.version == Version { id, revision: db.incidents.row(id)?.revision else 0 }
  }

  incident = db.incident(id)
  own_plan = plan.of(db, id)
  IncidentPage {
    summary: summarize(db, id, incident, leftovers_among(own_plan.restore)),
    details: Details { title: incident.title, notes: incident.notes },
    version: Version { id, revision: incident.revision },
    changes: change_rows.of_incident(db, user, id),
    holds: hold_rows.of_incident(db, id, now),
    history: history.of_incident(db, id),
    plan: own_plan,
    preview: if incident.ended is none { plan.preview(db, id, now) } else { none },
  }
}

export mutation open(edit db: State, edit tx: Tx, details: Details) -> Int {
  claim succeeds
    == (old tx.role >= Role.engineer.rank()
      and is_free(old db, old db.incidents.size() + 1, details.title))
  claim if succeeds {
    db.is_open(result) and not old db.incidents.has(result) and touches_only(old db, db, result)
  }

  access.check_may_work(tx.role)
  id = db.incidents.size() + 1
  title = free_title(db, id, details.title)
  db.incidents.insert(id, Incident { title, notes: details.notes, opened: state.stamp(tx) })
  db.record(Entry { stamp: state.stamp(tx), kind: :opened, incident_id: id })
  id
}

export mutation update(edit db: State, edit tx: Tx, id: Int, change: Edit<Details>) -> Details {
  access.check_may_work(tx.role)
  saved = db.incident(id)
  Details { title: typed, notes } = change.over(Details { title: saved.title, notes: saved.notes })
  title = if typed == saved.title { typed } else { free_title(db, id, typed) }
  db.incidents.put(id, Incident { ..saved, title, notes })
  if title != saved.title {
    db.record(Entry {
      stamp: state.stamp(tx),
      kind: :retitled,
      incident_id: id,
      from: saved.title,
      to: title,
    })
  }

  Details { title, notes }
}

export mutation end(edit db: State, edit tx: Tx, seen: Seen<Version>) {
  claim succeeds == (may_decide(old db, old tx.role, seen.value) and old db.is_open(seen.value.id))
  claim if succeeds { db.incidents.row(seen.value.id)?.ended?.at == tx.now }
  claim touches_only(old db, db, seen.value.id)

  // The page's `IncidentButtons` relies on this, to tell its own ending from anyone else's.
  claim if succeeds {
    db.incidents.row(seen.value.id)?.revision == seen.value.revision + 1
  }

  // The preview comes true.
  claim if succeeds {
    every id: Text {
      if db.settings.row(id) is some(setting) {
        proper.of(db, id, setting)
          == proper.of(plan.as_if_ended(old db, seen.value.id, tx.now), id, setting)
      }
    }
  }

  // Nothing that another incident needs is given up.
  claim every id: Text {
    if db.settings.row(id) is some(setting)
        and proper.of(old db, id, setting).change is some(number)
        and db.changes.row((id, number))?.incident_id != seen.value.id {
      proper.of(db, id, setting) == proper.of(old db, id, setting)
    }
  }

  access.check_may_work(tx.role)
  id = seen.value.id
  saved = db.incident(id)
  if saved.ended is some(ended) {
    fail calls.invalid("{account.name_of(db, ended.by)} has already ended this incident.")
  }

  seen.check_unchanged(Version { id, revision: saved.revision }, message: changed_meanwhile)
  db.incidents.put(id, Incident { ..saved, ended: state.stamp(tx) })
  revisions.note_work_on(edit db, id)
  db.record(Entry { stamp: state.stamp(tx), kind: :ended, incident_id: id })
}

export mutation reopen(edit db: State, edit tx: Tx, seen: Seen<Version>) {
  claim succeeds
    == (may_decide(old db, old tx.role, seen.value)
      and old db.incidents.row(seen.value.id) is some(was)
      and was.ended is not none
      and names.is_title_unused(old db, seen.value.id, was.title))
  claim if succeeds { db.is_open(seen.value.id) }
  claim touches_only(old db, db, seen.value.id)

  access.check_may_work(tx.role)
  id = seen.value.id
  saved = db.incident(id)
  if saved.ended is none { fail calls.invalid("This incident is already open.") }

  seen.check_unchanged(Version { id, revision: saved.revision }, message: changed_meanwhile)
  if names.incident_namesake(db, id, saved.title) is some(other) {
    fail calls.invalid("{already_open(db, other)} Rename one of them, and try again.")
  }

  db.incidents.put(id, Incident { ..saved, ended: none })
  revisions.note_work_on(edit db, id)
  db.record(Entry { stamp: state.stamp(tx), kind: :reopened, incident_id: id })
}

spec fn may_decide(db: State, rank: Int, seen: Version) -> Bool {
  rank >= Role.engineer.rank() and db.incidents.row(seen.id)?.revision == seen.revision
}

spec fn touches_only(before: State, after: State, incident_id: Int) -> Bool {
  after.incidents.differs_only_at(before.incidents, incident_id)
    and identical(after.settings, before.settings)
    and identical(after.changes, before.changes)
}

const changed_meanwhile =
  "Someone has worked on this incident since you saw it. Look it over, and try again."

// Gives the newest first. `settings` is where all of those stand.
pub fn summaries(db: State, settings: [Standing]) -> List<Summary> {
  leftovers = leftovers_among(settings)
  db.incidents.all().reversed().map(row => summarize(db, row.key(), row.value(), leftovers))
}

fn leftovers_among(settings: [Standing]) -> List<Leftover> {
  settings.filter_map(setting => setting.cause?.as_leftover())
}

fn summarize(db: State, id: Int, incident: Incident, leftovers: [Leftover]) -> Summary {
  left_at = leftovers.filter(it => it.incident.id == id).map(it => it.since)

  Summary {
    id,
    title: incident.title,
    opened: account.signature(db, incident.opened),
    ended: incident.ended.map(stamp => account.signature(db, stamp)),
    change_count: db.changes.count_by(it => it.incident, id),
    leftover_count: left_at.size,
    oldest_leftover: left_at.min(),
  }
}

// When a storm hits, two engineers may each reach for a new incident.
fn free_title(db: State, id: Int, typed: Str) -> Name {
  claim succeeds == is_free(db, id, typed)

  title = names.read(typed, field: "title")
  other = names.incident_namesake(db, id, title) else return title
  fail calls.invalid(already_open(db, other), field: "title")
}

fn already_open(db: State, id: Int) -> Text {
  "“{db.incident(id).title}” is already open, as #{id}."
}

// Whether it's a valid title, and no open incident but `id` has it.
spec fn is_free(db: State, id: Int, typed: Str) -> Bool {
  names.read(typed, field: "title") returns title and names.is_title_unused(db, id, title)
}
