// Screens name an incident by its title, so two that are open mustn't share one.
import ./spelling
import ./standing { IncidentName }
import ./state { State }

// Gives an open incident that has this title, other than `id`.
pub fn namesake(db: State, id: Int, title: Str) -> IncidentName? {
  claim (result is none) == is_unused(db, id, title)

  for row in db.incidents.all() {
    other = row.value()
    if other.ended is not none or row.key() == id { continue }
    if spelling.key(other.title) == spelling.key(title) {
      return IncidentName { id: row.key(), title: other.title }
    }
  }

  none
}

pub spec fn is_unused(db: State, id: Int, title: Str) -> Bool {
  every other_id: Int {
    if other_id != id and db.incidents.row(other_id) is some(other) and other.ended is none {
      spelling.key(other.title) != spelling.key(title)
    }
  }
}
