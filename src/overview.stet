// What the first screen shows.
import server/backend { Now, User }
import ./incidents { Summary }
import ./proper
import ./standing { Standing }
import ./state { State }

pub data Overview {
  setting_count: Int,
  due: List<Standing>,
  needed: List<Standing>,  // Those whose proper value comes from an open incident.
  recent: List<Summary>,   // The incidents that are open, ended this week, or still have leftovers.
}

const week = 168h

export query get(_: User, db: State, now: Now) -> Overview {
  claim succeeds and result.setting_count == db.settings.size()
  claim succeeds and standing.is_all_that_is_due(db, result.due)
  claim succeeds and is_all_that_is_needed(db, result.needed)

  settings = standing.all(db)
  proof standing.filter_adds_no_repeats(settings, setting => setting.needed_by is not none)
  Overview {
    setting_count: settings.size,
    due: standing.due(db),
    needed: settings.filter(setting => setting.needed_by is not none),
    recent: incidents.summaries(db, settings).filter(incident => {
      ended = incident.ended else return true
      now - ended.at <= week or incident.leftover_count > 0
    }),
  }
}

spec fn is_all_that_is_needed(db: State, listed: [Standing]) -> Bool {
  standing.has_no_repeats(listed)
    and every it in listed { standing.is_true(db, it) and it.needed_by is not none }
    and every id: Text {
      if db.settings.row(id) is some(setting) and proper.of(db, id, setting).change is not none {
        listed.any(it => it.id == id)
      }
    }
}
