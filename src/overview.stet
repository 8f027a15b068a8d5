// What the first screen shows.
import server/backend { Now, User }
import ./incidents { Summary }
import ./standing { Standing }
import ./state { State }

pub data Overview {
  setting_count: Int,
  due: List<Standing>,
  needed: List<Standing>,  // Those whose proper value comes from an open incident.
  recent: List<Summary>,   // The incidents that are open, ended this week, or still have leftovers.
}

const week = 168h

export query get(_: User, db: State, now: Now) -> Overview {
  settings = standing.all(db)
  Overview {
    setting_count: settings.size,
    due: standing.due(db),
    needed: settings.filter(setting => setting.needed_by is not none),
    recent: incidents.summaries(db, settings).filter(incident => {
      ended = incident.ended else return true
      now - ended.at <= week or incident.leftover_count > 0
    }),
  }
}
