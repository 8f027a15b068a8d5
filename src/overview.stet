// What the first screen shows.
import server/backend { User }
import ./standing { Standing }
import ./state { State }

pub data Overview { due: List<Standing> }

export query get(_: User, db: State) -> Overview { Overview { due: standing.due(db) } }
