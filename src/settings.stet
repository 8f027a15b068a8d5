// The list of settings and their normal values, which supervisors keep.
import server/backend { User }
import ./standing { Standing }
import ./state { State }

export query list(_: User, db: State) -> List<Standing> {
  db.settings.all_by(it => it.name).map(row => standing.of(row.key(), row.value()))
}
