// The rules that every change to the saved data has to follow. Each is tested before anything is
// saved, and `proved require` also has `stet prove` show that no mutation could break it.
import server/saved_state { Tx }
import ./roles { Role }
import ./state { State }

pub fn keep_roles(before: State, after: State, edit tx: Tx) {
  is_supervisor = tx.role >= Role.supervisor.rank()

  only_own_name = after.names.all_changes(before.names, (id, _, _) => id == tx.user_id)
  tx.guard_rule("only a supervisor names someone else", is_supervisor or only_own_name)

  same_normals =
    after.settings.all_changes(before.settings, (_, was, now) => { was?.normal == now?.normal })
  kept_normals =
    tx.keeps_rule("only a supervisor sets normal values", is_supervisor or same_normals)
  proved require kept_normals

  is_untouched = after.settings.all_changes(before.settings, (_, _, _) => false)
    and after.incidents.all_changes(before.incidents, (_, _, _) => false)
  kept_viewers =
    tx.keeps_rule("a viewer changes nothing", tx.role >= Role.engineer.rank() or is_untouched)
  proved require kept_viewers
}
