import server/scenarios { anonymous }
import ./catalog { set_normal_to }
import ./changes
import ./incidents { reopen_incident }
import ./main { play }
import ./people { engineer }
import ./restoring { leftover_refresh, put_back }

fn in_brief(line: Line) -> Text {
  parts = [line.setting?.name, line.from, line.to, line.incident?.title]
  "{line.signed.by} {line.kind.name}: {parts.filter_map(part => part).join(", ")}"
}

test "the log has who did each thing, newest first" with scenarios {
  play(() => {
    (ann, bo) = (engineer("ann"), engineer("bo"))
    refresh = leftover_refresh(ann)
    put_back(bo, refresh)
    set_normal_to(refresh, "15")
    set_normal_to(refresh, "15.0")
    reopen_incident(bo, 1)
    ann.send(Server.changes.withdraw(refresh, 1))

    expect bo.send(Server.history.search(Query {})).rows.map(line => in_brief(line)) == [
      "ann withdrawn: Refresh, 2 s, Storm",
      "bo reopened: Storm",
      "Supervisor new_normal: Refresh, 10 s, 15 s",
      "bo restored: Refresh, 2 s, 10 s, Storm",
      "ann ended: Storm",
      "ann changed: Refresh, 10 s, 2 s, Storm",
      "ann opened: Storm",
      "Supervisor setting_added: Refresh, 10 s",
    ]
    expect anonymous().send(Server.history.search(Query {})) fails e and e.kind is :signed_out
  })
}
