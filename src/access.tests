import server/access_test { Customer }
import server/scenarios { anonymous, checkpoint }
import server/two_worlds
import ./account { joined, mailed_code, signed_in }
import ./changes
import ./catalog { add_setting }
import ./changes { log_change }
import ./confirmations { confirmed_step, withdraw_confirmation }
import ./holds { hand, release_from, undo_latest }
import ./incidents { end_incident, open_incident, reopen_incident }
import ./main { play }
import ./restoring { leftover_refresh, put_back, step_for }
import ./people { engineer, invited }
import ./reset

// This fails if someone can use what isn't for their role, or can still get in after they've left.
// It finds each export by itself. The whole team works on the same records, so those are shared.
test "each route keeps users apart" with scenarios {
  set_time_limit(5m)
  access_test.run(play, set_up_users, [
    :shared("/_calls/account/join"),
    :shared("/_calls/reset/*"),
    :shared("/_calls/changes/*"),
    :shared("/_calls/confirmations/*"),
    :shared("/_calls/history/search"),
    :shared("/_calls/holds/*"),
    :shared("/log.csv"),
    :shared("/_calls/incidents/*"),
    :shared("/_calls/overview/get"),
    :shared("/_calls/restoring/*"),
    :shared("/_calls/catalog/list"),
    :shared("/_calls/catalog/one"),
  ])
}

// The test above lets a `:shared` route send anything. This one plays a scene twice, changing only
// a secret, and fails if any route then sends an outsider something different.
test "only a supervisor can tell what a member's email address is" with scenarios {
  set_time_limit(5m)
  two_worlds.run(play, worlds => {
    (admin, bo) = (signed_in("admin"), engineer("bo"))
    refresh = leftover_refresh(bo)
    _ = worlds.secretly_either(
      owner: admin,
      outsiders: [bo, anonymous()],
      () => admin.post_call(Server.people.invite("Ann", "ann@example.com", :viewer)),
      () => admin.post_call(Server.people.invite("Ann", "amy@example.com", :viewer)),
    )
    withdraw_confirmation(bo, confirmed_step(bo, refresh))
    bo.send(Server.restoring.confirm_all("SCADA", [step_for(bo, refresh)]))
    reopen_incident(bo, 1)
    release_from(bo, 1, refresh)
    undo_latest(bo, 1, refresh)
    hand(bo, 1, open_incident(bo, "Repairs"), refresh)
  })
}

// The test above has someone who has only been invited. This one's name is all over the records.
test "an engineer's work doesn't show their email address to anyone but a supervisor"
    with scenarios {
  set_time_limit(5m)
  two_worlds.run(
    play,
    worlds => {
      (admin, bo, since) = (signed_in("admin"), engineer("bo"), checkpoint())
      var mailbox = "amy"
      _ = worlds.secretly_either(
        owner: admin,
        outsiders: [bo, anonymous()],
        () => {
          mailbox = "ann"
          admin.post_call(Server.people.invite("Annie", "ann@example.com", :engineer))
        },
        () => admin.post_call(Server.people.invite("Annie", "amy@example.com", :engineer)),
      )
      anonymous().send(Server.reset.set_password(mailed_code(mailbox, since), "a-password"))
      annie = signed_in(mailbox)
      refresh = leftover_refresh(annie)
      shown = step_for(bo, refresh)
      put_back(annie, refresh)
      log_change(annie, open_incident(annie, "Flood"), refresh, "5")

      // These are refused because of what Annie has done.
      expect bo.send(Server.restoring.confirm(shown)) fails e and e.code == "out_of_date"
      expect bo.send(Server.restoring.confirm_all("SCADA", [shown])) fails e
        and e.code == "out_of_date"
      expect end_incident(bo, 1) fails e and e.kind is :invalid
      expect bo.send(Server.changes.withdraw(refresh, 2)) fails e and e.kind is :forbidden
      end_incident(annie, 2)
      expect withdraw_confirmation(bo, confirmed_step(annie, refresh)) fails e
        and e.kind is :forbidden
    },
    except: ["POST /_calls/account/sign_in"],  // The outsiders would try her real password.
  )
}

// What a viewer may use comes after `except`, so that a route that's added later is refused too.
const not_for_viewers = """
  /_calls/* except /_calls/account/* /_calls/reset/* /_calls/catalog/list /_calls/catalog/one
  /_calls/changes/choices /_calls/incidents/list /_calls/incidents/one /_calls/overview/get
  /_calls/history/search /_calls/confirmations/latest /_calls/session /_calls/sign_out /_calls/live
  """

// This is called for each of two users, on one server. If the test can't make an export work, it
// prints a line to add here, and a release waits for that.
fn set_up_users(name: Str) -> Customer {
  (user, viewer) = (engineer(name), joined("viewer-{name}"))
  (signed_out, admin) = (joined("old-{name}"), signed_in("admin"))
  expect signed_out.post("/_calls/sign_out", "").status() == 204
  (leaver, leaver_id) = invited("left-{name}", :supervisor)

  // The test can't make up a change or a restoration that would be accepted, so it copies these.
  (setting, storm) = (add_setting("Refresh {name}", "10"), open_incident(user, "Storm {name}"))
  log_change(user, storm, setting, "2")
  log_change(user, storm, setting, "3")
  user.send(Server.changes.withdraw(setting, 2))
  flood = open_incident(user, "Flood {name}")
  log_change(user, flood, setting, "5")
  end_incident(user, flood)
  withdraw_confirmation(user, confirmed_step(user, setting))
  withdraw_confirmation(user, confirmed_step(user, setting))
  user.send(Server.restoring.confirm_all("SCADA", [step_for(user, setting)]))
  release_from(user, storm, setting)
  undo_latest(user, storm, setting)
  hand(user, storm, open_incident(user, "Repairs {name}"), setting)

  Customer {
    people: [user],
    staff: [copy admin],  // They may see every user's data.
    staff_only: [
      "/_calls/people/*",
      "/_calls/catalog/* except /_calls/catalog/list /_calls/catalog/one",
    ],
    refused: [(signed_out, "/_calls/account/me"), (viewer, not_for_viewers)],
    leavers: [(leaver, admin.new_call(Server.people.set_disabled(leaver_id, true)))],
  }
}
