import server/access_test { Customer }
import server/scenarios { anonymous }
import server/two_worlds
import ./account { joined, signed_in }
import ./incidents { reopen_incident }
import ./main { play }
import ./restoring { leftover_refresh, put_back }
import ./people { engineer, invited }

// This fails if someone can use what isn't for their role, or can still get in after they've left.
// It finds each export by itself. The whole team works on the same records, so those are shared.
test "each route keeps users apart" with scenarios {
  set_time_limit(5m)
  access_test.run(play, set_up_users, [
    :shared("/_calls/account/join"),
    :shared("/_calls/reset/*"),
    :shared("/_calls/changes/*"),
    :shared("/_calls/incidents/*"),
    :shared("/_calls/overview/get"),
    :shared("/_calls/restoring/*"),
    :shared("/_calls/settings/list"),
    :shared("/_calls/settings/one"),
  ])
}

// The test above lets a `:shared` route send anything. This one plays a scene twice, changing only
// a secret, and fails if any route then sends an outsider something different. Copy it for each
// thing that your app hides, such as a private title or a bid.
test "only a supervisor can tell what a member's email address is" with scenarios {
  set_time_limit(5m)
  two_worlds.run(play, worlds => {
    (admin, bo) = (signed_in("admin"), engineer("bo"))
    refresh = leftover_refresh(bo)
    _ = worlds.secretly_either(
      owner: admin,
      outsiders: [bo, anonymous()],
      () => admin.post_call(Server.people.invite("Ann", "ann@example.com", :viewer)),
      () => admin.post_call(Server.people.invite("Ann", "amy@example.com", :viewer)),
    )
    put_back(bo, refresh)
    reopen_incident(bo, 1)
  })
}

// What a viewer may use comes after `except`, so that a route that's added later is refused too.
const not_for_viewers = "/_calls/changes/* /_calls/incidents/* /_calls/restoring/* except /_calls/changes/choices /_calls/incidents/list /_calls/incidents/one"

// This is called for each of two users, on one server. If the test can't make an export work, it
// prints a line to add here, and a release waits for that.
fn set_up_users(name: Str) -> Customer {
  (user, viewer) = (engineer(name), joined("viewer-{name}"))
  (signed_out, admin) = (joined("old-{name}"), signed_in("admin"))
  expect signed_out.post("/_calls/sign_out", "").status() == 204
  (leaver, leaver_id) = invited("left-{name}", :supervisor)
  Customer {
    people: [user],
    staff: [copy admin],  // They may see every user's data.
    staff_only: [
      "/_calls/people/*",
      "/_calls/settings/* except /_calls/settings/list /_calls/settings/one",
    ],
    refused: [(signed_out, "/_calls/account/me"), (viewer, not_for_viewers)],
    leavers: [(leaver, admin.new_call(Server.people.set_disabled(leaver_id, true)))],
  }
}
