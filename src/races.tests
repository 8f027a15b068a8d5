// Three supervisors load the same screens, and then act at once. Whatever they're told, and
// whatever is saved, has to be what the brief gives for some order of their calls.
import calls { Edit }
import concurrency_check { Call, Timing }
import tasks
import server/scenarios { TestClient }
import ./account { signed_in }
import ./catalog { add_setting, standing_of }
import ./changes { log_change }
import ./holds { Holding, seen_hold }
import ./incidents { end_incident, open_incident, seen_now }
import ./main { play }
import ./people { invited }
import ./restoring { Step, step_for }
import ./revisions { Version }

// Each race begins with the flood open and needing 5. The storm has ended, and left the setting
// at 2. Repairs is open, and has changed nothing.
type Act =
  | confirm
  | log_for_flood
  | withdraw_floods
  | end_flood
  | reopen_storm
  | set_normal
  | look
  | release_floods
  | hand_to_repairs
  | end_repairs

data Model {
  normal: Text = "10",
  actual: Text = "2",
  is_flood_open: Bool = true,
  is_storm_open: Bool = false,
  is_withdrawn: Bool = false,
  is_repairs_open: Bool = true,
  is_released: Bool = false,
  is_handed_over: Bool = false,
  has_new_change: Bool = false,
  is_step_stale: Bool = false,
}

fn Model.proper(self) -> Text {
  if @is_flood_open and @has_new_change { return "1" }
  if @is_storm_open { return "2" }
  if @counts_five() { "5" } else { @normal }
}

fn Model.counts_five(self) -> Bool {
  is_open = if @is_handed_over { @is_repairs_open } else { @is_flood_open }
  is_open and not @is_withdrawn and not @is_released
}

fn Model.is_flood_as_shown(self) -> Bool {
  @counts_five() and not @is_handed_over and not @has_new_change
}

fn Model.allows(self, act: Act) -> Bool {
  match act {
    :confirm => not @is_step_stale
    :log_for_flood => @is_flood_open
    :withdraw_floods => @counts_five()
    :end_flood | :release_floods => @is_flood_as_shown()
    :hand_to_repairs => @is_flood_as_shown() and @is_repairs_open
    :end_repairs => @is_repairs_open and not @is_handed_over
    :reopen_storm => not @is_storm_open
    :set_normal => @normal == "10"
    :look => true
  }
}

// Acts, and gives the answer that the server should.
fn Model.answer(edit self, act: Act) -> Text {
  if not @allows(act) { return "refused" }

  was = (copy @actual, @proper())
  match act {
    :confirm => @actual = "5"
    :log_for_flood => {
      @actual = "1"
      @has_new_change = true
    }
    :withdraw_floods => @is_withdrawn = true
    :end_flood => @is_flood_open = false
    :release_floods => @is_released = true
    :hand_to_repairs => @is_handed_over = true
    :end_repairs => @is_repairs_open = false
    :reopen_storm => @is_storm_open = true
    :set_normal => @normal = "15"
    :look => return "at {@actual}, should be {@proper()}"
  }

  if was != (copy @actual, @proper()) { @is_step_stale = true }
  "done"
}

data Screens {
  step: Step,
  flood: calls.Seen<Version>,
  storm: calls.Seen<Version>,
  repairs: calls.Seen<Version>,
  hold: calls.Seen<Holding>,
}

fn set_up(client: TestClient, round: Int) -> Screens {
  id = client.send(
    Server.catalog.add(catalog.Details { name: "Refresh {round}", system: "EMS" }, "10")
  )
  (flood, storm) = (open_incident(client, "Flood {round}"), open_incident(client, "Storm {round}"))
  log_change(client, flood, id, "5")
  log_change(client, storm, id, "2")
  end_incident(client, storm)
  Screens {
    step: step_for(client, id),
    flood: seen_now(client, flood),
    storm: seen_now(client, storm),
    repairs: seen_now(client, open_incident(client, "Repairs {round}")),
    hold: seen_hold(client, flood, id),
  }
}

fn answer_to(client: TestClient, screens: Screens, act: Act) -> Text {
  id = screens.step.setting_id
  reply = match act {
    :confirm => client.post_call(Server.restoring.confirm(screens.step))
    :log_for_flood => client.post_call(Server.changes.log(screens.flood.value.id, id, "1"))
    :withdraw_floods => client.post_call(Server.changes.withdraw(id, 1))
    :end_flood => client.post_call(Server.incidents.end(screens.flood))
    :release_floods => client.post_call(Server.holds.release(screens.hold))
    :hand_to_repairs =>
      client.post_call(Server.holds.hand_over(screens.hold, screens.repairs.value.id))
    :end_repairs => client.post_call(Server.incidents.end(screens.repairs))
    :reopen_storm => client.post_call(Server.incidents.reopen(screens.storm))
    :set_normal => client.post_call(Server.catalog.set_normal(id, Edit.of("10", "15")))
    :look => {
      shown = standing_of(client, id)
      return "at {shown.actual}, should be {shown.proper}"
    }
  }

  expect reply.status() < 500
  if reply.status() < 300 { "done" } else { "refused" }
}

// Callers set off together, or far enough apart that one overtakes another partway through.
const pace = Timing { gaps: [0s, 0s, 1ms, 2ms, 5ms] }

// Has each of the team make one call, and then looks at the setting once they've all finished.
fn race(team: [TestClient], screens: Screens, acts: [Act]) -> List<Call<Act, Text>> {
  var made = tasks.map_index(acts.size, i => {
    concurrency_check.call(acts[i], pace, act => answer_to(team[i], screens, act))
  })

  made.push(concurrency_check.call(Act.look, pace, act => answer_to(team[0], screens, act)))
  concurrency_check.merge([made])
}

test "a confirmation that races any two other calls goes as some order of them would" (
  rivals: [(Act, Act); 20],
) with scenarios {
  set_time_limit(5m)
  play(() => {
    team = [signed_in("admin"), invited("bo", :supervisor).0, invited("cy", :supervisor).0]
    for round, (second, third) in rivals {
      history = race(team, set_up(team[0], round), [:confirm, second, third])
      expect history.all(call => call.result is not none)
      expect concurrency_check.find_violation(Model {}, history, (edit model, call) => {
        call.result == model.answer(call.request)
      }) is none
    }
  })
}
