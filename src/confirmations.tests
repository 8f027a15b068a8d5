import tasks
import test_tabs { css }
import server/scenarios { TestClient, kill, start, wait }
import ./account { signed_in }
import ./catalog { add_setting, set_normal_to, standing_of }
import ./changes { log_change }
import ./incidents { end_incident, open_incident, reopen_incident }
import ./main { play }
import ./people { engineer, invited }
import ./restoring { Lag, Step, leftover_refresh, post_after, step_for }
import ./standing { Standing }
import ./overview

// Confirms the setting's step, and returns that.
pub fn confirmed_step(client: TestClient, setting_id: Str) -> Step {
  step = step_for(client, setting_id)
  client.send(Server.restoring.confirm(step))
  step
}

pub fn withdraw_confirmation(client: TestClient, step: Step) {
  client.send(Server.confirmations.withdraw(step.setting_id, step.revision))
}

fn left_by(setting: Standing) -> Text? {
  if setting.cause is some(:leftover(leftover)) { leftover.incident.title } else { none }
}

test "a confirmation is withdrawn once, by whoever made it or a supervisor" with scenarios {
  play(() => {
    (ann, bo, (vi, _)) = (engineer("ann"), engineer("bo"), invited("vi", :viewer))
    step = confirmed_step(ann, leftover_refresh(ann))
    for other in [bo, vi] {
      expect withdraw_confirmation(other, step) fails e and e.kind is :forbidden
    }

    expect standing_of(ann, step.setting_id).status is :normal
    withdraw_confirmation(each(signed_in("admin"), copy ann), step)
    expect withdraw_confirmation(ann, step) fails e
      and e.message == "That confirmation has already been withdrawn."
  })
}

test "a confirmation can't be withdrawn once its setting is changed or confirmed again"
    with scenarios {
  play(() => {
    (ann, bo) = (engineer("ann"), engineer("bo"))
    refresh = leftover_refresh(ann)
    (first, fire) = (confirmed_step(ann, refresh), open_incident(bo, "Fire"))
    log_change(bo, fire, refresh, "5")
    expect withdraw_confirmation(ann, first) fails e
      and e.message == "A confirmation can't be withdrawn once a change has been logged to Refresh."
    expect standing_of(ann, refresh) is Standing { actual: "5 s", status: :held, .. }

    end_incident(bo, fire)
    second = confirmed_step(ann, refresh)
    expect withdraw_confirmation(ann, first) fails e
      and e.message == "A confirmation can't be withdrawn once Refresh has been confirmed again."
    withdraw_confirmation(ann, second)
    expect left_by(standing_of(ann, refresh)) == "Fire"
  })
}

test "a withdrawn confirmation leaves the older leftover listed, whatever its proper value becomes"
    with scenarios {
  play(() => {
    (ann, refresh) = (engineer("ann"), add_setting("Refresh", "10"))
    (storm, fire) = (open_incident(ann, "Storm"), open_incident(ann, "Fire"))
    log_change(ann, storm, refresh, "5")
    log_change(ann, fire, refresh, "2")
    end_incident(ann, fire)
    step = confirmed_step(ann, refresh)
    end_incident(ann, storm)
    withdraw_confirmation(ann, step)

    for normal in ["10", "2", "5"] {
      set_normal_to(refresh, normal)
      [listed] = ann.send(Server.overview.get()).due else never
      expect listed.proper == "{normal} s" and left_by(listed) == "Fire"
    }
  })
}

test "of two people who withdraw a confirmation at once, one succeeds" (lags: [Lag; 2])
    with scenarios {
  play(() => {
    team = [engineer("ann"), signed_in("admin")]
    step = confirmed_step(team[0], leftover_refresh(team[0]))
    withdrawing = Server.confirmations.withdraw(step.setting_id, step.revision)
    replies = tasks.map_index(team.size, i => post_after(lags[i], team[i], withdrawing))
    expect replies.count(reply => reply.status() < 300) == 1
    expect replies.count(reply => reply.contains("already been withdrawn")) == 1
  })
}

test "a withdrawal that races a new change never puts that in doubt" (lags: [Lag; 2])
    with scenarios {
  play(() => {
    (ann, bo) = (engineer("ann"), engineer("bo"))
    refresh = leftover_refresh(ann)
    withdrawing = Server.confirmations.withdraw(refresh, confirmed_step(ann, refresh).revision)
    logging = Server.changes.log(open_incident(bo, "Fire"), refresh, "5")
    _ = tasks.all(
      () => post_after(lags[0], ann, withdrawing),
      () => post_after(lags[1], bo, logging),
    )
    expect standing_of(ann, refresh) is Standing { actual: "5 s", status: :held, .. }
  })
}

test "a withdrawal is saved, and isn't refused as a repeat, if the server crashes or its disk fails"
    with scenarios {
  play(() => {
    ann = engineer("ann")
    step = confirmed_step(ann, leftover_refresh(ann))
    withdrawing = Server.confirmations.withdraw(step.setting_id, step.revision)
    same_call = ann.with_header("idempotency-key", "k1")
    _ = simulate(() => same_call.post_call(withdrawing))
    same_call.send(withdrawing)
    expect left_by(standing_of(ann, step.setting_id)) == "Storm"
  })
}

// ## Through the page

const confirm_refresh = "Confirm that Refresh is set to 10 s"
const withdraw_refresh = "Withdraw the confirmation that Refresh is set to 10 s"

test "a leftover that was confirmed by mistake is listed again, with its incident and its age"
    with scenarios, test_tabs {
  play(() => {
    (ann, bo) = (engineer("ann"), engineer("bo"))
    refresh = leftover_refresh(ann)
    wait(1h)
    (own, other) = (ann.open_tab("/"), bo.open_tab("/"))
    own.click(confirm_refresh)
    wait(15s)
    own.click(withdraw_refresh)
    own.click("Withdraw it")
    wait(15s)

    if each(false, true) {
      kill()
      start([])
      for tab in [own, other] { tab.reload() }
    } else {
      // Bo's step had been ticked off, so it comes back as a warning.
      expect other.has_text(css(".overtaken"), "It should still be 10 s")
    }

    for tab in [own, other] {
      expect tab.is_visible("A confirmation was withdrawn, so check what it's really at")
      expect tab.is_visible("Left over from Storm, which ended 1 hour ago")
      expect tab.count(css(".done")) == 0
    }

    expect own.is_visible(confirm_refresh)
    own.visit("/incidents")
    expect own.texts(css("tbody .badge")) == ["Ended", "1 left over"]
    own.visit("/log")
    expect own.texts(css("tbody .badge"))[..2] == ["Confirmation withdrawn", "Restored"]

    if other.is_visible("Got it, for Refresh") { other.click("Got it, for Refresh") }
    other.click(confirm_refresh)
    expect standing_of(ann, refresh).status is :normal
  })
}
