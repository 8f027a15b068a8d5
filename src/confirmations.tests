import tasks
import test_tabs { css }
import server/scenarios { TestClient, kill, start, wait }
import ./account { signed_in }
import ./catalog { add_setting, left_by, set_normal_to, standing_of }
import ./changes { log_change }
import ./incidents { end_incident, open_incident, reopen_incident }
import ./main { play }
import ./people { engineer, invited }
import ./restoring { Lag, Step, confirm_refresh, leftover_refresh, post_after, step_for }
import ./standing { Standing }
import ./overview

// Confirms the setting's step, and returns that.
pub fn confirmed_step(client: TestClient, setting_id: Str) -> Step {
  step = step_for(client, setting_id)
  client.send(Server.restoring.confirm(step))
  step
}

pub fn withdraw_confirmation(client: TestClient, step: Step) {
  client.send(Server.confirmations.withdraw(step.setting_id, step.revision))
}

test "a confirmation is withdrawn once, by whoever made it or a supervisor" with scenarios {
  play(() => {
    (ann, bo, (vi, _)) = (engineer("ann"), engineer("bo"), invited("vi", :viewer))
    step = confirmed_step(ann, leftover_refresh(ann))
    for other in [bo, vi] {
      expect withdraw_confirmation(other, step) fails e and e.kind is :forbidden
    }

    expect standing_of(ann, step.setting_id).status is :normal
    withdraw_confirmation(each(signed_in("admin"), copy ann), step)
    expect withdraw_confirmation(ann, step) fails e
      and e.message == "That confirmation has already been withdrawn."
  })
}

test "a confirmation can't be withdrawn once its setting is changed or confirmed again"
    with scenarios {
  play(() => {
    (ann, bo) = (engineer("ann"), engineer("bo"))
    refresh = leftover_refresh(ann)
    (first, fire) = (confirmed_step(ann, refresh), open_incident(bo, "Fire"))
    log_change(bo, fire, refresh, "5")
    expect withdraw_confirmation(ann, first) fails e
      and e.message == "A confirmation can't be withdrawn once a change has been logged to Refresh."
    expect standing_of(ann, refresh) is Standing { actual: "5 s", status: :held, .. }

    end_incident(bo, fire)
    second = confirmed_step(ann, refresh)
    expect withdraw_confirmation(ann, first) fails e
      and e.message == "A confirmation can't be withdrawn once Refresh has been confirmed again."
    withdraw_confirmation(ann, second)
    expect left_by(standing_of(ann, refresh))?.title == "Fire"
  })
}

test "a withdrawn confirmation leaves the older leftover listed, whatever its proper value becomes"
    with scenarios {
  play(() => {
    (ann, refresh) = (engineer("ann"), add_setting("Refresh", "10"))
    (storm, fire) = (open_incident(ann, "Storm"), open_incident(ann, "Fire"))
    log_change(ann, storm, refresh, "5")
    log_change(ann, fire, refresh, "2")
    end_incident(ann, fire)
    step = confirmed_step(ann, refresh)
    end_incident(ann, storm)
    withdraw_confirmation(ann, step)

    for normal in ["10", "2", "5"] {
      set_normal_to(refresh, normal)
      [listed] = ann.send(Server.overview.get()).due else never
      expect listed.proper == "{normal} s" and left_by(listed)?.title == "Fire"
    }
  })
}

test "of two people who withdraw a confirmation at once, one succeeds" (lags: [Lag; 2])
    with scenarios {
  play(() => {
    team = [engineer("ann"), signed_in("admin")]
    step = confirmed_step(team[0], leftover_refresh(team[0]))
    withdrawing = Server.confirmations.withdraw(step.setting_id, step.revision)
    replies = tasks.map_index(team.size, i => post_after(lags[i], team[i], withdrawing))
    expect replies.count(reply => reply.status() < 300) == 1
    expect replies.count(reply => reply.contains("already been withdrawn")) == 1
  })
}

test "a withdrawal that races a new change never puts that in doubt" (lags: [Lag; 2])
    with scenarios {
  play(() => {
    (ann, bo) = (engineer("ann"), engineer("bo"))
    refresh = leftover_refresh(ann)
    withdrawing = Server.confirmations.withdraw(refresh, confirmed_step(ann, refresh).revision)
    logging = Server.changes.log(open_incident(bo, "Fire"), refresh, "5")
    _ = tasks.all(
      () => post_after(lags[0], ann, withdrawing),
      () => post_after(lags[1], bo, logging),
    )
    expect standing_of(ann, refresh) is Standing { actual: "5 s", status: :held, .. }
  })
}

test "a withdrawal is saved, and isn't refused as a repeat, if the server crashes or its disk fails"
    with scenarios {
  play(() => {
    ann = engineer("ann")
    step = confirmed_step(ann, leftover_refresh(ann))
    withdrawing = Server.confirmations.withdraw(step.setting_id, step.revision)
    same_call = ann.with_header("idempotency-key", "k1")
    _ = simulate(() => same_call.post_call(withdrawing))
    same_call.send(withdrawing)
    expect left_by(standing_of(ann, step.setting_id))?.title == "Storm"
  })
}

// ## Through the page

const withdraw_refresh = "Withdraw the confirmation that Refresh is set to 10 s"

test "a leftover that was confirmed by mistake is listed again, with its incident and its age"
    with scenarios, test_tabs {
  play(() => {
    (ann, bo) = (engineer("ann"), engineer("bo"))
    refresh = leftover_refresh(ann)
    wait(1h)
    (own, other) = (ann.open_tab("/"), bo.open_tab("/"))
    own.click(confirm_refresh)
    wait(15s)
    own.click(withdraw_refresh)
    own.click("Withdraw it")
    wait(15s)

    if each(false, true) {
      kill()
      start([])
      for tab in [own, other] { tab.reload() }
    } else {
      // Bo's step had been ticked off, so it comes back as a warning.
      expect other.has_text(css(".overtaken"), "It should still be 10 s")
    }

    for tab in [own, other] {
      expect tab.is_visible("A confirmation was withdrawn, so check what it's really at")
      expect tab.is_visible("Left over from Storm, which ended 1 hour ago")
      expect tab.count(css(".done")) == 0
    }

    expect own.is_visible(confirm_refresh)
    own.visit("/incidents")
    expect own.texts(css("tbody .badge")) == ["Ended", "1 left over"]
    own.visit("/log")
    expect own.texts(css("tbody .badge"))[..2] == ["Confirmation withdrawn", "Restored"]

    if other.is_visible("Got it, for Refresh") { other.click("Got it, for Refresh") }
    other.click(confirm_refresh)
    expect standing_of(ann, refresh).status is :normal
  })
}

test "only whoever confirmed, or a supervisor, is offered a withdrawal" with scenarios, test_tabs {
  play(() => {
    team = [engineer("ann"), signed_in("admin"), engineer("bo"), invited("vi", :viewer).0]
    refresh = leftover_refresh(team[0])
    tabs = team.map(person => person.open_tab("/settings/{refresh}"))
    step = confirmed_step(team[0], refresh)
    wait(15s)
    buttons = [withdraw_refresh, "Withdraw confirmation"]
    for button in buttons {
      expect tabs.map(tab => tab.is_visible(button)) == [true, true, false, false]
    }

    tabs[1].click(buttons[each(0, 1)])
    tabs[1].click("Withdraw it")
    wait(15s)
    for tab in tabs {
      expect tab.is_visible("A confirmation was withdrawn, so check what it's really at")
      expect tab.texts(css("[aria-label='Latest confirmation'] .badge")) == ["Withdrawn"]
      expect not buttons.any(button => tab.is_visible(button))
    }

    expect withdraw_confirmation(team[0], step) fails e and e.message.contains("already")
  })
}

test "a tick goes for good when someone else withdraws it, even if its list no longer has the setting"
    with scenarios, test_tabs {
  play(() => {
    (ann, admin) = (engineer("ann"), signed_in("admin"))
    (refresh, flood) = (leftover_refresh(ann), open_incident(ann, "Flood"))
    end_incident(ann, flood)
    (tab, step) = (ann.open_tab(each("/", "/incidents/{flood}")), step_for(ann, refresh))
    tab.click(confirm_refresh)
    reopen_incident(admin, flood)
    withdraw_confirmation(admin, step)
    wait(15s)
    expect tab.is_visible("Confirmation of 10 s withdrawn") and tab.count(css(".done")) == 0

    log_change(admin, flood, refresh, "5")
    wait(15s)
    expect tab.is_visible("Confirmation of 10 s withdrawn") and tab.count(css(".done")) == 0
  })
}

test "an older tick doesn't offer to withdraw a newer confirmation" with scenarios, test_tabs {
  play(() => {
    ann = engineer("ann")
    _ = leftover_refresh(ann)
    tab = ann.open_tab("/")
    tab.click(confirm_refresh)
    reopen_incident(ann, 1)
    wait(15s)
    expect tab.is_visible(withdraw_refresh)

    tab.click("Confirm that Refresh is set to 2 s")
    expect tab.count(css(".done")) == 2 and not tab.is_visible(withdraw_refresh)
    tab.click("Withdraw the confirmation that Refresh is set to 2 s")
    tab.click("Withdraw it")
    expect tab.texts(css(".done .value")) == ["10 s"]
    expect tab.texts(css(".step-title small"))
      == ["A confirmation was withdrawn, so check what it's really at"]
  })
}

test "someone whose withdrawal is overtaken while they're being asked is told why"
    with scenarios, test_tabs {
  play(() => {
    (ann, bo) = (engineer("ann"), engineer("bo"))
    refresh = leftover_refresh(ann)
    tab = ann.open_tab("/settings/{refresh}")
    tab.click(confirm_refresh)
    tab.click(each(withdraw_refresh, "Withdraw confirmation"))
    log_change(bo, open_incident(bo, "Fire"), refresh, "5")
    wait(15s)
    tab.click("Withdraw it")
    expect tab.has_text(css("body"), "once a change has been logged to Refresh.")
    expect not tab.is_visible(withdraw_refresh)
  })
}
