// Ann reads a step and goes to the console. Whatever happens meanwhile, on whichever screen, she
// must come back to a warning with the right value if it was ever overtaken or edited, and
// otherwise to that same step or to a tick that's true.
import test_tabs { BrowserTab, css }
import server/scenarios { TestClient, wait }
import ./account { signed_in }
import ./catalog { add_setting, edit_details, set_normal_to, standing_of }
import ./changes { log_change }
import ./confirmations
import ./holds { hand, release_from, undo_latest }
import ./incidents { end_incident, open_incident, reopen_incident }
import ./main { play }
import ./people { engineer }
import ./restoring { put_back }
import ./standing { Standing }

pub type IncidentId = Int where 1 <= it <= 3
pub type Level = low | usual | high
pub type Detail = name | system | instructions

pub type Event =
  | log(IncidentId, Level)
  | end_or_reopen(IncidentId)
  | set_normal(Level)
  | withdraw(IncidentId)
  | confirm
  | withdraw_confirmation
  | release(IncidentId)
  | undo_release(IncidentId)
  | hand_over(IncidentId, IncidentId)
  | correct(Detail)      // A second one puts it back as it was.
  | press_end_or_reopen  // Ann does this herself, if her screen has the button.

// The storm is open and needs the refresh low, and the flood has left it high. The fire never
// touched it. Returns its id.
fn set_up(client: TestClient) -> Text {
  id = add_setting("Refresh", "usual")
  [storm, flood, fire] = ["Storm", "Flood", "Fire"].map(it => open_incident(client, it)) else never
  log_change(client, storm, id, "low")
  log_change(client, flood, id, "high")
  for incident in [flood, fire] { end_incident(client, incident) }
  id
}

pub fn cause(client: TestClient, tab: BrowserTab, id: Str, event: Event) {
  match event {
    :log(incident, level) => log_change(client, incident, id, level.name)
    :end_or_reopen(incident) => if end_incident(client, incident) fails _ {
      reopen_incident(client, incident)
    }
    :set_normal(level) => set_normal_to(id, level.name)
    :withdraw(incident) => {
      changes = client.send(Server.incidents.one(incident)).changes
      change = changes.first_where(it => it.setting_id == id) else return
      client.send(Server.changes.withdraw(id, change.number))
    }
    :confirm => put_back(client, id)
    :withdraw_confirmation => {
      confirmed = client.send(Server.catalog.one(id)).confirmed else return
      client.send(Server.confirmations.withdraw(id, confirmed.revision))
    }
    :release(incident) => release_from(client, incident, id)
    :undo_release(incident) => undo_latest(client, incident, id)
    :hand_over(giver, receiver) => hand(client, giver, receiver, id)
    :correct(detail) => edit_details(id, details => match detail {
      :name => details.name = if details.name == "Zoom" { "Refresh" } else { "Zoom" }
      :system => details.system = if details.system == "EMS" { "SCADA" } else { "EMS" }
      :instructions => details.instructions = if details.instructions == "" {
        "Console 9"
      } else {
        ""
      }
    })
    :press_end_or_reopen => {
      is_open = tab.is_visible("End incident")
      if not is_open and not tab.is_visible("Reopen") { return }
      tab.click(if is_open { "End incident" } else { "Reopen" })
      tab.click(if is_open { "End it" } else { "Reopen it" })
    }
  }
}

pub fn directions(setting: Standing) -> [Text; 4] {
  [setting.name, setting.system, setting.instructions, setting.proper]
}

// What Ann's step should look like. Once it's a warning, it stays one, since she never reads it.
type Look = step | tick | warning

fn look_after(look: Look, first: Standing, now: Standing) -> Look {
  if look is :warning or directions(now) != directions(first) { return :warning }
  if now.status is not :due { return :tick }
  if look is :tick { :warning } else { :step }
}

fn expect_look(tab: BrowserTab, heading: Str, look: Look, first: Standing, now: Standing) {
  row = "section[aria-label='{heading}'] li:first-child"
  match look {
    :warning => {
      expect tab.texts(css("{row}.overtaken .value")).first() == now.proper
      expect directions(now).all(it => it.is_empty() or tab.has_text(css(row), it))
    }
    :tick => expect tab.texts(css("{row}.done .value")) == [first.proper]
    :step => expect tab.texts(css("{row}:not(.overtaken) .value")) == [first.actual, first.proper]
  }
}

type Screen = overview | setting | storm | flood | fire

fn address_of(screen: Screen, setting_id: Str) -> Text {
  match screen {
    :overview => "/"
    :setting => "/settings/{setting_id}"
    :storm => "/incidents/1"
    :flood => "/incidents/2"
    :fire => "/incidents/3"
  }
}

test "a step never changes or vanishes unannounced" (screen: Screen, events: [Event; 6])
    with scenarios, test_tabs {
  set_time_limit(5m)
  play(() => {
    (ann, other) = (engineer("ann"), signed_in("admin"))
    id = set_up(other)
    first = standing_of(ann, id)
    tab = ann.open_tab(address_of(screen, id))
    is_hidden = each(false, true)
    if is_hidden { tab.hide() }
    heading = if screen is :fire { "Leftovers from other incidents" } else { "To restore" }
    var look = Look.step

    // Someone always ends by confirming it, which mustn't hide a warning.
    for event in events[..] + [Event.confirm] {
      if is_hidden and event is :press_end_or_reopen { continue }
      _ = cause(other, tab, id, event) catch error { expect error.kind is :invalid }
      wait(15s)
      look = look_after(look, first, standing_of(ann, id))
      if not is_hidden { expect_look(tab, heading, look, first, standing_of(ann, id)) }
    }

    if is_hidden { tab.show() }
    wait(15s)
    expect_look(tab, heading, look, first, standing_of(ann, id))
  })
}

test "whatever a step was for, confirming it by mistake loses nothing" (
  screen: Screen,
  events: [Event; 6],
) with scenarios, test_tabs {
  set_time_limit(5m)
  play(() => {
    (ann, other) = (engineer("ann"), signed_in("admin"))
    id = set_up(other)
    tab = ann.open_tab(address_of(screen, id))
    for event in events {
      _ = cause(other, tab, id, event) catch error { expect error.kind is :invalid }
      wait(1m)
      tab.reload()
      was = standing_of(ann, id)
      statement = "that {was.name} is set to {was.proper}"
      if not tab.is_visible("Confirm {statement}") { continue }

      tab.click("Confirm {statement}")
      tab.click("Withdraw the confirmation {statement}")
      tab.click("Withdraw it")
      now = standing_of(ann, id)
      expect now.status is :due and now.proper == was.proper
      expect now.cause?.as_leftover() == was.cause?.as_leftover()
      expect tab.is_visible("Confirm {statement}") and tab.count(css(".done")) == 0
    }
  })
}
