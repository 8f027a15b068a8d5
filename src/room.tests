// The small control room that the scenes about checklists share, and how they read its screens.
import test_tabs { BrowserTab, css }
import extra/data_table { Query }
import server/scenarios { TestClient }
import ./catalog { add_to }
import ./changes { log_change }
import ./history { Line }
import ./incidents { end_incident, open_incident }
import ./overview
import ./people { engineer }

pub const storm = 1
pub const fire = 2

// Two engineers, and the ids of five settings.
pub data Room {
  ann: TestClient,
  bo: TestClient,
  deadband: Text,
  horn: Text,
  refresh: Text,
  timeout: Text,
  filter: Text,
}

// Storm and Fire are open, and have changed nothing.
pub fn new_room(horn_system: Str = "SCADA") -> Room {
  ann = engineer("Ann")
  for title in ["Storm", "Fire"] { _ = open_incident(ann, title) }
  Room {
    ann,
    bo: engineer("Bo"),
    deadband: add_to("SCADA", "Deadband", "1", unit: "%"),
    horn: add_to(horn_system, "Horn", "On"),
    refresh: add_to("SCADA", "Refresh", "10", unit: "s", instructions: "Console 1"),
    timeout: add_to("SCADA", "Timeout", "30", unit: "s"),
    filter: add_to("Alarms", "Filter", "5", unit: "s"),
  }
}

// Storm changes Deadband, Refresh and Timeout, though not in that order, and ends.
pub fn Room.weather_storm(self) {
  log_change(@ann, storm, @refresh, "5")
  log_change(@ann, storm, @timeout, "60")
  log_change(@ann, storm, @deadband, "2")
  end_incident(@ann, storm)
}

pub fn after_storm() -> Room {
  room = new_room()
  room.weather_storm()
  room
}

// Storm has changed Refresh and Timeout, and Fire has changed Deadband and Horn. Both are open.
pub fn during_both(horn_system: Str = "SCADA") -> Room {
  room = new_room(horn_system: horn_system)
  log_change(room.ann, storm, room.refresh, "5")
  log_change(room.ann, storm, room.timeout, "60")
  log_change(room.ann, fire, room.deadband, "2")
  log_change(room.ann, fire, room.horn, "Off")
  room
}

// ## What's saved

pub fn Room.due(self) -> List<Text> { @bo.send(Server.overview.get()).due.map(it => it.name) }

// Gives the oldest first.
pub fn Room.restored_lines(self) -> List<Line> {
  @bo.send(Server.history.search(Query { filter: "kind:restored", page_size: 200 })).rows.reversed()
}

pub fn Room.restored(self) -> List<Text> {
  @restored_lines().map(it => {
    parts = [it.setting?.name, it.from, it.to, it.incident?.title]
    "{it.signed.by}: {parts.filter_map(part => part).join(", ")}"
  })
}

pub fn Room.restored_by_bo(self) -> List<Text> { @restored().filter(it => it.starts_with("Bo")) }

// What `restored` gives once Bo has put back what `weather_storm` leaves.
pub const scada_by_bo: List<Text> = [
  "Bo: Deadband, 2%, 1%, Storm",
  "Bo: Refresh, 5 s, 10 s, Storm",
  "Bo: Timeout, 60 s, 30 s, Storm",
]

// ## What's on a screen

// Gives the "Confirm all" buttons of the list that has this heading, or else of every list.
pub fn offered(tab: BrowserTab, heading: Str? = none) -> List<Text> {
  match heading {
    some(label) => tab.texts(css("section[aria-label='{label}'] > .row button"))
    none => tab.texts(css("main button", showing: "Confirm all"))
  }
}

pub fn ticked(tab: BrowserTab) -> List<Text> { tab.texts(css(".done .step-title > a")) }

pub fn marked_new(tab: BrowserTab) -> List<Text> { tab.texts(css(".steps > .new .step-title > a")) }

pub const yes = "Yes, confirm them"

// Presses "Confirm all", and answers its question.
pub fn accept(tab: BrowserTab, count: Int, system: Str = "SCADA") {
  tab.click("Confirm all {count} in {system}")
  expect tab.is_visible("Have you set all {count} in {system}?")
  tab.click(yes)
}
