// A control room in the middle of a bad night, for tests and for screenshots.
import server/scenarios { TestClient, wait }
import ./incidents { end_incident, open_incident }
import ./people { engineer }
import ./restoring { put_back }
import ./catalog { add_to }
import ./changes

// Returns Priya, an engineer. Incidents 1 and 3 have ended, and 2 and 4 are open.
pub fn set_up() -> TestClient {
  (priya, marcus) = (engineer("Priya"), engineer("Marcus"))
  refresh = add_to(
    "SCADA",
    "Display refresh",
    "4",
    unit: "s",
    instructions: "Admin console > Displays > Update rate",
  )
  deadband = add_to("SCADA", "Analog deadband", "0.5", unit: "%")
  horn =
    add_to("Alarm manager", "Priority 3 horn", "On", instructions: "Needs the shift lead's key")
  callbacks = add_to("Outage management", "Callback batch size", "50", unit: "calls")
  map = add_to("Outage management", "Public map updates", "10", unit: "min")
  estimates = add_to("Outage management", "Restoration estimates", "Automatic")
  filter = add_to("Metering", "Last-gasp filter", "30", unit: "s")

  winds = open_incident(marcus, "High winds, coastal feeders")
  log(marcus, winds, horn, "Off", "Momentary outages are flooding the alarm list")
  log(marcus, winds, filter, "120")
  wait(9h)
  end_incident(marcus, winds)
  put_back(marcus, filter)
  wait(20h)

  ice = open_incident(priya, "Ice storm, north district")
  log(priya, ice, refresh, "10", "Consoles are lagging with 3,000 points in alarm")
  log(priya, ice, estimates, "Manual")
  log(priya, ice, deadband, "2")
  wait(6h)

  flood = open_incident(marcus, "Flooding at Millbrook substation")
  log(marcus, flood, refresh, "2", "Operators need to watch the sump level")
  log(marcus, flood, map, "30")
  log(marcus, flood, deadband, "1")
  wait(3h)

  calls = open_incident(marcus, "Call center overload")
  log(marcus, calls, callbacks, "200")
  log(marcus, calls, map, "60")
  wait(5h)
  end_incident(marcus, flood)
  wait(25m)
  priya
}

fn log(client: TestClient, incident_id: Int, setting_id: Str, value: Str, reason: Str = "") {
  wait(2m)
  client.send(Server.changes.log(incident_id, setting_id, value, reason))
}
