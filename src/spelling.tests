// Names that read alike, and names and values with nothing to read.
import test_tabs { css }
import server/scenarios
import ./account { signed_in }
import ./catalog { add_setting, add_to, edit_details }
import ./changes { log_change }
import ./incidents { end_incident, open_incident }
import ./main { play }
import ./people { engineer }
import ./overview

test "a setting isn't listed twice because of its spaces, or of something invisible"
    with scenarios {
  play(() => {
    (_, horn) = (add_to("EMS", "Display refresh", "10"), add_to("EMS", "Horn", "On"))
    refusal = "EMS already has a setting called “Display refresh”."
    twins: [(Str, Str)] = [
      ("EMS", "Display  refresh"),
      ("EMS", "Display\trefresh"),
      ("EMS", "Display\u{a0}refresh"),
      ("EMS", "Display refresh\u{200b}"),
      ("EMS\u{200b}", "Display refresh"),
    ]
    for (system, name) in twins {
      expect add_to(system, name, "10") fails e and e.message == refusal
      expect edit_details(horn, details => {
        details.system = system
        details.name = name
      }) fails e and e.message == refusal
    }

    _ = add_to("EMS", "Displayrefresh", "10")
  })
}

test "an incident isn't opened twice because of its spaces" with scenarios {
  play(() => {
    ann = engineer("Ann")
    _ = open_incident(ann, "Ice storm")
    expect open_incident(ann, "Ice  storm") fails e
      and e.message == "“Ice storm” is already open, as #1."
  })
}

test "a change that's only a NUL character is refused" with scenarios {
  play(() => {
    (ann, horn) = (engineer("Ann"), add_setting("Horn", "On", unit: ""))
    expect log_change(ann, open_incident(ann, "Storm"), horn, "\u{0}") fails e
      and e.kind is :invalid
  })
}

test "systems that differ only in their spaces share a Confirm all" with scenarios, test_tabs {
  play(() => {
    ann = engineer("Ann")
    storm = open_incident(ann, "Storm")
    log_change(ann, storm, add_to("Alarm manager", "Bell", "On"), "Off")
    log_change(ann, storm, add_to("Alarm  manager", "Horn", "On"), "Off")
    end_incident(ann, storm)
    tab = ann.open_tab("/")
    tab.click("Confirm all 2 in Alarm manager")
    tab.click("Yes, confirm them")
    expect ann.send(Server.overview.get()).due.is_empty() and tab.count(css(".done")) == 2
  })
}
