// Names that read alike, and names and values with nothing to read.
import calls { Edit }
import test_tabs { css }
import server/scenarios
import ./account { signed_in }
import ./catalog { add_setting, add_to, edit_details, set_normal_to, standing_of }
import ./changes { log_change }
import ./incidents { edit_incident, end_incident, open_incident, reopen_incident }
import ./main { play, play_on }
import ./people { engineer, invited }
import ./restoring { put_back, step_for }
import ./overview

test "a setting isn't listed twice because of its spaces, or of something invisible"
    with scenarios {
  play(() => {
    (_, horn) = (add_to("EMS", "Display refresh", "10"), add_to("EMS", "Horn", "On"))
    refusal = "EMS already has a setting called “Display refresh”."
    twins: [(Str, Str)] = [
      ("EMS", "Display  refresh"),
      ("EMS", "Display\trefresh"),
      ("EMS", "Display\u{a0}refresh"),
      ("EMS", "Display refresh\u{200b}"),
      ("EMS\u{200b}", "Display refresh"),
    ]
    for (system, name) in twins {
      expect add_to(system, name, "10") fails e and e.message == refusal
      expect edit_details(horn, details => {
        details.system = system
        details.name = name
      }) fails e and e.message == refusal
    }

    _ = add_to("EMS", "Displayrefresh", "10")
  })
}

test "an incident isn't opened twice because of its spaces" with scenarios {
  play(() => {
    ann = engineer("Ann")
    _ = open_incident(ann, "Ice storm")
    expect open_incident(ann, "Ice  storm") fails e
      and e.message == "“Ice storm” is already open, as #1."
  })
}

test "a change that's only a NUL character is refused" with scenarios {
  play(() => {
    (ann, horn) = (engineer("Ann"), add_setting("Horn", "On", unit: ""))
    expect log_change(ann, open_incident(ann, "Storm"), horn, "\u{0}") fails e
      and e.kind is :invalid
  })
}

test "systems that differ only in their spaces share a Confirm all" with scenarios, test_tabs {
  play(() => {
    ann = engineer("Ann")
    storm = open_incident(ann, "Storm")
    log_change(ann, storm, add_to("Alarm manager", "Bell", "On"), "Off")
    log_change(ann, storm, add_to("Alarm  manager", "Horn", "On"), "Off")
    end_incident(ann, storm)
    tab = ann.open_tab("/")
    tab.click("Confirm all 2 in Alarm manager")
    tab.click("Yes, confirm them")
    expect ann.send(Server.overview.get()).due.is_empty() and tab.count(css(".done")) == 2
  })
}

test "letters that only look alike stay different, and so do accents" {
  expect key("Alarm") != key(each("\u{410}larm", "A1arm", "Älarm", "Al arm"))
  expect key("Réseau") == key("RE\u{200b}\u{301}SEAU")
}

// ## Pairs that are already saved

// The release before names were compared in this way saved these. EMS has "Display refresh", which
// "Ice storm" has set to 5 s. Each is there again with two spaces, and that one is set to 2 s.
const state_0: [u8] = embed "saved_twins/state.0"
const state_1: [u8] = embed "saved_twins/state.1"
const saved_twins: [(Str, [u8])] = [("data/state.0", state_0), ("data/state.1", state_1)]

test "settings and incidents that were saved twice go on working" with scenarios, test_tabs {
  play_on(saved_twins, () => {
    ann = engineer("Ann")
    [first, second] = ann.send(Server.catalog.list()) else never
    expect (first.name, second.name) == ("Display refresh", "Display  refresh")
    tab = ann.open_tab("/")
    expect tab.count(css(".incident-card")) == 2
    for (incident, setting, value) in [(1, first.id, "5 s"), (2, second.id, "2 s")] {
      tab.visit("/incidents/{incident}")
      expect tab.texts(css(".history .badge")) == ["Changed", "Incident opened"]
      tab.visit("/settings/{setting}")
      expect tab.texts(css(".history .value")) == ["10 s", value, "10 s"]

      tab.click("Log a change")
      tab.type("Incident", "{incident}")
      tab.type("What you set it to", "7")
      tab.click("Log it")
      expect standing_of(ann, setting).actual == "7 s"

      edit_details(setting, details => { details.instructions = "Console 7" })
      edit_incident(ann, incident, details => { details.notes = "There are two." })
      end_incident(ann, incident)
      put_back(ann, setting)
    }

    expect add_to("EMS", "Display   refresh", "10") fails e and e.kind is :invalid
    expect edit_details(second.id, it => { it.name = first.name }) fails e and e.kind is :invalid
    edit_details(second.id, details => { details.is_retired = each(true, false) })
    edit_details(second.id, details => {
      details.name = "Old refresh"
      details.is_retired = true
    })

    expect ann.send(Server.changes.choices()).settings.map(it => it.id) == [first.id]
  })
}

test "the change form logs to whichever of a saved pair is chosen" with scenarios, test_tabs {
  play_on(saved_twins, () => {
    (ann, chosen) = (engineer("Ann"), each(0, 1))
    tab = ann.open_tab("/incidents/1")
    tab.click("Log a change")
    tab.type("Setting", "Display")
    tab.click(css("[role=option]:nth-of-type({chosen + 1})"))
    expect tab.has_text(css("dialog"), "It's at {["5 s", "2 s"][chosen]}")
    tab.type("What you set it to", "7")
    tab.click("Log it")
    expect ann.send(Server.catalog.list()).map(it => it.actual == "7 s")
      == [chosen == 0, chosen == 1]
  })
}

// ## Any spacing, by any way in

table Filler         | text: Str  | is_space: Bool {
  space              | " "        | true
  tab                | "\t"       | true
  new_line           | "\n"       | true
  no_break_space     | "\u{a0}"   | true
  thin_space         | "\u{2009}" | true
  wide_space         | "\u{3000}" | true
  braille_blank      | "\u{2800}" | true
  nul                | "\u{0}"    | false
  delete             | "\u{7f}"   | false
  soft_hyphen        | "\u{ad}"   | false
  zero_width_space   | "\u{200b}" | false
  direction_mark     | "\u{200e}" | false
  hangul_filler      | "\u{3164}" | false
  variation_selector | "\u{fe0f}" | false
  byte_order_mark    | "\u{feff}" | false
}

type Gap = List<Filler> where it.size <= 3

fn text_of(gap: [Filler]) -> Text { gap.map(filler => filler.text).join("") }

// The words "Ice" and "storm", with what's around them.
data Written { before: Gap, between: Gap, after: Gap }

fn Written.text(self) -> Text {
  "{text_of(@before)}Ice{text_of(@between)}storm{text_of(@after)}"
}

fn Written.is_two_words(self) -> Bool { @between.any(filler => filler.is_space) }

test "wherever names are compared, two are the same just if they read the same" (
  one: Written,
  other: Written,
) with scenarios {
  play(() => {
    (admin, first, second) = (signed_in("admin"), one.text(), other.text())
    are_alike = one.is_two_words() == other.is_two_words()
    (_, moved) = (add_to("EMS", first, "On"), add_to(first, "Horn", "On"))
    renamed = add_to("EMS", "Bell", "On")
    expect (edit_details(renamed, it => { it.name = second }) fails _) == are_alike
    _ = add_to("OMS", first, "On")
    expect (add_to("OMS", second, "On") fails _) == are_alike
    horn = add_to("OMS", "Horn", "On")
    expect (edit_details(horn, it => { it.system = second }) fails _) == are_alike

    set_normal_to(moved, "Off")
    confirming = Server.restoring.confirm_all(second, [step_for(admin, moved)])
    expect (admin.send(confirming) succeeds) == are_alike

    (ended, flood) = (open_incident(admin, second), open_incident(admin, "Flood"))
    end_incident(admin, ended)
    _ = open_incident(admin, first)
    is_refused = match each(0..3) {
      0 => open_incident(admin, second) fails _
      1 => reopen_incident(admin, ended) fails _
      else => edit_incident(admin, flood, it => { it.title = second }) fails _
    }

    expect is_refused == are_alike
  })
}

test "wherever a name or a value is typed, one with nothing visible is refused" (
  first: Filler,
  rest: Gap,
) with scenarios {
  play(() => {
    // A call with just plain spaces can't be written, since its types refuse those.
    blank = "{first.text}{text_of(rest)}"
    if blank.is_blank() { return }

    (admin, (_, ann), horn) = (signed_in("admin"), invited("Ann"), add_to("EMS", "Horn", "On"))
    (storm, refresh) = (open_incident(admin, "Storm"), add_setting("Refresh", "10"))
    expect add_to(blank, "Bell", "On") fails e and e.kind is :invalid
    expect add_to("EMS", blank, "On") fails e and e.kind is :invalid
    expect add_to("EMS", "Bell", blank) fails e and e.kind is :invalid
    expect edit_details(horn, it => { it.name = blank }) fails e and e.kind is :invalid
    expect edit_details(horn, it => { it.system = blank }) fails e and e.kind is :invalid
    for id in [horn, refresh] {
      expect set_normal_to(id, blank) fails e and e.kind is :invalid
      expect log_change(admin, storm, id, blank) fails e and e.kind is :invalid
    }

    expect open_incident(admin, blank) fails e and e.kind is :invalid
    expect edit_incident(admin, storm, it => { it.title = blank }) fails e and e.kind is :invalid
    expect admin.send(Server.people.rename(ann, Edit.of("Ann", blank))) fails e
      and e.kind is :invalid
    expect admin.send(Server.people.invite(blank, "bo@example.com", :viewer)) fails e
      and e.kind is :invalid
  })
}
