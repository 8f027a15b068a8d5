// Plays random shifts on the real server and on a plain model of the brief, and compares them.
import server/scenarios { TestClient }
import ./account { signed_in }
import ./catalog { add_setting, set_normal_to, standing_of }
import ./changes { log_change }
import ./confirmations { withdraw_confirmation }
import ./holds { hand, release_from }
import ./incidents { end_incident, open_incident, reopen_incident, seen_now }
import ./main { play }
import ./restoring { Step, step_for }
import ./standing { Standing }
import ./overview

// With so few of each, random moves often collide.
type IncidentId = Int where 1 <= it <= 3
type Which = Int where 0 <= it <= 1

// How many of its setting's changes, confirmations or releases are newer.
type Age = Int where 0 <= it <= 1
type Level = low | usual | high

type Move =
  | log(IncidentId, Which, Level)
  | end_or_reopen(IncidentId)
  | set_normal(Which, Level)
  | withdraw(Which, Age)
  | load_screen(Which)
  | confirm(Which)
  | put_back(Which)  // This loads the screen first, so it's seldom refused.
  | confirm_both
  | put_both_back  // So does this.
  | withdraw_confirmation(Which, Age)
  | release(IncidentId, Which)
  | undo_release(Which, Age)
  | hand_over(IncidentId, IncidentId, Which)

data Logged {
  incident: Int,
  level: Level,
  ever_held_by: List<Int>,
  is_withdrawn: Bool = false,
  is_released: Bool = false,
}

// `places` are those of its changes.
data Released { incident: Int, places: List<Int>, is_undone: Bool = false }

// Someone's word that they had set a value. `change` is its place in `changes`, if they logged it.
// Otherwise they confirmed the step `confirmed`.
data Report {
  level: Level,
  change: Int? = none,
  confirmed: Step? = none,
  was_needed_for: Int? = none,
  is_withdrawn: Bool = false,
}

data Knob {
  id: Text,
  normal: Level = :usual,
  actual: Level = :usual,
  changes: List<Logged> = [],
  reports: List<Report> = [],
  releases: List<Released> = [],
  release_revisions: List<Int> = [],  // What the server knows each of those by.
  last_needed_for: Int? = none,       // The change that it was for when it was last in place.
  screen: Step,
  is_screen_stale: Bool = false,
}

data Model { knobs: List<Knob>, open: List<Int> = [1, 2, 3] }

fn Model.counts(self, change: Logged) -> Bool {
  @open.has(change.incident) and not change.is_withdrawn and not change.is_released
}

fn Model.places_held(self, knob: Knob, incident: Int) -> List<Int> {
  List.filled_by(knob.changes.size, i => i).filter(i => {
    knob.changes[i].incident == incident and @counts(knob.changes[i])
  })
}

fn Model.needed(self, knob: Knob) -> List<Logged> { knob.changes.filter(change => @counts(change)) }

fn Model.proper(self, knob: Knob) -> Level { @needed(knob).last()?.level else knob.normal }

// What the real setting is at, if nothing that was withdrawn was ever done.
fn Knob.without_mistakes(self) -> Level {
  believed = @reports.filter(it => {
    not it.is_withdrawn and not (it.change is some(i) and @changes[i].is_withdrawn)
  })

  believed.last()?.level else :usual
}

fn Knob.confirmed_step(self, age: Age) -> Step? {
  @reports.filter_map(it => it.confirmed).reversed().get(age)
}

fn Model.is_in_place(self, knob: Knob) -> Bool {
  is_in_doubt = knob.last_needed_for is some(place) and knob.changes[place].is_withdrawn
  knob.actual == @proper(knob) and not is_in_doubt and knob.reports.last()?.is_withdrawn != true
}

fn Model.left_by(self, knob: Knob) -> Int? {
  change = knob.changes[try knob.last_needed_for]
  is_let_go = change.is_released or not @open.has(change.incident)
  if is_let_go and not @is_in_place(knob) { change.incident } else { none }
}

// Makes the move in the model, and returns whether it should be accepted.
fn Model.make(edit self, move: Move) -> Bool {
  match move {
    :log(incident, which, level) => {
      if not @open.has(incident) { return false }
      change = @knobs[which].changes.size
      @knobs[which].reports.push(Report { level, change })
      @knobs[which].changes.push(Logged { incident, level, ever_held_by: [incident] })
      @knobs[which].actual = level
      @knobs[which].last_needed_for = none
      @knobs[which].is_screen_stale = true
    }
    :end_or_reopen(id) => if @open.has(id) { @open.retain(it => it != id) } else { @open.push(id) }
    :set_normal(which, level) => @knobs[which].normal = level
    :withdraw(which, age) => {
      place = @knobs[which].changes.size - 1 - age
      change = @knobs[which].changes.get(place) else return false
      if not @counts(change) { return false }
      @knobs[which].changes[place].is_withdrawn = true
    }
    :load_screen(which) => @knobs[which].is_screen_stale = false
    :confirm(which) | :put_back(which) => {
      if move is :put_back(_) { @knobs[which].is_screen_stale = false }
      wanted = @proper(@knobs[which])
      if @knobs[which].is_screen_stale or @is_in_place(@knobs[which]) { return false }
      @knobs[which].actual = wanted
      edit knob = @knobs[which]
      knob.reports.push(Report {
        level: wanted,
        confirmed: knob.screen,
        was_needed_for: knob.last_needed_for,
      })

      knob.last_needed_for = none
      knob.is_screen_stale = true
    }
    :confirm_both | :put_both_back => {
      if move is :put_both_back {
        for edit knob in @knobs { knob.is_screen_stale = false }
      }

      // It's as if each were confirmed by itself, unless either would be refused.
      var tried = copy self
      if not tried.make(:confirm(0)) or not tried.make(:confirm(1)) { return false }
      self = tried
    }
    :withdraw_confirmation(which, age) => {
      edit knob = @knobs[which]
      step = knob.confirmed_step(age) else return false
      last = knob.reports.size - 1
      if knob.reports[last].confirmed != step or knob.reports[last].is_withdrawn { return false }
      knob.reports[last].is_withdrawn = true
      knob.last_needed_for = knob.reports[last].was_needed_for
    }
    :release(incident, which) => {
      places = @places_held(@knobs[which], incident)
      if places.is_empty() { return false }
      for place in places { @knobs[which].changes[place].is_released = true }
      @knobs[which].releases.push(Released { incident, places })
    }
    :undo_release(which, age) => {
      at = @knobs[which].releases.size - 1 - age
      release = copy (@knobs[which].releases.get(at) else return false)
      if release.is_undone or not @open.has(release.incident) { return false }
      for place in release.places { @knobs[which].changes[place].is_released = false }
      @knobs[which].releases[at].is_undone = true
    }
    :hand_over(giver, receiver, which) => {
      places = @places_held(@knobs[which], giver)
      if places.is_empty() or receiver == giver or not @open.has(receiver) { return false }
      for place in places {
        @knobs[which].changes[place].incident = receiver
        @knobs[which].changes[place].ever_held_by.push(receiver)
      }
    }
  }

  true
}

fn make_on_server(client: TestClient, edit model: Model, move: Move) {
  match move {
    :log(incident, which, level) => log_change(client, incident, model.knobs[which].id, level.name)
    :end_or_reopen(id) => if model.open.has(id) {
      end_incident(client, id)
    } else {
      reopen_incident(client, id)
    }
    :set_normal(which, level) => set_normal_to(model.knobs[which].id, level.name)
    :withdraw(which, age) => {
      knob = model.knobs[which]
      client.send(Server.changes.withdraw(knob.id, knob.changes.size - age))
    }
    :load_screen(which) => model.knobs[which].screen = step_for(client, model.knobs[which].id)
    :confirm(which) => client.send(Server.restoring.confirm(model.knobs[which].screen))
    :put_back(which) => {
      make_on_server(client, edit model, :load_screen(which))
      make_on_server(client, edit model, :confirm(which))
    }
    :confirm_both =>
      client.send(Server.restoring.confirm_all("SCADA", model.knobs.map(knob => knob.screen)))
    :put_both_back => {
      for edit knob in model.knobs { knob.screen = step_for(client, knob.id) }
      make_on_server(client, edit model, :confirm_both)
    }
    :withdraw_confirmation(which, age) => {
      knob = model.knobs[which]
      withdraw_confirmation(client, knob.confirmed_step(age)
        else Step { ..knob.screen, revision: 0 })
    }
    :release(incident, which) => {
      revision = seen_now(client, incident).value.revision
      id = copy model.knobs[which].id
      offered = client.send(Server.catalog.one(id)).holds.held
      release_from(client, incident, id)

      // What they were told would follow has.
      told = (offered.first_where(it => it.incident.id == incident) else never).if_released
      now = standing_of(client, id)
      expect (told.status, told.proper, told.needed_by) == (now.status, now.proper, now.needed_by)
      model.knobs[which].release_revisions.push(revision)
    }
    :undo_release(which, age) => {
      knob = model.knobs[which]
      at = knob.releases.size - 1 - age
      (incident, revision) =
        (knob.releases.get(at)?.incident else 1, knob.release_revisions.get(at) else 0)
      client.send(Server.holds.undo_release(incident, knob.id, revision))
    }
    :hand_over(giver, receiver, which) => hand(client, giver, receiver, model.knobs[which].id)
  }
}

fn ids(settings: [Standing]) -> List<Text> { settings.map(setting => setting.id).sorted() }

fn expect_same_plan(client: TestClient, model: Model, incident: Int) {
  page = client.send(Server.incidents.one(incident))
  ended = Model { ..model, open: model.open.filter(it => it != incident) }
  touched =
    model.knobs.filter(knob => knob.changes.any(change => change.ever_held_by.has(incident)))
  to_restore = touched.filter(knob => not ended.is_in_place(knob))
  to_leave = touched.filter(knob => not to_restore.has(knob) and not ended.needed(knob).is_empty())

  plan = page.preview else page.plan
  expect ids(plan.restore) == to_restore.map(knob => knob.id)
  expect ids(plan.leave) == to_leave.map(knob => knob.id)

  others = model.knobs.filter(knob => not touched.has(knob) and model.left_by(knob) is not none)
  expect ids(plan.leftovers) == others.map(knob => knob.id)

  for row in page.changes {
    change =
      (model.knobs.first_where(it => it.id == row.setting_id) else never).changes[row.number - 1]
    expect row.handed_from.map(it => it.id) + [row.incident.id] == change.ever_held_by
    expect (row.fate is :released(_, _)) == change.is_released
  }

  in_force =
    model.knobs.filter(knob => model.needed(knob).last()?.ever_held_by.has(incident) == true)
  expect page.changes.filter(row => row.fate is :in_force).map(row => row.setting_id).sorted()
    == in_force.map(knob => knob.id)
  expect page.summary.leftover_count == model.knobs.count(knob => model.left_by(knob) == incident)
}

fn expect_same_setting(client: TestClient, model: Model, knob: Knob) {
  page = client.send(Server.catalog.one(knob.id))
  shown = page.standing
  expect (shown.actual, shown.proper) == (Text(knob.actual.name), Text(model.proper(knob).name))

  expect (shown.status is :due) != model.is_in_place(knob)

  expect shown.has_withdrawn_confirmation == (knob.reports.last()?.is_withdrawn == true)

  // What was withdrawn may or may not have been done. Either way, nothing out of place is missed.
  for really_at in [knob.actual, knob.without_mistakes()] {
    if really_at != model.proper(knob) { expect shown.status is :due }
  }

  left_by: Int? = if shown.cause is some(:leftover(it)) { it.incident.id } else { none }
  expect left_by == model.left_by(knob)
  if shown.cause is some(:leftover(it)) {
    expect it.is_released == knob.changes[knob.last_needed_for else never].is_released
  }

  // Each open incident's newest change is a layer, and the newest of those is on top.
  needed = model.needed(knob)
  layers = Set.of(needed.reversed().map(change => change.incident))
  expect page.layers.map(row => row.incident.id) == layers.into_list()
  expect page.holds.held.map(it => it.incident.id).sorted()
    == page.layers.map(it => it.incident.id).sorted()
  expect page.holds.released.size
    == knob.releases.count(it => not it.is_undone and model.open.has(it.incident))
  expect page.layers.all(row => {
    row.value == needed.last_where(change => change.incident == row.incident.id)?.level.name
  })
}

fn expect_same_counts(client: TestClient, model: Model) {
  recent = client.send(Server.overview.get()).recent
  expect recent.map(incident => incident.id) == [3, 2, 1]
  for incident in recent {
    expect (incident.ended is none) == model.open.has(incident.id)
    expect incident.leftover_count == model.knobs.count(knob => model.left_by(knob) == incident.id)
    expect incident.change_count
      == model.knobs.sum(knob => knob.changes.count(change => change.ever_held_by.has(incident.id)))
  }
}

test "any shift goes as the brief says it should" (moves: [Move; 75]) with scenarios {
  set_time_limit(5m)
  play(() => {
    client = signed_in("admin")
    for title in ["Storm", "Flood", "Fire"] { _ = open_incident(client, title) }
    setting_ids = ["Refresh", "Horn"].map(name => add_setting(name, "usual"))
    var model = Model { knobs: setting_ids.map(id => Knob { id, screen: step_for(client, id) }) }

    for move in moves {
      were = model.knobs.map(knob => model.proper(knob))
      is_refused = make_on_server(client, edit model, move) fails _
      expect model.make(move) != is_refused

      for which, was in were {
        wanted = model.proper(model.knobs[which])
        if wanted != was { model.knobs[which].is_screen_stale = true }
        if model.is_in_place(model.knobs[which]) {
          place = model.knobs[which].changes.find_last_where(change => model.counts(change))
          model.knobs[which].last_needed_for = place
        }

        expect_same_setting(client, model, model.knobs[which])
      }

      expect_same_counts(client, model)
      if move is :end_or_reopen(id) | :log(id, _, _) | :release(id, _) | :hand_over(id, _, _) {
        expect_same_plan(client, model, id)
      }
    }
  })
}
