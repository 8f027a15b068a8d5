// What the server saves. Rows are held in memory, and each change is synced to disk before the
// reply is sent.
import calls
import server/members
import server/saved_state
import server/store
import ../share/directions { Directions }
import ../share/entry_kinds { Kind }
import ./consistency
import ./revisions
import ./roles { Role }
import ./rules
import ./spelling

// A form shows the message that follows each `where`.
pub type Name = Text
  where not it.is_blank() and it.char_count() <= 100, "Enter a name of up to 100 characters."

pub type Value = Text
  where not it.is_blank() and it.char_count() <= 200, "Enter a value of up to 200 characters."

pub type Label = Text where it.char_count() <= 30, "Keep this to 30 characters."
pub type Note = Text where it.char_count() <= 2_000, "Keep this to 2,000 characters."

// When something was done, and the id of whoever did it.
pub data Stamp { at: Moment, by: Text }

pub fn stamp(tx: saved_state.Tx) -> Stamp { Stamp { at: tx.now, by: tx.user_id } }

// A setting in one of the control room's systems. This app never touches the real thing, so
// `actual` is what someone last said that they had set it to.
pub data Setting {
  name: Name,
  system: Name,
  unit: Label = "",
  instructions: Note = "",
  is_retired: Bool = false,
  normal: Value,
  actual: Value,
  // The number of the change that `actual` is there for, if any. If that's withdrawn, it's in
  // doubt.
  stands_for: Int? = none,
  change_count: Size = 0,
  revision: Int = 1,                   // revisions.stet explains this and the edition.
  confirmation: Confirmation? = none,  // Its latest, unless a change has been logged since.
  edition: Int = 1,
}

pub fn Setting.directions(self) -> Directions {
  Directions { name: @name, system: @system, instructions: @instructions }
}

// Someone's word that they had put a setting back.
pub data Confirmation {
  revision: Int,  // That of the step that they confirmed. No step can be confirmed twice.
  made: Stamp,
  stood_for: Int?,             // What the setting stood for until then.
  is_withdrawn: Bool = false,  // It was made by mistake, so the setting is in doubt.
}

pub fn Setting.has_withdrawn_confirmation(self) -> Bool { @confirmation?.is_withdrawn == true }

// Settings that an earlier release saved may share a name, so a rule keeps new ones unique.
pub data SettingIndexes { name: store.Index<(Text, Text)> }

pub SettingIndexes is store.Indexes<Text, Setting> {
  fn add_keys(edit self, _id: Text, setting: Setting) { @name.add(setting.name_key()) }
}

// Two rows for the same real setting would hide their overlaps from each other.
pub fn Setting.name_key(self) -> (Text, Text) { (spelling.key(@system), spelling.key(@name)) }

pub data Incident {
  title: Name,
  notes: Note = "",
  opened: Stamp,
  ended: Stamp? = none,
  revision: Int = 1,  // revisions.stet explains this.
}

// A temporary change. Its key is its setting's id and a number, which counts that setting's changes
// from 1, so the highest is the newest.
pub data Change {
  incident_id: Int,  // The one that holds it now.
  value: Value,
  replaced: Value,
  reason: Note = "",
  logged: Stamp,
  withdrawn: Stamp? = none,  // It was logged by mistake, and no longer counts.
  release: Release? = none,  // Its latest.
  // The incidents that have held it before, starting with the one that it was logged against.
  handed_from: List<Int> = [],
}

// An incident's letting go of a setting before it has ended. Each of its changes to that has this.
pub data Release {
  revision: Int,  // The incident's at the time, which tells its releases apart.
  made: Stamp,
  undone: Stamp? = none,
}

// Gives the release that stops it from counting, if any.
pub fn Change.released(self) -> Release? {
  if @release?.undone is none { @release } else { none }
}

pub data ChangeIndexes { incident: store.Index<Int> }

pub ChangeIndexes is store.Indexes<(Text, Int), Change> {
  fn add_keys(edit self, _key: (Text, Int), change: Change) {
    claim every id: Int {
      @incident.has(id)
        == (old @incident.has(id) or id == change.incident_id or change.handed_from.has(id))
    }

    @incident.add(change.incident_id)
    for id in change.handed_from { @incident.add(id) }
  }
}

// One line of the log.
pub data Entry {
  stamp: Stamp,
  kind: Kind,
  setting_id: Text? = none,
  incident_id: Int? = none,
  from: Text? = none,
  to: Text? = none,
  note: Text = "",
  receiver_id: Int? = none,  // The incident that a setting was handed to.
}

pub data EntryIndexes { setting: store.Index<Text>, incident: store.Index<Int> }

pub EntryIndexes is store.Indexes<Int, Entry> {
  fn add_keys(edit self, _number: Int, entry: Entry) {
    if entry.setting_id is some(id) { @setting.add(id) }
    if entry.incident_id is some(id) { @incident.add(id) }
    if entry.receiver_id is some(id) { @incident.add(id) }
  }
}

pub type State {
  // By user id. Show these to others, and not email addresses.
  pub names: store.Table<Text, Name> = store.Table(),
  pub settings: store.Table<Text, Setting, store.InMemory, SettingIndexes> = store.Table(),
  pub incidents: store.Table<Int, Incident> = store.Table(),  // numbered from 1
  pub changes: store.Table<(Text, Int), Change, store.InMemory, ChangeIndexes> = store.Table(),
  // numbered from 1
  pub log: store.Table<Int, Entry, store.InMemory, EntryIndexes> = store.Table(),
}

pub State is store.Tables

pub fn State.setting(self, id: Str) -> Setting {
  @settings.get(id) else fail calls.not_found("There's no such setting.")
}

pub fn State.incident(self, id: Int) -> Incident {
  @incidents.get(id) else fail calls.not_found("There's no such incident.")
}

pub fn State.is_open(self, incident_id: Int) -> Bool {
  @incidents.get(incident_id) is some(incident) and incident.ended is none
}

pub fn State.record(edit self, take entry: Entry) { @log.insert(@log.size() + 1, entry) }

pub const database = saved_state.Database<State>.new()

// Users sign in with an email address that they've shown is theirs. Their session is in a cookie.
pub const store_options: saved_state.Options = saved_state.Options {
  members: members.Options {
    token_transport: :cookie,
    names: :confirmed_emails,
    top_role: Role.supervisor.rank(),  // so that a supervisor who leaves can be removed by another
  },
}

pub State is saved_state.Stored {
  keeps_members = true
  keeps_jobs = true
  staff_role = Role.supervisor.rank()

  fn add_to_change(before: State, edit after: State, edit _tx: saved_state.Tx) {
    revisions.follow_settings(before, edit after)
  }

  // This runs after every change, whichever mutation made it. If a rule is broken, nothing is
  // saved. `proved require` also has `stet prove` show that no mutation could break it. The rules
  // have the same names, order and headings as in rules.stet.
  fn rules(before: State, after: State, edit tx: saved_state.Tx) {
    // A new table won't compile until it's listed here, as a reminder to give it a rule.
    State { names: _, settings: _, incidents: _, changes: _, log: _ } = after

    // ## Who may do what

    tx.guard_rule(
      "only a supervisor names someone else",
      rules.only_supervisors_name_others(before, after, tx),
    )

    only_supervisors_rename = tx.keeps_rule(
      "only a supervisor changes a name",
      rules.only_supervisors_rename(before, after, tx),
    )
    proved require only_supervisors_rename

    only_supervisors_set_normals = tx.keeps_rule(
      "only a supervisor sets normal values",
      rules.only_supervisors_set_normals(before, after, tx),
    )
    proved require only_supervisors_set_normals

    viewers_change_nothing =
      tx.keeps_rule("a viewer changes nothing", rules.viewers_change_nothing(before, after, tx))
    proved require viewers_change_nothing

    // ## Values

    only_proper_values_are_set = tx.keeps_rule(
      "a setting is only ever set to its proper value",
      rules.only_proper_values_are_set(before, after),
    )
    proved require only_proper_values_are_set

    units_never_change =
      tx.keeps_rule("a unit never changes", rules.units_never_change(before, after))
    proved require units_never_change

    leftovers_keep_their_incidents = tx.keeps_rule(
      "a leftover stays with the incident that last needed it",
      rules.leftovers_keep_their_incidents(before, after),
    )
    proved require leftovers_keep_their_incidents

    doubts_are_only_settled_by_people = tx.keeps_rule(
      "a withdrawn value is in doubt until someone sets the setting",
      rules.doubts_are_only_settled_by_people(before, after),
    )
    proved require doubts_are_only_settled_by_people

    // ## The record

    new_changes_are_honest = tx.keeps_rule(
      "a new change is the newest, for an open incident, in its author's name",
      rules.new_changes_are_honest(before, after, tx),
    )
    proved require new_changes_are_honest

    changes_are_only_marked = tx.keeps_rule(
      "a change is never rewritten, and only its author or a supervisor withdraws it",
      rules.changes_are_only_marked(before, after, tx),
    )
    proved require changes_are_only_marked

    ended_incidents_keep_their_changes = tx.keeps_rule(
      "nothing is done to a change once its incident has ended",
      rules.ended_incidents_keep_their_changes(before, after),
    )
    proved require ended_incidents_keep_their_changes

    incidents_are_signed = tx.keeps_rule(
      "an incident is opened and ended now, in the name of whoever acts",
      rules.incidents_are_signed(before, after, tx),
    )
    proved require incidents_are_signed

    open_incidents_have_their_own_titles = tx.keeps_rule(
      "no incident takes the title of another that's open",
      rules.open_incidents_have_their_own_titles(before, after),
    )
    proved require open_incidents_have_their_own_titles

    settings_have_their_own_names = tx.keeps_rule(
      "no setting takes the name of another in its system",
      rules.settings_have_their_own_names(before, after),
    )
    proved require settings_have_their_own_names

    nothing_is_dropped = tx.keeps_rule(
      "no setting, incident or change is dropped",
      rules.nothing_is_dropped(before, after),
    )
    proved require nothing_is_dropped

    // ## The counts that put a screen out of date

    revisions_follow_values = tx.keeps_rule(
      "a new value puts every earlier screen out of date",
      rules.revisions_follow_values(before, after),
    )
    proved require revisions_follow_values

    // This isn't checked as well, since it would go over every setting's history once more.
    proved require rules.editions_follow_steps(before, after)

    revisions_follow_incidents = tx.keeps_rule(
      "work on an incident puts every earlier screen of it out of date",
      rules.revisions_follow_incidents(before, after),
    )
    proved require revisions_follow_incidents

    // ## The log

    log_only_grows = tx.keeps_rule(
      "the log only grows, in the name of whoever acts",
      rules.log_only_grows(before, after, tx),
    )
    proved require log_only_grows

    new_values_are_logged =
      tx.keeps_rule("every new value is in the log", rules.new_values_are_logged(before, after))
    proved require new_values_are_logged

    incidents_are_logged = tx.keeps_rule(
      "opening, ending or reopening an incident is in the log",
      rules.incidents_are_logged(before, after),
    )
    proved require incidents_are_logged

    changes_are_logged = tx.keeps_rule(
      "all that is done to a change is in the log",
      rules.changes_are_logged(before, after),
    )
    proved require changes_are_logged

    edits_are_logged = tx.keeps_rule(
      "renaming, moving, retiring or bringing back is in the log",
      rules.edits_are_logged(before, after),
    )
    proved require edits_are_logged

    new_names_are_logged =
      tx.keeps_rule("renaming a person is in the log", rules.new_names_are_logged(before, after))
    proved require new_names_are_logged

    entries_are_true = tx.keeps_rule(
      "every entry is of something that was done",
      rules.entries_are_true(before, after),
    )
    proved require entries_are_true

    // ## What goes with an entry

    confirmations_follow_the_log = tx.keeps_rule(
      "a confirmation stands until it's withdrawn, or the setting is set again",
      rules.confirmations_follow_the_log(before, after, tx),
    )
    proved require confirmations_follow_the_log

    letting_go_tells_nothing_new = tx.keeps_rule(
      "a release or a handover leaves the recorded value, and any doubt, alone",
      rules.letting_go_tells_nothing_new(before, after),
    )
    proved require letting_go_tells_nothing_new
  }

  // A new release starts by running this with an empty `before`. Changes are proved to keep it
  // true, so they needn't go over the rows again.
  fn invariants(before: State, after: State, edit checks: saved_state.Checks) {
    is_consistent = before.settings.size() > 0 or consistency.check_all(after)
    checks.guard_rule("the settings and their changes agree", is_consistent)

    // The guard refuses any rows that aren't `is_consistent`, but the prover has to be told.
    proved require if consistency.holds(before) and is_consistent and checks.have_passed() {
      consistency.holds(after)
    }
  }
}
