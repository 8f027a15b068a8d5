// The counts that put a screen out of date. Comparing values wouldn't do, since one can change and
// then change back while someone is at the console. The counts are only raised in this file.
//
// A setting's *revision* goes up whenever its recorded or its proper value changes. A step carries
// the one that it was shown with, and can't be confirmed with any but the latest.
//
// A setting's *edition* goes up whenever its proper value or its directions change, or it becomes
// due. The page warns of a step that was shown with an older one. It's a second count because an
// edit must cause a warning, though it stops no confirmation, and a confirmation mustn't cause one.
//
// An incident's *revision* goes up whenever it ends or reopens, or anything is done to its changes.
// Its screen sends that back in a `Version`, and can't end or reopen it with any but the latest.
import ./proper
import ./state { Incident, Setting, State, Value }

// What someone was looking at when they chose to end or reopen an incident.
pub data Version { id: Int, revision: Int }

// This puts an End or a Reopen that's already on someone's screen out of date.
pub fn note_work_on(edit db: State, incident_id: Int) {
  incident = db.incident(incident_id)
  db.incidents.put(incident_id, Incident { ..incident, revision: incident.revision + 1 })
}

// Gives the setting once someone has said that they've set it to `actual`.
pub fn set_to(setting: Setting, actual: Value) -> Setting {
  Setting { ..setting, actual, revision: setting.revision + 1 }
}

// Brings each setting's revision, its edition and the change that it stands for into line with the
// rest of a save. This is part of every save, so no mutation has to remember it.
pub fn follow_settings(before: State, edit after: State) {
  claim identical(after, State { ..old after, settings: after.settings })
  claim every id: Text { is_followed(before, old after, id, after.settings.row(id)) }

  edited = copy after
  ids = before.settings.all().keys()
  for done, id in ids {
    invariant identical(after, State { ..edited, settings: after.settings })
    invariant every other: Text {
      row = after.settings.row(other)
      if ids[..done].has(other) {
        is_followed(before, edited, other, row)
      } else {
        identical(row, edited.settings.row(other))
      }
    }

    earlier = before.settings.get(id) else continue
    var setting = edited.settings.get(id) else continue
    (was, now) = (proper.of(before, id, earlier), proper.of(edited, id, setting))
    is_in_place = proper.is_at(edited, id, setting, now.value)
    is_overtaken = now.value != was.value
      or setting.directions() != earlier.directions()
      or (not is_in_place and proper.is_at(before, id, earlier, was.value))
    if now == was and not is_overtaken { continue }

    if now.value != was.value { setting.revision += 1 }
    if is_overtaken { setting.edition += 1 }

    // If the setting is already at its new proper value, it's no longer there for the old reason.
    if now != was and is_in_place { setting.stands_for = now.change }
    after.settings.put(id, setting)
  }
}

// Whether `row` is the setting as it was `edited`, but brought into line with its proper value.
spec fn is_followed(before: State, edited: State, id: Str, row: Setting?) -> Bool {
  (some(earlier), some(setting), some(followed)) = (
    before.settings.row(id),
    edited.settings.row(id),
    row,
  ) else return identical(row, edited.settings.row(id))
  (was, now) = (proper.of(before, id, earlier), proper.of(edited, id, setting))
  is_due = proper.is_due(edited, id, setting)
  has_same_step = now.value == was.value
    and setting.directions() == earlier.directions()
    and (proper.is_due(before, id, earlier) or not is_due)
  stands_for = if now == was or is_due { setting.stands_for } else { now.change }
  identical(followed, Setting {
    ..setting,
    revision: followed.revision,
    edition: followed.edition,
    stands_for,
  })
    and followed.edition == setting.edition + (if has_same_step { 0 } else { 1 })
    and followed.revision == setting.revision + (if now.value == was.value { 0 } else { 1 })
}
