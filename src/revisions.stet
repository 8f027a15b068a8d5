// A screen is out of date if a setting's revision has gone up since it was loaded. Comparing values
// wouldn't do, since one can change and then change back while someone is at the console. Its
// edition does the same for warnings, which a confirmation mustn't cause, and an edit must.
import ./proper
import ./state { Setting, State }

// This is part of every change to the saved data, so no mutation has to remember it.
pub fn follow_proper_values(before: State, edit after: State) {
  claim identical(after, State { ..old after, settings: after.settings })
  claim every id: Text { is_followed(before, old after, id, after.settings.row(id)) }

  edited = copy after
  ids = before.settings.all().keys()
  for done, id in ids {
    invariant identical(after, State { ..edited, settings: after.settings })
    invariant every other: Text {
      row = after.settings.row(other)
      if ids[..done].has(other) {
        is_followed(before, edited, other, row)
      } else {
        identical(row, edited.settings.row(other))
      }
    }

    earlier = before.settings.get(id) else continue
    var setting = edited.settings.get(id) else continue
    (was, now) = (proper.of(before, id, earlier), proper.of(edited, id, setting))
    is_in_place = proper.is_at(edited, id, setting, now.value)
    is_overtaken = now.value != was.value
      or setting.directions() != earlier.directions()
      or (not is_in_place and proper.is_at(before, id, earlier, was.value))
    if now == was and not is_overtaken { continue }

    if now.value != was.value { setting.revision += 1 }
    if is_overtaken { setting.edition += 1 }

    // If the setting is already at its new proper value, it's no longer there for the old reason.
    if now != was and is_in_place { setting.stands_for = now.change }
    after.settings.put(id, setting)
  }
}

// Whether `row` is the setting as it was `edited`, but brought into line with its proper value.
spec fn is_followed(before: State, edited: State, id: Str, row: Setting?) -> Bool {
  (some(earlier), some(setting), some(followed)) = (
    before.settings.row(id),
    edited.settings.row(id),
    row,
  ) else return identical(row, edited.settings.row(id))
  (was, now) = (proper.of(before, id, earlier), proper.of(edited, id, setting))
  is_due = proper.is_due(edited, id, setting)
  has_same_step = now.value == was.value
    and setting.directions() == earlier.directions()
    and (proper.is_due(before, id, earlier) or not is_due)
  stands_for = if now == was or is_due { setting.stands_for } else { now.change }
  identical(followed, Setting {
    ..setting,
    revision: followed.revision,
    edition: followed.edition,
    stands_for,
  })
    and followed.edition == setting.edition + (if has_same_step { 0 } else { 1 })
    and followed.revision == setting.revision + (if now.value == was.value { 0 } else { 1 })
}
