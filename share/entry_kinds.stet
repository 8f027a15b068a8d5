// What the log records.
pub table Kind           | label: Str {
  changed                | "Changed"
  restored               | "Restored"
  withdrawn              | "Change withdrawn"
  opened                 | "Incident opened"
  ended                  | "Incident ended"
  reopened               | "Incident reopened"
  setting_added          | "Setting added"
  new_normal             | "New normal value"
  confirmation_withdrawn | "Confirmation withdrawn"
  retitled               | "Incident renamed"
  renamed                | "Setting renamed"
  moved                  | "Setting moved"
  retired                | "Setting retired"
  brought_back           | "Setting brought back"
  person_renamed         | "Person renamed"
  released               | "Released"
  release_undone         | "Release undone"
  handed_over            | "Handed over"
}
