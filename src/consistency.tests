// No mutation can save rows like these, so only these tests would notice a check that was too lax.
import ./rules { confirmed_state, edit_confirmation, edit_refresh, sample_state, take_back }

fn passes(make_edit: fn(edit State)) -> Bool {
  var db = sample_state()
  make_edit(edit db)
  check_all(db)
}

test "a change has an incident, and its setting counts it" {
  expect passes(_ => {})
  expect not passes(db => db.incidents.remove(1))
  expect not passes(db => db.settings.remove("refresh"))
  expect not passes(db => {
    first = db.changes.get(("refresh", 1)) else never
    db.changes.insert(("refresh", each(0, 3)), first)
  })
}

test "a setting that's out of place stands for a change that had its value" {
  expect not passes(db => edit_refresh(edit db, setting => { setting.stands_for = each(1, 3) }))
}

test "a setting that's at its proper value stands for the change that gives it" {
  stands_for: Int? = each(some(1), some(2), none)
  is_passed = passes(db => edit_refresh(edit db, setting => {
    setting.actual = "2"
    setting.stands_for = stands_for
  }))

  expect is_passed == (stands_for == 1)
}

test "a confirmation leads back to a change, which the setting stands for once it's withdrawn" {
  var db = confirmed_state()
  is_withdrawn = each(true, false)
  if is_withdrawn { _ = take_back(edit db) }

  stood_for: Int? = each(some(2), none, some(3))
  edit_confirmation(edit db, confirmation => { confirmation.stood_for = stood_for })
  expect check_all(db) == if is_withdrawn { stood_for == 2 } else { stood_for != 3 }
}
