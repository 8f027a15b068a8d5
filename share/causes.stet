// Why a setting is due. These types are shared so that the page can call their methods too.
import fields
import ./incident_names { IncidentName }

// A value that its incident let go of at `since`, by releasing it or else by ending.
pub data Leftover { incident: IncidentName, since: Moment, is_released: Bool }

pub Leftover is fields.Fields

// What's `withdrawn` is a change or a confirmation.
pub type Cause = leftover(Leftover) | withdrawn | reopened | release_undone | new_normal

pub Cause is fields.Fields

pub fn Cause.as_leftover(self) -> Leftover? {
  if self is :leftover(leftover) { leftover } else { none }
}
