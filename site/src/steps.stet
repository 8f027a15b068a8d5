// Says what a setting should be put back to, and why.
import widgets/relative_time { RelativeTime }
import ../../share/causes { Cause }
import ../../src/standing { Standing }
import ./parts { IncidentLink, Transition, Value }

pub view StepTitle(setting: Standing, children: view()) {
  <div class="step-title">
    <a href="/settings/{setting.id}">{setting.name}</a> " "
    <span class="muted">{setting.system}</span>
    children()
  </div>
}

pub view Instruction(setting: Standing, is_new: Bool = false) {
  <StepTitle setting={setting}>
    if is_new { " " <span class="badge primary">"New"</span> }
    if setting.has_withdrawn_confirmation {
      <WithdrawnConfirmation setting={setting}/>
    } else if setting.actual == setting.proper {
      // It's recorded as at its proper value, so only a withdrawn change can have made it due.
      <small><WhyDue cause={:withdrawn}/></small>
    } else if setting.cause is some(cause) {
      <small><WhyDue cause={cause}/></small>
    }
    if not setting.instructions.is_blank() {
      <small class="note where">{setting.instructions}</small>
    }
  </StepTitle>
  <Target setting={setting}/>
}

pub view WithdrawnConfirmation(setting: Standing) {
  <small>"A confirmation was withdrawn, so check what it's really at"</small>
  if setting.cause is some(cause) and cause is :leftover(_) {
    <small><WhyDue cause={cause}/></small>
  }
}

pub view Target(setting: Standing) {
  <div class="target">
    if setting.actual == setting.proper {
      <Value of={setting.proper}/>
    } else {
      <Transition from={setting.actual} to={setting.proper}/>
    }
    <small>
      if setting.needed_by is some(incident) {
        "for " <IncidentLink incident={incident}/>
      } else {
        "its normal value"
      }
    </small>
  </div>
}

view WhyDue(cause: Cause) {
  match cause {
    :leftover(leftover) => {
      if leftover.is_released {
        "Released by " <IncidentLink incident={leftover.incident}/> " "
      } else {
        "Left over from " <IncidentLink incident={leftover.incident}/> ", which ended "
      }
      <RelativeTime at={leftover.since} is_past={true}/>
    }
    :withdrawn => "Its last change was withdrawn, so check what it's really at"
    :reopened => "An incident that needs it was reopened"
    :release_undone => "Its release was undone"
    :new_normal => "Its normal value was changed"
  }
}
