// The parts of an incident's plan that need nothing done, and what it would be if the incident
// ended.
import ../../src/plan { Plan }
import ../../src/standing { Standing }
import ./parts { IncidentLink, Value }
import ./steps { StepTitle, Target }

pub view NothingToDo(plan: Plan) {
  if not plan.leave.is_empty() {
    <section aria-label="Leave as they are">
      <h2>"Leave as they are"</h2>
      <ul class="steps">
        for setting in plan.leave { <li class="leave"><Kept setting={setting}/></li> }
      </ul>
    </section>
  }
  if not plan.at_normal.is_empty() {
    <section aria-label="Back to normal">
      <h2>"Back to normal"</h2>
      <ul class="list">
        for setting in plan.at_normal {
          <li><StepTitle setting={setting}/><Value of={setting.actual}/></li>
        }
      </ul>
    </section>
  }
}

pub view Preview(plan: Plan) {
  <section aria-label="If it ended now" class="preview">
    <h2>"If it ended now"</h2>
    if plan.restore.is_empty() {
      <p class="muted">"There would be nothing to restore."</p>
    } else {
      <h3>"Restore"</h3>
      <ul class="list">
        for setting in plan.restore {
          <li><StepTitle setting={setting}/><Target setting={setting}/></li>
        }
      </ul>
    }
    if not plan.leave.is_empty() {
      <h3>"Leave"</h3>
      <ul class="list">
        for setting in plan.leave { <li><Kept setting={setting}/></li> }
      </ul>
    }
  </section>
}

view Kept(setting: Standing) {
  <StepTitle setting={setting}/>
  <div class="target">
    <Value of={setting.actual}/>
    if setting.needed_by is some(incident) {
      <small><IncidentLink incident={incident}/> " still needs it"</small>
    }
  </div>
}
