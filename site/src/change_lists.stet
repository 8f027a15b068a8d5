// Lists of logged changes: those of one incident, and those that decide one setting.
import ../../src/change_rows { ChangeRow, Fate }
import ./parts { IncidentLink, Transition, Value, When }

pub view IncidentChanges(changes: List<ChangeRow>) {
  if changes.is_empty() { <p class="empty">"No changes have been logged."</p> }
  <ul class="list changes">
    for change in changes key "{change.setting_id} {change.number}" {
      <li>
        <div>
          <a href="/settings/{change.setting_id}">{change.setting_name}</a>
          <small>"{change.system} · {change.logged.by}, " <When at={change.logged.at}/></small>
          if not change.reason.is_blank() { <p class="note">{change.reason}</p> }
        </div>
        <Transition from={change.replaced} to={change.value}/>
        <FateBadge fate={change.fate}/>
      </li>
    }
  </ul>
}

view FateBadge(fate: Fate) {
  match fate {
    :in_force => <span class="badge primary">"In force"</span>
    :overridden(incident) => <span class="badge" title="By {incident.title}">
      "Overridden by #{incident.id}"
    </span>
    :replaced => <span class="badge">"Replaced"</span>
    :ended => {}
  }
}

// Draws the rule itself: the open incidents' changes are stacked on the normal value, newest on
// top, and the top one wins.
pub view Layers(changes: List<ChangeRow>, normal: Str) {
  <ol class="layers">
    for change in changes key change.number {
      <li>
        <Value of={change.value}/>
        <div>
          <IncidentLink incident={change.incident}/>
          <small>"{change.logged.by}, " <When at={change.logged.at}/></small>
        </div>
        if change.fate is :in_force { <span class="badge primary">"Proper value"</span> }
      </li>
    }
    <li>
      <Value of={normal}/>
      <div>"Normal value" <small>"For when no open incident needs it"</small></div>
      if changes.is_empty() { <span class="badge primary">"Proper value"</span> }
    </li>
  </ol>
}
