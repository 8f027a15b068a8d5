// Lists of logged changes: those of one incident, and those that decide one setting.
import widgets/dialog
import ../../src/changes
import ../../src/change_rows { ChangeRow, Fate }
import ./parts { IncidentLink, Transition, Value, When }

pub view IncidentChanges(changes: List<ChangeRow>) {
  if changes.is_empty() { <p class="empty">"No changes have been logged."</p> }
  <ul class="list changes">
    for change in changes key "{change.setting_id} {change.number}" {
      <li class.withdrawn={change.fate is :withdrawn}>
        <div>
          <a href="/settings/{change.setting_id}">{change.setting_name}</a>
          <small>"{change.system} · {change.logged.by}, " <When at={change.logged.at}/></small>
          <Handovers change={change}/>
          if change.fate is :released(signed, _) {
            <small>"Released by {signed.by}, " <When at={signed.at}/></small>
          }
          if not change.reason.is_blank() { <p class="note">{change.reason}</p> }
        </div>
        <Transition from={change.replaced} to={change.value}/>
        <FateBadge fate={change.fate}/>
        if change.may_withdraw { <WithdrawChangeButton change={change}/> }
      </li>
    }
  </ul>
}

view Handovers(change: ChangeRow) {
  if change.handed_from.first() is some(first) {
    <small class="handovers">
      "Logged against " <IncidentLink incident={first}/> ", and handed to "
      for i, between in change.handed_from[1..] key i {
        <IncidentLink incident={between}/> ", then to "
      }
      <IncidentLink incident={change.incident}/>
    </small>
  }
}

view WithdrawChangeButton(change: ChangeRow) {
  live what = "{change.setting_name} to {change.value}"

  action withdraw() {
    skip if running

    detail = "Do this if it was logged by mistake. It stays in the log, but no longer counts."
    if await dialog.confirm(
      "Withdraw the change of {@what}?",
      detail: detail,
      accept: "Withdraw it",
      is_destructive: true,
    ) {
      await Server.changes.withdraw(change.setting_id, change.number)
    }
  }

  <button class="ghost small" aria-label="Withdraw the change of {@what}" on.click={withdraw()}>
    "Withdraw"
  </button>
}

view FateBadge(fate: Fate) {
  match fate {
    :in_force => <span class="badge primary">"Proper value"</span>
    :overridden(incident) => <span class="badge" title="By {incident.title}">
      "Overridden by #{incident.id}"
    </span>
    :replaced => <span class="badge">"Replaced"</span>
    :withdrawn => <span class="badge">"Withdrawn"</span>
    :released(_, _) => <span class="badge">"Released"</span>
    :ended => {}
  }
}

// Draws the rule itself: the open incidents' changes are stacked on the normal value, newest on
// top, and the top one wins.
pub view Layers(changes: List<ChangeRow>, normal: Str) {
  <ol class="layers">
    for change in changes key change.number {
      <li>
        <Value of={change.value}/>
        <div>
          <IncidentLink incident={change.incident}/>
          <small>"{change.logged.by}, " <When at={change.logged.at}/></small>
          <Handovers change={change}/>
        </div>
        if change.fate is :in_force { <span class="badge primary">"Proper value"</span> }
      </li>
    }
    <li>
      <Value of={normal}/>
      <div>"Normal value" <small>"For when no open incident needs it"</small></div>
      if changes.is_empty() { <span class="badge primary">"Proper value"</span> }
    </li>
  </ol>
}
