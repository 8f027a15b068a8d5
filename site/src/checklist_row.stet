// One step of a checklist, drawn as its phase calls for.
import icons { Icon }
import ../../share/directions { Directions }
import ../../src/confirmations { Confirmed }
import ../../src/restoring
import ../../src/standing { Standing }
import ./checklist_items { Row }
import ./confirmation_parts { WithdrawConfirmationButton }
import ./parts { Value }
import ./steps { Instruction, StepTitle, WithdrawnConfirmation }

// `latest` is its setting's latest confirmation.
pub view StepRow(row: Row, latest: Confirmed?, on.confirm, on.catch_up: Standing) {
  // The tick mustn't come back once the setting has a newer confirmation, or none.
  var is_withdrawn = false
  live shown = row.item.shown
  live is_own_tick = row.item.mark is :confirmed
  live phase = row.phase(is_withdrawn: @is_withdrawn)

  // The confirmation behind the tick. One that this person made may no longer be the latest.
  live confirmed = if not @is_own_tick or latest?.revision == @shown.step.revision {
    latest
  } else {
    none
  }

  task notice_withdrawal {
    run while @is_own_tick and @confirmed?.is_withdrawn == true

    @is_withdrawn = true
  }

  match @phase {
    :waiting | :new => <li class.new={@phase is :new} tabindex="-1">
      <Instruction setting={row.now} is_new={@phase is :new}/>
      <button
        aria-label="Confirm that {row.now.name} is set to {@shown.proper}"
        on.click={
          await Server.restoring.confirm(@shown.step)
          await on.confirm()
        }
      >
        <Icon name={icons.check}/>"Confirm"
      </button>
    </li>
    :ticked => <li class="done" tabindex="-1">
      <StepTitle setting={@shown}/>
      <p class="success"><Icon name={icons.check}/>" Set to " <Value of={@shown.proper}/></p>
      <WithdrawConfirmationButton
        confirmed={@confirmed}
        aria-label="Withdraw the confirmation that {@shown.name} is set to {@shown.proper}"
      >
        "Withdraw"
      </WithdrawConfirmationButton>
    </li>
    :overtaken => <li class="overtaken" tabindex="-1">
      <Overtaken shown={@shown} now={row.now}/>
      // This isn't where Confirm will appear, so a double click can't confirm the new step unread.
      <button aria-label="Got it, for {row.now.name}" on.click={on.catch_up(row.now)}>
        "Got it"
      </button>
    </li>
    // This keeps its place, so that no button moves. The setting is listed afresh at the end.
    :withdrawn => <li class="withdrawn" tabindex="-1">
      <StepTitle setting={@shown}/>
      <p class="muted">"Confirmation of " <Value of={@shown.proper}/> " withdrawn"</p>
    </li>
  }
}

view Overtaken(shown: Standing, now: Standing) {
  <div role="alert">
    <strong>"{shown.name} in {shown.system} has changed since this screen was loaded."</strong>
    if directions_to(now) != directions_to(shown) {
      <p>
        "It's now listed as {now.name}, in {now.system}. Check that you went to the right place."
      </p>
    }
    if not now.instructions.is_blank() { <p class="note">{now.instructions}</p> }
    <p>
      if now.proper == shown.proper {
        "It should still be "
        <Value of={now.proper}/>
        ", but check that it really is{if now.status is :due { " before you confirm" } else { "" }}."
      } else {
        "It should now be " <Value of={now.proper}/>
        if now.needed_by is some(incident) { " for {incident.title}" }
        ", and not "
        <Value of={shown.proper}/>
        ". If you've already changed it, set it to "
        <Value of={now.proper}/> "."
      }
    </p>
    if now.has_withdrawn_confirmation { <WithdrawnConfirmation setting={now}/> }
  </div>
}

fn directions_to(setting: Standing) -> Directions {
  Directions { name: setting.name, system: setting.system, instructions: setting.instructions }
}
