// Where an open incident lets go of one setting, on the incident's screen or the setting's.
import calls { Seen }
import widgets/toasts
import ../../src/changes
import ../../src/holds
import ../../src/hold_rows { Hold, Holds, Released }
import ../../src/standing { Standing }
import ./change_form { IncidentField, ReasonField }
import ./parts { FormButtons, FormDialog, Value, When }

type Question = release(Hold) | hand_over(Hold) | undo(Released)

pub view HoldList(holds: Holds, is_for_setting: Bool) {
  // This stays as it was shown, even if its row goes, so that the server can say what has happened.
  var question: Question? = none

  if not holds.held.is_empty() or not holds.released.is_empty() {
    <section aria-label="Release or hand over">
      <h2>"Release or hand over"</h2>
      <ul class="list holds">
        for hold in holds.held key "{hold.incident.id} {hold.holding.setting_id}" {
          setting = hold.if_released
          <li>
            <div>
              if is_for_setting {
                {hold.incident.title}
              } else {
                {setting.name} <small>{setting.system}</small>
              }
            </div>
            if hold.values.last() is some(newest) { <Value of={newest}/> }
            <button
              class="small"
              aria-label="Release {setting.name} from {hold.incident.title}"
              on.click={@question = :release(hold)}
            >
              "Release"
            </button>
            <button
              class="small"
              aria-label="Hand over {setting.name} from {hold.incident.title}"
              on.click={@question = :hand_over(hold)}
            >
              "Hand over"
            </button>
          </li>
        }
        for it in holds.released key "{it.incident.id} {it.setting_id} {it.revision}" {
          <li>
            <div>
              {if is_for_setting { it.incident.title } else { it.setting_name }}
              <small>
                if not is_for_setting { "{it.system} · " }
                "Released by {it.signed.by}, " <When at={it.signed.at}/>
              </small>
            </div>
            <Value of={it.value} class="old"/>
            <button
              class="small"
              aria-label="Undo the release of {it.setting_name} at {it.value} from {it.incident.title}"
              on.click={@question = :undo(it)}
            >
              "Undo release"
            </button>
          </li>
        }
      </ul>
    </section>
  }
  match @question {
    some(:release(shown)) => <ReleaseDialog
      shown={shown}
      held={holds.held}
      on.close={@question = none}
    />
    some(:hand_over(shown)) => <HandOverDialog shown={shown} on.close={@question = none}/>
    some(:undo(shown)) => <UndoDialog shown={shown} on.close={@question = none}/>
    none => {}
  }
}

view ReleaseDialog(shown: Hold, held: List<Hold>, on.close) {
  // Other incidents' work doesn't stop a release, so what would follow is kept up to date.
  live latest = held.first_where(it => it.holding == shown.holding) else shown

  <FormDialog
    title="Release {shown.if_released.name} from {shown.incident.title}?"
    on.close={on.close()}
  >
    <form
      on.submit={
        // allow(unchecked-edit): No refresh changes `shown`, which is what this dialog lists.
        await Server.holds.release(Seen.of(shown.holding), form)
        toasts.show("It was released.", kind: :success)
        await on.close()
      }
    >
      <p><ShownChanges hold={shown}/> " will no longer count."</p>
      <p role="status"><strong><Outcome setting={@latest.if_released}/></strong></p>
      <ReasonField/>
      <FormButtons submit="Release it" on.cancel={on.close()}/>
    </form>
  </FormDialog>
}

view Outcome(setting: Standing) {
  match (setting.status, setting.needed_by) {
    (:due, some(incident)) => "It will need setting to {setting.proper} for {incident.title}."
    (:due, none) => "It will need setting to its normal {setting.proper}."
    (
      _,
      some(incident),
    ) => "{incident.title} still needs it at {setting.proper}, so leave it as it is."
    (_, none) => "It's at its normal {setting.proper}, so there's nothing to do."
  }
  if setting.status is :due and setting.actual == setting.proper {
    " It's recorded as at that already, but is in doubt."
  }
}

view HandOverDialog(shown: Hold, on.close) {
  live loaded = Server.changes.choices()

  <FormDialog title="Hand over {shown.if_released.name}" on.close={on.close()}>
    if @loaded is some(choices) {
      <form
        on.submit={
          // allow(unchecked-edit): No refresh changes `shown`, which is what this dialog lists.
          await Server.holds.hand_over(Seen.of(shown.holding), form)
          toasts.show("It was handed over.", kind: :success)
          await on.close()
        }
      >
        <p>
          <ShownChanges hold={shown}/>
          " will count for as long as the other incident is open. No value changes."
        </p>
        <IncidentField
          label="Hand it to"
          name="receiver_id"
          incidents={choices.incidents.filter(it => it.id != shown.incident.id)}
          empty="No other incident is open. Open one first."
        />
        <ReasonField/>
        <FormButtons submit="Hand it over" on.cancel={on.close()}/>
      </form>
    } else {
      <p class="skeleton" aria-busy="true">"Loading"</p>
    }
  </FormDialog>
}

view UndoDialog(shown: Released, on.close) {
  <FormDialog title="Undo the release of {shown.setting_name}?" on.close={on.close()}>
    <form
      on.submit={
        await Server.holds.undo_release(shown.incident.id, shown.setting_id, shown.revision, form)
        toasts.show("The release was undone.", kind: :success)
        await on.close()
      }
    >
      <p>"What {shown.incident.title} released will count again, in its original order."</p>
      <ReasonField/>
      <FormButtons submit="Undo it" on.cancel={on.close()}/>
    </form>
  </FormDialog>
}

view ShownChanges(hold: Hold) {
  "{hold.incident.title}'s {if hold.values.size == 1 { "change" } else { "changes" }} to "
  for i, value in hold.values key i {
    if i > 0 { ", then " }
    <Value of={value}/>
  }
}
