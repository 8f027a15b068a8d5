// The places where a confirmation that was made by mistake can be withdrawn.
import widgets/dialog
import ../../src/confirmations { Confirmed }
import ./parts { Value, When }

pub view LatestConfirmation(confirmed: Confirmed?) {
  <section aria-label="Latest confirmation" hidden={confirmed is none}>
    <h2>"Latest confirmation"</h2>
    <ul class="list changes">
      <li class.withdrawn={confirmed?.is_withdrawn == true}>
        if confirmed is some(it) {
          <div>
            "Set to " <Value of={it.value}/>
            <small>"{it.signed.by}, " <When at={it.signed.at}/></small>
          </div>
          if it.is_withdrawn { <span class="badge">"Withdrawn"</span> }
        }
        <WithdrawConfirmationButton confirmed={confirmed}>
          "Withdraw confirmation"
        </WithdrawConfirmationButton>
      </li>
    </ul>
  </section>
}

// This is hidden rather than not drawn, so that someone who is overtaken while they're being asked
// gets the server's reason.
pub view WithdrawConfirmationButton(confirmed: Confirmed?, children: view(), ...button) {
  <button
    class="small"
    hidden={confirmed?.may_withdraw != true}
    on.click={if confirmed is some(it) { withdraw(it) }}
    ...
  >
    children()
  </button>
}

action withdraw(confirmed: Confirmed) {
  skip if running

  if await dialog.confirm(
    "Withdraw the confirmation that {confirmed.setting_name} is set to {confirmed.value}?",
    detail: "Do this if it was confirmed by mistake. It stays in the log, and the setting is listed again.",
    accept: "Withdraw it",
    is_destructive: true,
  ) {
    await Server.confirmations.withdraw(confirmed.setting_id, confirmed.revision)
  }
}
