// Small pieces that several screens draw.
import icons { Icon }
import locale
import widgets/dialog
import ../../share/incident_names { IncidentName }
import ../../src/standing { Status }

// A setting's value, which looks the same wherever it appears.
pub view Value(of: Str, ...code) {<code class="value" title={of} ...>{of}</code>}

pub view Transition(from: Str, to: Str) {
  <span class="transition">
    <Value of={from} class="old"/>
    <Icon name={icons.arrow_right}/><span class="sr-only">" to "</span>
    <Value of={to}/>
  </span>
}

pub table status_label(status: Status) -> Str {
  :due    => "To restore"
  :held   => "Changed"
  :normal => "Normal"
}

pub view StatusDot(status: Status) {
  <span
    class="status"
    class.warning={status is :due}
    class.primary={status is :held}
    class.success={status is :normal}
  >
    {status_label(status)}
  </span>
}

pub view IncidentLink(incident: IncidentName) {
  <a href="/incidents/{incident.id}">{incident.title}</a>
}

pub view When(at: Moment) { <time datetime="{at}">{locale.date_time(at)}</time> }

pub view FormDialog(title: Str, on.close, children: view()) {
  <dialog.AlertDialog class="form-dialog" aria-label={title} on.close={on.close()}>
    <h2>{title}</h2>
    children()
  </dialog.AlertDialog>
}

pub view FormButtons(submit: Str, on.cancel) {
  <footer>
    <button type="button" on.click={on.cancel()}>"Cancel"</button>
    <button class="primary">{submit}</button>
  </footer>
}
