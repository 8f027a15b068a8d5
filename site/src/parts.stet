// Small pieces that several screens draw.
import locale
import widgets/dialog

// A setting's value, which looks the same wherever it appears.
pub view Value(of: Str, ...code) {<code class="value" ...>{of}</code>}

pub view When(at: Moment) { <time datetime="{at}">{locale.date_time(at)}</time> }

pub view FormDialog(title: Str, on.close, children: view()) {
  <dialog.AlertDialog class="form-dialog" aria-label={title} on.close={on.close()}>
    <h2>{title}</h2>
    children()
  </dialog.AlertDialog>
}

pub view FormButtons(submit: Str, on.cancel) {
  <footer>
    <button type="button" on.click={on.cancel()}>"Cancel"</button>
    <button class="primary">{submit}</button>
  </footer>
}
