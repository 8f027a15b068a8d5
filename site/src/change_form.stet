// The form that logs a change. It may be opened with its incident or its setting already chosen.
import icons { Icon }
import text_search
import widgets/combobox { Option, SearchableSelect }
import widgets/toasts
import ../../share/incident_names { IncidentName }
import ../../src/changes { Choices }
import ../../src/standing { Standing }
import ./layout { Field }
import ./parts { FormButtons, FormDialog, Value }

// Give it `hidden` rather than not drawing it, so that a form that has been begun stays open.
pub view LogChangeButton(incident_id: Int? = none, setting_id: Text? = none, ...button) {
  var is_asking = false

  <button class="primary" on.click={@is_asking = true} ...>
    <Icon name={icons.pen_line}/>"Log a change"
  </button>
  if @is_asking {
    <ChangeDialog incident_id={incident_id} setting_id={setting_id} on.close={@is_asking = false}/>
  }
}

view ChangeDialog(incident_id: Int?, setting_id: Text?, on.close) {
  live loaded = Server.changes.choices()

  <FormDialog title="Log a change" on.close={on.close()}>
    if @loaded is some(choices) {
      <ChangeForm
        choices={choices}
        incident_id={incident_id}
        setting_id={setting_id}
        on.close={on.close()}
      />
    } else {
      <p class="skeleton" aria-busy="true">"Loading"</p>
    }
  </FormDialog>
}

view ChangeForm(choices: Choices, incident_id: Int?, setting_id: Text?, on.close) {
  // These don't follow the server, so that nobody else's work can change what has been chosen.
  var first_incident = incident_id else only_incident(choices)
  var first_options = choices.settings.map(it => option_for(it))
  var first_setting = @first_options.first_where(it => it.value == setting_id)
  var typed = @first_setting?.label else ""

  // A setting that's retired or renamed meanwhile stays on offer as it was.
  live added = choices.settings.filter(it => not @first_options.any(first => first.value == it.id))
  live options = @first_options + @added.map(it => option_for(it))
  live offered = @options.filter(it => matches(it.label, @typed))
  live picked_id = @options.first_where(it => it.label == @typed)?.value
  live picked = choices.settings.first_where(it => it.id == @picked_id)

  // allow(unchecked-edit): The form adds a change. Its defaults only say where it was opened from.
  <form
    on.submit={
      await Server.changes.log(form)
      toasts.show("The change was logged.", kind: :success)
      await on.close()
    }
  >
    <IncidentField
      label="Incident"
      name="incident_id"
      incidents={choices.incidents}
      chosen={@first_incident}
      empty="None is open. Open an incident first."
    />
    <div>
      <label>
        "Setting"
        <SearchableSelect
          name="setting_id"
          options={@offered}
          initial={@first_setting}
          no_options="That isn't listed. A supervisor can add it."
          not_an_option="Choose a setting from the list."
          placeholder="Search by name or system"
          required
          autofocus={setting_id is none}
          on.search={@typed = value}
          on.change={@typed = value}
        />
      </label>
      if @picked is some(setting) { <PresentValue setting={setting}/> }
    </div>
    <Field
      label="What you set it to"
      name="value"
      hint={unit_hint(@picked)}
      autofocus={setting_id is not none}
      required
      autocomplete="off"
    />
    <ReasonField/>
    <FormButtons submit="Log it" on.cancel={on.close()}/>
  </form>
}

pub view IncidentField(
  label: Str,
  incidents: List<IncidentName>,
  empty: Str,
  chosen: Int? = none,
  ...select,
) {
  // An incident that ends meanwhile stays on offer, so that the server can say what has happened.
  var at_first = incidents
  live offered = incidents.filter(it => not @at_first.any(first => first.id == it.id)) + @at_first

  <div>
    <label>
      {label}
      <select value={chosen} required ...>
        <option value="">"Choose one"</option>
        for incident in @offered key incident.id {
          <option value={incident.id}>"#{incident.id} {incident.title}"</option>
        }
      </select>
    </label>
    if @offered.is_empty() {
      <small class="hint">{empty}</small>
    }
  </div>
}

pub view ReasonField() {
  <Field label="Why" name="reason" placeholder="Optional" autocomplete="off"/>
}

// Tells the engineer if they're about to override someone.
view PresentValue(setting: Standing) {
  <small class="hint">
    "It's at " <Value of={setting.actual}/> ", and normal is " <Value of={setting.normal}/> "."
    if setting.needed_by is some(incident) {
      " {incident.title} needs " <Value of={setting.proper}/> ", which your change will override."
    }
  </small>
}

fn unit_hint(setting: Standing?) -> Text {
  unit = setting?.unit else ""
  if unit.is_empty() { "" } else { "A plain number is taken to be in {unit}." }
}

fn only_incident(choices: Choices) -> Int? {
  if choices.incidents is [only] { only.id } else { none }
}

fn option_for(setting: Standing) -> Option {
  Option { value: setting.id, label: "{setting.name} ({setting.system})" }
}

fn matches(label: Str, typed: Str) -> Bool {
  typed.words().all(word => text_search.contains(label, word))
}
