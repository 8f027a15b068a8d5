// The supervisors' forms, which add a setting, edit one and change its normal value.
import editing { Draft }
import widgets/toasts
import ../../src/catalog { Details }
import ../../src/standing { Standing }
import ./layout { Field }
import ./parts { FormButtons, FormDialog }

const instructions_label = "Where to change it"

pub view NewSettingDialog(systems: List<Text>, on.close) {
  <FormDialog title="Add a setting" on.close={on.close()}>
    <form
      on.submit={
        _ = await Server.catalog.add(form)
        form.reset()
        toasts.show("The setting was added.", kind: :success)
        await on.close()
      }
    >
      <Field
        label="Name"
        name="name"
        placeholder="Display refresh"
        required
        autofocus
        autocomplete="off"
      />
      <Field
        label="System"
        name="system"
        placeholder="SCADA"
        list="systems"
        required
        autocomplete="off"
      />
      <datalist id="systems">
        for system in systems { <option value={system}></option> }
      </datalist>
      <div class="pair">
        <Field
          label="Normal value"
          name="normal"
          hint="It's taken to be set to this now."
          required
          autocomplete="off"
        />
        <Field
          label="Unit"
          name="unit"
          hint="Optional. It's added to numbers, so 5 becomes 5 s. It can't be added, changed or removed later."
          autocomplete="off"
        />
      </div>
      <label>{instructions_label} <textarea name="instructions"></textarea></label>
      <FormButtons submit="Add" on.cancel={on.close()}/>
    </form>
  </FormDialog>
}

pub view SettingEditor(id: Text, details: Details, on.close) {
  var draft = Draft.of(details)

  <FormDialog title="Edit the setting" on.close={on.close()}>
    <form
      edits={edit @draft}
      key={id}
      on.submit={
        await Server.catalog.update(id, form)
        await on.close()
      }
    >
      <Field label="Name" value={edit @draft.name} required autofocus/>
      <div class="pair">
        <Field label="System" value={edit @draft.system} required/>
        <Field
          label="Unit"
          value={details.unit}
          placeholder="None"
          hint="This can't be changed. Instead, rename and retire this setting, and add another."
          disabled
        />
      </div>
      <label>{instructions_label} <textarea value={edit @draft.instructions}></textarea></label>
      <label>
        <input type="checkbox" checked={edit @draft.is_retired}/>
        "Retired, so no more changes can be logged"
      </label>
      <FormButtons submit="Save" on.cancel={on.close()}/>
    </form>
  </FormDialog>
}

pub view NormalEditor(setting: Standing, on.close) {
  var draft = Draft.of(setting.normal)

  <FormDialog title="Change the normal value" on.close={on.close()}>
    <form
      edits={edit @draft}
      key={setting.id}
      on.submit={
        await Server.catalog.set_normal(setting.id, form)
        await on.close()
      }
    >
      <p class="muted">
        "{setting.name} goes back to this whenever no open incident needs it. Saving doesn't change {setting.system}, so someone will be asked to."
      </p>
      <Field label="Normal value" value={edit @draft} required autofocus autocomplete="off"/>
      <FormButtons submit="Save" on.cancel={on.close()}/>
    </form>
  </FormDialog>
}
