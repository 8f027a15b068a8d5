// The forms that open an incident and edit one.
import editing { Draft }
import icons { Icon }
import router
import ../../src/incidents { Details }
import ./layout { Field }
import ./parts { FormButtons, FormDialog }

pub view OpenIncidentButton(...button) {
  var is_asking = false

  <button on.click={@is_asking = true} ...><Icon name={icons.plus}/>"Open an incident"</button>
  if @is_asking {
    <FormDialog title="Open an incident" on.close={@is_asking = false}>
      <form
        on.submit={
          id = await Server.incidents.open(form)
          form.reset()
          router.push("/incidents/{id}")
        }
      >
        <Field
          label="Title"
          name="title"
          placeholder="Ice storm, north district"
          required
          autofocus
          autocomplete="off"
        />
        <label>"Notes" <textarea name="notes"></textarea></label>
        <FormButtons submit="Open it" on.cancel={@is_asking = false}/>
      </form>
    </FormDialog>
  }
}

pub view IncidentEditor(id: Int, details: Details, on.close) {
  var draft = Draft.of(details)

  <FormDialog title="Edit the incident" on.close={on.close()}>
    <form
      edits={edit @draft}
      key={id}
      on.submit={
        await Server.incidents.update(id, form)
        await on.close()
      }
    >
      <Field label="Title" value={edit @draft.title} required autofocus/>
      <label>"Notes" <textarea value={edit @draft.notes}></textarea></label>
      <FormButtons submit="Save" on.cancel={on.close()}/>
    </form>
  </FormDialog>
}
