// Confirming all the steps that are waiting in one system with one press.
import calls
import icons { Icon }
import ../../src/restoring { Step }
import ./checklist_items { Item, Row }
import ./parts { FormButtons, FormDialog }

// The steps in one system that are waiting to be confirmed.
pub data Batch { system: Text, items: List<Item> = [] }

// Gives one for each system that has two or more steps waiting, spelled as in its first step.
fn batches_of(rows: [Row]) -> List<Batch> {
  var by_system = Map<Text, Batch>()
  for row in rows {
    item = row.item
    edit batch = by_system.get_or_insert(item.shown.system_key, Batch { system: item.shown.system })
    if row.phase() is :waiting { batch.items.push(item) }
  }

  by_system.values().filter(batch => batch.items.size >= 2)
}

pub view ConfirmAllButtons(rows: List<Row>, on.ask: Batch) {
  live batches = batches_of(rows)

  if not @batches.is_empty() {
    <div class="row">
      for batch in @batches key batch.system {
        <button on.click={on.ask(batch)}>
          <Icon name={icons.check_check}/>"Confirm all {batch.items.size} in {batch.system}"
        </button>
      }
    </div>
  }
}

// This isn't a `dialog.confirm`, since code that waits for one goes on seeing the old `rows`.
pub view ConfirmAllDialog(batch: Batch, rows: List<Row>, on.confirm: List<Step>, on.close) {
  <FormDialog title="Have you set all {batch.items.size} in {batch.system}?" on.close={on.close()}>
    <form
      on.submit={
        check_none_is_edited(batch, rows)
        steps = batch.items.map(item => item.shown.step)
        await Server.restoring.confirm_all(batch.system, steps)
        await on.confirm(steps)
        await on.close()
      }
    >
      <p>"Each will be recorded as set to the value in its step."</p>
      <FormButtons submit="Yes, confirm them" on.cancel={on.close()}/>
    </form>
  </FormDialog>
}

// The server refuses a step that's overtaken in any other way, and says why.
fn check_none_is_edited(batch: Batch, rows: [Row]) {
  numbers = Set.of(batch.items.map(item => item.number))
  for row in rows {
    shown = row.item.shown
    if numbers.has(row.item.number) and row.is_overtaken() and row.now.step == shown.step {
      fail calls.invalid(
        "That wasn't confirmed. {shown.name} has been edited since this screen was loaded."
      )
    }
  }
}
