// The settings that need putting back, each with a button to confirm it, and one for all of a
// system's.
//
// An engineer reads a step, walks to a console, and comes back later. So although the page follows
// the server, a step is never changed or taken away unannounced. It stays as it was first drawn,
// which is what gets confirmed, and if it has been overtaken they're told what to do about that.
// One that's listed while they're away is marked as new, and isn't confirmed along with the rest.
import calls
import icons { Icon }
import ../../src/restoring { Step }
import ../../src/catalog
import ../../src/confirmations { Confirmed }
import ../../src/standing { Standing }
import ./checklist_items { Ending, Item, Items, Row }
import ./confirmation_parts { WithdrawButton }
import ./parts { FormButtons, FormDialog, Value }
import ./steps { Instruction, StepTitle, WithdrawnConfirmation }

// The steps in one system that are waiting to be confirmed.
data Batch { system: Text, items: List<Item> = [] }

// With nothing to list, this draws `empty`, or nothing at all if that's "".
pub view Checklist(
  heading: Str,
  due: List<Standing>,
  may_work: Bool,
  empty: Str = "",
  ending: Ending? = none,
) {
  var items = Items(due, ending)
  live unlisted = due.filter(setting => not @items.covers(setting))
  live latest = Server.confirmations.latest()
  live is_empty = if may_work { @items.all.is_empty() } else { due.is_empty() }

  // Once a setting has left the list, this has it as it last was, until its row has fetched it.
  var last_known = Map<Text, Standing>()
  live listed = Map.of(due, setting => (setting.id, setting))

  fn now_of(item: Item) -> Standing {
    @listed.get(item.shown.id) else @last_known.get(item.shown.id) else item.shown
  }

  live rows = @items.all.map(item => Row { item, now: now_of(item) })
  live batches = batches_of(@rows)
  live marked_new = @rows.filter(row => row.phase() is :new).map(row => row.item.number)

  // This stays as it was when its button was pressed, even if that goes.
  var asked: Batch? = none

  task list_late_steps {
    restart on @unlisted, ending

    @items.add_late(copy @unlisted, ending)

    // An ending's steps can arrive before the reply that says whose it was.
    if ending is some(it) and it.is_own { @items.acknowledge_ending(it.at) }
  }

  task remember_listed {
    restart on @listed

    for id, setting in @listed { @last_known[id] = setting }
  }

  fn tick(steps: [Step]) {
    editions = Map.of(@latest else [], it => (it.setting_id, it.edition))
    @items.tick(steps, item => editions.get(item.shown.id) else now_of(item).edition)
  }

  fn confirm_all(batch: Batch) {
    // The server refuses a step that's overtaken in any other way, and says why.
    if batch.items.first_where(item => is_only_edited(Row { item, now: now_of(item) }))
        is some(edited) {
      fail calls.invalid(
        "That wasn't confirmed. {edited.shown.name} has been edited since this screen was loaded."
      )
    }

    steps = batch.items.map(item => item.shown.step)
    await Server.restoring.confirm_all(batch.system, steps)
    tick(steps)
    @asked = none
  }

  if not @is_empty or not empty.is_empty() {
    <section aria-label={heading}>
      <hgroup>
        <h2>{heading}</h2>
        if may_work and not due.is_empty() {
          <p>"Set each one in its own system, and then confirm it here."</p>
        }
      </hgroup>
      if @is_empty {
        <p class="all-clear"><Icon name={icons.circle_check}/>{empty}</p>
      }
      <ul class="steps" tabindex="-1">
        if may_work {
          for row in @rows key row.item.number {
            item = row.item
            <StepRow
              row={row}
              is_listed={@listed.has(item.shown.id)}
              latest={(@latest else []).first_where(it => it.setting_id == item.shown.id)}
              on.confirm={tick([item.shown.step])}
              on.catch_up={@items.catch_up(item.number, value)}
              on.fetch={@last_known[item.shown.id] = value}
            />
          }
        } else {
          for setting in due { <li><Instruction setting={setting}/></li> }
        }
      </ul>
      // These are below the steps, so that no step moves when one comes or goes.
      if may_work and not @marked_new.is_empty() {
        <NewSteps numbers={@marked_new} on.acknowledge={@items.acknowledge(value)}/>
      }
      if may_work and not @batches.is_empty() {
        <div class="row">
          for batch in @batches key batch.system {
            <button on.click={@asked = batch}>
              <Icon name={icons.check_check}/>"Confirm all {batch.items.size} in {batch.system}"
            </button>
          }
        </div>
      }
    </section>
  }

  // Code that waits for `dialog.confirm` goes on seeing the list as it was when it asked.
  if @asked is some(batch) {
    <FormDialog
      title="Have you set all {batch.items.size} in {batch.system}?"
      on.close={@asked = none}
    >
      <form on.submit={await confirm_all(batch)}>
        <p>"Each will be recorded as set to the value in its step."</p>
        <FormButtons submit="Yes, confirm them" on.cancel={@asked = none}/>
      </form>
    </FormDialog>
  }
}

view NewSteps(numbers: List<Int>, on.acknowledge: List<Int>) {
  <div class="new-steps">
    <p role="status">
      "What's marked as new was listed after this screen was loaded, so “Confirm all” leaves it out."
    </p>
    <button on.click={on.acknowledge(numbers)}>
      "Acknowledge {numbers.size.with_noun("new step", "new steps")}"
    </button>
  </div>
}

// Gives one for each system that has two or more steps waiting, spelled as in its first step.
fn batches_of(rows: [Row]) -> List<Batch> {
  var by_system = Map<Text, Batch>()
  for row in rows {
    item = row.item
    edit batch = by_system.get_or_insert(item.shown.system_key, Batch { system: item.shown.system })
    if row.phase() is :waiting { batch.items.push(item) }
  }

  by_system.values().filter(batch => batch.items.size >= 2)
}

// Whether a supervisor has edited what tells an engineer which setting to go to.
fn has_moved(shown: Standing, now: Standing) -> Bool {
  now.name != shown.name or now.system != shown.system or now.instructions != shown.instructions
}

fn is_only_edited(row: Row) -> Bool { row.is_overtaken() and row.now.step == row.item.shown.step }

view StepRow(
  row: Row,
  is_listed: Bool,
  latest: Confirmed?,
  on.confirm,
  on.catch_up: Standing,
  on.fetch: Standing,
) {
  // The tick mustn't come back once the setting has a newer confirmation, or none.
  var is_withdrawn = false
  live shown = row.item.shown
  live is_own_tick = row.item.mark is :confirmed
  live phase = row.phase(is_withdrawn: @is_withdrawn)

  // The confirmation behind the tick. One that this person made may no longer be the latest.
  live confirmed = if not @is_own_tick or latest?.revision == @shown.step.revision {
    latest
  } else {
    none
  }

  task notice_withdrawal {
    run while @is_own_tick and @confirmed?.is_withdrawn == true

    @is_withdrawn = true
  }

  match @phase {
    :waiting | :new => <li class.new={@phase is :new} tabindex="-1">
      <Instruction setting={row.now} is_new={@phase is :new}/>
      <button
        aria-label="Confirm that {row.now.name} is set to {@shown.proper}"
        on.click={
          await Server.restoring.confirm(@shown.step)
          await on.confirm()
        }
      >
        <Icon name={icons.check}/>"Confirm"
      </button>
    </li>
    :ticked => <li class="done" tabindex="-1">
      <StepTitle setting={@shown}/>
      <p class="success"><Icon name={icons.check}/>" Set to " <Value of={@shown.proper}/></p>
      <WithdrawButton
        confirmed={@confirmed}
        aria-label="Withdraw the confirmation that {@shown.name} is set to {@shown.proper}"
      >
        "Withdraw"
      </WithdrawButton>
    </li>
    :overtaken => <li class="overtaken" tabindex="-1">
      <Overtaken shown={@shown} now={row.now}/>
      // This isn't where Confirm will appear, so a double click can't confirm the new step unread.
      <button aria-label="Got it, for {row.now.name}" on.click={on.catch_up(row.now)}>
        "Got it"
      </button>
    </li>
    // This keeps its place, so that no button moves. The setting is listed afresh at the end.
    :withdrawn => <li class="withdrawn" tabindex="-1">
      <StepTitle setting={@shown}/>
      <p class="muted">"Confirmation of " <Value of={@shown.proper}/> " withdrawn"</p>
    </li>
  }
  if not is_listed and not @is_own_tick {
    <Watch id={@shown.id} on.change={on.fetch(value)}/>
  }
}

view Watch(id: Text, on.change: Standing) {
  live page = Server.catalog.one(id)

  task report {
    restart on @page

    if @page is some(loaded) { on.change(loaded.standing) }
  }
}

view Overtaken(shown: Standing, now: Standing) {
  <div role="alert">
    <strong>"{shown.name} in {shown.system} has changed since this screen was loaded."</strong>
    if has_moved(shown, now) {
      <p>
        "It's now listed as {now.name}, in {now.system}. Check that you went to the right place."
      </p>
    }
    if not now.instructions.is_blank() { <p class="note">{now.instructions}</p> }
    <p>
      if now.proper == shown.proper {
        "It should still be "
        <Value of={now.proper}/>
        ", but check that it really is{if now.status is :due { " before you confirm" } else { "" }}."
      } else {
        "It should now be " <Value of={now.proper}/>
        if now.needed_by is some(incident) { " for {incident.title}" }
        ", and not "
        <Value of={shown.proper}/>
        ". If you've already changed it, set it to "
        <Value of={now.proper}/> "."
      }
    </p>
    if now.has_withdrawn_confirmation { <WithdrawnConfirmation setting={now}/> }
  </div>
}
