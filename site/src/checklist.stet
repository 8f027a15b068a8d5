// The settings that need putting back, each with a button to confirm it, and one for all of a
// system's.
//
// An engineer reads a step, walks to a console, and comes back later. So although the page follows
// the server, a step is never changed or taken away unannounced. It stays as it was first drawn,
// which is what gets confirmed, and if it has been overtaken they're told what to do about that.
// One that's listed while they're away is marked as new, and isn't confirmed along with the rest.
import calls
import icons { Icon }
import ../../src/restoring { Step }
import ../../src/catalog
import ../../src/confirmations { Confirmed }
import ../../src/standing { Standing }
import ./confirmation_parts { WithdrawButton }
import ./parts { FormButtons, FormDialog, Value }
import ./steps { Instruction, StepTitle, WithdrawnConfirmation }

data Item {
  key number: Int,
  shown: Standing,
  is_confirmed: Bool = false,
  is_new: Bool = false,
  came_with: Moment? = none,  // The time of the ending that listed it, if one did.
}

// The end of the incident whose screen this is, and whether it was done on this screen.
pub data Ending { at: Moment, is_own: Bool }

// The steps in one system that are waiting to be confirmed.
data Batch { system: Text, items: List<Item> = [] }

// With nothing to list, this draws `empty`, or nothing at all if that's "".
pub view Checklist(
  heading: Str,
  due: List<Standing>,
  may_work: Bool,
  empty: Str = "",
  ending: Ending? = none,
) {
  var items = List.filled_by(due.size, i => Item { number: i, shown: due[i] })
  var count = due.size
  live unlisted = due.filter(setting => not @items.any(item => covers(item, setting)))
  live latest = Server.confirmations.latest()
  live is_empty = if may_work { @items.is_empty() } else { due.is_empty() }

  // Once a setting has left the list, this has it as it last was, until its row has fetched it.
  var last_known = Map<Text, Standing>()
  live listed = Map.of(due, setting => (setting.id, setting))

  fn now_of(item: Item) -> Standing {
    @listed.get(item.shown.id) else @last_known.get(item.shown.id) else item.shown
  }

  // An overtaken step isn't waiting until its warning has been read.
  fn is_waiting(item: Item) -> Bool {
    now = now_of(item)
    not is_ticked(item, now) and not is_overtaken(item, now)
  }

  live batches = batches_of(@items, item => is_waiting(item) and not item.is_new)
  live marked_new = @items.filter(item => item.is_new and is_waiting(item)).map(item => item.number)

  // This stays as it was when its button was pressed, even if that goes.
  var asked: Batch? = none

  var ended_at = ending?.at  // As of the last update, to tell which one brings an ending.

  // New steps go at the end, so that no button moves from under the pointer.
  task list_new_steps {
    restart on @unlisted, ending

    just_ended = if ending?.at == @ended_at { none } else { ending?.at }
    @ended_at = ending?.at
    for setting in copy @unlisted {
      came_with = if was_left_by(setting, just_ended) { just_ended } else { none }
      @items.push(Item { number: @count, shown: setting, is_new: true, came_with })
      @count += 1
    }

    // An ending's steps can arrive before the reply that says whose it was.
    if ending is some(it) and it.is_own {
      acknowledge(@items.filter(item => item.came_with == it.at).map(item => item.number))
    }
  }

  fn acknowledge(numbers: [Int]) {
    seen = Set.of(numbers)
    for edit item in @items {
      if seen.has(item.number) { item.is_new = false }
    }
  }

  task remember_listed {
    restart on @listed

    for id, setting in @listed { @last_known[id] = setting }
  }

  // The server accepts a step that has only been edited, but a tick would hide its warning.
  fn tick(steps: [Step]) {
    editions = Map.of(@latest else [], it => (it.setting_id, it.edition))
    confirmed = Set.of(steps)
    for edit item in @items {
      if not confirmed.has(item.shown.step) { continue }
      edition = editions.get(item.shown.id) else now_of(item).edition
      if edition == item.shown.edition { item.is_confirmed = true }
    }
  }

  fn confirm_all(batch: Batch) {
    // The server refuses a step that's overtaken in any other way, and says why.
    if batch.items.first_where(item => is_only_edited(item, now_of(item))) is some(edited) {
      fail calls.invalid(
        "That wasn't confirmed. {edited.shown.name} has been edited since this screen was loaded."
      )
    }

    steps = batch.items.map(item => item.shown.step)
    await Server.restoring.confirm_all(batch.system, steps)
    tick(steps)
    @asked = none
  }

  fn catch_up(number: Int, now: Standing) {
    position = @items.find_where(item => item.number == number) else return
    if now.status is :due { @items[position].shown = now } else { _ = @items.remove(position) }
  }

  if not @is_empty or not empty.is_empty() {
    <section aria-label={heading}>
      <hgroup>
        <h2>{heading}</h2>
        if may_work and not due.is_empty() {
          <p>"Set each one in its own system, and then confirm it here."</p>
        }
      </hgroup>
      if @is_empty {
        <p class="all-clear"><Icon name={icons.circle_check}/>{empty}</p>
      }
      <ul class="steps" tabindex="-1">
        if may_work {
          for item in @items {
            <Row
              item={item}
              now={now_of(item)}
              is_listed={@listed.has(item.shown.id)}
              latest={(@latest else []).first_where(it => it.setting_id == item.shown.id)}
              on.confirm={tick([item.shown.step])}
              on.catch_up={catch_up(item.number, value)}
              on.fetch={@last_known[item.shown.id] = value}
            />
          }
        } else {
          for setting in due { <li><Instruction setting={setting}/></li> }
        }
      </ul>
      // These are below the steps, so that no step moves when one comes or goes.
      if may_work and not @marked_new.is_empty() {
        <NewSteps numbers={@marked_new} on.acknowledge={acknowledge(value)}/>
      }
      if may_work and not @batches.is_empty() {
        <div class="row">
          for batch in @batches key batch.system {
            <button on.click={@asked = batch}>
              <Icon name={icons.check_check}/>"Confirm all {batch.items.size} in {batch.system}"
            </button>
          }
        </div>
      }
    </section>
  }

  // Code that waits for `dialog.confirm` goes on seeing the list as it was when it asked.
  if @asked is some(batch) {
    <FormDialog
      title="Have you set all {batch.items.size} in {batch.system}?"
      on.close={@asked = none}
    >
      <form on.submit={await confirm_all(batch)}>
        <p>"Each will be recorded as set to the value in its step."</p>
        <FormButtons submit="Yes, confirm them" on.cancel={@asked = none}/>
      </form>
    </FormDialog>
  }
}

view NewSteps(numbers: List<Int>, on.acknowledge: List<Int>) {
  <div class="new-steps">
    <p role="status">
      "What's marked as new was listed after this screen was loaded, so “Confirm all” leaves it out."
    </p>
    <button on.click={on.acknowledge(numbers)}>
      "Acknowledge {numbers.size.with_noun("new step", "new steps")}"
    </button>
  </div>
}

// If a screen has fallen behind, later leftovers reach it together with an ending's.
fn was_left_by(setting: Standing, time: Moment?) -> Bool {
  time is some(at) and setting.cause is some(:leftover(leftover)) and leftover.since <= at
}

// Gives one for each system that has two or more steps to count, spelled as in its first step.
fn batches_of(items: [Item], is_counted: fn(Item) -> Bool) -> List<Batch> {
  var by_system = Map<Text, Batch>()
  for item in items {
    edit batch = by_system.get_or_insert(item.shown.system_key, Batch { system: item.shown.system })
    if is_counted(item) { batch.items.push(item) }
  }

  by_system.values().filter(batch => batch.items.size >= 2)
}

// A setting that this person has confirmed gets a new item if it has to be put back again.
fn covers(item: Item, setting: Standing) -> Bool {
  item.shown.id == setting.id and (not item.is_confirmed or item.shown.step == setting.step)
}

// Whether a supervisor has edited what tells an engineer which setting to go to.
fn has_moved(shown: Standing, now: Standing) -> Bool {
  now.name != shown.name or now.system != shown.system or now.instructions != shown.instructions
}

// If it was someone else who did it, this person may still be on their way to do it too. So the
// step goes on being watched, and they're warned if it changes again.
fn is_ticked(item: Item, now: Standing) -> Bool {
  item.is_confirmed or (now.status is not :due and not is_overtaken(item, now))
}

// The server counts this, so it stays true whatever happens next, and a hidden tab misses nothing.
fn is_overtaken(item: Item, now: Standing) -> Bool { now.edition != item.shown.edition }

fn is_only_edited(item: Item, now: Standing) -> Bool {
  is_overtaken(item, now) and now.step == item.shown.step
}

view Row(
  item: Item,
  now: Standing,
  is_listed: Bool,
  latest: Confirmed?,
  on.confirm,
  on.catch_up: Standing,
  on.fetch: Standing,
) {
  // The confirmation behind the tick. One that this person made may no longer be the latest.
  live confirmed = if not item.is_confirmed or latest?.revision == item.shown.step.revision {
    latest
  } else {
    none
  }

  // The tick mustn't come back once the setting has a newer confirmation, or none.
  var is_withdrawn = false

  task notice_withdrawal {
    run while item.is_confirmed and @confirmed?.is_withdrawn == true

    @is_withdrawn = true
  }

  if @is_withdrawn {
    // This keeps its place, so that no button moves. The setting is listed afresh at the end.
    <li class="withdrawn" tabindex="-1">
      <StepTitle setting={item.shown}/>
      <p class="muted">"Confirmation of " <Value of={item.shown.proper}/> " withdrawn"</p>
    </li>
  } else if is_ticked(item, now) {
    <li class="done" tabindex="-1">
      <StepTitle setting={item.shown}/>
      <p class="success"><Icon name={icons.check}/>" Set to " <Value of={item.shown.proper}/></p>
      <WithdrawButton
        confirmed={@confirmed}
        aria-label="Withdraw the confirmation that {item.shown.name} is set to {item.shown.proper}"
      >
        "Withdraw"
      </WithdrawButton>
    </li>
  } else if is_overtaken(item, now) {
    <li class="overtaken" tabindex="-1">
      <Overtaken shown={item.shown} now={now}/>
      // This isn't where Confirm will appear, so a double click can't confirm the new step unread.
      <button aria-label="Got it, for {now.name}" on.click={on.catch_up(now)}>"Got it"</button>
    </li>
  } else {
    <li class.new={item.is_new} tabindex="-1">
      <Instruction setting={now} is_new={item.is_new}/>
      <button
        aria-label="Confirm that {now.name} is set to {item.shown.proper}"
        on.click={
          await Server.restoring.confirm(item.shown.step)
          await on.confirm()
        }
      >
        <Icon name={icons.check}/>"Confirm"
      </button>
    </li>
  }
  if not is_listed and not item.is_confirmed {
    <Watch id={item.shown.id} on.change={on.fetch(value)}/>
  }
}

view Watch(id: Text, on.change: Standing) {
  live page = Server.catalog.one(id)

  task report {
    restart on @page

    if @page is some(loaded) { on.change(loaded.standing) }
  }
}

view Overtaken(shown: Standing, now: Standing) {
  <div role="alert">
    <strong>"{shown.name} in {shown.system} has changed since this screen was loaded."</strong>
    if has_moved(shown, now) {
      <p>
        "It's now listed as {now.name}, in {now.system}. Check that you went to the right place."
      </p>
    }
    if not now.instructions.is_blank() { <p class="note">{now.instructions}</p> }
    <p>
      if now.proper == shown.proper {
        "It should still be "
        <Value of={now.proper}/>
        ", but check that it really is{if now.status is :due { " before you confirm" } else { "" }}."
      } else {
        "It should now be " <Value of={now.proper}/>
        if now.needed_by is some(incident) { " for {incident.title}" }
        ", and not "
        <Value of={shown.proper}/>
        ". If you've already changed it, set it to "
        <Value of={now.proper}/> "."
      }
    </p>
    if now.has_withdrawn_confirmation { <WithdrawnConfirmation setting={now}/> }
  </div>
}
