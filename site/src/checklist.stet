// The settings that need putting back, each with a button to confirm it, and one for all of a
// system's.
//
// An engineer reads a step, walks to a console, and comes back later. So although the page follows
// the server, a step is never changed or taken away unannounced. It stays as it was first drawn,
// which is what gets confirmed, and if it has been overtaken they're told what to do about that.
// One that's listed while they're away is marked as new, and isn't confirmed along with the rest.
//
// checklist_items.stet keeps track of the steps, and checklist_row.stet draws each one.
import icons { Icon }
import ../../src/restoring { Step }
import ../../src/confirmations
import ../../src/standing { Standing }
import ./checklist_items { Ending, Item, Items, Row }
import ./checklist_row { StepRow }
import ./confirm_all { Batch, ConfirmAllButtons, ConfirmAllDialog }
import ./following { FollowSettings }
import ./steps { Instruction }

// With nothing to list, this draws `empty`, or nothing at all if that's "".
pub view Checklist(
  heading: Str,
  due: List<Standing>,
  may_work: Bool,
  empty: Str = "",
  ending: Ending? = none,
) {
  var items = Items(due, ending)
  var last_known = Map<Text, Standing>()
  var asked: Batch? = none  // This stays as it was when its button was pressed, even if that goes.
  live listed = Map.of(due, setting => (setting.id, setting))
  live unlisted = due.filter(setting => not @items.covers(setting))
  live rows = @items.all.map(item => Row { item, now: now_of(item) })
  live latest = Server.confirmations.latest()
  live is_empty = if may_work { @items.all.is_empty() } else { due.is_empty() }

  // Once a setting has left the list, this gives it as it last was, until it has been fetched.
  fn now_of(item: Item) -> Standing {
    @listed.get(item.shown.id) else @last_known.get(item.shown.id) else item.shown
  }

  task list_late_steps {
    restart on @unlisted, ending

    @items.add_late(copy @unlisted, ending)

    // An ending's steps can arrive before the reply that says whose it was.
    if ending is some(it) and it.is_own { @items.acknowledge_ending(it.at) }
  }

  fn tick(steps: [Step]) {
    editions = Map.of(@latest else [], it => (it.setting_id, it.edition))
    @items.tick(steps, item => editions.get(item.shown.id) else now_of(item).edition)
  }

  <FollowSettings
    listed={@listed}
    watched={if may_work { @items.unconfirmed_settings() } else { [] }}
    on.see={for setting in value { @last_known[setting.id] = setting }}
  />
  if not @is_empty or not empty.is_empty() {
    <section aria-label={heading}>
      <hgroup>
        <h2>{heading}</h2>
        if may_work and not due.is_empty() {
          <p>"Set each one in its own system, and then confirm it here."</p>
        }
      </hgroup>
      if @is_empty {
        <p class="all-clear"><Icon name={icons.circle_check}/>{empty}</p>
      }
      <ul class="steps" tabindex="-1">
        if may_work {
          for row in @rows key row.item.number {
            item = row.item
            <StepRow
              row={row}
              latest={(@latest else []).first_where(it => it.setting_id == item.shown.id)}
              on.confirm={tick([item.shown.step])}
              on.catch_up={@items.catch_up(item.number, value)}
            />
          }
        } else {
          for setting in due { <li><Instruction setting={setting}/></li> }
        }
      </ul>
      // These are below the steps, so that no step moves when one comes or goes.
      if may_work {
        <NewSteps rows={@rows} on.acknowledge={@items.acknowledge(value)}/>
        <ConfirmAllButtons rows={@rows} on.ask={@asked = value}/>
      }
    </section>
  }
  if @asked is some(batch) {
    <ConfirmAllDialog batch={batch} rows={@rows} on.confirm={tick(value)} on.close={@asked = none}/>
  }
}

view NewSteps(rows: List<Row>, on.acknowledge: List<Int>) {
  live numbers = rows.filter(row => row.phase() is :new).map(row => row.item.number)

  if not @numbers.is_empty() {
    <div class="new-steps">
      <p role="status">
        "What's marked as new was listed after this screen was loaded, so “Confirm all” leaves it out."
      </p>
      <button on.click={on.acknowledge(@numbers)}>
        "Acknowledge {@numbers.size.with_noun("new step", "new steps")}"
      </button>
    </div>
  }
}
