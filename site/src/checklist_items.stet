// What a checklist remembers of its steps, and which phase each one is in.
import ../../src/restoring { Step }
import ../../src/standing { Standing }

// A step as it was `shown`, which is what gets confirmed.
pub data Item { number: Int, shown: Standing, mark: Mark = :seen }

// What has been done about a step on this screen.
pub type Mark =
  | seen                      // It was there from the start, or has been acknowledged.
  | late(came_with: Moment?)  // If an ending listed it, this has the time of that.
  | confirmed

// An item, and its setting as it stands now.
pub data Row { item: Item, now: Standing }

// The server counts this, so it stays true whatever happens next, and a hidden tab misses nothing.
pub fn Row.is_overtaken(self) -> Bool { @now.edition != @item.shown.edition }

pub type Phase = waiting | new | ticked | overtaken | withdrawn

// Only the view that draws a tick notices its withdrawal, so that one passes `is_withdrawn`.
pub fn Row.phase(self, is_withdrawn: Bool = false) -> Phase {
  phase_of(@item.mark, is_withdrawn, is_overtaken: @is_overtaken(), is_due: @now.status is :due)
}

// If someone else has done a step, this person may still be on their way to do it too. So that tick
// can still become a warning, and their own can't.
table phase_of(mark: Mark, is_withdrawn: Bool, is_overtaken: Bool, is_due: Bool) -> Phase {
  :confirmed | true  | _     | _     => :withdrawn
  :confirmed | false | _     | _     => :ticked
  _          | _     | true  | _     => :overtaken
  _          | _     | false | false => :ticked
  :late(_)   | _     | false | true  => :new
  :seen      | _     | false | true  => :waiting
}

// The end of the incident whose screen this is, and whether it was done on this screen.
pub data Ending { at: Moment, is_own: Bool }

pub type Items {
  pub readonly all: List<Item>,
  next_number: Int,
  ended_at: Moment?,  // As of the last update, to tell which one brings an ending.
}

pub fn Items.new(due: [Standing], ending: Ending?) -> Items {
  Items {
    all: List.filled_by(due.size, i => Item { number: i, shown: due[i] }),
    next_number: due.size,
    ended_at: ending?.at,
  }
}

// A setting that this person has confirmed gets a new item if it has to be put back again.
pub fn Items.covers(self, setting: Standing) -> Bool {
  @all.any(item => {
    item.shown.id == setting.id and (item.mark is not :confirmed or item.shown.step == setting.step)
  })
}

// Gives the ids of the settings whose steps could still become warnings.
pub fn Items.unconfirmed_settings(self) -> List<Text> {
  @all.filter(item => item.mark is not :confirmed).map(item => item.shown.id)
}

// These go at the end, so that no button moves from under the pointer.
pub fn Items.add_late(edit self, settings: [Standing], ending: Ending?) {
  just_ended = if ending?.at == @ended_at { none } else { ending?.at }
  @ended_at = ending?.at
  for setting in settings {
    came_with = if was_left_by(setting, just_ended) { just_ended } else { none }
    @all.push(Item { number: @next_number, shown: setting, mark: :late(came_with) })
    @next_number += 1
  }
}

// If a screen has fallen behind, later leftovers reach it together with an ending's.
fn was_left_by(setting: Standing, time: Moment?) -> Bool {
  time is some(at) and setting.cause?.as_leftover()?.since is some(since) and since <= at
}

// Acknowledges the steps that this ending listed.
pub fn Items.acknowledge_ending(edit self, at: Moment) {
  for edit item in @all {
    if item.mark == :late(at) { item.mark = :seen }
  }
}

pub fn Items.acknowledge(edit self, numbers: [Int]) {
  seen = Set.of(numbers)
  for edit item in @all {
    if seen.has(item.number) and item.mark is :late(_) { item.mark = :seen }
  }
}

// The server accepts a step that has only been edited, but a tick would hide its warning.
pub fn Items.tick(edit self, steps: [Step], present_edition: fn(Item) -> Int) {
  confirmed = Set.of(steps)
  for edit item in @all {
    if not confirmed.has(item.shown.step) { continue }
    if present_edition(item) == item.shown.edition { item.mark = :confirmed }
  }
}

// Once its warning has been read, a step is shown as it is now, or goes if there's nothing to do.
pub fn Items.catch_up(edit self, number: Int, now: Standing) {
  position = @all.find_where(item => item.number == number) else return
  if now.status is :due { @all[position].shown = now } else { _ = @all.remove(position) }
}
