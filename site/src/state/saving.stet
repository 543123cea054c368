// Keeps the matches in the browser. It works like a slot, but once a slot has failed to save, it
// neither hears other tabs nor saves over them. This goes on doing both.
import json
import storage
import ../rules/save { Save, merge }
import ./history
import ./notices

// The key keeps the name that earlier versions gave it.
const storage_key = "season"

// What this tab couldn't save, and the saved version that it builds on.
data Backlog { unsaved: Save, base: Save }

var backlog: Backlog? = none

// Earlier versions of the page saved here. This one starts from that, and never changes it.
live inherited = storage.slot(storage_key, Save.with_sample())

// Only :unsent outlasts a killed browser. Undo mustn't erase what another tab has saved.
live slot = storage.slot(
  storage_key,
  @inherited.value,
  area: :unsent,
  shows_notice: false,
  on.outside_change: history.forget(),
)

live other_tabs = storage.watch(storage_key, on.outside_change: update_backlog())

pub live value = @backlog?.unsaved else @slot.value
pub live has_failed = @backlog is not none
pub live is_unreadable = @slot.is_unreadable or (@slot.found is none and @inherited.is_unreadable)

// Takes in any save that this tab hasn't heard of.
pub fn catch_up() {
  @slot.read_again()
  update_backlog()
}

// Every change starts from this, so that it can't overwrite another tab's.
pub fn newest() -> Save {
  catch_up()
  @value
}

// Saves a version that was just made from `newest`. Even if it's no different, that saves what
// couldn't be saved before.
pub fn keep(take changed: Save) {
  if changed == @value and @backlog is none { return }

  before = copy @value
  @slot.set(changed)
  if not @slot.has_failed {
    @backlog = none
    return
  }

  if changed.next_id != before.next_id { take_distant_ids(edit changed, before.next_id) }
  @backlog = Backlog { unsaved: changed, base: @backlog?.base else before }
}

// This doesn't save, or two tabs that heard the same save would both write at once. If nothing
// readable is saved, as when the site's data was cleared, the backlog stays as it is.
fn update_backlog() {
  Backlog { unsaved, base } = copy @backlog else return
  saved = json.try_decode<Save>(Storage.get(:unsent, storage_key) else return) else return
  if saved == base { return }

  var merged = copy saved
  take_distant_ids(edit merged, saved.next_id)
  for clash in merge(edit merged, base, unsaved) { notices.changes_clashed(clash) }

  @backlog = Backlog { unsaved: merged, base: saved }
  history.forget()
}

// Other tabs can't know which ids an unsaved version has used, so from `first` on, it takes them
// from far ahead. The distance is random, since another tab may be doing the same.
fn take_distant_ids(edit unsaved: Save, first: Int) {
  unsaved.skip_ids(first, 1000 + Random.below(1_000_000_000))
}
