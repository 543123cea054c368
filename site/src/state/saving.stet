// Keeps the matches in the browser. It works like a slot, but once a slot has failed to save, it
// neither hears other tabs nor saves over them. This goes on doing both.
import json
import storage
import widgets/toasts
import ../rules/save { Save, merge }

// The save with this tab's unsaved changes in it, and the saved one that they build on.
data Backlog { save: Save, base: Save }

// Other tabs can't know which ids this one has used, so it takes them from far ahead. The
// distance is random, since another tab may be doing the same.
fn id_gap() -> Size { 1000 + Random.below(1_000_000_000) }

pub helper saved_matches(on.outside_change) {
  var backlog: Backlog? = none

  // Earlier versions of the page saved here. This one starts from that, and never changes it.
  live inherited = storage.slot("season", Save.with_sample())

  // Only :unsent outlasts a killed browser.
  live slot = storage.slot(
    "season",
    @inherited.value,
    area: :unsent,
    shows_notice: false,
    on.outside_change: on.outside_change(),
  )

  live other_tabs = storage.watch("season", on.outside_change: update_backlog())

  pub live value = @backlog?.save else @slot.value
  pub live has_failed = @backlog is not none
  pub live is_unreadable = @slot.is_unreadable or (@slot.found is none and @inherited.is_unreadable)

  pub fn read_again() {
    @slot.read_again()
    update_backlog()
  }

  // Makes the change to the newest save, and saves it with any that couldn't be saved before.
  pub fn change<R: Owned>(make_change: pure fn(edit Save) -> R) -> R {
    read_again()
    before = copy @value
    var save = copy before
    outcome = make_change(edit save)
    if save == before and @backlog is none { return outcome }

    @slot.set(save)
    if not @slot.has_failed {
      @backlog = none
      return outcome
    }

    if save.next_id != before.next_id {
      save = copy before
      save.skip_ids(id_gap())
      _ = make_change(edit save)
    }

    @backlog = Backlog { save, base: @backlog?.base else before }
    outcome
  }

  // This doesn't save, or two tabs that heard the same save would both write at once. If nothing
  // readable is saved, as when the site's data was cleared, the backlog stays as it is.
  fn update_backlog() {
    Backlog { save: unsaved, base } = copy @backlog else return
    saved = json.try_decode<Save>(Storage.get(:unsent, "season") else return) else return
    if saved == base { return }

    var save = copy saved
    save.skip_ids(id_gap())
    for clash in merge(edit save, base, unsaved) {
      toasts.show(clash.notice(), kind: :warning, duration: 0s)
    }

    @backlog = Backlog { save, base: saved }
    on.outside_change()
  }
}
