// What the coach can do to their matches. Each change takes one path: the rules make it to the
// newest save, `saving` keeps the result, `history` records the step, and `this_tab` shows it.
import ../rules/one_match { Placement }
import ../rules/possession { Shirt }
import ../rules/renumbering { Refusal, count_changes }
import ../rules/save { Change, Save }
import ./history { Run }
import ./notices
import ./saving
import ./this_tab

pub live all = saving.value.matches
pub live own = saving.value.own_matches()

pub fn open(id: Int) {
  saving.keep(newest_with_last_used(id))
  this_tab.show_match(id)
}

// Changes the match that this tab shows.
pub fn apply(change: Change) { apply_to(this_tab.current.id, change) }

pub fn nudge(placement: Placement) {
  id = this_tab.current.id
  apply_to(id, :place(placement), run: Run { match_id: id, shirt: placement.shirt })
}

pub fn apply_to(id: Int, change: Change, run: Run? = none) {
  // The season is only for looking. Only moving a player gets this far.
  if this_tab.shows_season and change is not :start(_) { return }

  // A new match takes its layout from this tab's, and Undo comes back to this tab's.
  before = newest_with_last_used(this_tab.current.id)
  if not take_step(before, save => save.apply(id, change), run: run) { return }

  this_tab.show_last_used()
  if @all.size > before.matches.size and change is not :start(_) {
    notices.match_was_started(this_tab.current.name)
  }
}

// Returns how many possessions changed, in the match as it's saved now. `id` is the match that was
// open when the coach was asked.
pub fn change_number(id: Int, from: Shirt, to: Shirt) -> Int fails Refusal {
  saving.catch_up()
  if this_tab.current.id != id { fail Refusal.match_gone }
  changed = count_changes(this_tab.current.possessions, from, to)
  apply(:renumber(from, to))
  changed
}

pub fn tick(id: Int, is_ticked: Bool) {
  _ = take_step(saving.newest(), save => save.tick(id, is_ticked))
}

pub fn undo_change() { restore(history.go_back(saving.newest()) else return) }
pub fn redo_change() { restore(history.go_forward(saving.newest()) else return) }

fn newest_with_last_used(id: Int) -> Save {
  var newest = saving.newest()
  newest.mark_used(id)
  newest
}

// Makes a change to `before` and saves it. If that alters any match, it's a step to undo, and this
// returns true.
fn take_step(before: Save, make_change: pure fn(edit Save), run: Run? = none) -> Bool {
  var after = copy before
  make_change(edit after)
  is_step = after.matches != before.matches

  // A change that does nothing doesn't count as using this tab's match. Saving that would cost the
  // other tabs their Undo.
  saving.keep(if after == before { saving.value } else { after })
  if is_step { history.record(before, run) }
  is_step
}

fn restore(version: Save) {
  var restored = copy saving.value
  is_tick = restored.is_a_tick_away(version)
  restored.restore(version)
  saving.keep(restored)
  if is_tick { this_tab.show_season() } else { this_tab.show_last_used() }
}
