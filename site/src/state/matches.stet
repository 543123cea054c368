// The saved matches, and what's worked out from the one that's open, or from the season.
import storage
import extra/undo
import widgets/toasts
import ../rules/one_match { Placement }
import ../rules/possession { Shirt }
import ../rules/renumbering { Refusal, count_changes }
import ../rules/save { Change, Save }
import ../rules/season { possessions_in, source_of }
import ../rules/web { weave }
import ./saving { saved_matches }

// Arrow keys that move one player in one match, with no other change between them.
data Run { match_id: Int, shirt: Shirt }

var history = undo.History<Save>.new(max_steps: 100)

// The run, if any, that Undo's newest step is still taking in.
var open_run: Run? = none

// Undo mustn't erase what another tab has saved.
live saved = saved_matches(on.outside_change: forget_history())

// The id of this tab's own match. It's only read through `found`, which is none in a new tab.
live own_id = storage.slot("open_match", 0, area: :session, shows_notice: false)

// Like its match, this is the tab's own.
live is_in_season = storage.slot("shows_season", false, area: :session, shows_notice: false)

pub live all = @saved.value.matches
pub live own = @saved.value.own_matches()
pub live shows_season = @is_in_season.value

// In the season, this is the match that the tab last had open.
pub live current = @saved.value.match_to_show(@own_id.found)
pub live is_sample = @current.is_sample()

pub live counted = if @shows_season { @saved.value.ticked_matches() } else { [@current].list() }
pub live possessions = possessions_in(@counted)
pub live links = weave(@possessions)

pub live is_unreadable = @saved.is_unreadable
pub live has_failed_to_save = @saved.has_failed

pub live can_undo = @history.can_undo()
pub live can_redo = @history.can_redo()

task open_first_match {
  if @own_id.found is not none { return }
  show_last_used()

  // After a crash, the newest save is still on its way from the disk. In Chromium, this read
  // ends after that one.
  _ = await Storage.files("")
  show_last_used()
}

// This doesn't save anything, which would clear the Undo of the tab that deleted the match.
task replace_lost_match {
  run while @own_id.found is some(id) and id != @current.id

  // The notice stays, since the coach was in another tab when it came.
  if not (@is_unreadable or @shows_season) {
    toasts.show(
      "Your open match is gone, probably deleted in another tab, so “{@current.name}” was opened.",
      duration: 0s,
    )
  }

  @own_id.set(@current.id)
}

// What the coach calls one of `possessions`, such as "City, possession 2" in the season.
pub fn name_possession(index: Int) -> Text {
  source = source_of(index, @counted) else panic("this possession isn't on show")
  number = "possession {source.possession_at + 1}"
  if @shows_season { "{@counted[source.match_at].name}, {number}" } else { number }
}

fn show_last_used() { @own_id.set(@saved.value.last_used_match().id) }

fn newest_with_last_used(id: Int) -> Save {
  var newest = @saved.newest()
  newest.mark_used(id)
  newest
}

pub fn open(id: Int) {
  @saved.keep(newest_with_last_used(id))
  @own_id.set(id)
  @is_in_season.set(false)
}

pub fn open_season() { @is_in_season.set(true) }

// Changes the match that this tab shows.
pub fn apply(change: Change) { apply_to(@current.id, change) }

pub fn nudge(placement: Placement) {
  apply_to(@current.id, :place(placement), run: Run {
    match_id: @current.id,
    shirt: placement.shirt,
  })
}

pub fn apply_to(id: Int, change: Change, run: Run? = none) {
  // The season is only for looking. Arrow keys on a player are all that gets this far.
  if @shows_season and change is not :start(_) { return }

  // A new match takes its layout from this tab's, and Undo comes back to this tab's.
  shown = @current.id
  before = newest_with_last_used(shown)
  if not take_step(before, save => save.apply(id, change), run: run) { return }

  show_last_used()
  @is_in_season.set(false)
  if @all.size > before.matches.size and change is not :start(_) {
    toasts.show("Started a new match, “{@current.name}”.")
  }
}

// Returns how many possessions changed, in the match as it's saved now. `id` is the match that was
// open when the coach was asked.
pub fn change_number(id: Int, from: Shirt, to: Shirt) -> Int fails Refusal {
  catch_up()
  if @current.id != id { fail Refusal.match_gone }
  changed = count_changes(@current.possessions, from, to)
  apply(:renumber(from, to))
  changed
}

pub fn tick(id: Int, is_ticked: Bool) {
  _ = take_step(@saved.newest(), save => save.tick(id, is_ticked))
}

// Makes a change to `before` and saves it. If that alters any match, it's a step to undo, and this
// returns true.
fn take_step(before: Save, make_change: pure fn(edit Save), run: Run? = none) -> Bool {
  var after = copy before
  make_change(edit after)
  is_step = after.matches != before.matches

  // A change that does nothing doesn't count as using this tab's match. Saving that would cost the
  // other tabs their Undo.
  @saved.keep(if after == before { @saved.value } else { after })
  if not is_step { return false }

  if run is none or run != @open_run { @history.record(before) }
  @open_run = run
  true
}

// Takes in any save that this tab hasn't heard of. Call it before overwriting what's on show.
pub fn catch_up() { @saved.catch_up() }

pub fn undo_change() {
  var restored = @saved.newest()
  if @history.undo(edit restored) { restore(restored) }
}

pub fn redo_change() {
  var restored = @saved.newest()
  if @history.redo(edit restored) { restore(restored) }
}

fn restore(version: Save) {
  var restored = copy @saved.value
  is_tick = restored.is_a_tick_away(version)
  restored.restore(version)
  @saved.keep(restored)
  @open_run = none
  if not is_tick { show_last_used() }
  @is_in_season.set(is_tick)
}

fn forget_history() {
  @history.clear()
  @open_run = none
}
