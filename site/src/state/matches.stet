// The saved matches, and what's worked out from the one that's open, or from the season.
import storage
import extra/undo
import widgets/toasts
import ../rules/one_match { Placement }
import ../rules/possession { Shirt }
import ../rules/renumbering { Refusal, count_changes }
import ../rules/save { Change, Save }
import ../rules/season { possessions_in, source_of }
import ../rules/web { weave }
import ./saving { saved_matches }

// Arrow keys that move one player in one match, with no other change between them.
data Run { match_id: Int, shirt: Shirt }

var history = undo.History<Save>.new(max_steps: 100)

// The run, if any, that Undo's newest step is still taking in.
var open_run: Run? = none

// Undo mustn't erase what another tab has saved.
live saved = saved_matches(on.outside_change: forget_history())

// The id of this tab's own match. It's only read through `found`, which is none in a new tab.
live own_id = storage.slot("open_match", 0, area: :session, shows_notice: false)

// Like its match, this is the tab's own.
live is_in_season = storage.slot("shows_season", false, area: :session, shows_notice: false)

pub live all = @saved.value.matches
pub live own = @saved.value.own_matches()
pub live shows_season = @is_in_season.value

// In the season, this is the match that the tab last had open.
pub live current = @saved.value.match_to_show(@own_id.found)
pub live is_sample = @current.is_sample()

pub live counted = if @shows_season { @saved.value.ticked_matches() } else { [@current].list() }
pub live possessions = possessions_in(@counted)
pub live links = weave(@possessions)

pub live is_unreadable = @saved.is_unreadable
pub live has_failed_to_save = @saved.has_failed

pub live can_undo = @history.can_undo()
pub live can_redo = @history.can_redo()

task open_first_match {
  if @own_id.found is not none { return }
  show_last_used()

  // After a crash, the newest save is still on its way from the disk. In Chromium, this read
  // ends after that one.
  _ = await Storage.files("")
  show_last_used()
}

// This doesn't save anything, which would clear the Undo of the tab that deleted the match.
task replace_lost_match {
  run while @own_id.found is some(id) and id != @current.id

  // The notice stays, since the coach was in another tab when it came.
  if not (@is_unreadable or @shows_season) {
    toasts.show(
      "Your open match is gone, probably deleted in another tab, so “{@current.name}” was opened.",
      duration: 0s,
    )
  }

  @own_id.set(@current.id)
}

// What the coach calls one of `possessions`, such as "City, possession 2" in the season.
pub fn name_possession(index: Int) -> Text {
  source = source_of(index, @counted) else panic("this possession isn't on show")
  number = "possession {source.possession_at + 1}"
  if @shows_season { "{@counted[source.match_at].name}, {number}" } else { number }
}

fn show_last_used() { @own_id.set(@saved.value.last_used_match().id) }

pub fn open(id: Int) {
  @saved.change(latest => latest.mark_used(id))
  @own_id.set(id)
  @is_in_season.set(false)
}

pub fn open_season() { @is_in_season.set(true) }

// Changes the match that this tab shows.
pub fn apply(change: Change) { apply_to(@current.id, change) }

pub fn nudge(placement: Placement) {
  apply_to(@current.id, :place(placement), run: Run {
    match_id: @current.id,
    shirt: placement.shirt,
  })
}

pub fn apply_to(id: Int, change: Change, run: Run? = none) {
  // The season is only for looking. Arrow keys on a player are all that gets this far.
  if @shows_season and change is not :start(_) { return }

  shown = @current.id
  before = @saved.change(latest => {
    last_opened = latest.last_used_match().id

    // A new match takes its layout from this tab's, and Undo comes back to this tab's.
    latest.mark_used(shown)
    unchanged = copy latest
    latest.apply(id, change)
    if latest == unchanged { latest.mark_used(last_opened) }
    unchanged
  })

  if @all == before.matches { return }
  if run is none or run != @open_run { @history.record(before) }
  @open_run = run
  show_last_used()
  @is_in_season.set(false)
  if @all.size > before.matches.size and change is not :start(_) {
    toasts.show("Started a new match, “{@current.name}”.")
  }
}

// Returns how many possessions changed, in the match as it's saved now. `id` is the match that was
// open when the coach was asked.
pub fn change_number(id: Int, from: Shirt, to: Shirt) -> Int fails Refusal {
  catch_up()
  if @current.id != id { fail Refusal.match_gone }
  changed = count_changes(@current.possessions, from, to)
  apply(:renumber(from, to))
  changed
}

pub fn tick(id: Int, is_ticked: Bool) {
  before = @saved.change(latest => {
    unchanged = copy latest
    latest.tick(id, is_ticked)
    unchanged
  })

  if @all == before.matches { return }
  @history.record(before)
  @open_run = none
}

// Takes in any save that this tab hasn't heard of. Call it before overwriting what's on show.
pub fn catch_up() { @saved.read_again() }

pub fn undo_change() {
  catch_up()
  var restored = copy @saved.value
  if @history.undo(edit restored) { restore(restored) }
}

pub fn redo_change() {
  catch_up()
  var restored = copy @saved.value
  if @history.redo(edit restored) { restore(restored) }
}

fn restore(version: Save) {
  is_tick = @saved.value.is_a_tick_away(version)
  @saved.change(latest => latest.restore(version))
  @open_run = none
  if not is_tick { show_last_used() }
  @is_in_season.set(is_tick)
}

fn forget_history() {
  @history.clear()
  @open_run = none
}
