// The saved matches, and what's worked out from the one that's open.
import storage
import extra/undo
import widgets/toasts
import ../rules/season { Change, Season }
import ../rules/web { weave }

var history = undo.History<Season>.new(max_steps: 100)

// Earlier versions of the page saved here. This one starts from that, and never changes it.
live inherited = storage.slot("season", Season.with_sample())

// Only :unsent outlasts a killed browser. Undo mustn't erase what another tab has saved.
live saved =
  storage.slot("season", @inherited.value, area: :unsent, on.outside_change: @history.clear())

pub live all = @saved.value.matches
pub live current = @saved.value.open_match()
pub live is_sample = @current.is_sample()
pub live possessions = @current.possessions
pub live links = weave(@possessions)

pub live is_unreadable = @saved.is_unreadable or (@saved.found is none and @inherited.is_unreadable)
pub live has_failed_to_save = @saved.has_failed

pub live can_undo = @history.can_undo()
pub live can_redo = @history.can_redo()

pub fn open(id: Int) { @saved.change(latest => latest.switch_to(id)) }

// Changes the match that this tab shows.
pub fn apply(change: Change) { apply_to(@current.id, change) }

pub fn apply_to(id: Int, change: Change) {
  before = @saved.change(latest => {
    unchanged = copy latest
    latest.apply(id, change)
    unchanged
  })

  if before != @saved.value { @history.record(before) }
  if @all.size > before.matches.size and change is not :start(_) {
    toasts.show("Started a new match, “{@current.name}”.")
  }
}

// Takes in any save that this tab hasn't heard of. Call it before overwriting what's on show.
pub fn catch_up() { @saved.read_again() }

pub fn undo_change() {
  catch_up()
  var restored = copy @saved.value
  if @history.undo(edit restored) { restore(restored) }
}

pub fn redo_change() {
  catch_up()
  var restored = copy @saved.value
  if @history.redo(edit restored) { restore(restored) }
}

fn restore(version: Season) { @saved.change(latest => latest.restore(version)) }
