// Which match this tab has open, and whether it shows the season in its place. Both are the tab's
// own, and outlast a reload.
import storage
import ./notices
import ./saving

// It's only read through `found`, which is none in a new tab.
live match_id = storage.slot("open_match", 0, area: :session, shows_notice: false)
live is_in_season = storage.slot("shows_season", false, area: :session, shows_notice: false)

pub live shows_season = @is_in_season.value

// In the season, this is the match that the tab last had open.
pub live current = saving.value.match_to_show(@match_id.found)
pub live is_on_sample = @current.is_sample()

task open_first_match {
  if @match_id.found is not none { return }
  @match_id.set(saving.value.last_used_match().id)

  // After a crash, the newest save is still on its way from the disk. In Chromium, this read
  // ends after that one.
  _ = await Storage.files("")
  @match_id.set(saving.value.last_used_match().id)
}

// This doesn't save anything, which would clear the Undo of the tab that deleted the match.
task replace_lost_match {
  run while @match_id.found is some(id) and id != @current.id

  if not (saving.is_unreadable or @shows_season) { notices.match_was_lost(@current.name) }
  @match_id.set(@current.id)
}

pub fn show_match(id: Int) {
  @match_id.set(id)
  @is_in_season.set(false)
}

pub fn show_last_used() { show_match(saving.value.last_used_match().id) }
pub fn show_season() { @is_in_season.set(true) }
