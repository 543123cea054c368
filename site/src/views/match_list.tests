import test_tabs { BrowserTab, css, open_tab, role }
import ../helpers {
  delete_match, enter, logged, open_season, rovers_and_city, save_elsewhere, shown, start_match,
  stored_save, switch_match, toggle_tick,
}
import ../rules/notation

with test_tabs

fn ticked(tab: BrowserTab) -> List<Text> { tab.texts(css(".match:has(:checked) label")) }
fn advice(tab: BrowserTab) -> Text { tab.texts(css(".invitation")).join("") }

test "the season lists the coach's matches oldest first, ticked, with their totals" {
  tab = open_season()
  expect ticked(tab) == ["Rovers", "City", "United", "Friendly"] and logged(tab).is_empty()
  expect tab.texts(css(".match p")) == [
    "3 possessions, 6 passes, 2 shots, 1 goal",
    "4 possessions, 8 passes, 1 shot, 0 goals",
    "2 possessions, 6 passes, 1 shot, 0 goals",
    "0 possessions, 0 passes, 0 shots, 0 goals",
  ]
}

test "unticking leaves a match out, also after a reload, but it still opens whole" {
  tab = open_season()
  toggle_tick(tab, "United")
  tab.reload()
  expect shown(tab) == "Season: 7 14 3 1" and ticked(tab) == ["Rovers", "City", "Friendly"]
  expect tab.is_visible("3 of 4 ticked. Untick a match to leave it out.")
  expect tab.texts(css(".signature h2, .signature strong"))
    == ["Signature move Return pass", "67%", "50%"]
  tab.set_reduced_motion(true)
  tab.click("Sort into shapes")
  expect tab.is_visible("Replay Return pass") and not tab.is_visible("Replay Triangle")

  tab.click("Open United")
  expect shown(tab) == "United: 2 6 1 0" and tab.is_focused("Match: United")
  enter(tab, "4 8 shot")
  start_match(tab, "Cup")
  switch_match(tab, "Season")
  expect ticked(tab) == ["Rovers", "City", "Friendly", "Cup"]
  toggle_tick(tab, "United")
  expect shown(tab) == "Season: 10 21 5 1"
}

test "each tick is one step that shows the season, and any other step shows its match" {
  tab = open_season()
  tab.click("Open Rovers")
  enter(tab, "4 8 goal")
  switch_match(tab, "Season")
  for name in ["United", "City"] { toggle_tick(tab, name) }
  tab.click("Open Friendly")
  tab.focus("Undo")
  for now in ["Season: 8 15 4 2", "Season: 10 21 5 2", "Rovers: 3 6 2 1"] {
    tab.press("enter")
    expect shown(tab) == now
  }

  expect tab.is_disabled("Undo")
  switch_match(tab, "Season")
  for now in ["Rovers: 4 7 3 2", "Season: 8 15 4 2", "Season: 4 7 3 2"] {
    tab.press_in(role(:button, "Redo"), "enter")
    expect shown(tab) == now
  }

  expect ticked(tab) == ["Rovers", "Friendly"]
}

test "undoing a tick ticks the box again" {
  tab = open_season()
  for name in ["United", "City"] { toggle_tick(tab, name) }
  tab.click("Undo")
  expect shown(tab) == "Season: 7 14 3 1" and ticked(tab) == ["Rovers", "City", "Friendly"]
}

test "an unticked match is still unticked when its deletion is undone" {
  tab = open_season(rovers_and_city)
  toggle_tick(tab, "Rovers")
  tab.click("Open Rovers")
  delete_match(tab)
  tab.click("Undo")
  expect shown(tab) == "Rovers: 1 1 1 0" and logged(tab) == ["4 8 shot"]
  switch_match(tab, "Season")
  expect ticked(tab) == ["City"] and shown(tab) == "Season: 1 1 0 0"
}

test "tabs share their ticks, which don't affect the match that a new tab opens" {
  set_time_limit(120s)
  (first, second) = (open_season(), open_tab("/"))
  switch_match(second, "Season")
  toggle_tick(first, "City")
  toggle_tick(second, "Friendly")
  expect ticked(first) == ["Rovers", "United"] and ticked(second) == ticked(first)
  expect shown(open_tab("/")) == "Friendly: 0 0 0 0"

  second.click("Open Rovers")
  second.click("Undo")
  expect shown(second) == "Season: 5 12 3 1" and shown(open_tab("/")) == "Rovers: 3 6 2 1"
}

test "a tick in a tab that's behind keeps what it hasn't seen, and so does undoing it" {
  tab = open_season()
  toggle_tick(tab, "United")
  var newer = stored_save(tab)
  newer.apply(newer.matches[2].id, :add(notation.parse("4 8 goal")))
  save_elsewhere(tab, newer.matches, open: 2)
  toggle_tick(tab, "City")
  expect stored_save(tab).matches[2].possessions.size == 5 and shown(tab) == "Season: 3 6 2 1"
  tab.click("Undo")
  expect stored_save(tab) == newer and tab.is_disabled("Undo")
}

test "another tab's tick is no reason to warn someone who's editing that match" {
  (first, second) = (open_season(), open_tab("/"))
  second.click("Edit as text")
  second.type("All possessions", "4 8 shot")
  toggle_tick(first, "Friendly")
  expect second.count(role(:alert)) == 0
  second.click("Save")
  expect shown(second) == "Friendly: 1 1 1 0" and shown(first) == "Season: 9 20 4 1"
}

test "with nothing to count, the season says what to do" {
  tab = open_tab("/")
  switch_match(tab, "Season")
  expect shown(tab) == "Season: 0 0 0 0" and tab.count(css(".match")) == 0
  expect advice(tab).contains("Press New match to start your first one.")

  start_match(tab, "Rovers")
  switch_match(tab, "Season")
  expect advice(tab).contains("Open a match, and add its possessions.")

  tab.click("Open Rovers")
  enter(tab, "4 8 shot")
  switch_match(tab, "Season")
  expect advice(tab) == ""
  toggle_tick(tab, "Rovers")
  expect advice(tab).contains("Tick a match that has some possessions.")
}
