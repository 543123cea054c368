// The season shows the ticked matches together, and is only for looking.
import test_tabs { BrowserTab, css, open_tab, role }
import ./drawing/geometry { Point }
import ./helpers {
  delete_match, enter, open_saved, open_season, shown, sparks, spot, start_match, switch_match,
  toggle_tick,
}
import ./rules/notation
import ./rules/one_match { Match }
import ./rules/sample

with test_tabs

test "the season adds up its matches, and a shape that two of them had once recurs" {
  tab = open_season()
  expect shown(tab) == "Season: 9 20 4 1"
  expect sparks(tab, "7>9") == "2" and sparks(tab, "9>7") == "1"
  expect tab.texts(css(".signature h2")) == ["Signature move Triangle"]
  tab.set_reduced_motion(true)
  tab.click("Sort into shapes")
  expect tab.texts(css(".shape .title")) == [
    "Return pass ×3 shot followed 67%",
    "Triangle ×2 shot followed 100%",
    "Relay ×8 shot followed 50%",
  ]
  for name in ["Rovers", "City", "United", "Friendly"] {
    switch_match(tab, name)
    expect not tab.is_visible("Replay Triangle")
  }
}

test "the sample is never counted, unless an earlier version made it an ordinary match" {
  (added, totals) = each(("", "0 0 0 0"), ("4 8 4 shot", "33 118 14 3"))
  possessions = sample.possessions + notation.parse_lines(added)
  tab = open_saved(Match { id: 1, name: "Sample match", possessions })
  switch_match(tab, "Season")
  expect shown(tab) == "Season: {totals}"
}

test "a tab stays in the season, across a reload and whatever another tab saves" {
  set_time_limit(120s)
  first = open_season()
  for name in ["City", "Season"] { switch_match(first, name) }
  first.click("Player 4")
  second = open_tab("/")
  expect shown(second) == "City: 4 8 1 0"
  enter(second, "4 8 goal")
  expect shown(first) == "Season: 10 21 5 2"

  // City was the first tab's match too, but that isn't on show, so there's nothing to announce.
  delete_match(second)
  expect shown(first) == "Season: 5 12 3 1" and first.count(css(".toast")) == 0
  expect first.attribute("Player 4", "aria-pressed") == "true"
  first.reload()
  expect shown(first) == "Season: 5 12 3 1" and not second.is_disabled("Undo")
}

test "a half-typed possession waits, unseen on the pitch, until a match is open again" {
  tab = open_season()
  switch_match(tab, "Rovers")
  tab.type("Add a possession", "7 9")
  switch_match(tab, "Season")
  expect shown(tab) == "Season: 9 20 4 1" and tab.count(css(".draft")) == 0
  expect tab.is_visible("“7 9” will wait until you open a match.")
  expect not tab.is_visible("Add a possession") and not tab.is_visible(role(:button, "Goal"))
  switch_match(tab, "Rovers")
  expect tab.count(css(".draft")) == 1
  tab.click("Goal")
  expect shown(tab) == "Rovers: 4 7 3 2"
}

test "the browser asks before a possession that's waiting is lost" {
  tab = open_season()
  switch_match(tab, "Rovers")
  tab.type("Add a possession", "7 9")
  switch_match(tab, "Season")
  tab.reload()
  expect tab.browser_messages().has("Leave site?")
}

test "the season can't rename, delete or edit a match, but New match opens one" {
  tab = open_season()
  expect not tab.is_visible("Edit as text")
  tab.click("Match: Season")
  expect tab.texts(css("[role=menuitemradio][aria-checked=true]")) == ["Season"]
  expect tab.is_disabled("Rename this match") and tab.is_disabled("Delete this match")
  tab.press("escape")
  start_match(tab, "Cup")
  expect shown(tab) == "Cup: 0 0 0 0" and tab.is_focused("Add a possession")
  tab.click("Undo")
  expect shown(tab) == "Friendly: 0 0 0 0"
}

test "a player stands at their newest place, and can be chosen but not moved" {
  tab = open_season()
  for (name, key) in [("United", "up"), ("Rovers", "left")] {
    switch_match(tab, name)
    tab.press_in("Player 4", key)
  }

  tab.drag("Player 9", css("#pitch"))
  switch_match(tab, "Season")
  saved = tab.stored(:unsent, "season")
  tab.click("Player 4")
  tab.press("right")
  tab.hover("Player 4")
  tab.pointer_down()
  tab.point_at(css("#pitch"), 100.0, 100.0)
  expect spot(tab, 4) == Point(445.0, 645.0)
  tab.pointer_up()
  expect spot(tab, 4) == Point(445.0, 645.0) and tab.stored(:unsent, "season") == saved
  expect tab.attribute("Player 4", "aria-pressed") == "true"
  expect spot(tab, 6) == Point(340.0, 525.0)
  toggle_tick(tab, "United")
  expect spot(tab, 4) == Point(425.0, 665.0)
}

test "looking at the season saves nothing, and unticking and ticking again leaves no mark" {
  tab = open_season()
  switch_match(tab, "City")
  saved = tab.stored(:unsent, "season")
  switch_match(tab, "Season")
  tab.set_reduced_motion(true)
  for button in ["Player 4", "Watch it", "Pause", "Next", "All shapes", "Best shot rate"] {
    tab.click(button)
  }

  tab.reload()
  expect saved is not none and tab.stored(:unsent, "season") == saved
  for _ in 0..2 { toggle_tick(tab, "Rovers") }
  expect tab.stored(:unsent, "season") == saved
}
