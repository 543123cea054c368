import test_tabs { css, open_tab, role }
import ../helpers {
  delete_match, enter, logged, open_matches, open_with, rovers_and_city, sparks, start_match,
  switch_match, totals,
}

with test_tabs

const three = "4 8 shot\n4 8 9 loss\n7 9 goal"

test "removing a possession takes back just its passes, and can be undone and redone" {
  tab = open_with(three)
  tab.click("Remove possession 2")
  expect logged(tab) == ["7 9 goal", "4 8 shot"]
  expect sparks(tab, "4>8") == "1" and tab.count(css(".thread")) == 2

  tab.click("Undo")
  expect logged(tab) == ["7 9 goal", "4 8 9 loss", "4 8 shot"] and tab.is_disabled("Undo")
  tab.click("Redo")
  expect totals(tab) == "2 2 2 1"
}

test "a correction is checked, and keeps its place" {
  tab = open_with(three)
  tab.click("Correct possession 2")
  expect tab.value("Possession 2") == "4 8 9 loss"
  tab.type("Possession 2", "8 4")
  tab.press("enter")
  expect tab.texts(role(:alert)) == ["Say how it ended: shot, goal or loss."]

  tab.type("Possession 2", "8 4 s")
  tab.click("Save possession 2")
  expect logged(tab) == ["7 9 goal", "8 4 shot", "4 8 shot"]
}

test "a correction that's given up changes nothing" {
  tab = open_with(three)
  tab.click("Correct possession 1")
  tab.type("Possession 1", "1 2 loss")
  if each(true, false) { tab.press("escape") } else { tab.click("Leave possession 1 as it was") }
  expect logged(tab) == ["7 9 goal", "4 8 9 loss", "4 8 shot"]
}

test "a half-made correction never lands on the possession that takes its number" {
  tab = open_with(three)
  tab.click("Correct possession 2")
  tab.type("Possession 2", "1 2 loss")
  tab.click("Remove possession 1")
  expect logged(tab) == ["7 9 goal", "4 8 9 loss"]
}

test "nor does it land on the same possession in the match that opens when its own is deleted" {
  (first, second) = (open_with("4 8 shot"), open_tab("/"))
  start_match(first, "City")
  enter(first, "4 8 shot")
  first.click("Correct possession 1")
  first.type("Possession 1", "1 2 loss")
  switch_match(second, "Rovers")
  expect first.value("Possession 1") == "1 2 loss" and first.is_visible("Match: City")
  switch_match(second, "City")
  delete_match(second)
  expect logged(first) == ["4 8 shot"] and first.count(css(".log input")) == 0
}

test "a half-made correction is dropped by a look at the season" {
  tab = open_matches(rovers_and_city)
  tab.click("Correct possession 1")
  tab.type("Possession 1", "1 2 g")
  for name in ["Season", "City"] { switch_match(tab, name) }
  expect not tab.is_visible("Possession 1") and logged(tab) == ["7 9 loss"]
  expect tab.is_disabled("Undo")
}

test "a correction that changes nothing leaves nothing to undo" {
  tab = open_with(three)
  tab.click("Correct possession 1")
  tab.click("Save possession 1")
  expect tab.is_disabled("Undo")
}

test "Undo takes back the last 100 changes" {
  set_time_limit(120s)
  tab = open_with("")
  for _ in 0..101 { enter(tab, "9 s") }
  for _ in 0..100 { tab.click("Undo") }
  expect logged(tab) == ["9 shot"] and tab.is_disabled("Undo")
}

test "Undo can't erase what another tab added" {
  (first, second) = (open_with(""), open_tab("/"))
  enter(first, "4 8 loss")
  expect not first.is_disabled("Undo")
  enter(second, "7 9 shot")
  expect first.is_disabled("Undo")
}

test "a double click removes only one possession" {
  tab = open_with(three)
  tab.resize(1360, 820)
  tab.double_click("Remove possession 3")
  expect logged(tab) == ["4 8 9 loss", "4 8 shot"]
}

test "Redo doesn't remove a possession from a match that isn't on show" {
  tab = open_with(three)
  start_match(tab, "City")
  enter(tab, "1 2 loss")
  tab.click("Remove possession 1")
  tab.click("Match: City")
  tab.click("Rovers")
  tab.click("Undo")
  tab.click("Redo")
  expect tab.is_visible("Match: City") and logged(tab).is_empty()
}

test "Undo and Redo always open the match that they change" {
  tab = open_with(three)
  start_match(tab, "City")
  enter(tab, "1 2 loss")
  enter(tab, "3 4 shot")
  tab.press_in("Player 1", "left")
  tab.click("Remove possession 1")
  for button in ["Undo", "Redo", "Undo"] {
    for _ in 0..4 {
      tab.click("Match: City")
      tab.click("Rovers")
      tab.click(role(:button, button))
      expect tab.is_visible("Match: City")
    }
  }
}
