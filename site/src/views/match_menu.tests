import test_tabs { css, open_tab, role }
import ../helpers {
  chosen, enter, logged, open_matches, open_with, start_match, switch_match, totals,
}

with test_tabs

test "a new match starts empty, and the old one is still there" {
  tab = open_with("4 8 shot")
  tab.click("New match")
  expect tab.is_disabled("Start")
  tab.type("Name of the match", " Cup final ")
  tab.press("enter")
  expect totals(tab) == "0 0 0 0" and tab.is_focused("Add a possession")
  enter(tab, "7 9 goal")

  tab.reload()
  expect logged(tab) == ["7 9 goal"]
  tab.click("Match: Cup final")
  tab.click("Rovers")
  expect logged(tab) == ["4 8 shot"]
}

test "a match can be renamed" {
  tab = open_with("4 8 shot")
  tab.click("Match: Rovers")
  tab.click("Rename this match")
  tab.type("Name of the match", "United")
  tab.click("Rename")
  expect tab.is_visible("Match: United") and logged(tab) == ["4 8 shot"]
}

test "deleting the only match asks first, leaves an empty one, and can be undone" {
  tab = open_with("4 8 shot")
  tab.click("Match: Rovers")
  tab.click("Delete this match")
  tab.press("escape")
  tab.click("Match: Rovers")
  tab.click("Delete this match")
  tab.click("Delete")
  expect tab.is_visible("Match: My match") and totals(tab) == "0 0 0 0"
  tab.click("Undo")
  expect logged(tab) == ["4 8 shot"]
}

test "deleting a match leaves open the one that another tab has moved to" {
  (first, second) = (open_with("4 8 shot"), open_tab("/"))
  start_match(first, "United")
  start_match(first, "City")
  first.click("Match: City")
  first.click("Delete this match")
  switch_match(second, "Rovers")
  first.click("Delete")
  enter(second, "7 9 goal")
  expect logged(second) == ["7 9 goal", "4 8 shot"]
  second.click("Match: Rovers")
  expect second.is_visible("United") and not second.is_visible("City")
}

test "a half-typed name never lands on the match that another tab opens" {
  (first, second) = (open_with(""), open_tab("/"))
  first.click("Match: Rovers")
  first.click("Rename this match")
  first.type("Name of the match", "Rovers, away")
  start_match(second, "City")
  first.click("Rename")
  expect first.is_visible("Match: Rovers, away") and second.is_visible("Match: City")
}

test "the question before a deletion names the match that goes" {
  (doomed, spared) = each(("City", "Rovers"), ("Rovers", "City"))
  tab = open_with("4 8 shot")
  start_match(tab, "City")
  switch_match(tab, doomed)
  tab.click("Match: {doomed}")
  tab.click("Delete this match")
  expect tab.is_visible("Delete “{doomed}”?")
  tab.click("Delete")
  tab.click("Match: {spared}")
  expect tab.texts(role(:menuitemradio)) == ["Season", spared]
}

test "opening a match lets the chosen player go, but only starting one ends the sorting" {
  tab = open_matches([("Rovers", "4 8 4 shot\n7 9 7 loss"), ("City", "4 8 4 goal\n2 3 2 loss")])
  tab.set_reduced_motion(true)
  for button in ["Player 4", "Sort into shapes"] { tab.click(button) }
  expect chosen(tab) == ["4"]
  switch_match(tab, "Rovers")
  expect chosen(tab).is_empty() and not tab.is_visible("Sort into shapes")
  expect tab.texts(css(".shape .title")) == ["Return pass ×2 shot followed 50%"]
  start_match(tab, "Cup")
  expect tab.is_visible("Sort into shapes")
}
