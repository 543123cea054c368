// Each tab keeps its own match open, and shows what the others save.
import test_tabs { open_tab, wait }
import ./drawing/geometry { Point }
import ./helpers { delete_match, enter, open_with, shown, spot, start_match, switch_match }

with test_tabs

test "a half-typed possession stays in its match when another tab opens a different one" {
  first = open_with("4 8 shot")
  start_match(first, "City")
  first.type("Add a possession", "7 9")
  second = open_tab("/")
  switch_match(second, "Rovers")
  first.click("Goal")
  expect shown(first) == "City: 1 1 1 1" and shown(second) == "Rovers: 1 1 1 0"
  first.reload()
  second.reload()
  expect shown(first) == "City: 1 1 1 1" and shown(second) == "Rovers: 1 1 1 0"
}

test "however a tab came to its match, nothing that's done to other matches moves it" {
  set_time_limit(120s)
  other = open_with("4 8 shot")
  start_match(other, "City")
  tab = open_tab("/")
  match each("loaded", "opened", "undone", "deleted here", "deleted elsewhere") {
    "loaded" => {}
    way => {
      start_match(tab, "Friendly")
      match way {
        "opened" => switch_match(tab, "City")
        "undone" => tab.click("Undo")
        "deleted here" => delete_match(tab)
        else => {
          switch_match(other, "Friendly")
          delete_match(other)
        }
      }
    }
  }

  tab.type("Add a possession", "7 9")
  for step in ["open", "add", "move", "Undo", "Redo", "start", "delete", "Undo"] {
    match step {
      "open" => switch_match(other, "Rovers")
      "add" => enter(other, "5 6 loss")
      "move" => other.press_in("Player 4", "left")
      "start" => start_match(other, "United")
      "delete" => delete_match(other)
      button => other.click(button)
    }

    expect shown(tab) == "City: 0 0 0 0"
  }

  tab.click("Goal")
  expect shown(tab) == "City: 1 1 1 1" and shown(other) == "United: 0 0 0 0"
  switch_match(tab, "Rovers")
  expect shown(tab) == "Rovers: 2 2 1 0"
}

test "a new tab opens the match that was last opened or changed" {
  set_time_limit(120s)
  (first, second) = (open_with("4 8 shot"), open_tab("/"))
  start_match(first, "City")
  switch_match(second, "Rovers")
  expect shown(open_tab("/")) == "Rovers: 1 1 1 0"

  // Neither a reload nor a correction that changes nothing counts, or costs another tab its Undo.
  enter(first, "7 9 goal")
  second.reload()
  second.click("Correct possession 1")
  second.press("enter")
  expect shown(open_tab("/")) == "City: 1 1 1 1" and not first.is_disabled("Undo")
}

test "a tab whose match is deleted elsewhere opens the newest that's left, and says so" {
  set_time_limit(120s)
  notice = "Your open match is gone, probably deleted in another tab, so “United” was opened."
  (tab, other) = (open_with("4 8 shot"), open_tab("/"))
  for name in ["City", "United"] { start_match(other, name) }
  switch_match(other, "Rovers")
  delete_match(other)
  tab.set_reduced_motion(true)
  wait(20s)
  expect shown(tab) == "United: 0 0 0 0" and tab.is_visible(notice) and not other.is_visible(notice)
  other.click("Undo")
  expect shown(tab) == "United: 0 0 0 0" and shown(other) == "Rovers: 1 1 1 0"
}

test "a new match has the layout of its own tab's match, and Undo goes back to that" {
  (tab, other) = (open_with("1 6 loss"), open_tab("/"))
  start_match(other, "City")
  tab.press_in("Player 6", "left")
  enter(other, "4 8 shot")
  start_match(tab, "United")
  tab.type("Add a possession", "6")
  expect spot(tab, 6) == Point(320.0, 525.0)
  tab.click("Undo")
  expect shown(tab) == "Rovers: 1 1 0 0"
}
