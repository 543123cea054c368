// Each tab keeps its own match open, and shows what the others save.
import test_tabs { BrowserTab, css, open_tab }
import ./helpers { delete_match, enter, open_with, start_match, switch_match, totals }

with test_tabs

fn shown(tab: BrowserTab) -> Text { "{tab.texts(css("header .name")).join("")}: {totals(tab)}" }

test "a half-typed possession stays in its match when another tab opens a different one" {
  first = open_with("4 8 shot")
  start_match(first, "City")
  first.type("Add a possession", "7 9")
  second = open_tab("/")
  switch_match(second, "Rovers")
  first.click("Goal")
  expect shown(first) == "City: 1 1 1 1" and shown(second) == "Rovers: 1 1 1 0"
  first.reload()
  second.reload()
  expect shown(first) == "City: 1 1 1 1" and shown(second) == "Rovers: 1 1 1 0"
}

test "however a tab came to its match, nothing that's done to other matches moves it" {
  set_time_limit(120s)
  other = open_with("4 8 shot")
  start_match(other, "City")
  tab = open_tab("/")
  match each("loaded", "opened", "undone", "deleted here", "deleted elsewhere") {
    "loaded" => {}
    way => {
      start_match(tab, "Friendly")
      match way {
        "opened" => switch_match(tab, "City")
        "undone" => tab.click("Undo")
        "deleted here" => delete_match(tab)
        else => {
          switch_match(other, "Friendly")
          delete_match(other)
        }
      }
    }
  }

  tab.type("Add a possession", "7 9")
  for step in ["open", "add", "move", "Undo", "Redo", "start", "delete", "Undo"] {
    match step {
      "open" => switch_match(other, "Rovers")
      "add" => enter(other, "5 6 loss")
      "move" => other.press_in("Player 4", "left")
      "start" => start_match(other, "United")
      "delete" => delete_match(other)
      button => other.click(button)
    }

    expect shown(tab) == "City: 0 0 0 0"
  }

  tab.click("Goal")
  expect shown(tab) == "City: 1 1 1 1" and shown(other) == "United: 0 0 0 0"
  switch_match(tab, "Rovers")
  expect shown(tab) == "Rovers: 2 2 1 0"
}
