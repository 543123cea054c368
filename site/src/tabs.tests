// Each tab keeps its own match open, and shows what the others save.
import test_tabs { BrowserTab, css, open_tab }
import ./helpers { open_with, start_match, switch_match, totals }

with test_tabs

fn shown(tab: BrowserTab) -> Text { "{tab.texts(css("header .name")).join("")}: {totals(tab)}" }

test "a half-typed possession stays in its match when another tab opens a different one" {
  first = open_with("4 8 shot")
  start_match(first, "City")
  first.type("Add a possession", "7 9")
  second = open_tab("/")
  switch_match(second, "Rovers")
  first.click("Goal")
  expect shown(first) == "City: 1 1 1 1" and shown(second) == "Rovers: 1 1 1 0"
  first.reload()
  second.reload()
  expect shown(first) == "City: 1 1 1 1" and shown(second) == "Rovers: 1 1 1 0"
}
