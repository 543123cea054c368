// What a tab couldn't save goes with its next change, beside what other tabs saved meanwhile.
import json
import test_tabs { BrowserTab, open_tab, role }
import ./helpers { delete_match, enter, logged, open_with, shown, start_match, switch_match }
import ./rules/notation
import ./rules/season { Season }

with test_tabs

// Rovers is 4 8 shot, City is 7 9 loss, and both tabs show City.
fn open_two() -> (BrowserTab, BrowserTab) {
  first = open_with("4 8 shot")
  start_match(first, "City")
  enter(first, "7 9 loss")
  (first, open_tab("/"))
}

fn while_full(tab: BrowserTab, steps: fn()) {
  tab.set_storage_full(true)
  steps()
  tab.set_storage_full(false)
}

fn says_unsaved(tab: BrowserTab) -> Bool {
  tab.texts(role(:alert)).any(alert => alert.contains("be saved"))
}

// Each saved match's name and lines, such as "City: 7 9 loss, 5 6 loss".
fn saved_matches(tab: BrowserTab) -> List<Text> {
  saved = json.decode<Season>(tab.stored(:unsent, "season") else panic("nothing is saved"))
  saved.matches.map(listed => "{listed.name}: {listed.possessions.map(notation.write).join(", ")}")
}

test "the next change saves what the tab hadn't, though another has opened or deleted a match" {
  set_time_limit(120s)
  (first, second) = open_two()
  while_full(first, () => enter(first, "3 4 5 s"))
  switch_match(second, "Rovers")
  is_deleted = each(false, true)
  if is_deleted { delete_match(second) }
  expect says_unsaved(first)

  enter(first, "5 6 l")
  expect not says_unsaved(first)
  first.reload()
  expect shown(first) == "City: 3 4 1 0" and first.browser_messages().is_empty()
  city = "City: 7 9 loss, 3 4 5 shot, 5 6 loss"
  expect saved_matches(first).join("; ")
    == if is_deleted { city } else { "Rovers: 4 8 shot; {city}" }
}

test "it keeps what the other tab added, and the two then follow each other" {
  set_time_limit(120s)
  (first, second) = open_two()
  while_full(first, () => enter(first, "3 4 5 s"))
  enter(second, "2 3 l")
  enter(first, "5 6 l")
  for tab in [first, second] {
    expect logged(tab) == ["5 6 loss", "3 4 5 shot", "2 3 loss", "7 9 loss"]
    expect shown(tab) == "City: 4 5 1 0" and not says_unsaved(tab)
  }

  enter(second, "1 g")
  expect shown(first) == "City: 5 5 2 1"
}

test "while storage stays full, the page keeps saying so, and the browser asks before it's left" {
  set_time_limit(120s)
  (first, _) = open_two()
  first.set_storage_full(true)
  enter(first, "3 4 5 s")
  if first.is_visible("Dismiss") { first.click("Dismiss") }
  expect says_unsaved(first)
  enter(first, "8 9 g")
  expect logged(first) == ["8 9 goal", "3 4 5 shot", "7 9 loss"] and says_unsaved(first)
  first.reload()
  expect first.browser_messages() == ["Leave site?"]
}
