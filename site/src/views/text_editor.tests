import test_tabs { open_tab, role }
import ../helpers { enter, logged, open_with, start_match, totals }

with test_tabs

test "pasted notes replace the match, but only once every line can be read" {
  tab = open_with("4 8 shot\n9 goal")
  tab.click("Edit as text")
  expect tab.value("All possessions") == "4 8 shot\n9 goal"
  tab.type("All possessions", "1-2-3 x\n\n7 7 s")
  tab.click("Save")
  expect tab.texts(role(:alert)) == ["Line 3: 7 can’t pass to 7. Type a dribble as one touch."]

  tab.type("All possessions", "1-2-3 x\n\n7 9 s")
  expect tab.count(role(:alert)) == 0
  tab.click("Save")
  expect logged(tab) == ["7 9 shot", "1 2 3 loss"]
  tab.click("Undo")
  expect logged(tab) == ["9 goal", "4 8 shot"]
}

test "a word processor's line break doesn't join two lines of pasted notes" {
  tab = open_with("4 8 shot")
  tab.click("Edit as text")
  tab.type("All possessions", "1 2 x\n4 8\u{2028}9 10 shot")
  tab.click("Save")
  expect tab.texts(role(:alert))
    == ["Line 2: A hidden line break comes between these shirts. Retype the line."]
}

test "Cancel keeps the match as it was" {
  tab = open_with("4 8 shot")
  tab.click("Edit as text")
  tab.type("All possessions", "")
  tab.click("Cancel")
  expect logged(tab) == ["4 8 shot"]
}

test "the editor warns before it overwrites another tab's work" {
  (first, second) = (open_with("4 8 shot"), open_tab("/"))
  first.click("Edit as text")
  enter(second, "7 9 goal")
  expect first.has_text(role(:alert), "Another tab has changed this match.")
  first.click("Save")
  expect logged(second) == ["4 8 shot"]
}

test "the editor saves to its own match, though another tab has opened a different one" {
  (first, second) = (open_with("4 8 shot"), open_tab("/"))
  first.click("Edit as text")
  first.type("All possessions", "1 2 loss")
  start_match(second, "City")
  enter(second, "7 9 goal")
  first.click("Save")
  expect logged(first) == ["1 2 loss"]
  first.click("Match: Rovers")
  first.click("City")
  expect logged(first) == ["7 9 goal"]
}

// Tab indents in this field, so Escape and then Tab is the only way out of it.
test "notes can be saved with the keyboard alone" {
  tab = open_with("4 8 shot")
  tab.press_in("Edit as text", "enter")
  tab.type("All possessions", "1 2 loss")
  for key in ["escape", "tab", "tab", "enter"] { tab.press(key) }
  expect logged(tab) == ["1 2 loss"]
}

test "Escape asks before it throws away typed notes" {
  tab = open_with("4 8 shot")
  tab.click("Edit as text")
  tab.type("All possessions", "1 2 loss")
  tab.press_in("Save", "escape")
  tab.click("Keep editing")
  expect tab.value("All possessions") == "1 2 loss"

  tab.press_in("Save", "escape")
  tab.click("Discard")
  expect not tab.is_visible("All possessions") and logged(tab) == ["4 8 shot"]

  // With nothing to lose, it just closes.
  tab.click("Edit as text")
  tab.press_in("Save", "escape")
  expect not tab.is_visible("All possessions")
}

test "a reload asks before it throws away typed notes" {
  tab = open_with("4 8 shot")
  tab.click("Edit as text")
  tab.type("All possessions", "1 2 loss")
  tab.reload()
  expect tab.browser_messages() == ["Leave site?"]
}

test "a score, a time with a comma and a spreadsheet's row number are all read as shirts" {
  tab = open_with("")
  tab.click("Edit as text")
  tab.paste("All possessions", "1-0 4 8 shot\n12,30 4 8 shot\n3\t7 9\tx")
  tab.click("Save")
  expect logged(tab).reversed() == ["1 0 4 8 shot", "12 30 4 8 shot", "3 7 9 loss"]
  expect totals(tab) == "3 8 2 0"
}
