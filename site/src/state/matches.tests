import json
import test_tabs { BrowserTab, TabStorageArea, open_blank_tab, open_tab, role }
import ../helpers { enter, logged, match_of, open_with, rovers_with, save_elsewhere, stored_save }
import ../rules/notation

with test_tabs

// A test can't kill its browser, but :unsent is the only area that Stet restores after a crash.
test "a possession is saved where it outlasts a killed browser" {
  tab = open_with("4 8 shot")
  enter(tab, "7 9 goal")
  kept = json.try_decode<Save>(tab.stored(:unsent, "season") else "")
  expect kept?.last_used_match().possessions == notation.parse_lines("4 8 shot\n7 9 goal")
}

test "matches that an earlier version saved are carried over, and its copy is left alone" {
  earlier = `{"matches":[{"id":7,"name":"Rovers",`
    + `"possessions":[{"shirts":[4,8],"ending":"shot"}]}],"open":0,"next_id":8}`
  tab = open_blank_tab()
  tab.store(:local, "season", earlier)
  tab.visit("/")
  enter(tab, "7 9 goal")
  tab.reload()
  expect logged(tab) == ["7 9 goal", "4 8 shot"] and tab.stored(:local, "season") == earlier
}

test "the coach is told just when the saved matches can't be read" {
  good = `{"matches":[{"id":1,"name":"Rovers"}],"open":0,"next_id":2}`
  text = each(good, good.first_bytes(30), "null", `{"matches":[],"open":0,"next_id":2}`)
  tab = open_tab("/")
  tab.store(each(TabStorageArea.unsent, TabStorageArea.local), "season", text)
  if each(true, false) { tab.reload() }
  is_told = tab.texts(role(:alert)).any(alert => alert.contains("couldn’t be read"))
  expect is_told == (text != good) and is_told != tab.is_visible("Match: Rovers")
}

// Another tab adds to Rovers and starts City, and this one hasn't heard yet.
fn save_unheard(tab: BrowserTab) -> Save {
  save_elsewhere(tab, [rovers_with("4 8 shot\n5 6 loss"), match_of(8, "City", "4 8 shot")], open: 1)
  stored_save(tab)
}

test "a tab that's behind removes a possession from the match that it shows" {
  tab = open_with("4 8 shot")
  _ = save_unheard(tab)
  tab.click("Remove possession 1")
  expect stored_save(tab).matches.map(listed => notation.write_lines(listed.possessions))
    == ["5 6 loss", "4 8 shot"]
}

test "nothing that's done in a tab that's behind harms what it hasn't seen" {
  set_time_limit(120s)
  tab = open_with("4 8 shot")
  enter(tab, "1 loss")
  enter(tab, "2 loss")
  tab.click("Undo")
  newer = save_unheard(tab)
  match each("Undo", "Redo", "Remove possession 1", "add", "correct", "move", "rename", "rewrite") {
    "add" => enter(tab, "7 9 goal")
    "correct" => {
      tab.click("Correct possession 1")
      tab.type("Possession 1", "7 9 goal")
      tab.press("enter")
    }
    "move" => tab.press_in("Player 4", "left")
    "rename" => {
      for button in ["Match: Rovers", "Rename this match", "Rename"] { tab.click(button) }
    }
    "rewrite" => {
      tab.click("Edit as text")
      tab.click("Save")
      expect tab.has_text(role(:alert), "Another tab has changed this match.")
    }
    button => tab.click(role(:button, button))
  }

  now = stored_save(tab)
  expect now.matches.get(1) == newer.matches[1]
  expect now.matches[0].possessions.has(notation.parse("5 6 loss"))
}

test "a run of arrow keys doesn't let Undo reach back past a save that the tab hadn't heard" {
  tab = open_with("4 8 shot")
  tab.press_in("Player 4", "left")
  newer = save_unheard(tab)
  tab.press("left")
  tab.click("Undo")
  expect stored_save(tab).matches == newer.matches and tab.is_disabled("Undo")
}

test "a tab that hasn't heard of its match's deletion adds to no other, and says what it did" {
  tab = open_with("4 8 shot")
  save_elsewhere(tab, [match_of(8, "City", ""), match_of(9, "United", "")])
  newer = stored_save(tab)
  step = each("add", "move", "reload")
  match step {
    "add" => enter(tab, "7 9 goal")
    "move" => tab.press_in("Player 4", "left")
    else => tab.reload()
  }

  expect stored_save(tab).matches[..2] == newer.matches
  expect tab.is_visible(if step == "add" { "Match: My match" } else { "Match: United" })
  expect tab.is_visible("Started a new match, “My match”.") == (step == "add")
  expect tab.is_visible(
    "Your open match is gone, probably deleted in another tab, so “United” was opened."
  ) == (step != "add")
}
