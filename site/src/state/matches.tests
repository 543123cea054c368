import json
import test_tabs { TabStorageArea, open_blank_tab, open_tab, role }
import ../helpers { enter, logged, open_with }
import ../rules/notation

with test_tabs

// A test can't kill its browser, but :unsent is the only area that Stet restores after a crash.
test "a possession is saved where it outlasts a killed browser" {
  tab = open_with("4 8 shot")
  enter(tab, "7 9 goal")
  kept = json.try_decode<Season>(tab.stored(:unsent, "season") else "")
  expect kept?.open_match().possessions == notation.parse_lines("4 8 shot\n7 9 goal")
}

test "matches that an earlier version saved are carried over, and its copy is left alone" {
  earlier = `{"matches":[{"id":7,"name":"Rovers",`
    + `"possessions":[{"shirts":[4,8],"ending":"shot"}]}],"open":0,"next_id":8}`
  tab = open_blank_tab()
  tab.store(:local, "season", earlier)
  tab.visit("/")
  enter(tab, "7 9 goal")
  tab.reload()
  expect logged(tab) == ["7 9 goal", "4 8 shot"] and tab.stored(:local, "season") == earlier
}

test "the coach is told just when the saved matches can't be read" {
  good = `{"matches":[{"id":1,"name":"Rovers"}],"open":0,"next_id":2}`
  text = each(good, good.first_bytes(30), "null", `{"matches":[],"open":0,"next_id":2}`)
  tab = open_tab("/")
  tab.store(each(TabStorageArea.unsent, TabStorageArea.local), "season", text)
  if each(true, false) { tab.reload() }
  is_told = tab.texts(role(:alert)).any(alert => alert.contains("couldn’t be read"))
  expect is_told == (text != good) and is_told != tab.is_visible("Match: Rovers")
}
