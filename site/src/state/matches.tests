import json
import test_tabs
import ../helpers { enter, open_with }
import ../rules/notation

with test_tabs

// A test can't kill its browser, but :unsent is the only area that Stet restores after a crash.
test "a possession is saved where it outlasts a killed browser" {
  tab = open_with("4 8 shot")
  enter(tab, "7 9 goal")
  kept = json.try_decode<Season>(tab.stored(:unsent, "season") else "")
  expect kept?.open_match().possessions == notation.parse_lines("4 8 shot\n7 9 goal")
}
