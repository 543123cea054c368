// The sample is for looking at, and what the coach enters is kept out of it.
import test_tabs { BrowserTab, open_tab, role }
import ./helpers { enter, totals }

with test_tabs

fn expect_only_the_sample(tab: BrowserTab) {
  expect totals(tab) == "32 116 13 3"
  tab.click("Match: Sample match")
  expect tab.texts(role(:menuitemradio)) == ["Sample match"]
  tab.press("escape")
}

test "a first possession starts the coach's own match, and one Undo takes that back" {
  tab = open_tab("/")
  enter(tab, "4 8 4 shot")
  expect totals(tab) == "1 2 1 0" and tab.is_visible("Match: My match")
  expect tab.is_visible("Started a new match, “My match”.")
  tab.click("Undo")
  expect_only_the_sample(tab)
}
