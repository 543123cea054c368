import test_tabs { css }
import ../helpers { open_season, table_rows, toggle_tick }

with test_tabs

test "in the season, a report has a line for every ticked match, and in a match it has none" {
  tab = open_season()
  tab.set_reduced_motion(true)
  for button in ["Sort into shapes", "Replay Return pass"] { tab.click(button) }
  expect tab.has_text(css(".context"), "Played in 3 possessions in 2 matches.")
  expect tab.texts(css(".habits li")) == ["4 › 8 › 4 ×2"]
  expect table_rows(tab, ".trend", 4)
    == ["Rovers 1 1 17", "City 2 1 25", "United 0 0 0", "Friendly 0 0 –"]
  expect tab.texts(css(".often:has([style='width: 75%;'])")) == ["25"]
  expect tab.texts(css(".often:has([style='width: 51%;'])")) == ["17"]

  toggle_tick(tab, "Rovers")
  expect tab.has_text(css(".context"), "Played in 2 possessions in 1 match.")
  expect table_rows(tab, ".trend", 4) == ["City 2 1 25", "United 0 0 0", "Friendly 0 0 –"]

  tab.click("Open City")
  expect tab.has_text(css(".context"), "Played in 2 possessions.")
    and table_rows(tab, ".trend", 4).is_empty()
}
