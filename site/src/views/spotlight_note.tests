import test_tabs { css }
import ../helpers { open_season, open_sorted }

with test_tabs

const note = "The bright figures are number 4’s."

test "the rows and the report say whose figures are bright, and can show everyone" {
  tab = if each(true, false) { open_season() } else { open_sorted("4 8 4 shot\n7 9 7 loss") }
  tab.set_reduced_motion(true)
  if tab.is_visible("Sort into shapes") { tab.click("Sort into shapes") }
  if each(true, false) { tab.click("Replay Return pass") }
  expect not tab.is_visible(note) and not tab.is_visible("Show everyone")

  tab.click("Player 4")
  expect tab.is_visible(note) and tab.count(css(".figure.left-out")) > 0
  tab.click("Show everyone")
  expect not tab.is_visible(note) and tab.count(css(".left-out")) == 0
}

test "a chosen player's counts make way for a replay, and come back after it" {
  tab = open_sorted("4 8 4 shot\n7 9 7 loss")
  tab.click("Player 4")
  tab.click("Replay Return pass")
  expect tab.count(css(".count")) == 0
  tab.click("All shapes")
  expect tab.count(css(".count")) == 2
}
