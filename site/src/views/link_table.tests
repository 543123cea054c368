import test_tabs { css }
import ../helpers { enter, links, open_sorted, open_with }

with test_tabs

const lines = "9 4 8 4 8 loss\n4 8 shot\n7 9 7 9 goal"

test "the table lists each directed link, with the busiest first" {
  tab = open_with(lines)
  expect tab.count(css(".thread-bar[style*='80%']")) == 1
  expect tab.count(css(".thread-bar[style*='26%']")) == 3
  expect links(tab) == ["4 8 3", "7 9 2", "8 4 1", "9 4 1", "9 7 1"]
}

test "choosing a player picks out their links, and choosing them again lets go" {
  tab = open_with(lines)
  tab.click("Player 4")
  expect tab.is_visible("Number 4 passed 3 and received 2")
  expect links(tab) == ["4 8 3", "8 4 1", "9 4 1"]
  expect tab.count(css(".thread.left-out")) == 2 and tab.texts(css(".count")) == ["1", "3", "1"]
  tab.press_in("Player 4", "enter")
  expect links(tab).size == 5 and tab.count(css(".count")) == 0
}

test "the spotlight goes out when its player leaves the match" {
  tab = open_with(lines)
  tab.click("Player 7")
  tab.click("Remove possession 3")
  expect links(tab).size == 3
}

test "in the rows, the spotlight fades the figures that its player had no part in" {
  tab = open_sorted("4 8 4 loss\n7 9 7 shot\n9 8 9 shot")
  tab.click("Player 8")
  expect tab.attribute(css(".figure.left-out"), "id") == "figure-0-1"
}

test "the spotlight stays out when its player next plays" {
  tab = open_with(lines)
  tab.click("Player 7")
  tab.click("Remove possession 3")
  enter(tab, "7 2 loss")
  expect links(tab).size == 4
}
