import test_tabs { css, wait }
import ../helpers { open_sorted, open_with }

with test_tabs

const lines = "4 5 4 loss\n8 9 8 shot"

test "each instance flies from the web, and its figure appears when it lands" {
  tab = open_with(lines)
  tab.click("Sort into shapes")
  wait(600ms)
  expect tab.count(css(".piece")) == 2 and tab.count(css(".figure.awaited")) == 2
  wait(4s)
  expect tab.count(css(".piece")) == 0 and tab.count(css(".figure:not(.awaited)")) == 2
}

test "a piece is over its own figure just before it lands" {
  tab = open_with(lines)
  tab.click("Sort into shapes")
  wait(1150ms)
  piece = tab.bounding_box(css(".piece:not(.scoring)"))
  expect piece.overlaps(tab.bounding_box(css("#figure-0-0")))
}

test "weaving back in the middle of a peel leaves nothing in the air" {
  tab = open_with(lines)
  tab.click("Sort into shapes")
  wait(600ms)
  tab.click("Weave back into the web")
  wait(1s)
  expect tab.count(css(".piece")) == 0 and tab.count(css(".shape")) == 0
}

test "someone who asks for less motion gets the rows at once" {
  tab = open_with(lines)
  tab.set_reduced_motion(true)
  tab.click("Sort into shapes")
  expect tab.count(css(".figure:not(.awaited)")) == 2
}

test "a row that's pointed at as it weaves back leaves no trace on the web" {
  tab = open_sorted(lines)
  tab.click("Weave back into the web")
  tab.hover("Replay Return pass")
  wait(2s)
  expect tab.count(css(".trace")) == 0
}
