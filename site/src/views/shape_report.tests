import test_tabs { css }
import ../helpers { arc_ends, enter, open_sorted }

with test_tabs

const lines = "4 5 4 5 shot\n4 5 4 loss\n8 9 8 goal\n1 2 3 4 loss\n1 2 3 shot"

test "choosing a shape reports how often a shot followed, against its peers" {
  tab = open_sorted(lines)
  tab.click("Replay Return pass")
  expect tab.texts(css(".headline")) == ["A shot followed 3 of 4 times"]
  expect tab.texts(css(".bar")) == ["This shape 75%", "Other 2-pass shapes 33%"]
  expect tab.attribute(css(".own .fill"), "style") == "width: 75%;"
  expect tab.texts(css(".habits li")) == ["4 › 5 › 4 ×2"]
  expect tab.has_text(css(".context"), "Played in 3 possessions.")
  expect tab.has_text(css(".context"), "next kick was the shot 2 times. That’s too few")

  tab.click("All shapes")
  expect tab.is_focused("Replay Return pass")
}

test "pointing at a row traces its instances on the pitch" {
  tab = open_sorted(lines)
  tab.hover("Replay Relay")

  // The losses were 1 2 3 and 2 3 4, so the pass from 2 to 3 is two lines deep.
  expect tab.count(css(".trace")) == 5 and tab.count(css(".trace.scoring")) == 2
  expect arc_ends(tab, ".trace[stroke-opacity='0.64']") == ["95.0 580.0"]
  expect arc_ends(tab, ".trace.scoring:not(:last-child)") == ["585.0 580.0"]  // To 2,
  expect arc_ends(tab, ".trace.scoring:last-child") == ["95.0 580.0"]         // and then 3.
  tab.hover("Most played")
  expect tab.count(css(".trace")) == 0
}

test "the report follows the match, and closes for good when its shape stops recurring" {
  tab = open_sorted("4 5 4 loss\n8 9 8 goal")
  tab.click("Replay Return pass")
  enter(tab, "6 7 6 x")
  expect tab.texts(css(".headline")) == ["A shot followed 1 of 3 times"]

  tab.click("Remove possession 3")
  tab.click("Remove possession 1")
  expect tab.count(css(".headline")) == 0
  tab.click("Undo")
  expect tab.is_visible("Replay Return pass")
}
