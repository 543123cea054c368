import test_tabs { BrowserTab, css }
import ../helpers { arc_ends, enter, open_sorted }

with test_tabs

fn titles(tab: BrowserTab) -> List<Text> { tab.texts(css(".shape .title")) }

const lines = "4 5 4 5 loss\n8 9 8 shot\n6 8 10 6 goal\n7 9 2 7 loss"

test "rows count each shape, whoever played it, and how often a shot followed" {
  tab = open_sorted(lines)
  expect titles(tab) == [
    "Return pass ×3 shot followed 33%",
    "Triangle ×2 shot followed 50%",
    "Relay ×4 shot followed 50%",
  ]
  expect tab.count(css("[data-shape=ABA] .figure")) == 3
  expect tab.count(css("[data-shape=ABA] .figure.scoring")) == 1
  expect arc_ends(tab, "#figure-1-0 path:not(.dots)") == ["20.0 6.0", "35.0 31.0", "5.0 31.0"]

  tab.click("Best shot rate")
  expect titles(tab)[0] == "Triangle ×2 shot followed 50%"
}

test "a row appears as soon as its shape is played a second time" {
  tab = open_sorted("4 8 4 loss\n4 8 loss\n4 8 loss")
  expect titles(tab).is_empty() and tab.count(css(".empty")) == 1
  enter(tab, "7 9 7 s")
  expect titles(tab) == ["Return pass ×2 shot followed 50%"]
}

test "a very long row says how many figures it leaves out, and still counts them" {
  tab = open_sorted("4 8 4 loss\n".repeat(72) + "4 8 4 shot\n".repeat(8))
  expect titles(tab) == ["Return pass ×80 shot followed 10%"]
  expect tab.count(css(".figure")) == 72 and tab.is_visible("and 8 more")

  tab.click("Replay Return pass")
  expect tab.count(css(".instance")) == 80
  tab.click(css(".instance", showing: "possession 80"))
  expect tab.texts(css(".caption .hint")) == ["80 of 80 · possession 80"]
}

test "a shape that led to one shot in hundreds of plays isn't shown as 0%" {
  tab = open_sorted("1 2 3 4 5 6 7 8 9 10 11 12 loss\n".repeat(20) + "1 2 3 goal")
  expect titles(tab)[0] == "Relay ×201 shot followed 1%"
}
