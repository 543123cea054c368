import test_tabs { BrowserTab, css }
import ../drawing/geometry { Point }
import ../helpers { open_with, spot }

with test_tabs

fn numbers(tab: BrowserTab, target: Str, attribute: Str) -> List<F64> {
  text = (tab.attribute(target, attribute) else "").replace("M", " ").replace("Q", " ")
  text.words().list().map(word => word.to_float() else panic("this isn't a number"))
}

// Works out where SVG puts the dots on the link from 1 to 6, and counts those that are clear of
// both players' discs.
fn sparks_in_view(tab: BrowserTab) -> Int {
  sparks = css("[data-link='1>6'] .sparks")
  curve = numbers(tab, sparks, "d").chunks(2).list().map(pair => Point(pair[0], pair[1]))
  length = numbers(tab, sparks, "pathLength")[0]
  players = [1, 6].map(shirt => spot(tab, shirt))

  var along = -(numbers(tab, sparks, "stroke-dashoffset").first() else 0.0), count = 0
  while along <= length {
    part = along / length
    dot = curve[0].toward(curve[1], part).toward(curve[1].toward(curve[2], part), part)
    if along >= 0.0 and players.all(at => dot.distance(at) > 24.0) { count += 1 }
    along += 1.0
  }

  count
}

test "a link that was played once shows a spark" {
  expect sparks_in_view(open_with("1 6 loss")) == 1
}

test "every pass shows as one spark, however busy or short its link is" {
  passes = each(2, 3, 8, 25)
  tab = open_with("1 6 loss\n".repeat(passes))
  for key in ["down", "left", "up"] {
    for _ in 0..10 {
      tab.press_in("Player 6", key)
      expect sparks_in_view(tab) == passes
    }
  }
}
