import test_tabs { BrowserTab, css, open_tab }
import ../helpers { open_with }

with test_tabs

const unrivaled = " No other recurring shape that brings the ball back has as many extra shots."

fn card(tab: BrowserTab) -> List<Text> { tab.texts(css(".signature h2, .signature p")) }

test "the signature is the returning shape with the most extra shots, and can be watched" {
  tab = open_with("4 5 4 5 4 loss\n8 9 8 shot\n6 8 10 6 goal\n7 9 2 7 shot\n1 2 3 1 loss")
  expect tab.has_text(css(".signature h2"), "Triangle")
  expect tab.texts(css(".signature b")) == ["2 of 3"]
  tab.click("Watch it")
  expect tab.texts(css(".caption .chain")) == ["6 8 10 6 goal"]
}

test "triangles win, though a shot followed the return pass more times" {
  returns = "4 8 4 shot\n".repeat(3) + "4 8 4 loss\n".repeat(5)
  expect card(open_with(returns + "6 8 10 6 shot\n2 3 5 2 goal\n4 5 6 7 loss")) == [
    "Signature move Triangle",
    "A shot followed 2 of 2 times, or 100%, against 0% for other 3-pass shapes."
      + " That’s 2 extra shots, beyond what their rate would give.{unrivaled}",
  ]
}

test "the sample's card gives both rates" {
  expect card(open_tab("/")) == [
    "Signature move Triangle",
    "A shot followed 10 of 12 times, or 83%, against 41% for other 3-pass shapes."
      + " That’s 5.1 extra shots, beyond what their rate would give.{unrivaled}",
  ]
}

test "a shape with no peers has one rate" {
  expect card(open_with("4 8 4 shot\n4 8 4 shot")) == [
    "Signature move Return pass",
    "A shot followed 2 of 2 times, or 100%."
      + " No other 2-pass shape was played, so that’s 2 extra shots.{unrivaled}",
  ]
}

test "the card says what broke a tie" {
  tab = open_with("9 4 8 4 s\n1 2 3 4 l\n1 2 3 1 3 s\n1 2 3 l")
  expect card(tab)[1]
    .ends_with("Feed and return has as many extra shots, but this one takes fewer passes.")
}

test "a full tie goes to the shape that was played first, and a third is shown as 0.3" {
  expect card(open_with("4 8 4 9 loss\n4 8 4 9 shot\n1 2 3 1 3 loss\n1 2 3 1 shot")) == [
    "Signature move Return and release",
    "A shot followed 1 of 2 times, or 50%, against 33% for other 3-pass shapes."
      + " That’s 0.3 extra shots, beyond what their rate would give."
      + " Triangle has as many extra shots, but this one was played first.",
  ]
}

test "a narrow lead isn't shown as none" {
  tab = open_with("4 8 4 s\n1 2 3 s\n" + "4 8 4 l\n".repeat(13) + "1 2 3 l\n".repeat(14))
  expect card(tab)[1].contains("That’s less than 0.1 extra shots")
}

test "no shape stands out if the team never shoots, or shoots as often after other shapes" {
  tab = open_with(each("", "4 5 4 5 4 loss", "4 8 4 shot\n4 8 4 loss\n1 2 3 shot\n1 2 3 loss"))
  expect tab.count(css(".signature")) == 0 and tab.is_visible("No shape stands out yet")
}
