import test_tabs { css, open_tab, role }
import ../helpers { drop_text, enter, open_with, sparks, totals }

with test_tabs

test "each typed pass adds one to its own direction, and outlasts a reload" {
  tab = open_with("")
  enter(tab, "4 8 4 8 shot")
  enter(tab, "9 4 8 l")
  expect tab.value("Add a possession") == ""

  tab.reload()
  expect totals(tab) == "2 5 1 0"
  expect tab.count(css(".thread")) == 3
  expect sparks(tab, "4>8") == "3" and sparks(tab, "8>4") == "1" and sparks(tab, "9>4") == "1"
}

test "a thread runs from the passer to the receiver, and thickens with use" {
  tab = open_with("1 6 1 6 loss")
  (out, back) = (css("[data-link='1>6'] .line"), css("[data-link='6>1'] .line"))
  expect tab.attribute(out, "d") == "M340.0 780.0Q296.6 652.5 340.0 525.0"
  expect tab.attribute(out, "stroke-width") == "3.4"
    and tab.attribute(back, "stroke-width") == "2.2"
}

test "a button ends the possession, and pressing it twice adds only one" {
  tab = open_with("")
  tab.type("Add a possession", "7 9")
  tab.double_click("Goal")
  expect totals(tab) == "1 1 1 1" and tab.count(role(:alert)) == 0
  expect tab.is_focused("Add a possession")
}

test "a button may repeat a typed ending, but not contradict it" {
  tab = open_with("")
  tab.type("Add a possession", "7 9 loss")
  tab.click("Shot")
  expect tab.texts(role(:alert)) == ["You typed loss, but pressed Shot. Which was it?"]
  tab.click("Loss")
  expect totals(tab) == "1 1 0 0" and tab.count(role(:alert)) == 0
}

test "a mistake adds nothing, and leaves the line to be mended" {
  tab = open_with("")
  enter(tab, "4 810 shot")
  expect tab.texts(role(:alert)) == ["Shirts go up to 99. Is a space missing in 810?"]
  expect tab.value("Add a possession") == "4 810 shot" and totals(tab) == "0 0 0 0"
  tab.type("Add a possession", "4 8 10 shot")
  expect tab.count(role(:alert)) == 0
}

test "two tabs that are typed in together both keep their possessions" {
  (first, second) = (open_with(""), open_tab("/"))
  first.type("Add a possession", "4 8")
  second.type("Add a possession", "4 8 9")
  first.click("Loss")
  second.click("Shot")
  expect totals(first) == "2 3 1 0" and totals(second) == "2 3 1 0"
}

test "a half-typed possession is sketched on the pitch, but counts for nothing" {
  tab = open_with("")
  tab.type("Add a possession", "1 6")
  expect tab.attribute(css(".draft path"), "d") == "M340.0 780.0Q296.6 652.5 340.0 525.0"
  expect totals(tab) == "0 0 0 0" and tab.count(css(".thread")) == 0
  tab.type("Add a possession", "")
  expect tab.count(css(".player")) == 0 and tab.is_visible("The pitch is yours.")
}

test "Enter in the middle of a line adds it, and isn't taken for a line break" {
  tab = open_with("")
  tab.type("Add a possession", "4 8 s")
  for key in ["home", "right", "enter"] { tab.press(key) }
  expect totals(tab) == "1 1 1 0"
}

test "two pasted lines aren't joined into one possession" {
  tab = open_with("")
  tab.paste("Add a possession", "4 8\n9 10 shot")
  expect tab.value("Add a possession") == ""
  expect tab.texts(role(:alert)) == ["That’s more than one line. Paste it into Edit as text."]
}

test "nor are two dropped lines" {
  tab = open_with("")
  drop_text(tab, "Add a possession", "4 8\n9 10 shot")
  expect tab.value("Add a possession") == ""
  expect tab.texts(role(:alert)) == ["That’s more than one line. Paste it into Edit as text."]
}
