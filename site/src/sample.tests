// The sample is for looking at, and what the coach enters is kept out of it.
import test_tabs { BrowserTab, css, open_tab, role }
import ./drawing/geometry { Point }
import ./helpers { delete_match, enter, open_saved, spot, start_match, switch_match, totals }
import ./rules/notation
import ./rules/one_match { Match, Placement }
import ./rules/sample

with test_tabs

fn expect_only_the_sample(tab: BrowserTab) {
  expect totals(tab) == "32 116 13 3"
  tab.click("Match: Sample match")
  expect tab.texts(role(:menuitemradio)) == ["Season", "Sample match"]
  tab.press("escape")
}

test "a first possession starts the coach's own match, and one Undo takes that back" {
  tab = open_tab("/")
  enter(tab, "4 8 4 shot")
  expect totals(tab) == "1 2 1 0" and tab.is_visible("Match: My match")
  expect tab.is_visible("Started a new match, “My match”.")
  tab.click("Undo")
  expect_only_the_sample(tab)
}

test "on the sample, Edit as text starts a match, but blank or refused text starts nothing" {
  tab = open_tab("/")
  enter(tab, "4 4 shot")
  expect tab.texts(role(:alert)) == ["4 can’t pass to 4. Type a dribble as one touch."]
  tab.click("Edit as text")
  for text in ["4 8 shot\n4 4 shot", " \n"] {
    tab.type("All possessions", text)
    tab.click("Save")
  }

  expect_only_the_sample(tab)
  expect tab.is_disabled("Undo")

  tab.click("Edit as text")
  expect tab.value("All possessions") == ""
  tab.type("All possessions", "4 8 shot\n7 9 7 goal")
  tab.click("Save")
  expect totals(tab) == "2 3 2 1" and tab.is_visible("Match: My match")
  expect tab.is_visible("Started a new match, “My match”.")
  switch_match(tab, "Sample match")
  expect totals(tab) == "32 116 13 3"
}

test "the sample can be laid out and deleted, but not renamed or corrected" {
  tab = open_tab("/")
  tab.press_in("Player 6", "left")
  tab.reload()
  expect spot(tab, 6) == Point(320.0, 525.0)
  expect_only_the_sample(tab)
  expect tab.count(css(".log li button")) == 0
  tab.press_in("Edit as text", "tab")
  expect tab.is_focused(css(".log ol"))
  tab.click("Match: Sample match")
  expect tab.is_disabled("Rename this match")
  tab.press("escape")

  delete_match(tab)
  enter(tab, "4 8 shot")
  expect totals(tab) == "1 1 1 0" and tab.count(css(".log li button")) == 2
}

test "a half-typed name is dropped if the sample takes its match's place" {
  first = open_tab("/")
  enter(first, "4 8 shot")
  first.click("Match: My match")
  first.click("Rename this match")
  first.type("Name of the match", "Rovers")
  delete_match(open_tab("/"))
  expect not first.is_visible("Name of the match")
  expect_only_the_sample(first)
}

test "a sample that was added to is an ordinary match, even once the additions are removed" {
  possessions = sample.possessions + [notation.parse("4 8 4 shot")]
  tab = open_saved(Match { id: 1, name: "Sample match", possessions })
  expect totals(tab) == "33 118 14 3"
  enter(tab, "7 9 loss")
  expect totals(tab) == "34 119 14 3" and tab.is_visible("Match: Sample match")

  for number in [34, 33] { tab.press_in("Remove possession {number}", "enter") }
  tab.reload()
  enter(tab, "7 9 loss")
  expect totals(tab) == "33 117 13 3"
}

test "a match that the coach names Sample match is ordinary, though it has the same possessions" {
  tab = open_saved(Match { id: 1, name: "Rovers", possessions: sample.possessions })
  if each(true, false) {
    tab.click("Match: Rovers")
    tab.click("Rename this match")
    tab.type("Name of the match", "Sample match")
    tab.click("Rename")
  } else {
    start_match(tab, "Sample match")
    tab.click("Edit as text")
    tab.paste("All possessions", notation.write_lines(sample.possessions))
    tab.click("Save")
  }

  tab.reload()
  enter(tab, "7 9 loss")
  expect totals(tab) == "33 117 13 3" and tab.is_visible("Match: Sample match")
}

test "a sample that an earlier version only laid out is still the sample" {
  tab = open_saved(Match {
    id: 1,
    name: "Sample match",
    possessions: sample.possessions,
    placements: [Placement { shirt: 4, x: 50, y: 60 }],
  })

  enter(tab, "4 8 4 shot")
  expect totals(tab) == "1 2 1 0"
  expect spot(tab, 4) == Point(50.0, 60.0)
}
