import test_tabs { BrowserTab, css, open_tab, role, wait }
import ../helpers {
  change_number, chosen, delete_match, enter, links, logged, match_of, open_season, open_with,
  save_elsewhere, shown, sparks, spot, start_match, switch_match, totals, type_number,
}

with test_tabs

const rovers = "4 7 4 shot\n7 9 loss"
const city = "4 14 4 goal\n14 9 10 14 shot\n2 3 loss"
const city_with_seven = "4 7 4 goal\n7 9 10 7 shot\n2 3 loss"

fn open_city(on_phone: Bool = false) -> BrowserTab {
  tab = open_season([("Rovers", rovers), ("City", city)], on_phone: on_phone)
  tab.set_reduced_motion(true)
  switch_match(tab, "City")
  tab
}

fn lines(tab: BrowserTab) -> Text { logged(tab).reversed().join("\n") }

fn is_refused(tab: BrowserTab, reason: Str) -> Bool {
  tab.texts(css("dialog [role=alert]")) == ["Nothing was changed. {reason}"]
}

test "a number changes in the whole match, and its player stays chosen" {
  set_time_limit(120s)
  tab = open_city()
  change_number(tab, 14, "7")
  expect lines(tab) == city_with_seven and totals(tab) == "3 6 2 1"
  expect tab.is_visible("2 possessions changed. Number 14 is now 7.")
  expect chosen(tab) == ["7"] and tab.is_visible("Number 7 passed 2 and received 2")
  expect not tab.is_visible("Player 14") and not tab.is_visible("New number")
}

test "the season counts the two numbers as one player, and keeps its totals" {
  set_time_limit(120s)
  tab = open_city()
  switch_match(tab, "Season")
  expect sparks(tab, "4>7") == "1" and sparks(tab, "4>14") == "1" and totals(tab) == "5 9 3 1"
  switch_match(tab, "City")
  change_number(tab, 14, "7")
  switch_match(tab, "Season")
  expect sparks(tab, "4>7") == "2" and sparks(tab, "7>9") == "2" and totals(tab) == "5 9 3 1"
  expect not tab.is_visible("Player 14")
  for button in ["Sort into shapes", "Replay Return pass"] { tab.click(button) }
  expect tab.texts(css(".habits li")) == ["4 › 7 › 4 ×2"]
}

test "the whole change is one step, and is saved" {
  set_time_limit(120s)
  tab = open_city()
  change_number(tab, 14, "7")
  tab.click("Undo")
  expect lines(tab) == city and tab.is_disabled("Undo")
  tab.click("Redo")
  expect lines(tab) == city_with_seven and tab.is_disabled("Redo")
  tab.reload()
  expect lines(tab) == city_with_seven
}

test "a player who changed shirts at half-time has their passes counted together" {
  tab = open_with("7 9 7 shot\n4 14 loss\n14 9 loss\n4 7 goal")
  change_number(tab, 14, "7")
  tab.click("Show everyone")
  expect links(tab) == ["4 7 2", "7 9 2", "9 7 1"] and totals(tab) == "4 5 2 1"
}

test "neither a number that contains the old one nor another match is touched" {
  tab = open_with("1 11 loss")
  start_match(tab, "City")
  for line in ["1 11 21 1 shot", "10 1 loss", "1 goal"] { enter(tab, line) }
  change_number(tab, 1, "05")
  expect lines(tab) == "5 11 21 5 shot\n10 5 loss\n5 goal"
  expect tab.is_visible("3 possessions changed. Number 1 is now 5.")
  switch_match(tab, "Rovers")
  expect lines(tab) == "1 11 loss"
}

test "anything but one shirt is refused, and can be typed again" {
  set_time_limit(120s)
  tab = open_city()
  type_number(tab, 14, "")
  for typed in ["100", "-3", "7.5", "7 9", "x", ""] {
    tab.type("New number", typed)
    tab.click("Change")
    expect is_refused(tab, "Type one shirt number, from 0 to 99.") and lines(tab) == city
    expect tab.is_focused("New number")
  }

  tab.type("New number", "7")
  expect tab.count(css("dialog [role=alert]")) == 0
  tab.click("Change")
  expect lines(tab) == city_with_seven
}

test "giving the same number, or cancelling, isn't a step" {
  set_time_limit(120s)
  tab = open_city()
  enter(tab, "2 5 loss")
  way = each("Change", "Cancel", "escape")
  type_number(tab, 14, if way == "Change" { "14" } else { "7" })
  if way == "escape" { tab.press(way) } else { tab.click(way) }
  expect tab.is_visible("That’s the same number, so nothing changed.") == (way == "Change")
  expect lines(tab) == "{city}\n2 5 loss" and chosen(tab) == ["14"]
  tab.click("Undo")
  expect lines(tab) == city and tab.is_disabled("Undo")
}

test "two numbers that pass to each other can't become one, and the page says where they do" {
  played = "4 14 goal\n{each("7 14", "14 7")} shot\n14 9 loss"
  tab = open_with(played)
  change_number(tab, 14, "7")
  expect is_refused(
    tab,
    "Possession 2 has a pass between 14 and 7, and 7 can’t pass to 7."
      + " Correct it first, or give another number.",
  )
  tab.click("Cancel")
  expect lines(tab) == played and chosen(tab) == ["14"] and tab.is_disabled("Undo")
}

test "it's offered for a chosen player on every screen of a match, but not the sample or season" {
  set_time_limit(120s)
  tab = open_season()
  tab.set_reduced_motion(true)
  name = each("Rovers", "Sample match", "Season")
  switch_match(tab, name)
  expect not tab.is_visible("Change number")
  for button in ["Player 4", "Sort into shapes", "Replay Relay"] {
    tab.click(button)
    expect tab.is_visible("Change number") == (name == "Rovers")
  }
}

test "a number can be changed with the keyboard alone, which keeps its place" {
  tab = open_with("4 14 shot")
  tab.press_in("Player 14", "enter")
  for key in ["tab", "tab", "enter", "7", "enter"] { tab.press(key) }
  expect lines(tab) == "4 7 shot" and tab.is_focused("Change number")
  expect tab.is_visible("1 possession changed. Number 14 is now 7.")
}

test "a number can be changed on a phone, and each screen still fits" {
  set_time_limit(120s)
  tab = open_city(on_phone: true)
  width = each(320, 390)
  tab.resize(width, 800)
  for button in ["Player 14", "Sort into shapes", "Replay Relay"] {
    tab.tap(button)

    // A second tap at once, in the same place, would be ignored as a double press.
    wait(1s)
    expect not tab.overflows_horizontally(css("html"))
  }

  expect tab.bounding_box(css(".caption")).width > 100.0
  tab.tap("Change number")
  box = tab.bounding_box(role(:dialog))
  expect box.x >= 0.0 and box.x + box.width <= F64(width)
  tab.type("New number", "7")
  tab.tap("Change")
  expect lines(tab) == city_with_seven
  expect tab.texts(css(".instance .chain")) == ["7 9 10 7 shot", "7 9 10 7 shot"]
}

test "what another tab adds before the change is confirmed is changed too" {
  set_time_limit(120s)
  tab = open_city()
  type_number(tab, 14, "7")
  other = open_tab("/")
  enter(other, "14 2 loss")
  tab.click("Change")
  expect tab.is_visible("3 possessions changed. Number 14 is now 7.")
  for either in [tab, other] {
    expect lines(either) == "{city_with_seven}\n7 2 loss" and totals(either) == "4 7 2 1"
  }

  tab.click("Undo")
  expect lines(other) == "{city}\n14 2 loss"
}

test "if another tab has made the change impossible, the page says why, and saves nothing" {
  set_time_limit(120s)
  gone = "This match is no longer open, probably because another tab deleted it."
  (meanwhile, reason) = each(
    ("delete", Text(gone)),
    ("delete and undo", Text(gone)),
    ("renumber", "Number 4 has left this match, probably by a change in another tab."),
    ("add", Refusal.linked(4, 5, 4).reason()),
  )

  // Rovers opens if City goes, and it has a 4 too.
  tab = open_city()
  type_number(tab, 4, "5")
  other = open_tab("/")
  match meanwhile {
    "renumber" => change_number(other, 4, "6")
    "add" => enter(other, "5 4 loss")
    else => delete_match(other)
  }

  if meanwhile == "delete and undo" { other.click("Undo") }
  saved = tab.stored(:unsent, "season")
  tab.click("Change")
  expect is_refused(tab, reason) and tab.stored(:unsent, "season") == saved
  expect tab.is_disabled("Undo")
}

test "the change goes by a save that this tab hasn't heard of" {
  set_time_limit(120s)
  (id, shirts, said, expected) = each(
    (7, "14 2", "2 possessions changed.", "4 7 shot\n7 2 loss"),
    (7, "14 7", "Possession 2 has a pass between 14 and 7", "4 14 shot\n14 7 loss"),
    (8, "14 2", "This match is no longer open", "4 14 shot\n14 2 loss"),
  )
  tab = open_with("4 14 shot")
  type_number(tab, 14, "7")
  save_elsewhere(tab, [match_of(id, "Rovers", "4 14 shot\n{shirts} loss")])
  tab.click("Change")
  expect tab.screen().contains(said)
  tab.reload()
  expect lines(tab) == expected
}

test "places stay with their numbers, and a half-typed possession stays as it was typed" {
  set_time_limit(120s)
  tab = open_with(rovers)
  usual = spot(tab, 7)
  tab.drag("Player 7", css("#pitch"))
  in_rovers = spot(tab, 7)
  start_match(tab, "City")
  for line in city.lines() { enter(tab, line) }
  tab.hover("Player 14")
  tab.pointer_down()
  tab.point_at(css("#pitch"), 60.0, 60.0)
  tab.pointer_up()
  others = [2, 3, 4, 9, 10, 14].map(shirt => spot(tab, shirt))
  expect in_rovers != usual and in_rovers != spot(tab, 14)

  tab.type("Add a possession", "14 9")
  change_number(tab, 14, "7")
  expect spot(tab, 7) == in_rovers and tab.value("Add a possession") == "14 9"
  expect lines(tab) == city_with_seven

  // The half-typed possession keeps 14 on the pitch.
  expect [2, 3, 4, 9, 10, 14].map(shirt => spot(tab, shirt)) == others
}

test "a shirt with no place of its own stands where it would if the number had been retyped" {
  set_time_limit(120s)
  (from, to) = each((14, 7), (14, 20), (4, 20))
  tab = open_with("4 14 15 shot")
  change_number(tab, from, "{to}")
  changed = [15, to].map(shirt => spot(tab, shirt))
  tab.click("Undo")
  tab.click("Correct possession 1")
  tab.type("Possession 1", if from == 4 { "{to} 14 15 shot" } else { "4 {to} 15 shot" })
  tab.press("enter")
  expect [15, to].map(shirt => spot(tab, shirt)) == changed
}

test "a half-made correction is only dropped if its own possession changes" {
  tab = open_with("4 14 shot\n2 3 loss")
  for number in [1, 2] {
    tab.click("Correct possession {number}")
    tab.type("Possession {number}", "14 9")
  }

  change_number(tab, 14, "7")
  expect lines(tab) == "4 7 shot" and tab.value("Possession 2") == "14 9"
}
