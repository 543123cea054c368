import test_tabs { css, open_tab, role }
import ./helpers {
  drop_text, enter, logged, open_season, open_sorted, open_with, possession_fields, sparks, totals,
}

with test_tabs

test "the first visit shows the sample's web" {
  tab = open_tab("/")
  expect tab.texts(css(".total dd")) == ["32", "116", "13", "3"]
  expect tab.count(css(".player")) == 11
}

test "the match in README.md shows what it says there" {
  set_time_limit(120s)
  tab = open_tab("/")
  tab.set_reduced_motion(true)
  tab.click("New match")
  tab.type("Name of the match", "Rovers")
  tab.click("Start")
  for line in ["4 8 4 loss", "6 8 10 6 shot", "7 9 7 loss", "2 3 5 2 goal", "4 8 9 10 loss"] {
    enter(tab, line)
  }

  expect totals(tab) == "5 13 2 1" and sparks(tab, "4>8") == "2" and sparks(tab, "8>4") == "1"
  tab.click("Sort into shapes")
  expect tab.texts(css(".shape .title")) == [
    "Triangle ×2 shot followed 100%",
    "Return pass ×2 shot followed 0%",
    "Relay ×6 shot followed 67%",
  ]

  tab.click("Replay Triangle")
  expect tab.is_visible("A shot followed 2 of 2 times")
  expect tab.texts(css(".instance .chain")) == ["6 8 10 6 shot", "2 3 5 2 goal"]
  for button in ["All shapes", "Weave back into the web"] { tab.click(button) }
  expect tab.texts(css(".signature h2")) == ["Signature move Triangle"]
  expect tab.has_text(
    css(".signature p"),
    "A shot followed 2 of 2 times, or 100%, against 0% for other 3-pass shapes."
      + " That’s 2 extra shots, beyond what their rate would give.",
  )
}

test "a save that breaks a rule is set aside, and not lost" {
  twins = `{"matches":[{"id":1,"name":"Rovers"},{"id":1,"name":"City"}],"open":0,"next_id":2}`
  tab = open_tab("/")
  tab.store(:unsent, "season", twins)
  tab.reload()
  expect tab.is_visible("Match: Sample match")
  enter(tab, "4 8 shot")
  expect tab.is_visible("Match: My match") and tab.stored(:unsent, "season.unread") == twins
}

// These counts were worked out from the sample's text by a separate program.
test "the sample sorts into the rows that it should" {
  tab = open_tab("/")
  tab.click("Sort into shapes")
  expect tab.texts(css(".shape .title")).map(title => title.replace("shot followed ", "")) == [
    "Return pass ×18 17%",
    "Return and release ×13 15%",
    "Triangle ×12 83%",
    "Feed and return ×9 11%",
    "Up, back and through ×6 17%",
    "Feed the triangle ×5 100%",
    "Triangle and out ×3 100%",
    "Diamond ×3 33%",
    "Carousel ×2 100%",
    "Triangle and back ×2 50%",
    "Ping-pong ×2 0%",
    "Ping-pong and out ×2 0%",
    "Relay ×67 55%",
    "Chain of four ×20 75%",
    "Chain of five ×4 100%",
  ]
}

test "each screen fits a phone, even with a very long possession" {
  tab = open_with("4 8 10 23 8 10 ".repeat(5) + "goal", on_phone: true)
  expect not tab.overflows_horizontally(css("html"))
  for button in ["Sort into shapes", "Replay Triangle"] {
    tab.click(button)
    expect not tab.overflows_horizontally(css("html"))
    expect not tab.overflows_horizontally(css(".findings"))
  }
}

test "the keyboard leads from each field to the button that saves it" {
  (opener, field, button) = each(possession_fields + [("New match", "Name of the match", "Start")])
  tab = open_with("4 8 shot")
  tab.press_in(opener, "enter")
  tab.type(field, "7 9 shot")
  tab.press("tab")

  // A field that keeps Tab for itself has to let go after Escape.
  if tab.is_focused(field) { tab.press("escape") }
  for _ in 0..3 {
    if not tab.is_focused(role(:button, button)) { tab.press("tab") }
  }

  expect tab.is_focused(role(:button, button)) and tab.value(field).trim() == "7 9 shot"
}

test "the browser asks before leaving just when some possession isn't saved" {
  (opener, field, button) = each(possession_fields)
  is_entered = each(false, true)
  tab = open_with("4 8 shot")
  tab.click(opener)
  tab.type(field, "7 9 shot")
  if is_entered { tab.click(button) }
  tab.reload()

  was_lost = not logged(tab).has("7 9 shot")
  expect tab.browser_messages().has("Leave site?") == was_lost
}

test "every field takes a pasted line, and none makes a pass out of a line break" {
  set_time_limit(120s)
  (opener, field, button) = each(possession_fields)
  tab = open_with("7 loss")
  tab.click(opener)
  for gap in ["\n", "\r\n", "\r", "\u{b}", "\u{c}", "\u{85}", "\u{2028}", "\u{2029}", " "] {
    tab.type(field, "")
    tab.paste(field, "4 8{gap}9 10 shot")
    tab.click(role(:button, button))
    expect tab.count(css("[data-link='8>9']")) == if gap == " " { 1 } else { 0 }
  }
}

test "a pasted line isn't joined to the one that's already in the field" {
  (opener, field, _) = each(possession_fields[..2])
  (key, pasted) = each(("end", "\n7 9 shot"), ("home", "7 9\n"))
  tab = open_with("7 loss")
  tab.click(opener)
  tab.type(field, "4 8 10")
  tab.press(key)
  tab.paste(field, pasted)
  expect tab.texts(role(:alert)) == ["That’s more than one line. Paste it into Edit as text."]
  expect tab.value(field) == "4 8 10"
}

test "a one-line field does with dropped text just what it does with pasted text" {
  set_time_limit(240s)
  (opener, field, _) = each(possession_fields[..2])
  tab = open_with("7 loss")
  tab.click(opener)
  gaps = ["\n", " ", "\r\n", "\r", "\u{b}", "\u{c}", "\u{85}", "\u{2028}", "\u{2029}"]
  for text in gaps.map(gap => "4 8{gap}9 10 shot") + ["4 8 shot\n", "4 8\nshot", "12.30 4 8 shot"] {
    outcomes = [true, false].map(is_dropped => {
      // A good paste clears the last advice.
      tab.paste(field, "4")
      tab.type(field, "")
      if is_dropped { drop_text(tab, field, text) } else { tab.paste(field, text) }
      (tab.value(field), tab.texts(role(:alert)))
    })

    expect outcomes[0] == outcomes[1]
  }
}

test "every field refuses a time, but takes a period at the end" {
  set_time_limit(120s)
  (opener, field, button) = each(possession_fields)
  tab = open_with(if field == "Possession 1" { "7 loss" } else { "" })
  before = totals(tab)
  (first_line, prefix) = if field == "All possessions" {
    ("7 loss\n", "Line 2: ")
  } else {
    ("", "")
  }

  tab.click(opener)
  for line in ["12.30 4 8 shot", "12:30 4 8 shot", "4.8.10 shot"] {
    tab.type(field, first_line + line)
    tab.click(role(:button, button))
    expect tab.texts(role(:alert)) == [prefix + "Leave out times, and put spaces between shirts."]
    expect totals(tab) == before
  }

  tab.type(field, "4 8 shot.")
  tab.click(role(:button, button))
  expect totals(tab) == "1 1 1 0"
}

test "every field refuses a numbered line, whatever comes before its number" {
  set_time_limit(120s)
  (opener, field, button) = each(possession_fields)
  tab = open_with("7 loss")
  prefix = if field == "All possessions" { "Line 1: " } else { "" }
  tab.click(opener)
  var lines: List<Text> = ["> 1. 4 8 shot", "- 1. 4 8 shot", "\u{3000}1. 4 8 shot"]
  if field == "All possessions" { lines.push("\u{a0} 1. 4 8 10 shot\n\u{a0} 2. 7 9 loss") }
  for numbered in lines {
    tab.type(field, "")
    tab.paste(field, numbered)
    tab.click(role(:button, button))
    expect tab.texts(role(:alert))
      == [prefix + "Leave out the line’s number. If it’s a shirt, drop the period."]
    expect totals(tab) == "1 0 0 0"
  }

  (line, read) = each(("- 4 8 shot", "4 8 shot"), ("4 8. 10 shot", "4 8 10 shot"))
  tab.type(field, line)
  tab.click(role(:button, button))
  expect logged(tab).first() == read
}

test "whatever was picked is forgotten once it has left the match" {
  tab = open_sorted("4 5 4 loss\n8 9 8 goal")
  picked_out = css(".trace, .left-out, .count")
  match each("player", "row", "report") {
    "player" => tab.click("Player 9")
    "row" => tab.hover("Replay Return pass")
    else => tab.click("Replay Return pass")
  }

  expect tab.count(picked_out) > 0
  tab.press_in("Remove possession 2", "enter")
  tab.click("Undo")
  expect tab.count(picked_out) == 0
}

test "random use of the season never breaks the page" {
  set_time_limit(120s)
  tab = open_season()
  if each(true, false) { tab.click("Watch it") }
  tab.run_random_steps(60)
}

test "random use never breaks the page" {
  set_time_limit(120s)
  tab = open_with("4 8 4 9 shot\n7 9 7 4 loss")
  if each(true, false) { tab.click("Watch it") }
  tab.run_random_steps(60)
}
