// Thirty matches of 150 possessions have to stay quick and readable, on a phone too.
import test_tabs { BrowserTab, css }
import ./helpers { open_season, sparks, switch_match, totals }

with test_tabs

// Each match has 150 possessions, 450 passes, 30 shots, 10 goals and 300 relays.
fn open_long_season(on_phone: Bool) -> BrowserTab {
  lines = List.filled_by(150, i => {
    shirts = [0, 1 + i % 3, 4 + i % 2, 6 + i % 5].map(step => "{1 + (i + step) % 11}")
    "{shirts.join(" ")} {if i % 15 == 0 { "goal" } else if i % 5 == 0 { "shot" } else { "loss" }}"
  })

  names = List.filled_by(30, week => "Week {week + 1} against Northside{"Rovers".repeat(week % 6)}")
  tab = open_season(names.map(name => (name, lines.join("\n"))), on_phone: on_phone)
  tab.set_reduced_motion(true)
  tab
}

test "a row of thousands opens without drawing them all, and its last can still be picked" {
  set_time_limit(120s)
  on_phone = each(true, false)
  tab = open_long_season(on_phone)
  expect totals(tab) == "4,500 13,500 900 300"
  for button in ["Sort into shapes", "Replay Relay", "Pause"] { tab.click(button) }
  expect tab.has_text(css(".context"), "Played in 4,500 possessions in 30 matches.")
  expect tab.count(css(".instance")) < 300 and 0 < tab.count(css(".trace")) <= 2 * 11 * 10

  for _ in 0..3 {
    tab.scroll_by(css(if on_phone { ".findings ol" } else { ".findings" }), 0.0, 1e7)
  }

  tab.click(css("[aria-posinset='9000'] .instance"))
  expect tab.texts(css(".caption .hint"))
    == ["9,000 of 9,000 · Week 30 against Northside{"Rovers".repeat(5)}, possession 150"]
}

test "each screen of a long season fits a phone" {
  set_time_limit(120s)
  tab = open_long_season(true)
  for button in ["Player 4", "Sort into shapes", "Replay Relay"] {
    tab.click(button)
    for box in ["html", ".findings", ".log ol"] { expect not tab.overflows_horizontally(css(box)) }
  }

  expect tab.count(css(".trend .often")) == 30 and not tab.overflows_horizontally(css(".trend"))
  expect tab.bounding_box(css("main")).height < 5000.0
}

test "a spark stands for several passes in a crowded season, but never in a match" {
  set_time_limit(120s)
  lines = "1 6 loss\n".repeat(60) + "6 9 loss\n".repeat(5) + "9 1 loss"
  tab = open_season([("Rovers", copy lines), ("City", lines)])
  expect tab.has_text(css(".findings"), "Each spark in the web is about 5 passes.")
  expect sparks(tab, "1>6") == "24" and sparks(tab, "6>9") == "2"
  expect tab.count(css(".thread")) == 3 and tab.count(css(".sparks")) == 2
  tab.click("Player 1")
  expect tab.texts(css(".count")) == ["120", "2"]

  switch_match(tab, "City")
  expect tab.has_text(css(".findings"), "Each spark in the web is one pass.")
  expect sparks(tab, "1>6") == "60" and sparks(tab, "9>1") == "1"
}
