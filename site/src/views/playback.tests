import test_tabs { BrowserTab, css, wait }
import ../helpers { arc_ends, open_season, open_sorted, toggle_tick }

with test_tabs

// Its three clips last 3.4, 2.7 and 3.05 seconds.
fn open_replay() -> BrowserTab {
  tab = open_sorted("1 4 5 4 9 shot\n2 3 loss\n8 9 8 loss\n7 2 7 goal")
  tab.set_frame_rate(20)
  tab.click("Replay Return pass")
  tab
}

fn caption(tab: BrowserTab) -> Text { tab.texts(css(".caption .hint")).join("") }
fn outcome(tab: BrowserTab) -> Text { tab.texts(css(".outcome")).join("") }

test "every instance is replayed in turn with its own ending, and then the replay stops" {
  tab = open_replay()
  expect outcome(tab) == ""
  wait(2900ms)
  expect caption(tab) == "1 of 3 · possession 1" and outcome(tab) == "Shot"
  expect tab.texts(css(".caption .picked")) == ["4", "5", "4"]
  expect tab.texts(css(".role[data-shirt='5']")) == ["B"]
  expect tab.count(css(".kick.combination")) == 2 and tab.count(css(".kick")) == 4
  expect arc_ends(tab, ".follow_up .line") == ["340.0 170.0"]  // That's where 9 stands.

  wait(2800ms)
  expect caption(tab) == "2 of 3 · possession 3" and outcome(tab) == "Loss"
  wait(5s)
  expect caption(tab) == "3 of 3 · possession 4" and outcome(tab) == "Goal"
  tab.click("Replay from the first")
  expect caption(tab) == "1 of 3 · possession 1" and tab.is_visible("Pause")
}

test "a pause holds the ball in the air, and Play sends it on" {
  tab = open_replay()
  wait(700ms)
  tab.click("Pause")
  held = tab.attribute(css(".ball"), "cx")
  wait(5s)
  expect tab.attribute(css(".ball"), "cx") == held and tab.count(css(".kick")) == 1
  tab.click("Play")
  wait(2s)
  expect outcome(tab) == "Shot"
}

test "while paused, each instance can be stepped to or picked, and is shown whole" {
  tab = open_replay()
  tab.click("Pause")
  expect tab.is_disabled("Previous")
  tab.click("Next")
  expect outcome(tab) == "Loss"
  expect tab.texts(css(".instance .chain")) == ["1 4 5 4 9 shot", "8 9 8 loss", "7 2 7 goal"]
  tab.click(css(".instance", showing: "possession 4"))
  expect outcome(tab) == "Goal" and tab.is_disabled("Next")
  expect tab.texts(css(".instance[aria-current=true] .picked")) == ["7", "2", "7"]
}

test "removing the possession that's being replayed starts over with the rest" {
  tab = open_replay()
  wait(7s)
  tab.click("Remove possession 4")
  expect caption(tab) == "1 of 2 · possession 1"
}

test "leaving and choosing the shape again starts from the first" {
  tab = open_replay()
  wait(4s)
  tab.click("All shapes")
  expect tab.count(css(".ball")) == 0
  tab.click("Replay Return pass")
  expect caption(tab) == "1 of 3 · possession 1"
}

test "in the season, each instance is named by its match and its number there, oldest first" {
  tab = open_season()
  tab.set_reduced_motion(true)
  for button in ["Sort into shapes", "Replay Return pass", "Pause"] { tab.click(button) }
  expect tab.texts(css(".instance")) == [
    "4 8 4 shot Rovers, possession 1",
    "7 9 7 loss City, possession 1",
    "4 8 4 shot City, possession 2",
  ]
  expect caption(tab) == "1 of 3 · Rovers, possession 1"
  tab.click("Next")
  expect caption(tab) == "2 of 3 · City, possession 1" and outcome(tab) == "Loss"

  toggle_tick(tab, "United")
  toggle_tick(tab, "Friendly")
  tab.click("Next")
  expect caption(tab) == "3 of 3 · City, possession 2"
  toggle_tick(tab, "Rovers")
  expect caption(tab) == "1 of 2 · City, possession 1"
}
