// Every test of full storage. What a tab couldn't save goes with its next change, beside what other
// tabs saved meanwhile.
import random
import test_tabs { BrowserTab, css, open_tab, role }
import ./helpers {
  change_number, delete_match, enter, logged, open_menu, open_with, possession_fields, rovers_with,
  save_elsewhere, shown, start_match, stored_save, switch_match, toggle_tick,
}
import ./rules/notation
import ./rules/one_match { Match }

with test_tabs

// Rovers is 4 8 shot, City is 7 9 loss, and both tabs show City.
fn open_two() -> (BrowserTab, BrowserTab) {
  first = open_with("4 8 shot")
  start_match(first, "City")
  enter(first, "7 9 loss")
  (first, open_tab("/"))
}

fn while_full(tab: BrowserTab, steps: fn()) {
  tab.set_storage_full(true)
  steps()
  tab.set_storage_full(false)
}

fn says_unsaved(tab: BrowserTab) -> Bool {
  tab.texts(role(:alert)).any(alert => alert.contains("be saved"))
}

// Each saved match's name and lines, such as "City: 7 9 loss, 5 6 loss".
fn saved_matches(tab: BrowserTab) -> List<Text> {
  stored_save(tab).matches
    .map(listed => "{listed.name}: {listed.possessions.map(notation.write).join(", ")}")
}

test "a possession that can't be saved brings a warning, and is saved with the next" {
  tab = open_with("")
  tab.set_storage_full(true)
  enter(tab, "4 8 loss")
  expect tab.has_text(role(:alert), "couldn’t be saved")
  tab.set_storage_full(false)
  enter(tab, "7 9 goal")
  tab.reload()
  expect logged(tab) == ["7 9 goal", "4 8 loss"]
}

test "catching up keeps what a full browser couldn't save" {
  tab = open_with("")
  tab.set_storage_full(each(true, false))
  enter(tab, "1 loss")
  tab.set_storage_full(true)
  enter(tab, "2 loss")
  enter(tab, "3 loss")
  tab.click("Undo")
  expect logged(tab) == ["2 loss", "1 loss"]
}

test "a tab can start and open matches while the browser's storage is full" {
  tab = open_with("4 8 shot")
  tab.set_storage_full(true)
  start_match(tab, "City")
  enter(tab, "7 9 goal")
  expect shown(tab) == "City: 1 1 1 1"
  switch_match(tab, "Rovers")
  expect shown(tab) == "Rovers: 1 1 1 0"
}

test "a change that a full browser can't save is kept, and the browser asks before it's lost" {
  tab = open_with("4 14 shot")
  tab.set_storage_full(true)
  change_number(tab, 14, "7")
  expect logged(tab) == ["4 7 shot"]
  tab.reload()
  expect tab.browser_messages() == ["Leave site?"] and logged(tab) == ["4 14 shot"]
}

test "the browser asks before a possession from any field is lost to full storage" {
  (opener, field, button) = each(possession_fields)
  tab = open_with("4 8 shot")
  tab.set_storage_full(true)
  tab.click(opener)
  tab.type(field, "7 9 shot")
  tab.click(button)
  tab.reload()
  expect tab.browser_messages().has("Leave site?") and logged(tab) == ["4 8 shot"]
}

test "the next change saves what the tab hadn't, though another has opened or deleted a match" {
  set_time_limit(120s)
  (first, second) = open_two()
  while_full(first, () => enter(first, "3 4 5 s"))
  switch_match(second, "Rovers")
  is_deleted = each(false, true)
  if is_deleted { delete_match(second) }
  expect says_unsaved(first)

  enter(first, "5 6 l")
  expect not says_unsaved(first)
  first.reload()
  expect shown(first) == "City: 3 4 1 0" and first.browser_messages().is_empty()
  city = "City: 7 9 loss, 3 4 5 shot, 5 6 loss"
  expect saved_matches(first).join("; ")
    == if is_deleted { city } else { "Rovers: 4 8 shot; {city}" }
}

test "it keeps what the other tab added, and the two then follow each other" {
  set_time_limit(120s)
  (first, second) = open_two()
  while_full(first, () => enter(first, "3 4 5 s"))
  enter(second, "2 3 l")
  enter(first, "5 6 l")
  for tab in [first, second] {
    expect logged(tab) == ["5 6 loss", "3 4 5 shot", "2 3 loss", "7 9 loss"]
    expect shown(tab) == "City: 4 5 1 0" and not says_unsaved(tab)
  }

  enter(second, "1 g")
  expect shown(first) == "City: 5 5 2 1"
}

test "a number that another tab changes isn't changed in an unsaved possession, and makes no copy" {
  set_time_limit(120s)
  (first, second) = open_two()
  while_full(first, () => enter(first, "7 4 s"))
  change_number(second, 7, "6")
  enter(first, "5 6 l")
  for tab in [first, second] {
    expect logged(tab).reversed() == ["6 9 loss", "7 4 shot", "5 6 loss"]
    expect shown(tab) == "City: 3 3 1 0" and not says_unsaved(tab)
  }

  expect saved_matches(first) == ["Rovers: 4 8 shot", "City: 6 9 loss, 7 4 shot, 5 6 loss"]
}

test "a match that was started while storage was full is saved beside what another tab added" {
  set_time_limit(120s)
  (first, second) = open_two()
  while_full(first, () => {
    start_match(first, "Cup")
    enter(first, "3 4 s")
  })

  enter(second, "2 3 l")
  enter(first, "5 6 g")
  first.reload()
  expect shown(first) == "Cup: 2 2 2 1" and logged(first).reversed() == ["3 4 shot", "5 6 goal"]
  expect saved_matches(first)
    == ["Rovers: 4 8 shot", "City: 7 9 loss, 2 3 loss", "Cup: 3 4 shot, 5 6 goal"]
  switch_match(first, "Season")
  expect shown(first) == "Season: 5 5 3 1"
}

test "while storage stays full, the page keeps saying so, and the browser asks before it's left" {
  set_time_limit(120s)
  (first, _) = open_two()
  first.set_storage_full(true)
  enter(first, "3 4 5 s")
  if first.is_visible("Dismiss") { first.click("Dismiss") }
  expect says_unsaved(first)
  enter(first, "8 9 g")
  expect logged(first) == ["8 9 goal", "3 4 5 shot", "7 9 loss"] and says_unsaved(first)
  first.reload()
  expect first.browser_messages() == ["Leave site?"]
}

test "the warning stays in view on a phone, however far the page is scrolled" {
  tab = open_with("4 8 shot\n".repeat(9), on_phone: true)
  while_full(tab, () => tab.click("Remove possession 1"))
  expect tab.bounding_box(css("h1")).y < 0.0 and tab.bounding_box(role(:alert)).y == 0.0
}

test "any kind of change saves the rest, even if the tab hasn't heard the other's save" {
  set_time_limit(120s)
  tab = open_with("4 14 shot")
  while_full(tab, () => enter(tab, "3 s"))
  save_elsewhere(tab, [rovers_with("4 14 shot\n14 loss")], is_heard: each(true, false))
  step = each("renumber", "tick", "open")
  match step {
    "renumber" => change_number(tab, 14, "7")
    "tick" => {
      switch_match(tab, "Season")
      toggle_tick(tab, "Rovers")
    }
    else => switch_match(tab, "Rovers")
  }

  shirt = if step == "renumber" { 7 } else { 14 }
  expect saved_matches(tab) == ["Rovers: 4 {shirt} shot, {shirt} loss, 3 shot"]
  expect not says_unsaved(tab)
}

test "Undo takes back the change that saved the rest, but never reaches the other tab's" {
  set_time_limit(120s)
  (first, second) = open_two()
  while_full(first, () => enter(first, "3 4 5 s"))
  enter(second, "2 3 l")
  expect first.is_disabled("Undo") and not second.is_disabled("Undo")
  enter(first, "5 6 l")
  first.click("Undo")
  expect logged(second) == ["3 4 5 shot", "2 3 loss", "7 9 loss"] and first.is_disabled("Undo")
}

test "when two tabs' changes clash, both are kept, and the page says so" {
  set_time_limit(120s)
  (first, second) = open_two()
  while_full(first, () => change_number(first, 7, "6"))
  is_deleted = each(true, false)
  if is_deleted { delete_match(second) } else { change_number(second, 7, "8") }
  enter(first, "1 g")
  if is_deleted {
    expect saved_matches(first)[1..] == ["City: 6 9 loss, 1 goal"]
    expect first.is_visible("“City” was deleted in one tab and changed in another, so it’s kept.")
  } else {
    expect saved_matches(first)[1..] == ["City: 8 9 loss, 1 goal", "City (copy): 6 9 loss"]
    expect first.is_visible(
      "Another tab also changed “City”, so this tab’s version is kept as “City (copy)”."
        + " That’s unticked in the season."
    )
  }
}

test "two tabs that each start a match stay in their own, whether or not either could save it" {
  set_time_limit(120s)
  (first, second) = open_two()
  while_full(first, () => start_match(first, "Cup"))
  second.set_storage_full(each(true, false))
  start_match(second, "United")
  second.set_storage_full(false)
  enter(second, "2 l")
  enter(first, "1 g")
  expect saved_matches(first)[2..] == ["Cup: 1 goal", "United: 2 loss"]
  expect shown(first) == "Cup: 1 0 1 1" and shown(second) == "United: 1 0 0 0"
}

test "if the save is erased or damaged meanwhile, the tab saves all that it has" {
  tab = open_with("4 8 shot")
  enter(tab, "1 l")
  while_full(tab, () => enter(tab, "2 l"))
  damaged: Text? = each(none, some("null"))
  tab.store(:unsent, "season", damaged)
  enter(tab, "3 l")
  expect saved_matches(tab) == ["Rovers: 4 8 shot, 1 loss, 2 loss, 3 loss"]
  expect tab.stored(:unsent, "season.unread") == damaged
}

type Step = enter | correct | remove | move | start | open | delete | fill_or_free

// Entering is the likeliest, so that the others have something to harm.
const step_choices: List<Step> = [Step.enter, :enter, :enter, :fill_or_free].list() + Step.all

// A line that no other step enters, and the tab that it was entered in.
data Entry { line: Text, tab: Int }

fn lines_in(matches: [Match]) -> List<Text> {
  matches.flat_map(listed => listed.possessions.map(notation.write))
}

// Returns the lines that the coach saw and chose to be rid of, or none if the step couldn't be
// taken.
fn take_step(tab: BrowserTab, step: Step, turn: Int, line: Str) -> List<Text>? {
  before = logged(tab)
  if step is :correct | :remove | :move and before.is_empty() { return none }
  match step {
    :enter => enter(tab, line)
    :correct => {
      tab.click("Correct possession 1")
      tab.type("Possession 1", line)
      tab.press("enter")
    }
    :remove => tab.press_in("Remove possession 1", "enter")
    :move => tab.press_in("Player 4", if turn % 2 == 0 { "left" } else { "up" })
    :start => start_match(tab, "Week {turn}")
    :open => {
      open_menu(tab)
      names = tab.texts(role(:menuitemradio))[1..].list()
      tab.click(role(:menuitemradio, names[turn % names.size]))
    }
    :delete => delete_match(tab)
    :fill_or_free => return none
  }

  match step {
    :correct | :remove => before.last_items(1).list()
    :delete => before
    else => List<Text>()
  }
}

test "whatever two tabs do as storage fills and frees, a possession is saved or said not to be" {
  set_time_limit(240s)
  var dice = random.new(each(0..6))
  tabs = [open_with("4 8 shot"), open_tab("/")]
  enter(tabs[0], "4 9 shot")
  var wanted = ["4 8 shot", "4 9 shot"].map(line => Entry { line, tab: 0 })
  var ever_entered = wanted.map(entry => entry.line), is_full = false

  // At the end there's room, and each tab makes one more change.
  for turn in 0..32 {
    is_ending = turn >= 30
    at = if is_ending { turn % 2 } else { dice.below(2) }
    step = if is_ending { Step.enter } else { step_choices[dice.below(step_choices.size)] }
    is_full = not is_ending and is_full != (step == :fill_or_free)
    for tab in tabs { tab.set_storage_full(is_full) }

    line = "4 {10 + turn} loss"
    given_up = take_step(tabs[at], step, turn, line) else continue
    wanted.retain(entry => not given_up.has(entry.line))
    if step is :enter | :correct {
      wanted.push(Entry { line, tab: at })
      ever_entered.push(line)
    }

    if not is_full { expect not says_unsaved(tabs[at]) }
    saved = stored_save(tabs[at])
    for entry in wanted {
      expect lines_in(saved.matches).has(entry.line) or says_unsaved(tabs[entry.tab])
    }

    // None is made up, or counted twice in the season.
    expect lines_in(saved.matches).all(kept => ever_entered.has(kept))
    counted = lines_in(saved.ticked_matches())
    expect Set.of(counted).size == counted.size
  }

  for tab in tabs { switch_match(tab, "Season") }
  expect shown(tabs[0]) == shown(tabs[1]) and not tabs.any(says_unsaved)
}
