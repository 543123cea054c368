// Steps and questions that the page tests share.
import json
import test_tabs { BrowserTab, css, open_blank_tab, role }
import ./drawing/geometry { Point }
import ./rules/notation
import ./rules/one_match { Match }
import ./rules/save { Save }

// Opens the page with one saved match, which has these lines.
pub fn open_with(lines: Str, on_phone: Bool = false) -> BrowserTab {
  open_saved(rovers_with(lines), on_phone: on_phone)
}

pub fn match_of(id: Int, name: Str, lines: Str) -> Match {
  Match { id, name, possessions: notation.parse_lines(lines) }
}

// A version of the match that `open_with` opens.
pub fn rovers_with(lines: Str) -> Match { match_of(7, "Rovers", lines) }

// It goes where earlier versions saved, since a test can't write to :unsent before the page opens.
fn open_stored(text: Str, on_phone: Bool) -> BrowserTab {
  tab = open_blank_tab()
  if on_phone {
    tab.resize(390, 800)
    tab.add_touch_screen()
  }

  tab.store(:local, "season", text)
  tab.visit("/")
  tab
}

pub fn open_saved(only: Match, on_phone: Bool = false) -> BrowserTab {
  open_stored(`{"matches":[` + json.encode(only) + `],"open":0,"next_id":8}`, on_phone)
}

// Each match's name and lines.
pub const four_matches: List<(Text, Text)> = [
  ("Rovers", "4 8 4 shot\n6 8 10 6 goal\n7 9 loss"),
  ("City", "7 9 7 loss\n4 8 4 shot\n2 3 5 loss\n5 3 2 loss"),
  ("United", "2 3 5 2 shot\n4 5 6 7 loss"),
  ("Friendly", ""),
]

pub const rovers_and_city: List<(Text, Text)> = [("Rovers", "4 8 shot"), ("City", "7 9 loss")]

// Saves the sample and then these matches, and opens the newest.
pub fn open_matches(played: [(Text, Text)], on_phone: Bool = false) -> BrowserTab {
  var saved = Save.with_sample()
  for (name, lines) in played {
    saved.apply(saved.last_used_match().id, :start(name))
    saved.apply(saved.last_used_match().id, :rewrite(notation.parse_lines(lines)))
  }

  open_stored(json.encode(saved), on_phone)
}

pub fn open_season(played: [(Text, Text)] = four_matches, on_phone: Bool = false) -> BrowserTab {
  tab = open_matches(played, on_phone: on_phone)
  switch_match(tab, "Season")
  tab
}

pub fn stored_save(tab: BrowserTab) -> Save {
  json.decode<Save>(tab.stored(:unsent, "season") else panic("nothing is saved"))
}

// Saves just these matches, as another tab would that had the one at `open` open. Unless
// `is_heard`, the browser hasn't yet told this tab.
pub fn save_elsewhere(
  tab: BrowserTab,
  matches: List<Match>,
  open: Int = 0,
  is_heard: Bool = false,
) {
  next_id = 1 + (matches.map(listed => listed.id).max() else panic("a save needs a match"))
  text = `{"matches":` + json.encode(matches) + `,"open":` + "{open}" + `,"next_id":` + "{next_id}}"
  tab.store(:unsent, "season", text, is_heard: is_heard)
}

// Each field that takes possessions: what opens it, its label, and the button that saves it.
pub const possession_fields: List<(Text, Text, Text)> = [
  ("Add a possession", "Add a possession", "Shot"),
  ("Correct possession 1", "Possession 1", "Save possession 1"),
  ("Edit as text", "All possessions", "Save"),
]

pub fn enter(tab: BrowserTab, line: Str) {
  tab.type("Add a possession", line)
  tab.press("enter")
}

// A test can only drag text that's on the page. So this picks it up in Edit as text, and cancels
// that on the way to the field.
pub fn drop_text(tab: BrowserTab, field: Str, text: Str) {
  tab.click("Edit as text")
  tab.type("All possessions", "")
  tab.paste("All possessions", text)
  tab.press("ctrl+a")
  tab.point_at("All possessions", 48.0, 18.0)
  tab.pointer_down()
  tab.point_at("All possessions", 200.0, 30.0)
  tab.fire_event("Cancel", "click")
  for x in [20.0, 30.0] { tab.point_at(field, x, 10.0) }
  tab.pointer_up()
}

pub fn start_match(tab: BrowserTab, name: Str) {
  tab.click("New match")
  tab.type("Name of the match", name)
  tab.press("enter")
}

pub fn open_menu(tab: BrowserTab) { tab.click(css("button[aria-label^='Match: ']")) }

pub fn switch_match(tab: BrowserTab, name: Str) {
  open_menu(tab)
  tab.click(role(:menuitemradio, name))
}

pub fn delete_match(tab: BrowserTab) {
  open_menu(tab)
  tab.click("Delete this match")
  tab.click("Delete")
}

// Chooses the player, and types their new number without confirming it.
pub fn type_number(tab: BrowserTab, shirt: Int, typed: Str) {
  if tab.attribute("Player {shirt}", "aria-pressed") != "true" { tab.click("Player {shirt}") }
  tab.click("Change number")
  tab.type("New number", typed)
}

pub fn change_number(tab: BrowserTab, shirt: Int, typed: Str) {
  type_number(tab, shirt, typed)
  tab.press("enter")
}

pub fn toggle_tick(tab: BrowserTab, name: Str) { tab.click(role(:checkbox, name)) }

// Possessions, passes, shots and goals.
pub fn totals(tab: BrowserTab) -> Text { tab.texts(css(".total dd")).join(" ") }

// The name on the match menu, and the totals.
pub fn shown(tab: BrowserTab) -> Text { "{tab.texts(css("header .name")).join("")}: {totals(tab)}" }

// How many sparks the web draws on a link such as "4>8".
pub fn sparks(tab: BrowserTab, link: Str) -> Text? {
  tab.attribute(css(".thread[data-link='{link}'] .sparks"), "pathLength")
}

pub fn logged(tab: BrowserTab) -> List<Text> { tab.texts(css(".log .chain")) }

// The number of the player who's chosen, if anyone is.
pub fn chosen(tab: BrowserTab) -> List<Text> { tab.texts(css(".player[aria-pressed=true]")) }

// Each row of a table such as ".links", with spaces between its cells.
pub fn table_rows(tab: BrowserTab, selector: Str, columns: Int) -> List<Text> {
  tab.texts(css("{selector} td")).chunks(columns).list().map(row => row.join(" "))
}

// Each line of "Who passes to whom", such as "4 8 3" for three passes from 4 to 8.
pub fn links(tab: BrowserTab) -> List<Text> { table_rows(tab, ".links", 3) }

// Where a player is drawn, in the pitch's own units.
pub fn spot(tab: BrowserTab, shirt: Int) -> Point {
  drawn = tab.attribute("Player {shirt}", "transform") else panic("it has no place")
  numbers = drawn.strip_prefix("translate(")?.strip_suffix(")") else panic("it isn't a translation")
  [some(x), some(y)] =
    numbers.words().list().map(number => number.to_float()) else panic("it isn't a point")
  Point(x, y)
}

// Skips the peel, which needs a real browser's layout.
pub fn open_sorted(lines: Str) -> BrowserTab {
  tab = open_with(lines)
  tab.set_reduced_motion(true)
  tab.click("Sort into shapes")
  tab.set_reduced_motion(false)
  tab
}

// Where each arc of a drawn path ends, such as "340.0 525.0".
pub fn arc_ends(tab: BrowserTab, selector: Str) -> List<Text> {
  path = tab.attribute(css(selector), "d") else ""
  arcs = path.split('M').list().filter(arc => not arc.is_empty())
  arcs.map(arc => arc.words().list().last_items(2).map(word => Text(word)).join(" "))
}
