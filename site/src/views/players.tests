import test_tabs { BrowserTab, css, open_tab }
import ../drawing/geometry { Point }
import ../helpers {
  change_number, chosen, delete_match, enter, logged, open_with, spot, start_match, switch_match,
  toggle_tick,
}

with test_tabs

// Moves the pointer to a point that's given in the pitch's own units.
fn point(tab: BrowserTab, x: F64, y: F64) {
  scale = tab.bounding_box(css("#pitch")).width / 680.0
  tab.point_at(css("#pitch"), x * scale, y * scale)
}

// Picks the player up, and holds them at a point of the pitch.
fn carry(tab: BrowserTab, shirt: Int, to: Point) {
  from = spot(tab, shirt)
  point(tab, from.x, from.y)
  tab.pointer_down()
  point(tab, to.x, to.y)
}

const right_wing = Point(580.0, 225.0)

test "a player whose spot is taken stands nearby, until it's free again" {
  set_time_limit(120s)
  tab = open_with("9 4 shot\n14 loss")
  carry(tab, 9, right_wing)
  tab.pointer_up()
  placed = spot(tab, 9)
  if each(true, false) { enter(tab, "4 7 s") } else { change_number(tab, 14, "7") }
  aside = spot(tab, 7)
  expect spot(tab, 9) == placed and 46.0 < aside.distance(placed) < 80.0
  for shirt in [9, 7] {
    point(tab, spot(tab, shirt).x, spot(tab, shirt).y)
    tab.pointer_down()
    tab.pointer_up()
    expect tab.attribute("Player {shirt}", "aria-pressed") == "true"
  }

  // Stepping aside isn't a step of its own.
  tab.click("Undo")
  expect not tab.is_visible("Player 7")
  tab.click("Redo")
  tab.reload()
  expect spot(tab, 9) == placed and spot(tab, 7) == aside
  switch_match(tab, "Season")
  expect spot(tab, 9) == placed and spot(tab, 7) == aside

  switch_match(tab, "Rovers")
  carry(tab, 9, Point(100.0, 500.0))
  expect spot(tab, 7) == aside
  tab.pointer_up()
  expect spot(tab, 7) == right_wing
}

test "nobody steps aside until a drag ends, and then only if they were never placed" {
  tab = open_with("9 7 shot")
  is_placed = each(true, false)
  if is_placed {
    for key in ["left", "right"] { tab.press_in("Player 7", key) }
  }

  carry(tab, 9, right_wing)
  expect spot(tab, 7) == right_wing
  tab.pointer_up()
  expect spot(tab, 9).distance(right_wing) < 2.0 and (spot(tab, 7) == right_wing) == is_placed
}

test "shirts 1 to 31, or to 40, are all clear of each other, around the usual eleven" {
  set_time_limit(120s)
  shirts = List.filled_by(each(31, 40), i => i + 1)
  tab = open_with(shirts.map(shirt => "{shirt}").join(" ") + " shot")
  spots = shirts.map(shirt => spot(tab, shirt))
  for i, here in spots { expect spots[..i].all(other => other.distance(here) >= 46.0) }
  expect spots[..11].map(here => "{here.x.to_fixed(0)},{here.y.to_fixed(0)}").join(" ")
    == "340,780 585,580 95,580 445,665 235,665 340,525 580,225 460,385 340,170 225,365 100,225"
}

test "a dragged player stays on the pitch, takes their links along, and is one step to undo" {
  tab = open_with("1 6 loss")
  point(tab, 340.0, 525.0)
  tab.pointer_down()
  point(tab, 200.0, 200.0)
  point(tab, 5.0, 5.0)
  tab.pointer_up()
  point(tab, 300.0, 300.0)
  expect spot(tab, 6) == Point(45.0, 45.0)
  expect (tab.attribute(css(".thread .line"), "d") else "").ends_with(" 45.0 45.0")
  expect tab.attribute("Player 6", "aria-pressed") == "false"

  tab.click("Undo")
  expect spot(tab, 6) == Point(340.0, 525.0) and tab.is_disabled("Undo")
  tab.click("Player 6")
  expect tab.attribute("Player 6", "aria-pressed") == "true" and tab.is_disabled("Undo")
}

test "the arrow keys move a player, who's still there after a reload" {
  tab = open_with("1 6 loss")
  tab.press_in("Player 6", "left")
  tab.press("up")
  tab.reload()
  expect spot(tab, 6) == Point(320.0, 505.0)
}

test "a finger drags a player, and doesn't scroll the page" {
  tab = open_with("1 6 loss", on_phone: true)
  tab.finger_down("Player 6", 20.0, 20.0)
  tab.finger_move(css("#pitch"), 170.0, 100.0)
  tab.finger_move(css("#pitch"), 2.0, 2.0)
  tab.finger_up()
  expect spot(tab, 6) == Point(45.0, 45.0)
}

// The pitch's units in one pixel of the screen.
fn units_a_pixel(tab: BrowserTab) -> F64 { 680.0 / tab.bounding_box(css("#pitch")).width }

// Lands a finger on player 4, slides it through points that are in pixels from there, and lifts it.
fn touch_four(tab: BrowserTab, path: [(F64, F64)]) {
  (from, scale) = (spot(tab, 4), units_a_pixel(tab))
  tab.finger_down(css("#pitch"), from.x / scale, from.y / scale)
  for (across, down) in path {
    tab.finger_move(css("#pitch"), from.x / scale + across, from.y / scale + down)
  }

  tab.finger_up()
}

test "a shaky tap chooses a player, and a longer slide only moves her" {
  tab = open_with("4 14 4 goal", on_phone: true)
  tab.resize(360, 800)
  usual = spot(tab, 4)
  is_tap = each(true, false)
  touch_four(tab, [(if is_tap { 8.0 } else { 30.0 }, 0.0)])
  expect tab.is_visible("Change number") == is_tap and (spot(tab, 4) == usual) == is_tap
  if not is_tap { tab.click("Undo") }
  expect spot(tab, 4) == usual and tab.is_disabled("Undo")
}

test "after a shaky tap, a mouse lets the player go, and the space bar chooses her again" {
  tab = open_with("4 14 4 goal", on_phone: true)
  tab.resize(360, 800)
  touch_four(tab, [(8.0, 0.0)])
  expect chosen(tab) == ["4"]
  tab.click("Player 4")
  expect chosen(tab).is_empty()
  tab.press_in("Player 4", "space")
  expect chosen(tab) == ["4"] and tab.is_disabled("Undo")
}

test "at any size, a finger taps just if it never goes over 10 pixels from where it landed" {
  set_time_limit(120s)
  (width, height) = each((320, 700), (700, 1400), (1280, 800), (2560, 1600))
  tab = open_with("4 14 4 goal", on_phone: true)
  tab.resize(width, height)
  paths: List<List<(F64, F64)>> = [
    [],
    [(9.5, 0.0)],
    [(-7.0, 7.0)],
    [(9.0, 0.0), (-9.0, 0.0), (0.0, -9.0)],
    [(0.0, -11.0)],
    [(-8.0, -8.0)],
    [(-40.0, 0.0), (-4.0, 0.0)],
  ]
  for path in paths {
    (from, was_chosen) = (spot(tab, 4), tab.attribute("Player 4", "aria-pressed"))
    touch_four(tab, path)
    is_tap = path.all(((across, down)) => across.hypot(down) <= 10.0)
    expect (tab.attribute("Player 4", "aria-pressed") != was_chosen) == is_tap
    expect (spot(tab, 4) == from) == is_tap
  }
}

test "a mouse drags once it has gone 8 of the pitch's units, at any size" {
  tab = open_with("4 14 4 goal")
  tab.resize(each(360, 1280), 800)
  (slide, is_click) = each((5.0, true), (11.0, false))
  from = spot(tab, 4)
  carry(tab, 4, from.moved(slide, 0.0))
  tab.pointer_up()
  expect tab.is_visible("Change number") == is_click and (spot(tab, 4) == from) == is_click
}

test "a long run of arrow keys leaves a deleted match within Undo's reach" {
  set_time_limit(180s)
  tab = open_with("4 8 shot")
  start_match(tab, "City")
  enter(tab, "1 6 loss")
  switch_match(tab, "Rovers")
  delete_match(tab)
  tab.focus("Player 6")
  for _ in 0..60 {
    tab.press("left")
    tab.press("right")
  }

  tab.press("up")
  expect spot(tab, 6) == Point(340.0, 505.0)
  tab.click("Undo")
  expect spot(tab, 6) == Point(340.0, 525.0)
  tab.click("Undo")
  expect tab.is_visible("Match: Rovers") and logged(tab) == ["4 8 shot"]
}

test "a run of arrow keys is one step, which only a change, Undo or Redo ends" {
  set_time_limit(120s)
  (between, ends_run) = each(
    ("nothing", false),
    ("a look at another match", false),
    ("a correction that changes nothing", false),
    ("another player", true),
    ("another match's player", true),
    ("a drag", true),
    ("a possession", true),
    ("another tab's possession", true),
    ("a look at the season", false),
    ("a tick", true),
    ("Undo", true),
    ("Redo", true),
  )
  tab = open_with("1 6 loss")
  start_match(tab, "City")
  enter(tab, "1 6 loss")
  for key in ["left", "up"] { tab.press_in("Player 6", key) }
  match between {
    "a look at another match" => for name in ["Rovers", "City"] { switch_match(tab, name) }
    "a correction that changes nothing" => {
      tab.click("Correct possession 1")
      tab.press("enter")
    }
    "another player" => tab.press_in("Player 1", "left")
    "another match's player" => switch_match(tab, "Rovers")
    "a drag" => tab.drag("Player 6", css("#pitch"))
    "a possession" => enter(tab, "4 8 shot")
    "another tab's possession" => enter(open_tab("/"), "4 8 shot")
    "a look at the season" | "a tick" => {
      switch_match(tab, "Season")
      if between == "a tick" { toggle_tick(tab, "Rovers") }
      tab.click("Open City")
    }
    "Undo" => tab.click("Undo")
    "Redo" => for button in ["Undo", "Redo"] { tab.click(button) }
    else => {}
  }

  (paused_at, possessions) = (spot(tab, 6), logged(tab))
  for key in ["up", "left"] { tab.press_in("Player 6", key) }
  ended_at = spot(tab, 6)
  tab.click("Undo")
  expect spot(tab, 6) == if ends_run { paused_at } else { Point(340.0, 525.0) }
  expect logged(tab) == possessions
  tab.click("Redo")
  expect spot(tab, 6) == ended_at
}
