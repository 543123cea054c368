// Where the players stand, and the one that's being dragged somewhere else.
import ../drawing/formation { Formation, placement_at }
import ../drawing/geometry { Point }
import ../rules/season { placements_in }
import ../rules/possession { Shirt }
import ./matches
import ./on_show
import ./spotlight
import ./this_tab

// A mouse has to travel this far over the pitch to drag, and a finger this far over the screen.
const drag_threshold = 8.0
const finger_threshold = 10.0

// `landed` is where a finger came down, in the screen's pixels.
data Grip { shirt: Shirt, pointer: Int, start: Point, now: Point, landed: Point? }

var grip: Grip? = none

// These outlast the grip, so that the click at the end of a drag or a tap can be ignored.
var has_dragged = false
var has_tapped = false

// The shirts of the possession that's being typed, who take the field at once.
pub var draft: List<Shirt> = []

live carried = if @grip is some(held) and @has_dragged and not this_tab.shows_season {
  some(placement_at(held.shirt, held.now))
} else {
  none
}

live shirts = Set.of(on_show.possessions.flat_map(play => play.shirts)).keys()

live standing = Formation(@shirts + @draft, placements: placements_in(on_show.matches))

pub live lineup = if @carried is some(placement) {
  @standing.carrying(placement)
} else {
  @standing
}

pub fn sketch(take typed: List<Shirt>) { @draft = typed }

fn on_screen(event: PointerEvent) -> Point { Point(event.client_x, event.client_y) }

pub fn pick_up(shirt: Shirt, event: PointerEvent) {
  spot = @lineup.spot(shirt)
  landed = if event.touch { some(on_screen(event)) } else { none }
  @grip = Grip { shirt, pointer: event.id, start: spot, now: spot, landed }
  @has_dragged = false
  @has_tapped = false
}

// `scale` is the number of the pitch's units in a pixel.
pub fn drag(event: PointerEvent, scale: F64) {
  if edit @grip is some(held) and held.pointer == event.id {
    held.now = held.now.moved(event.dx * scale, event.dy * scale)
    is_far = if held.landed is some(landed) {
      landed.distance(on_screen(event)) > finger_threshold
    } else {
      held.now.distance(held.start) > drag_threshold
    }

    if is_far { @has_dragged = true }
  }
}

pub fn put_down(pointer: Int) {
  held = @grip else return
  if held.pointer != pointer { return }
  if @carried is some(placement) { matches.apply(:place(placement)) }

  // A tap can't wait for its click, since a browser may send none if the finger slid.
  @has_tapped = held.landed is not none and not @has_dragged
  if @has_tapped { spotlight.toggle(held.shirt) }
  let_go()
}

// A click that no pointer made, such as a screen reader's, has a count of 0.
pub fn click(shirt: Shirt, count: Int) {
  if not @has_tapped and (count == 0 or not @has_dragged) { spotlight.toggle(shirt) }
  @has_tapped = false
}

pub fn let_go() { @grip = none }

pub fn nudge(shirt: Shirt, across: F64, down: F64) {
  matches.nudge(placement_at(shirt, @lineup.spot(shirt).moved(across, down)))
}
