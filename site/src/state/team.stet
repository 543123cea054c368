// Where the players stand, and the one that's being dragged somewhere else.
import ../drawing/formation { Formation, placement_at }
import ../drawing/geometry { Point }
import ../rules/pool { placements_in }
import ../rules/possession { Shirt }
import ./matches

// A press has to travel this far over the pitch to be a drag, and not a shaky click.
const drag_threshold = 8.0

data Grip { shirt: Shirt, pointer: Int, start: Point, now: Point }

var grip: Grip? = none

// This stays true until the next press, so that the click at the end of a drag can be ignored.
pub var has_dragged = false

// The shirts of the possession that's being typed, who take the field at once.
pub var draft: List<Shirt> = []

live carried = if @grip is some(held) and @has_dragged and not matches.shows_season {
  some(placement_at(held.shirt, held.now))
} else {
  none
}

live shirts = Set.of(matches.possessions.flat_map(play => play.shirts)).keys()

live standing = Formation(@shirts + @draft, placements: placements_in(matches.counted))
pub live lineup = if @carried is some(placement) { @standing.carrying(placement) } else { @standing }

pub fn sketch(take typed: List<Shirt>) { @draft = typed }

pub fn pick_up(shirt: Shirt, pointer: Int) {
  spot = @lineup.spot(shirt)
  @grip = Grip { shirt, pointer, start: spot, now: spot }
  @has_dragged = false
}

pub fn drag(pointer: Int, across: F64, down: F64) {
  if edit @grip is some(held) and held.pointer == pointer {
    held.now = held.now.moved(across, down)
    if held.now.distance(held.start) > drag_threshold { @has_dragged = true }
  }
}

pub fn put_down(pointer: Int) {
  if @grip?.pointer != pointer { return }
  if @carried is some(placement) { matches.apply(:place(placement)) }
  let_go()
}

pub fn let_go() { @grip = none }

pub fn nudge(shirt: Shirt, across: F64, down: F64) {
  matches.nudge(placement_at(shirt, @lineup.spot(shirt).moved(across, down)))
}
