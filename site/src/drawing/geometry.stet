// Points, and the arcs that passes are drawn along. As in SVG, y grows downward.

pub data Point { x: F64, y: F64 }

pub fn Point.new(x: F64, y: F64) -> Point { Point { x, y } }

// The point that's `part` of the way to `goal`.
pub fn Point.toward(self, goal: Point, part: F64) -> Point {
  Point(@x + (goal.x - @x) * part, @y + (goal.y - @y) * part)
}

pub fn Point.moved(self, across: F64, down: F64) -> Point { Point(@x + across, @y + down) }
pub fn Point.distance(self, other: Point) -> F64 { (other.x - @x).hypot(other.y - @y) }
pub fn Point.svg(self) -> Text { "{@x.to_fixed(1)} {@y.to_fixed(1)}" }

// Runs from 0 to 1 as `part` does, but starts and stops gently.
pub fn ease(part: F64) -> F64 {
  within = part.clamp(0.0, 1.0)
  within * within * (3.0 - 2.0 * within)
}

pub const pitch_bend = 0.17

pub data Arc { from: Point, to: Point, bend: F64 = pitch_bend }

// Every arc bows to the passer's left, so a pass and its return never cover each other.
fn Arc.control(self) -> Point {
  middle = @from.toward(@to, 0.5)
  Point(middle.x + (@to.y - @from.y) * @bend, middle.y - (@to.x - @from.x) * @bend)
}

pub fn Arc.at(self, part: F64) -> Point {
  control = @control()
  @from.toward(control, part).toward(control.toward(@to, part), part)
}

pub fn Arc.path(self) -> Text { @path_until(1.0) }

pub fn Arc.path_until(self, part: F64) -> Text {
  "M{@from.svg()}Q{@from.toward(@control(), part).svg()} {@at(part).svg()}"
}

// The middle of the arc, which keeps at least `margin` from each end if there's room.
pub fn Arc.path_within(self, margin: F64) -> Text {
  cut = margin / max(@from.distance(@to), 2.0 * margin)
  control = @from.toward(@control(), cut).toward(@control().toward(@to, cut), 1.0 - cut)
  "M{@at(cut).svg()}Q{control.svg()} {@at(1.0 - cut).svg()}"
}

// The direction of the pass at its middle, in degrees.
pub fn Arc.heading(self) -> F64 { (@to.y - @from.y).atan2(@to.x - @from.x).to_degrees() }

// Joins the stops in order. A pass that's repeated bows further each time, so that all of them
// show.
pub fn arcs_through(stops: [Point], bend: F64) -> List<Arc> {
  var arcs = List<Arc>()
  for i in 1..stops.size {
    (from, to) = (stops[i - 1], stops[i])
    repeats = arcs.count(arc => arc.from == from and arc.to == to)
    arcs.push(Arc { from, to, bend: bend_after(repeats, bend) })
  }

  arcs
}

pub fn bend_after(repeats: Int, bend: F64) -> F64 { bend * (1.0 + 1.2 * F64(repeats).sqrt()) }

pub fn path_through(stops: [Point], bend: F64) -> Text {
  arcs_through(stops, bend).map(arc => arc.path()).join("")
}

// With round line caps, this path draws a dot at each point.
pub fn dots_path(points: [Point]) -> Text { points.map(point => "M{point.svg()}h0").join("") }

test "a repeated pass doesn't cover the first" {
  (west, east) = (Point(0.0, 0.0), Point(100.0, 0.0))
  middles = arcs_through([west, east, west, east], 0.2).map(arc => arc.at(0.5).svg())
  expect middles == ["50.0 -10.0", "50.0 10.0", "50.0 -22.0"]
}

test "a pass and its return bow to opposite sides" {
  (west, east) = (Point(0.0, 0.0), Point(100.0, 0.0))
  expect Arc { from: west, to: east }.path() == "M0.0 0.0Q50.0 -17.0 100.0 0.0"
  expect Arc { from: west, to: east }.at(0.5).svg() == "50.0 -8.5"
  expect Arc { from: east, to: west }.at(0.5).svg() == "50.0 8.5"
  expect Arc { from: east, to: west }.heading() == 180.0
}
