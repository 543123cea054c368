// The little figure that stands for a shape, in a square that's `side` units wide.
import ../rules/shape { Shape }
import ./geometry { Point }

pub const side = 40.0
pub const figure_bend = 0.26

// A row draws no more than this, and says how many it left out.
pub const most_figures = 72

// Where each of the shape's players stands, in the order of their roles.
pub fn corners(shape: Shape) -> List<Point> {
  layout(shape.letters(), shape.player_count()).map(((x, y)) => Point(F64(x), F64(y)))
}

// Where the ball is at each touch.
pub fn stops(shape: Shape) -> List<Point> {
  places = corners(shape)
  shape.roles().map(role => places[role])
}

// Loops run clockwise, which makes their arcs bow outward.
table layout(letters: Str, players: Int) -> List<(Int, Int)> {
  _       | 2 => [(7, 32), (33, 8)]
  "ABC"   | _ => [(5, 31), (20, 9), (35, 31)]
  _       | 3 => [(5, 31), (20, 6), (35, 31)]
  "ABCDA" | _ => [(20, 36), (5, 20), (20, 4), (35, 20)]
  "ABCDB" | _ => [(4, 36), (18, 24), (15, 4), (36, 15)]
  "ABCAD" | _ => [(19, 23), (3, 10), (26, 4), (35, 36)]
  "ABCBD" | _ => [(4, 36), (20, 25), (20, 3), (36, 36)]
  _       | 4 => [(4, 33), (14, 7), (26, 33), (36, 7)]
  _       | _ => [(3, 32), (11, 8), (20, 32), (29, 8), (37, 32)]
}

test "a triangle's figure closes, and a chain's doesn't" {
  expect stops(shape.shape_of([6, 8, 10, 6])).map(stop => stop.svg())
    == ["5.0 31.0", "20.0 6.0", "35.0 31.0", "5.0 31.0"]
  expect stops(shape.shape_of([6, 8, 10])).map(stop => stop.svg())
    == ["5.0 31.0", "20.0 9.0", "35.0 31.0"]
}
