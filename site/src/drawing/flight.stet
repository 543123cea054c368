// How a combination peels off the web, and shrinks into its figure on the way to its row.
// Progress runs from 0, when everything is in the web, to 1, when everything has landed.
import ./figure { figure_bend }
import ./geometry { Point, ease, path_through, pitch_bend }

// The share of the whole peel that each piece spends in the air.
const time_aloft = 0.28

// `from` and `to` have a point for each touch.
pub data Piece { from: List<Point>, to: List<Point>, takeoff: F64, is_scoring: Bool }

// The top rows are the ones in view, so they get most of the time, and the rest leave in a flock.
pub fn takeoff(row: Int, column: Int) -> F64 {
  turn = F64(row) + F64(column) / 7.0
  (1.0 - time_aloft) * turn / (turn + 5.0)
}

pub fn has_landed(row: Int, column: Int, progress: F64) -> Bool {
  progress >= takeoff(row, column) + time_aloft
}

pub fn Piece.is_aloft(self, progress: F64) -> Bool { @takeoff < progress < @takeoff + time_aloft }

fn Piece.flown(self, progress: F64) -> F64 { ease((progress - @takeoff) / time_aloft) }

pub fn Piece.stops(self, progress: F64) -> List<Point> {
  List.filled_by(@from.size, touch => @from[touch].toward(@to[touch], @flown(progress)))
}

pub fn Piece.path(self, progress: F64) -> Text {
  path_through(@stops(progress), pitch_bend + (figure_bend - pitch_bend) * @flown(progress))
}

test "every figure starts in the web, and has landed by the end" (row: u8, column: u8) {
  expect not has_landed(row, column, 0.0) and has_landed(row, column, 1.0)
}

test "a piece flies from its players to its figure" {
  (from, to) = (Point(0.0, 0.0), Point(80.0, 40.0))
  piece = Piece { from: [from], to: [to], takeoff: 0.25, is_scoring: false }
  expect piece.stops(0.25) == [from] and piece.stops(1.0) == [to]
  expect piece.stops(0.39)[0].svg() == "40.0 20.0"
}
