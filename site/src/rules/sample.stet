// A made-up match for the first visit. Its triangles tend to end in shots, while the return passes
// between its center backs tend to go nowhere.
import ./notation
import ./possession { Possession }

// A saved sample is known by its id, name and possessions, so changing any of them here would turn
// it into an ordinary match.
pub const id = 1
pub const name = "Sample match"
pub const possessions = read_notes()

const notes = """
  1 4 5 4 2 loss
  6 8 10 6 7 9 shot
  5 3 11 3 loss
  4 6 8 7 9 8 shot
  1 5 4 5 3 loss
  2 7 2 8 loss
  10 9 10 shot
  1 4 2 7 loss
  8 7 9 8 10 goal
  5 4 5 4 6 loss
  3 10 11 3 11 9 shot
  6 8 loss
  1 5 6 5 3 loss
  4 6 8 10 6 8 7 shot
  2 8 7 2 7 loss
  11 10 9 loss
  1 4 5 4 1 loss
  6 10 11 9 10 shot
  8 7 8 6 loss
  5 6 8 9 10 6 shot
  4 2 4 5 loss
  2 8 7 9 8 goal
  3 11 loss
  1 5 4 5 6 10 loss
  6 8 10 6 loss
  10 9 10 11 shot
  4 5 4 5 3 loss
  6 8 9 10 6 8 loss
  9 shot
  4 8 7 9 8 7 shot
  1 4 6 4 2 loss
  5 3 10 11 9 goal
  """

fn read_notes() -> List<Possession> {
  notation.parse_lines(notes) catch _ { panic("the sample has a mistake in it") }
}
