// Plays the peel whenever the web is sorted, and plays it backward when it's woven again.
import page { Rect }
import ../drawing/figure { most_figures }
import ../drawing/flight { Piece, takeoff }
import ../drawing/formation { pitch_width }
import ../drawing/geometry { Point }
import ./motion
import ./sorting
import ./spotlight
import ./team
import ./this_tab

const seconds_to_peel = 4.2
const seconds_to_weave = 1.4

// A season fills every row, and flying them all stutters. Those past this many just appear.
const most_season_pieces = 300

pub var progress = 0.0
pub var pieces: List<Piece> = []

live destination = if sorting.is_sorted { 1.0 } else { 0.0 }

pub live shows_rows = sorting.is_sorted or @progress > 0.0

// A change of mind halfway turns the pieces around where they are. Choosing a player puts a note
// above the rows, which moves them.
task fly {
  restart on @destination, sorting.rows, spotlight.player

  if @progress != @destination and motion.is_welcome() {
    await next_draw()
    @pieces = measure_pieces()
    speed = if sorting.is_sorted { 1.0 / seconds_to_peel } else { -1.0 / seconds_to_weave }
    var frames = motion.Frames {}
    while @progress != @destination and not @pieces.is_empty() and sorting.chosen_row is none {
      seconds = await frames.next()
      @progress = (@progress + speed * seconds).clamp(0.0, 1.0)
    }
  }

  @progress = @destination
  @pieces = []
}

// The rows can be scrolled while pieces are on their way to them.
pub fn aim_again() {
  if not @pieces.is_empty() { @pieces = measure_pieces() }
}

// The browser lays out the rows, so each figure's place has to be read back from the page.
fn measure_pieces() -> List<Piece> {
  sky = page.rect("#sky") else return []
  pitch = page.rect("#pitch") else return []
  var measured = List<Piece>()
  for position, row in sorting.rows {
    if this_tab.shows_season and measured.size >= most_season_pieces { break }
    for column, instance in row.instances.first_items(most_figures) {
      slot = page.rect("#figure-{position}-{column}") else continue
      spots = team.lineup.spots_of(instance.shirts)
      measured.push(Piece {
        from: spots.map(spot => in_sky(spot, pitch_width, pitch, sky)),
        to: figure.stops(row.shape).map(stop => in_sky(stop, figure.side, slot, sky)),
        takeoff: takeoff(position, column),
        is_scoring: instance.ending.is_shot,
      })
    }
  }

  measured
}

// Converts a point of a drawing that's `units` wide, and fills `frame`, to pixels within the sky.
fn in_sky(point: Point, units: F64, frame: Rect, sky: Rect) -> Point {
  scale = frame.width / units
  Point(frame.x - sky.x + point.x * scale, frame.y - sky.y + point.y * scale)
}
