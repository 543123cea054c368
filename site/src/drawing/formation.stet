// Where each player stands. The team attacks up the page.
import ../rules/one_match { Placement }
import ../rules/possession { Shirt }
import ./geometry { Arc, Point }

pub const pitch_width = 680.0
pub const pitch_height = 860.0
pub const player_radius = 23.0

// A finger needs a larger target than the disc.
pub const reach_radius = 38.0

// Where a player's center can be, which keeps them inside the lines.
const margin = 45
const most_across = 635
const most_down = 795

pub type Formation { pub readonly spots: Map<Shirt, Point> }

// Those whom the coach has placed stand there. The rest come on in the order that they appear, and
// make way for whoever is there already, so that a newcomer only moves anyone by having a place.
pub fn Formation.new(shirts: [Shirt], placements: [Placement] = []) -> Formation {
  // A player stands at the last place that they were given, whoever else is there.
  claim every at, placed in placements {
    not shirts.has(placed.shirt)
      or not is_last_place(at, placements)
      or identical(result.spots.get(placed.shirt), some(point_of(placed)))
  }

  playing = Set.of(shirts)
  places = places_of(playing, placements)
  var spots = Map<Shirt, Point>(), taken = places.values(), spares_taken = 0
  for shirt in playing {
    invariant every other, place in places {
      _rest.has(other) or identical(spots.get(other), some(place))
    }

    own = usual_spot(shirt) else spare_spot(spares_taken)
    if usual_spot(shirt) is none { spares_taken += 1 }
    spots[shirt] = places.get(shirt) else free_spot_near(own, taken)
    if not places.has(shirt) { taken.push(spots[shirt]) }
  }

  Formation { spots }
}

spec fn is_last_place(at: Int, placements: [Placement]) -> Bool {
  require 0 <= at < placements.size

  every later in at + 1..placements.size { placements[later].shirt != placements[at].shirt }
}

fn places_of(playing: Set<Shirt>, placements: [Placement]) -> Map<Shirt, Point> {
  var places = Map<Shirt, Point>()
  for done, placed in placements {
    invariant every shirt, _ in places { playing.has(shirt) }
    invariant every at, earlier in placements[..done] {
      not playing.has(earlier.shirt)
        or not is_last_place(at, placements)
        or identical(places.get(earlier.shirt), some(point_of(earlier)))
    }

    if playing.has(placed.shirt) { places[placed.shirt] = point_of(placed) }
  }

  places
}

// The same, with one player carried somewhere else. Nobody makes way for them.
pub fn Formation.carrying(self, carried: Placement) -> Formation {
  var spots = copy @spots
  if spots.has(carried.shirt) { spots[carried.shirt] = point_of(carried) }
  Formation { spots }
}

// Someone who steps aside leaves this much between the centers, so that the rings don't touch.
const elbow_room = 2.0 * player_radius + 4.0

fn is_clear(spot: Point, taken: [Point], gap: F64) -> Bool {
  taken.all(other => other.distance(spot) >= gap)
}

// Free spots are looked for on a grid with this much between its lines.
const grid_step = 10

// It's worth walking this much further to keep each disc out of the other's reach.
const worthwhile_detour = 40.0

// The grid has 60 spots across and 76 down, which is 4,560. A player rules out those within
// `elbow_room`, a circle with a radius of 5 steps. That holds about 79, and always under 90, so 50
// players can't rule them all out. If there's no free spot, this gives `own`.
fn free_spot_near(own: Point, taken: [Point]) -> Point {
  if is_clear(own, taken, 2.0 * player_radius) { return own }

  var best = own, least_cost = pitch_width + pitch_height
  for y in margin..=most_down by grid_step {
    for x in margin..=most_across by grid_step {
      spot = Point(F64(x), F64(y))
      walk = own.distance(spot)
      if walk >= least_cost or not is_clear(spot, taken, elbow_room) { continue }

      is_out_of_reach = is_clear(spot, taken, player_radius + reach_radius)
      cost = if is_out_of_reach { walk } else { walk + worthwhile_detour }
      if cost < least_cost { (best, least_cost) = (spot, cost) }
    }
  }

  best
}

pub fn placement_at(shirt: Shirt, point: Point) -> Placement {
  Placement {
    shirt,
    x: point.x.to_int_clamped(margin, most_across),
    y: point.y.to_int_clamped(margin, most_down),
  }
}

fn point_of(placed: Placement) -> Point { Point(F64(placed.x), F64(placed.y)) }

pub fn Formation.spot(self, shirt: Shirt) -> Point {
  @spots.get(shirt) else panic("this shirt isn't on the pitch")
}

pub fn Formation.spots_of(self, shirts: [Shirt]) -> List<Point> {
  shirts.map(shirt => @spot(shirt))
}

pub fn Formation.arc(self, from: Shirt, to: Shirt) -> Arc {
  Arc { from: @spot(from), to: @spot(to) }
}

// The traditional numbering of a 4-3-3.
table usual_spot(shirt: Shirt) -> Point? {
  1    => Point(340.0, 780.0)
  2    => Point(585.0, 580.0)
  3    => Point(95.0, 580.0)
  4    => Point(445.0, 665.0)
  5    => Point(235.0, 665.0)
  6    => Point(340.0, 525.0)
  7    => Point(580.0, 225.0)
  8    => Point(460.0, 385.0)
  9    => Point(340.0, 170.0)
  10   => Point(225.0, 365.0)
  11   => Point(100.0, 225.0)
  else => none
}

const gaps: List<Point> = [
  Point(595.0, 410.0), Point(85.0, 410.0), Point(340.0, 295.0), Point(480.0, 115.0),
  Point(200.0, 115.0), Point(570.0, 740.0), Point(110.0, 740.0), Point(475.0, 530.0),
  Point(205.0, 520.0), Point(455.0, 250.0), Point(225.0, 240.0), Point(340.0, 660.0),
  Point(340.0, 415.0), Point(595.0, 100.0), Point(85.0, 100.0),
]

// Other numbers fill the gaps. Past those, steps of irrational length scatter them evenly.
fn spare_spot(index: Int) -> Point {
  gaps.get(index) else {
    (across, down) = (F64(index) * 0.754_877_7, F64(index) * 0.569_840_3)
    Point(60.0 + 560.0 * (across - across.floor()), 70.0 + 720.0 * (down - down.floor()))
  }
}

test "a hundred players each get their own spot on the pitch" {
  spots = Formation(List.filled_by(100, shirt => Shirt(shirt))).spots.values()
  expect Set.of(spots.map(spot => spot.svg())).size == 100
  expect spots.all(spot => 0.0 < spot.x < pitch_width and 0.0 < spot.y < pitch_height)
}

test "newcomers move nobody" (early: List<Shirt>, late: List<Shirt>) {
  (before, after) = (Formation(early), Formation(early + late))
  expect after.spots_of(early) == before.spots_of(early)
}
