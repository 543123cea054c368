import random

// Up to 40 players in any order. Some are placed anywhere, and some on or near another's spot.
fn random_team(seed: u32) -> (List<Shirt>, List<Placement>) {
  var dice = random.new(seed), shirts = List.filled_by(45, shirt => Shirt(shirt))
  dice.shuffle(edit shirts)
  shirts.truncate(min(40, 1 + dice.below(60)))
  var placements = List<Placement>()
  for _ in 0..dice.below(50) {
    near = own_spots(shirts)[dice.below(shirts.size)]
    reach = [1, 60, 600][dice.below(3)]
    point = near.moved(F64(dice.below(2 * reach) - reach), F64(dice.below(2 * reach) - reach))
    placements.push(placement_at(Shirt(dice.below(45)), point))
  }

  (shirts, placements)
}

// Where each would stand if nobody were placed, or in the way.
fn own_spots(shirts: [Shirt]) -> List<Point> {
  spares = shirts.filter(shirt => not (1 <= shirt <= 11))
  shirts.map(shirt => if spares.find(shirt) is some(at) {
    spare_spot(at)
  } else {
    Formation([shirt]).spot(shirt)
  })
}

test "the placed stand where they were put, and the rest stand clear of everyone" (seed: u32) {
  (shirts, placements) = random_team(seed)
  lineup = Formation(shirts, placements: placements)
  expect lineup.spots.keys() == shirts
  for at, own in own_spots(shirts) {
    spot = lineup.spot(shirts[at])
    if placements.last_where(placed => placed.shirt == shirts[at]) is some(placed) {
      expect spot == Point(F64(placed.x), F64(placed.y))
      continue
    }

    others = lineup.spots_of(shirts.filter(shirt => shirt != shirts[at]))
    expect others.all(other => other.distance(spot) >= 46.0)

    // They only leave a spot that's taken, and then stay near it and inside the lines.
    expect spot == own or others.any(other => other.distance(own) < 46.0)
    expect spot.distance(own) < 200.0 and 45.0 <= spot.x <= 635.0 and 45.0 <= spot.y <= 795.0
  }
}

test "there's room for the fortieth, however the others are spread to fill the pitch" {
  gap = F64(each(60..130))
  placements = List.filled_by(39, i => {
    (row, column) = (F64(i / 6), F64(i % 6) + F64(i / 6 % 2) / 2.0)
    placement_at(Shirt(20 + i), Point(340.0 + (column - 2.0) * gap, 525.0 + (row - 4.0) * gap))
  })

  shirts = placements.map(placed => placed.shirt)
  lineup = Formation(shirts + [6], placements: placements)
  expect lineup.spots_of(shirts).all(other => other.distance(lineup.spot(6)) >= 46.0)
}
