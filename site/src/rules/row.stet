// Sorts combinations into a row for each shape that recurs, and counts the shots that followed.
import ./combination { Combination }
import ./possession { Shirt }
import ./shape { Shape, shape_of }

pub data Row { shape: Shape, instances: List<Combination> }

spec fn recurs(shape: Shape, combinations: [Combination]) -> Bool {
  combinations.count(found => shape_of(found.shirts) == shape) >= 2
}

spec fn has_row(rows: [Row], shape: Shape) -> Bool {
  any row in rows { row.shape == shape }
}

pub fn recurring(combinations: [Combination]) -> List<Row> {
  // A row holds every instance of its shape and nothing else, in the order of play.
  claim every row in result {
    row.instances == combinations.filter(found => shape_of(found.shirts) == row.shape)
  }

  // A shape has a row if it was played at least twice, and only then. It never has two.
  claim every row in result { row.instances.size >= 2 }
  claim every shape: Shape { not recurs(shape, combinations) or has_row(result, shape) }
  claim every i in 0..result.size {
    every j in 0..i { result[i].shape != result[j].shape }
  }

  var rows = List<Row>(), seen = Set<Shape>()
  for at, combination in combinations {
    invariant every found in combinations[..at] { seen.has(found.shape()) }
    invariant every row in rows { seen.has(row.shape) }
    invariant every met in seen { not recurs(met, combinations) or has_row(rows, met) }

    shape = combination.shape()
    if seen.has(shape) { continue }
    seen.add(shape)
    instances = combinations.filter(found => found.shape() == shape)
    if instances.size >= 2 { rows.push(Row { shape, instances }) }
  }

  rows
}

// Of some combinations, how many were followed by a shot before the ball was lost.
pub data Rate { shots: Int, played: Int }

pub fn rate_of(instances: [Combination]) -> Rate {
  claim result.played == instances.size
  claim result.shots == instances.count(found => found.ending != :loss)

  Rate { shots: instances.count(found => found.ending.is_shot), played: instances.size }
}

pub fn Rate.percent(self) -> Int {
  if @played == 0 { 0 } else { (200 * @shots + @played) / (2 * @played) }
}

pub fn Row.rate(self) -> Rate {
  claim result.played == @instances.size
  claim result.shots == @instances.count(found => found.ending != :loss)

  rate_of(@instances)
}

// Long possessions hold more combinations and may shoot more often, so a shape is compared only
// with others that have as many passes.
pub fn Row.rate_of_peers(self, combinations: [Combination]) -> Rate {
  touches = @shape.pass_count() + 1
  rate_of(combinations.filter(found => found.shirts.size == touches and found.shape() != @shape))
}

// The shots that came with no further pass.
pub fn Row.immediate_shots(self) -> Int {
  @instances.count(found => found.ending.is_shot and found.passes_after == 0)
}

pub fn Row.possession_count(self) -> Int { Set.of(@instances.map(found => found.possession)).size }

pub data Habit { shirts: List<Shirt>, times: Int }

// The players who played this shape together more than once, with the most frequent first.
pub fn Row.habits(self) -> List<Habit> {
  by_players = @instances.group_by(found => found.shirts)
  habits = by_players.map((shirts, instances) => Habit { shirts, times: instances.size })
  habits.filter(habit => habit.times > 1).sorted_by(habit => -habit.times)
}

pub table Order | label: Str {
  repeats       | "Most played"
  shots         | "Best shot rate"
}

pub fn ranked(rows: [Row], order: Order) -> List<Row> {
  claim is_permutation(result, rows)

  match order {
    :repeats => rows.sorted_by(row => (-row.instances.size, -row.rate().shots))
    :shots => rows.sorted_by(row => (-row.rate().percent(), -row.instances.size))
  }
}

// Of the shapes in which the ball comes back, the one that a shot followed the most times.
pub fn signature(rows: [Row]) -> Row? {
  rows
    .filter(row => row.shape.comes_back() and row.rate().shots > 0)
    .max_by(row => (row.rate().shots, row.rate().percent()))
}
