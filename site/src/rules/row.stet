// Sorts combinations into a row for each shape that recurs, and counts the shots that followed.
import ./combination { Combination }
import ./possession { Shirt }
import ./rounding { nearest_whole }
import ./shape { Shape, shape_of }

pub data Row { shape: Shape, instances: List<Combination> }

spec fn recurs(shape: Shape, combinations: [Combination]) -> Bool {
  combinations.count(found => shape_of(found.shirts) == shape) >= 2
}

spec fn has_row(rows: [Row], shape: Shape) -> Bool {
  any row in rows { row.shape == shape }
}

pub fn recurring(combinations: [Combination]) -> List<Row> {
  // A row holds every instance of its shape and nothing else, in the order of play.
  claim every row in result {
    row.instances == combinations.filter(found => shape_of(found.shirts) == row.shape)
  }

  // A shape has a row if it was played at least twice, and only then. It never has two.
  claim every row in result { row.instances.size >= 2 }
  claim every shape: Shape { not recurs(shape, combinations) or has_row(result, shape) }
  claim every i in 0..result.size {
    every j in 0..i { result[i].shape != result[j].shape }
  }

  by_shape = combinations.group_by(found => shape_of(found.shirts))
  var rows = List<Row>()
  for shape, instances in by_shape {
    if instances.size >= 2 { rows.push(Row { shape, instances }) }
  }

  rows
}

// Of some combinations, how many were followed by a shot before the ball was lost.
pub data Rate { shots: Int, played: Int } where 0 <= shots <= played

pub fn rate_of(instances: [Combination]) -> Rate {
  claim result.played == instances.size
  claim result.shots == instances.count(found => found.ending != :loss)

  Rate { shots: instances.count(found => found.ending.is_shot), played: instances.size }
}

pub fn Rate.percent(self) -> Int {
  // It's the nearest whole percent, and a half rounds up. The next rule may make that 1 or 99.
  claim if @played > 0 {
    -@played < 2 * (result * @played - 100 * @shots) <= @played
      or (result == 1 and 100 * @shots < @played)
      or (result == 99 and 100 * @shots > 99 * @played)
  }

  claim 0 <= result <= 100

  // A coach reads 0% as never and 100% as always.
  claim if @shots == 0 { result == 0 }
  claim if 0 < @shots == @played { result == 100 }
  claim if 0 < @shots < @played { 0 < result < 100 }

  if @shots == 0 { return 0 }
  if @shots == @played { return 100 }
  nearest_whole(100 * @shots, @played).clamp(1, 99)
}

pub fn Row.rate(self) -> Rate {
  claim result.played == @instances.size
  claim result.shots == @instances.count(found => found.ending != :loss)

  rate_of(@instances)
}

pub spec fn is_peer(found: Combination, shape: Shape) -> Bool {
  found.shirts.size - 1 == shape.pass_count() and shape_of(found.shirts) != shape
}

// Long possessions hold more combinations and may shoot more often, so a shape is compared only
// with others that have as many passes.
pub fn Row.rate_of_peers(self, combinations: [Combination]) -> Rate {
  claim result.played == combinations.count(found => is_peer(found, @shape))
  claim result.shots
    == combinations.count(found => is_peer(found, @shape) and found.ending != :loss)

  touches = @shape.pass_count() + 1
  rate_of(combinations.filter(found => found.shirts.size == touches and found.shape() != @shape))
}

// The shots that came with no further pass.
pub fn Row.immediate_shots(self) -> Int {
  claim result == @instances.count(found => found.ending != :loss and found.passes_after == 0)
  claim result <= @rate().shots

  @instances.count(found => found.ending.is_shot and found.passes_after == 0)
}

// Whether no earlier instance is from the same possession.
spec fn is_first_of_its_possession(instances: [Combination], at: Int) -> Bool {
  require 0 <= at < instances.size

  every earlier in 0..at { instances[earlier].possession != instances[at].possession }
}

pub fn Row.possession_count(self) -> Int {
  // Each possession counts once, however many instances it holds.
  claim result
    == range_list(0, @instances.size).count(at => is_first_of_its_possession(@instances, at))

  var seen = Set<Int>()
  for at, found in @instances {
    invariant every earlier in 0..at { seen.has(@instances[earlier].possession) }
    invariant every met in seen {
      any earlier in 0..at { @instances[earlier].possession == met }
    }

    invariant seen.size == range_list(0, at).count(i => is_first_of_its_possession(@instances, i))

    seen.add(found.possession)
  }

  seen.size
}

pub data Habit { shirts: List<Shirt>, times: Int }

spec fn times_played_by(shirts: [Shirt], row: Row) -> Int {
  row.instances.filter(found => found.shirts == shirts).size
}

// The players who played this shape together more than once, with the most frequent first.
pub fn Row.habits(self) -> List<Habit> {
  claim every habit in result {
    habit.times >= 2 and habit.times == times_played_by(habit.shirts, self)
  }

  claim every found in @instances {
    times_played_by(found.shirts, self) < 2 or any habit in result { habit.shirts == found.shirts }
  }

  claim result.all_distinct(habit => habit.shirts)
  claim every i in 1..result.size { result[i - 1].times >= result[i].times }

  by_players = @instances.group_by(found => found.shirts)
  habits = by_players.map((shirts, instances) => Habit { shirts, times: instances.size })
  habits.filter(habit => habit.times > 1).sorted_by(habit => -habit.times)
}

pub table Order | label: Str {
  repeats       | "Most played"
  shots         | "Best shot rate"
}

// Whether the page may list `upper` above `lower`.
spec fn may_precede(upper: Row, lower: Row, order: Order) -> Bool {
  if upper.shape.comes_back() != lower.shape.comes_back() { return upper.shape.comes_back() }

  (a, b) = (upper.rate(), lower.rate())
  match order {
    :repeats => a.played > b.played or (a.played == b.played and a.shots >= b.shots)
    :shots => a.percent() > b.percent() or (a.percent() == b.percent() and a.played >= b.played)
  }
}

// Plain chains are the most common shapes in any match, so they go last, and don't bury the rest.
pub fn ranked(rows: [Row], order: Order) -> List<Row> {
  claim is_permutation(result, rows)
  claim every i in 0..result.size {
    every j in 0..i { may_precede(result[j], result[i], order) }
  }

  match order {
    :repeats => rows.sorted_by(row => (row.is_chain(), -row.instances.size, -row.rate().shots))
    :shots => rows.sorted_by(row => (row.is_chain(), -row.rate().percent(), -row.instances.size))
  }
}

fn Row.is_chain(self) -> Bool { not @shape.comes_back() }
