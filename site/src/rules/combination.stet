// A combination is a run of two to four passes in a row, within one possession.
import ./possession { Ending, Possession, Shirt }
import ./shape { Shape, shape_of }

const fewest_touches = 3
const most_touches = 5

// `possession` is a position in the match, and `start` is a position in that possession's shirts.
pub data Combination {
  possession: Int,
  start: Int,
  shirts: List<Shirt>,
  passes_after: Int,
  ending: Ending,
}

pub fn Combination.shape(self) -> Shape { shape_of(@shirts) }

// The position just after its last touch.
pub fn Combination.end(self) -> Int { @start + @shirts.size }

spec fn is_part_of(found: Combination, whole: Possession) -> Bool {
  end = found.start + found.shirts.size
  0 <= found.start
    and end <= whole.shirts.size
    and found.shirts == whole.shirts[found.start..end]
    and found.passes_after == whole.shirts.size - end
    and found.ending == whole.ending
}

spec fn is_at(found: Combination, possession: Int, start: Int, touches: Int) -> Bool {
  found.possession == possession and found.start == start and found.shirts.size == touches
}

spec fn comes_before(a: Combination, b: Combination) -> Bool {
  if a.possession != b.possession { return a.possession < b.possession }
  if a.start != b.start { a.start < b.start } else { a.shirts.size < b.shirts.size }
}

pub spec fn is_counted(shirts: [Shirt], ending: Ending, shape: Shape, shots_only: Bool) -> Bool {
  shape_of(shirts) == shape and not (shots_only and ending == :loss)
}

// How many of these have the shape. With `shots_only`, they also have to have led to a shot.
pub spec fn times_among(combinations: [Combination], shape: Shape, shots_only: Bool) -> Int {
  combinations.count(found => is_counted(found.shirts, found.ending, shape, shots_only))
}

spec fn times_at(
  start: Int,
  touches: Int,
  whole: Possession,
  shape: Shape,
  shots_only: Bool,
) -> Int {
  if start < 0 or touches < 0 or start + touches > whole.shirts.size { return 0 }
  if is_counted(whole.shirts[start..start + touches], whole.ending, shape, shots_only) {
    1
  } else {
    0
  }
}

spec fn times_from(start: Int, whole: Possession, shape: Shape, shots_only: Bool) -> Int {
  times_at(start, 3, whole, shape, shots_only)
    + times_at(start, 4, whole, shape, shots_only)
    + times_at(start, 5, whole, shape, shots_only)
}

pub spec fn times_in(whole: Possession, shape: Shape, shots_only: Bool) -> Int {
  range_list(0, whole.shirts.size).sum(start => times_from(start, whole, shape, shots_only))
}

// Combinations may overlap, so 4 8 4 9 holds three: 4 8 4, 4 8 4 9 and 8 4 9.
pub fn find_all(possessions: [Possession]) -> List<Combination> {
  // A combination never stretches across two possessions, or takes another one's ending.
  claim every found in result {
    0 <= found.possession < possessions.size and is_part_of(found, possessions[found.possession])
  }

  // They're the runs of two to four passes, and none of those is missed.
  claim every found in result { 3 <= found.shirts.size <= 5 }
  claim every index in 0..possessions.size {
    every start in 0..possessions[index].shirts.size {
      every touches in 3..=5 {
        start + touches > possessions[index].shirts.size
          or any found in result { is_at(found, index, start, touches) }
      }
    }
  }

  // They're in the order of play, so none is listed twice.
  claim every i in 1..result.size { comes_before(result[i - 1], result[i]) }

  // What a possession adds to a shape's count doesn't depend on what it's listed with.
  claim every shape: Shape {
    every shots_only: Bool {
      times_among(result, shape, shots_only)
        == possessions.sum(whole => times_in(whole, shape, shots_only))
    }
  }

  var combinations = List<Combination>()
  for index, whole in possessions {
    invariant every shape: Shape {
      every shots_only: Bool {
        times_among(combinations, shape, shots_only)
          == possessions[..index].sum(done => times_in(done, shape, shots_only))
      }
    }

    spec before_whole = combinations
    for start in 0..whole.shirts.size {
      invariant every shape: Shape {
        every shots_only: Bool {
          times_among(combinations, shape, shots_only)
            == times_among(before_whole, shape, shots_only)
              + range_list(0, start).sum(at => times_from(at, whole, shape, shots_only))
        }
      }

      spec before_start = combinations
      for touches in fewest_touches..min(most_touches, whole.shirts.size - start) + 1 {
        invariant every shape: Shape {
          every shots_only: Bool {
            times_among(combinations, shape, shots_only)
              == times_among(before_start, shape, shots_only)
                + (if touches > 3 { times_at(start, 3, whole, shape, shots_only) } else { 0 })
                + (if touches > 4 { times_at(start, 4, whole, shape, shots_only) } else { 0 })
                + (if touches > 5 { times_at(start, 5, whole, shape, shots_only) } else { 0 })
          }
        }

        combinations.push(Combination {
          possession: index,
          start,
          shirts: whole.shirts[start..start + touches],
          passes_after: whole.shirts.size - start - touches,
          ending: whole.ending,
        })
      }
    }
  }

  combinations
}
