// A combination is a run of two to four passes in a row, within one possession.
import ./possession { Ending, Possession, Shirt }
import ./shape { Shape, shape_of }

const fewest_touches = 3
const most_touches = 5

// `possession` is a position in the match, and `start` is a position in that possession's shirts.
pub data Combination {
  possession: Int,
  start: Int,
  shirts: List<Shirt>,
  passes_after: Int,
  ending: Ending,
}

pub fn Combination.shape(self) -> Shape { shape_of(@shirts) }

// The position just after its last touch.
pub fn Combination.end(self) -> Int { @start + @shirts.size }

spec fn is_part_of(found: Combination, whole: Possession) -> Bool {
  end = found.start + found.shirts.size
  0 <= found.start
    and end <= whole.shirts.size
    and found.shirts == whole.shirts[found.start..end]
    and found.passes_after == whole.shirts.size - end
    and found.ending == whole.ending
}

spec fn is_at(found: Combination, possession: Int, start: Int, touches: Int) -> Bool {
  found.possession == possession and found.start == start and found.shirts.size == touches
}

spec fn comes_before(a: Combination, b: Combination) -> Bool {
  if a.possession != b.possession { return a.possession < b.possession }
  if a.start != b.start { a.start < b.start } else { a.shirts.size < b.shirts.size }
}

// Combinations may overlap, so 4 8 4 9 holds three: 4 8 4, 4 8 4 9 and 8 4 9.
pub fn find_all(possessions: [Possession]) -> List<Combination> {
  // A combination never stretches across two possessions, or takes another one's ending.
  claim every found in result {
    0 <= found.possession < possessions.size and is_part_of(found, possessions[found.possession])
  }

  // They're the runs of two to four passes, and none of those is missed.
  claim every found in result { 3 <= found.shirts.size <= 5 }
  claim every index in 0..possessions.size {
    every start in 0..possessions[index].shirts.size {
      every touches in 3..=5 {
        start + touches > possessions[index].shirts.size
          or any found in result { is_at(found, index, start, touches) }
      }
    }
  }

  // They're in the order of play, so none is listed twice.
  claim every i in 1..result.size { comes_before(result[i - 1], result[i]) }

  var combinations = List<Combination>()
  for index, whole in possessions {
    for start in 0..whole.shirts.size {
      for touches in fewest_touches..=min(most_touches, whole.shirts.size - start) {
        combinations.push(Combination {
          possession: index,
          start,
          shirts: whole.shirts[start..start + touches],
          passes_after: whole.shirts.size - start - touches,
          ending: whole.ending,
        })
      }
    }
  }

  combinations
}
