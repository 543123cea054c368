// How one shape fared in each match, which shows whether it's catching on.
import ./combination { find_all, times_among, times_in }
import ./one_match { Match }
import ./possession { Possession }
import ./rounding { nearest_whole }
import ./row { Rate, rate_of }
import ./shape { Shape }
import ./totals { totals_of }

// `passes` counts all of the match's, in any shape or none.
pub data Tally { match_id: Int, name: Text, rate: Rate, passes: Int }

pub fn tallies_of(shape: Shape, matches: [Match]) -> List<Tally> {
  // Every match has a line, in order, even if it never had the shape.
  claim result.size == matches.size
  claim every i, listed in matches {
    result[i].match_id == listed.id
      and result[i].name == listed.name
      and result[i].rate.played == listed.possessions.sum(play => times_in(play, shape, false))
      and result[i].rate.shots == listed.possessions.sum(play => times_in(play, shape, true))
      and result[i].passes == listed.possessions.sum(play => play.shirts.size - 1)
  }

  matches.map(listed => Tally {
    match_id: listed.id,
    name: listed.name,
    rate: rate_in(listed.possessions, shape),
    passes: totals_of(listed.possessions).passes,
  })
}

fn rate_in(possessions: [Possession], shape: Shape) -> Rate {
  claim result.played == possessions.sum(play => times_in(play, shape, false))
  claim result.shots == possessions.sum(play => times_in(play, shape, true))

  combinations = find_all(possessions)
  rate = rate_of(combinations.filter(found => found.shape() == shape))
  prove rate.played == times_among(combinations, shape, false)
  prove rate.shots == times_among(combinations, shape, true)
  rate
}

// Unlike a shot rate, this may round to 0 or 100.
pub fn Tally.per_100_passes(self) -> Int? {
  claim (result is none) == (@passes <= 0)

  // It's the nearest whole number, and a half rounds up.
  claim if result is some(often) {
    -@passes < 2 * (often * @passes - 100 * @rate.played) <= @passes
  }

  if @passes <= 0 { return none }
  nearest_whole(100 * @rate.played, @passes)
}

test "the times played per 100 passes go to the nearest whole number, and a half goes up" {
  (played, passes, rounded) =
    each((1, 6, 17), (1, 8, 13), (1, 3, 33), (1, 200, 1), (1, 201, 0), (0, 5, 0))
  tally = Tally { match_id: 2, name: "Rovers", rate: Rate { shots: 0, played }, passes }
  expect tally.per_100_passes() == rounded
  expect Tally { ..tally, passes: 0 }.per_100_passes() is none
}
