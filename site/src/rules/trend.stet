// How one shape fared in each match, which shows whether it's catching on.
import ./combination { find_all }
import ./row { Rate, rate_of }
import ./season { Match }
import ./shape { Shape }
import ./totals { totals_of }

// `passes` counts all of the match's, in any shape or none.
pub data Tally { match_id: Int, name: Text, rate: Rate, passes: Int }

pub fn tallies_of(shape: Shape, matches: [Match]) -> List<Tally> {
  matches.map(listed => Tally {
    match_id: listed.id,
    name: listed.name,
    rate: rate_of(find_all(listed.possessions).filter(found => found.shape() == shape)),
    passes: totals_of(listed.possessions).passes,
  })
}

// Unlike a shot rate, this may round to 0 or 100.
pub fn Tally.per_100_passes(self) -> Int? {
  if @passes <= 0 { return none }
  (200 * @rate.played + @passes) / (2 * @passes)
}

test "the times played per 100 passes go to the nearest whole number, and a half goes up" {
  (played, passes, rounded) =
    each((1, 6, 17), (1, 8, 13), (1, 3, 33), (1, 200, 1), (1, 201, 0), (0, 5, 0))
  tally = Tally { match_id: 2, name: "Rovers", rate: Rate { shots: 0, played }, passes }
  expect tally.per_100_passes() == rounded
  expect Tally { ..tally, passes: 0 }.per_100_passes() is none
}
