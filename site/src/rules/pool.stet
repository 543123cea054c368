// The season is its matches laid end to end, so every rule for one match holds for it too.
import ./possession { Possession }
import ./season { Match, Placement }

pub fn possessions_in(matches: [Match]) -> List<Possession> {
  matches.flat_map(listed => listed.possessions)
}

// A later place overrides an earlier one, so a player ends up at the newest match's.
pub fn placements_in(matches: [Match]) -> List<Placement> {
  matches.flat_map(listed => listed.placements)
}

// A position among the matches, and a position among that one's possessions.
pub data Source { match_at: Int, possession_at: Int }

// Where one of `possessions_in(matches)` came from.
pub fn source_of(possession: Int, matches: [Match]) -> Source? {
  var earlier = 0
  for match_at, listed in matches {
    if earlier <= possession < earlier + listed.possessions.size {
      return Source { match_at, possession_at: possession - earlier }
    }

    earlier += listed.possessions.size
  }

  none
}

test "a possession is traced to its match, past any that are empty" {
  play = Possession { shirts: [4], ending: :loss }
  matches =
    [0, 2, 0, 1].map(size => Match { id: 7, name: "", possessions: [copy play].repeat(size) })
  expect [-1, 0, 1, 2, 3].map(
    at => source_of(at, matches).map(it => (it.match_at, it.possession_at))
  ) == [none, (1, 0), (1, 1), (3, 0), none]
}
