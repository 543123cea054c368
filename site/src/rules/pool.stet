// The season is its matches laid end to end, so every rule for one match holds for it too.
import ./possession { Possession }
import ./season { Match, Placement }

pub fn possessions_in(matches: [Match]) -> List<Possession> {
  matches.flat_map(listed => listed.possessions)
}

// A later place overrides an earlier one, so a player ends up at the newest match's.
pub fn placements_in(matches: [Match]) -> List<Placement> {
  matches.flat_map(listed => listed.placements)
}
