// A match: its possessions, where its players were put, and whether it's ticked for the season.
import json { Json }
import ./possession { Possession, Shirt }
import ./sample

// Where the coach has put a player, in the units of the pitch's drawing.
pub data Placement { shirt: Shirt, x: Int, y: Int }

pub data Match {
  key id: Int,
  name: Text,
  possessions: List<Possession> = [],
  placements: List<Placement> = [],
  // The coach has changed their own match back into a copy of the sample. It's optional so that
  // every other match is saved just as earlier versions saved it.
  is_lookalike: Bool? = none,
  // The coach has left it out of the season. It's optional for the same reason.
  is_unticked: Bool? = none,
}

pub Placement is Json
pub Match is Json

// Earlier versions let the coach change the sample, which made it a match of their own.
pub fn Match.is_sample(self) -> Bool {
  @id == sample.id
    and @name == sample.name
    and @possessions == sample.possessions
    and @is_lookalike != true
}

// `next` as the version that follows this one. A coach's own match never turns into the sample, so
// if `next` would pass for that, it's marked.
pub fn Match.followed_by(self, take next: Match) -> Match {
  claim result == Match { ..next, is_lookalike: result.is_lookalike }
  claim result.is_sample() == (@is_sample() and next.is_sample())

  if next.is_sample() and not @is_sample() { Match { ..next, is_lookalike: true } } else { next }
}

pub fn Match.is_ticked(self) -> Bool { @is_unticked != true }

pub fn Match.is_same_but_for_tick(self, other: Match) -> Bool {
  Match { ..self, is_unticked: other.is_unticked } == other
}
