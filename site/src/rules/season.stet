// All that's saved: the coach's matches, and which of them is open.
import json { Json }
import ./possession { Possession }
import ./sample

pub data Match { key id: Int, name: Text, possessions: List<Possession> = [] }

pub data Season { matches: List<Match>, open: Int, next_id: Int } where 0 <= open < matches.size

pub Match is Json
pub Season is Json

pub fn Season.with_sample() -> Season {
  first = Match { id: 1, name: "Sample match", possessions: sample.possessions() }
  Season { matches: [first], open: 0, next_id: 2 }
}

pub fn Season.open_match(self) -> Match { @matches[@open] }

// A change that names a possession also says what the person saw there.
pub type Change =
  | add(Possession)
  | correct(index: Int, seen: Possession, corrected: Possession)
  | remove(index: Int, seen: Possession)

// If another tab has put a different possession at the index, that one is left alone.
pub fn Season.apply(edit self, change: Change) {
  edit current = @matches[@open]
  match change {
    :add(possession) => current.possessions.push(possession)
    :correct(index, seen, corrected) => {
      if current.possessions.get(index) == seen { current.possessions[index] = corrected }
    }
    :remove(index, seen) => {
      if current.possessions.get(index) == seen { _ = current.possessions.remove(index) }
    }
  }
}

test "a change to a possession that's no longer there does nothing" {
  var season = Season.with_sample()
  stale = Possession { shirts: [77], ending: :loss }
  index = each(0, 500)
  season.apply(:remove(index, stale))
  season.apply(:correct(index, stale, stale))
  expect season == Season.with_sample()
}
