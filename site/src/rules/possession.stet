// A possession is the players who touched the ball, in order, and how it ended.
import json { Json }

pub type Shirt = Int where 0 <= it <= 99

// A goal is a shot that went in, so it counts wherever shots do.
pub table Ending | label: Str | is_shot: Bool {
  shot           | "Shot"     | true
  goal           | "Goal"     | true
  loss           | "Loss"     | false
}

pub data Possession { shirts: List<Shirt>, ending: Ending } where is_playable(shirts)

pub Ending is Json
pub Possession is Json

// Somebody had the ball, and nobody passed it to themselves.
pub fn is_playable(shirts: [Shirt]) -> Bool {
  for i in 1..shirts.size {
    if shirts[i - 1] == shirts[i] { return false }
  }

  not shirts.is_empty()
}

pub fn Possession.pass_count(self) -> Int { @shirts.size - 1 }
