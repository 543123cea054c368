// The four numbers that sum up a match, or the season.
import ./possession { Possession }

pub data Totals { possessions: Int, passes: Int, shots: Int, goals: Int }

pub fn totals_of(played: [Possession]) -> Totals {
  claim result.possessions == played.size
  claim result.passes == played.sum(play => play.shirts.size - 1)
  claim result.shots == played.count(play => play.ending != :loss)
  claim result.goals == played.count(play => play.ending == :goal)

  Totals {
    possessions: played.size,
    passes: played.sum(play => play.pass_count()),
    shots: played.count(play => play.ending.is_shot),
    goals: played.count(play => play.ending == :goal),
  }
}
