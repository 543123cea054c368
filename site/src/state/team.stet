// Where the players stand.
import ../drawing/formation { Formation, placement_at }
import ../rules/possession { Shirt }
import ../rules/season { placements_in }
import ./handling
import ./matches
import ./on_show

// The shirts of the possession that's being typed, who take the field at once.
pub var draft: List<Shirt> = []

live shirts = Set.of(on_show.possessions.flat_map(play => play.shirts)).keys()

live standing = Formation(@shirts + @draft, placements: placements_in(on_show.matches))

pub live lineup = if handling.carried is some(placement) {
  @standing.carrying(placement)
} else {
  @standing
}

pub fn sketch(take typed: List<Shirt>) { @draft = typed }

pub fn nudge(shirt: Shirt, across: F64, down: F64) {
  matches.nudge(placement_at(shirt, @lineup.spot(shirt).moved(across, down)))
}
