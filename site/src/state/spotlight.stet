// The player, if any, whose passes are picked out from the rest.
import ../rules/possession { Shirt }
import ./on_show
import ./this_tab

var picked: Shirt? = none

// A player can leave the match while they're picked, as when a typo is corrected.
pub live player = if on_show.possessions.any(play => play.shirts.any(shirt => shirt == @picked)) {
  @picked
} else {
  none
}

// Otherwise the spotlight would come back on by itself when they next played.
task forget_lost_player {
  run while @picked is not none and @player is none

  clear()
}

live shown_match = if this_tab.shows_season { none } else { some(this_tab.current.id) }

task clear_between_matches {
  restart on @shown_match

  clear()
}

pub fn toggle(shirt: Shirt) {
  @picked = if @picked == shirt { none } else { shirt }
}

pub fn choose(shirt: Shirt) { @picked = shirt }
pub fn clear() { @picked = none }

pub fn leaves_out(shirts: [Shirt]) -> Bool { @player is some(shirt) and not shirts.has(shirt) }
