// What the coach is doing to a player with a finger, the mouse or a key, and what comes of it.
import ../drawing/gesture { Gesture, Input }
import ./matches
import ./spotlight
import ./this_tab

var current = Gesture.idle

// The player who's being dragged, and where they are now. Nobody moves in the season.
pub live carried = if @current is :dragging(grip) and not this_tab.shows_season {
  some(grip.placement())
} else {
  none
}

pub fn hear(input: Input) {
  (next, outcome) = @current.after(input)
  @current = next
  match outcome {
    some(:toggle(shirt)) => spotlight.toggle(shirt)
    some(:place(placement)) => matches.apply(:place(placement))
    none => {}
  }
}
