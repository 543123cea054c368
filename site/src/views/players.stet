// The players, who can be chosen for the spotlight, and moved by dragging or the arrow keys.
import ../drawing/formation { player_radius, reach_radius }
import ../drawing/geometry { Point }
import ../rules/possession { Shirt }
import ../state/spotlight
import ../state/team

table step_for(key: Str) -> (F64, F64)? {
  "ArrowLeft"  => (-20.0, 0.0)
  "ArrowRight" => (20.0, 0.0)
  "ArrowUp"    => (0.0, -20.0)
  "ArrowDown"  => (0.0, 20.0)
  else         => none
}

pub view Players() {
  for shirt, spot in team.lineup.spots key shirt { <Player shirt={shirt} spot={spot}/> }
}

view Player(shirt: Shirt, spot: Point) {
  fn press(event: KeyEvent) {
    if step_for(event.key) is some((across, down)) {
      team.nudge(shirt, across, down)
    } else if event.key is "Enter" | " " {
      spotlight.toggle(shirt)
    } else {
      return
    }

    event.prevent_default()
  }

  // The empty on.pointermove captures the pointer. Its moves bubble to the pitch, which knows the
  // scale.
  <g
    class="player"
    role="button"
    tabindex="0"
    aria-label="Player {shirt}"
    aria-pressed={spotlight.player == shirt}
    transform="translate({spot.svg()})"
    on.click={team.click(shirt, event.click_count)}
    on.keydown={press(event)}
    on.pointerdown={if event.button == 0 { team.pick_up(shirt, event) }}
    on.pointermove={}
    on.pointerup={team.put_down(event.id)}
    on.pointercancel={team.let_go()}
  >
    <circle class="reach" r={reach_radius}/>
    <circle class="disc" r={player_radius}/>
    <text>"{shirt}"</text>
  </g>
}
