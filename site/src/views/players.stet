// The players, who can be chosen for the spotlight, and moved by dragging or the arrow keys.
import ../drawing/formation { player_radius, reach_radius }
import ../drawing/geometry { Point }
import ../drawing/gesture { Grip, Origin }
import ../rules/possession { Shirt }
import ../state/handling
import ../state/spotlight
import ../state/team

table step_for(key: Str) -> (F64, F64)? {
  "ArrowLeft"  => (-20.0, 0.0)
  "ArrowRight" => (20.0, 0.0)
  "ArrowUp"    => (0.0, -20.0)
  "ArrowDown"  => (0.0, 20.0)
  else         => none
}

fn on_screen(event: PointerEvent) -> Point { Point(event.client_x, event.client_y) }

// `scale` is the number of the pitch's units in a pixel.
pub fn follow_pointer(event: PointerEvent, scale: F64) {
  handling.hear(:move(event.id, Point(event.dx * scale, event.dy * scale), on_screen(event)))
}

pub view Players() {
  for shirt, spot in team.lineup.spots key shirt { <Player shirt={shirt} spot={spot}/> }
}

view Player(shirt: Shirt, spot: Point) {
  fn press(event: KeyEvent) {
    if step_for(event.key) is some((across, down)) {
      team.nudge(shirt, across, down)
    } else if event.key is "Enter" | " " {
      handling.hear(:key(shirt))
    } else {
      return
    }

    event.prevent_default()
  }

  fn pick_up(event: PointerEvent) {
    now = team.lineup.spot(shirt)
    origin = if event.touch { Origin.finger(on_screen(event)) } else { Origin.mouse(now) }
    handling.hear(:press(Grip { shirt, pointer: event.id, origin, now }))
  }

  // The empty on.pointermove captures the pointer. Its moves bubble to the pitch, which knows the
  // scale.
  <g
    class="player"
    role="button"
    tabindex="0"
    aria-label="Player {shirt}"
    aria-pressed={spotlight.player == shirt}
    transform="translate({spot.svg()})"
    on.click={handling.hear(:click(shirt, event.click_count))}
    on.keydown={press(event)}
    on.pointerdown={if event.button == 0 { pick_up(event) }}
    on.pointermove={}
    on.pointerup={handling.hear(:lift(event.id))}
    on.pointercancel={handling.hear(:cancel)}
  >
    <circle class="reach" r={reach_radius}/>
    <circle class="disc" r={player_radius}/>
    <text>"{shirt}"</text>
  </g>
}
