// Draws the clip that's being replayed on the pitch.
import ../drawing/clip { Clip }
import ../rules/shape { role_letter }
import ../state/replay
import ../state/team
import ./figures { Arrowhead }

pub view Kicks(clip: Clip) {
  for index, kick in clip.kicks key index {
    traveled = kick.traveled(replay.time)
    if traveled > 0.0 {
      <g class="kick {kick.phase.name}">
        <path class="halo" d={kick.arc.path_until(traveled)}/>
        <path class="line" d={kick.arc.path_until(traveled)}/>
        if traveled > 0.5 and kick.phase == :combination { <Arrowhead arc={kick.arc} scale={2.2}/> }
      </g>
    }
  }

  ball = clip.ball(replay.time)

  <circle class="ball" cx={ball.x} cy={ball.y} r="9"/>
}

// Tags each player with their letter in the shape, and says how the possession ended.
pub view Captions(clip: Clip) {
  for role, shirt in Set.of(clip.instance.shirts).keys() key role {
    <g class="role" data-shirt={shirt} transform="translate({team.lineup.spot(shirt).svg()})">
      <circle cx="-23" cy="-23" r="14"/>
      <text x="-23" y="-23">"{role_letter(role)}"</text>
    </g>
  }
  if replay.time >= clip.ends_at {
    <g
      class="outcome"
      class.scoring={clip.whole.ending.is_shot}
      transform="translate({clip.ball(clip.length()).svg()})"
    >
      <rect x="-42" y="28" width="84" height="32" rx="16"/>
      <text y="44">{clip.whole.ending.label}</text>
    </g>
  }
}
