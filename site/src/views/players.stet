import ../state/matches
import ../state/spotlight

pub view Players() {
  for shirt, spot in matches.lineup.spots key shirt {
    <g
      class="player"
      role="button"
      tabindex="0"
      aria-label="Player {shirt}"
      aria-pressed={spotlight.player == shirt}
      on.click={spotlight.toggle(shirt)}
      on.keydown.enter={spotlight.toggle(shirt)}
      on.keydown.space.prevent={spotlight.toggle(shirt)}
      transform="translate({spot.svg()})"
    >
      <circle class="disc" r="23"/>
      <text>"{shirt}"</text>
    </g>
  }
}
