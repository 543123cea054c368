import ../state/matches

pub view Players() {
  for shirt, spot in matches.lineup.spots key shirt {
    <g class="player" transform="translate({spot.svg()})">
      <circle class="disc" r="23"/>
      <text>"{shirt}"</text>
    </g>
  }
}
