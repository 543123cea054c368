// A clear sheet over the whole page, across which combinations fly from the pitch to their rows.
import ../drawing/geometry { dots_path }
import ../state/peel

pub view Sky() {
  <svg id="sky" aria-hidden="true">
    for index, piece in peel.pieces key index {
      if piece.is_aloft(peel.progress) {
        <g class="piece" class.scoring={piece.is_scoring}>
          <path d={piece.path(peel.progress)}/>
          <path class="dots" d={dots_path(piece.stops(peel.progress))}/>
        </g>
      }
    }
  </svg>
}
