// Pencils in the possession that's being typed.
import ../drawing/geometry { path_through, pitch_bend }
import ../state/team

pub view Draft() {
  if team.draft.is_empty() { return }

  stops = team.lineup.spots_of(team.draft)
  holder = stops[stops.size - 1]

  <g class="draft" fill="none" stroke="white" stroke-width="4" stroke-dasharray="9 7">
    <path d={path_through(stops, pitch_bend)}/>
    <circle cx={holder.x} cy={holder.y} r="33"/>
  </g>
}
