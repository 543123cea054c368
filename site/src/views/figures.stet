import ../drawing/figure { figure_bend }
import ../drawing/geometry { Arc, arcs_through, dots_path, path_through }
import ../rules/possession { Ending }
import ../rules/shape { Shape, role_letter }

// One instance of a shape, in the color of how its possession ended.
pub view Figure(shape: Shape, ending: Ending, ...svg) {
  <svg
    class="figure"
    class.scoring={ending.is_shot}
    viewBox="0 0 {figure.side} {figure.side}"
    aria-hidden="true"
    ...
  >
    <path d={path_through(figure.stops(shape), figure_bend)}/>
    <path class="dots" d={dots_path(figure.corners(shape))}/>
  </svg>
}

// The shape itself, with a letter for each player and an arrow on each pass.
pub view Diagram(shape: Shape, ...svg) {
  <svg class="diagram" viewBox="0 0 {figure.side} {figure.side}" aria-hidden="true" ...>
    for pass, arc in arcs_through(figure.stops(shape), figure_bend) key pass {
      <path d={arc.path()}/>
      <Arrowhead arc={arc} scale={0.4}/>
    }
    for role, corner in figure.corners(shape) key role {
      <circle cx={corner.x} cy={corner.y} r="4.8"/>
      <text x={corner.x} y={corner.y}>"{role_letter(role)}"</text>
    }
  </svg>
}

pub view Arrowhead(arc: Arc, scale: F64) {
  <polygon
    points="7,0 -5,5 -3,0 -5,-5"
    fill="currentColor"
    transform="translate({arc.at(0.5).svg()}) rotate({arc.heading()}) scale({scale})"
  />
}
