// The one finding that's offered before the web is sorted.
import icons { Icon }
import ../rules/shape_names { name_of }
import ../rules/signature { Contender, Edge, measure, runner_up, signature, spell_extra_shots }
import ../state/sorting
import ./figures { Diagram }
import ./shape_report { open_report }

pub view Signature() {
  live contenders = measure(sorting.rows, sorting.combinations)

  if signature(@contenders) is some(winner) {
    <Card winner={winner} reason={why_it_won(winner, @contenders)}/>
  } else {
    <article class="no-signature">
      <h2>"No shape stands out yet"</h2>
      <p class="hint">
        "A signature move recurs, brings the ball back, and leads to a shot more often than other shapes with as many passes."
      </p>
    </article>
  }
}

view Card(winner: Contender, reason: Str) {
  (row, peers) = (winner.row, winner.peers)
  (rate, passes) = (row.rate(), row.shape.pass_count())
  extra = spell_extra_shots(winner.extra_shots())

  <article class="signature">
    <Diagram class="emblem" shape={row.shape}/>
    <div>
      <h2><small>"Signature move "</small>{name_of(row.shape)}</h2>
      <p class="hint">
        "A shot followed "
        <b>"{rate.shots.with_commas()} of {rate.played.with_commas()}"</b>
        " times, or "
        <strong>"{rate.percent()}%"</strong>
        if peers.played > 0 {
          ", against " <strong>"{peers.percent()}%"</strong>
          " for other {passes}-pass shapes. That’s {extra}, beyond what their rate would give."
        } else {
          ". No other {passes}-pass shape was played, so that’s {extra}."
        }
        " {reason}"
      </p>
      <button class="small" on.click={open_report(row.shape)}>
        <Icon name={icons.play}/>"Watch it"
      </button>
    </div>
  </article>
}

fn why_it_won(winner: Contender, contenders: [Contender]) -> Text {
  if runner_up(winner, contenders) is some(rival)
      and winner.edge_over(rival) is some(edge)
      and tie_break(edge) is some(reason) {
    return "{name_of(rival.row.shape)} has as many extra shots, but this one {reason}."
  }

  "No other recurring shape that brings the ball back has as many extra shots."
}

table tie_break(edge: Edge) -> Text? {
  :more_extra_shots => none
  :more_shots       => "led to more shots"
  :fewer_passes     => "takes fewer passes"
  :played_first     => "was played first"
}
