// The one finding that's offered before the web is sorted.
import icons { Icon }
import ../rules/row
import ../rules/shape_names { name_of }
import ../state/sorting
import ./figures { Diagram }
import ./shape_report { open_report }

pub view Signature() {
  best = row.signature(sorting.rows) else return

  <article class="signature">
    <Diagram class="emblem" shape={best.shape}/>
    <div>
      <h2><small>"Signature move "</small>{name_of(best.shape)}</h2>
      <p class="hint">
        "A shot followed " <b>"{best.rate().shots} of {best.rate().played}"</b>
        " times, the highest count of any shape that brings the ball back."
      </p>
      <button class="small" on.click={open_report(best.shape)}>
        <Icon name={icons.play}/>"Watch it"
      </button>
    </div>
  </article>
}
