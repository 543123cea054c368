// The sorted web: a row for each recurring shape, with a figure for each time that it was played.
import ../drawing/figure { most_figures }
import ../drawing/flight { has_landed }
import ../rules/combination { Combination }
import ../rules/row { Order, Row }
import ../rules/shape_names { name_of }
import ../state/peel
import ../state/sorting
import ../state/spotlight
import ./figures { Diagram, Figure }
import ./shape_report { open_report }
import ./spotlight_note { SpotlightNote }

pub view ShapeRows() {
  <header>
    <h2>"Recurring shapes"</h2>
    <div class="segmented" role="group" aria-label="Order">
      for order in Order.all {
        <button
          class="small"
          aria-pressed={sorting.order == order}
          on.click={sorting.rank_by(order)}
        >
          {order.label}
        </button>
      }
    </div>
  </header>
  if sorting.rows.is_empty() {
    <p class="empty">
      "Nothing repeats yet. A shape takes two to four passes, and appears here once it’s been played twice."
    </p>
  } else {
    <p class="hint">
      "One figure for each time it was played, by anyone. " <b>"Gold"</b>
      " means that the possession went on to a shot. Choose a row to replay it."
    </p>
    <SpotlightNote/>
    <Group title="The ball comes back" comes_back={true}/>
    <Group title="The ball moves on" comes_back={false}/>
  }
}

view Group(title: Str, comes_back: Bool) {
  if not sorting.rows.any(row => row.shape.comes_back() == comes_back) { return }

  <h3>{title}</h3>
  <ul>
    for position, row in sorting.rows key row.shape.letters() {
      if row.shape.comes_back() == comes_back { <ShapeRow position={position} row={row}/> }
    }
  </ul>
}

view ShapeRow(position: Int, row: Row) {
  <li
    class="shape"
    data-shape={row.shape.letters()}
    on.pointerenter={sorting.preview(row.shape)}
    on.pointerleave={sorting.preview(none)}
  >
    <Diagram class="emblem" shape={row.shape}/>
    <p class="title">
      <button
        id="shape-{position}"
        class="plain"
        aria-label="Replay {name_of(row.shape)}"
        on.click={open_report(row.shape)}
        on.focus={sorting.preview(row.shape)}
        on.blur={sorting.preview(none)}
      >
        {name_of(row.shape)}
      </button>
      <span class="muted">" ×{row.instances.size.with_commas()} "</span>
      <span class="hint rate">"shot followed " <b>"{row.rate().percent()}%"</b></span>
    </p>
    <div class="figures">
      for column, instance in row.instances.first_items(most_figures) key column {
        <Landing position={position} column={column} instance={instance}/>
      }
      if row.instances.size > most_figures {
        <span class="hint">"and {(row.instances.size - most_figures).with_commas()} more"</span>
      }
    </div>
  </li>
}

// This is a view of its own so that a figure is redrawn when it lands, and not on every frame.
view Landing(position: Int, column: Int, instance: Combination) {
  live is_awaited = not has_landed(position, column, peel.progress)

  <Figure
    id="figure-{position}-{column}"
    class.awaited={@is_awaited}
    class.left-out={spotlight.leaves_out(instance.shirts)}
    shape={instance.shape()}
    ending={instance.ending}
  />
}
