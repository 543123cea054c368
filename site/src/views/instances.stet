// Lists each time that the chosen shape was played, within its possession.
import ../state/on_show
import ../state/replay
import ../state/spotlight
import ./chain { Chain }
import ./figures { Figure }
import ./spotlight_note { SpotlightNote }

pub view Instances() {
  <h3>"Every time it was played"</h3>
  <SpotlightNote/>
  <ol>
    for position, instance in replay.instances key position row_height 34 {
      whole = on_show.possessions.get(instance.possession) else continue
      <li>
        <button
          class="plain instance"
          aria-current={position == replay.position}
          on.click={
            replay.go_to(position)
            Window.scroll_into_view("pitch")
          }
        >
          <Figure
            class.left-out={spotlight.leaves_out(instance.shirts)}
            shape={instance.shape()}
            ending={instance.ending}
          />
          <Chain possession={whole} start={instance.start} end={instance.end()}/>
          <span class="hint">" {on_show.name_possession(instance.possession)}"</span>
        </button>
      </li>
    }
  </ol>
}
