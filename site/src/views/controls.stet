// The bar under the pitch.
import icons { Icon }
import ../drawing/clip { Clip }
import ../state/on_show
import ../state/replay
import ../state/sorting
import ./chain { Chain }
import ./change_number { ChangeNumber }
import ./icon_button { IconButton }

pub view Controls() {
  <div class="controls">
    if replay.showing is some(showing) { <Transport clip={showing}/> } else { <SortButton/> }
    <ChangeNumber/>
  </div>
}

view SortButton() {
  fn toggle() {
    sorting.toggle()

    // On a phone, this brings the first rows into view under the pitch.
    Window.scroll_to("pitch")
  }

  <button class="sort" class.primary={not sorting.is_sorted} on.click={toggle()}>
    <Icon name={if sorting.is_sorted { icons.waypoints } else { icons.shapes }}/>
    if sorting.is_sorted { "Weave back into the web" } else { "Sort into shapes" }
  </button>
}

view Transport(clip: Clip) {
  <IconButton
    label="Previous"
    icon={icons.skip_back}
    disabled={replay.position == 0}
    on.click={replay.go_to(replay.position - 1)}
  />
  <PlayButton/>
  <IconButton
    label="Next"
    icon={icons.skip_forward}
    disabled={replay.position == replay.instances.size - 1}
    on.click={replay.go_to(replay.position + 1)}
  />
  <div class="caption">
    <p class="hint">
      "{(replay.position + 1).with_commas()} of {replay.instances.size.with_commas()} · "
      {on_show.name_possession(clip.instance.possession)}
    </p>
    <Chain possession={clip.whole} start={clip.instance.start} end={clip.instance.end()}/>
  </div>
}

table play_face(is_playing: Bool, is_over: Bool) -> (Text, icons.Drawing) {
  true  | _     => ("Pause", icons.pause)
  false | false => ("Play", icons.play)
  false | true  => ("Replay from the first", icons.rotate_ccw)
}

view PlayButton() {
  (label, icon) = play_face(replay.is_playing, replay.is_over)

  <button
    class="primary icon play"
    aria-label={label}
    on.click={if replay.is_playing { replay.pause() } else { replay.resume() }}
  >
    <Icon name={icon}/>
  </button>
}
