// The pitch is a stack of drawings, so that what moves never makes the browser blur the glow again.
import ../drawing/formation { pitch_height, pitch_width }
import ../state/matches
import ../state/peel
import ../state/replay
import ../state/sorting
import ../state/team
import ../state/this_tab
import ./draft { Draft }
import ./playback { Captions, Kicks }
import ./players { Players, follow_pointer }
import ./threads { Glow, Threads }
import ./traces { Traces }

pub view Pitch() {
  live traced = sorting.chosen_row else sorting.previewed_row

  // A ghost of the web stays after the peel, and fades further to make way for a shape.
  live fading = if @traced is none { 0.65 } else { 0.88 }

  <div id="pitch" on.pointermove={follow_pointer(event, pitch_width / event.width)}>
    <Layer aria-hidden="true"><Markings/></Layer>
    <Layer class="glow" style.opacity={1.0 - peel.progress} aria-hidden="true"><Glow/></Layer>
    <Layer style.opacity={1.0 - @fading * peel.progress} role="img" aria-label="The passing web">
      <Threads/>
    </Layer>
    if @traced is some(row) {
      <Layer class.faint={replay.showing is not none} aria-hidden="true"><Traces row={row}/></Layer>
    }
    <Layer role="group" aria-label="Players">
      if replay.showing is some(clip) { <Kicks clip={clip}/> }
      <Draft/>
      <Players/>
      if replay.showing is some(clip) { <Captions clip={clip}/> }
    </Layer>
    if team.lineup.spots.size == 0 { <Invitation/> }
  </div>
}

view Invitation() {
  <p class="invitation">
    if this_tab.shows_season {
      <strong>"Nothing to count yet."</strong>
      if matches.own.is_empty() {
        "Press New match to start your first one. The sample isn’t part of your season."
      } else if matches.own.any(listed => not listed.possessions.is_empty()) {
        "Tick a match that has some possessions."
      } else {
        "Open a match, and add its possessions."
      }
    } else {
      <strong>"The pitch is yours."</strong>
      "Type a possession such as 4 8 10 8 9 shot, and its players will take the field."
    }
  </p>
}

view Layer(children: view(), ...svg) {
  <svg viewBox="0 0 {pitch_width} {pitch_height}" ...>children()</svg>
}

view Markings() {
  for stripe in 0..5 {
    <rect class="stripe" x="24" y={30 + 160 * stripe} width="632" height="80"/>
  }
  <g class="markings">
    <path d="M24 30H656V830H24ZM24 430H656"/>
    <circle cx="340" cy="430" r="72"/>
    for turn in [0, 180] {
      <path
        transform="rotate({turn} 340 430)"
        d="M175 30V155H505V30M265 30V72H415V30M300 30V14H380V30M282 155A72 72 0 0 0 398 155"
      />
    }
  </g>
}
