// What there is to say about the chosen shape.
import icons { Icon }
import ../rules/notation { write_shirts }
import ../rules/row { Rate, Row }
import ../rules/shape { Shape }
import ../rules/shape_names { name_of }
import ../rules/trend { tallies_of }
import ../state/on_show
import ../state/sorting
import ../state/this_tab
import ./figures { Diagram }
import ./instances { Instances }
import ./match_by_match { MatchByMatch }

// Overlapping instances share one ending, so it's the possessions that make a sample large.
const enough_possessions = 5

pub fn open_report(wanted: Shape) {
  sorting.choose(wanted)
  Window.focus("back")
  Window.scroll_to("pitch")
}

pub view ShapeReport(row: Row) {
  live rate = row.rate()
  live peers = row.rate_of_peers(sorting.combinations)
  live tallies = if this_tab.shows_season { tallies_of(row.shape, on_show.matches) } else { [] }

  fn go_back() {
    position = sorting.rows.find(row)
    sorting.choose(none)
    if position is some(place) { Window.focus("shape-{place}") }
  }

  <button id="back" class="ghost small back" on.click={go_back()}>
    <Icon name={icons.arrow_left}/>"All shapes"
  </button>
  <header>
    <Diagram class="emblem" shape={row.shape}/>
    <div>
      <h2>{name_of(row.shape)}</h2>
      <p class="headline">
        "A shot followed "
        <b>"{@rate.shots.with_commas()} of {@rate.played.with_commas()}"</b>
        " times"
      </p>
    </div>
  </header>
  <Bar label="This shape" rate={@rate} class="own"/>
  if @peers.played > 0 {
    <Bar label="Other {row.shape.pass_count()}-pass shapes" rate={@peers}/>
  }
  <p class="hint context">
    "Played in {row.possession_count().with_noun("possession", "possessions")}"
    if this_tab.shows_season {
      " in {@tallies.count(tally => tally.rate.played > 0).with_noun("match", "matches")}"
    }
    "."
    if @rate.shots > 0 {
      " The very next kick was the shot {row.immediate_shots().with_noun("time", "times")}."
    }
    if row.possession_count() < enough_possessions {
      " That’s too few possessions to read much into."
    }
  </p>
  <Habits row={row}/>
  if this_tab.shows_season { <MatchByMatch tallies={@tallies}/> }
  <Instances/>
}

view Bar(label: Str, rate: Rate, ...p) {
  <p class="bar" ...>
    <span>"{label} "</span>
    <span class="track"><span class="fill" style.width="{rate.percent()}%"></span></span>
    <strong>"{rate.percent()}%"</strong>
  </p>
}

view Habits(row: Row) {
  live habits = row.habits()

  if @habits.is_empty() { return }
  <h3>"Who keeps playing it"</h3>
  <ul class="habits">
    for habit in @habits.first_items(6) key write_shirts(habit.shirts, " ") {
      <li>{write_shirts(habit.shirts, " › ")} <span class="muted">" ×{habit.times}"</span></li>
    }
  </ul>
}
