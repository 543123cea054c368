// Shows where on the pitch a shape was played, by laying all of its instances over each other.
import ../drawing/geometry { Arc, bend_after, pitch_bend }
import ../drawing/trace { traces_of }
import ../rules/row { Row }
import ../state/team
import ../state/this_tab

// A season's instances would make every link solid, so there the busiest is only this many deep.
const deepest = 3

pub view Traces(row: Row) {
  // The gold lines are thinner and go on top, so that a link shows both of its outcomes.
  live traces = traces_of(row.instances)
    .map((traced, times) => (traced, times))
    .sorted_by(((traced, _)) => traced.is_scoring)
  live most_layers = max(@traces.map(((_, times)) => times).max() else 0, deepest)
  live thinning = if this_tab.shows_season { F64(deepest) / F64(@most_layers) } else { 1.0 }

  for index, (traced, times) in @traces key index {
    arc = team.lineup.arc(traced.from, traced.to)
    <path
      class="trace"
      class.scoring={traced.is_scoring}
      d={Arc { ..arc, bend: bend_after(traced.repeats, pitch_bend) }.path()}
      stroke-opacity={traced.opacity(F64(times) * @thinning).to_fixed(2)}
    />
  }
}
