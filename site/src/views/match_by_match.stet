// The chosen shape in each ticked match, oldest first.
import fields
import extra/data_table
import ../rules/trend { Tally }

data Line { id: Int, name: Text, played: Int, shots: Int, per_100: Int? }
Line is fields.Fields

pub view MatchByMatch(tallies: List<Tally>) {
  live lines = tallies.map(tally => Line {
    id: tally.match_id,
    name: tally.name,
    played: tally.rate.played,
    shots: tally.rate.shots,
    per_100: tally.per_100_passes(),
  })

  live highest = max(@lines.filter_map(line => line.per_100).max() else 0, 1)

  // The bars only show a trend in the matches' own order, so no column sorts.
  live columns = [
    data_table.column("name", "Match", sortable: false, cell_class: "wrap"),
    data_table.column("played", "Played", sortable: false, width: 48),
    data_table.column("shots", "Shots", sortable: false, width: 48),
    data_table.column("per_100", "Per 100 passes", sortable: false, width: 104),
  ]

  // All the lines are on one page, so that the whole trend is drawn.
  live query = data_table.Query { page_size: max(@lines.size, 1) }
  live table = data_table.table(@lines, line => "{line.id}", @columns, @query)

  <h3>"Match by match"</h3>
  <data_table.Table class="trend" table={@table} label="Match by match" cards={false}>
    view cell(line, field) {
      if field != "per_100" {
        {@table.cell_text(line, field)}
      } else if line.per_100 is some(often) {
        <span class="often">
          <span class="trend-bar" style.width="{75 * often / @highest}%"></span>
          "{often}"
        </span>
      } else {
        "–"
      }
    }
  </data_table.Table>
}
