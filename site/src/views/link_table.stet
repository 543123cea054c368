// The web in numbers.
import fields
import extra/data_table
import ../rules/possession { Shirt }
import ../state/on_show
import ../state/spotlight
import ../state/this_tab

data Line { from: Shirt, to: Shirt, passes: Int }
Line is fields.Fields

pub view LinkTable() {
  live lines = on_show.links
    .map((link, passes) => Line { from: link.from, to: link.to, passes })
    .filter(line => not spotlight.leaves_out([line.from, line.to]))
    .sorted_by(line => (line.from, line.to))
  live columns = [
    data_table.column("from", "From", width: 84),
    data_table.column("to", "To", width: 72),
    data_table.column("passes", "Passes"),
  ]
  live table = data_table.table(
    @lines,
    line => "{line.from}>{line.to}",
    @columns,
    default_sort: "-passes",
    is_paged: false,
  )

  <header>
    if spotlight.player is some(shirt) {
      <h2>
        "Number {shirt} passed {@lines.filter(line => line.from == shirt).sum(line => line.passes)}"
        " and received {@lines.filter(line => line.to == shirt).sum(line => line.passes)}"
      </h2>
      <button class="link" on.click={spotlight.clear()}>"Show everyone"</button>
    } else {
      <h2>"Who passes to whom"</h2>
    }
  </header>
  <p class="hint">
    "Each spark in the web is "
    if on_show.spark_worth == 1 { "one pass" } else { "about {on_show.spark_worth} passes" }
    ". Choose a player to see just theirs"
    if this_tab.shows_season { "." } else { ", or drag them to where they really play." }
  </p>
  <data_table.Table class="links" table={@table} label="Links" empty="No passes yet." cards={false}>
    view cell(line, field) {
      if field == "passes" {
        <span class="passes">
          <span class="thread-bar" style.width="{80 * line.passes / on_show.busiest}%"></span>
          "{line.passes}"
        </span>
      } else {
        {@table.cell_text(line, field)}
      }
    }
  </data_table.Table>
}
