// What the views count and draw: this tab's match, or in the season, the ticked matches.
import ../drawing/sparks { passes_per_spark }
import ../rules/season { possessions_in, source_of }
import ../rules/web { weave }
import ./saving
import ./this_tab

pub live matches = if this_tab.shows_season {
  saving.value.ticked_matches()
} else {
  [this_tab.current].list()
}

pub live possessions = possessions_in(@matches)
pub live links = weave(@possessions)

// The passes on the busiest link. With no links it's 1, so that it can always be divided by.
pub live busiest = @links.values().max() else 1

// How many passes one spark stands for.
pub live spark_worth = if this_tab.shows_season { passes_per_spark(@busiest) } else { 1 }

// What the coach calls one of `possessions`, such as "City, possession 2" in the season.
pub fn name_possession(index: Int) -> Text {
  source = source_of(index, @matches) else panic("this possession isn't on show")
  number = "possession {source.possession_at + 1}"
  if this_tab.shows_season { "{@matches[source.match_at].name}, {number}" } else { number }
}
