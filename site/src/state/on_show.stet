// What the views count and draw: this tab's match, or in the season, the ticked matches.
import ../rules/season { possessions_in, source_of }
import ../rules/web { weave }
import ./saving
import ./this_tab

pub live matches = if this_tab.shows_season {
  saving.value.ticked_matches()
} else {
  [this_tab.current].list()
}

pub live possessions = possessions_in(@matches)
pub live links = weave(@possessions)

// What the coach calls one of `possessions`, such as "City, possession 2" in the season.
pub fn name_possession(index: Int) -> Text {
  source = source_of(index, @matches) else panic("this possession isn't on show")
  number = "possession {source.possession_at + 1}"
  if this_tab.shows_season { "{@matches[source.match_at].name}, {number}" } else { number }
}
