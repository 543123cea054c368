// Which of the matches are in the season.
part of save

// The matches that the season lists, oldest first.
pub fn Save.own_matches(self) -> List<Match> {
  claim result == @matches.filter(listed => not listed.is_sample())

  @matches.filter(listed => not listed.is_sample())
}

// The matches that the season counts, oldest first.
pub fn Save.ticked_matches(self) -> List<Match> {
  claim result == @matches.filter(listed => listed.is_unticked != true and not listed.is_sample())

  // No match is counted twice.
  claim result.all_distinct(listed => listed.id)

  @matches.filter(listed => listed.is_ticked() and not listed.is_sample())
}

// Unlike a change, this doesn't count as using its match.
pub fn Save.tick(edit self, id: Int, is_ticked: Bool) {
  claim @last_used == old @last_used
    and @next_id == old @next_id
    and @matches.size == old @matches.size
  claim every i, was in old @matches {
    if was.id == id { @matches[i].is_ticked() == is_ticked } else { @matches[i] == was }
  }

  // A tick never alters a possession, or anything else in a match.
  claim every i, was in old @matches {
    @matches[i] == Match { ..was, is_unticked: @matches[i].is_unticked }
  }

  index = @matches.find_where(listed => listed.id == id) else return
  @matches[index].is_unticked = if is_ticked { none } else { true }
}
