// Going back and forth between versions of the save.
part of save

// Whether the step between this and another version was a tick or an untick.
pub fn Save.is_a_tick_away(self, version: Save) -> Bool {
  claim result
    == (@matches != version.matches
      and @matches.size == version.matches.size
      and every i, listed in @matches {
        version.matches[i] == Match { ..listed, is_unticked: version.matches[i].is_unticked }
      })

  if @matches.size != version.matches.size { return false }
  for i, listed in @matches {
    if not listed.is_same_but_for_tick(version.matches[i]) { return false }
  }

  @matches != version.matches
}

// Goes to another version of the save, for Undo or Redo.
pub fn Save.restore(edit self, version: Save) {
  claim @matches == version.matches

  // No id is given out again, since another tab may still know a match by it.
  claim @next_id >= old @next_id

  // If that alters a match or brings one back, the coach is shown it. But a tick opens nothing.
  claim if (old self).is_a_tick_away(version) {
    @last_used == old @last_used
  } else {
    (every listed in @matches { (old @matches).has(listed) })
      or not (old @matches).has(@matches[@last_used])
  }

  altered = version.matches.find_where(listed => not @matches.has(listed))
  self = Save {
    ..version,
    last_used: if @is_a_tick_away(version) { @last_used } else { altered else version.last_used },
    next_id: max(@next_id, version.next_id),
  }
}
