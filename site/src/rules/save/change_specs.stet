// What each change has to do, and has to leave alone. `Save.apply` is proved to keep to this.
part of save

// The match at `index` is the last used, and it's the only one that may differ. It keeps its id and
// tick.
spec fn changes_only(index: Int, was: Save, now: Save) -> Bool {
  now.last_used == index
    and now.next_id == was.next_id
    and now.matches.size == was.matches.size
    and now.matches[index].id == was.matches[index].id
    and now.matches[index].is_unticked == was.matches[index].is_unticked
    and every i in 0..was.matches.size { i == index or now.matches[i] == was.matches[i] }
}

// The match at `index` now has these possessions, and nothing else differs in any match.
spec fn sets_possessions(index: Int, possessions: [Possession], was: Save, now: Save) -> Bool {
  changes_only(index, was, now)
    and now.matches[index].possessions == possessions
    and now.matches[index].name == was.matches[index].name
    and now.matches[index].placements == was.matches[index].placements
}

// There's one more match, which is now the last used, and has the places of the one that was.
spec fn adds_match(name: Str, possessions: [Possession], was: Save, now: Save) -> Bool {
  added = now.matches[now.last_used]
  now.last_used == was.matches.size
    and now.matches == was.matches + [added]
    and added.is_ticked()
    and added.name == name
    and added.possessions == possessions
    and added.placements == was.matches[was.last_used].placements
}

// The others stay, in order. The last used stays so, or gives way to the newest that's left. An
// only match gives way to an empty one.
spec fn deletes_match(index: Int, was: Save, now: Save) -> Bool {
  require 0 <= index < was.matches.size

  if was.matches.size == 1 {
    return now.matches.size == 1
      and now.matches[0].id != was.matches[0].id
      and now.matches[0].possessions.is_empty()
      and now.matches[0].is_ticked()
  }

  now.matches == was.matches.without(index)
    and now.matches[now.last_used]
      == if index == was.last_used { now.matches.last() } else { was.matches[was.last_used] }
}

spec fn does_just(id: Int, change: Change, was: Save, now: Save) -> Bool {
  index = was.matches.find_where(listed => listed.id == id)
    else return does_without_its_match(id, change, was, now)
  (before, after) = (was.matches[index], now.matches[now.last_used])
  if before.is_sample() and change is not (:place(_) | :start(_) | :delete) {
    return does_without_its_match(id, change, was, now)
  }

  played = before.possessions
  match change {
    :add(possession) => sets_possessions(index, played + [possession], was, now)
    :correct(at, seen, corrected) if played.get(at) == seen =>
      sets_possessions(index, played.with_item_at(at, corrected), was, now)
    :remove(at, seen) if played.get(at) == seen =>
      sets_possessions(index, played.without(at), was, now)
    :correct(_, _, _) | :remove(_, _) => sets_possessions(index, played, was, now)
    :rewrite(possessions) => sets_possessions(index, possessions, was, now)
    :renumber(from, to) if played.any(play => are_linked(play, from, to)) =>
      sets_possessions(index, played, was, now)
    :renumber(from, to) => sets_possessions(index, after.possessions, was, now)
      and is_renumbered(played, after.possessions, from, to)
    :place(placement) => changes_only(index, was, now)
      and after == Match { ..before, placements: after.placements }
      and after.placements
        == before.placements.filter(other => other.shirt != placement.shirt) + [placement]
    :rename(name) => changes_only(index, was, now)
      and after == Match { ..before, name, is_lookalike: after.is_lookalike }
    :start(name) => adds_match(name, [], was, now)
    :delete => deletes_match(index, was, now)
  }
}

// If the match is the sample, or another tab has deleted it, new possessions go into a new one.
spec fn does_without_its_match(id: Int, change: Change, was: Save, now: Save) -> Bool {
  match change {
    :add(possession) => adds_match(default_name, [possession], was, now)
    :rewrite(possessions) if id != sample.id or possessions.size > 0 =>
      adds_match(default_name, possessions, was, now)
    :start(name) => adds_match(name, [], was, now)
    else => now == was
  }
}
