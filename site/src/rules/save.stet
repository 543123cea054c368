// All that's saved: every match, with the sample and the unticked ones, and which was last used.
// That's the last that any tab opened or changed, and it's the one that a new tab opens.
import json { Json }
import ./possession { Possession, Shirt }
import ./renumbering { are_linked, is_renumbered, renumbered }
import ./sample
import ./totals { totals_of }

const default_name = "My match"

// Where the coach has put a player, in the units of the pitch's drawing.
pub data Placement { shirt: Shirt, x: Int, y: Int }

pub data Match {
  key id: Int,
  name: Text,
  possessions: List<Possession> = [],
  placements: List<Placement> = [],
  // The coach has changed their own match back into a copy of the sample. It's optional so that
  // every other match is saved just as earlier versions saved it.
  is_lookalike: Bool? = none,
  // The coach has left it out of the season. It's optional for the same reason.
  is_unticked: Bool? = none,
}

pub type Save { pub readonly matches: List<Match>, last_used: Int, pub readonly next_id: Int }
  where 0 <= last_used < matches.size
  // No two matches have one id, and the next one can't get an id that's in use.
  // allow(slow-guard): each match is started by hand, so there are hundreds at most.
  claim every i in 0..@matches.size {
    every j in 0..i { @matches[i].id != @matches[j].id }
  }
  claim every listed in @matches { listed.id < @next_id }

pub Placement is Json
pub Match is Json

// The field keeps the name that it has always been stored under.
pub Save is Json { last_used as "open" }

pub fn Save.with_sample() -> Save {
  first = Match { id: sample.id, name: sample.name, possessions: sample.possessions }
  Save { matches: [first], last_used: 0, next_id: 2 }
}

// Earlier versions let the coach change the sample, which made it a match of their own.
pub fn Match.is_sample(self) -> Bool {
  @id == sample.id
    and @name == sample.name
    and @possessions == sample.possessions
    and @is_lookalike != true
}

pub fn Match.is_ticked(self) -> Bool { @is_unticked != true }

pub fn Match.is_same_but_for_tick(self, other: Match) -> Bool {
  Match { ..self, is_unticked: other.is_unticked } == other
}

// The matches that the season lists, oldest first.
pub fn Save.own_matches(self) -> List<Match> {
  claim result == @matches.filter(listed => not listed.is_sample())

  @matches.filter(listed => not listed.is_sample())
}

// The matches that the season counts, oldest first.
pub fn Save.ticked_matches(self) -> List<Match> {
  claim result == @matches.filter(listed => listed.is_unticked != true and not listed.is_sample())

  // No match is counted twice.
  claim result.all_distinct(listed => listed.id)

  @matches.filter(listed => listed.is_ticked() and not listed.is_sample())
}

pub fn Save.last_used_match(self) -> Match {
  // A new tab shows the match that the other claims call the last used.
  claim result == @matches[@last_used]

  @matches[@last_used]
}

pub fn Save.find(self, id: Int) -> Match? {
  claim every listed in @matches { listed.id != id or result == listed }
  claim if result is some(found) { found.id == id and @matches.has(found) }

  @matches.first_where(listed => listed.id == id)
}

// `kept` is the id of the match that a tab had open, or none for a new tab.
pub fn Save.match_to_show(self, kept: Int?) -> Match {
  // A tab keeps its match for as long as that's there, whatever else has changed.
  claim every listed in @matches { listed.id != kept or result == listed }
  claim if not @matches.any(listed => listed.id == kept) {
    result == @matches[if kept is none { @last_used } else { @matches.size - 1 }]
  }

  id = kept else return @last_used_match()
  @matches[@matches.find_where(listed => listed.id == id) else (@matches.size - 1)]
}

// A change that names a possession also says what the person saw there.
pub type Change =
  | add(Possession)
  | correct(index: Int, seen: Possession, corrected: Possession)
  | remove(index: Int, seen: Possession)
  | rewrite(List<Possession>)
  | renumber(from: Shirt, to: Shirt)
  | place(Placement)
  | rename(Text)
  | start(Text)
  | delete

// The match at `index` is the last used, and it's the only one that may differ. It keeps its id and
// tick.
spec fn changes_only(index: Int, was: Save, now: Save) -> Bool {
  now.last_used == index
    and now.next_id == was.next_id
    and now.matches.size == was.matches.size
    and now.matches[index].id == was.matches[index].id
    and now.matches[index].is_unticked == was.matches[index].is_unticked
    and every i in 0..was.matches.size { i == index or now.matches[i] == was.matches[i] }
}

// The match at `index` now has these possessions, and nothing else differs in any match.
spec fn sets_possessions(index: Int, possessions: [Possession], was: Save, now: Save) -> Bool {
  changes_only(index, was, now)
    and now.matches[index].possessions == possessions
    and now.matches[index].name == was.matches[index].name
    and now.matches[index].placements == was.matches[index].placements
}

// There's one more match, which is now the last used, and has the places of the one that was.
spec fn adds_match(name: Str, possessions: [Possession], was: Save, now: Save) -> Bool {
  added = now.matches[now.last_used]
  now.last_used == was.matches.size
    and now.matches == was.matches + [added]
    and added.is_ticked()
    and added.name == name
    and added.possessions == possessions
    and added.placements == was.matches[was.last_used].placements
}

// The others stay, in order. The last used stays so, or gives way to the newest that's left. An
// only match gives way to an empty one.
spec fn deletes_match(index: Int, was: Save, now: Save) -> Bool {
  require 0 <= index < was.matches.size

  if was.matches.size == 1 {
    return now.matches.size == 1
      and now.matches[0].id != was.matches[0].id
      and now.matches[0].possessions.is_empty()
      and now.matches[0].is_ticked()
  }

  now.matches == was.matches.without(index)
    and now.matches[now.last_used]
      == if index == was.last_used { now.matches.last() } else { was.matches[was.last_used] }
}

spec fn does_just(id: Int, change: Change, was: Save, now: Save) -> Bool {
  index = was.matches.find_where(listed => listed.id == id)
    else return does_without_its_match(id, change, was, now)
  (before, after) = (was.matches[index], now.matches[now.last_used])
  if before.is_sample() and change is not (:place(_) | :start(_) | :delete) {
    return does_without_its_match(id, change, was, now)
  }

  played = before.possessions
  match change {
    :add(possession) => sets_possessions(index, played + [possession], was, now)
    :correct(at, seen, corrected) if played.get(at) == seen =>
      sets_possessions(index, played.with_item_at(at, corrected), was, now)
    :remove(at, seen) if played.get(at) == seen =>
      sets_possessions(index, played.without(at), was, now)
    :correct(_, _, _) | :remove(_, _) => sets_possessions(index, played, was, now)
    :rewrite(possessions) => sets_possessions(index, possessions, was, now)
    :renumber(from, to) if played.any(play => are_linked(play, from, to)) =>
      sets_possessions(index, played, was, now)
    :renumber(from, to) => sets_possessions(index, after.possessions, was, now)
      and is_renumbered(played, after.possessions, from, to)
    :place(placement) => changes_only(index, was, now)
      and after == Match { ..before, placements: after.placements }
      and after.placements
        == before.placements.filter(other => other.shirt != placement.shirt) + [placement]
    :rename(name) => changes_only(index, was, now)
      and after == Match { ..before, name, is_lookalike: after.is_lookalike }
    :start(name) => adds_match(name, [], was, now)
    :delete => deletes_match(index, was, now)
  }
}

// If the match is the sample, or another tab has deleted it, new possessions go into a new one.
spec fn does_without_its_match(id: Int, change: Change, was: Save, now: Save) -> Bool {
  match change {
    :add(possession) => adds_match(default_name, [possession], was, now)
    :rewrite(possessions) if id != sample.id or possessions.size > 0 =>
      adds_match(default_name, possessions, was, now)
    :start(name) => adds_match(name, [], was, now)
    else => now == was
  }
}

// `id` is the match that the coach was looking at. Another tab may have opened a different one.
pub fn Save.apply(edit self, id: Int, change: Change) {
  // A change does what it says, and leaves every other possession and match as it was.
  claim does_just(id, change, old self, self)

  // The coach never loses anything from a match that they weren't changing.
  claim every listed in old @matches { listed.id == id or @matches.has(listed) }

  // Changing a number never starts a match, changes one's totals or moves a saved place.
  claim if change is :renumber(_, _) {
    @matches.size == old @matches.size and every i, was in old @matches {
      totals_of(@matches[i].possessions) == totals_of(was.possessions)
        and @matches[i].placements == was.placements
    }
  }

  // A new match never gets an id that has been given out before.
  claim @next_id >= old @next_id
  claim every now in @matches {
    now.id >= old @next_id or (old @matches).any(was => was.id == now.id)
  }

  // Nothing is ever counted along with the sample's possessions, and it keeps its name. Nor does a
  // coach's match ever turn into the sample.
  claim every was in old @matches {
    every now in @matches { now.id != was.id or now.is_sample() == was.is_sample() }
  }

  if change is not (:start(_) | :delete) {
    if @matches.any(listed => listed.id == id and (change is :place(_) or not listed.is_sample())) {
      @mark_used(id)
    } else {
      match change {
        :rewrite([]) if id == sample.id => return
        :add(_) | :rewrite(_) => @start(default_name)
        else => return
      }
    }
  }

  match change {
    :add(possession) => @matches[@last_used].possessions.push(possession)
    :correct(index, seen, corrected) => {
      if @still_has(index, seen) { @matches[@last_used].possessions[index] = corrected }
    }
    :remove(index, seen) => {
      if @still_has(index, seen) { _ = @matches[@last_used].possessions.remove(index) }
    }
    :rewrite(possessions) => @matches[@last_used].possessions = possessions
    :renumber(from, to) =>
      @matches[@last_used].possessions = renumbered(@matches[@last_used].possessions, from, to)
    :place(placement) => {
      @matches[@last_used].placements.retain(other => other.shirt != placement.shirt)
      @matches[@last_used].placements.push(placement)
    }
    :rename(name) => @matches[@last_used].name = name
    :start(name) => @start(name)
    :delete => @delete(id)
  }

  if change is not (:place(_) | :start(_) | :delete) and @matches[@last_used].is_sample() {
    @matches[@last_used].is_lookalike = true
  }
}

// Another tab may have put a different possession at the index, which has to be left alone.
fn Save.still_has(self, index: Int, seen: Possession) -> Bool {
  @matches[@last_used].possessions.get(index) == seen
}

// It's usually the same team, so the players start where the coach last had them.
fn Save.start(edit self, name: Str) {
  placements = copy @matches[@last_used].placements
  @matches.push(Match { id: @next_id, name, placements, is_unticked: none })
  @next_id += 1
  @last_used = @matches.size - 1
}

// There's always a match to type into, so deleting the last one starts another.
fn Save.delete(edit self, id: Int) {
  index = @matches.find_where(listed => listed.id == id) else return
  last_used_id = @matches[@last_used].id
  if @matches.size == 1 { @start(default_name) }
  @last_used = @matches.size - 2
  _ = @matches.remove(index)

  // If a different match was the last used, it still is.
  @mark_used(last_used_id)
}

pub fn Save.mark_used(edit self, id: Int) {
  claim @matches == old @matches and @next_id == old @next_id
  claim if @matches.any(listed => listed.id == id) {
    @matches[@last_used].id == id
  } else {
    @last_used == old @last_used
  }

  @last_used = @matches.find_where(listed => listed.id == id) else @last_used
}

// Unlike a change, this doesn't count as using its match.
pub fn Save.tick(edit self, id: Int, is_ticked: Bool) {
  claim @last_used == old @last_used
    and @next_id == old @next_id
    and @matches.size == old @matches.size
  claim every i, was in old @matches {
    if was.id == id { @matches[i].is_ticked() == is_ticked } else { @matches[i] == was }
  }

  // A tick never alters a possession, or anything else in a match.
  claim every i, was in old @matches {
    @matches[i] == Match { ..was, is_unticked: @matches[i].is_unticked }
  }

  index = @matches.find_where(listed => listed.id == id) else return
  @matches[index].is_unticked = if is_ticked { none } else { true }
}

// Replaces the match that has this one's id. If there's none, it goes in after the match whose id
// is `after`, or else first. The same match is still the last used.
pub fn Save.put(edit self, version: Match, after: Int? = none) {
  // It's there, every other match is as it was, and there's nothing else.
  claim every id: Int {
    @find(id) == if id == version.id { some(version) } else { (old self).find(id) }
  }

  if @matches.find_where(listed => listed.id == version.id) is some(index) {
    @matches[index] = version
    return
  }

  position = (@matches.find_where(listed => listed.id == after) else -1) + 1
  @next_id = max(@next_id, version.id + 1)
  @matches.insert(position, version)
  if position <= @last_used { @last_used += 1 }
}

// Leaves this many ids for other tabs to give out.
pub fn Save.skip_ids(edit self, count: Size) { @next_id += count }

// Whether the step between this and another version was a tick or an untick.
pub fn Save.is_a_tick_away(self, version: Save) -> Bool {
  claim result
    == (@matches != version.matches
      and @matches.size == version.matches.size
      and every i, listed in @matches {
        version.matches[i] == Match { ..listed, is_unticked: version.matches[i].is_unticked }
      })

  if @matches.size != version.matches.size { return false }
  for i, listed in @matches {
    if not listed.is_same_but_for_tick(version.matches[i]) { return false }
  }

  @matches != version.matches
}

// Goes to another version of the save, for Undo or Redo.
pub fn Save.restore(edit self, version: Save) {
  claim @matches == version.matches

  // No id is given out again, since another tab may still know a match by it.
  claim @next_id >= old @next_id

  // If that alters a match or brings one back, the coach is shown it. But a tick opens nothing.
  claim if (old self).is_a_tick_away(version) {
    @last_used == old @last_used
  } else {
    (every listed in @matches { (old @matches).has(listed) })
      or not (old @matches).has(@matches[@last_used])
  }

  altered = version.matches.find_where(listed => not @matches.has(listed))
  self = Save {
    ..version,
    last_used: if @is_a_tick_away(version) { @last_used } else { altered else version.last_used },
    next_id: max(@next_id, version.next_id),
  }
}

test "no changes leave two matches with one id, or none to open" (changes: List<Change>) {
  var save = Save.with_sample()
  for change in changes {
    save.apply(save.last_used_match().id, change)
    expect save.matches.count(listed => listed.id == save.last_used_match().id) == 1
  }
}

test "a change to a possession that's no longer there does nothing" {
  var save = Save.with_sample()
  save.apply(sample.id, :add(Possession { shirts: [4, 8], ending: :shot }))
  (before, id) = (copy save, save.last_used_match().id)
  stale = Possession { shirts: [77], ending: :loss }
  index = each(0, 500)
  save.apply(id, :remove(index, stale))
  save.apply(id, :correct(index, stale, stale))
  expect save == before
}

test "what's aimed at a match that Undo took back doesn't land in the next one" {
  var save = Save.with_sample()
  save.apply(sample.id, :start("City"))
  city = save.last_used_match().id
  save.restore(Save.with_sample())
  save.apply(sample.id, :start("United"))
  save.apply(city, :add(Possession { shirts: [7, 9], ending: :goal }))
  expect save.last_used_match().name == "My match"
}

test "a number changes in the match that it's aimed at, and never in the sample" {
  var save = Save.with_sample()
  for name in ["Rovers", "City"] {
    save.apply(sample.id, :start(name))
    save.apply(save.last_used_match().id, :add(Possession { shirts: [4, 8], ending: :shot }))
  }

  for id in [sample.id, save.matches[1].id, 500] { save.apply(id, :renumber(4, 44)) }
  expect save.matches[0].is_sample()
  expect save.own_matches().map(listed => listed.possessions[0].shirts[0]) == [44, 4]
}

test "a match is counted until it's unticked, and the sample never is" {
  var save = Save.with_sample()
  for name in ["Rovers", "City", "United"] { save.apply(sample.id, :start(name)) }
  save.tick(save.matches[2].id, false)
  save.tick(sample.id, true)
  expect save.own_matches().map(listed => listed.name) == ["Rovers", "City", "United"]
  expect save.ticked_matches().map(listed => listed.name) == ["Rovers", "United"]
}

test "neither a tick nor undoing one changes which match was last used" {
  var save = Save.with_sample()
  for name in ["Rovers", "City"] { save.apply(sample.id, :start(name)) }
  before = copy save
  save.tick(save.matches[1].id, false)
  expect save.last_used_match().name == "City"
  save.mark_used(sample.id)
  save.restore(before)
  expect save.last_used_match().is_sample() and save.matches == before.matches
}

test "what an earlier version of the page saved is still read, and written the same way" {
  saved = `{"matches":[{"id":2,"name":"Rovers","possessions":[{"shirts":[4,8],"ending":"goal"}],`
    + `"placements":[{"shirt":4,"x":50,"y":60}]},`
    + `{"id":5,"name":"City","possessions":[],"placements":[]}],"open":1,"next_id":7}`
  save = json.decode<Save>(saved)
  expect save.last_used_match().name == "City" and json.encode(save) == saved
  expect save.ticked_matches() == save.matches

  // The proofs rest on these rules, so text that breaks one mustn't get in.
  (good, bad) = each(
    (`"id":5`, `"id":2`),
    (`"next_id":7`, `"next_id":5`),
    (`"open":1`, `"open":2`),
    ("[4,8]", "[4,4]"),
    ("[4,8]", "[]"),
  )
  expect json.try_decode<Save>(saved.replace(good, bad)) is none
}
