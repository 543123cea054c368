// Brings together what a tab couldn't save and what other tabs have saved meanwhile. Throughout,
// `base` is the saved version that both started from.
part of save

// Each has the match's name.
pub type Clash = copied(Text) | undeleted(Text)

pub table Clash.notice(self) -> Text {
  :copied(name)    =>
    "Another tab also changed “{name}”, so this tab’s version is kept as “{name_of_copy(name)}”."
      + " That’s unticked in the season."
  :undeleted(name) => "“{name}” was deleted in one tab and changed in another, so it’s kept."
}

fn name_of_copy(name: Str) -> Text { "{name} (copy)" }

fn only_adds(base: [Possession], now: [Possession]) -> Bool {
  now.size >= base.size and now[..base.size] == base
}

spec fn times(play: Possession, played: [Possession]) -> Int { played.count(it => it == play) }

// Both tabs' changes to a match's possessions, or none if they clash.
fn joined(base: [Possession], unsaved: [Possession], saved: [Possession]) -> List<Possession>? {
  // They only clash if each tab did more than add, and they didn't do the same.
  spec either_only_adds =
    base == unsaved[..min(base.size, unsaved.size)] or base == saved[..min(base.size, saved.size)]
  claim (result is none) == (not either_only_adds and unsaved != saved)

  // Nothing that's new in either is dropped.
  claim if result is some(both) {
    (every play in unsaved { base.has(play) or both.has(play) })
      and every play in saved { base.has(play) or both.has(play) }
  }

  // What each tab added or removed counts just once, so no possession is lost, doubled or made up.
  claim if result is some(both) {
    if either_only_adds {
      every play: Possession {
        times(play, both) == times(play, unsaved) + times(play, saved) - times(play, base)
      }
    } else {
      both == saved
    }
  }

  if only_adds(base, unsaved) { return saved + unsaved[base.size..] }
  if only_adds(base, saved) { return unsaved + saved[base.size..] }
  if unsaved == saved { saved.list() } else { none }
}

// Each player goes by the tab that moved them, or by what's saved if both did.
fn joined_places(base: [Placement], unsaved: [Placement], saved: [Placement]) -> List<Placement> {
  moved_there = saved.filter(place => not base.has(place))
  unsaved.filter(place => {
    (saved.has(place) or not base.has(place))
      and not moved_there.any(other => other.shirt == place.shirt)
  }) + moved_there
}

// The saved match, with these possessions, and with whatever else only this tab changed.
fn joined_match(base: Match, unsaved: Match, saved: Match, possessions: [Possession]) -> Match {
  claim result.id == saved.id and result.possessions == possessions

  unsaved.followed_by(Match {
    ..saved,
    name: if saved.name == base.name { unsaved.name } else { saved.name },
    possessions,
    placements: joined_places(base.placements, unsaved.placements, saved.placements),
    is_unticked: if saved.is_unticked == base.is_unticked {
      unsaved.is_unticked
    } else {
      saved.is_unticked
    },
  })
}

// Leaves `count` ids for other tabs to give out, from `first` on. A match that has already taken
// such an id moves up past them, and nothing else changes.
pub fn Save.skip_ids(edit self, first: Int, count: Size) {
  claim @next_id == old @next_id + count and @last_used == old @last_used
  claim @matches.size == old @matches.size
  claim every i, was in old @matches {
    @matches[i] == Match { ..was, id: if was.id < first { was.id } else { was.id + count } }
  }

  @next_id += count
  for edit listed in @matches {
    if listed.id >= first { listed.id += count }
  }
}

// Replaces the match that has this one's id. If there's none, it goes in after the match whose id
// is `after`, or else first. The same match is still the last used.
fn Save.put(edit self, version: Match, after: Int? = none) {
  // It's there, every other match is as it was, and there's nothing else.
  claim every id: Int {
    @find(id) == if id == version.id { some(version) } else { (old self).find(id) }
  }

  if @matches.find_where(listed => listed.id == version.id) is some(index) {
    @matches[index] = version
    return
  }

  position = (@matches.find_where(listed => listed.id == after) else -1) + 1
  @next_id = max(@next_id, version.id + 1)
  @matches.insert(position, version)
  if position <= @last_used { @last_used += 1 }
}

spec fn holds(save: Save, id: Int, play: Possession) -> Bool {
  save.find(id) is some(found) and found.possessions.has(play)
}

// What was entered in this version of a match is still in that match.
spec fn stays(version: Match, base: Save, save: Save) -> Bool {
  every play in version.possessions {
    holds(base, version.id, play) or holds(save, version.id, play)
  }
}

// Puts this tab's unsaved changes into `save`, which starts as what's saved now.
pub fn merge(edit save: Save, base: Save, unsaved: Save) -> List<Clash> {
  // No possession that either tab has entered is dropped, though this tab's may be in a copy.
  claim every theirs in old save.matches { stays(theirs, base, save) }
  claim every mine in unsaved.matches {
    stays(mine, base, save) or any kept in save.matches { kept.possessions == mine.possessions }
  }

  var clashes = List<Clash>(), set_aside = List<Match>(), previous: Int? = none
  for at, mine in unsaved.matches {
    invariant every theirs in old save.matches { stays(theirs, base, save) }
    invariant every later in unsaved.matches[at..] {
      save.find(later.id) == (old save).find(later.id)
    }

    invariant every done in unsaved.matches[..at] { stays(done, base, save) or set_aside.has(done) }

    match (base.find(mine.id), save.find(mine.id)) {
      (none, none) => save.put(mine, after: previous)
      (some(was), none) => {
        if mine.possessions == was.possessions { continue }
        save.put(mine, after: previous)
        clashes.push(:undeleted(mine.name))
      }
      (some(was), some(saved)) => {
        both = joined(was.possessions, mine.possessions, saved.possessions)
        if both is none { set_aside.push(mine) }
        save.put(joined_match(was, mine, saved, both else saved.possessions))
      }

      // It was deleted and has come back, as by Undo, so there's nothing earlier to compare with.
      (none, some(saved)) if only_adds(saved.possessions, mine.possessions) =>
        save.put(Match { ..saved, possessions: mine.possessions })
      (none, some(_)) => set_aside.push(mine)
    }

    previous = mine.id
  }

  for was in base.matches {
    invariant every theirs in old save.matches { stays(theirs, base, save) }
    invariant every mine in unsaved.matches { stays(mine, base, save) or set_aside.has(mine) }

    if unsaved.find(was.id) is not none { continue }
    saved = save.find(was.id) else continue
    if saved.possessions == was.possessions {
      save.apply(was.id, :delete)
    } else {
      clashes.push(:undeleted(saved.name))
    }
  }

  for at, mine in set_aside {
    invariant every theirs in old save.matches { stays(theirs, base, save) }
    invariant every version in unsaved.matches {
      stays(version, base, save) or set_aside.has(version)
    }

    invariant every done in set_aside[..at] {
      any kept in save.matches { kept.possessions == done.possessions }
    }

    name = name_of_copy(mine.name)
    save.put(Match { ..mine, id: save.next_id, name, is_unticked: true }, after: mine.id)
    clashes.push(:copied(mine.name))
  }

  clashes
}
