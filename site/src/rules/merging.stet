// Brings together what a tab couldn't save and what other tabs have saved meanwhile. Throughout,
// `base` is the saved version that both started from.
import ./possession { Possession }
import ./season { Match, Placement, Season }

// Each has the match's name.
pub type Clash = copied(Text) | undeleted(Text)

pub table Clash.notice(self) -> Text {
  :copied(name)    =>
    "Another tab also changed “{name}”, so this tab’s version is kept as “{name_of_copy(name)}”."
      + " That’s unticked in the season."
  :undeleted(name) => "“{name}” was deleted in one tab and changed in another, so it’s kept."
}

fn name_of_copy(name: Str) -> Text { "{name} (copy)" }

fn only_adds(base: [Possession], now: [Possession]) -> Bool {
  now.size >= base.size and now[..base.size] == base
}

// Both tabs' changes to a match's possessions, or none if they clash.
fn joined(base: [Possession], unsaved: [Possession], saved: [Possession]) -> List<Possession>? {
  if only_adds(base, unsaved) { return saved + unsaved[base.size..] }
  if only_adds(base, saved) { return unsaved + saved[base.size..] }
  if unsaved == saved { saved.list() } else { none }
}

// Each player goes by the tab that moved them, or by what's saved if both did.
fn joined_places(base: [Placement], unsaved: [Placement], saved: [Placement]) -> List<Placement> {
  moved_there = saved.filter(place => not base.has(place))
  unsaved.filter(place => {
    (saved.has(place) or not base.has(place))
      and not moved_there.any(other => other.shirt == place.shirt)
  }) + moved_there
}

// The saved match, with these possessions, and with whatever else only this tab changed.
fn joined_match(base: Match, unsaved: Match, saved: Match, possessions: [Possession]) -> Match {
  var both = Match {
    ..saved,
    name: if saved.name == base.name { unsaved.name } else { saved.name },
    possessions,
    placements: joined_places(base.placements, unsaved.placements, saved.placements),
    is_unticked: if saved.is_unticked == base.is_unticked {
      unsaved.is_unticked
    } else {
      saved.is_unticked
    },
  }

  if both.is_sample() and not unsaved.is_sample() { both.is_lookalike = true }
  both
}

// Puts this tab's unsaved changes into `season`, which starts as what's saved now.
pub fn merge(edit season: Season, base: Season, unsaved: Season) -> List<Clash> {
  var clashes = List<Clash>(), set_aside = List<Match>(), previous: Int? = none
  for mine in unsaved.matches {
    match (base.find(mine.id), season.find(mine.id)) {
      (none, none) => season.put(mine, after: previous)
      (some(was), none) => {
        if mine.possessions == was.possessions { continue }
        season.put(mine, after: previous)
        clashes.push(:undeleted(mine.name))
      }
      (some(was), some(saved)) => {
        both = joined(was.possessions, mine.possessions, saved.possessions)
        if both is none { set_aside.push(mine) }
        season.put(joined_match(was, mine, saved, both else saved.possessions))
      }

      // Each tab has brought it back, as Undo does, so there's no telling which changed it.
      (none, some(saved)) => if mine.possessions != saved.possessions { set_aside.push(mine) }
    }

    previous = mine.id
  }

  for mine in set_aside {
    name = name_of_copy(mine.name)
    season.put(Match { ..mine, id: season.next_id, name, is_unticked: true }, after: mine.id)
    clashes.push(:copied(mine.name))
  }

  for was in base.matches {
    if unsaved.find(was.id) is not none { continue }
    saved = season.find(was.id) else continue
    if saved.possessions == was.possessions {
      season.apply(was.id, :delete)
    } else {
      clashes.push(:undeleted(saved.name))
    }
  }

  clashes
}
