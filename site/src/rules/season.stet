// All that's saved: the coach's matches, and which of them is open.
import json { Json }
import ./possession { Possession, Shirt }
import ./sample

const default_name = "My match"

// Where the coach has put a player, in the units of the pitch's drawing.
pub data Placement { shirt: Shirt, x: Int, y: Int }

pub data Match {
  key id: Int,
  name: Text,
  possessions: List<Possession> = [],
  placements: List<Placement> = [],
}

pub data Season { matches: List<Match>, open: Int, next_id: Int } where 0 <= open < matches.size

pub Placement is Json
pub Match is Json
pub Season is Json

pub fn Season.with_sample() -> Season {
  first = Match { id: 1, name: "Sample match", possessions: sample.possessions() }
  Season { matches: [first], open: 0, next_id: 2 }
}

pub fn Season.open_match(self) -> Match { @matches[@open] }

// A change that names a possession also says what the person saw there.
pub type Change =
  | add(Possession)
  | correct(index: Int, seen: Possession, corrected: Possession)
  | remove(index: Int, seen: Possession)
  | rewrite(id: Int, possessions: List<Possession>)
  | place(Placement)
  | rename(Text)
  | start(Text)
  | delete(id: Int)

// These all apply to the open match, unless they name another.
pub fn Season.apply(edit self, change: Change) {
  match change {
    :add(possession) => @matches[@open].possessions.push(possession)
    :correct(index, seen, corrected) => {
      if @still_has(index, seen) { @matches[@open].possessions[index] = corrected }
    }
    :remove(index, seen) => {
      if @still_has(index, seen) { _ = @matches[@open].possessions.remove(index) }
    }
    :rewrite(id, possessions) => @rewrite(id, possessions)
    :place(placement) => {
      @matches[@open].placements.retain(other => other.shirt != placement.shirt)
      @matches[@open].placements.push(placement)
    }
    :rename(name) => @matches[@open].name = name
    :start(name) => @start(name)
    :delete(id) => @delete(id)
  }
}

// Another tab may have put a different possession at the index, which has to be left alone.
fn Season.still_has(self, index: Int, seen: Possession) -> Bool {
  @matches[@open].possessions.get(index) == seen
}

// If another tab has deleted the match, the possessions go into a new one.
fn Season.rewrite(edit self, id: Int, possessions: [Possession]) {
  @switch_to(id)
  if @matches[@open].id != id { @start(default_name) }
  @matches[@open].possessions = possessions
}

// It's usually the same team, so the players start where the coach last had them.
fn Season.start(edit self, name: Str) {
  @matches.push(Match { id: @next_id, name, placements: @matches[@open].placements })
  @next_id += 1
  @open = @matches.size - 1
}

// There's always a match to type into, so deleting the last one starts another.
fn Season.delete(edit self, id: Int) {
  index = @matches.find_where(listed => listed.id == id) else return
  open_id = @matches[@open].id
  if @matches.size == 1 { @start(default_name) }
  @open = @matches.size - 2
  _ = @matches.remove(index)

  // Another tab may have opened a different match, and be typing into it.
  @switch_to(open_id)
}

pub fn Season.switch_to(edit self, id: Int) {
  @open = @matches.find_where(listed => listed.id == id) else @open
}

test "no changes leave two matches with one id, or none open" (changes: List<Change>) {
  var season = Season.with_sample()
  for change in changes {
    season.apply(change)
    expect season.matches.count(listed => listed.id == season.open_match().id) == 1
  }
}

test "a change to a possession that's no longer there does nothing" {
  var season = Season.with_sample()
  stale = Possession { shirts: [77], ending: :loss }
  index = each(0, 500)
  season.apply(:remove(index, stale))
  season.apply(:correct(index, stale, stale))
  expect season == Season.with_sample()
}
