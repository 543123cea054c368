// The changes that a coach can make to a match.
part of save

const default_name = "My match"

// A change that names a possession also says what the person saw there.
pub type Change =
  | add(Possession)
  | correct(index: Int, seen: Possession, corrected: Possession)
  | remove(index: Int, seen: Possession)
  | rewrite(List<Possession>)
  | renumber(from: Shirt, to: Shirt)
  | place(Placement)
  | rename(Text)
  | start(Text)
  | delete

// `id` is the match that the coach was looking at. Another tab may have opened a different one.
pub fn Save.apply(edit self, id: Int, change: Change) {
  // A change does what it says, and leaves every other possession and match as it was.
  claim does_just(id, change, old self, self)

  // The coach never loses anything from a match that they weren't changing.
  claim every listed in old @matches { listed.id == id or @matches.has(listed) }

  // Changing a number never starts a match, changes one's totals or moves a saved place.
  claim if change is :renumber(_, _) {
    @matches.size == old @matches.size and every i, was in old @matches {
      totals_of(@matches[i].possessions) == totals_of(was.possessions)
        and @matches[i].placements == was.placements
    }
  }

  // A new match never gets an id that has been given out before.
  claim @next_id >= old @next_id
  claim every now in @matches {
    now.id >= old @next_id or (old @matches).any(was => was.id == now.id)
  }

  // Nothing is ever counted along with the sample's possessions, and it keeps its name. Nor does a
  // coach's match ever turn into the sample.
  claim every was in old @matches {
    every now in @matches { now.id != was.id or now.is_sample() == was.is_sample() }
  }

  if change is not (:start(_) | :delete) {
    if @matches.any(listed => listed.id == id and (change is :place(_) or not listed.is_sample())) {
      @mark_used(id)
    } else {
      match change {
        :rewrite([]) if id == sample.id => return
        :add(_) | :rewrite(_) => @start(default_name)
        else => return
      }
    }
  }

  match change {
    :add(possession) => @matches[@last_used].possessions.push(possession)
    :correct(index, seen, corrected) => {
      if @still_has(index, seen) { @matches[@last_used].possessions[index] = corrected }
    }
    :remove(index, seen) => {
      if @still_has(index, seen) { _ = @matches[@last_used].possessions.remove(index) }
    }
    :rewrite(possessions) => @matches[@last_used].possessions = possessions
    :renumber(from, to) =>
      @matches[@last_used].possessions = renumbered(@matches[@last_used].possessions, from, to)
    :place(placement) => {
      @matches[@last_used].placements.retain(other => other.shirt != placement.shirt)
      @matches[@last_used].placements.push(placement)
    }
    :rename(name) => @matches[@last_used].name = name
    :start(name) => @start(name)
    :delete => @delete(id)
  }

  if change is not (:place(_) | :start(_) | :delete) and @matches[@last_used].is_sample() {
    @matches[@last_used].is_lookalike = true
  }
}

// Another tab may have put a different possession at the index, which has to be left alone.
fn Save.still_has(self, index: Int, seen: Possession) -> Bool {
  @matches[@last_used].possessions.get(index) == seen
}

// It's usually the same team, so the players start where the coach last had them.
fn Save.start(edit self, name: Str) {
  placements = copy @matches[@last_used].placements
  @matches.push(Match { id: @next_id, name, placements, is_unticked: none })
  @next_id += 1
  @last_used = @matches.size - 1
}

// There's always a match to type into, so deleting the last one starts another.
fn Save.delete(edit self, id: Int) {
  index = @matches.find_where(listed => listed.id == id) else return
  last_used_id = @matches[@last_used].id
  if @matches.size == 1 { @start(default_name) }
  @last_used = @matches.size - 2
  _ = @matches.remove(index)

  // If a different match was the last used, it still is.
  @mark_used(last_used_id)
}
