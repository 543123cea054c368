// The changes that a coach can make to a match.
part of save

const default_name = "My match"

// A change that names a possession also says what the person saw there.
pub type Change =
  | add(Possession)
  | correct(index: Int, seen: Possession, corrected: Possession)
  | remove(index: Int, seen: Possession)
  | rewrite(List<Possession>)
  | renumber(from: Shirt, to: Shirt)
  | place(Placement)
  | rename(Text)
  | start(Text)
  | delete

// `id` is the match that the coach was looking at. Another tab may have opened a different one.
pub fn Save.apply(edit self, id: Int, change: Change) {
  // A change does what it says, and leaves every other possession and match as it was.
  claim does_just(id, change, old self, self)

  // The coach never loses anything from a match that they weren't changing.
  claim every listed in old @matches { listed.id == id or @matches.has(listed) }

  // Changing a number never starts a match, changes one's totals or moves a saved place.
  claim if change is :renumber(_, _) {
    @matches.size == old @matches.size and every i, was in old @matches {
      totals_of(@matches[i].possessions) == totals_of(was.possessions)
        and @matches[i].placements == was.placements
    }
  }

  // A new match never gets an id that has been given out before.
  claim @next_id >= old @next_id
  claim every now in @matches {
    now.id >= old @next_id or (old @matches).any(was => was.id == now.id)
  }

  // Nothing is ever counted along with the sample's possessions, and it keeps its name. Nor does a
  // coach's match ever turn into the sample.
  claim every was in old @matches {
    every now in @matches { now.id != was.id or now.is_sample() == was.is_sample() }
  }

  // `own` is none if the match is the sample, or if another tab has deleted it.
  own = copy @matches.first_where(listed => listed.id == id and not listed.is_sample())
  match (change, own) {
    (:start(name), _) => @start(name, [])
    (:delete, _) => @delete(id)
    (:place(placement), _) => @place(id, placement)

    // With no match of the coach's to go into, new possessions start one.
    (:rewrite([]), none) if id == sample.id => {}
    (:rewrite(possessions), none) => @start(default_name, possessions)
    (:add(possession), none) => @start(default_name, [possession])
    (_, none) => {}

    (:add(possession), some(was)) => @revise(was, was.possessions + [possession])
    (:correct(index, seen, corrected), some(was)) =>
      @revise(was, with_correction(was.possessions, index, seen, corrected))
    (:remove(index, seen), some(was)) => @revise(was, with_removal(was.possessions, index, seen))
    (:rewrite(possessions), some(was)) => @revise(was, possessions)
    (:renumber(from, to), some(was)) => @revise(was, renumbered(was.possessions, from, to))
    (:rename(name), some(was)) => @revise(was, was.possessions, name: name)
  }
}

// Another tab may have put a different possession at the index, and these two leave that alone.
fn with_correction(
  take played: List<Possession>,
  index: Int,
  seen: Possession,
  corrected: Possession,
) -> List<Possession> {
  if played.get(index) == seen { played[index] = corrected }
  played
}

fn with_removal(take played: List<Possession>, index: Int, seen: Possession) -> List<Possession> {
  if played.get(index) == seen { _ = played.remove(index) }
  played
}

// `was` has to be one of the matches. It keeps its name, unless it's given another.
fn Save.revise(edit self, was: Match, take possessions: List<Possession>, name: Str? = none) {
  proved require @matches.has(was)

  @mark_used(was.id)
  @matches[@last_used] = was.followed_by(Match { ..was, name: name else was.name, possessions })
}

fn Save.place(edit self, id: Int, placement: Placement) {
  @last_used = @matches.find_where(listed => listed.id == id) else return
  @matches[@last_used].placements.retain(other => other.shirt != placement.shirt)
  @matches[@last_used].placements.push(placement)
}

// It's usually the same team, so the players start where the coach last had them.
fn Save.start(edit self, name: Str, take possessions: List<Possession>) {
  placements = copy @matches[@last_used].placements
  @matches.push(Match { id: @next_id, name, possessions, placements })
  @next_id += 1
  @last_used = @matches.size - 1
}

// There's always a match to type into, so deleting the last one starts another.
fn Save.delete(edit self, id: Int) {
  index = @matches.find_where(listed => listed.id == id) else return
  last_used_id = @matches[@last_used].id
  if @matches.size == 1 { @start(default_name, []) }
  @last_used = @matches.size - 2
  _ = @matches.remove(index)

  // If a different match was the last used, it still is.
  @mark_used(last_used_id)
}
