// The season is its matches laid end to end, so every rule for one match holds for it too.
import ./combination { find_all, times_among, times_in }
import ./one_match { Match, Placement }
import ./possession { Possession }
import ./shape { Shape }
import ./totals { totals_of }
import ./web { Link, times_played, weave, weight }

pub fn possessions_in(matches: [Match]) -> List<Possession> {
  claim result.size == matches.sum(listed => listed.possessions.size)

  matches.flat_map(listed => listed.possessions)
}

proof fn sum_splits(matches: [Match], f: fn(Possession) -> Int) {
  claim matches.flat_map(listed => listed.possessions).sum(f)
    == matches.sum(listed => listed.possessions.sum(f))
}

proof fn count_splits(matches: [Match], f: fn(Possession) -> Bool) {
  claim matches.flat_map(listed => listed.possessions).count(f)
    == matches.sum(listed => listed.possessions.count(f))
}

// The season's count for any link, shape or total is exactly the sum over its matches. Each of
// these only requires that counting a match doesn't run out of room.
pub proof fn links_add_up(matches: [Match], link: Link) {
  require every listed in matches { weave(listed.possessions) returns _ }
  claim if weave(possessions_in(matches)) returns web {
    weight(web, link) == matches.sum(listed => weight(weave(listed.possessions), link))
  }

  sum_splits(matches, play => times_played(link, play.shirts))
}

pub proof fn shapes_add_up(matches: [Match], shape: Shape, shots_only: Bool) {
  require every listed in matches { find_all(listed.possessions) returns _ }
  claim if find_all(possessions_in(matches)) returns all {
    times_among(all, shape, shots_only)
      == matches.sum(listed => times_among(find_all(listed.possessions), shape, shots_only))
  }

  sum_splits(matches, play => times_in(play, shape, shots_only))
  sum_same(
    matches,
    listed => times_among(find_all(listed.possessions), shape, shots_only),
    listed => listed.possessions.sum(play => times_in(play, shape, shots_only)),
  )
}

pub proof fn totals_add_up(matches: [Match]) {
  require every listed in matches { totals_of(listed.possessions) returns _ }
  claim if totals_of(possessions_in(matches)) returns all {
    all.possessions == matches.sum(listed => totals_of(listed.possessions).possessions)
      and all.passes == matches.sum(listed => totals_of(listed.possessions).passes)
      and all.shots == matches.sum(listed => totals_of(listed.possessions).shots)
      and all.goals == matches.sum(listed => totals_of(listed.possessions).goals)
  }

  sum_splits(matches, play => play.shirts.size - 1)
  count_splits(matches, play => play.ending != :loss)
  count_splits(matches, play => play.ending == :goal)
  sum_same(matches, it => totals_of(it.possessions).possessions, it => it.possessions.size)
  sum_same(
    matches,
    it => totals_of(it.possessions).passes,
    it => it.possessions.sum(play => play.shirts.size - 1),
  )
  sum_same(
    matches,
    it => totals_of(it.possessions).shots,
    it => it.possessions.count(play => play.ending != :loss),
  )
}

// A later place overrides an earlier one, so a player ends up at the newest match's.
pub fn placements_in(matches: [Match]) -> List<Placement> {
  matches.flat_map(listed => listed.placements)
}

// A position among the matches, and a position among that one's possessions.
pub data Source { match_at: Int, possession_at: Int }

// Where one of `possessions_in(matches)` came from.
pub fn source_of(possession: Int, matches: [Match]) -> Source? {
  claim (result is none) == not (0 <= possession < matches.sum(listed => listed.possessions.size))
  claim if result is some(source) {
    0 <= source.match_at < matches.size
      and 0 <= source.possession_at < matches[source.match_at].possessions.size
      and possession
        == matches[..source.match_at].sum(listed => listed.possessions.size) + source.possession_at
  }

  // An instance is never credited to some other possession.
  claim if result is some(source) {
    matches.flat_map(listed => listed.possessions).get(possession)
      == matches[source.match_at].possessions.get(source.possession_at)
  }

  var earlier = 0
  for match_at, listed in matches {
    if earlier <= possession < earlier + listed.possessions.size {
      return Source { match_at, possession_at: possession - earlier }
    }

    earlier += listed.possessions.size
  }

  none
}

test "a possession is traced to its match, past any that are empty" {
  play = Possession { shirts: [4], ending: :loss }
  matches =
    [0, 2, 0, 1].map(size => Match { id: 7, name: "", possessions: [copy play].repeat(size) })
  expect [-1, 0, 1, 2, 3].map(
    at => source_of(at, matches).map(it => (it.match_at, it.possession_at))
  ) == [none, (1, 0), (1, 1), (3, 0), none]
}
