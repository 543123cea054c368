// Picks the signature move: the shape that brings the ball back, and does most to make shots.
import ./combination { Combination }
import ./row { Rate, Row, is_peer }

// A row, and the other shapes with as many passes, which it's measured against.
pub data Contender { row: Row, peers: Rate }

// Extra shots stay a fraction, since rounding them could make or break a tie.
pub data Fraction { over: Int, under: Int } where under > 0

// The shots that followed it, less those that would have followed at its peers' rate.
pub fn Contender.extra_shots(self) -> Fraction {
  own = @row.rate()
  if @peers.played == 0 { return Fraction { over: own.shots, under: 1 } }
  Fraction { over: own.shots * @peers.played - own.played * @peers.shots, under: @peers.played }
}

// What puts one contender ahead of another, in the order that they're tried.
pub type Edge = more_extra_shots | more_shots | fewer_passes | played_first

// It's none unless this one is ahead.
pub fn Contender.edge_over(self, rival: Contender) -> Edge? {
  (ours, theirs) = (@extra_shots(), rival.extra_shots())
  leads = [
    (Edge.more_extra_shots, ours.over * theirs.under - theirs.over * ours.under),
    (Edge.more_shots, @row.rate().shots - rival.row.rate().shots),
    (Edge.fewer_passes, rival.row.shape.pass_count() - @row.shape.pass_count()),
    (Edge.played_first, rival.row.instances[0].possession - @row.instances[0].possession),
    (Edge.played_first, rival.row.instances[0].start - @row.instances[0].start),
  ]

  (edge, lead) = try leads.first_where(((_, lead)) => lead != 0)
  if lead > 0 { edge } else { none }
}

pub data Verdict { winner: Contender, runner_up: Contender? }

spec fn shots(row: Row) -> Int { row.instances.count(found => found.ending != :loss) }

// The peers' shot rate is the first of these over the second, and so is zero if there are no peers.
spec fn peer_shots(row: Row, all: [Combination]) -> Int {
  all.count(found => is_peer(found, row.shape) and found.ending != :loss)
}

spec fn peer_plays(row: Row, all: [Combination]) -> Int {
  max(1, all.count(found => is_peer(found, row.shape)))
}

// Its extra shots, multiplied by `peer_plays` to make them whole.
spec fn scaled_extra(row: Row, all: [Combination]) -> Int {
  shots(row) * peer_plays(row, all) - row.instances.size * peer_shots(row, all)
}

spec fn qualifies(row: Row, all: [Combination]) -> Bool {
  row.shape.comes_back() and scaled_extra(row, all) > 0
}

spec fn outranks(a: Row, b: Row, all: [Combination]) -> Bool {
  lead = scaled_extra(a, all) * peer_plays(b, all) - scaled_extra(b, all) * peer_plays(a, all)
  if lead != 0 { return lead > 0 }
  if shots(a) != shots(b) { return shots(a) > shots(b) }
  if a.shape.pass_count() != b.shape.pass_count() {
    return a.shape.pass_count() < b.shape.pass_count()
  }

  first = a.instances.first() else return false
  other = b.instances.first() else return false
  first.possession < other.possession
    or (first.possession == other.possession and first.start < other.start)
}

// `rows` are the shapes that recur among `combinations`, in any order.
pub fn signature(rows: [Row], combinations: [Combination]) -> Verdict? {
  claim (result is none) == every row in rows { not qualifies(row, combinations) }
  claim if result is some(verdict) {
    rows.has(verdict.winner.row)
      and qualifies(verdict.winner.row, combinations)
      and every row in rows {
        not (qualifies(row, combinations) and outranks(row, verdict.winner.row, combinations))
      }
  }

  // The coach is never sent to drill a shape that made no shot, or that did no better than the
  // rest.
  claim if result is some(verdict) {
    best = verdict.winner.row
    shots(best) > 0
      and shots(best) * peer_plays(best, combinations)
        > peer_shots(best, combinations) * best.instances.size
  }

  contenders = rows
    .filter(row => row.shape.comes_back())
    .map(row => Contender { row, peers: row.rate_of_peers(combinations) })
    .filter(contender => contender.extra_shots().over > 0)
  winner = try best_of(contenders)
  others = contenders.filter(other => other.row.shape != winner.row.shape)
  Verdict { winner, runner_up: best_of(others) }
}

fn best_of(contenders: [Contender]) -> Contender? {
  var best = copy try contenders.first()
  for contender in contenders {
    if contender.edge_over(best) is not none { best = contender }
  }

  best
}
