// Picks the signature move: the shape that brings the ball back, and does most to make shots.
import ./combination { Combination }
import ./rounding { nearest_whole }
import ./row { Rate, Row, is_peer }

// A row, and the other shapes with as many passes, which it's measured against.
pub data Contender { row: Row, peers: Rate }

pub fn measure(rows: [Row], combinations: [Combination]) -> List<Contender> {
  claim result.size == rows.size
  claim every i, row in rows {
    result[i].row == row
      and result[i].peers.played == combinations.count(found => is_peer(found, row.shape))
      and result[i].peers.shots
        == combinations.count(found => is_peer(found, row.shape) and found.ending != :loss)
  }

  rows.map(row => Contender { row, peers: row.rate_of_peers(combinations) })
}

spec fn shots(it: Contender) -> Int { it.row.instances.count(found => found.ending != :loss) }

// The peers' shots over this is their rate, which is then zero if there are no peers.
spec fn scale(it: Contender) -> Int { max(1, it.peers.played) }

// Its extra shots, multiplied by `scale` to make them whole.
spec fn scaled_extra(it: Contender) -> Int {
  shots(it) * scale(it) - it.row.instances.size * it.peers.shots
}

// Extra shots stay a fraction, since rounding them could make or break a tie.
pub data Fraction { over: Int, under: Int } where under > 0

// The shots that followed it, less those that would have followed at its peers' rate.
pub fn Contender.extra_shots(self) -> Fraction {
  claim result.over == scaled_extra(self) and result.under == scale(self)

  own = @row.rate()
  if @peers.played == 0 { return Fraction { over: own.shots, under: 1 } }
  Fraction { over: own.shots * @peers.played - own.played * @peers.shots, under: @peers.played }
}

// They're rounded to a tenth, unless they're whole, and a lead is never shown as none.
pub fn spell_extra_shots(extra: Fraction) -> Text {
  if extra.over % extra.under == 0 {
    return (extra.over / extra.under).with_noun("extra shot", "extra shots")
  }

  if 10 * extra.over < extra.under { return "less than 0.1 extra shots" }
  tenths = nearest_whole(10 * extra.over, extra.under)
  "{tenths / 10}.{tenths % 10} extra shots"
}

spec fn qualifies(it: Contender) -> Bool { it.row.shape.comes_back() and scaled_extra(it) > 0 }

// This has the sign of a's extra shots less b's.
spec fn lead(a: Contender, b: Contender) -> Int {
  scaled_extra(a) * scale(b) - scaled_extra(b) * scale(a)
}

spec fn wins_tie(a: Contender, b: Contender) -> Bool {
  if shots(a) != shots(b) { return shots(a) > shots(b) }
  if a.row.shape.pass_count() != b.row.shape.pass_count() {
    return a.row.shape.pass_count() < b.row.shape.pass_count()
  }

  first = a.row.instances.first() else return false
  other = b.row.instances.first() else return false
  first.possession < other.possession
    or (first.possession == other.possession and first.start < other.start)
}

spec fn outranks(a: Contender, b: Contender) -> Bool {
  lead(a, b) > 0 or (lead(a, b) == 0 and wins_tie(a, b))
}

// What puts one contender ahead of another, in the order that they're tried.
pub type Edge = more_extra_shots | more_shots | fewer_passes | played_first

pub fn Contender.edge_over(self, rival: Contender) -> Edge? {
  claim (result is not none) == outranks(self, rival)
  claim (result == :more_extra_shots) == (lead(self, rival) > 0)

  (ours, theirs) = (@extra_shots(), rival.extra_shots())
  (debut, rival_debut) = (@row.instances[0], rival.row.instances[0])
  margins = [
    (Edge.more_extra_shots, ours.over * theirs.under - theirs.over * ours.under),
    (Edge.more_shots, @row.rate().shots - rival.row.rate().shots),
    (Edge.fewer_passes, rival.row.shape.pass_count() - @row.shape.pass_count()),
    (Edge.played_first, rival_debut.possession - debut.possession),
    (Edge.played_first, rival_debut.start - debut.start),
  ]

  (edge, margin) = try margins.first_where(((_, margin)) => margin != 0)
  if margin > 0 { edge } else { none }
}

proof fn outranking_is_transitive(a: Contender, b: Contender, c: Contender) {
  claim if outranks(a, b) and outranks(b, c) { outranks(a, c) }

  prove lead(a, c) * scale(b) == lead(a, b) * scale(c) + lead(b, c) * scale(a)
}

// The contenders may be in any order.
pub fn signature(contenders: [Contender]) -> Contender? {
  claim (result is none) == every it in contenders { not qualifies(it) }
  claim if result is some(best) { contenders.has(best) and qualifies(best) }
  claim if result is some(best) {
    every it in contenders { not (qualifies(it) and outranks(it, best)) }
  }

  // The coach is never sent to drill a shape that made no shot, or did no better than its peers.
  claim if result is some(best) {
    shots(best) > 0
      and (best.peers.played == 0
        or shots(best) * best.peers.played > best.peers.shots * best.row.instances.size)
  }

  var best: Contender? = none
  for at, contender in contenders {
    invariant (best is none) == every it in contenders[..at] { not qualifies(it) }
    invariant if best is some(leader) {
      contenders.has(leader)
        and qualifies(leader)
        and every it in contenders[..at] { not (qualifies(it) and outranks(it, leader)) }
    }

    if not contender.row.shape.comes_back() or contender.extra_shots().over <= 0 { continue }
    if best is some(leader) {
      if contender.edge_over(leader) is none { continue }
      prove every it in contenders[..at] { not (qualifies(it) and outranks(it, contender)) } by {
        outranking_is_transitive(it, contender, leader)
      }
    }

    best = contender
  }

  best
}

// The one that would be the signature without the winner.
pub fn runner_up(winner: Contender, contenders: [Contender]) -> Contender? {
  signature(contenders.filter(other => other.row.shape != winner.row.shape))
}
