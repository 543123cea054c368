// Puts one shirt in place of another in all of a match's possessions.
import ./possession { Possession, Shirt }
import ./totals { totals_of }

pub type Refusal =
  | not_a_shirt
  | match_gone
  | player_gone(Shirt)
  | linked(from: Shirt, to: Shirt, number: Int)

pub table Refusal.reason(self) -> Text {
  :not_a_shirt              => "Type one shirt number, from 0 to 99."
  :match_gone               => "This match is no longer open, probably because another tab deleted it."
  :player_gone(shirt)       => "Number {shirt} has left this match, probably by a change in another tab."
  :linked(from, to, number) =>
    "Possession {number} has a pass between {from} and {to}, and {to} can’t pass to {to}."
      + " Correct it first, or give another number."
}

// One of the two passed straight to the other.
pub spec fn are_linked(play: Possession, a: Shirt, b: Shirt) -> Bool {
  any i in 1..play.shirts.size {
    (play.shirts[i - 1] == a and play.shirts[i] == b)
      or (play.shirts[i - 1] == b and play.shirts[i] == a)
  }
}

// Each touch by `from` is now by `to`, and nothing else differs.
pub spec fn is_renumbered(was: [Possession], now: [Possession], from: Shirt, to: Shirt) -> Bool {
  now.size == was.size and every at, play in was {
    now[at].ending == play.ending
      and now[at].shirts.size == play.shirts.size
      and every i, shirt in play.shirts {
        now[at].shirts[i] == if shirt == from { to } else { shirt }
      }
  }
}

fn has_pass_between(play: Possession, a: Shirt, b: Shirt) -> Bool {
  for i in 1..play.shirts.size {
    pass = (play.shirts[i - 1], play.shirts[i])
    if pass == (a, b) or pass == (b, a) { return true }
  }

  false
}

// A pass between the two would become one to oneself, and dropping it would change the totals. So
// then nothing changes.
pub fn renumbered(played: [Possession], from: Shirt, to: Shirt) -> List<Possession> {
  // The old number is replaced everywhere or nowhere, and no other is touched.
  claim if played.any(play => are_linked(play, from, to)) {
    result == played
  } else {
    is_renumbered(played, result, from, to)
  }

  // No possession, pass, shot or goal is gained or lost.
  claim totals_of(result) == totals_of(played)

  // It never tries to make a pass to oneself.
  claim never panics

  if played.any(play => has_pass_between(play, from, to)) { return played }
  played.map(play => Possession {
    shirts: play.shirts.map(shirt => if shirt == from { to } else { shirt }),
    ending: play.ending,
  })
}

// How many possessions `renumbered` would change, or why it can't change any.
pub fn count_changes(played: [Possession], from: Shirt, to: Shirt) -> Int fails Refusal {
  claim if succeeds {
    result == range_list(0, played.size).count(i => renumbered(played, from, to)[i] != played[i])
  }

  // A refusal's reason is true, and no other change is refused.
  spec has_played = played.any(play => play.shirts.has(from))
  claim succeeds == (has_played and not played.any(play => are_linked(play, from, to)))
  claim if fails refusal {
    if refusal is :linked(a, b, number) {
      (a, b) == (from, to) and played.get(number - 1) is some(play) and are_linked(play, from, to)
    } else {
      refusal == :player_gone(from) and not has_played
    }
  }

  if played.find_where(play => has_pass_between(play, from, to)) is some(index) {
    fail Refusal.linked(from, to, index + 1)
  }

  if not played.any(play => play.shirts.has(from)) { fail Refusal.player_gone(from) }
  if from == to { 0 } else { played.count(play => play.shirts.has(from)) }
}
