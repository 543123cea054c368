// Puts one shirt in place of another in all of a match's possessions.
import ./possession { Possession, Shirt }
import ./totals { totals_of }

// One of the two passed straight to the other.
pub spec fn are_linked(play: Possession, a: Shirt, b: Shirt) -> Bool {
  any i in 1..play.shirts.size {
    (play.shirts[i - 1] == a and play.shirts[i] == b)
      or (play.shirts[i - 1] == b and play.shirts[i] == a)
  }
}

// Each touch by `from` is now by `to`, and nothing else differs.
pub spec fn is_renumbered(was: [Possession], now: [Possession], from: Shirt, to: Shirt) -> Bool {
  now.size == was.size and every at, play in was {
    now[at].ending == play.ending
      and now[at].shirts.size == play.shirts.size
      and every i, shirt in play.shirts {
        now[at].shirts[i] == if shirt == from { to } else { shirt }
      }
  }
}

fn has_pass_between(play: Possession, a: Shirt, b: Shirt) -> Bool {
  for i in 1..play.shirts.size {
    pass = (play.shirts[i - 1], play.shirts[i])
    if pass == (a, b) or pass == (b, a) { return true }
  }

  false
}

// A pass between the two would become one to oneself, and dropping it would change the totals. So
// then nothing changes.
pub fn renumbered(played: [Possession], from: Shirt, to: Shirt) -> List<Possession> {
  // The old number is replaced everywhere or nowhere, and no other is touched.
  claim if played.any(play => are_linked(play, from, to)) {
    result == played
  } else {
    is_renumbered(played, result, from, to)
  }

  // No possession, pass, shot or goal is gained or lost.
  claim totals_of(result) == totals_of(played)

  if played.any(play => has_pass_between(play, from, to)) { return played }
  played.map(play => Possession {
    shirts: play.shirts.map(shirt => if shirt == from { to } else { shirt }),
    ending: play.ending,
  })
}
