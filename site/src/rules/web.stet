// The web counts the passes from each player to each other player.
import ./possession { Possession, Shirt }

// A link has a direction, so 4 to 8 and 8 to 4 are two links.
pub data Link { from: Shirt, to: Shirt }

pub type Web = Map<Link, Int>

pub spec fn weight(web: Web, link: Link) -> Int { web.get(link) else 0 }

pub spec fn times_played(link: Link, shirts: [Shirt]) -> Int {
  range_list(1, shirts.size).count(i => shirts[i - 1] == link.from and shirts[i] == link.to)
}

pub fn weave(possessions: [Possession]) -> Web {
  // Every entered pass adds exactly one to its directed link, and nothing else adds to any.
  claim every link: Link {
    weight(result, link) == possessions.sum(possession => times_played(link, possession.shirts))
  }

  // The web never shows a link that nobody played, or one from a player to themselves.
  claim every link, passes in result { passes > 0 and link.from != link.to }

  // No pass is lost or counted twice.
  claim result.values().sum() == possessions.sum(possession => possession.shirts.size - 1)

  var web = Web()
  for possession in possessions { add_passes(edit web, possession) }
  web
}

fn add_passes(edit web: Web, possession: Possession) {
  claim every link: Link {
    weight(web, link) == weight(old web, link) + times_played(link, possession.shirts)
  }

  claim web.values().sum() == (old web).values().sum() + possession.shirts.size - 1

  shirts = possession.shirts
  for i in 1..shirts.size {
    web.get_or_insert(Link { from: shirts[i - 1], to: shirts[i] }, 0) += 1
  }
}
