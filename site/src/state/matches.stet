// The match that's open, and what's worked out from it.
import ../drawing/formation { Formation }
import ../rules/sample
import ../rules/web { weave }

pub live possessions = sample.possessions()
pub live links = weave(@possessions)
pub live lineup = Formation(@possessions.flat_map(possession => possession.shirts))
