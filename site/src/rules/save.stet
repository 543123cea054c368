// All that's saved: every match, with the sample and the unticked ones, and which was last used.
// That's the last that any tab opened or changed, and it's the one that a new tab opens.
import json { Json }
import ./one_match { Match, Placement }
import ./possession { Possession, Shirt }
import ./renumbering { are_linked, is_renumbered, renumbered }
import ./sample
import ./totals { totals_of }

part save/changes, save/change_specs, save/ticks, save/undoing, save/merging

pub type Save { pub readonly matches: List<Match>, last_used: Int, pub readonly next_id: Int }
  where 0 <= last_used < matches.size
  // No two matches have one id, and the next one can't get an id that's in use.
  // allow(slow-guard): each match is started by hand, so there are hundreds at most.
  claim every i in 0..@matches.size {
    every j in 0..i { @matches[i].id != @matches[j].id }
  }
  claim every listed in @matches { listed.id < @next_id }

// The field keeps the name that it has always been stored under.
pub Save is Json { last_used as "open" }

pub fn Save.with_sample() -> Save {
  first = Match { id: sample.id, name: sample.name, possessions: sample.possessions }
  Save { matches: [first], last_used: 0, next_id: 2 }
}

pub fn Save.last_used_match(self) -> Match {
  // A new tab shows the match that the other claims call the last used.
  claim result == @matches[@last_used]

  @matches[@last_used]
}

pub fn Save.find(self, id: Int) -> Match? {
  claim every listed in @matches { listed.id != id or result == listed }
  claim if result is some(found) { found.id == id and @matches.has(found) }

  @matches.first_where(listed => listed.id == id)
}

// `kept` is the id of the match that a tab had open, or none for a new tab.
pub fn Save.match_to_show(self, kept: Int?) -> Match {
  // A tab keeps its match for as long as that's there, whatever else has changed.
  claim every listed in @matches { listed.id != kept or result == listed }
  claim if not @matches.any(listed => listed.id == kept) {
    result == @matches[if kept is none { @last_used } else { @matches.size - 1 }]
  }

  id = kept else return @last_used_match()
  @matches[@matches.find_where(listed => listed.id == id) else (@matches.size - 1)]
}

pub fn Save.mark_used(edit self, id: Int) {
  claim @matches == old @matches and @next_id == old @next_id
  claim if @matches.any(listed => listed.id == id) {
    @matches[@last_used].id == id
  } else {
    @last_used == old @last_used
  }

  @last_used = @matches.find_where(listed => listed.id == id) else @last_used
}
