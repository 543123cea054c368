test "no changes leave two matches with one id, or none to open" (changes: List<Change>) {
  var save = Save.with_sample()
  for change in changes {
    save.apply(save.last_used_match().id, change)
    expect save.matches.count(listed => listed.id == save.last_used_match().id) == 1
  }
}

test "a change to a possession that's no longer there does nothing" {
  var save = Save.with_sample()
  save.apply(sample.id, :add(Possession { shirts: [4, 8], ending: :shot }))
  (before, id) = (copy save, save.last_used_match().id)
  stale = Possession { shirts: [77], ending: :loss }
  index = each(0, 500)
  save.apply(id, :remove(index, stale))
  save.apply(id, :correct(index, stale, stale))
  expect save == before
}

test "what's aimed at a match that Undo took back doesn't land in the next one" {
  var save = Save.with_sample()
  save.apply(sample.id, :start("City"))
  city = save.last_used_match().id
  save.restore(Save.with_sample())
  save.apply(sample.id, :start("United"))
  save.apply(city, :add(Possession { shirts: [7, 9], ending: :goal }))
  expect save.last_used_match().name == "My match"
}

test "a number changes in the match that it's aimed at, and never in the sample" {
  var save = Save.with_sample()
  for name in ["Rovers", "City"] {
    save.apply(sample.id, :start(name))
    save.apply(save.last_used_match().id, :add(Possession { shirts: [4, 8], ending: :shot }))
  }

  for id in [sample.id, save.matches[1].id, 500] { save.apply(id, :renumber(4, 44)) }
  expect save.matches[0].is_sample()
  expect save.own_matches().map(listed => listed.possessions[0].shirts[0]) == [44, 4]
}

test "a match is counted until it's unticked, and the sample never is" {
  var save = Save.with_sample()
  for name in ["Rovers", "City", "United"] { save.apply(sample.id, :start(name)) }
  save.tick(save.matches[2].id, false)
  save.tick(sample.id, true)
  expect save.own_matches().map(listed => listed.name) == ["Rovers", "City", "United"]
  expect save.ticked_matches().map(listed => listed.name) == ["Rovers", "United"]
}

test "neither a tick nor undoing one changes which match was last used" {
  var save = Save.with_sample()
  for name in ["Rovers", "City"] { save.apply(sample.id, :start(name)) }
  before = copy save
  save.tick(save.matches[1].id, false)
  expect save.last_used_match().name == "City"
  save.mark_used(sample.id)
  save.restore(before)
  expect save.last_used_match().is_sample() and save.matches == before.matches
}

test "what an earlier version of the page saved is still read, and written the same way" {
  saved = `{"matches":[{"id":2,"name":"Rovers","possessions":[{"shirts":[4,8],"ending":"goal"}],`
    + `"placements":[{"shirt":4,"x":50,"y":60}]},`
    + `{"id":5,"name":"City","possessions":[],"placements":[]}],"open":1,"next_id":7}`
  save = json.decode<Save>(saved)
  expect save.last_used_match().name == "City" and json.encode(save) == saved
  expect save.ticked_matches() == save.matches

  // The proofs rest on these rules, so text that breaks one mustn't get in.
  (good, bad) = each(
    (`"id":5`, `"id":2`),
    (`"next_id":7`, `"next_id":5`),
    (`"open":1`, `"open":2`),
    ("[4,8]", "[4,4]"),
    ("[4,8]", "[]"),
  )
  expect json.try_decode<Save>(saved.replace(good, bad)) is none
}
