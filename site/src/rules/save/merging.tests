import ../notation { parse, parse_lines }

const rovers = 2
const city = 3

fn two_matches() -> Save {
  var save = Save.with_sample()
  for (name, lines) in [("Rovers", "4 8 s"), ("City", "7 9 l\n1 2 l")] {
    save.apply(1, :start(name))
    save.apply(save.last_used_match().id, :rewrite(parse_lines(lines)))
  }

  save.apply(city, :place(Placement { shirt: 7, x: 50, y: 50 }))
  save
}

// Each tab makes its changes to City. As on the page, the one that can't save skips some ids.
fn merged(here: [Change], there: [Change]) -> (Save, List<Clash>) {
  var unsaved = two_matches(), saved = two_matches()
  unsaved.skip_ids(unsaved.next_id, 1000)
  for change in here { unsaved.apply(city, change) }
  for change in there { saved.apply(city, change) }
  clashes = merge(edit saved, two_matches(), unsaved)
  (saved, clashes)
}

// Checks the matches that come after Rovers.
fn expect_merge(here: [Change], there: [Change], expected: Str, clashes: [Clash] = []) {
  (save, found) = merged(here, there)
  expect save.matches[..2] == two_matches().matches[..2] and found == clashes
  expect save.matches[2..]
      .map(listed => "{listed.name}: {listed.possessions.map(notation.write).join(", ")}")
      .join("; ")
    == expected
}

fn add(line: Str) -> Change { :add(parse(line)) }
fn correct(line: Str) -> Change { :correct(0, parse("7 9 l"), parse(line)) }
fn move(shirt: Int, x: Int) -> Change { :place(Placement { shirt, x, y: 50 }) }

test "what one tab only added goes after the other's possessions, whatever became of those" {
  expect_merge([add("3 s")], [add("5 g")], "City: 7 9 loss, 1 2 loss, 5 goal, 3 shot")
  expect_merge([add("3 s")], [add("3 s")], "City: 7 9 loss, 1 2 loss, 3 shot, 3 shot")
  expect_merge([add("3 s")], [:rewrite([])], "City: 3 shot")
  expect_merge([:rewrite([])], [add("3 s")], "City: 3 shot")
  expect_merge([correct("6 g"), add("3 s")], [add("5 g")], "City: 6 goal, 1 2 loss, 3 shot, 5 goal")
}

test "if both altered the possessions differently, this tab's version is an unticked copy" {
  (here, there) = ([correct("6 g"), add("3 s")], [correct("5 g")])
  both = "City: 5 goal, 1 2 loss; City (copy): 6 goal, 1 2 loss, 3 shot"
  expect_merge(here, there, both, clashes: [:copied("City")])
  expect merged(here, there).0.ticked_matches().map(listed => listed.name) == ["Rovers", "City"]
  expect_merge(there, there, "City: 5 goal, 1 2 loss")
}

test "a deleted match only stays if the other tab changed its possessions" {
  kept = "City: 7 9 loss, 1 2 loss, 3 shot"
  expect_merge([add("3 s")], [:delete], kept, clashes: [:undeleted("City")])
  expect_merge([:delete], [add("3 s")], kept, clashes: [:undeleted("City")])
  harmless = each([Change.delete].list(), [move(7, 90), :rename("Town")].list())
  expect_merge(harmless, [:delete], "")
  expect_merge([:delete], harmless, "")
}

test "if the other tab undoes its deletion, what this one added needs no copy" {
  (change, size) = each((add("3 s"), 3), (correct("6 g"), 4))
  (kept, _) = merged([change], [:delete])
  var undone = two_matches()
  _ = merge(edit undone, merged([], [:delete]).0, kept)
  expect undone.matches.size == size
  expect undone.matches[size - 1].possessions == kept.matches[2].possessions
}

test "matches that each tab started are all kept, this tab's first" {
  expect_merge([:start("Cup")], [:start("United")], "City: 7 9 loss, 1 2 loss; Cup: ; United: ")
}

test "a name or a place goes by the tab that changed it, or by what's saved if both did" {
  expect_merge([:rename("Town")], [add("3 s")], "Town: 7 9 loss, 1 2 loss, 3 shot")
  expect_merge([:rename("Town")], [:rename("Cup")], "Cup: 7 9 loss, 1 2 loss")
  (save, _) = merged([move(7, 60), move(9, 70), move(1, 80)], [move(1, 90), move(2, 99)])
  expect save.matches[2].placements.map(place => (place.shirt, place.x))
    == [(7, 60), (9, 70), (1, 90), (2, 99)]
}

test "a tick goes by the tab that changed it" {
  var unsaved = two_matches(), saved = two_matches()
  unsaved.tick(city, false)
  saved.tick(rovers, false)
  expect merge(edit saved, two_matches(), unsaved).is_empty() and saved.ticked_matches().is_empty()
}

test "if the tabs delete every match between them, an empty one is left" {
  var unsaved = two_matches(), saved = two_matches()
  unsaved.apply(city, :delete)
  for id in [1, rovers] { saved.apply(id, :delete) }
  _ = merge(edit saved, two_matches(), unsaved)
  expect saved.matches.map(listed => listed.name) == ["My match"]
}

test "if only one tab changed anything, its version is the result" (changes: List<Change>) {
  is_here = each(true, false)
  var alone = two_matches()
  if is_here { alone.skip_ids(alone.next_id, 1000) }
  for change in changes { alone.apply(city, change) }
  (save, clashes) = if is_here { merged(changes, []) } else { merged([], changes) }
  expect save.matches == alone.matches and clashes.is_empty()
}

test "no possession that either tab entered is lost, and none is made up" (
  here: List<Change>,
  there: List<Change>,
) {
  (save, _) = merged(here, there)
  kept = save.matches.flat_map(listed => listed.possessions)
  [before, mine, theirs] = [two_matches(), merged(here, []).0, merged([], there).0].map(
    version => version.matches.flat_map(listed => listed.possessions)
  ) else panic("there are three")
  expect (mine + theirs).all(play => before.has(play) or kept.has(play))
  expect kept.all(play => mine.has(play) or theirs.has(play))
}

test "a match that the two tabs' changes make just like the sample is still the coach's own" {
  first = Match { id: sample.id, name: "Rovers", possessions: sample.possessions[1..] }
  base = Save { matches: [first], last_used: 0, next_id: 2 }
  var unsaved = copy base, saved = copy base
  unsaved.apply(sample.id, :rename(sample.name))
  saved.apply(sample.id, :rewrite(sample.possessions))
  expect merge(edit saved, base, unsaved).is_empty()
  expect saved.own_matches().map(listed => (listed.name, listed.possessions))
    == [(sample.name, sample.possessions)]
}

test "skipping ids after some changes gives what skipping them first does" (changes: List<Change>) {
  var early = two_matches(), late = two_matches()
  first = early.next_id
  early.skip_ids(first, 1000)
  for change in changes {
    early.apply(early.last_used_match().id, change)
    late.apply(late.last_used_match().id, change)
  }

  late.skip_ids(first, 1000)
  expect late == early
}
