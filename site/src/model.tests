// No claim says what a view draws. So this types generated matches into the page, and compares each
// number that it shows with a plain model, which takes only the shapes' names from the rules.
import random
import test_tabs { BrowserTab, css }
import ./helpers {
  change_number, enter, logged, open_season, open_with, sparks, toggle_tick, totals,
}
import ./rules/possession { Ending, Shirt }
import ./rules/shape { shape_of }
import ./rules/shape_names { name_of }

with test_tabs

// With so few players, links and shapes often repeat.
const squad: List<Shirt> = [0, 1, 9, 10, 99]

// In the season, a line has the name of its match.
data Line { shirts: List<Shirt>, ending: Ending, game: Text? = none }
data Run { shirts: List<Shirt>, line: Int, led_to_shot: Bool, is_last: Bool }

fn random_match(seed: u8) -> List<Line> {
  var dice = random.new(seed), lines = List<Line>()
  for _ in 0..3 + dice.below(6) {
    var shirts = List<Shirt>()
    for _ in 0..1 + dice.below(8) {
      receivers = squad.filter(shirt => shirts.last() != shirt)
      shirts.push(receivers[dice.below(receivers.size)])
    }

    lines.push(Line { shirts, ending: Ending.all[dice.below(3)] })
  }

  lines
}

fn spell(shirts: [Shirt], gap: Str) -> Text { shirts.map(shirt => "{shirt}").join(gap) }
fn Line.typed(self) -> Text { "{spell(@shirts, " ")} {@ending.name}" }

fn runs_in(lines: [Line], sizes: [Int]) -> List<Run> {
  var runs = List<Run>()
  for index, line in lines {
    for start in 0..line.shirts.size {
      for size in sizes {
        if start + size > line.shirts.size { continue }
        runs.push(Run {
          shirts: line.shirts[start..start + size],
          line: index,
          led_to_shot: line.ending != :loss,
          is_last: start + size == line.shirts.size,
        })
      }
    }
  }

  runs
}

// A renaming keeps just this: which pairs of touches are by the same player.
fn Run.pattern(self) -> List<Bool> { @shirts.flat_map(a => @shirts.map(b => a == b)) }
fn Run.comes_back(self) -> Bool { @pattern().count(same => same) > @shirts.size }

fn name(row: [Run]) -> Text { name_of(shape_of(row[0].shirts)) }
fn shots(runs: [Run]) -> Int { runs.count(run => run.led_to_shot) }

fn percent(runs: [Run]) -> Int {
  (F64(100 * shots(runs)) / F64(runs.size)).round().to_int() else panic("no runs")
}

fn expect_web(tab: BrowserTab, lines: [Line]) {
  passes = runs_in(lines, [2])
  (shot_count, goals) =
    (lines.count(line => line.ending != :loss), lines.count(line => line.ending == :goal))
  expect totals(tab) == "{lines.size} {passes.size} {shot_count} {goals}"

  links = passes
    .group_by(pass => pass.shirts)
    .values()
    .sorted_by(link => (-link.size, link[0].shirts[0], link[0].shirts[1]))
  expect tab.count(css(".thread")) == links.size
  for link in links {
    expect sparks(tab, spell(link[0].shirts, ">")) == "{link.size}"
  }

  if links.is_empty() { return }
  expect tab.texts(css(".links td")).join(" ")
    == links.map(link => "{spell(link[0].shirts, " ")} {link.size}").join(" ")
}

fn peers_of(row: [Run], lines: [Line]) -> List<Run> {
  runs_in(lines, [row[0].shirts.size]).filter(run => run.pattern() != row[0].pattern())
}

// In billionths, so that a tie is still one after floating point has rounded it.
fn extra_shots(row: [Run], lines: [Line]) -> Int {
  peers = peers_of(row, lines)
  usual_rate = if peers.is_empty() { 0.0 } else { F64(shots(peers)) / F64(peers.size) }
  (1e9 * (F64(shots(row)) - F64(row.size) * usual_rate)).round().to_int() else panic("too many")
}

// The rows are in the order that they were first played, which the sort keeps for a full tie.
fn expect_signature(tab: BrowserTab, rows: [List<Run>], lines: [Line]) {
  best = rows
    .filter(row => row[0].comes_back() and extra_shots(row, lines) > 0)
    .sorted_by(row => (-extra_shots(row, lines), -shots(row), row[0].shirts.size))
    .first_items(1)
    .list()
  expect tab.texts(css(".signature h2")) == best.map(row => "Signature move {name(row)}")
  expect tab.texts(css(".signature b")) == best.map(row => "{shots(row)} of {row.size}")
  expect tab.is_visible("No shape stands out yet") == best.is_empty()

  compared = best.flat_map(row => [copy row, peers_of(row, lines)].filter(runs => runs.size > 0))
  expect tab.texts(css(".signature strong")) == compared.map(runs => "{percent(runs)}%")
}

fn expect_rows(tab: BrowserTab, rows: [List<Run>]) {
  listed = rows.filter(row => row[0].comes_back()) + rows.filter(row => not row[0].comes_back())
  expect tab.texts(css(".shape .title"))
    == listed.map(row => "{name(row)} ×{row.size} shot followed {percent(row)}%")
  expect tab.count(css(".figure")) == rows.sum(row => row.size)
  expect tab.count(css(".figure.scoring")) == rows.sum(row => shots(row))
}

fn label(index: Int, lines: [Line]) -> Text {
  game = lines[index].game else return "possession {index + 1}"
  "{game}, possession {lines[..index].count(line => line.game == game) + 1}"
}

fn expect_match_by_match(tab: BrowserTab, row: [Run], lines: [Line], ticked: [Text]) {
  expect tab.texts(css(".trend td")) == ticked.flat_map(game => {
    played = row.filter(run => lines[run.line].game == game)
    passes = runs_in(lines.filter(line => line.game == game), [2]).size
    per_100 = (F64(100 * played.size) / F64(passes)).round().to_fixed(0)
    [copy game, "{played.size}", "{shots(played)}", if passes == 0 { "–" } else { per_100 }].list()
  })
}

fn expect_report(tab: BrowserTab, row: [Run], lines: [Line]) {
  touches = row[0].shirts.size
  peers = peers_of(row, lines)
  var bars: List<Text> = ["This shape {percent(row)}%"]
  if not peers.is_empty() {
    bars.push("Other {touches - 1}-pass shapes {percent(peers)}%")
  }

  expect tab.texts(css(".bar")) == bars
  expect tab.texts(css(".headline")) == ["A shot followed {shots(row)} of {row.size} times"]

  possessions = Set.of(row.map(run => run.line)).size
  at_once = row.count(run => run.led_to_shot and run.is_last)
  var context = "Played in {possessions.with_noun("possession", "possessions")}"
  games = Set.of(row.filter_map(run => lines[run.line].game)).size
  context += if games == 0 { "." } else { " in {games.with_noun("match", "matches")}." }
  if shots(row) > 0 {
    context += " The very next kick was the shot {at_once.with_noun("time", "times")}."
  }

  if possessions < 5 { context += " That’s too few possessions to read much into." }
  expect tab.texts(css(".context")) == [context]

  habits = row
    .group_by(run => run.shirts)
    .values()
    .filter(same => same.size > 1)
    .sorted_by(same => -same.size)
  expect tab.texts(css(".habits li"))
    == habits.first_items(6).map(same => "{spell(same[0].shirts, " › ")} ×{same.size}")
  expect tab.texts(css(".instance"))
    == row.map(run => "{lines[run.line].typed()} {label(run.line, lines)}")
  expect tab.texts(css(".instance .picked")).join(" ")
    == spell(row.flat_map(run => run.shirts), " ")
}

fn expect_page_to_agree(lines: [Line]) {
  tab = open_with("")
  for line in lines { enter(tab, line.typed()) }
  expect logged(tab) == lines.reversed().map(line => line.typed())
  expect_findings(tab, lines, [])
}

// `ticked` has the season's matches, and is empty for a single match.
fn expect_findings(tab: BrowserTab, lines: [Line], ticked: [Text]) {
  tab.set_reduced_motion(true)
  rows =
    runs_in(lines, [3, 4, 5]).group_by(run => run.pattern()).values().filter(row => row.size > 1)
  expect_web(tab, lines)
  expect_signature(tab, rows, lines)

  tab.click("Sort into shapes")
  expect_rows(tab, rows.sorted_by(row => (-row.size, -shots(row))))
  tab.click("Best shot rate")
  expect_rows(tab, rows.sorted_by(row => (-percent(row), -row.size)))
  for row in rows {
    tab.click("Replay {name(row)}")
    expect_report(tab, row, lines)
    expect_match_by_match(tab, row, lines, ticked)
    tab.click("All shapes")
  }

  // The order that was chosen for the rows mustn't change the signature.
  tab.click("Weave back into the web")
  expect_signature(tab, rows, lines)
}

// Each match takes seconds in Chromium, and a test with parameters would try 200 of them.
test "the page agrees with a plain model of random matches" {
  set_time_limit(120s)
  expect_page_to_agree(random_match(u8(each(0..12))))
}

test "the page agrees with the model on either side of five possessions, and of six habits" {
  set_time_limit(120s)
  returns = List.filled_by(each(4, 5, 7), i => [0, Shirt(i + 1), 0, Shirt(i + 1), 0].list())
  expect_page_to_agree(returns.map(shirts => Line { shirts, ending: :shot }))
}

test "the page agrees with the model of random seasons, with an empty match and an unticked one" {
  set_time_limit(180s)
  seed = each(0..3)
  games: List<Text> = ["Rovers", "City", "Friendly", "United"]
  var lines = List<Line>()
  for place, game in games {
    if game == "Friendly" { continue }
    lines.extend(random_match(u8(20 + 4 * seed + place)).map(line => Line { ..line, game }))
  }

  tab = open_season(games.map(game => {
    (game, lines.filter(line => line.game == game).map(line => line.typed()).join("\n"))
  }))

  left_out = ["Rovers", "City", "United"][seed]
  toggle_tick(tab, left_out)
  expect_findings(
    tab,
    lines.filter(line => line.game != left_out),
    games.filter(game => game != left_out),
  )
}

fn Line.renumbered(self, from: Shirt, to: Shirt) -> Line {
  Line { ..self, shirts: @shirts.map(shirt => if shirt == from { to } else { shirt }) }
}

test "the page agrees with the model of random matches whose numbers are changed" {
  set_time_limit(180s)
  var lines = random_match(u8(40 + each(0..3)))

  // Number 1 borrows 14 for the second half.
  for at in lines.size / 2..lines.size { lines[at] = lines[at].renumbered(1, 14) }
  tab = open_with(lines.map(line => line.typed()).join("\n"))
  changes: List<(Shirt, Shirt)> = [(14, 1), (9, 10), (0, 99), (10, 7)]
  for (from, to) in changes {
    changed = lines.count(line => line.shirts.has(from))
    if changed == 0 { continue }
    change_number(tab, from, "{to}")
    if runs_in(lines, [2]).any(pass => pass.shirts.has(from) and pass.shirts.has(to)) {
      tab.click("Cancel")
    } else {
      lines = lines.map(line => line.renumbered(from, to))
      said = changed.with_noun("possession", "possessions")
      expect tab.is_visible("{said} changed. Number {from} is now {to}.")
    }

    expect logged(tab) == lines.reversed().map(line => line.typed())
  }

  tab.click("Show everyone")
  expect_findings(tab, lines, [])
}
