import ./combination { find_all }
import ./notation { parse_lines }

fn combinations() -> List<Combination> {
  find_all(parse_lines("4 8 4 8 shot\n4 8 4 loss\n7 9 7 goal\n1 2 3 shot\n5 6 7 goal"))
}

fn summary(rows: [Row]) -> List<Text> {
  rows.map(row => "{row.shape.letters()} {row.rate().shots}/{row.rate().played}")
}

test "a shape that was played once has no row, and a goal counts as a shot" {
  expect summary(recurring(combinations())) == ["ABA 3/4", "ABC 2/2"]
}

test "rows are ranked by repeats or by shot rate, with the plain chains last" {
  lines =
    "4 8 4 shot\n4 8 4 loss\n7 9 7 loss\n1 2 3 1 shot\n5 6 7 5 loss\n1 2 3 4 goal\n5 6 7 8 shot"
  rows = recurring(find_all(parse_lines(lines)))
  given = if each(true, false) { rows.reversed() } else { rows }
  expect summary(ranked(given, :repeats)) == ["ABA 1/3", "ABCA 1/2", "ABC 6/8", "ABCD 2/2"]
  expect summary(ranked(given, :shots)) == ["ABCA 1/2", "ABA 1/3", "ABCD 2/2", "ABC 6/8"]
}

test "a row knows who played it, where, and what came next" {
  returns = recurring(combinations())[0]
  expect returns.possession_count() == 3
  expect returns.immediate_shots() == 2
  expect returns.habits() == [Habit { shirts: [4, 8, 4], times: 2 }]
  expect returns.rate_of_peers(combinations()) == Rate { shots: 2, played: 2 }
}

expect Rate { shots: 2, played: 3 }.percent() == 67
expect Rate { shots: 1, played: 3 }.percent() == 33
expect rate_of([]).percent() == 0
expect Rate { shots: 1, played: 8 }.percent() == 13
expect Rate { shots: 199, played: 200 }.percent() == 99
