import ./combination { find_all }
import ./notation { parse_lines }
import ./row { recurring }

fn contenders_in(lines: Str) -> List<Contender> {
  combinations = find_all(parse_lines(lines))
  measure(recurring(combinations), combinations)
}

// The winner's letters, and what put it ahead of the runner-up.
fn outcome(lines: Str) -> Text {
  contenders = contenders_in(lines)
  expect signature(contenders.reversed()) == signature(contenders)
  winner = signature(contenders) else return "none"
  letters = winner.row.shape.letters()
  rival = runner_up(winner, contenders) else return letters
  "{letters} {winner.edge_over(rival)?.name else "?"} {rival.row.shape.letters()}"
}

test "a triangle has 2 extra shots to a return pass's half, with as many shots each" {
  lines = "4 8 4 s\n6 8 10 6 g\n7 9 l\n7 9 7 l\n4 8 4 s\n2 3 5 l\n5 3 2 l\n2 3 5 2 s\n4 5 6 7 l"
  expect outcome(lines) == "ABCA more_extra_shots ABA"
  expect contenders_in(lines).filter(it => it.row.shape.comes_back()).map(it => it.extra_shots())
    == [Fraction { over: 4, under: 8 }, Fraction { over: 2, under: 1 }]
}

test "a shape needs to recur, bring the ball back, and beat its peers' rate" {
  expect outcome(
    each(
      "",
      "4 8 4 shot",
      "4 8 4 loss\n4 8 4 loss",
      "1 2 3 shot\n1 2 3 shot\n4 8 4 loss",
      "4 8 4 shot\n4 8 4 loss\n1 2 3 shot\n1 2 3 loss",
    )
  ) == "none"
}

test "with no peers, every shot is an extra one" {
  expect signature(contenders_in("4 8 4 s\n4 8 4 s"))?.extra_shots()
    == Fraction { over: 2, under: 1 }
}

test "the rates aren't rounded, so 1 in 14 beats 1 in 15, though both show as 7%" {
  expect outcome("4 8 4 s\n1 2 3 s\n" + "4 8 4 l\n".repeat(13) + "1 2 3 l\n".repeat(14)) == "ABA"
}

test "a tie goes to more shots, though that shape is longer and was played later" {
  lines =
    "4 8 4 9 l\n4 8 4 9 s\n4 8 4 s\n" + "1 2 3 1 s\n".repeat(3) + "1 2 3 1 l\n1 2 3 l\n".repeat(2)
  expect outcome(lines) == "ABCA more_shots ABA"
}

test "with as many shots too, it goes to fewer passes, though that shape was played later" {
  expect outcome("9 4 8 4 s\n1 2 3 4 l\n1 2 3 1 3 s\n1 2 3 l") == "ABA fewer_passes ABCB"
}

test "and then to the shape that was played first, even within one possession" {
  (release, triangle) = ("4 8 4 9 l\n4 8 4 9 s\n", "1 2 3 1 3 l\n1 2 3 1 s\n")
  expect outcome(release + triangle) == "ABAC played_first ABCA"
  expect outcome(triangle + release) == "ABCA played_first ABAC"
  expect outcome("1 2 3 4 l\n1 2 3 1 3 l\n9 4 8 4 s\n1 2 3 1 s") == "ABCA played_first ABCB"
}

test "extra shots are spelled whole, or to the nearest tenth with a half going up" {
  (over, under, spelled) = each(
    (3, 3, "1 extra shot"),
    (6, 3, "2 extra shots"),
    (1, 3, "0.3 extra shots"),
    (1, 4, "0.3 extra shots"),
    (199, 100, "2.0 extra shots"),
    (1, 10, "0.1 extra shots"),
    (1, 11, "less than 0.1 extra shots"),
  )
  expect spell_extra_shots(Fraction { over, under }) == spelled
}
