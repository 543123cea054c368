import ./helpers { FewShirts, Play, possessions_from }
import ./notation { parse_lines, write_lines }

fn after(lines: Str, from: Shirt, to: Shirt) -> Text {
  write_lines(renumbered(parse_lines(lines), from, to))
}

expect after("1 11 21 1 shot\n10 1 loss\n1 goal", 1, 5) == "5 11 21 5 shot\n10 5 loss\n5 goal"
expect after("14 9 7 shot\n4 7 loss\n14 goal", 14, 7) == "7 9 7 shot\n4 7 loss\n7 goal"
expect after("", 14, 7) == ""

test "one pass between the two numbers, either way, stops the whole change" {
  lines = "4 14 goal\n{each("7 14", "14 7", "2 14 9 14 7")} loss\n14 9 shot"
  expect after(lines, 14, 7) == lines
}

test "a change is the same as retyping the number, if what's retyped can be read" (
  plays: List<Play>,
  from: FewShirts,
  to: FewShirts,
) {
  played = possessions_from(plays)

  // These shirts have one digit, so none is part of another.
  retyped = parse_lines(write_lines(played).replace("{from}", "{to}")) catch _ { copy played }
  expect renumbered(played, from, to) == retyped
}

test "a possession counts once, however often the number is in it" {
  played = parse_lines("14 4 14 goal\n2 3 loss\n14 9 7 shot")
  expect count_changes(played, 14, 7) == 2 and count_changes(played, 14, 14) == 0
}

test "a refusal names the first possession that's in the way, or the missing player" {
  played = parse_lines("4 14 goal\n7 14 loss\n14 7 loss")
  expect count_changes(played, 14, 7) fails Refusal.linked(14, 7, 2)
  expect count_changes(played, 1, 7) fails Refusal.player_gone(1)
}
