import ./helpers { FewShirts, Play, possessions_from }
import ./notation { parse_lines, write_lines }

fn after(lines: Str, from: Shirt, to: Shirt) -> Text {
  write_lines(renumbered(parse_lines(lines), from, to))
}

expect after("1 11 21 1 shot\n10 1 loss\n1 goal", 1, 5) == "5 11 21 5 shot\n10 5 loss\n5 goal"
expect after("14 9 7 shot\n4 7 loss\n14 goal", 14, 7) == "7 9 7 shot\n4 7 loss\n7 goal"
expect after("", 14, 7) == ""

test "one pass between the two numbers, either way, stops the whole change" {
  lines = "4 14 goal\n{each("7 14", "14 7", "2 14 9 14 7")} loss\n14 9 shot"
  expect after(lines, 14, 7) == lines
}

test "a change is the same as retyping the number, if what's retyped can be read" (
  plays: List<Play>,
  from: FewShirts,
  to: FewShirts,
) {
  played = possessions_from(plays)

  // These shirts have one digit, so none is part of another.
  retyped = parse_lines(write_lines(played).replace("{from}", "{to}")) catch _ { copy played }
  expect renumbered(played, from, to) == retyped
}
