import ./notation { parse_lines, write_shirts }

fn runs_in(text: Str) -> List<Text> {
  find_all(parse_lines(text)).map(found => "{write_shirts(found.shirts, " ")} {found.ending.name}")
}

test "combinations overlap, and each has its own possession's ending" {
  expect runs_in("4 8 4 9 shot\n1 2 3 loss")
    == ["4 8 4 shot", "4 8 4 9 shot", "8 4 9 shot", "1 2 3 loss"]
}

test "a return pass isn't made from two possessions" {
  expect runs_in("4 8 loss\n4 8 loss\n8 4 shot\n9 goal").is_empty()
}

test "five passes hold four runs of two, three of three and two of four" {
  expect runs_in("1 2 3 4 5 6 loss").size == 9
}
