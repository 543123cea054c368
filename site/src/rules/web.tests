import ./notation { parse_lines }

fn links_of(text: Str) -> List<Text> {
  weave(parse_lines(text)).map((link, passes) => "{link.from}>{link.to}: {passes}")
}

test "each direction is counted by itself, even within one possession" {
  expect links_of("4 8 4 8 shot\n4 8 9 loss") == ["4>8: 3", "8>4: 1", "8>9: 1"]
}

test "no pass joins one possession to the next" {
  expect links_of("4 8 loss\n9 shot\n10 7 loss") == ["4>8: 1", "10>7: 1"]
}
