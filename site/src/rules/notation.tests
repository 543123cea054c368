import ./helpers { Play, possessions_from }

test "a possession can be typed in several ways" {
  line = each("4 8 10 shot", "4-8-10 S", " 4, 8, 10s ", "04>8 → 10 Shot.", "4\u{a0}8. 10\tSHOT")
  expect parse(line) == Possession { shirts: [4, 8, 10], ending: :shot }
}

expect parse("9 g") == Possession { shirts: [9], ending: :goal }
expect parse("0 99 x") == Possession { shirts: [0, 99], ending: :loss }
expect parse("7 lost").ending == :loss

// The claims share ending_named with the code, so its words are checked here.
test "each word for an ending means what it says, in either case" {
  lines = "1 shot\n1 s\n1 goal\n1 g\n1 loss\n1 lost\n1 l\n1 x"
  endings = parse_lines(each(Text(lines), lines.upper_ascii())).map(possession => possession.ending)
  expect endings == [:shot, :shot, :goal, :goal, :loss, :loss, :loss, :loss]
}

expect parse("00 07 s").shirts == [0, 7]
expect parse("007 s") fails Mistake.not_a_shirt("007")
expect parse("") fails Mistake.no_players
expect parse("shot") fails Mistake.no_players
expect parse("4 8") fails Mistake.no_ending
expect parse("4 810 shot") fails Mistake.not_a_shirt("810")
expect parse("99999999999999999999 x") fails Mistake.not_a_shirt(_)
expect parse("4 8 08 shot") fails Mistake.passed_to_self(8)
expect parse("4 Zoë shot") fails Mistake.unknown_word("Zoë")
expect parse("4 8 loss 8 4 shot") fails Mistake.after_ending("8")

expect parse_lines("4 8 s\r\n\r\n8 4 x\r\n").size == 2
expect parse_lines("4 8 s\n\n8 4") fails BadLine { number: 3, mistake: :no_ending }

test "no kind of line break is read as a pass from one line to the next" {
  line_break = each("\r", "\u{b}", "\u{c}", "\u{85}", "\u{2028}", "\u{2029}")
  expect parse_lines("1 2 s\n4 8{line_break}9 10 s") fails BadLine {
    number: 2,
    mistake: :hidden_line_break,
  }

  expect parse_lines("4 8 s{line_break}9 10 s") fails BadLine {
    number: 1,
    mistake: :hidden_line_break,
  }

  expect write_lines(parse_lines("{line_break}4 8 s{line_break}\n9 g")) == "4 8 shot\n9 goal"
}

expect parse("4 8\n9 10 shot") fails Mistake.hidden_line_break

test "what's written reads back the same" (plays: List<Play>) {
  possessions = possessions_from(plays)
  expect parse_lines(write_lines(possessions)) == possessions
}

test "any text is either read or refused with advice" (line: Text) {
  _ = parse(line) catch mistake { expect not mistake.advice().is_empty() }
}

expect shirts_so_far("4 1 1") == [4, 1] and shirts_so_far("4 1 10 sh") == [4, 1, 10]

test "the number of a line in a list isn't read as a shirt" {
  expect parse_lines("1. 4 8 shot\n2. 7 9 loss") fails BadLine { number: 1, mistake: :numbered }
  expect parse(each("4 .8 .10 s", "4 8. 10. Shot.")).shirts == [4, 8, 10]
}

// The claims share is_any_space with the code, so its characters are checked here.
test "any kind of space after the period marks a line's number" (indent: Text) {
  before = indent.char_list().filter(character => not character.is_digit()).map(it => "{it}")
  for space in " \t\u{b}\u{a0}\u{1680}\u{2003}\u{2007}\u{200b}\u{202f}\u{3000}\u{feff}".chars {
    expect parse("{before.join("")}12.{space}4 8 shot") fails Mistake.numbered
  }
}

test "notes in any style of list are read as they were meant, or refused" (plays: List<Play>) {
  marker = each("- ", "• ", "* ", "N) ", "(N) ", "#N ", "N: ", "N' ", "N. ", "N.\t", " N.\u{a0}")
  possessions = possessions_from(plays)
  for index, possession in possessions {
    line = marker.replace("N", "{index + 1}") + write(possession)
    understood = parse(line) catch _ { continue }
    expect understood == possession
  }
}

test "a time isn't read as two shirts" {
  line = each("12.30 4 8 shot", "12:30 4 8 shot", "4.8.10 shot")
  expect parse(line) fails Mistake.timed
}

test "no time is read as shirts, wherever it stands" (minute: Shirt, second: Shirt) {
  time = "{minute}{each(".", ":")}{second.zero_pad(each(1, 2))}"
  line = each("T 4 8 shot", "4 T 8 shot", "4 8 T", "T").replace("T", time)
  expect parse(line, pressed: :shot) fails Mistake.timed
}

expect parse("12 - 4 8 shot").shirts == [12, 4, 8]

expect ["0", "00", "07", " 7 ", "99"].map(typed => parse_shirt(typed)) == [0, 0, 7, 7, 99]

test "a shirt by itself is one or two digits, and nothing else" {
  typed = each("100", "007", "-3", "-0", "+7", "7.5", "7.", "7 9", "7s", "x", "٧", " ", "")
  expect parse_shirt(typed) is none
}
