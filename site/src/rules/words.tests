expect words_of(" 04>8 → 10Shot. ") == ["04", "8", "10", "Shot"]
expect words_of("Zoë7é") == ["Zoë", "7", "é"]
expect words_of(" , ").is_empty()
expect words_of("4\u{200b}8\u{feff}") == ["4", "\u{200b}", "8", "\u{feff}"]

const separators = " \t\u{a0}\u{2009},.-–—>→"

// Puts a space wherever a word should end, and then splits at the spaces.
fn plain_words_of(line: Str) -> List<Text> {
  var spaced = "", was_digit = false
  for character in line.chars {
    if character.is_digit() != was_digit { spaced.push(' ') }
    spaced.push_char(if separators.contains("{character}") { ' ' } else { character })
    was_digit = character.is_digit()
  }

  spaced.words().list().map(word => Text(word))
}

test "words end at separators, and wherever digits start or stop" (presses: List<u8>) {
  keys = "019sG+/ë٣{separators}".char_list()
  line = presses.map(press => "{keys[Int(press) % keys.size]}").join("")
  expect words_of(line) == plain_words_of(line)
}
