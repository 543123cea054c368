// Cuts a typed line into its numbers and words.

// What can stand between words. Unicode's spaces include the no-break ones, but not the two that
// have no width.
type Gap = space | zero_width_space | punctuation

fn gap_of(character: Char) -> Gap? {
  match character {
    '\u{200b}' | '\u{feff}' => :zero_width_space
    ',' | '.' | '-' | '–' | '—' | '>' | '→' => :punctuation
    else => if character.is_space() { :space } else { none }
  }
}

pub fn is_any_space(character: Char) -> Bool {
  gap_of(character) is some(:space | :zero_width_space)
}

// A space that can't be seen doesn't part two shirts, so a line that has one there is refused.
fn is_separator(character: Char) -> Bool { gap_of(character) is some(:space | :punctuation) }

// The numbers that were typed: each unbroken run of digits, whatever lies between them.
pub spec fn numerals(typed: [Char]) -> List<List<u8>> {
  claim if ends_in_digit(typed) { result.size > 0 }

  last = typed.last() else return []
  before = typed[..typed.size - 1]
  earlier = numerals(before)
  if not last.is_digit() { return earlier }
  digit = u8(u32(last))
  if not ends_in_digit(before) { return earlier + [[digit]] }
  earlier[..earlier.size - 1] + [earlier[earlier.size - 1] + [digit]]
}

spec fn ends_in_digit(typed: [Char]) -> Bool { typed.last() is some(last) and last.is_digit() }

pub fn is_numeral(word: Str) -> Bool { word.size > 0 and word[0].is_digit() }

pub spec fn numerals_among(words: [Text]) -> List<List<u8>> {
  words.filter(word => is_numeral(word)).map(word => word.bytes)
}

// A word also ends where its digits do, so that "9s" reads as "9 s".
pub fn words_of(line: Str) -> List<Text> {
  // No number is dropped, cut in two, run into the next or moved.
  claim numerals_among(result) == numerals(line.chars.remaining())

  typed = line.char_list()
  var words = List<Text>(), word = ""
  for at, character in typed {
    invariant is_numeral(word) == ends_in_digit(typed[..at])
    invariant numerals(typed[..at])
      == numerals_among(words) + if is_numeral(word) { [word.bytes] } else { [] }

    if not word.is_empty()
        and (is_separator(character) or character.is_digit() != is_numeral(word)) {
      words.push(word)
      word = ""
    }

    if not is_separator(character) { word.push_char(character) }
  }

  if not word.is_empty() { words.push(word) }
  words
}
