// Reads and writes possessions as a coach types them, such as "4 8 10 8 9 shot".
import ./possession { Ending, Possession, Shirt }
import ./words { is_any_space, is_numeral, numerals, numerals_among, words_of }

pub type Mistake =
  | no_players
  | no_ending
  | hidden_line_break
  | several_lines
  | numbered
  | timed
  | not_a_shirt(Text)
  | unknown_word(Text)
  | passed_to_self(Shirt)
  | after_ending(Text)
  | two_endings(typed: Ending, pressed: Ending)

pub table Mistake.advice(self) -> Text {
  :no_players                  => "Start with the shirt numbers, as in 4 8 10 shot."
  :no_ending                   => "Say how it ended: shot, goal or loss."
  :hidden_line_break           => "A hidden line break comes between these shirts. Retype the line."
  :several_lines               => "That’s more than one line. Paste it into Edit as text."
  :numbered                    => "Leave out the line’s number. If it’s a shirt, drop the period."
  :timed                       => "Leave out times, and put spaces between shirts."
  :not_a_shirt(word)           => "Shirts go up to 99. Is a space missing in {word}?"
  :unknown_word(word)          => "“{word}” isn’t a shirt number, or shot, goal or loss."
  :passed_to_self(shirt)       => "{shirt} can’t pass to {shirt}. Type a dribble as one touch."
  :after_ending(word)          => "It ended before “{word}”. Enter one possession at a time."
  :two_endings(typed, pressed) => "You typed {typed.name}, but pressed {pressed.label}. Which was it?"
}

table ending_named(word: Str) -> Ending? {
  "shot" or "s"                  => :shot
  "goal" or "g"                  => :goal
  "loss" or "lost" or "l" or "x" => :loss
  else                           => none
}

// Notes that are pasted from a word processor can have any of these, and a field may not show them.
fn is_line_break(character: Char) -> Bool {
  character is '\n' | '\u{b}' | '\u{c}' | '\r' | '\u{85}' | '\u{2028}' | '\u{2029}'
}

// No line break has a digit somewhere on each side of it.
spec fn is_on_one_line(typed: [Char]) -> Bool {
  every last in 0..typed.size {
    every middle in 0..last {
      every first in 0..middle {
        not (typed[first].is_digit() and is_line_break(typed[middle]) and typed[last].is_digit())
      }
    }
  }
}

fn spans_lines(typed: [Char]) -> Bool {
  claim result == not is_on_one_line(typed)

  first = typed.find_where(character => character.is_digit()) else return false
  last = typed.find_last_where(character => character.is_digit()) else return false
  typed[first..last].any(is_line_break)
}

// A one-line field drops a line break or turns it into a space, so `parse` would never see it. The
// new text may be pasted, dropped, inserted or composed, and `before` and `after` are what the
// field keeps on each side of it.
pub fn mistake_in_insertion(before: Str, inserted: Str, after: Str) -> Mistake? {
  claim (result is none) == is_on_one_line(
    before.chars.remaining() + inserted.chars.remaining() + after.chars.remaining()
  )

  typed = before.char_list() + inserted.char_list() + after.char_list()
  if spans_lines(typed) { :several_lines } else { none }
}

// A period and a space follow some number, and no other number has ended before it.
spec fn has_list_number(typed: [Char]) -> Bool {
  any period in 1..typed.size - 1 {
    typed[period - 1].is_digit()
      and typed[period] == '.'
      and is_any_space(typed[period + 1])
      and every i in 1..period { typed[i].is_digit() or not typed[i - 1].is_digit() }
  }
}

// A line of a list, such as "12. 4 8 shot", starts with a number that could pass for a shirt.
fn is_numbered(typed: [Char]) -> Bool {
  claim result == has_list_number(typed)

  for i in 1..typed.size - 1 {
    if typed[i - 1].is_digit() and not typed[i].is_digit() {
      return typed[i] == '.' and is_any_space(typed[i + 1])
    }
  }

  false
}

// A period or a colon comes directly between two digits, as in "12.30".
fn has_time(typed: [Char]) -> Bool {
  for i in 2..typed.size {
    if typed[i - 2].is_digit() and typed[i - 1] is '.' | ':' and typed[i].is_digit() { return true }
  }

  false
}

fn shirt_named(word: Str) -> Shirt? {
  if word.size > 2 { return none }
  Shirt.of(try word.to_int())
}

// Reads a field that asks for one shirt. Unlike a line, it can't have separators, so "-3" isn't 3.
pub fn parse_shirt(typed: Str) -> Shirt? {
  spec word = typed.trim()
  claim (result is not none) == (1 <= word.size <= 2 and word.bytes.all(byte => byte.is_digit()))
  claim if result is some(shirt) { parsed_int(word) == shirt }

  digits = typed.trim()
  if digits.bytes.all(byte => byte.is_digit()) { shirt_named(digits) } else { none }
}

// These are all of the line's numbers, in order, and no line break comes between them.
spec fn are_typed_in(shirts: [Shirt], line: Str) -> Bool {
  typed = line.chars.remaining()
  is_on_one_line(typed)
    and shirts.size == numerals(typed).size
    and every i in 0..shirts.size { parsed_int(numerals(typed)[i]) == shirts[i] }
}

spec fn typed_ending(typed: [Text]) -> Ending? {
  last = try typed.last()
  if is_numeral(last) { none } else { ending_named(last.lower_ascii()) }
}

// One or more shirts of up to two digits, with none twice in a row, and then at most an ending.
// There has to be an ending, and if one is both typed and pressed, the two have to agree.
spec fn is_well_formed(typed: [Text], pressed: Ending?) -> Bool {
  ending = typed_ending(typed)
  touches = if ending is none { typed.size } else { typed.size - 1 }
  touches > 0
    and (every i in 0..touches {
      is_numeral(typed[i]) and typed[i].size <= 2 and parsed_int(typed[i]) is some(0..=99)
    })
    and (every i in 1..touches { parsed_int(typed[i - 1]) != parsed_int(typed[i]) })
    and if ending is none { pressed is not none } else { pressed is none or pressed == ending }
}

// `pressed` is an ending that was chosen with a button, so that the line needn't have one.
pub fn parse(line: Str, pressed: Ending? = none) -> Possession fails Mistake {
  // Every typed shirt is kept, in order, and none is made up.
  claim if succeeds { are_typed_in(result.shirts, line) }
  claim if succeeds { result.ending == (typed_ending(words_of(line)) else pressed) }

  // Only a line with a mistake in it is refused.
  claim succeeds
    == (is_on_one_line(line.chars.remaining())
      and not has_list_number(line.chars.remaining())
      and not has_time(line.chars.remaining())
      and is_well_formed(words_of(line), pressed))

  if is_numbered(line.char_list()) { fail Mistake.numbered }
  if spans_lines(line.char_list()) { fail Mistake.hidden_line_break }
  if has_time(line.char_list()) { fail Mistake.timed }

  var shirts = List<Shirt>(), ending: Ending? = none
  entered = words_of(line)
  for at, word in entered {
    invariant ending == typed_ending(entered[..at])
    invariant shirts.size == if ending is none { at } else { at - 1 }
    invariant every i in 0..shirts.size {
      is_numeral(entered[i]) and entered[i].size <= 2 and parsed_int(entered[i]) == shirts[i]
    }

    invariant numerals_among(entered[..at]) == entered[..shirts.size].map(numeral => numeral.bytes)

    if ending is not none { fail Mistake.after_ending(word) }
    if is_numeral(word) {
      shirt = shirt_named(word) else fail Mistake.not_a_shirt(word)
      if shirts.last() == shirt { fail Mistake.passed_to_self(shirt) }
      shirts.push(shirt)
    } else {
      ending = ending_named(word.lower_ascii()) else fail Mistake.unknown_word(word)
    }
  }

  if shirts.is_empty() { fail Mistake.no_players }
  if (ending, pressed) is (some(typed), some(chosen)) and typed != chosen {
    fail Mistake.two_endings(typed, chosen)
  }

  Possession { shirts, ending: ending else pressed else fail Mistake.no_ending }
}

// The shirts in a line that's still being typed. It overlooks mistakes, since "1 1" may be on its
// way to "1 10".
pub fn shirts_so_far(line: Str) -> List<Shirt> {
  var shirts = List<Shirt>()
  for word in words_of(line) {
    if shirt_named(word) is some(shirt) and shirts.last() != shirt { shirts.push(shirt) }
  }

  shirts
}

pub fn write(possession: Possession) -> Text {
  "{write_shirts(possession.shirts, " ")} {possession.ending.name}"
}

pub fn write_shirts(shirts: [Shirt], separator: Str) -> Text {
  shirts.map(shirt => "{shirt}").join(separator)
}

pub data BadLine { number: Int, mistake: Mistake }

// Reads one possession from each line that isn't blank.
pub fn parse_lines(text: Str) -> List<Possession> fails BadLine {
  // No line is skipped, moved or joined to another.
  spec filled = text.lines().filter(line => not line.is_blank())
  claim if succeeds { result.size == filled.size }
  claim if succeeds {
    every i in 0..filled.size {
      are_typed_in(result[i].shirts, filled[i]) and result[i] == parse(filled[i])
    }
  }

  // The text is only refused for a line that can't be read, and the number is that line's.
  claim if fails bad {
    text.lines().get(bad.number - 1) is some(line) and not line.is_blank() and parse(line) fails _
  }

  var possessions = List<Possession>()
  for index, line in text.lines() {
    if line.is_blank() { continue }
    possessions.push(parse(line) catch mistake { fail BadLine { number: index + 1, mistake } })
  }

  possessions
}

pub fn write_lines(possessions: [Possession]) -> Text { possessions.map(write).join("\n") }
