// Reads and writes possessions as a coach types them, such as "4 8 10 8 9 shot".
import ./possession { Ending, Possession, Shirt }
import ./words { is_numeral, words_of }

pub type Mistake =
  | no_players
  | no_ending
  | two_lines
  | not_a_shirt(Text)
  | unknown_word(Text)
  | passed_to_self(Shirt)
  | after_ending(Text)
  | two_endings(typed: Ending, pressed: Ending)

pub table Mistake.advice(self) -> Text {
  :no_players                  => "Start with the shirt numbers, as in 4 8 10 shot."
  :no_ending                   => "Say how it ended: shot, goal or loss."
  :two_lines                   => "A hidden line break comes between these shirts. Retype the line."
  :not_a_shirt(word)           => "Shirts go up to 99. Is a space missing in {word}?"
  :unknown_word(word)          => "“{word}” isn’t a shirt number, or shot, goal or loss."
  :passed_to_self(shirt)       => "{shirt} can’t pass to {shirt}. Type a dribble as one touch."
  :after_ending(word)          => "It ended before “{word}”. Enter one possession at a time."
  :two_endings(typed, pressed) => "You typed {typed.name}, but pressed {pressed.label}. Which was it?"
}

table ending_named(word: Str) -> Ending? {
  "shot" or "s"                  => :shot
  "goal" or "g"                  => :goal
  "loss" or "lost" or "l" or "x" => :loss
  else                           => none
}

// Notes that are pasted from a word processor can have any of these, and a field may not show them.
fn is_line_break(character: Char) -> Bool {
  character is '\n' | '\u{b}' | '\u{c}' | '\r' | '\u{85}' | '\u{2028}' | '\u{2029}'
}

// Whether there are digits on both sides of a line break.
fn spans_lines(typed: [Char]) -> Bool {
  first = typed.find_where(character => character.is_digit()) else return false
  last = typed.find_last_where(character => character.is_digit()) else return false
  typed[first..last].any(is_line_break)
}

fn shirt_named(word: Str) -> Shirt? {
  if word.size > 2 { return none }
  Shirt.of(try word.to_int())
}

// `pressed` is an ending that was chosen with a button, so that the line needn't have one.
pub fn parse(line: Str, pressed: Ending? = none) -> Possession fails Mistake {
  if spans_lines(line.char_list()) { fail Mistake.two_lines }

  var shirts = List<Shirt>(), ending: Ending? = none
  for word in words_of(line) {
    if ending is not none { fail Mistake.after_ending(word) }
    if is_numeral(word) {
      shirt = shirt_named(word) else fail Mistake.not_a_shirt(word)
      if shirts.last() == shirt { fail Mistake.passed_to_self(shirt) }
      shirts.push(shirt)
    } else {
      ending = ending_named(word.lower_ascii()) else fail Mistake.unknown_word(word)
    }
  }

  if shirts.is_empty() { fail Mistake.no_players }
  if (ending, pressed) is (some(typed), some(chosen)) and typed != chosen {
    fail Mistake.two_endings(typed, chosen)
  }

  Possession { shirts, ending: ending else pressed else fail Mistake.no_ending }
}

// The shirts in a line that's still being typed. It overlooks mistakes, since "1 1" may be on its
// way to "1 10".
pub fn shirts_so_far(line: Str) -> List<Shirt> {
  var shirts = List<Shirt>()
  for word in words_of(line) {
    if shirt_named(word) is some(shirt) and shirts.last() != shirt { shirts.push(shirt) }
  }

  shirts
}

pub fn write(possession: Possession) -> Text {
  "{write_shirts(possession.shirts, " ")} {possession.ending.name}"
}

pub fn write_shirts(shirts: [Shirt], separator: Str) -> Text {
  shirts.map(shirt => "{shirt}").join(separator)
}

pub data BadLine { number: Int, mistake: Mistake }

// Reads one possession from each line that isn't blank.
pub fn parse_lines(text: Str) -> List<Possession> fails BadLine {
  var possessions = List<Possession>()
  for index, line in text.lines() {
    if line.is_blank() { continue }
    possessions.push(parse(line) catch mistake { fail BadLine { number: index + 1, mistake } })
  }

  possessions
}

pub fn write_lines(possessions: [Possession]) -> Text { possessions.map(write).join("\n") }
