// A field for one possession. The browser would join any lines that it's given, so it refuses them.
import ../rules/notation { Mistake, mistake_in_insertion }
import ../rules/possession { Ending, Possession }

// What's in the field, and why it was last refused, until the coach goes on typing.
pub data TypedLine { text: Text = "", mistake: Mistake? = none }

// Returns none if the line has a mistake, which is then kept for `Advice` to show.
pub fn TypedLine.read(edit self, pressed: Ending? = none) -> Possession? {
  notation.parse(@text, pressed: pressed) catch mistake {
    @mistake = mistake
    return none
  }
}

pub view LineField(edit line: TypedLine, ...input) {
  fn check(event: TextEvent, shown: Str) {
    (start, end) = event.selection else (0, shown.size)
    @line.mistake = mistake_in_insertion(shown[..start], event.text, shown[end..])
    if @line.mistake is not none { event.prevent_default() }
  }

  // Text that a keyboard composes can't be kept out, so it's only left out of `line`. The field
  // goes back to that when the composing ends.
  fn accept(event: TextEvent, shown: Str) {
    if event.input_type == "insertCompositionText" and @line.mistake is not none { return }
    @line = TypedLine { text: shown }
  }

  // A paste has lost its line breaks by on.beforeinput.
  <input
    autocomplete="off"
    value={@line.text}
    on.paste={check(event, value)}
    on.beforeinput={check(event, value)}
    on.input={accept(event, value)}
    ...
  />
}

// Says how to mend the line, if it was refused.
pub view Advice(line: TypedLine, ...p) {
  if line.mistake is some(mistake) {
    <p class="hint mistake" role="alert" ...>{mistake.advice()}</p>
  }
}
