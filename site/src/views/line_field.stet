// A field for one possession. The browser would join any lines that it's given, so it refuses them.
import ../rules/notation { Mistake, mistake_in_insertion }

pub view LineField(edit line: Text, edit mistake: Mistake?, ...input) {
  fn check(event: TextEvent, shown: Str) {
    (start, end) = event.selection else (0, shown.size)
    @mistake = mistake_in_insertion(shown[..start], event.text, shown[end..])
    if @mistake is not none { event.prevent_default() }
  }

  // Text that a keyboard composes can't be kept out, so it's only left out of `line`. The field
  // goes back to that when the composing ends.
  fn accept(event: TextEvent, shown: Str) {
    if event.input_type == "insertCompositionText" and @mistake is not none { return }
    @line = shown
    @mistake = none
  }

  // A paste has lost its line breaks by on.beforeinput.
  <input
    autocomplete="off"
    value={@line}
    on.paste={check(event, value)}
    on.beforeinput={check(event, value)}
    on.input={accept(event, value)}
    ...
  />
}
