// The whole match as text, for pasting in notes from the touchline, or copying it out to keep.
import extra/code_view { CodeField, Mark }
import widgets/dialog
import ../rules/notation { BadLine }
import ../state/matches
import ../state/on_show
import ../state/saving
import ../state/this_tab
import ./ask_before_leaving { AskBeforeLeaving }

pub view TextEditor(on.close) {
  var opened = this_tab.current
  var first_text = if this_tab.is_on_sample {
    ""
  } else {
    notation.write_lines(on_show.possessions)
  }

  var text = @first_text
  var bad_line: BadLine? = none
  var marks: List<Mark> = []

  live is_edited = @text != @first_text
  live is_outdated =
    not (@opened.is_sample() or matches.all.any(listed => listed.is_same_but_for_tick(@opened)))

  task forget_mistake {
    restart on @text

    @bad_line = none
    @marks = []
  }

  fn save() {
    possessions = notation.parse_lines(@text) catch bad {
      @marks = [Mark { line: bad.number, start: 0, end: @text.lines()[bad.number - 1].size }]
      @bad_line = bad
      return
    }

    // The warning has to be seen before another tab's work is replaced.
    was_warned = @is_outdated
    saving.catch_up()
    if @is_outdated and not was_warned { return }

    matches.apply_to(@opened.id, :rewrite(possessions))
    on.close()
  }

  // Unlike Cancel, Escape and a phone's Back button are easily pressed for another reason.
  action dismiss() {
    skip if running

    may_close = not @is_edited
      or await dialog.confirm(
        "Discard your changes?",
        accept: "Discard",
        decline: "Keep editing",
        is_destructive: true,
      )
    if may_close { await on.close() }
  }

  if @is_edited { <AskBeforeLeaving/> }
  <dialog.AlertDialog aria-label="Edit as text" on.close={dismiss()}>
    <form on.submit={save()}>
      <h2>
        if @opened.is_sample() { "Start your own match" } else { "{@opened.name}" }
      </h2>
      <p class="hint">
        "One possession on each line, such as 4 8 10 shot. Paste in your notes"
        if @opened.is_sample() { "." } else { ", or copy these to keep." }
        " To reach the buttons by keyboard, press Escape and then Tab."
      </p>
      // Escape frees the Tab key in this field, so it mustn't also close the dialog.
      <CodeField
        aria-label="All possessions"
        value={edit @text}
        marks={@marks}
        on.keydown.escape.prevent={}
      />
      if @bad_line is some(bad) {
        <p class="mistake" role="alert">"Line {bad.number}: {bad.mistake.advice()}"</p>
      }
      if @is_outdated {
        <p class="mistake" role="alert">
          "Another tab has changed this match. Saving replaces its possessions."
        </p>
      }
      <footer>
        <button type="button" on.click={on.close()}>"Cancel"</button>
        <button class="primary">"Save"</button>
      </footer>
    </form>
  </dialog.AlertDialog>
}
