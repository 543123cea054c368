// Gives the chosen player another number throughout the open match.
import widgets/dialog
import widgets/toasts
import ../rules/notation { parse_shirt }
import ../rules/possession { Shirt }
import ../rules/renumbering { Refusal }
import ../state/matches
import ../state/spotlight
import ../state/this_tab

// Who the question is about. Another tab can remove the player or the match while it's being asked.
data Subject { match_id: Int, match_name: Text, shirt: Shirt }

pub view ChangeNumber() {
  var asking: Subject? = none

  fn ask(shirt: Shirt) {
    @asking = Subject { match_id: this_tab.current.id, match_name: this_tab.current.name, shirt }
  }

  if spotlight.player is some(shirt) and not (this_tab.shows_season or this_tab.is_on_sample) {
    <button class="offer" on.click={ask(shirt)}>"Change number"</button>
  }
  if @asking is some(subject) {
    <NumberDialog subject={subject} on.close={@asking = none}/>
  }
}

view NumberDialog(subject: Subject, on.close) {
  var typed = ""
  var refusal: Refusal? = none

  fn change() fails Refusal {
    shirt = parse_shirt(@typed) else fail Refusal.not_a_shirt
    changed = matches.change_number(subject.match_id, subject.shirt, shirt)
    spotlight.choose(shirt)
    toasts.show(
      if changed == 0 {
        "That’s the same number, so nothing changed."
      } else {
        "{changed.with_noun("possession", "possessions")} changed. Number {subject.shirt} is now {shirt}."
      }
    )

    on.close()
  }

  fn confirm() {
    change() catch why {
      @refusal = why
      Window.focus("new-number")
    }
  }

  <dialog.Dialog aria-label="Change number {subject.shirt}" on.close={on.close()}>
    <form on.submit={confirm()}>
      <h2>"Change number {subject.shirt}"</h2>
      <label>
        "New number"
        <input
          id="new-number"
          autofocus
          autocomplete="off"
          inputmode="numeric"
          aria-describedby="new-number-hint"
          aria-invalid={@refusal is not none}
          value={edit @typed}
          on.input={@refusal = none}
        />
      </label>
      if @refusal is some(refusal) {
        <p id="new-number-hint" class="hint mistake" role="alert">
          "Nothing was changed. {refusal.reason()}"
        </p>
      } else {
        <p id="new-number-hint" class="hint">
          "It replaces {subject.shirt} in every possession of “{subject.match_name}”."
          " If it’s already in this match, the two are counted as one player."
        </p>
      }
      <footer>
        <button type="button" on.click={on.close()}>"Cancel"</button>
        <button class="primary">"Change"</button>
      </footer>
    </form>
  </dialog.Dialog>
}
