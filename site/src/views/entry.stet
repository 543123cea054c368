// The field where the coach types a possession.
import ../rules/notation { Mistake }
import ../rules/possession { Ending }
import ../state/matches
import ../state/team
import ./unsaved { Unsaved }

pub view Entry() {
  var line = ""
  var mistake: Mistake? = none

  task sketch {
    restart on @line, matches.shows_season

    team.sketch(if matches.shows_season { [] } else { notation.shirts_so_far(@line) })
  }

  fn add(ending: Ending?) {
    possession = notation.parse(@line, pressed: ending) catch refusal {
      @mistake = refusal
      return
    }

    matches.apply(:add(possession))
    @line = ""
    @mistake = none
  }

  // The second half of a double click would only complain that the field is empty.
  fn press(ending: Ending, clicks: Int) {
    if clicks < 2 { add(ending) }
    Window.focus("entry")
  }

  // A drop comes here from on.beforeinput, since on.drop would keep good text out of the field too.
  fn check_insertion(event: TextEvent) {
    @mistake = notation.mistake_in_paste(event.text)
    if @mistake is not none { event.prevent_default() }
  }

  if not @line.is_blank() { <Unsaved/> }
  if matches.shows_season {
    <p class="panel hint waiting">
      if @line.is_blank() {
        "To add or change possessions, open a match."
      } else {
        "“{@line.trim()}” will wait until you open a match."
      }
    </p>
    return
  }
  <form class="panel" on.submit={add(none)}>
    <h2><label for="entry">"Add a possession"</label></h2>
    <input
      id="entry"
      placeholder="4 8 10 8 9 shot"
      autocomplete="off"
      autocapitalize="none"
      spellcheck="false"
      aria-describedby="entry-hint"
      aria-invalid={@mistake is not none}
      value={edit @line}
      on.input={@mistake = none}
      on.paste={check_insertion(event)}
      on.beforeinput={if event.input_type == "insertFromDrop" { check_insertion(event) }}
    />
    <div class="endings">
      for ending in Ending.all {
        <button
          type="button"
          class.scoring={ending.is_shot}
          on.click={press(ending, event.click_count)}
        >
          {ending.label}
        </button>
      }
    </div>
    if @mistake is some(mistake) {
      <p id="entry-hint" class="hint mistake" role="alert">{mistake.advice()}</p>
    } else {
      <p id="entry-hint" class="hint">
        "Type the shirt numbers in order, then pick the ending. Or end with s, g or l, and press Enter."
      </p>
    }
  </form>
}
