// The field where the coach types a possession.
import ../rules/notation { Mistake }
import ../rules/possession { Ending }
import ../state/matches
import ../state/team
import ../state/this_tab
import ./ask_before_leaving { AskBeforeLeaving }
import ./line_field { LineField }

pub view Entry() {
  var line = ""
  var mistake: Mistake? = none

  task sketch {
    restart on @line, this_tab.shows_season

    team.sketch(if this_tab.shows_season { [] } else { notation.shirts_so_far(@line) })
  }

  fn add(ending: Ending?) {
    possession = notation.parse(@line, pressed: ending) catch refusal {
      @mistake = refusal
      return
    }

    matches.apply(:add(possession))
    @line = ""
    @mistake = none
  }

  // The second half of a double click would only complain that the field is empty.
  fn press(ending: Ending, clicks: Int) {
    if clicks < 2 { add(ending) }
    Window.focus("entry")
  }

  if not @line.is_blank() { <AskBeforeLeaving/> }
  if this_tab.shows_season {
    <p class="panel hint waiting">
      if @line.is_blank() {
        "To add or change possessions, open a match."
      } else {
        "“{@line.trim()}” will wait until you open a match."
      }
    </p>
    return
  }
  <form class="panel" on.submit={add(none)}>
    <h2><label for="entry">"Add a possession"</label></h2>
    <LineField
      id="entry"
      class="line-field"
      placeholder="4 8 10 8 9 shot"
      autocapitalize="none"
      spellcheck="false"
      aria-describedby="entry-hint"
      aria-invalid={@mistake is not none}
      line={edit @line}
      mistake={edit @mistake}
    />
    <div class="endings">
      for ending in Ending.all {
        <button
          type="button"
          class.scoring={ending.is_shot}
          on.click={press(ending, event.click_count)}
        >
          {ending.label}
        </button>
      }
    </div>
    if @mistake is some(mistake) {
      <p id="entry-hint" class="hint mistake" role="alert">{mistake.advice()}</p>
    } else {
      <p id="entry-hint" class="hint">
        "Type the shirt numbers in order, then pick the ending. Or end with s, g or l, and press Enter."
      </p>
    }
  </form>
}
