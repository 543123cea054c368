// The field where the coach types a possession.
import ../rules/notation
import ../rules/possession { Ending }
import ../state/matches
import ../state/team
import ../state/this_tab
import ./ask_before_leaving { AskBeforeLeaving }
import ./line_field { Advice, LineField, TypedLine }

pub view Entry() {
  var line = TypedLine {}

  task sketch {
    restart on @line.text, this_tab.shows_season

    team.sketch(if this_tab.shows_season { [] } else { notation.shirts_so_far(@line.text) })
  }

  fn add(ending: Ending?) {
    possession = @line.read(pressed: ending) else return
    matches.apply(:add(possession))
    @line = TypedLine {}
  }

  // The second half of a double click would only complain that the field is empty.
  fn press(ending: Ending, clicks: Int) {
    if clicks < 2 { add(ending) }
    Window.focus("entry")
  }

  if not @line.text.is_blank() { <AskBeforeLeaving/> }
  if this_tab.shows_season {
    <p class="panel hint waiting">
      if @line.text.is_blank() {
        "To add or change possessions, open a match."
      } else {
        "“{@line.text.trim()}” will wait until you open a match."
      }
    </p>
    return
  }
  <form class="panel" on.submit={add(none)}>
    <h2><label for="entry">"Add a possession"</label></h2>
    <LineField
      id="entry"
      class="line-field"
      placeholder="4 8 10 8 9 shot"
      autocapitalize="none"
      spellcheck="false"
      aria-describedby="entry-hint"
      aria-invalid={@line.mistake is not none}
      line={edit @line}
    />
    <div class="endings">
      for ending in Ending.all {
        <button
          type="button"
          class.scoring={ending.is_shot}
          on.click={press(ending, event.click_count)}
        >
          {ending.label}
        </button>
      }
    </div>
    <Advice id="entry-hint" class="advice" line={@line}/>
    if @line.mistake is none {
      <p id="entry-hint" class="hint">
        "Type the shirt numbers in order, then pick the ending. Or end with s, g or l, and press Enter."
      </p>
    }
  </form>
}
