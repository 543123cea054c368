// Lists the match's possessions, newest first, to be corrected or removed, or the season's matches.
import icons
import ../rules/notation
import ../rules/possession { Possession }
import ../state/history
import ../state/matches
import ../state/on_show
import ../state/this_tab
import ./ask_before_leaving { AskBeforeLeaving }
import ./chain { Chain }
import ./icon_button { IconButton }
import ./line_field { Advice, LineField, TypedLine }
import ./match_list { MatchList }
import ./text_editor { TextEditor }

// Undo can go from a match to the season and back, so both share its button, which keeps the focus.
pub view LogPanel() {
  var is_editing = false
  live title = if this_tab.shows_season { "Matches" } else { "Possessions" }

  if @is_editing { <TextEditor on.close={@is_editing = false}/> }
  <section class="panel log" aria-label={@title}>
    <header>
      <h2>{@title}</h2>
      if not this_tab.shows_season {
        <button class="ghost small" on.click={@is_editing = true}>"Edit as text"</button>
      }
      <IconButton
        label="Undo"
        icon={icons.undo_2}
        disabled={not history.can_undo}
        on.click={matches.undo_change()}
      />
      <IconButton
        label="Redo"
        icon={icons.redo_2}
        disabled={not history.can_redo}
        on.click={matches.redo_change()}
      />
    </header>
    if this_tab.shows_season { <MatchList/> } else { <Possessions/> }
  </section>
}

view Possessions() {
  if on_show.possessions.is_empty() {
    <p class="hint">"Each one that you add is listed here."</p>
  } else if this_tab.is_on_sample {
    <p class="hint">"These are made up. Add one to start your own match."</p>
  }

  // The sample's lines have no buttons, so the keyboard needs the list itself to scroll by.
  <ol tabindex={if this_tab.is_on_sample { 0 } else { -1 }} key={this_tab.current.id}>
    // With the text in the key, a half-made correction can't pass to another possession.
    for index, possession in reverse on_show.possessions key (index, notation.write(possession)) {
      <Line index={index} possession={possession}/>
    }
  </ol>
}

view Line(index: Int, possession: Possession) {
  var is_correcting = false

  <li>
    <span class="hint number">"{index + 1}."</span>
    if this_tab.is_on_sample {
      <div class="played"><Chain possession={possession}/></div>
    } else if @is_correcting {
      <Correction index={index} possession={possession} on.close={@is_correcting = false}/>
    } else {
      <div class="played"><Chain possession={possession}/></div>
      <div class="actions">
        <IconButton
          label="Correct possession {index + 1}"
          icon={icons.pencil}
          on.click={@is_correcting = true}
        />
        <IconButton
          label="Remove possession {index + 1}"
          icon={icons.x}
          on.click={matches.apply(:remove(index, possession))}
        />
      </div>
    }
  </li>
}

view Correction(index: Int, possession: Possession, on.close) {
  var line = TypedLine { text: notation.write(possession) }

  fn save() {
    corrected = @line.read() else return
    matches.apply(:correct(index, possession, corrected))
    on.close()
  }

  if @line.text != notation.write(possession) { <AskBeforeLeaving/> }
  <form on.submit={save()} on.keydown.escape={on.close()}>
    <LineField class="line-field" aria-label="Possession {index + 1}" autofocus line={edit @line}/>
    <IconButton type="submit" label="Save possession {index + 1}" icon={icons.check}/>
    <IconButton
      type="button"
      label="Leave possession {index + 1} as it was"
      icon={icons.undo_2}
      on.click={on.close()}
    />
    <Advice class="advice" line={@line}/>
  </form>
}
