// Opens the season, and opens, starts, renames and deletes matches.
import icons { Icon }
import widgets/dialog
import widgets/menus
import ../rules/one_match { Match }
import ../state/matches
import ../state/sorting
import ../state/this_tab

type Naming = new_match | this_match

pub view MatchMenu() {
  var naming: Naming? = none
  live title = if this_tab.shows_season { "Season" } else { this_tab.current.name }

  // The sample can open behind the dialog, if another tab deletes the match that's being renamed.
  task stop_renaming {
    run while @naming == :this_match and this_tab.is_on_sample

    @naming = none
  }

  fn start(name: Str) {
    matches.apply(:start(name))
    if sorting.is_sorted { sorting.toggle() }
    Window.focus("entry")
  }

  action delete() {
    skip if running

    doomed = this_tab.current
    if await confirm_deletion(doomed) { matches.apply_to(doomed.id, :delete) }
  }

  <menus.Menu id="match-menu" aria-label="Match: {@title}">
    view label() {
      if this_tab.shows_season { <Icon name={icons.layers}/> }
      <span class="name">{@title}</span><Icon name={icons.chevron_down}/>
    }
    <menus.RadioItem checked={this_tab.shows_season} on.click={this_tab.show_season()}>
      "Season"
    </menus.RadioItem>
    <hr/>
    for listed in matches.all {
      <menus.RadioItem
        checked={not this_tab.shows_season and listed.id == this_tab.current.id}
        on.click={matches.open(listed.id)}
      >
        {listed.name}
      </menus.RadioItem>
    }
    <hr/>
    <menus.MenuItem
      disabled={this_tab.shows_season or this_tab.is_on_sample}
      on.click={@naming = :this_match}
    >
      "Rename this match"
    </menus.MenuItem>
    <menus.MenuItem disabled={this_tab.shows_season} on.click={delete()}>
      "Delete this match"
    </menus.MenuItem>
  </menus.Menu>
  <button on.click={@naming = :new_match}><Icon name={icons.plus}/>"New match"</button>
  match @naming {
    some(:new_match) => <NameDialog
      verb="Start"
      first=""
      on.name={start(value)}
      on.close={@naming = none}
    />
    some(:this_match) => <NameDialog
      key={this_tab.current.id}
      verb="Rename"
      first={this_tab.current.name}
      on.name={matches.apply(:rename(value))}
      on.close={@naming = none}
    />
    none => {}
  }
}

pub fn confirm_deletion(doomed: Match) -> Bool {
  // It's only true if the coach said yes to a question that names this match.
  claim if result { dialog.confirm("Delete “{doomed.name}”?") returned true }

  await dialog.confirm("Delete “{doomed.name}”?", accept: "Delete", is_destructive: true)
}

view NameDialog(verb: Str, first: Str, on.name: Text, on.close) {
  var name = Text(first)

  fn accept() {
    on.name(@name.trim())
    on.close()
  }

  <dialog.Dialog aria-label="{verb} a match" on.close={on.close()}>
    <form on.submit={accept()}>
      <label>
        "Name of the match"
        <input autofocus maxlength="60" placeholder="Saturday against Rovers" value={edit @name}/>
      </label>
      <footer>
        <button type="button" on.click={on.close()}>"Cancel"</button>
        <button class="primary" disabled={@name.is_blank()}>{verb}</button>
      </footer>
    </form>
  </dialog.Dialog>
}
