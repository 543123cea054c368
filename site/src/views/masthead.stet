import ../rules/totals { totals_of }
import ../state/on_show
import ../state/saving
import ./match_menu { MatchMenu }

pub view Masthead() {
  live totals = totals_of(on_show.possessions)

  <header>
    <img src="/icon.svg" alt="" width="36" height="36"/>
    <h1>"The Team’s " <span>"Passing Signature"</span></h1>
    <MatchMenu/>
    <dl>
      <Total label="Possessions" count={@totals.possessions}/>
      <Total label="Passes" count={@totals.passes}/>
      <Total label="Shots" count={@totals.shots}/>
      <Total label="Goals" count={@totals.goals}/>
    </dl>
    if saving.is_unreadable {
      <p class="mistake" role="alert">
        "Your saved matches couldn’t be read. They haven’t been erased, so don’t clear this site’s data if you want them recovered."
      </p>
    }
  </header>
}

view Total(label: Str, count: Int) {
  <div class="total"><dt>{label}</dt><dd>{count.with_commas()}</dd></div>
}
