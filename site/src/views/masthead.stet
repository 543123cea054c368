import ../state/matches
import ./match_menu { MatchMenu }

pub view Masthead() {
  <header>
    <img src="/icon.svg" alt="" width="36" height="36"/>
    <h1>"The Team’s " <span>"Passing Signature"</span></h1>
    <MatchMenu/>
    <dl>
      <Total label="Possessions" count={matches.possessions.size}/>
      <Total label="Passes" count={matches.links.values().sum()}/>
      <Total label="Shots" count={matches.possessions.count(play => play.ending.is_shot)}/>
      <Total label="Goals" count={matches.possessions.count(play => play.ending == :goal)}/>
    </dl>
  </header>
}

view Total(label: Str, count: Int) {
  <div class="total"><dt>{label}</dt><dd>{count.with_commas()}</dd></div>
}
