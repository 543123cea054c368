// Lists the coach's matches, oldest first, to be ticked for the season or opened.
import ../rules/one_match { Match }
import ../rules/totals { totals_of }
import ../state/matches
import ../state/on_show

pub view MatchList() {
  if matches.own.is_empty() {
    <p class="hint no-matches">
      "Each match that you start is listed here. The sample doesn’t count."
    </p>
    return
  }

  <p class="hint">
    "{on_show.matches.size} of {matches.own.size} ticked. Untick a match to leave it out."
  </p>
  <ol>
    for listed in matches.own { <Line listed={listed}/> }
  </ol>
}

view Line(listed: Match) {
  live totals = totals_of(listed.possessions)
  live counts = [
    @totals.possessions.with_noun("possession", "possessions"),
    @totals.passes.with_noun("pass", "passes"),
    @totals.shots.with_noun("shot", "shots"),
    @totals.goals.with_noun("goal", "goals"),
  ]

  // This list is about to go, so the focus moves to the name of the match that takes its place.
  fn open() {
    matches.open(listed.id)
    Window.focus("match-menu")
  }

  <li class="match">
    <label>
      <input
        type="checkbox"
        checked={listed.is_ticked()}
        on.change={matches.tick(listed.id, checked)}
      />
      <span>{listed.name}</span>
    </label>
    <button class="ghost small" aria-label="Open {listed.name}" on.click={open()}>"Open"</button>
    <p class="hint">
      for place, count in @counts key place {
        if place > 0 { ", " }
        <span>{count}</span>
      }
    </p>
  </li>
}
