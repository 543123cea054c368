// Draws each directed link as a thread, which is thicker and brighter the more it was played.
import ../drawing/formation { player_radius }
import ../rules/rounding { nearest_whole }
import ../rules/web { Link }
import ../state/on_show
import ../state/replay
import ../state/spotlight
import ../state/team
import ./figures { Arrowhead }

// A link with this many passes is drawn at full strength. The floor keeps a match's first few from
// being drawn as its mightiest.
live full_strength = max(on_show.busiest, 5)

// A crowded web would be one bright blot, so there the middling links give way to the busiest.
live contrast = (F64(on_show.links.values().sum()) / F64(@full_strength) / 16.0).clamp(1.0, 4.0)

fn strength(passes: Int) -> F64 { (F64(passes) / F64(@full_strength)).pow(@contrast) }

fn is_left_out(link: Link) -> Bool { spotlight.leaves_out([link.from, link.to]) }

pub view Glow() {
  for link, passes in on_show.links key (link.from, link.to) {
    <path
      class="halo"
      class.left-out={is_left_out(link)}
      d={team.lineup.arc(link.from, link.to).path()}
      stroke-width={3.0 + 14.0 * strength(passes)}
      opacity={0.3 + 0.55 * strength(passes)}
    />
  }
}

pub view Threads() {
  for link, passes in on_show.links key (link.from, link.to) {
    <Thread link={link} passes={passes}/>
  }
  if spotlight.player is not none and replay.showing is none { <Counts/> }
}

view Counts() {
  for link, passes in on_show.links key (link.from, link.to) {
    if is_left_out(link) { continue }
    <g class="count" transform="translate({team.lineup.arc(link.from, link.to).at(0.31).svg()})">
      half_width = max(13, 3 + 5 * "{passes}".size)
      <rect x={-half_width} y="-11" width={2 * half_width} height="22" rx="7"/>
      <text>"{passes}"</text>
    </g>
  }
}

view Thread(link: Link, passes: Int) {
  live arc = team.lineup.arc(link.from, link.to)
  live weight = strength(passes)
  live spark_count = nearest_whole(passes, on_show.spark_worth)

  <g
    class="thread"
    class.left-out={is_left_out(link)}
    data-link="{link.from}>{link.to}"
    style.color="hsl({212.0 - 40.0 * @weight} 95% {58.0 + 18.0 * @weight}%)"
  >
    <g opacity={0.45 + 0.5 * @weight}>
      <path class="line" d={@arc.path()} stroke-width={(1.0 + 6.0 * @weight).to_fixed(1)}/>
      <Arrowhead arc={@arc} scale={0.9 + @weight}/>
    </g>
    // The dashes are one unit apart, so this length is the number of sparks. They keep clear of the
    // two players, who would hide them.
    if @spark_count > 0 {
      <path
        class="sparks"
        d={@arc.path_within(player_radius + 3.0)}
        pathLength={@spark_count}
        stroke-dasharray="0 1"
        stroke-dashoffset="0.5"
      />
    }
  </g>
}
