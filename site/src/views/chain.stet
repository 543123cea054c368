// Shows a possession as a line of shirts and its ending.
import ../rules/possession { Possession }

// The touches from `start` up to `end` are picked out.
pub view Chain(possession: Possession, start: Int = 0, end: Int = 0) {
  <span class="chain">
    for touch, shirt in possession.shirts key touch {
      <span class="shirt" class.picked={start <= touch < end}>"{shirt}"</span>
      " "
    }
    <span class="ending {possession.ending.name}">{possession.ending.name}</span>
  </span>
}
