import ../state/spotlight

// Goes above figures that the spotlight dims, and says why they're dim.
pub view SpotlightNote() {
  shirt = spotlight.player else return

  <p class="spotlight-note">
    <span>"The bright figures are number {shirt}’s."</span>
    <button class="link" on.click={spotlight.clear()}>"Show everyone"</button>
  </p>
}
