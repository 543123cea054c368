import ./ask_before_leaving { AskBeforeLeaving }

// Unlike Stet's own notice, this can't be dismissed, and it stays in view as the page scrolls.
pub view SaveWarning() {
  <AskBeforeLeaving/>
  <p class="dark mistake" role="alert">
    <strong>"Not saved. "</strong>
    "Your latest changes couldn’t be saved. Keep this tab open, and free some of the browser’s"
    " storage. Your next change then saves them all."
  </p>
}
