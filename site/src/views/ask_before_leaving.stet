import router

// This shows nothing. For as long as it's drawn, the browser asks before the page is left.
pub view AskBeforeLeaving() {
  task ask { await router.ask_before_leaving("Leave without saving?") }
}
