// The versions of the save that this tab's Undo and Redo can go to.
import extra/undo
import ../rules/possession { Shirt }
import ../rules/save { Save }

// Arrow keys that move one player in one match, with no other change between them.
pub data Run { match_id: Int, shirt: Shirt }

var steps = undo.History<Save>.new(max_steps: 100)

// The run, if any, that Undo's newest step is still taking in.
var open_run: Run? = none

pub live can_undo = @steps.can_undo()
pub live can_redo = @steps.can_redo()

// Adds a step for a change that has been made, unless that only went on with a run.
pub fn record(before: Save, run: Run?) {
  if run is none or run != @open_run { @steps.record(before) }
  @open_run = run
}

// Returns the version before this one, or none if there's no step to undo.
pub fn go_back(take version: Save) -> Save? {
  if not @steps.undo(edit version) { return none }
  @open_run = none
  version
}

pub fn go_forward(take version: Save) -> Save? {
  if not @steps.redo(edit version) { return none }
  @open_run = none
  version
}

pub fn forget() {
  @steps.clear()
  @open_run = none
}
