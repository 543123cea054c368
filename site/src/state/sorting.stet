// Whether the web has been sorted, the rows that it sorts into, and which of them is chosen.
import ../rules/combination { find_all }
import ../rules/row { Order, ranked, recurring }
import ../rules/shape { Shape }
import ./on_show

pub var is_sorted = false
pub var order = Order.repeats
var chosen: Shape? = none
var previewed: Shape? = none

pub live combinations = find_all(on_show.possessions)
live unranked = recurring(@combinations)
pub live rows = ranked(@unranked, @order)

pub live chosen_row = @rows.first_where(found => found.shape == @chosen)
pub live previewed_row = @rows.first_where(found => @is_sorted and found.shape == @previewed)

// Otherwise a shape that stopped recurring would reopen by itself when it next recurred.
task forget_lost_shape {
  run while @chosen is not none and @chosen_row is none

  @chosen = none
}

// A row that's removed from under the pointer never hears it leave.
task forget_lost_preview {
  run while @previewed is not none and @previewed_row is none

  @previewed = none
}

pub fn toggle() {
  @is_sorted = not @is_sorted
  choose(none)
}

// The rows are still in view while they weave back, and choosing one then keeps them.
pub fn choose(take wanted: Shape?) {
  @chosen = wanted
  @previewed = none
  if @chosen is not none { @is_sorted = true }
}

pub fn preview(take wanted: Shape?) { @previewed = wanted }
pub fn rank_by(wanted: Order) { @order = wanted }
