// Whether the web has been sorted, and the rows that it sorts into.
import ../rules/combination { find_all }
import ../rules/row { Order, ranked, recurring }
import ./matches

pub var is_sorted = false
pub var order = Order.repeats

pub live combinations = find_all(matches.possessions)

// Plain chains are the most common shapes in any match, so they go last, and don't bury the rest.
pub live rows =
  ranked(recurring(@combinations), @order).sorted_by(found => not found.shape.comes_back())

pub fn toggle() { @is_sorted = not @is_sorted }
pub fn rank_by(chosen: Order) { @order = chosen }
