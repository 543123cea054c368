import ./combination { find_all }
import ./helpers { Play, possessions_from }
import ./possession { Shirt, is_playable }
import ./shape { shape_of }

expect name_of(shape_of([8, 10, 8])) == "Return pass"
expect name_of(shape_of([6, 8, 10, 6])) == "Triangle"

test "every shape that can be found has a name" (play: Play) {
  for found in find_all(possessions_from([play])) {
    expect name_for(found.shape().letters()) is not none
  }
}

// Two rows with one name would look like one shape that had been split.
test "the 22 shapes each have a name of their own" {
  var shapes = Set<Shape>()
  for touches in 3..=5 {
    for code in 0..5.pow(touches) {
      shirts = List.filled_by(touches, touch => Shirt(code / 5.pow(touch) % 5))
      if is_playable(shirts) { shapes.add(shape_of(shirts)) }
    }
  }

  expect shapes.size == 22
  expect Set.of(shapes.keys().filter_map(found => name_for(found.letters()))).size == 22
}
