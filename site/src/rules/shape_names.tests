import ./combination { find_all }
import ./helpers { Play, possessions_from }
import ./shape { shape_of }

expect name_of(shape_of([8, 10, 8])) == "Return pass"
expect name_of(shape_of([6, 8, 10, 6])) == "Triangle"

test "every shape that can be found has a name" (play: Play) {
  for found in find_all(possessions_from([play])) {
    expect name_for(found.shape().letters()) is not none
  }
}
