const start = Point(100.0, 100.0)

// Each is on player 4, by pointer 1. A pixel of the screen is two of the pitch's units.
fn press(origin: Origin) -> Input { :press(Grip { shirt: 4, pointer: 1, origin, now: start }) }
const finger = press(:finger(Point(50.0, 50.0)))
const mouse = press(:mouse(start))
const lift = Input.lift(1)
const click = Input.click(4, 1)
const reader_click = Input.click(4, 0)

fn slide(pixels: F64, pointer: Int = 1) -> Input {
  :move(pointer, Point(2.0 * pixels, 0.0), Point(50.0 + pixels, 50.0))
}

fn outcomes(inputs: [Input]) -> List<Text> {
  var gesture = Gesture.idle, asked = List<Text>()
  for input in inputs {
    (next, outcome) = gesture.after(input)
    gesture = next
    match outcome {
      some(:toggle(shirt)) => asked.push("toggle {shirt}")
      some(:place(placed)) => asked.push("place {placed.shirt} at {placed.x}")
      none => {}
    }
  }

  asked
}

test "a tap chooses once, whether or not a click follows it" {
  expect outcomes([finger, slide(10.0), lift]) == ["toggle 4"]
  expect outcomes([finger, slide(10.0), lift, click]) == ["toggle 4"]
}

test "a mouse chooses by its click" {
  expect outcomes([mouse, slide(4.0), lift]).is_empty()
  expect outcomes([mouse, slide(4.0), lift, click]) == ["toggle 4"]
}

test "a drag only moves the player, even if it comes back" {
  expect outcomes([finger, slide(11.0), lift, click]) == ["place 4 at 122"]
  expect outcomes([mouse, slide(5.0), slide(-5.0), lift, click]) == ["place 4 at 100"]
}

test "a press that's canceled does nothing" {
  expect outcomes([each(finger, mouse), slide(each(0.0, 30.0)), :cancel, lift]).is_empty()
}

test "another pointer neither drags the player nor puts them down" {
  expect outcomes([finger, slide(30.0, pointer: 2), lift]) == ["toggle 4"]
  expect outcomes([finger, slide(each(0.0, 30.0)), :lift(2)]).is_empty()
}

test "a key chooses straight after a tap or a drag, and so does a screen reader after a drag" {
  expect outcomes([finger, lift, :key(4)]) == ["toggle 4", "toggle 4"]
  expect outcomes([mouse, slide(5.0), lift, click, each(Input.key(4), reader_click)])
    == ["place 4 at 110", "toggle 4"]
}
