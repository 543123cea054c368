// Tells a tap or a click, which chooses a player, from a drag, which moves them.
import ../rules/one_match { Placement }
import ../rules/possession { Shirt }
import ./formation { placement_at }
import ./geometry { Point }

// A press becomes a drag once it goes further than this from where it began.
const finger_slack_in_screen_pixels = 10.0
const mouse_slack_in_pitch_units = 8.0

// Where a press began. A pen counts as a mouse.
pub type Origin = finger(on_screen: Point) | mouse(on_pitch: Point)

// A pointer that's down on a player. `now` is where on the pitch it would put them.
pub data Grip { shirt: Shirt, pointer: Int, origin: Origin, now: Point }

// The browser may send a click after a drag or a tap, so the last two wait to ignore that.
pub type Gesture = idle | pressing(Grip) | dragging(Grip) | dragged | tapped

// `step` is how far the pointer went, in the pitch's units. `key` is Enter or the space bar.
pub type Input =
  | press(Grip)
  | move(pointer: Int, step: Point, on_screen: Point)
  | lift(pointer: Int)
  | cancel
  | click(shirt: Shirt, count: Int)
  | key(Shirt)

// To toggle a player is to choose them, or to let them go if they're chosen already.
pub type Outcome = toggle(Shirt) | place(Placement)

// What the gesture is after this input, and what the coach has asked for by it, if anything.
pub fn Gesture.after(self, input: Input) -> (Gesture, Outcome?) {
  match (self, input) {
    (_, :press(grip)) => (:pressing(grip), none)

    (:pressing(grip), :move(pointer, step, on_screen)) if pointer == grip.pointer => {
      moved = grip.moved(step)
      (if moved.is_past_slack(on_screen) { :dragging(moved) } else { :pressing(moved) }, none)
    }
    (:dragging(grip), :move(pointer, step, _)) if pointer == grip.pointer =>
      (:dragging(grip.moved(step)), none)

    // A tap can't wait for its click, since a browser may send none if the finger slid.
    (:pressing(grip), :lift(pointer)) if pointer == grip.pointer => if grip.origin is :finger(_) {
      (:tapped, :toggle(grip.shirt))
    } else {
      (:idle, none)
    }
    (:dragging(grip), :lift(pointer)) if pointer == grip.pointer =>
      (:dragged, :place(grip.placement()))

    (:pressing(_), :cancel) => (:idle, none)
    (:dragging(_), :cancel) => (:dragged, none)
    (_, :move(_, _, _) | :lift(_) | :cancel) => (self, none)

    // A click that no pointer made, such as a screen reader's, has a count of 0.
    (:tapped, :click(_, _)) => (:idle, none)
    (:dragging(_) | :dragged, :click(_, count)) if count != 0 => (self, none)
    (_, :click(shirt, _) | :key(shirt)) => (self, :toggle(shirt))
  }
}

pub fn Grip.placement(self) -> Placement { placement_at(@shirt, @now) }

fn Grip.moved(self, step: Point) -> Grip { Grip { ..self, now: @now.moved(step.x, step.y) } }

fn Grip.is_past_slack(self, on_screen: Point) -> Bool {
  match @origin {
    :finger(start) => start.distance(on_screen) > finger_slack_in_screen_pixels
    :mouse(start) => @now.distance(start) > mouse_slack_in_pitch_units
  }
}
