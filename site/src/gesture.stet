// Tells taps, drags, swipes and pinches apart on Measure's yard. Just two of them push the barrier,
// and so spend a touch: a drag that's let go inside the yard, and a tap. A click of the mouse is a
// drag that goes nowhere.
import ./geometry/rings { lawn_radius, start_radius, yard_width }

// A barrier that's been dragged in as far as this keeps its aim.
const steering_radius = start_radius - 1.0

// A finger on the lawn may be scrolling or zooming, so it waits for the browser to call it a tap.
pub type Gesture = idle | dragging(pointer: Int) | may_be_tap

// A second half is a press that completes a double one.
pub type Input = press | second_half | move | release | click

pub table Effect | aims: Bool | pushes: Bool {
  nothing        | false      | false
  aim            | true       | false
  push           | false      | true
  aim_and_push   | true       | true
}

// The pointer is at `radius` from the middle of the yard.
pub fn Gesture.hear(edit self, input: Input, event: PointerEvent, radius: F64) -> Effect {
  match (self, input) {
    (:dragging(pointer), _) if pointer != event.id => :nothing
    (:dragging(_), :move) => if radius < steering_radius { :nothing } else { :aim }
    (:dragging(_), :release) => {
      self = :idle
      if radius <= yard_width / 2.0 { :push } else { :nothing }
    }
    (:dragging(_), _) => :nothing
    (_, :press | :second_half) => {
      self = begun_by(input, event, radius)
      if self is :dragging(_) { :aim } else { :nothing }
    }
    (_, :move) => if event.touch { :nothing } else { :aim }
    (:may_be_tap, :click) => {
      self = :idle
      :aim_and_push
    }
    (_, :release | :click) => :nothing
  }
}

fn begun_by(input: Input, event: PointerEvent, radius: F64) -> Gesture {
  if input == :second_half or event.button != 0 { return :idle }
  if radius < lawn_radius and (event.touch or event.pen) { return :may_be_tap }
  :dragging(event.id)
}

// Lets go of the barrier without pushing it.
pub fn Gesture.drop_barrier(edit self) {
  if self is :dragging(_) { self = :idle }
}
