const mouse = PointerEvent { id: 1 }
const finger = PointerEvent { id: 2, touch: true }
const pen = PointerEvent { id: 3, pen: true }
const on_lawn = 3.0
const on_track = 8.0

fn effects(pointer: PointerEvent, inputs: [(Input, F64)]) -> List<Effect> {
  var gesture = Gesture.idle
  inputs.map(((input, radius)) => gesture.hear(input, pointer, radius))
}

fn click(pointer: PointerEvent, radius: F64, first: Input = :press) -> List<Effect> {
  effects(pointer, [(first, radius), (:release, radius), (:click, radius)])
}

test "a click pushes once: as it's let go, or for a finger or a pen on the lawn, once it's a tap" {
  for pointer in [mouse, finger, pen] { expect click(pointer, on_track) == [:aim, :push, :nothing] }
  expect click(mouse, on_lawn) == [:aim, :push, :nothing]
  for pointer in [finger, pen] {
    expect click(pointer, on_lawn) == [:nothing, :nothing, :aim_and_push]
  }
}

test "another button does nothing, and nor does the second half of a double press" {
  (pointer, radius) = (each(mouse, finger, pen), each(on_lawn, on_track))
  expect click(PointerEvent { ..pointer, button: 2 }, radius) == [:nothing, :nothing, :nothing]
  expect click(pointer, radius, first: :second_half) == [:nothing, :nothing, :nothing]
}

test "a drag steers only on the way round, and doesn't push from outside the yard" {
  drag: List<(Input, F64)> = [(:press, on_track), (:move, 7.0), (:move, on_lawn), (:release, 9.6)]
  expect effects(mouse, drag) == [:aim, :aim, :nothing, :nothing]
}

test "only the pointer that holds the barrier can aim or push it, until it's dropped" {
  var gesture = Gesture.idle
  expect gesture.hear(:press, finger, on_track) == :aim
  for input in Input.all { expect gesture.hear(input, mouse, on_track) == :nothing }
  expect gesture == :dragging(finger.id)
  gesture.drop_barrier()
  expect gesture.hear(:release, finger, on_track) == :nothing
}
