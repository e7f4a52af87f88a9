// A page test can click with the right button, but can't drag with it.
test "only the main button takes hold of the load, so no other can drag it" {
  button = each(0, 1, 2)
  press = PointerEvent { button, x: 110.0, y: 70.0, width: 220.0, height: 140.0 }
  hold = hold_by(press, Point(knob_distance, 0.0), Placement {})
  expect hold?.from == if button == 0 { some(Point(0.0, 0.0)) } else { none }
}
