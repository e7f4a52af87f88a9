// A button that's pressed again and again has to stay where it is.
import test_tabs { css, wait }
import ./player {
  Pointer, draw_the_box, middle_of, open_on_screen, outlook, pin, press_at, readings,
  scroll_to_bottom,
}

with test_tabs

test "at the bottom of the page, each press on the same spot undoes one more change" {
  set_time_limit(2m)
  (pointer, width, height) = each(
    (Pointer.finger, 390, 844),
    (Pointer.finger, 390, 664),
    (Pointer.finger, 360, 640),
    (Pointer.mouse, 1366, 650),
  )
  tab = open_on_screen(pointer, width, height)
  draw_the_box(tab)
  tab.click("Load")
  for (slider, amount) in [("Turn", "-90"), ("Forward", "0.5"), ("Sideways", "0.3")] {
    tab.type(slider, amount)
  }

  tab.click("Draw")
  pin(tab, [(2, 4)])
  tab.click("Load")
  tab.click("Center the load")
  expect outlook(tab) == "Risky"
  scroll_to_bottom(tab, height)
  spot = middle_of(tab, "Undo")
  for expected in [
    "-90° 0.5 0.3 Certain",
    "-90° 0.5 0.0 Certain",
    "-90° 0.0 0.0 Certain",
    "0° 0.0 0.0 Risky",
  ] {
    wait(1s)
    press_at(tab, pointer, spot)
    expect "{readings(tab)} {outlook(tab)}" == expected
  }
}
