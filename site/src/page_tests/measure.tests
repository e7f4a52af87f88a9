// Measure, by mouse and key. Job 1's house has corners at (-2, -3), (2, -3), (2, 0) and (-2, 4).
import test_tabs { BrowserTab, css, open_tab }
import ../geometry/point { Point }
import ../geometry/polygon { distance_outside }
import ../rules/compass { notches }
import ./player { drag, push_from }
import ./screen { advice, figures }

with test_tabs

test "three touches trim the wrapper and prove a corner" {
  tab = open_tab("/")
  expect figures(tab) == ["0 of 13", "9", "0"] and tab.count(css(".peg")) == 137

  // The columns east of x = 2 have 11, 11, 9 and 5 pegs.
  push_from(tab, [90])
  expect tab.count(css(".peg")) == 101 and tab.count(css(".peg.touched")) == 13
  expect tab.attribute(css(".chalk"), "d") == "M2 -8v16"
  expect tab.attribute(css(".chalk"), "transform") == "rotate(0)"

  push_from(tab, [0])
  expect tab.count(css(".proved")) == 0
  expect (tab.attribute(css(".wrapper"), "points") else "").split(' ').any(place => place == "2,-3")

  push_from(tab, [45])
  expect tab.attribute(css(".proved"), "transform") == "translate(2 -3)"
  expect figures(tab) == ["3 of 13", "9", "1"] and tab.count(css(".pips .spent")) == 3
}

test "the dashed line is at the proved corner that the barrier would meet first" {
  tab = open_tab("/")
  push_from(tab, [90, 0, 45, 270, 315, 90])
  expect figures(tab)[2] == "2" and tab.attribute(css(".backstop"), "d") == "M2 -6.5v13"
}

test "the advice speaks of two flags only once there are two" {
  tab = open_tab("/")
  push_from(tab, [90, 0, 45])
  expect figures(tab)[2] == "1"
  expect advice(tab) == "The flag is a proved corner. Push from another side to find the next."
  push_from(tab, [270, 315])
  expect figures(tab)[2] == "2" and advice(tab).contains("between two flags")
}

test "pushing twice from one side costs one touch" {
  tab = open_tab("/")
  push_from(tab, [90])
  push_from(tab, [90])
  expect figures(tab)[0] == "1 of 13" and tab.is_disabled("Push from 90°")
}

test "a barrier that's dragged in keeps its aim" {
  tab = open_tab("/")
  drag(tab, :mouse, css(".yard"), [(-8.0, 0.0), (-1.0, 2.0)])
  expect figures(tab)[0] == "1 of 13" and tab.is_disabled("Push from 270°")
}

test "a gesture that's interrupted, or let go outside the yard, costs nothing" {
  tab = open_tab("/")
  tab.finger_down(css(".yard"), 8.0, 0.0)
  tab.cancel_touch()
  drag(tab, :mouse, css(".yard"), [(0.0, 8.0), (9.0, 9.0)])
  expect figures(tab)[0] == "0 of 13"
  push_from(tab, [180])
  expect figures(tab)[0] == "1 of 13"
}

test "the right mouse button spends no touch" {
  tab = open_tab("/")
  tab.point_at(css(".yard"), 8.0, 0.0)
  tab.right_click(css(".yard"))
  expect figures(tab)[0] == "0 of 13" and tab.is_enabled("Push from 90°")
}

test "the keys aim and push" {
  tab = open_tab("/")
  for key in ["right", "right", "left", "enter"] { tab.press_in(css(".yard"), key) }
  expect figures(tab)[0] == "1 of 13" and tab.is_disabled("Push from 56°")
}

test "the keys go round every notch, and the button pushes from there, or from a degree short" {
  set_time_limit(2m)
  tab = open_tab("/")
  tab.set_frame_rate(4)
  for bearing in (notches[5..] + notches[..5]).map(notch => notch.bearing) {
    tab.press_in(css(".yard"), "right")
    expect tab.attribute(css(".yard"), "aria-valuenow") == "{bearing}"
    if bearing % 45 == 0 { tab.click("Push from {bearing}°") }
  }

  expect figures(tab)[0] == "8 of 13"
  for _ in 0..4 { tab.click("Aim counterclockwise") }
  tab.click("Aim between the notches")
  tab.click("Aim counterclockwise")
  tab.press_in(css(".yard"), "enter")
  expect figures(tab)[0] == "11 of 13" and tab.is_disabled("Push from 359°")
}

test "an odd angle proves a corner for three touches, while they last" {
  tab = open_tab("/")
  tab.click("Aim between the notches")
  tab.click("Aim clockwise")
  tab.click("Push from 46°")
  expect figures(tab) == ["3 of 13", "9", "1"]

  push_from(tab, [97, 173, 277, 263])
  expect figures(tab) == ["12 of 13", "9", "4"]
  expect advice(tab) == "There aren’t enough touches left for an odd angle."

  tab.click("Aim between the notches")
  tab.click("Push from 270°")
  push_from(tab, [90])
  expect figures(tab)[0] == "13 of 13"
  expect advice(tab) == "You’re out of touches. Draw your best guess."
}

// The box round an element, in pixels from the middle of the yard.
fn box_round(tab: BrowserTab, target: Str) -> List<Point> {
  (yard, box) = (tab.bounding_box(css(".yard")), tab.bounding_box(target))
  corner = Point(box.x - yard.x - yard.width / 2.0, box.y - yard.y - yard.height / 2.0)
  [
    Point(0.0, 0.0),
    Point(box.width, 0.0),
    Point(box.width, box.height),
    Point(0.0, box.height),
  ].map(offset => corner.plus(offset))
}

test "the waiting barrier stays inside the ring of numbers, on a phone too" {
  tab = open_tab("/")
  tab.resize(each(1280, 360), 800)

  // At 90° it's upright, so its box is its own shape. It's as far from the middle at any aim.
  tab.point_at(css(".yard"), 8.0, 0.0)
  expect tab.is_visible("Push from 90°")
  beam = box_round(tab, css(".waiting .beam"))
  for notch in notches {
    number = box_round(tab, css(".degrees", text: "{notch.bearing}"))
    expect beam.all(corner => corner.length() < distance_outside(number, Point(0.0, 0.0)))
  }
}
