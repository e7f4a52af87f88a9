// On a phone the yard is over half the screen, so fingers scroll and zoom on it too.
import test_tabs { BrowserTab, becomes_true, css, wait }
import ../geometry/point { Point }
import ./player { drag, open_on_screen }
import ./screen { figures }

with test_tabs

fn open_on_a_phone() -> BrowserTab { open_on_screen(:finger, 390, 664) }

// Places are in pixels from the middle of the yard, which is 366 wide. The lawn reaches to 142.
fn on_page(tab: BrowserTab, place: Point) -> (F64, F64) {
  (yard, page) = (tab.bounding_box(css(".yard")), tab.bounding_box(css(".app")))
  (place.x + yard.x + yard.width / 2.0 - page.x, place.y + yard.y + yard.height / 2.0 - page.y)
}

fn put(tab: BrowserTab, finger: Int, place: Point) {
  (x, y) = on_page(tab, place)
  tab.finger_down(css(".app"), x, y, finger: finger)
}

fn slide(tab: BrowserTab, finger: Int, place: Point) {
  (x, y) = on_page(tab, place)
  tab.finger_move(css(".app"), x, y, finger: finger)
}

fn touch_yard(tab: BrowserTab, path: [Point]) {
  drag(tab, :finger, css(".app"), path.map(place => on_page(tab, place)))
}

fn scrolled(tab: BrowserTab) -> F64 { -tab.bounding_box(css(".app")).y }

test "a swipe from the wrapper scrolls the page, and spends nothing" {
  tab = open_on_a_phone()
  touch_yard(tab, [Point(0.0, 60.0), Point(0.0, -60.0)])

  // Chromium scrolls on another thread, and the page hears of it a little later.
  expect becomes_true(5s, () => scrolled(tab) > 90.0) and figures(tab)[0] == "0 of 13"
  touch_yard(tab, [Point(0.0, -30.0), Point(0.0, 130.0)])
  expect becomes_true(5s, () => scrolled(tab) == 0.0)
  touch_yard(tab, [Point(152.0, 0.0)])
  expect figures(tab)[0] == "1 of 13" and tab.is_disabled("Push from 90°")
}

test "a pinch on the yard spends nothing" {
  tab = open_on_a_phone()
  put(tab, 1, Point(-30.0, 0.0))
  put(tab, 2, Point(30.0, 0.0))
  slide(tab, 1, Point(-100.0, 0.0))
  slide(tab, 2, Point(100.0, 0.0))
  for finger in [1, 2] { tab.finger_up(finger: finger) }
  expect figures(tab)[0] == "0 of 13"
}

table Spot | place: Point {
  wrapper  | Point(20.0, 30.0)
  grass    | Point(-96.0, -96.0)
  track    | Point(0.0, 148.0)
  numbers  | Point(-170.0, 0.0)
  panel    | Point(100.0, 230.0)
}

const on_lawn = [Spot.wrapper, Spot.grass]

// The bearing that the barrier is aimed at, and the touches that have been spent.
fn barrier(tab: BrowserTab) -> Text {
  "{tab.attribute(css(".yard"), "aria-valuenow") else "none"}°, {figures(tab)[0]}"
}

test "a tap anywhere in the yard pushes from that side, and so does a slow one" {
  hold = each(0ms, 300ms)
  tab = open_on_a_phone()
  for (spot, expected) in [
    (Spot.wrapper, "146°, 1 of 13"),
    (Spot.grass, "315°, 2 of 13"),
    (Spot.track, "180°, 3 of 13"),
    (Spot.numbers, "270°, 4 of 13"),
  ] {
    put(tab, 1, spot.place)
    wait(hold)
    slide(tab, 1, spot.place.plus(Point(1.0, 1.0)))
    tab.finger_up()
    expect barrier(tab) == expected
  }
}

test "no swipe from the lawn pushes or aims, whether or not the page can scroll that way" {
  set_time_limit(2m)
  (spot, length) = (each(on_lawn), each(25.0, 90.0))
  tab = open_on_a_phone()
  for eighth in 0..8 {
    touch_yard(tab, [spot.place, spot.place.plus(Point(length, 0.0).turned(F64(eighth) * 45.0))])
    expect barrier(tab) == "45°, 0 of 13"
    wait(1s)
  }
}

test "a finger that starts outside the lawn drags the barrier round and in, and doesn't scroll" {
  tab = open_on_a_phone()
  put(tab, 1, Spot.track.place)
  for place in [Point(110.0, 110.0), Point(155.0, 0.0)] { slide(tab, 1, place) }
  expect barrier(tab) == "90°, 0 of 13"
  slide(tab, 1, Point(20.0, 0.0))
  tab.finger_up()
  expect barrier(tab) == "90°, 1 of 13" and scrolled(tab) == 0.0
}

// The second finger may land after the first has moved, and the browser then may not zoom at all.
type Pinch = squeeze | late | still

test "two fingers never push, wherever they land and whichever lifts first" {
  set_time_limit(2m)
  (first, pinch) = (each(Spot.all), each(Pinch.all))
  tab = open_on_a_phone()
  for second in Spot.all.filter(spot => spot != first) {
    for lifting in [[1, 2], [2, 1]] {
      put(tab, 1, first.place)
      if pinch == :late { slide(tab, 1, first.place.plus(Point(25.0, 0.0))) }
      put(tab, 2, second.place)
      if pinch != :still { slide(tab, 2, second.place.toward(first.place, 0.25)) }
      for finger in lifting { tab.finger_up(finger: finger) }
      expect figures(tab)[0] == "0 of 13"
      wait(1s)
    }
  }

  touch_yard(tab, [Spot.wrapper.place])
  expect figures(tab)[0] == "1 of 13"
}
