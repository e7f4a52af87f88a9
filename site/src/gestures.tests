// On a phone the yard is over half the screen, so fingers scroll and zoom on it too.
import test_tabs { BrowserTab, css, open_blank_tab, wait }
import ./geometry/point { Point }
import ./player { figures }

with test_tabs

fn open_on_a_phone() -> BrowserTab {
  tab = open_blank_tab()
  tab.add_touch_screen()
  tab.resize(390, 664)
  tab.visit("/")
  tab.set_frame_rate(4)
  tab
}

// Places are in pixels from the middle of the yard, which is 366 wide. The lawn reaches to 142.
fn on_page(tab: BrowserTab, place: Point) -> Point {
  (yard, page) = (tab.bounding_box(css(".yard")), tab.bounding_box(css(".app")))
  place.plus(Point(yard.x + yard.width / 2.0 - page.x, yard.y + yard.height / 2.0 - page.y))
}

fn put(tab: BrowserTab, finger: Int, place: Point) {
  at = on_page(tab, place)
  tab.finger_down(css(".app"), at.x, at.y, finger: finger)
}

fn slide(tab: BrowserTab, finger: Int, place: Point) {
  at = on_page(tab, place)
  tab.finger_move(css(".app"), at.x, at.y, finger: finger)
}

fn tap(tab: BrowserTab, place: Point) {
  put(tab, 1, place)
  tab.finger_up()
}

fn swipe(tab: BrowserTab, from: Point, to: Point) {
  put(tab, 1, from)
  slide(tab, 1, to)
  tab.finger_up()
}

fn scrolled(tab: BrowserTab) -> F64 { -tab.bounding_box(css(".app")).y }

test "a swipe from the wrapper scrolls the page, and spends nothing" {
  tab = open_on_a_phone()
  swipe(tab, Point(0.0, 60.0), Point(0.0, -60.0))
  expect figures(tab)[0] == "0 of 13" and scrolled(tab) > 90.0
  swipe(tab, Point(0.0, -30.0), Point(0.0, 130.0))
  expect scrolled(tab) == 0.0
  tap(tab, Point(152.0, 0.0))
  expect figures(tab)[0] == "1 of 13" and tab.is_disabled("Push from 90°")
}

test "a pinch on the yard spends nothing" {
  tab = open_on_a_phone()
  put(tab, 1, Point(-30.0, 0.0))
  put(tab, 2, Point(30.0, 0.0))
  slide(tab, 1, Point(-100.0, 0.0))
  slide(tab, 2, Point(100.0, 0.0))
  for finger in [1, 2] { tab.finger_up(finger: finger) }
  expect figures(tab)[0] == "0 of 13"
}
