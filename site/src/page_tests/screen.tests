// What the page's tests read back.
import test_tabs { BrowserTab, css }
import ../geometry/point { Point }

pub fn figures(tab: BrowserTab) -> List<Text> { tab.texts(css(".figures dd")) }

pub fn advice(tab: BrowserTab) -> Text { tab.texts(css(".advice")).join("") }

pub fn outlook(tab: BrowserTab) -> Text {
  tab.texts(css(".forecast strong")).join("").replace("Forecast: ", "")
}

// Turn, Forward and Sideways.
pub fn readings(tab: BrowserTab) -> Text { tab.texts(css(".reading")).join(" ") }

pub fn outline(tab: BrowserTab, selector: Str) -> List<Point> {
  points = tab.attribute(css(selector), "points") else panic("it has no points")
  points.split(' ').list().map(pair => {
    (x, some(y)) = pair.cut(',') else panic("it isn't a point")
    Point(x.to_float() else panic("x isn't a number"), y.to_float() else panic("y isn't a number"))
  })
}

// The sides that have teeth, as in "2,-3 2,0". A row of teeth starts and ends beside a peg.
pub fn marked(tab: BrowserTab) -> List<Text> {
  List.filled_by(tab.count(css(".teeth")), i => {
    teeth = outline(tab, ".teeth:nth-child({i + 1})")
    [teeth[0], teeth[teeth.size - 1]]
      .map(end => "{end.x.round().to_int_clamped()},{end.y.round().to_int_clamped()}")
      .join(" ")
  })
}

pub fn is_gripped_at(tab: BrowserTab, x: F64, y: F64) -> Bool {
  (tab.stored(:local, "job") else "").contains("\"grip\":\{\"x\":{x},\"y\":{y}}")
}

pub fn middle_of(tab: BrowserTab, target: Str) -> Point {
  box = tab.bounding_box(target)
  Point(box.x + box.width / 2.0, box.y + box.height / 2.0)
}

pub fn expect_no_street(tab: BrowserTab) {
  expect tab.count(css(".forecast, .teeth, .white-space")) == 0
  expect tab.is_visible("Try the wrapper on the trailer")
}
