// What the page tests do and read.
import test_tabs { BrowserTab, becomes_true, css, open_blank_tab, wait }
import ./geometry/point { Point }

pub type Pointer = mouse | finger

// Presses at the first place, moves through the others, and lets go.
pub fn drag(tab: BrowserTab, pointer: Pointer, target: Str, path: [(F64, F64)]) {
  match pointer {
    :mouse => {
      tab.point_at(target, path[0].0, path[0].1)
      tab.pointer_down()
      for (x, y) in path[1..] { tab.point_at(target, x, y) }
      tab.pointer_up()
    }
    :finger => {
      tab.finger_down(target, path[0].0, path[0].1)
      for (x, y) in path[1..] { tab.finger_move(target, x, y) }
      tab.finger_up()
    }
  }
}

// Clicks the yard at this bearing, and returns while the barrier is still sliding.
pub fn start_push(tab: BrowserTab, bearing: Int) {
  place = Point(0.0, -8.0).turned(F64(bearing))
  drag(tab, :mouse, css(".yard"), [(place.x, place.y)])
  expect tab.is_disabled("Push from {bearing}°")
}

pub fn push_from(tab: BrowserTab, bearings: [Int]) {
  tab.set_frame_rate(4)
  for bearing in bearings { start_push(tab, bearing) }
  wait(1s)
}

pub fn job_button(number: Int) -> Text { css(".job:nth-child({number})") }

pub fn choose_job(tab: BrowserTab, number: Int) {
  tab.click("Jobs")
  tab.click(job_button(number))
}

pub fn figures(tab: BrowserTab) -> List<Text> { tab.texts(css(".figures dd")) }

pub fn advice(tab: BrowserTab) -> Text { tab.texts(css(".advice")).join("") }

pub fn outline(tab: BrowserTab, selector: Str) -> List<Point> {
  points = tab.attribute(css(selector), "points") else panic("it has no points")
  points.split(' ').list().map(pair => {
    (x, some(y)) = pair.cut(',') else panic("it isn't a point")
    Point(x.to_float() else panic("x isn't a number"), y.to_float() else panic("y isn't a number"))
  })
}

pub fn outlook(tab: BrowserTab) -> Text {
  tab.texts(css(".forecast strong")).join("").replace("Forecast: ", "")
}

pub fn is_gripped_at(tab: BrowserTab, x: F64, y: F64) -> Bool {
  (tab.stored(:local, "job") else "").contains("\"grip\":\{\"x\":{x},\"y\":{y}}")
}

// The sides that have teeth, as in "2,-3 2,0". A row of teeth starts and ends beside a peg.
pub fn marked(tab: BrowserTab) -> List<Text> {
  List.filled_by(tab.count(css(".teeth")), i => {
    teeth = outline(tab, ".teeth:nth-child({i + 1})")
    [teeth[0], teeth[teeth.size - 1]]
      .map(end => "{end.x.round().to_int_clamped()},{end.y.round().to_int_clamped()}")
      .join(" ")
  })
}

// These eight touches find the whole of the first house.
pub fn measure_shed(tab: BrowserTab) { push_from(tab, [90, 0, 45, 270, 315, 153, 117, 135]) }

pub fn pin(tab: BrowserTab, pegs: [(Int, Int)]) {
  for (x, y) in pegs { tab.click(css("#peg_{x}_{y}")) }
}

pub const shed = [(-2, -3), (2, -3), (2, 0), (-2, 4)]

pub fn draw_and_load(tab: BrowserTab, pegs: [(Int, Int)]) {
  tab.click("Draw")
  pin(tab, pegs)
  tab.click("Load the trailer")
}

// The box is four touches of the shed, and a string round all that they leave. Its corners are
// (-2, -3), (2, -3), (2, 4) and (-2, 4).
pub fn draw_the_box(tab: BrowserTab) {
  push_from(tab, [0, 90, 180, 270])
  tab.click("Draw")
  tab.click("Pin round the wrapper")
}

// At -90 it lies lengthways, which is Certain. At 0 the shed crashes.
pub fn load_the_box(tab: BrowserTab, turn: Int = -90) {
  draw_the_box(tab)
  tab.click("Load the trailer")
  if turn != 0 { tab.type("Turn", "{turn}") }
}

// The box as the page saves it, by `load_the_box`. On Measure, it has never been loaded.
pub fn saved_box(stage: Str = "load", turn: Int = -90) -> Text {
  `{"job":1,"bearings":[0,90,180,270],"pins":[{"x":-2,"y":-3},{"x":2,"y":-3},{"x":2,"y":4},{"x":-2,"y":4}],"grip":GRIP,"placement":{"degrees":TURN,"forward":0,"right":0},"stage":"STAGE","has_seen_house":false}`
    .replace("GRIP", if stage == "measure" { "null" } else { `{"x":0,"y":0.5}` })
    .replace("TURN", "{turn}")
    .replace("STAGE", stage)
}

// Sets off by a button that has to have these words, and skips to the end of the trip.
pub fn drive_off(tab: BrowserTab, button: Str = "Drive off") {
  tab.click(button)
  tab.click("Skip to the end")
}

// Opens the page with this text in each of its two slots.
pub fn open_with(job: Str? = none, progress: Str? = none) -> BrowserTab {
  tab = open_blank_tab()
  if progress is not none { tab.store(:local, "progress", progress) }
  if job is not none { tab.store(:local, "job", job) }
  tab.visit("/")
  tab
}

// The place is in pixels from the window's corner, whatever happens to be there.
pub fn press_at(tab: BrowserTab, pointer: Pointer, place: Point) {
  target =
    css(["[role=alertdialog]", "dialog"].first_where(it => tab.count(css(it)) > 0) else ".app")
  box = tab.bounding_box(target)
  drag(tab, pointer, target, [(place.x - box.x, place.y - box.y)])
}

pub fn middle_of(tab: BrowserTab, target: Str) -> Point {
  box = tab.bounding_box(target)
  Point(box.x + box.width / 2.0, box.y + box.height / 2.0)
}

pub fn open_on_screen(pointer: Pointer, width: Int, height: Int) -> BrowserTab {
  tab = open_blank_tab()
  if pointer == :finger { tab.add_touch_screen() }
  tab.resize(width, height)
  tab.visit("/")
  tab.set_frame_rate(4)
  tab
}

pub fn scroll_to_bottom(tab: BrowserTab, window_height: Int) {
  tab.scroll_by(css(".panel h2"), 0.0, 5000.0)
  expect becomes_true(5s, () => {
    page = tab.bounding_box(css(".app"))
    page.y + page.height < F64(window_height + 1)
  })
}

// Turn, Forward and Sideways.
pub fn readings(tab: BrowserTab) -> Text { tab.texts(css(".reading")).join(" ") }
