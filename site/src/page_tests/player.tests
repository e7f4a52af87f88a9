// What a player does. There's one helper here for each thing.
import test_tabs { BrowserTab, becomes_true, css, open_blank_tab, wait }
import ../geometry/point { Point }

pub type Pointer = mouse | finger

// Opens the page with this text in each of its two slots.
pub fn open_with(job: Str? = none, progress: Str? = none) -> BrowserTab {
  tab = open_blank_tab()
  if progress is not none { tab.store(:local, "progress", progress) }
  if job is not none { tab.store(:local, "job", job) }
  tab.visit("/")
  tab
}

pub fn open_on_screen(pointer: Pointer, width: Int, height: Int) -> BrowserTab {
  tab = open_blank_tab()
  if pointer == :finger { tab.add_touch_screen() }
  tab.resize(width, height)
  tab.visit("/")
  tab.set_frame_rate(4)
  tab
}

// Presses at the first place, moves through the others, and lets go.
pub fn drag(tab: BrowserTab, pointer: Pointer, target: Str, path: [(F64, F64)]) {
  match pointer {
    :mouse => {
      tab.point_at(target, path[0].0, path[0].1)
      tab.pointer_down()
      for (x, y) in path[1..] { tab.point_at(target, x, y) }
      tab.pointer_up()
    }
    :finger => {
      tab.finger_down(target, path[0].0, path[0].1)
      for (x, y) in path[1..] { tab.finger_move(target, x, y) }
      tab.finger_up()
    }
  }
}

// The place is in pixels from the window's corner, whatever happens to be there.
pub fn press_at(tab: BrowserTab, pointer: Pointer, place: Point) {
  target =
    css(["[role=alertdialog]", "dialog"].first_where(it => tab.count(css(it)) > 0) else ".app")
  box = tab.bounding_box(target)
  drag(tab, pointer, target, [(place.x - box.x, place.y - box.y)])
}

pub fn scroll_to_bottom(tab: BrowserTab, window_height: Int) {
  tab.scroll_by(css(".panel h2"), 0.0, 5000.0)
  expect becomes_true(5s, () => {
    page = tab.bounding_box(css(".app"))
    page.y + page.height < F64(window_height + 1)
  })
}

// Clicks the yard at this bearing, and returns while the barrier is still sliding.
pub fn start_push(tab: BrowserTab, bearing: Int) {
  place = Point(0.0, -8.0).turned(F64(bearing))
  drag(tab, :mouse, css(".yard"), [(place.x, place.y)])
  expect tab.is_disabled("Push from {bearing}°")
}

pub fn push_from(tab: BrowserTab, bearings: [Int]) {
  tab.set_frame_rate(4)
  for bearing in bearings { start_push(tab, bearing) }
  wait(1s)
}

pub fn job_button(number: Int) -> Text { css(".job:nth-child({number})") }

pub fn choose_job(tab: BrowserTab, number: Int) {
  tab.click("Jobs")
  tab.click(job_button(number))
}

pub fn pin(tab: BrowserTab, pegs: [(Int, Int)]) {
  for (x, y) in pegs { tab.click(css("#peg_{x}_{y}")) }
}

pub fn draw_and_load(tab: BrowserTab, pegs: [(Int, Int)]) {
  tab.click("Draw")
  pin(tab, pegs)
  tab.click("Load the trailer")
}

// Sets off by a button that has to have these words, and skips to the end of the trip.
pub fn drive_off(tab: BrowserTab, button: Str = "Drive off") {
  tab.click(button)
  tab.click("Skip to the end")
}
