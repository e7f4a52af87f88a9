// Job 1's house is the shed, and most of the page's tests play it.
import test_tabs { BrowserTab }
import ./player { push_from }

pub const shed = [(-2, -3), (2, -3), (2, 0), (-2, 4)]

// These eight touches find the whole of it.
pub fn measure_shed(tab: BrowserTab) { push_from(tab, [90, 0, 45, 270, 315, 153, 117, 135]) }

// The box is four touches of the shed, and a string round all that they leave. Its corners are
// (-2, -3), (2, -3), (2, 4) and (-2, 4).
pub fn draw_the_box(tab: BrowserTab) {
  push_from(tab, [0, 90, 180, 270])
  tab.click("Draw")
  tab.click("Pin round the wrapper")
}

// At -90 it lies lengthways, which is Certain. At 0 the shed crashes.
pub fn load_the_box(tab: BrowserTab, turn: Int = -90) {
  draw_the_box(tab)
  tab.click("Load the trailer")
  if turn != 0 { tab.type("Turn", "{turn}") }
}

// The box as the page saves it, by `load_the_box`. On Measure, it has never been loaded.
pub fn saved_box(stage: Str = "load", turn: Int = -90) -> Text {
  `{"job":1,"bearings":[0,90,180,270],"pins":[{"x":-2,"y":-3},{"x":2,"y":-3},{"x":2,"y":4},{"x":-2,"y":4}],"grip":GRIP,"placement":{"degrees":TURN,"forward":0,"right":0},"stage":"STAGE","has_seen_house":false}`
    .replace("GRIP", if stage == "measure" { "null" } else { `{"x":0,"y":0.5}` })
    .replace("TURN", "{turn}")
    .replace("STAGE", stage)
}
