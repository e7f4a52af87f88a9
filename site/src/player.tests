// What the page tests do and read.
import test_tabs { BrowserTab, css, wait }

pub fn click_yard(tab: BrowserTab, x: Int, y: Int) {
  tab.point_at(css(".yard"), F64(x), F64(y))
  tab.pointer_down()
  tab.pointer_up()
}

// Pushes the barrier in from each of these sides of the yard.
pub fn push_from(tab: BrowserTab, sides: [(Int, Int)]) {
  for (x, y) in sides { click_yard(tab, x, y) }
  wait(1s)
}

pub fn figures(tab: BrowserTab) -> List<Text> { tab.texts(css(".figures dd")) }

pub fn advice(tab: BrowserTab) -> Text { tab.texts(css(".advice")).join("") }
