// Back and Forward can wake an earlier visit just as it was left, and that's reopening the page
// too.
import test_tabs { BrowserTab, css, open_tab }
import ./player { figures, load_the_box, push_at }

with test_tabs

// The simulated browser always loads a page afresh, so this asks for a layout, which needs
// Chromium.
fn open_in_chromium() -> BrowserTab {
  tab = open_tab("/")
  _ = tab.bounding_box(css(".app"))
  tab
}

// The address differs so that the earlier visit stays in the tab's history.
fn come_again(tab: BrowserTab) { tab.visit("/?again") }

test "Back gives back no touch that a later visit spent" {
  tab = open_in_chromium()
  push_at(tab, [0])
  come_again(tab)
  push_at(tab, [90, 180, 270])
  tab.back()
  expect figures(tab)[0] == "4 of 13"
  push_at(tab, [45])
  tab.reload()
  expect figures(tab)[0] == "5 of 13"
}

test "Back doesn't forget a crash in a later visit" {
  tab = open_in_chromium()
  load_the_box(tab)
  tab.type("Turn", "0")
  come_again(tab)
  for button in ["Drive off anyway", "Skip to the end", "Back up and reload"] { tab.click(button) }
  tab.back()
  expect tab.attribute(css(".load"), "points") == "-2,-2.5 2,-2.5 2,0.5 -2,4.5"
  expect tab.is_disabled("Measure") and tab.is_disabled("Draw")
  tab.type("Turn", "-90")
  tab.click("Drive off")
  tab.click("Jobs")
  expect tab.count(css(".lit")) == 1
}
