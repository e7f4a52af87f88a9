// A house has to be on the trailer. On job 14, one can be set down clean beyond the roadside.
import test_tabs { BrowserTab, css, open_blank_tab }
import ./player { advice, draw_and_load, outlook, push_at }

with test_tabs

// The drawing is on the trailer, but it's far from the house.
fn load_beside_the_house() -> BrowserTab {
  tab = open_blank_tab()
  tab.store(:local, "progress", `{"current":14}`)
  tab.visit("/")
  tab.set_frame_rate(4)
  draw_and_load(tab, [(1, -6), (2, -6), (4, -5)])
  tab.type("Turn", "-10")
  tab.type("Sideways", "2")
  tab
}

test "a house that's outside the white space isn't delivered, and the page says why" {
  tab = load_beside_the_house()
  tab.click(css(".panel > button"))
  tab.click("Skip to the end")
  expect tab.texts(css(".earned")).is_empty()
  expect advice(tab).starts_with("The house was wholly outside the white space")
  expect not (tab.stored(:local, "progress") else "").contains("stars")
}

test "nor is it Certain once it's been found, until it's centered" {
  tab = load_beside_the_house()
  tab.click("Measure")
  push_at(tab, [0, 45, 72, 117, 162, 207, 225, 252])
  tab.click("Draw")
  tab.click("Pin the flags")
  tab.click("Load")
  expect outlook(tab) != "Certain" and not advice(tab).contains("clears")
  tab.click("Center the load")
  expect tab.value("Turn") == "-10" and outlook(tab) == "Certain"
  tab.click("Drive off")
  tab.click("Skip to the end")
  expect tab.count(css(".earned")) == 3
}
