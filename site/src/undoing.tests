// Undo, on Draw and on Load.
import test_tabs { BrowserTab, css, open_tab }
import ./player { advice, pin, push_at }

with test_tabs

// The pinned pegs, row by row from the north.
fn pins(tab: BrowserTab) -> List<Text> {
  List.filled_by(tab.count(css(".pin")), i => {
    id = tab.attribute(css(".spot:nth-child({i + 1} of [aria-checked=true])"), "id")
    (id else panic("a peg has no id")).replace("peg_", "").replace("_", ",")
  })
}

const box: List<Text> = ["-2,-3", "2,-3", "-2,4", "2,4"]

fn open_with_the_box() -> BrowserTab {
  tab = open_tab("/")
  push_at(tab, [0, 90, 180, 270])
  tab.click("Draw")
  tab.click("Pin round the wrapper")
  tab
}

test "Undo on Draw goes back one change at a time, until there are none" {
  tab = open_tab("/")
  expect not tab.is_visible("Undo")
  tab.click("Draw")
  expect tab.is_disabled("Undo")
  pin(tab, [(-2, -3), (2, -3), (-2, 4), (2, -3)])
  tab.click("Pull all pins")
  tab.click("Undo")
  expect pins(tab) == ["-2,-3", "-2,4"] and tab.count(css(".string")) == 0
  tab.click("Undo")
  expect pins(tab) == ["-2,-3", "2,-3", "-2,4"]
  expect tab.attribute(css(".string"), "points") == "-2,-3 2,-3 -2,4"
  for _ in 0..3 { tab.click("Undo") }
  expect pins(tab).is_empty() and tab.is_disabled("Undo")
}

test "pinning the flags is one change, and an undo is saved but its history isn't" {
  tab = open_tab("/")
  push_at(tab, [0, 270, 315, 90, 45])
  tab.click("Draw")
  pin(tab, [(0, 0)])
  tab.click("Pin the flags")
  expect pins(tab) == ["-2,-3", "2,-3", "0,0"]
  tab.click("Undo")
  expect tab.is_enabled("Undo")
  tab.reload()
  expect pins(tab) == ["0,0"] and tab.is_disabled("Undo")
}

test "Undo brings back no pin that a barrier has swept over" {
  tab = open_tab("/")
  tab.click("Draw")
  pin(tab, [(5, 0), (0, 0), (4, 0), (0, 1)])
  tab.click("Pull all pins")
  tab.click("Measure")
  push_at(tab, [90])
  tab.click("Draw")
  tab.click("Undo")
  expect pins(tab) == ["0,0", "0,1"] and tab.count(css(".string")) == 0
  tab.click("Undo")
  expect pins(tab) == ["0,0"]
  tab.click("Undo")
  expect pins(tab).is_empty() and tab.is_disabled("Undo")
}

test "starting the job again leaves nothing to undo" {
  tab = open_with_the_box()
  pin(tab, [(0, 0)])
  tab.click("Undo")
  expect pins(tab) == box
  expect advice(tab) == "The whole house is certain to be inside your string."
  pin(tab, [(0, 0)])
  tab.click("Jobs")
  tab.click("Start this job again")
  tab.click("Start afresh")
  tab.click("Draw")
  expect tab.is_disabled("Undo")
}
