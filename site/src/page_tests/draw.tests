// Draw: the pins, the string and its warning.
import test_tabs { css, open_tab }
import ./player { choose_job, pin, push_from }
import ./screen { advice, figures }
import ./shed { measure_shed }

with test_tabs

test "the string goes round the pins, and never dents" {
  tab = open_tab("/")
  tab.click("Draw")
  pin(tab, [(0, 0), (2, 0), (4, 0)])
  expect advice(tab) == "Pin at least three pegs that aren’t in one line."
  pin(tab, [(1, 1), (0, 4)])
  expect tab.attribute(css(".string"), "points") == "0,0 4,0 0,4"
  expect figures(tab) == ["3", "0", "13"]
  pin(tab, [(0, 4)])
  expect tab.attribute(css(".string"), "points") == "0,0 4,0 1,1"
  tab.click("Pull all pins")
  expect tab.count(css(".string, .pin")) == 0
}

test "pegs that a drawing leaves out are circled" {
  tab = open_tab("/")
  measure_shed(tab)
  expect advice(tab) == "That’s the whole house. No other corner could be hiding."
  tab.click("Draw the footprint")
  pin(tab, [(-2, -3), (2, -3), (2, 0), (-2, 0)])

  // The rows south of y = 0 have 4, 3, 2 and 1 pegs.
  expect advice(tab).contains("leaves out 10 circled pegs") and tab.count(css(".left-out")) == 10
  tab.click("Pin the flags")
  expect tab.attribute(css(".string"), "points") == "-2,-3 2,-3 2,0 -2,4"
  expect advice(tab) == "The whole house is certain to be inside your string."
}

test "one peg left out is enough to withhold the promise" {
  tab = open_tab("/")
  measure_shed(tab)
  tab.click("Draw")
  pin(tab, [(-2, -3), (2, -3), (2, 0), (-1, 3), (-2, 3)])
  expect advice(tab) == "Your string leaves out 1 circled peg that the house could cover."
}

test "a later touch knocks out the pins that it rules out" {
  tab = open_tab("/")
  tab.click("Draw")
  pin(tab, [(0, 0), (2, 0), (5, 0), (0, 3)])
  tab.click("Measure")
  push_from(tab, [90])
  tab.click("Draw")
  expect tab.attribute(css(".string"), "points") == "0,0 2,0 0,3"
}

test "the keys move between pegs and pin them" {
  tab = open_tab("/")
  tab.click("Draw")
  tab.focus("Peg -2, -6")
  for key in ["enter", "right", "enter", "down", "space"] { tab.press(key) }
  expect tab.attribute(css(".string"), "points") == "-2,-6 -1,-6 -1,-5"
}

test "an arrow key goes to the nearest peg that way, and stays put if there's none" {
  tab = open_tab("/")
  tab.click("Draw")
  tab.focus("Peg 0, -5")
  for (key, peg) in [
    ("up", "Peg 0, -6"),
    ("up", "Peg 0, -6"),
    ("left", "Peg -1, -6"),
    ("left", "Peg -2, -6"),
    ("left", "Peg -3, -5"),
  ] {
    tab.press(key)
    expect tab.is_focused(peg)
  }
}

test "once the whole house is found, the pegs that are left out aren't called corners" {
  tab = open_tab("/")
  measure_shed(tab)
  tab.click("Draw")
  pin(tab, [(-2, -3), (2, -3), (2, 0)])
  expect tab.count(css(".left-out")) == 19
  expect advice(tab) == "Your string leaves out 19 circled pegs that the house could cover."
}

test "pinning round the wrapper puts the worst case's corners in place of all the pins" {
  tab = open_tab("/")
  choose_job(tab, 4)
  push_from(tab, [0, 90, 180, 270, 18, 198])
  tab.click("Draw")
  pin(tab, [(0, 0), (5, 3)])
  tab.click("Pin round the wrapper")
  expect tab.attribute(css(".string"), "points") == "-5,-4 -3,-4 3,-2 5,-1 5,3 2,3 -4,1 -5,0"
  expect tab.count(css(".pin")) == 8 and tab.is_disabled("Pin round the wrapper")
  expect advice(tab) == "The whole house is certain to be inside your string."

  // A pin inside the string doesn't change it, but is still to be pulled.
  pin(tab, [(0, 0)])
  tab.click("Pin round the wrapper")
  tab.reload()
  expect tab.count(css(".pin")) == 8
}
