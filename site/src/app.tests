// The page as a whole, and Help. The page's other tests are in page_tests/.
import test_tabs { css, open_tab, wait }
import ./page_tests/player { draw_and_load, drive_off, push_from }
import ./page_tests/screen { advice, figures, outlook }
import ./page_tests/shed { shed }

with test_tabs

test "the first job plays as README.md shows it" {
  set_time_limit(2m)
  tab = open_tab("/")
  push_from(tab, [0, 90, 180, 270])
  expect figures(tab)[0] == "4 of 13"
  tab.click("Draw the footprint")
  tab.click("Pin round the wrapper")
  expect advice(tab) == "The whole house is certain to be inside your string."
  tab.click("Load the trailer")
  expect outlook(tab) == "Risky"
  tab.type("Turn", "-90")
  expect outlook(tab) == "Certain"
  tab.click("Drive off")
  wait(20s)
  expect tab.is_visible("The Potting Shed has arrived. You used 4 touches, and par is 9.")
  expect tab.count(css(".earned")) == 2

  tab.click("Do this one again")
  push_from(tab, [0, 45, 90, 117, 135, 153, 270, 315])
  expect tab.count(css(".proved")) == 4
  for button in ["Draw the footprint", "Pin the flags", "Load the trailer"] { tab.click(button) }
  tab.type("Turn", "-90")
  drive_off(tab)
  expect tab.count(css(".earned")) == 3
}

test "clicking about at random breaks nothing" {
  set_time_limit(2m)
  tab = open_tab("/")
  draw_and_load(tab, shed)
  tab.run_random_steps(60)
}

test "the help's pictures prove a corner at the third touch, and not before" {
  tab = open_tab("/")
  tab.click("Help")
  expect tab.count(css("figure .proved")) == 1 and tab.count(css("figure:last-child .proved")) == 1
  expect tab.has_text(css("dialog"), "A lucky guess doesn’t earn the star for par.")
  expect tab.has_text(css("dialog"), "or set off with a forecast of Certain")
  expect tab.texts(css("dialog strong")) == ["Certain:", "Sure to crash:", "Risky:"]
  tab.click("Got it")
  expect tab.count(css("figure")) == 0
}

test "on a small phone, each stage fits and starts with its picture in view" {
  tab = open_tab("/")
  tab.resize(360, 600)
  tab.click("Draw the footprint")
  expect tab.bounding_box(css(".scene")).y > 0.0 and not tab.overflows_horizontally(css("html"))
  draw_and_load(tab, shed)
  expect tab.bounding_box(css(".scene")).y > 0.0 and not tab.overflows_horizontally(css("html"))
}

test "on a small phone, the help opens at its beginning" {
  tab = open_tab("/")
  tab.resize(360, 600)
  tab.click("Help")
  expect tab.bounding_box(css("dialog h2")).y > 0.0 and tab.bounding_box("Got it").y < 600.0
}
