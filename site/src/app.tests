// The page as a whole, and Help. The page's other tests are in page_tests/.
import test_tabs { css, open_tab }
import ./page_tests/player { draw_and_load }
import ./page_tests/shed { shed }

with test_tabs

test "clicking about at random breaks nothing" {
  set_time_limit(2m)
  tab = open_tab("/")
  draw_and_load(tab, shed)
  tab.run_random_steps(60)
}

test "the help's pictures prove a corner at the third touch, and not before" {
  tab = open_tab("/")
  tab.click("Help")
  expect tab.count(css("figure .proved")) == 1 and tab.count(css("figure:last-child .proved")) == 1
  expect tab.has_text(css("dialog"), "A lucky guess doesn’t earn the star for par.")
  expect tab.has_text(css("dialog"), "or set off with a forecast of Certain")
  expect tab.texts(css("dialog strong")) == ["Certain:", "Sure to crash:", "Risky:"]
  tab.click("Got it")
  expect tab.count(css("figure")) == 0
}

test "on a small phone, each stage fits and starts with its picture in view" {
  tab = open_tab("/")
  tab.resize(360, 600)
  tab.click("Draw the footprint")
  expect tab.bounding_box(css(".scene")).y > 0.0 and not tab.overflows_horizontally(css("html"))
  draw_and_load(tab, shed)
  expect tab.bounding_box(css(".scene")).y > 0.0 and not tab.overflows_horizontally(css("html"))
}

test "on a small phone, the help opens at its beginning" {
  tab = open_tab("/")
  tab.resize(360, 600)
  tab.click("Help")
  expect tab.bounding_box(css("dialog h2")).y > 0.0 and tab.bounding_box("Got it").y < 600.0
}
