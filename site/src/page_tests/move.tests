// Move: the trip, how it ends, and the stars that it earns.
import test_tabs { BrowserTab, css, open_tab, wait }
import ./player { draw_and_load, drive_off, push_from }
import ./screen { advice, figures, outlook }
import ./shed { load_the_box, measure_shed, shed }

with test_tabs

fn is_told_of_luck(tab: BrowserTab) -> Bool { tab.has_text(css(".panel"), "took some luck") }

test "a house that's proved and drawn earns three stars at par, and two at one touch more" {
  set_time_limit(2m)
  is_over_par = each(false, true)
  tab = open_tab("/")
  measure_shed(tab)
  push_from(tab, [180])
  if is_over_par { push_from(tab, [225]) }
  draw_and_load(tab, shed)
  tab.type("Turn", "-90")
  drive_off(tab)

  var stars: List<Text> = ["Delivered in one piece", "Every corner proved and drawn"]
  if not is_over_par { stars.push("Measured within par") }
  expect tab.texts(css(".earned")) == stars and not is_told_of_luck(tab)
  used = if is_over_par { 10 } else { 9 }
  expect tab.is_visible("The Potting Shed has arrived. You used {used} touches, and par is 9.")
}

test "a move that's certain earns the star for par, without every corner" {
  tab = open_tab("/")
  load_the_box(tab)
  drive_off(tab)
  expect tab.texts(css(".earned")) == ["Delivered in one piece", "Measured within par"]
  expect not is_told_of_luck(tab)
}

test "a string that holds the house isn't enough for par, if it wouldn't have cleared the street" {
  tab = open_tab("/")
  load_the_box(tab)
  tab.type("Turn", "-100")
  expect advice(tab) == "Your drawing would hit a lamppost. It’s ringed on the map."
  expect outlook(tab) == "Risky"
  drive_off(tab, button: "Drive off anyway")
  expect tab.texts(css(".earned")) == ["Delivered in one piece"] and is_told_of_luck(tab)
  expect tab.has_text(css(".panel"), "or a forecast of Certain as you set off.")
}

test "every corner proved and drawn earns the star for par, even when it's Risky" {
  tab = open_tab("/")
  push_from(tab, [34, 56, 124, 270, 304, 146])
  draw_and_load(tab, shed)
  tab.type("Turn", "46")
  tab.type("Sideways", "0.5")
  expect advice(tab).contains("leaves out") and outlook(tab) == "Risky"
  drive_off(tab)
  expect tab.count(css(".earned")) == 3
}

test "a drawing that's a little wrong can get through, but isn't exact" {
  tab = open_tab("/")
  measure_shed(tab)
  draw_and_load(tab, [(-2, -3), (2, -3), (2, 0), (-2, 3)])
  tab.type("Turn", "-90")
  drive_off(tab)
  expect tab.texts(css(".earned")) == ["Delivered in one piece", "Measured within par"]

  // Both are turned about the drawing's middle, which is (0, -0.75).
  expect tab.attribute(css(".drawn"), "points") == "-2.25,2 -2.25,-2 0.75,-2 3.75,2"
  expect tab.attribute(css(".house"), "points") == "-2.25,2 -2.25,-2 0.75,-2 4.75,2"
}

test "a right drawing isn't exact while one of its corners has no flag" {
  tab = open_tab("/")
  push_from(tab, [90, 0, 45, 270, 315, 180])
  expect figures(tab) == ["6 of 13", "9", "2"]
  push_from(tab, [225])
  expect figures(tab) == ["7 of 13", "9", "3"]
  draw_and_load(tab, shed)
  tab.type("Turn", "-90")
  drive_off(tab)
  expect tab.texts(css(".earned")) == ["Delivered in one piece"] and is_told_of_luck(tab)
}

test "the trailer and the map show the drawing and the worst case, and no other outline" {
  tab = open_tab("/")
  draw_and_load(tab, [(0, 0), (6, 0), (0, 3)])
  drawn = "[points='-2,-1 4,-1 -2,2']"
  expect tab.count(css(".map polygon")) == 1 and tab.count(css(".map .fitting{drawn}")) == 1

  // Its other polygons are the worst case twice, its 16 marks, the white space and its mask.
  expect tab.count(css(".deck polygon")) == 22 and tab.count(css(".deck .teeth")) == 16
  expect tab.count(css(".deck polygon{drawn}")) == 2
  worst = tab.attribute(css(".worst"), "points") else ""
  expect worst.starts_with("-8,-3 -7,-5 -6,-6 ") and tab.count(css("[points='{worst}']")) == 2
  white = tab.attribute(css(".white-space"), "points") else ""
  expect tab.count(css(".deck polygon[points='{white}']")) == 2

  tab.type("Turn", "90")
  turned = "[points='1,-2 1,4 -2,-2']"
  expect tab.count(css(".map polygon")) == 2 and tab.count(css(".map polygon{turned}")) == 2
  expect tab.count(css(".ghost{turned}")) == 1
}

test "the house stays hidden until the trip, which plays out by itself" {
  tab = open_tab("/")
  tab.set_frame_rate(4)
  draw_and_load(tab, shed)
  tab.type("Turn", "-90")
  expect tab.count(css(".house")) == 0 and tab.is_disabled("Move")
  tab.click("Drive off")
  wait(5s)
  expect tab.count(css(".house")) == 1 and tab.is_visible("Off come the wraps")
  expect tab.attribute(css(".cargo"), "transform") != "translate(0 0) rotate(0)"
  expect tab.is_disabled("Measure") and tab.is_disabled("Draw") and tab.is_disabled("Load")
  wait(12s)

  // A lucky guess proves nothing.
  expect tab.texts(css(".earned")) == ["Delivered in one piece"] and is_told_of_luck(tab)
}

test "a right drawing crashes just where the map said that it would" {
  tab = open_tab("/")
  tab.set_frame_rate(4)
  draw_and_load(tab, shed)
  foreseen = tab.attribute(css("polygon.ghost"), "transform")
  tab.click("Drive off anyway")
  wait(20s)
  expect tab.is_visible("Crunch!") and tab.attribute(css(".cargo"), "transform") == foreseen
}

test "a drawing that's too small crashes the real house, and a second try earns one star" {
  tab = open_tab("/")
  draw_and_load(tab, [(0, 0), (1, 0), (0, 1)])
  drive_off(tab)
  expect advice(tab).ends_with("the real house sticks out of it.")

  tab.click("Back up and reload")
  expect tab.attribute(css(".load"), "points") == "-2,-2.5 2,-2.5 2,0.5 -2,4.5"
  expect tab.is_disabled("Measure") and tab.is_disabled("Draw")
  drive_off(tab, button: "Drive off anyway")
  expect advice(tab).ends_with("your drawing didn’t fit either.")

  tab.click("Back up and reload")
  tab.type("Turn", "-90")
  drive_off(tab)
  expect tab.texts(css(".earned")) == ["Delivered in one piece"] and not is_told_of_luck(tab)
}
