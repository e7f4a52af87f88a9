// What the page forecasts. Job 1's house has corners at (-2, -3), (2, -3), (2, 0) and (-2, 4).
import test_tabs { BrowserTab, css, open_tab }
import ../geometry/point { Point }
import ./player { choose_job, draw_and_load, drive_off, push_from }
import ./screen {
  advice, expect_no_street, figures, is_gripped_at, marked, outline, outlook, readings,
}
import ./shed { load_the_box, measure_shed }

with test_tabs

fn hint(tab: BrowserTab) -> Text { tab.texts(css(".forecast p")).join("") }

test "the forecast is free, and one flag can make it sure of a crash" {
  tab = open_tab("/")
  tab.click("Try the wrapper on the trailer")
  expect is_gripped_at(tab, 0.0, 0.0) and outlook(tab) == "Risky" and marked(tab).size == 16
  expect hint(tab)
    == "16 marked sides would hit something. Push where the wrapper sticks out, or turn, shift or center the load."
  expect tab.is_disabled("Drive off")
  tab.click("Measure")
  expect figures(tab)[0] == "0 of 13"
  expect marked(tab).size == 16 and not tab.is_visible("Try the wrapper on the trailer")
  push_from(tab, [0, 270])
  expect outlook(tab) == "Risky"
  push_from(tab, [315])
  expect tab.attribute(css(".proved"), "transform") == "translate(-2 -3)"
  expect outlook(tab) == "Sure to crash"
  tab.click("Load")
  expect hint(tab).ends_with("and no push can help. Turn, shift or center the load.")
  tab.type("Turn", "-90")
  expect outlook(tab) == "Risky"
}

test "each push on Measure updates the forecast and its marks" {
  tab = open_tab("/")
  choose_job(tab, 4)
  push_from(tab, [0, 90, 180, 270])
  expect_no_street(tab)
  tab.click("Load")
  tab.type("Turn", "-18")
  expect outlook(tab) == "Risky" and marked(tab).size == 4
  tab.click("Measure")
  push_from(tab, [18])
  expect outlook(tab) == "Risky" and marked(tab) == ["5,3 -5,3", "-5,3 -5,-4"]
  expect hint(tab).starts_with("2 marked sides would hit something.")
  push_from(tab, [198])
  expect outlook(tab) == "Certain" and marked(tab).is_empty()
  tab.click("Draw")
  tab.click("Pin round the wrapper")
  tab.click("Load")
  drive_off(tab)
  expect tab.texts(css(".earned")) == ["Delivered in one piece", "Measured within par"]
}

test "a push that knocks out a pin can make the move certain, and earn the star for par" {
  tab = open_tab("/")
  load_the_box(tab)
  tab.type("Turn", "-100")
  expect outlook(tab) == "Risky" and marked(tab) == ["2,-3 2,4", "2,4 -2,4"]
  box = outline(tab, ".load")
  tab.click("Measure")
  push_from(tab, [135])
  expect outlook(tab) == "Certain"
  tab.click("Draw")
  expect advice(tab).contains("leaves out 9 circled pegs")
  tab.click("Load")
  for _ in 0..2 {
    expect outline(tab, ".load") == [box[0], box[1], box[3]] and outlook(tab) == "Certain"
    expect advice(tab) == "Your drawing clears the whole street." and marked(tab).is_empty()
    tab.reload()
  }

  drive_off(tab)
  expect tab.texts(css(".earned")) == ["Delivered in one piece", "Measured within par"]
}

test "the white space lies on the yard as the load lies in it on the trailer" {
  tab = open_tab("/")
  load_the_box(tab)
  tab.type("Forward", "0.3")
  tab.type("Sideways", "-1")
  on_trailer = outline(tab, ".deck .white-space")
  tab.click("Measure")
  on_yard = outline(tab, ".yard .white-space")

  // The truck is to the south of the grip, (0, 0.5), and the trailer's right is to the west.
  expect on_yard.size == on_trailer.size
  for i, place in on_trailer {
    expect on_yard[i].distance_to(Point(-1.0 - place.y, place.x + 0.2)) < 0.002
  }

  // Nothing of the street is drawn over a chalk line, a peg or a flag.
  expect tab.count(css(".marks ~ g .chalk")) == 4 and tab.count(css(".marks ~ .peg")) == 40
  expect tab.count(css("g:has(> .white-space) + .marks")) == 1
}

test "finding the whole house looks like an all-clear only if the forecast allows" {
  tab = open_tab("/")
  measure_shed(tab)
  expect tab.count(css(".advice.good")) == 1
  for (turn, count) in [("0", 0), ("-90", 1)] {
    tab.click("Load")
    tab.type("Turn", turn)
    tab.click("Measure")
    expect advice(tab).starts_with("That’s the whole house")
    expect tab.count(css(".advice.good")) == count and tab.count(css(".certain-outlook")) == count
  }
}

test "a drawing that clears can be driven into a sure crash, with no look of an all-clear" {
  tab = open_tab("/")
  tab.click("Load")
  tab.click("Measure")
  push_from(tab, [0, 270, 315])
  draw_and_load(tab, [(0, 0), (1, 0), (0, 1)])
  expect outlook(tab) == "Sure to crash" and advice(tab).starts_with("Your drawing clears")
  expect tab.count(css(".good, .certain-outlook, .panel .primary")) == 0
  drive_off(tab, button: "Drive off anyway")
  expect tab.is_visible("Crunch!")
}

test "with no touches left, the forecast doesn't advise another" {
  tab = open_tab("/")
  tab.click("Load")
  tab.click("Measure")
  push_from(tab, [56, 63, 72, 90, 108, 117, 124, 135, 146, 153, 162, 180, 198])
  tab.click("Load")
  tab.type("Turn", "-90")
  expect outlook(tab) == "Risky"
  expect hint(tab).ends_with("something. Turn, shift or center the load, or take the chance.")
}

test "centering the load takes a new grip, and keeps its turn" {
  tab = open_tab("/")
  tab.click("Load")
  tab.type("Turn", "-90")
  tab.type("Sideways", "2")
  tab.click("Measure")
  push_from(tab, [0, 90, 180, 270])
  tab.click("Load")
  expect outlook(tab) == "Risky" and is_gripped_at(tab, 0.0, 0.0)
  expect marked(tab) == ["-2,-3 2,-3", "2,4 -2,4", "-2,4 -2,-3"]
  tab.click("Center the load")
  expect is_gripped_at(tab, 0.0, 0.5) and readings(tab) == "-90° 0.0 0.0"
  expect outlook(tab) == "Certain" and marked(tab).is_empty() and tab.is_disabled("Drive off")
}

test "after a crash, the forecast goes by the true footprint" {
  tab = open_tab("/")
  load_the_box(tab)
  tab.type("Turn", "0")
  expect outlook(tab) == "Risky"
  drive_off(tab, button: "Drive off anyway")
  expect tab.is_visible("Crunch!")
  tab.click("Back up and reload")
  expect outlook(tab) == "Sure to crash" and is_gripped_at(tab, 0.0, -0.5)
  expect marked(tab) == ["2,0 -2,4", "-2,4 -2,-3"]
  expect hint(tab) == "2 marked sides would hit something. Turn, shift or center the load."
  tab.type("Turn", "-90")
  expect outlook(tab) == "Certain"
  drive_off(tab)
  expect tab.texts(css(".earned")) == ["Delivered in one piece"]
  tab.click("Do this one again")
  expect_no_street(tab)
}
