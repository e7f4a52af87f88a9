// Load: the trailer, the sliders and what is said of the drawing.
import test_tabs { BrowserTab, css, open_tab }
import ../rules/jobs { job_numbered }
import ../street/planner { street_for }
import ../views/svg
import ./player { choose_job, drag, draw_and_load, drive_off, pin, push_from }
import ./screen { advice, readings }
import ./shed { load_the_box, measure_shed, shed }

with test_tabs

test "the wrapper can be loaded before the first touch, but can't be driven without a drawing" {
  tab = open_tab("/")
  tab.click("Draw")
  pin(tab, [(0, 0), (1, 0)])
  tab.click("Load the trailer")
  tab.reload()
  expect tab.attribute(css(".worst"), "points")
    == "-6,-2 -5,-4 -4,-5 -2,-6 2,-6 4,-5 5,-4 6,-2 6,2 5,4 4,5 2,6 -2,6 -4,5 -5,4 -6,2"
  expect tab.count(css(".load")) == 0 and tab.is_disabled("Drive off")
  expect advice(tab) == "You can’t drive off without a drawing. Pin one out on Draw."
  draw_and_load(tab, [(0, 1)])
  expect tab.attribute(css(".load"), "points") == "0,0 1,0 0,1" and tab.is_enabled("Drive off")
}

test "the worst case, the flags and the drawing move together" {
  tab = open_tab("/")
  push_from(tab, [0, 90, 180, 270, 45])
  draw_and_load(tab, [(-1, 0), (2, 0), (-1, 3)])
  tab.type("Turn", "90")
  drag(tab, :mouse, css(".deck"), [(0.0, 0.0), (1.0, -2.0)])

  // The grip, (0, 1), is set down at (1, -2). The flag is at (2, -3).
  expect tab.attribute(css(".load"), "points") == "2,-3 2,0 -1,-3"
  expect tab.attribute(css(".worst"), "points") == "5,-4 5,0 -2,0 -2,-4"
  expect tab.attribute(css(".deck .proved"), "transform") == "translate(5 0)"
}

test "the sliders turn the drawing about its middle, and then shift it" {
  tab = open_tab("/")
  draw_and_load(tab, [(0, 0), (6, 0), (0, 3)])
  expect tab.attribute(css(".load"), "points") == "-2,-1 4,-1 -2,2"
  tab.type("Turn", "90")
  tab.type("Forward", "0.5")
  tab.type("Sideways", "-1")
  expect tab.attribute(css(".load"), "points") == "1.5,-3 1.5,3 -1.5,-3"
}

test "the shed snags sideways, and clears lengthways" {
  tab = open_tab("/")
  draw_and_load(tab, shed)
  expect advice(tab).starts_with("Your drawing would hit") and tab.count(css(".snag")) == 1
  tab.type("Turn", "-90")
  expect advice(tab).starts_with("Your drawing clears") and tab.count(css(".snag")) == 0
}

const all_clear = "Your drawing clears the whole street."

fn looks_all_clear(tab: BrowserTab) -> Bool {
  tab.count(css(".advice.good, .certain-outlook, .panel .primary, .loading:not(.in-doubt)")) > 0
}

test "a pin that a barrier knocks out is warned of, unless the forecast is Certain" {
  tab = open_tab("/")
  load_the_box(tab)
  expect advice(tab) == all_clear and looks_all_clear(tab)
  tab.click("Measure")
  push_from(tab, [135])
  tab.click("Load")
  expect advice(tab) == all_clear and looks_all_clear(tab)
  tab.type("Turn", "-100")
  tab.click("Center the load")
  expect advice(tab)
    == "Your drawing clears the whole street. Your string leaves out 9 pegs, so the house could stick out of the drawing."
  expect not looks_all_clear(tab) and tab.is_enabled("Drive off")
}

test "a single peg is warned of, and so is a snag beside it" {
  tab = open_tab("/")
  measure_shed(tab)
  draw_and_load(tab, [(-2, -3), (2, -3), (2, 0), (-1, 3), (-2, 3)])
  expect advice(tab).starts_with("Your drawing would hit") and not looks_all_clear(tab)
  expect advice(tab)
    .ends_with("map. Your string leaves out 1 peg, so the house could stick out of the drawing.")
}

test "the true footprint gets no warning of pegs, though nothing was measured" {
  tab = open_tab("/")
  draw_and_load(tab, shed)
  expect advice(tab).contains("leaves out")
  drive_off(tab, button: "Drive off anyway")
  tab.click("Back up and reload")
  expect tab.attribute(css(".worst"), "points") == "-2,-2.5 2,-2.5 2,0.5 -2,4.5"
  expect advice(tab).ends_with("It’s ringed on the map.")
  tab.type("Turn", "-90")
  expect advice(tab) == all_clear and looks_all_clear(tab)
}

test "the white space and the map are those of the job's own street" {
  street = street_for(job_numbered(3))
  tab = open_tab("/")
  choose_job(tab, 3)
  draw_and_load(tab, shed)
  expect tab.attribute(css(".white-space"), "points") == svg.points(street.white_space.outline())
  expect tab.count(css(".map g.shadow")) == street.obstacles.size
  for obstacle in street.obstacles {
    placed = "{svg.transform(obstacle.pose)} scale({obstacle.kind.radius})"
    expect tab.count(css(".map .{obstacle.kind.name}[transform='{placed}']")) == 1
  }
}

test "dragging shifts the drawing as far as it may go, and the knob turns it" {
  tab = open_tab("/")
  draw_and_load(tab, shed)
  drag(tab, :mouse, css(".deck"), [(0.0, 0.0), (1.0, -5.0)])
  expect readings(tab) == "0° 1.0 -2.0"
  drag(tab, :mouse, css(".deck"), [(4.6, -2.0), (1.0, 5.0)])
  expect readings(tab) == "90° 1.0 -2.0"

  tab.finger_down(css(".deck"), 0.0, 0.0)
  tab.cancel_touch()
  drag(tab, :mouse, css(".deck"), [(-3.0, 0.0), (-3.0, 1.0)])
  expect readings(tab) == "90° 1.0 -1.0"
}

test "the right mouse button takes no hold of the load" {
  tab = open_tab("/")
  tab.click("Load")
  tab.point_at(css(".deck"), 0.0, 0.0)
  tab.right_click(css(".deck"))
  tab.point_at(css(".deck"), 1.0, 1.0)
  expect readings(tab) == "0° 0.0 0.0" and tab.is_disabled("Undo")
}

test "pushing and pinning leave the load where it is, until it's centered" {
  tab = open_tab("/")
  load_the_box(tab)
  tab.type("Forward", "0.5")
  tab.type("Sideways", "-1")
  expect tab.attribute(css(".load"), "points") == "-3,1 -3,-3 4,-3 4,1"
  tab.click("Measure")
  push_from(tab, [135])
  tab.click("Load")
  expect tab.attribute(css(".load"), "points") == "-3,1 -3,-3 4,1"
  draw_and_load(tab, [(2, 0)])
  tab.reload()
  expect tab.attribute(css(".load"), "points") == "-3,1 -3,-3 0,-3 4,1"

  // The drawing's middle is now (0, -0.5).
  tab.click("Center the load")
  tab.reload()
  expect tab.attribute(css(".load"), "points") == "-2.5,2 -2.5,-2 0.5,-2 4.5,2"
  expect readings(tab) == "-90° 0.0 0.0"
}
