// Plays whole jobs, and compares what's on the screen with a plain model after every move.
import random
import test_tabs { BrowserTab, css, open_blank_tab, wait }
import ./geometry/outlines { holds }
import ./geometry/point { Point, point_of }
import ./geometry/polygon { middle_of }
import ./player { figures, pin }
import ./rules/compass { Bearing, direction_of, notches }
import ./rules/grid { Peg, all_pegs }
import ./rules/jobs { job_numbered }

with test_tabs

// The page rounds to a thousandth of a square.
const slack = 0.002

data Model { corners: List<Peg>, allowance: Int, spent: Int = 0, pushes: List<Bearing> = [] }

fn Model.push(edit self, bearing: Bearing, cost: Int) {
  if @pushes.has(bearing) or @spent + cost > @allowance { return }
  @pushes.push(bearing)
  @spent += cost
}

// How far a place sticks out past the whole house, toward a bearing. It's zero on the barrier's
// line.
fn Model.overshoot(self, bearing: Bearing, place: Point) -> F64 {
  direction = direction_of(bearing)
  outward = Point(F64(direction.x), F64(direction.y))
  gaps = @corners.map(corner => place.minus(point_of(corner)).dot(outward))
  (gaps.min() else panic("it has corners")) / outward.length()
}

fn Model.possible(self) -> List<Peg> {
  all_pegs().filter(peg => @pushes.all(bearing => @overshoot(bearing, point_of(peg)) <= 0.0))
}

fn Model.proved(self) -> List<Peg> {
  possible = @possible()
  @corners.filter(corner => @pushes.any(bearing => {
    possible.filter(peg => @overshoot(bearing, point_of(peg)) == 0.0) == [corner]
  }))
}

fn outline(tab: BrowserTab, selector: Str) -> List<Point> {
  points = tab.attribute(css(selector), "points") else panic("it has no points")
  points.split(' ').list().map(pair => {
    (x, some(y)) = pair.cut(',') else panic("it isn't a point")
    Point(x.to_float() else panic("x isn't a number"), y.to_float() else panic("y isn't a number"))
  })
}

// Expects one element of this kind for each selector, and no others.
fn expect_just(tab: BrowserTab, kind: Str, selectors: [Text]) {
  expect tab.count(css(kind)) == selectors.size
  if selectors.is_empty() { return }
  expect tab.count(css(selectors.map(selector => "{kind}{selector}").join(", "))) == selectors.size
}

// The wrapper holds the whole house, and all else that's unswept, but nothing past a barrier.
fn expect_wrapper(wrapper: [Point], model: Model) {
  expect model.corners.all(corner => holds(wrapper, point_of(corner), slack))
  expect model.possible().all(peg => holds(wrapper, point_of(peg), slack))
  for bearing in model.pushes {
    expect wrapper.all(place => model.overshoot(bearing, place) <= slack)
  }
}

fn expect_yard(tab: BrowserTab, model: Model) {
  expect_wrapper(outline(tab, ".wrapper"), model)
  expect_just(tab, ".peg", model.possible().map(peg => "[cx='{peg.x}'][cy='{peg.y}']"))
  flags = model.proved().map(peg => "[transform='translate({peg.x} {peg.y})']")
  expect_just(tab, ".proved", flags)
}

// Watches a barrier slide in, a frame at a time.
fn expect_wrapper_to_shrink(tab: BrowserTab, model: Model, take before: List<Point>) {
  for _ in 0..5 {
    wrapper = outline(tab, ".wrapper")
    expect wrapper.all(place => holds(before, place, slack))
    expect model.corners.all(corner => holds(wrapper, point_of(corner), slack))
    before = wrapper
    wait(250ms)
  }
}

// A game takes seconds, so there's one for each landmark and for two invented houses.
test "the yard shows what the touches have found, at every stage of a job" {
  set_time_limit(2m)
  number = each(1..=8)
  job = job_numbered(number)
  var model = Model { corners: job.hidden_house().corners, allowance: job.par + 4 }
  tab = open_blank_tab()
  tab.store(:local, "progress", "\{\"current\":{number}}")
  tab.visit("/")
  tab.set_frame_rate(4)

  // No barrier can knock these pins out.
  tab.click("Draw")
  pin(tab, model.corners[..3].map(corner => (Int(corner.x), Int(corner.y))))
  tab.click("Measure")

  var rng = random.new(number), notch = 4
  for _ in 0..8 {
    (turns, is_odd) = (rng.below(32), rng.chance(0.25))
    for _ in 0..turns { tab.press_in(css(".yard"), "right") }
    notch = (notch + turns) % 32
    if is_odd {
      tab.click("Aim between the notches")
      tab.click("Aim counterclockwise")
      model.push((notches[notch].bearing + 359) % 360, 3)
    } else {
      model.push(notches[notch].bearing, 1)
    }

    before = outline(tab, ".wrapper")
    tab.press_in(css(".yard"), "enter")
    expect_wrapper_to_shrink(tab, model, before)
    if is_odd { tab.click("Aim between the notches") }
    expect_yard(tab, model)

    tab.click("Load")
    tab.click("Draw")
    expect_yard(tab, model)
    tab.click("Load")
    tab.click("Measure")
    expect_yard(tab, model)
    expect figures(tab)
      == ["{model.spent} of {model.allowance}", "{job.par}", "{model.proved().size}"]
  }

  // The crane puts the middle of the drawing on the middle of the trailer.
  tab.click("Load")
  tab.click(css(".panel > button"))
  middle = middle_of(model.corners[..3].map(point_of))
  expect_wrapper(outline(tab, ".unwrapping").map(place => place.plus(middle)), model)
  house = outline(tab, ".house").map(place => place.plus(middle))
  expect house.size == model.corners.size
  for i, corner in model.corners { expect house[i].distance_to(point_of(corner)) <= slack }
}
