// Plays whole jobs, and compares what's on the screen with a plain model after every move.
import random
import test_tabs { BrowserTab, css, wait }
import ../geometry/outlines { holds }
import ../geometry/point { Point, origin, point_of }
import ../geometry/polygon { edges, middle_of }
import ../rules/compass { Bearing, direction_of, notches }
import ../rules/foreman { foremans_survey }
import ../rules/grid { Peg, all_pegs }
import ../rules/jobs { Job, job_numbered }
import ../street/placement { narrowest_placement }
import ../street/planner { street_for }
import ../street/street { Street }
import ./player { drive_off, open_with, pin, start_push }
import ./screen { advice, figures, marked, outline, outlook }

with test_tabs

// The page rounds to a thousandth of a square.
const slack = 0.002

data Model {
  corners: List<Peg>,
  street: Street,
  par: Int,
  spent: Int = 0,
  pushes: List<Bearing> = [],
}

fn Model.push(edit self, bearing: Bearing, cost: Int) {
  if @pushes.has(bearing) or @spent + cost > @par + 4 { return }
  @pushes.push(bearing)
  @spent += cost
}

// How far a place sticks out past the whole house, toward a bearing. It's zero on the barrier's
// line.
fn Model.overshoot(self, bearing: Bearing, place: Point) -> F64 {
  direction = direction_of(bearing)
  outward = Point(F64(direction.x), F64(direction.y))
  gaps = @corners.map(corner => place.minus(point_of(corner)).dot(outward))
  (gaps.min() else panic("it has corners")) / outward.length()
}

fn Model.meets(self, bearing: Bearing, peg: Peg) -> Bool {
  @overshoot(bearing, point_of(peg)) == 0.0
}

fn Model.possible(self) -> List<Peg> {
  all_pegs().filter(peg => @pushes.all(bearing => @overshoot(bearing, point_of(peg)) <= 0.0))
}

fn Model.proved(self) -> List<Peg> {
  possible = @possible()
  @corners.filter(corner => @pushes.any(bearing => {
    possible.filter(peg => @meets(bearing, peg)) == [corner]
  }))
}

fn Model.outside(self, string: [Peg]) -> List<Peg> {
  @possible().filter(peg => not holds(string.map(point_of), point_of(peg), 1e-9))
}

// The player pins three real corners, since no barrier can knock those out.
fn Model.pins(self) -> List<Peg> { @corners[..3] }

// The load isn't turned or shifted, so the middle of the pins is on the middle of the trailer.
fn Model.grip(self) -> Point { middle_of(@pins().map(point_of)) }

fn Model.would_hit(self, string: [Point]) -> Bool {
  not @street.snags(string.map(place => place.minus(@grip()))).is_empty()
}

fn number_in(attribute: Text?, opening: u8, closing: u8) -> F64 {
  text = attribute else panic("it has no such attribute")
  (_, some(rest)) = text.bytes.cut(opening) else panic("it has no number")
  rest.cut(closing).0.utf8_lossy().to_float() else panic("it isn't a number")
}

// Expects one element of this kind for each selector, and no others.
fn expect_just(tab: BrowserTab, kind: Str, selectors: [Text]) {
  expect tab.count(css(kind)) == selectors.size
  if selectors.is_empty() { return }
  expect tab.count(css(selectors.map(selector => "{kind}{selector}").join(", "))) == selectors.size
}

// The wrapper holds the whole house, and all else that's unswept, but nothing past a barrier.
fn expect_wrapper(wrapper: [Point], model: Model) {
  expect model.corners.all(corner => holds(wrapper, point_of(corner), slack))
  expect model.possible().all(peg => holds(wrapper, point_of(peg), slack))
  for bearing in model.pushes {
    expect wrapper.all(place => model.overshoot(bearing, place) <= slack)
  }
}

fn expect_yard(tab: BrowserTab, model: Model) {
  expect_wrapper(outline(tab, ".wrapper"), model)
  (possible, proved) = (model.possible(), model.proved())
  ringed = possible.filter(peg => model.pushes.any(bearing => model.meets(bearing, peg)))
  expect_just(tab, ".peg", possible.map(peg => "[cx='{peg.x}'][cy='{peg.y}']"))
  expect_just(tab, ".peg.touched", ringed.map(peg => "[cx='{peg.x}'][cy='{peg.y}']"))
  expect_just(tab, ".proved", proved.map(peg => "[transform='translate({peg.x} {peg.y})']"))

  expect tab.count(css(".among-flags")) == if proved.size >= 3 { 1 } else { 0 }
  if proved.size >= 3 {
    ground = outline(tab, ".among-flags")
    expect ground.size == proved.size and proved.all(corner => ground.has(point_of(corner)))
  }
}

fn expect_measure_stage(tab: BrowserTab, model: Model) {
  expect_yard(tab, model)
  expect figures(tab)
    == ["{model.spent} of {model.par + 4}", "{model.par}", "{model.proved().size}"]
  is_found = model.proved() == model.corners and model.outside(model.corners).is_empty()
  expect advice(tab).starts_with("That’s the whole house") == is_found

  // The latest chalk line is upright, at some distance east of the middle, and is then turned.
  bearing = model.pushes.last() else return
  distance = number_in(tab.attribute(css(".chalk:last-child"), "d"), 'M', ' ')
  degrees = number_in(tab.attribute(css(".chalk:last-child"), "transform"), '(', ')')
  for along in [-8.0, 8.0] {
    expect model.overshoot(bearing, Point(distance, along).turned(degrees)).abs() <= slack
  }
}

fn expect_draw_stage(tab: BrowserTab, model: Model) {
  expect_yard(tab, model)
  expect_just(tab, ".spot[aria-label^=Proved]", model.proved().map(peg => "#peg_{peg.x}_{peg.y}"))
  left_out = model.outside(model.pins())
  expect_just(tab, ".spot:has(.left-out)", left_out.map(peg => "#peg_{peg.x}_{peg.y}"))
  expect advice(tab).starts_with("The whole house is certain") == left_out.is_empty()
  if not left_out.is_empty() { expect_true_warning(advice(tab), model, left_out) }
}

fn expect_forecast(tab: BrowserTab, model: Model) {
  // The worst case has its corners on possible pegs, and holds all the others.
  possible = model.possible().map(point_of)
  worst = outline(tab, ".worst").map(place => {
    corner = possible.first_where(peg => peg.distance_to(place.plus(model.grip())) <= slack)
    corner else panic("it isn't on a possible peg")
  })

  expect possible.all(peg => holds(worst, peg, 1e-9))
  expect tab.count(css(".deck .proved")) == model.proved().size
  hitting = edges(worst).filter(((from, to)) => model.would_hit([from, to]))
  expect marked(tab) == hitting.map(((from, to)) => "{from.x},{from.y} {to.x},{to.y}")

  // The grip is inside the house, so this load is never left behind.
  expect outlook(tab)
    == if not model.would_hit(worst) {
      "Certain"
    } else if model.would_hit(model.proved().map(point_of)) {
      "Sure to crash"
    } else {
      "Risky"
    }
}

fn expect_load_stage(tab: BrowserTab, model: Model) {
  expect_forecast(tab, model)
  left_out = model.outside(model.pins())
  is_certain = outlook(tab) == "Certain"
  expect advice(tab).contains("could stick out") == not (is_certain or left_out.is_empty())
  expect tab.count(css(".advice.good")) == if is_certain { 1 } else { 0 }
  if not is_certain and not left_out.is_empty() {
    expect_true_warning(advice(tab), model, left_out)
  }
}

// What a warning says of the pegs that it counts has to be true of every one of them.
fn expect_true_warning(warning: Str, model: Model, pegs: [Peg]) {
  expect warning.contains("leaves out {pegs.size} ")
  flags = model.proved()
  for peg in pegs {
    // A house that reached out to this peg would have stopped each barrier in the same place.
    larger = Model { ..model, corners: model.corners + [peg] }
    expect model.pushes.all(from => larger.overshoot(from, origin) == model.overshoot(from, origin))

    // A house has no dents, so there's no room for a corner among its flags.
    is_among_flags = flags.size >= 3 and holds(flags.map(point_of), point_of(peg), 1e-9)
    if is_among_flags and not flags.has(peg) { expect not warning.contains("corner") }
  }
}

// Watches a barrier slide in, a frame at a time.
fn expect_wrapper_to_shrink(tab: BrowserTab, model: Model, take before: List<Point>) {
  for _ in 0..5 {
    wrapper = outline(tab, ".wrapper")
    expect wrapper.all(place => holds(before, place, slack))
    expect model.corners.all(corner => holds(wrapper, point_of(corner), slack))
    before = wrapper
    wait(250ms)
  }
}

fn open_job(job: Job) -> (BrowserTab, Model) {
  tab = open_with(progress: "\{\"current\":{job.number}}")
  tab.set_frame_rate(4)
  model = Model { corners: job.hidden_house().corners, street: street_for(job), par: job.par }
  tab.click("Draw")
  pin(tab, model.pins().map(corner => (Int(corner.x), Int(corner.y))))
  tab.click("Measure")
  (tab, model)
}

// Pushes from a notch, or from a degree short of it, and then goes round the stages.
fn push_and_look(tab: BrowserTab, edit model: Model, notch: Bearing, is_odd: Bool) {
  (bearing, cost) = if is_odd { ((notch + 359) % 360, 3) } else { (notch, 1) }
  model.push(bearing, cost)
  if is_odd { tab.click("Aim between the notches") }
  before = outline(tab, ".wrapper")
  start_push(tab, bearing)
  expect_wrapper_to_shrink(tab, model, before)
  if is_odd { tab.click("Aim between the notches") }

  tab.click("Load")
  expect_load_stage(tab, model)
  tab.click("Draw")
  expect_draw_stage(tab, model)
  tab.click("Load")
  forecast = (tab.texts(css(".forecast")), marked(tab))
  tab.click("Measure")
  expect_measure_stage(tab, model)
  expect (tab.texts(css(".forecast")), marked(tab)) == forecast
}

// A game takes seconds, so there's one for each landmark and for three invented houses. Job 60 is
// off to one side, so barriers pass the middle of the yard.
test "the yard shows what the touches have found, at every stage of a job" {
  set_time_limit(2m)
  number = each(1, 2, 3, 4, 5, 6, 7, 8, 60)
  (tab, fresh) = open_job(job_numbered(number))
  var model = fresh, rng = random.new(number)
  for _ in 0..8 {
    push_and_look(tab, edit model, notches[rng.below(32)].bearing, rng.chance(0.25))
  }

  // The crane puts the middle of the drawing on the middle of the trailer.
  tab.click("Load")
  tab.click(css(".panel > button"))
  middle = model.grip()
  expect_wrapper(outline(tab, ".unwrapping").map(place => place.plus(middle)), model)
  house = outline(tab, ".house").map(place => place.plus(middle))
  expect house.size == model.corners.size
  for i, corner in model.corners { expect house[i].distance_to(point_of(corner)) <= slack }
}

test "a player who pushes as the foreman does finds the whole house, and can earn three stars" {
  set_time_limit(2m)
  job = job_numbered(each(2, 5, 6, 7))
  (tab, fresh) = open_job(job)
  var model = fresh
  for touch in (foremans_survey(job.hidden_house()) else panic("it has a par")).touches {
    notch = notches.first_where(notch => notch.direction == touch.direction)
    push_and_look(tab, edit model, notch?.bearing else panic("he keeps to the notches"), false)
  }

  expect model.spent == job.par and advice(tab).starts_with("That’s the whole house")
  tab.click("Draw")
  if tab.is_enabled("Pin the flags") { tab.click("Pin the flags") }
  expect advice(tab) == "The whole house is certain to be inside your string."
  tab.click("Load")
  tab.click("Center the load")
  best = narrowest_placement(job.hidden_house())
  for (slider, amount) in [
    ("Turn", best.degrees),
    ("Forward", best.forward),
    ("Sideways", best.right),
  ] {
    tab.type(slider, "{amount}")
  }

  drive_off(tab)
  expect tab.count(css(".earned")) == 3
}
