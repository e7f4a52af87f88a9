// The job in hand, and how far the player has got with it.
import storage
import ./geometry/point { Point }
import ./rules/assignment { Assignment }
import ./rules/compass { Bearing }
import ./rules/footprint { Footprint }
import ./rules/grid { Peg }
import ./rules/jobs { JobNumber, job_numbered }
import ./rules/progress { Progress }
import ./street/placement { Placement, load_of }
import ./street/planner { street_for }
import ./street/street { Snag }
import ./street/trip { Attempt, Trip, make_trip }

pub table Stage | label: Str {
  measure       | "Measure"
  draw          | "Draw"
  load          | "Load"
  move          | "Move"
}

live saved = storage.slot("progress", Progress {})
pub live progress = @saved.value

var assignment = resume(@progress)
pub live job = @assignment.job
pub var stage = Stage.measure

pub live survey = @assignment.survey
pub live possible = @survey.possible()
pub live proved = @survey.proved()

pub var pins: List<Peg> = []
pub live drawing = Footprint.around(@pins)

// Once a crash has shown the house, the drawing is its true footprint, and leaves none of it out.
pub live left_out: List<Peg> = if not @has_seen_house and @drawing is some(drawing) {
  @survey.pegs_outside(drawing)
} else {
  []
}

pub var placement = Placement {}
pub live street = street_for(@job)

pub live drawn_load: List<Point> = if @drawing is some(drawing) {
  load_of(drawing, @placement.pose_for(drawing))
} else {
  []
}

pub live expected_snag: Snag? = if @drawing is none {
  none
} else {
  @street.snags(@drawn_load).first()
}

pub var trip: Trip? = none
pub var has_seen_house = false

// The page opens at the beginning of the job that was last in hand.
fn resume(progress: Progress) -> Assignment { Assignment(job_numbered(progress.current)) }

pub fn can_go_to(next: Stage) -> Bool {
  match next {
    :measure | :draw => @trip is none and not @has_seen_house
    :load => @trip is none and @drawing is not none
    :move => @trip is not none
  }
}

pub fn go_to(next: Stage) {
  if can_go_to(next) { @stage = next }
}

pub fn touch_from(bearing: Bearing) -> Bool {
  if not @assignment.touch_from(bearing) { return false }

  // The barrier knocks out any pin that it sweeps over.
  @pins = @pins.filter(pin => @possible.has(pin))
  true
}

pub fn toggle_pin(peg: Peg) {
  if @pins.has(peg) { @pins.retain(pin => pin != peg) } else { @pins.push(peg) }
}

pub fn pin_proved_corners() {
  @pins = @pins + @proved.filter(corner => not @pins.has(corner))
}

pub fn clear_pins() { @pins.clear() }

pub fn set_placement(wanted: Placement) { @placement = wanted.settled() }

pub fn set_off() {
  drawn = @drawing else return
  attempt = Attempt {
    assignment: @assignment,
    drawing: drawn,
    placement: @placement,
    has_seen_house: @has_seen_house,
  }

  @trip = make_trip(@street, attempt)
  @stage = :move
}

// Returns to the trailer after a crash, with the true footprint in place of the drawing.
pub fn back_up() {
  if @trip?.crash is none { return }
  @has_seen_house = true
  @pins = @job.hidden_house().corners
  @trip = none
  @stage = :load
}

pub fn keep_stars() {
  number = @job.number
  stars = @trip?.stars.size else return
  @saved.change(it => it.record(number, stars))
}

pub fn start(number: JobNumber) {
  @assignment = Assignment(job_numbered(number))
  @stage = :measure
  @pins = []
  @placement = Placement {}
  @trip = none
  @has_seen_house = false
  @saved.change(it => it.current = number)
}
