// The job in hand, and how far the player has got with it.
import storage
import ./geometry/point { Point }
import ./rules/compass { Bearing }
import ./rules/footprint { Footprint }
import ./rules/grid { Peg }
import ./rules/jobs { JobNumber, job_numbered }
import ./rules/progress { Progress }
import ./street/placement { Placement, load_of }
import ./street/planner { street_for }
import ./street/street { Snag }
import ./street/trip { Trip }
import ./work { Stage, Work }

live saved = storage.slot("progress", Progress {})
pub live progress = @saved.value

var work = resume(@progress)
pub live job = @work.assignment.job
pub live stage = @work.stage
pub live has_seen_house = @work.has_seen_house

pub live survey = @work.assignment.survey
pub live possible = @survey.possible()
pub live proved = @survey.proved()

pub live pins = @work.pins
pub live drawing = Footprint.around(@pins)

// Once a crash has shown the house, the drawing is its true footprint, and leaves none of it out.
pub live left_out: List<Peg> = if not @has_seen_house and @drawing is some(drawing) {
  @survey.pegs_outside(drawing)
} else {
  []
}

pub live placement = @work.placement
pub live street = street_for(@job)

pub live drawn_load: List<Point> = if @drawing is some(drawing) {
  load_of(drawing, @placement.pose_for(drawing))
} else {
  []
}

pub live expected_snag: Snag? = if @drawing is none {
  none
} else {
  @street.snags(@drawn_load).first()
}

pub live trip = find_trip()

// Laying out the street takes a moment, so it's left until it's needed.
fn find_trip() -> Trip? {
  if @stage == :move { @work.trip(@street) } else { none }
}

// The page opens at the beginning of the job that was last in hand.
fn resume(progress: Progress) -> Work { Work(job_numbered(progress.current)) }

pub fn can_go_to(next: Stage) -> Bool { @work.can_go_to(next) }

pub fn go_to(next: Stage) { @work.go_to(next) }

pub fn touch_from(bearing: Bearing) -> Bool { @work.touch_from(bearing) }

pub fn toggle_pin(peg: Peg) { @work.toggle_pin(peg) }

pub fn pin_proved_corners() { @work.pin_proved_corners() }

pub fn clear_pins() { @work.clear_pins() }

pub fn set_placement(wanted: Placement) { @work.set_placement(wanted) }

// A trip counts from when it sets off, whether or not anyone watches it arrive.
pub fn set_off() {
  @work.set_off()
  number = @job.number
  stars = @trip?.stars.size else return
  @saved.change(it => it.record(number, stars))
}

pub fn back_up() { @work.back_up(@street) }

pub fn start(number: JobNumber) {
  @work = Work(job_numbered(number))
  @saved.change(it => it.current = number)
}
