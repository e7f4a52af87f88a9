// All that the player has done on one attempt at a job.
import json { Json }
import ./rules/assignment { Assignment }
import ./rules/compass { Bearing }
import ./rules/footprint { Footprint }
import ./rules/grid { Peg }
import ./rules/jobs { Job, JobNumber }
import ./street/placement { Placement }
import ./street/street { Street }
import ./street/trip { Attempt, Trip, make_trip }

pub table Stage | label: Str {
  measure       | "Measure"
  draw          | "Draw"
  load          | "Load"
  move          | "Move"
}

pub type Work {
  pub readonly assignment: Assignment,
  pub readonly pins: List<Peg> = [],
  pub readonly placement: Placement = Placement {},
  pub readonly stage: Stage = :measure,
  pub readonly has_seen_house: Bool = false,
}

pub fn Work.new(job: Job) -> Work { Work { assignment: Assignment(job) } }

pub fn Work.can_go_to(self, next: Stage) -> Bool {
  match next {
    :measure | :draw => @stage != :move and not @has_seen_house
    :load => @stage != :move and Footprint.around(@pins) is not none
    :move => @stage == :move
  }
}

pub fn Work.go_to(edit self, next: Stage) {
  if @can_go_to(next) { @stage = next }
}

pub fn Work.touch_from(edit self, bearing: Bearing) -> Bool {
  if @stage != :measure or not @assignment.touch_from(bearing) { return false }

  // The barrier knocks out any pin that it sweeps over.
  possible = @assignment.survey.possible()
  @pins = @pins.filter(pin => possible.has(pin))
  true
}

pub fn Work.toggle_pin(edit self, peg: Peg) {
  if @stage != :draw or not @assignment.survey.possible().has(peg) { return }
  if @pins.has(peg) { @pins.retain(pin => pin != peg) } else { @pins.push(peg) }
}

pub fn Work.pin_proved_corners(edit self) {
  for corner in @assignment.survey.proved() {
    if not @pins.has(corner) { @toggle_pin(corner) }
  }
}

pub fn Work.clear_pins(edit self) {
  if @stage == :draw { @pins.clear() }
}

pub fn Work.set_placement(edit self, wanted: Placement) {
  if @stage == :load { @placement = wanted.settled() }
}

pub fn Work.set_off(edit self) {
  if @stage == :load { @stage = :move }
}

// Nothing that decides a trip can change once it has set off, so its end is known from the start.
pub fn Work.trip(self, street: Street) -> Trip? {
  if @stage != :move { return none }
  attempt = Attempt {
    assignment: @assignment,
    drawing: try Footprint.around(@pins),
    placement: @placement,
    has_seen_house: @has_seen_house,
  }

  make_trip(street, attempt)
}

// Returns to the trailer after a crash, with the true footprint in place of the drawing.
pub fn Work.back_up(edit self, street: Street) {
  if @trip(street)?.crash is none { return }
  @has_seen_house = true
  @pins = @assignment.job.hidden_house().corners
  @stage = :load
}

// What's kept between visits. It has only the player's choices, so no edit to it can say where a
// barrier stopped, what a touch cost or how a trip ended.
pub data SavedWork {
  job: JobNumber,
  bearings: List<Bearing>,
  pins: List<Peg>,
  placement: Placement,
  stage: Stage,
  has_seen_house: Bool,
}

SavedWork is Json

pub fn Work.saved(self) -> SavedWork {
  SavedWork {
    job: @assignment.job.number,
    bearings: @assignment.survey.bearings,
    pins: @pins,
    placement: @placement,
    stage: @stage,
    has_seen_house: @has_seen_house,
  }
}

// Makes each touch again. Returns none if no play of this job could have been saved like this.
pub fn Work.restored(job: Job, saved: SavedWork) -> Work? {
  if saved.job != job.number or not saved.placement.is_settled() { return none }
  var assignment = Assignment(job)
  for bearing in saved.bearings {
    if not assignment.touch_from(bearing) { return none }
  }

  possible = assignment.survey.possible()
  for i, pin in saved.pins {
    if not possible.has(pin) or saved.pins[..i].has(pin) { return none }
  }

  is_loaded = saved.stage is :load | :move
  if is_loaded and Footprint.around(saved.pins) is none { return none }
  if saved.has_seen_house and not (is_loaded and saved.pins == job.hidden_house().corners) {
    return none
  }

  Work {
    assignment,
    pins: saved.pins,
    placement: saved.placement,
    stage: saved.stage,
    has_seen_house: saved.has_seen_house,
  }
}
