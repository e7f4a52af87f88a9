// All that the player has done on one attempt at a job, and the moves that change it.
import json { Json }
import ./geometry/point { Point }
import ./rules/assignment { Assignment }
import ./rules/compass { Bearing }
import ./rules/evidence { flag_string_of, worst_case_of }
import ./rules/footprint { Footprint }
import ./rules/grid { Peg }
import ./rules/jobs { Job, JobNumber }
import ./street/forecast { Forecast, forecast_of }
import ./street/placement { Crane, Grip, Placement, grip_on, is_among_pegs }
import ./street/street { Street }
import ./street/trip { Departure, Trip, make_trip }

part saved_work

pub table Stage | label: Str | is_loaded: Bool {
  measure       | "Measure"  | false
  draw          | "Draw"     | false
  load          | "Load"     | true
  move          | "Move"     | true
}

pub type Work {
  pub readonly assignment: Assignment,
  pub readonly pins: List<Peg> = [],
  pub readonly crane: Crane = Crane {},
  pub readonly stage: Stage = :measure,
  pub readonly has_seen_house: Bool = false,
}
  claim every pin in @pins { @assignment.survey.possible().has(pin) }
  claim every i in 0..@pins.size { not @pins[..i].has(@pins[i]) }
  claim if @stage == :move { Footprint.around(@pins) is not none }
  claim if @stage.is_loaded { @crane.grip is not none }
  // Once a crash has shown the house, there's no more measuring or drawing.
  claim if @has_seen_house {
    @stage.is_loaded
      and @pins == @assignment.job.hidden_house().corners
      and @crane.grip == grip_on(@assignment.job.hidden_house())
  }
  // Nothing that's done in an attempt gives back a touch, or forgets that the house was shown.
  claim every method {
    @assignment.job == old @assignment.job
      and @assignment.survey.spent >= old @assignment.survey.spent
      and (every touch in old @assignment.survey.touches { @assignment.survey.touches.has(touch) })
      and (@has_seen_house or not old @has_seen_house)
  }
  // Once the crane has a grip, the load can only be moved on Load, or by backing up after a crash.
  claim every method {
    if old @crane.grip is not none and not (old @stage).is_loaded { identical(@crane, old @crane) }
  }

pub fn Work.new(job: Job) -> Work { Work { assignment: Assignment(job) } }

pub fn Work.can_go_to(self, next: Stage) -> Bool {
  match next {
    :measure | :draw => @stage != :move and not @has_seen_house
    :load => @stage != :move
    :move => @stage == :move
  }
}

pub fn Work.go_to(edit self, next: Stage) {
  claim if old @crane.grip is not none { identical(@crane.pose(), old @crane.pose()) }

  if not @can_go_to(next) { return }
  if next == :load and @crane.grip is none { @crane.grip = @fresh_grip() }
  @stage = next
}

// Once a crash has shown the house, the pins are its corners.
pub fn Work.worst_case(self) -> Footprint {
  claim if @has_seen_house {
    result == @assignment.job.hidden_house()
  } else {
    result == @assignment.survey.worst_case()
  }

  if not @has_seen_house { return @assignment.survey.worst_case() }
  Footprint.from_corners(@pins) else panic("the house has no dents")
}

fn Work.fresh_grip(self) -> Grip { grip_on(Footprint.around(@pins) else @worst_case()) }

pub fn Work.touch_from(edit self, bearing: Bearing) -> Bool {
  if @stage != :measure or not @assignment.touch_from(bearing) { return false }

  // The barrier knocks out any pin that it sweeps over.
  @pins = @assignment.survey.unswept(@pins)
  true
}

pub fn Work.set_pins(edit self, take pins: List<Peg>) {
  proved require every pin in pins { @assignment.survey.possible().has(pin) }
  proved require every i in 0..pins.size { not pins[..i].has(pins[i]) }

  if @stage == :draw { @pins = pins }
}

pub fn Work.toggle_pin(edit self, peg: Peg) {
  if @stage != :draw or not @assignment.survey.possible().has(peg) { return }
  if @pins.has(peg) { @pins.retain(pin => pin != peg) } else { @pins.push(peg) }
}

pub fn Work.pin_proved_corners(edit self) {
  for corner in @assignment.survey.proved() {
    if not @pins.has(corner) { @toggle_pin(corner) }
  }
}

pub fn Work.pin_worst_case(edit self) {
  claim if @stage == :draw { @pins == @assignment.survey.worst_case().corners }

  @set_pins(@assignment.survey.worst_case().corners)
}

pub fn Work.clear_pins(edit self) { @set_pins([]) }

// The crane never lets go, and after a crash it keeps the true footprint by its middle.
pub fn Work.set_crane(edit self, crane: Crane) {
  proved require if @stage == :load {
    crane.grip is not none and (not @has_seen_house or crane.grip == @crane.grip)
  }

  if @stage == :load { @crane = crane }
}

pub fn Work.set_placement(edit self, wanted: Placement) {
  @set_crane(Crane { grip: @crane.grip, placement: wanted.settled() })
}

pub fn Work.center_load(edit self) {
  grip = if @has_seen_house { @crane.grip } else { some(@fresh_grip()) }
  @set_crane(Crane { grip, placement: Placement { degrees: @crane.placement.degrees } })
}

// There's none until the crane has a grip.
pub fn Work.forecast(self, street: Street) -> Forecast? {
  claim (result is none) == (@crane.grip is none)

  // While the house is hidden, it goes only by the touches, the street and the load's position.
  spec touches = @assignment.survey.touches
  claim if not @has_seen_house and @crane.pose() is some(pose) {
    result == forecast_of(street, pose, worst_case_of(touches), flag_string_of(touches))
  }

  flag_string = if @has_seen_house { @pins } else { flag_string_of(@assignment.survey.touches) }
  forecast_of(street, try @crane.pose(), @worst_case(), flag_string)
}

pub fn Work.set_off(edit self) {
  if @stage == :load and Footprint.around(@pins) is not none { @stage = :move }
}

// Nothing that decides a trip can change once it has set off, so its end is known from the start.
pub fn Work.trip(self, street: Street) -> Trip? {
  claim (result is not none) == (@stage == :move)

  // The star for par goes by the forecast that the player was given.
  claim if result is some(trip) and @forecast(street) is some(told) {
    trip.stars.has(:thrifty)
      == (trip.crash is none
        and not @has_seen_house
        and @assignment.survey.spent <= @assignment.job.par
        and (trip.stars.has(:exact) or told.outlook == :certain))
  }

  // Once the house has been shown, the forecast is just how the trip ends.
  claim if @has_seen_house and result is some(trip) and @forecast(street) is some(told) {
    told.outlook == if trip.crash is none { :certain } else { :doomed }
  }

  if @stage != :move { return none }
  departure = Departure {
    assignment: @assignment,
    drawing: try Footprint.around(@pins),
    pose: try @crane.pose(),
    has_seen_house: @has_seen_house,
  }

  make_trip(street, departure)
}

// Returns to the trailer after a crash, with the true footprint in place of the drawing.
pub fn Work.back_up(edit self, street: Street) {
  if @trip(street)?.crash is none { return }
  @has_seen_house = true
  @pins = @assignment.job.hidden_house().corners
  @crane.grip = grip_on(@assignment.job.hidden_house())
  @stage = :load
}
