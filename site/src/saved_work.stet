// How work is saved, and restored. It's a part of work.stet, since only that can build a Work.
part of work

// What's kept between visits. It has only the player's choices, so no edit to it can say where a
// barrier stopped, what a touch cost or how a trip ended.
pub data SavedWork {
  job: JobNumber,
  bearings: List<Bearing>,
  pins: List<Peg>,
  grip: Point? = none,
  placement: Placement,
  stage: Stage,
  has_seen_house: Bool,
}

SavedWork is Json

pub fn Work.saved(self) -> SavedWork {
  SavedWork {
    job: @assignment.job.number,
    bearings: @assignment.survey.bearings,
    pins: @pins,
    grip: @crane.grip,
    placement: @crane.placement,
    stage: @stage,
    has_seen_house: @has_seen_house,
  }
}

// Before grips were saved, a load on the trailer was always held by the middle of its drawing.
fn SavedWork.held_grip(self) -> Point? {
  if @grip is none and @stage.is_loaded { grip_on(try Footprint.around(@pins)) } else { @grip }
}

// Makes each touch again. Returns none if no play of this job could have been saved like this.
pub fn Work.restored(job: Job, saved: SavedWork) -> Work? {
  // Whatever was saved, it's either refused or taken whole, and it's of this job's own house.
  claim if result is some(work) {
    work.assignment.job == job
      and identical(work.saved(), SavedWork { ..saved, grip: saved.held_grip() })
  }

  // Any work that's saved comes back just as it was.
  claim every left: Work {
    if left.assignment.job == job and identical(left.saved(), saved) {
      result is some(work) and identical(work, left)
    }
  }

  if saved.job != job.number or not saved.placement.is_settled() { return none }
  assignment = try Assignment.replayed(job, saved.bearings)
  possible = assignment.survey.possible()
  for i, pin in saved.pins {
    if not possible.has(pin) or saved.pins[..i].has(pin) { return none }
  }

  grip = saved.held_grip()
  if grip is some(place) and not is_among_pegs(place) { return none }
  if saved.stage.is_loaded and grip is none { return none }
  if saved.has_seen_house {
    house = job.hidden_house()
    if not saved.stage.is_loaded or saved.pins != house.corners or grip != grip_on(house) {
      return none
    }
  }

  if saved.stage == :move and Footprint.around(saved.pins) is none { return none }

  Work {
    assignment,
    pins: saved.pins,
    crane: Crane { grip, placement: saved.placement },
    stage: saved.stage,
    has_seen_house: saved.has_seen_house,
  }
}
