import json
import ./rules/compass { notches }
import ./rules/grid { all_pegs }
import ./rules/jobs { job_numbered }
import ./street/planner { street_for }

const shed_job = job_numbered(1)
const lane = street_for(shed_job)

fn reopened(work: Work) -> Work? {
  Work.restored(work.assignment.job, try json.try_decode<SavedWork>(json.encode(work.saved())))
}

type Turn = Int where -180 <= it <= 180

type Move =
  | push(Bearing)
  | push_at_notch(u8)
  | pin(Peg)
  | pin_flags
  | pin_worst_case
  | pull_pins
  | place(Turn, i8, i8)
  | center
  | drive
  | back_up

// Each move first goes to its own stage, if that's open.
fn make(edit work: Work, move: Move) {
  work.go_to(match move {
    :push(_) | :push_at_notch(_) => :measure
    :pin(_) | :pin_flags | :pin_worst_case | :pull_pins => :draw
    else => :load
  })

  match move {
    :push(bearing) => _ = work.touch_from(bearing)
    :push_at_notch(notch) => _ = work.touch_from(notches[notch % 32].bearing)
    :pin(peg) => work.toggle_pin(peg)
    :pin_flags => work.pin_proved_corners()
    :pin_worst_case => work.pin_worst_case()
    :pull_pins => work.clear_pins()
    :place(turn, forward, right) => work.set_placement(Placement {
      degrees: F64(turn),
      forward: F64(forward) / 37.0,
      right: F64(right) / 37.0,
    })
    :center => work.center_load()
    :drive => work.set_off()
    :back_up => work.back_up(lane)
  }
}

test "after any move, the work comes back from its saved text" (moves: List<Move>) {
  var work = Work(shed_job)
  for corner in shed_job.hidden_house().corners[..3] { make(edit work, :pin(corner)) }
  for move in moves + [:drive, :back_up, :drive] {
    make(edit work, move)
    expect reopened(work) == work
    expect (work.trip(lane) is not none) == (work.stage == :move)
  }
}

test "every setting of the crane comes back" {
  var work = Work(shed_job)
  for corner in shed_job.hidden_house().corners { make(edit work, :pin(corner)) }
  work.go_to(:load)
  for turn in -180..=180 {
    shift = F64(turn) / 80.0
    work.set_placement(Placement { degrees: F64(turn) - 0.3, forward: shift, right: -shift })
    expect work.crane.placement.degrees == F64(turn) and reopened(work) == work
  }
}

test "the most that can be saved comes back: the whole allowance spent, or every peg pinned" {
  var spent = Work(shed_job), pinned = Work(shed_job)
  for notch in 0..32 { make(edit spent, :push_at_notch(u8(notch))) }
  for peg in all_pegs() { make(edit pinned, :pin(peg)) }
  expect spent.assignment.survey.spent == 13 and reopened(spent) == spent
  expect pinned.pins.size == 137 and reopened(pinned) == pinned
}

test "a house that's been shown is only ever on the trailer, with its true footprint" {
  (stage, corners) = (each(Stage.all), each(3, 4))
  pins = shed_job.hidden_house().corners[..corners]
  grip: Point? = each(none, some(Point(0.0, -0.5)), some(Point(0.0, 0.5)))
  saved = SavedWork { ..Work(shed_job).saved(), stage, pins, grip, has_seen_house: true }
  expect (Work.restored(shed_job, saved) is not none)
    == (stage is :load | :move and corners == 4 and grip != Point(0.0, 0.5))
}

test "the grip on any drawing comes back" (pegs: List<Peg>) {
  var work = Work(shed_job)
  for peg in pegs { make(edit work, :pin(peg)) }
  work.go_to(:load)
  expect reopened(work) == work
}

test "a job from before grips were saved is held by its drawing's middle, if it was loaded" {
  stage = each(Stage.all)
  pins = shed_job.hidden_house().corners
  saved = SavedWork { ..Work(shed_job).saved(), stage, pins, placement: Placement { right: 0.3 } }
  work = Work.restored(shed_job, saved) else panic("it's refused")
  expect work.crane.grip == if stage is :load | :move { some(Point(0.0, -0.5)) } else { none }
  expect work.crane.placement == saved.placement
}
