import ./geometry/point { Point }
import ./rules/compass { notches }
import ./rules/grid { all_pegs, pegs_at }
import ./rules/jobs { job_numbered }
import ./street/placement { Placement }
import ./street/planner { street_for }
import ./work { SavedWork, Stage }

const shed_job = job_numbered(1)
const lane = street_for(shed_job)

// With so few choices, moves often cancel out. A barrier can sweep over the last three pegs.
const pegs = pegs_at([(-2, -3), (2, -3), (-2, 4), (2, 4), (5, 0), (0, -6)])
type Choice = Int where 0 <= it <= 5
type Notch = Int where 0 <= it <= 31
type Shift = Int where 0 <= it <= 2

type Move =
  | push(Notch)
  | pin(Choice)
  | pin_flags
  | pin_worst_case
  | pull_pins
  | undo_on_draw
  | drag(Shift, Shift)
  | center
  | undo_on_load
  | crash

// Undo's rules, done plainly: only what changed something is remembered, and the rest is
// dropped as soon as a barrier or a crash makes it so.
data Model { pins: List<List<Peg>> = [], loads: List<(Point?, Placement)> = [] }

fn in_order(pins: [Peg]) -> List<Peg> { all_pegs().filter(peg => pins.has(peg)) }

fn load_in(work: Work) -> (Point?, Placement) { (work.crane.grip, work.crane.placement) }

fn Model.note(edit self, before: Work, after: Work) {
  if in_order(before.pins) != in_order(after.pins) { @pins.push(before.pins) }
  if load_in(before) != load_in(after) { @loads.push(load_in(before)) }
}

fn Model.sweep(edit self, work: Work) {
  var later = work.pins, kept = List<List<Peg>>()
  for pins in @pins.reversed() {
    left = pins.filter(pin => work.assignment.survey.possible().has(pin))
    if in_order(left) != in_order(later) { kept.insert(0, left) }
    later = left
  }

  @pins = kept
}

fn Model.regrip(edit self, work: Work) {
  var later = work.crane.placement, kept = List<(Point?, Placement)>()
  for (_, placement) in @loads.reversed() {
    if placement != later { kept.insert(0, (work.crane.grip, placement)) }
    later = placement
  }

  @loads = kept
}

fn make(edit work: Work, edit history: History, move: Move) {
  history.remember(work)
  match move {
    :pin(choice) => work.toggle_pin(pegs[choice])
    :pin_flags => work.pin_proved_corners()
    :pin_worst_case => work.pin_worst_case()
    :pull_pins => work.clear_pins()
    :drag(halfway, end) => {
      work.set_placement(Placement { right: F64(halfway) })
      history.remember(work, drag: :under_way)
      work.set_placement(Placement { right: F64(end) })
    }
    else => work.center_load()
  }
}

test "Undo agrees with a plain model, whatever is pushed, pinned, dragged or crashed" (
  moves: List<Move>,
) {
  var work = Work(shed_job), history = History(), model = Model {}
  undo_everything =
    List.filled(moves.size, Move.undo_on_draw) + List.filled(moves.size, Move.undo_on_load)
  for move in moves + undo_everything {
    stage: Stage = match move {
      :push(_) => :measure
      :pin(_) | :pin_flags | :pin_worst_case | :pull_pins | :undo_on_draw => :draw
      else => :load
    }

    work.go_to(stage)
    if work.stage != stage { continue }
    before = work
    match move {
      :push(notch) => {
        _ = work.touch_from(notches[notch].bearing)
        model.sweep(work)
        expect not history.can_undo(work)
      }
      :crash => {
        work.set_off()
        work.back_up(lane)
        if work.has_seen_house { model.regrip(work) }
      }
      :undo_on_draw => {
        expect history.can_undo(work) == not model.pins.is_empty()
        history.undo(edit work)
        pins = model.pins.pop() else before.pins
        expect work.saved() == SavedWork { ..before.saved(), pins }
      }
      :undo_on_load => {
        expect history.can_undo(work) == not model.loads.is_empty()
        history.undo(edit work)
        (grip, placement) = model.loads.pop() else load_in(before)
        expect work.saved() == SavedWork { ..before.saved(), grip, placement }
      }
      else => {
        make(edit work, edit history, move)
        model.note(before, work)
      }
    }
  }
}

test "every peg can be pinned and then undone, a pin at a time" {
  var work = Work(shed_job), history = History()
  work.go_to(:draw)
  for peg in all_pegs() {
    history.remember(work)
    work.toggle_pin(peg)
  }

  for left in reverse 0..137 {
    history.undo(edit work)
    expect work.pins == all_pegs()[..left]
  }

  expect not history.can_undo(work)
}
