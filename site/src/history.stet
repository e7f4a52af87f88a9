// What Undo can take back. It's kept apart from the work, since it's never saved.
import ./rules/grid { Peg }
import ./street/placement { Crane }
import ./work { Work }

// A drag makes many moves, and they're all one change. So are those of a key that's held down. Each
// control on Load keeps a Drag, which is under way from its first move until its next press.
pub type Drag = not_begun | under_way

// How things stood before each change, oldest first. Undo passes over any entry that would leave
// them as they stand, so a change that came to nothing doesn't count.
pub type History {
  pins: List<List<Peg>> = [],
  cranes: List<Crane> = [],
  // Undo cuts off any drag that's under way, so that the rest of it is a new change.
  latest_drag: Drag = :not_begun,
}
  claim every earlier in @pins {
    every i in 0..earlier.size { not earlier[..i].has(earlier[i]) }
  }
  claim every earlier in @cranes { earlier.grip is not none }

pub fn History.new() -> History { History {} }

// Call this just before each move that can be undone.
pub fn History.remember(edit self, work: Work, drag: Drag = :not_begun) {
  if drag == :under_way and @latest_drag == :under_way { return }
  if work.stage == :draw { @pins.push(work.pins) }
  if work.stage == :load { @cranes.push(work.crane) }
  @latest_drag = :under_way
}

pub fn History.can_undo(self, work: Work) -> Bool { @latest_change(work) is not none }

pub fn History.undo(edit self, edit work: Work) {
  // It gives back no touch, and each stage undoes only its own changes.
  claim is_same_but_for_pins_and_load(work, old work)
  claim if work.stage != :draw {
    identical(work.pins, old work.pins) and identical(@pins, old @pins)
  }

  claim if work.stage != :load {
    identical(work.crane, old work.crane) and identical(@cranes, old @cranes)
  }

  // It changes something exactly when it's on offer.
  claim (old self).can_undo(old work) == differs(work, old work)

  latest = @latest_change(work) else return
  @latest_drag = :not_begun
  if work.stage == :draw {
    work.set_pins(work.assignment.survey.unswept(@pins[latest]))
    @pins.truncate(latest)
  } else {
    work.set_crane(regripped(work, @cranes[latest]))
    @cranes.truncate(latest)
  }
}

fn History.latest_change(self, work: Work) -> Int? {
  match work.stage {
    :draw => @pins.find_last_where(earlier => {
      not are_same_pegs(work.assignment.survey.unswept(earlier), work.pins)
    })
    :load => @cranes.find_last_where(earlier => regripped(work, earlier) != work.crane)
    :measure | :move => none
  }
}

// After a crash, the crane has to keep the grip that it has, which is on the true footprint.
fn regripped(work: Work, earlier: Crane) -> Crane {
  if work.has_seen_house { Crane { ..earlier, grip: work.crane.grip } } else { earlier }
}

fn are_same_pegs(some_pegs: [Peg], others: [Peg]) -> Bool {
  some_pegs.all(peg => others.has(peg)) and others.all(peg => some_pegs.has(peg))
}

spec fn is_same_but_for_pins_and_load(work: Work, other: Work) -> Bool {
  identical(work.assignment, other.assignment)
    and work.stage == other.stage
    and work.has_seen_house == other.has_seen_house
}

// Whether the player would see a change. The order of the pins doesn't show.
spec fn differs(work: Work, other: Work) -> Bool {
  (any peg: Peg { work.pins.has(peg) != other.pins.has(peg) }) or work.crane != other.crane
}

// Whether it changes just what its stage may: the pins on Draw, or the load on Load.
spec fn is_one_change(before: Work, after: Work) -> Bool {
  keeps_load = identical(after.crane, before.crane)
  keeps_pins = identical(after.pins, before.pins)
  is_same_but_for_pins_and_load(after, before)
    and differs(after, before)
    and ((before.stage == :draw and keeps_load) or (before.stage == :load and keeps_pins))
}

// A change that's undone straight away leaves the job exactly as it was, whatever came before it,
// and whatever a drag passed through on its way. Nothing calls this, which is here for its claim.
pub fn undone(take history: History, before: Work, passed: [Work], take after: Work) -> Work {
  claim if is_one_change(before, old after) { result == before }

  history.remember(before)
  spec begun = history
  for passing in passed {
    invariant identical(history, begun)

    history.remember(passing, drag: :under_way)
  }

  // The entry that was just made is the one that Undo goes back to.
  spec is_change = is_one_change(before, after)
  prove identical(before.assignment.survey.unswept(before.pins), before.pins)
  prove if is_change and before.stage == :draw {
    history.latest_change(after) == some(history.pins.size - 1)
  }

  prove if is_change and before.stage == :load {
    history.latest_change(after) == some(history.cranes.size - 1)
  }

  history.undo(edit after)
  after
}
