// What Undo can take back. It's kept apart from the work, since it's never saved.
import ./rules/grid { Peg }
import ./work { Position, Work }

// How things stood before each change, oldest first. Undo passes over any entry that would leave
// them as they stand, so a change that came to nothing doesn't count.
pub type History {
  pins: List<List<Peg>> = [],
  positions: List<Position> = [],
  // Whether a drag can still add to the latest change, which it can't once Undo has been pressed.
  is_open: Bool = false,
}
  claim every earlier in @pins {
    every i in 0..earlier.size { not earlier[..i].has(earlier[i]) }
  }

pub fn History.new() -> History { History {} }

// Call this just before each move that can be undone. A drag makes many, and all but its first
// carry on the same change.
pub fn History.remember(edit self, work: Work, carries_on: Bool) {
  if carries_on and @is_open { return }
  if work.stage == :draw { @pins.push(work.pins) }
  if work.stage == :load and work.position() is some(position) { @positions.push(position) }
  @is_open = true
}

pub fn History.can_undo(self, work: Work) -> Bool { @latest_change(work) is not none }

pub fn History.undo(edit self, edit work: Work) {
  latest = @latest_change(work) else return
  @is_open = false
  if work.stage == :draw {
    work.put_back_pins(@pins[latest])
    @pins.truncate(latest)
  } else {
    work.put_back_load(@positions[latest])
    @positions.truncate(latest)
  }
}

fn History.latest_change(self, work: Work) -> Int? {
  match work.stage {
    :draw => @pins.find_last_where(earlier => not are_same_pegs(work.unswept(earlier), work.pins))
    :load => @positions.find_last_where(earlier => work.regripped(earlier) != work.position())
    :measure | :move => none
  }
}

fn are_same_pegs(some_pegs: [Peg], others: [Peg]) -> Bool {
  some_pegs.all(peg => others.has(peg)) and others.all(peg => some_pegs.has(peg))
}
