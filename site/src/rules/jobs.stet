// The houses to move. The first few are drawn by hand, and the rest come from the job's number.
import random
import ./footprint { Footprint }
import ./foreman { par_for }
import ./grid { all_pegs, pegs_at }

pub type JobNumber = Int where it >= 1

pub type Job {
  pub readonly number: JobNumber,
  pub readonly name: Text,
  pub readonly street: Text,
  pub readonly par: Size,
  house: Footprint,
}

const spare_touches = 4

const landmarks: List<(Text, List<(Int, Int)>)> = [
  ("The Potting Shed", [(-2, -3), (2, -3), (2, 0), (-2, 4)]),
  ("The Flatiron Bakery", [(-4, 4), (0, -4), (4, 0)]),
  ("The Tin Chapel", [(-4, 2), (1, -3), (4, -3), (4, 0), (-1, 5)]),
  ("The Ferryman’s Cottage", [(-5, -1), (-3, -4), (3, -2), (5, 2), (2, 3), (-4, 1)]),
  ("The Old Tollhouse", [(-1, -5), (1, -5), (3, -1), (3, 3), (1, 5), (-2, 2), (-3, -1)]),
  ("The Admiral’s Folly", [(-6, 1), (-4, -2), (0, -4), (3, -4), (5, -2), (4, 1), (-2, 4), (-5, 3)]),
]

pub const landmark_count = landmarks.size

const streets: List<Text> = [
  "Dogleg Lane", "Pretzel Row", "Crozier Street", "Eel Alley", "Pinchpenny Way", "Corkscrew Hill",
]

const owners: List<Text> = [
  "Beekeeper", "Clockmaker", "Hermit", "Mayor", "Poet", "Smuggler", "Twin",
]

const buildings: List<Text> = ["Cabin", "Hideaway", "Library", "Lodge", "Studio", "Villa"]

// This is the only way to read the house, and a claim in app.stet says who may.
pub fn Job.hidden_house(self) -> read Footprint { @house }

pub fn Job.allowance(self) -> Int { @par + spare_touches }

// Returns none after the largest number that there is.
pub fn job_after(number: JobNumber) -> JobNumber? {
  claim if result is some(next) { next == number + 1 } else { number == Int.max_value() }

  if number == Int.max_value() { none } else { number + 1 }
}

pub fn name_of(number: JobNumber) -> Text {
  if landmarks.get(number - 1) is some((name, _)) { return name }
  "The {owners[number % owners.size]}’s {buildings[number % buildings.size]}"
}

pub fn job_numbered(number: JobNumber) -> Job {
  street = streets[(number - 1) % streets.size]
  (name, corners) = landmarks.get(number - 1) else return invented_job(number, street)
  house = Footprint.from_corners(pegs_at(corners)) else panic("a landmark has a dent")
  Job { number, name, street, house, par: par_for(house) else panic("a landmark can't be found") }
}

fn invented_job(number: JobNumber, street: Str) -> Job {
  var rng = random.new(number)
  name = name_of(number)
  loop {
    house = invented_house(edit rng) else continue
    return Job { number, name, street, house, par: par_for(house) else continue }
  }
}

// The corners come from a band across the yard, so that it matters which way the house is turned.
fn invented_house(edit rng: random.Rng) -> Footprint? {
  angle = F64(rng.below(180)).to_radians()
  band = all_pegs().filter(peg => (F64(peg.x) * angle.cos() + F64(peg.y) * angle.sin()).abs() < 3.0)
  house = try Footprint.around(rng.sample(band, 9))
  if band.count(peg => house.covers(peg)) < 25 { return none }
  house
}
