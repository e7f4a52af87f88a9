import ./compass { notches }
import ./grid { pegs_at }

fn cottage() -> Footprint {
  Footprint.around(pegs_at([(-3, -2), (3, -2), (3, 2), (-3, 2)])) else panic("it's a rectangle")
}

test "a touch that's repeated or can't be paid for is refused" {
  var survey = Survey(cottage(), 6)
  expect survey.touch_from(90) and survey.touches_left() == 5
  expect survey.refusal(90) == :already_made and not survey.touch_from(90)
  expect survey.touch_from(91) and survey.touches_left() == 2
  expect survey.refusal(92) == :too_few_left
  expect survey.touch_from(0) and survey.touch_from(180)
  expect survey.refusal(270) == :too_few_left
}

test "any bearing can be the first touch, and the last of the allowance can be spent" {
  bearing = each(0..360)
  cost = if notches.any(notch => notch.bearing == bearing) { 1 } else { 3 }
  expect Survey(cottage(), cost - 1).refusal(bearing) == :too_few_left

  var survey = Survey(cottage(), cost)
  expect survey.touch_from(bearing) and survey.touches_left() == 0
}

test "no two bearings count as the same touch" {
  var survey = Survey(cottage(), 32 + 328 * 3)
  for bearing in 0..360 { expect survey.touch_from(bearing) }
  expect survey.touches.size == 360 and survey.touches_left() == 0
}

test "proving every corner isn't enough, while another could hide behind a wall" {
  var survey = Survey(cottage(), 20)
  for bearing in [44, 134, 224, 314, 0, 90, 180] { expect survey.touch_from(bearing) }
  expect cottage().has_same_corners(survey.proved()) and not survey.is_complete()
  expect survey.touch_from(270) and survey.is_complete()
}

test "a survey is only complete once it has found the whole house" (pegs: List<Peg>) {
  house = Footprint.around(pegs) else return
  var survey = Survey(house, 32)
  for turn in 0..32 {
    expect survey.touch_from(notches[turn * 13 % 32].bearing)
    if survey.is_complete() {
      expect house.has_same_corners(survey.proved())
      return
    }
  }
}

test "a survey is complete as soon as each corner has a flag and no peg is left outside" (
  pegs: List<Peg>,
) {
  house = Footprint.around(pegs) else return
  var survey = Survey(house, 32)
  for turn in 0..32 {
    expect survey.touch_from(notches[turn * 13 % 32].bearing)
    is_found =
      house.has_same_corners(survey.proved()) and survey.possible().all(peg => house.covers(peg))

    expect survey.is_complete() == is_found
  }
}
