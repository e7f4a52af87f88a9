test "the foreman can find every landmark" {
  job = job_numbered(each(1..=landmark_count))
  expect job.house.corners.size < job.par <= 3 * job.house.corners.size
}

test "the landmarks keep the pars that saved stars were earned against" {
  expect [1, 2, 3, 4, 5, 6].map(number => job_numbered(number).par) == [9, 9, 13, 16, 12, 14]
}

test "an invented job is the same each time, and differs from the next" {
  number = each(7, 8, 9, 1000)
  expect job_numbered(number) == job_numbered(number)
  expect job_numbered(number).house != job_numbered(number + 1).house
}
