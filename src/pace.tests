import ./plan_file

// Only the first of two attendants has been timed.
fn pace_after(lengths: [Int], delays: [Int]) -> Pace {
  hotel = plan_file.parse("day 2027-01-08\nattendant Ana:\nattendant Bo:")
  learn(
    hotel,
    lengths.map(minutes => Timing { attendant: 0, minutes, ended: 720 }),
    delays.map(minutes => Delay { minutes, ended: 720 }),
    720,
  )
}

test "the day starts from the plan's figures" {
  expect pace_after([], []) == Pace { overall: 30, cleaning: [30, 30], inspection: 10 }
}

test "one timing moves its attendant's pace more than the others'" {
  expect pace_after([42], [4]) == Pace { overall: 36, cleaning: [39, 36], inspection: 7 }
}

test "a few timings outweigh the plan, and a lunch break doesn't" {
  expect pace_after([20, 75, 21, 20, 22], []).cleaning == [22, 22]
}
