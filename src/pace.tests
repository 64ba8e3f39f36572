import ./helpers { at_noon, hotel }

// Only the first of two attendants has been timed.
fn pace_after(lengths: [Int], delays: [Int]) -> Pace {
  learn(
    hotel("attendant Ana:; attendant Bo:"),
    lengths.map(minutes => Timing { attendant: 0, minutes, ended: 720 }),
    delays.map(minutes => Delay { minutes, ended: 720 }),
    720,
  )
}

test "the day starts from the plan's figures" {
  expect pace_after([], []) == Pace { overall: 30, cleaning: [30, 30], inspection: 10 }
}

test "one timing moves its attendant's pace more than the others'" {
  expect pace_after([42], [4]) == Pace { overall: 36, cleaning: [39, 36], inspection: 7 }
}

test "a few timings outweigh the plan, and a lunch break doesn't" {
  expect pace_after([20, 75, 21, 20, 22], []).cleaning == [22, 22]
}

// Returns the minutes of each timing, and Ana's pace.
fn timed(breaks: Str, log: Str) -> (List<Int>, Int) {
  noon = at_noon(hotel("room 1:; room 2:; attendant Ana: 1 2; {breaks}"), log).situation
  (noon.house.timings().map(timing => timing.minutes), noon.pace.cleaning[0])
}

const lunch = "break Ana: 11:00 to 11:30"

test "minutes on a break don't count in a timing" {
  expect timed("", "10:50 started 1; 11:50 started 2") == ([60], 53)
  expect timed(lunch, "10:50 started 1; 11:50 started 2") == ([30], 30)
  expect timed(lunch, "10:50 started 1; 11:10 inspected 1").0 == [10]
  expect timed("", "10:50 started 1; 11:00 break Ana; 11:50 started 2").0 == [45]
  expect timed(lunch, "10:50 started 1; 11:20 back Ana; 11:50 started 2").0 == [40]
}

test "a minute that's in two breaks is taken out once" {
  expect timed(
    "{lunch}; break Ana: 10:30 to 10:50",
    "10:20 started 1; 10:45 break Ana; 11:50 started 2",
  ).0 == [45]
}

test "a cleaning that was all break gives no timing" {
  expect timed("", "11:00 started 1; 11:00 break Ana; 11:10 started 2") == ([], 30)
}

test "a planned break that's taken later doesn't shorten an earlier timing" {
  expect timed(lunch, "10:50 started 1; 11:35 started 2; 11:40 break Ana").0 == [45]
}
