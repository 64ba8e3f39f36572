import ./helpers { at_noon, hotel }

const three_rooms = "room 1:; room 2:; room 3:; attendant Ana: 1 2 3"

fn projected(plan: Str, log: Str) -> Text {
  situation = at_noon(hotel(plan), log).situation
  times = situation.ready_times()
  times.map(ready => ready.map(minute => minutes.show(minute)) else "-").join(" ")
}

test "rooms are cleaned in order, and then inspected" {
  expect projected(three_rooms, "") == "12:40 13:10 13:40"
  expect projected(three_rooms, "11:50 started 2") == "13:00 12:30 13:30"
}

test "the projection uses today's pace" {
  // Ana is put at 22 + 2 minutes a room, and inspection at 8.
  log = "11:28 started 1; 11:50 started 2; 11:56 inspected 1"
  expect projected(three_rooms, log) == "12:00 12:22 12:46"
}

test "an occupied room is passed over until its guest leaves" {
  plan = "room 1 out 12:20:; room 2 out 15:00:; room 3:; room 4:; attendant Ana: 2 1 3 4"
  expect projected(plan, "") == "13:10 15:40 12:40 13:40"
}

test "whatever is overdue stays in the future" {
  expect projected("room 1 out 10:00:; attendant Ana: 1", "") == "12:50"
  expect projected(three_rooms, "08:00 started 1; 08:30 started 2") == "12:01 12:11 12:41"
}

test "a touch-up takes half as long" {
  expect projected(three_rooms, "11:00 failed 3") == "12:55 13:25 12:25"
}

test "a room that's taken, or on nobody's list, has no time" {
  expect projected("room 1:; room 2:; room 3:", "11:00 checked-in 1 Lee; 11:50 started 3")
    == "- - 12:30"
}
