import ./helpers { at_noon, hotel }

const three_rooms = "room 1:; room 2:; room 3:; attendant Ana: 1 2 3"

fn projected(plan: Str, log: Str) -> Text {
  situation = at_noon(hotel(plan), log).situation
  times = situation.ready_times()
  times.map(ready => ready.map(minute => minutes.show(minute)) else "-").join(" ")
}

test "rooms are cleaned in order, and then inspected" {
  expect projected(three_rooms, "") == "12:40 13:10 13:40"
  expect projected(three_rooms, "11:50 started 2") == "13:00 12:30 13:30"
}

test "the projection uses today's pace" {
  // Ana is put at 22 + 2 minutes a room, and inspection at 8.
  log = "11:28 started 1; 11:50 started 2; 11:56 inspected 1"
  expect projected(three_rooms, log) == "12:00 12:22 12:46"
}

test "an occupied room is passed over until its guest leaves" {
  plan = "room 1 out 12:20:; room 2 out 15:00:; room 3:; room 4:; attendant Ana: 2 1 3 4"
  expect projected(plan, "") == "13:10 15:40 12:40 13:40"
}

test "whatever is overdue stays in the future" {
  expect projected("room 1 out 10:00:; attendant Ana: 1", "") == "12:50"
  expect projected(three_rooms, "08:00 started 1; 08:30 started 2") == "12:01 12:11 12:41"
}

test "a touch-up takes half as long" {
  expect projected(three_rooms, "11:00 failed 3") == "12:55 13:25 12:25"
}

test "a room that's taken, or on nobody's list, has no time" {
  expect projected("room 1:; room 2:; room 3:", "11:00 checked-in 1 Lee; 11:50 started 3")
    == "- - 12:30"
}

test "a cleaning pauses for a break, unless it ends just as that begins" {
  expect projected("{three_rooms}; break Ana: 12:45 to 13:15", "") == "12:40 13:40 14:10"
  expect projected("{three_rooms}; break Ana: 13:00 to 13:30", "") == "12:40 13:10 14:10"
  expect projected("{three_rooms}; break Ana: 11:45 to 12:15", "") == "12:55 13:25 13:55"
  expect projected("{three_rooms}; break Ana: 12:20 to 12:25; break Ana: 12:10 to 12:20", "")
    == "12:55 13:25 13:55"
}

test "after a break or at the start of a shift, she takes the first room that's empty by then" {
  plan = "room 1 out 12:45:; room 2:; room 3:; attendant Ana: 1 2 3"
  expect projected("{plan}; {each("shift Ana: 13:00 to 16:00", "break Ana: 12:00 to 13:00")}", "")
    == "13:40 14:10 14:40"
}

test "a room that she wouldn't finish within her shift has no time, and she tries the next" {
  expect projected("{three_rooms}; shift Ana: 8:00 to 13:30", "") == "12:40 13:10 13:40"
  expect projected("{three_rooms}; shift Ana: 8:00 to 13:29", "") == "12:40 13:10 -"
  expect projected("{three_rooms}; shift Ana: 8:00 to 12:45", "") == "12:40 - -"
  expect projected(
    "{three_rooms}; shift Ana: 8:00 to 12:45",
    "11:00 failed 3; 11:05 moved 3 to Ana",
  ) == "12:40 - 12:55"
}

test "the room in hand is finished after her shift, and in a minute if it's overdue" {
  expect projected("{three_rooms}; shift Ana: 8:00 to 11:55", "11:50 started 1") == "12:30 - -"
  on_a_break = "{three_rooms}; break Ana: 11:45 to 12:15"
  expect projected(on_a_break, "11:00 started 1") == "12:11 12:55 13:25"
  expect projected(on_a_break, "11:30 started 1") == "12:40 13:10 13:40"
}
