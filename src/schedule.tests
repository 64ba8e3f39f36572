import ./helpers { at_noon, board_at_noon, hotel }
import ./plain_shifts { Morning }

const three_rooms = "room 1:; room 2:; room 3:; attendant Ana: 1 2 3"

fn projected(plan: Str, log: Str) -> Text {
  situation = at_noon(hotel(plan), log).situation
  times = situation.ready_times()
  times.map(ready => ready.map(minute => minutes.show(minute)) else "-").join(" ")
}

test "rooms are cleaned in order, and then inspected" {
  expect projected(three_rooms, "") == "12:40 13:10 13:40"
  expect projected(three_rooms, "11:50 started 2") == "13:00 12:30 13:30"
}

test "the projection uses today's pace" {
  // Ana is put at 22 + 2 minutes a room, and inspection at 8.
  log = "11:28 started 1; 11:50 started 2; 11:56 inspected 1"
  expect projected(three_rooms, log) == "12:00 12:22 12:46"
}

test "an occupied room is passed over until its guest leaves" {
  plan = "room 1 out 12:20:; room 2 out 15:00:; room 3:; room 4:; attendant Ana: 2 1 3 4"
  expect projected(plan, "") == "13:10 15:40 12:40 13:40"
}

test "whatever is overdue stays in the future" {
  expect projected("room 1 out 10:00:; attendant Ana: 1", "") == "12:50"
  expect projected(three_rooms, "08:00 started 1; 08:30 started 2") == "12:01 12:11 12:41"
}

test "a touch-up takes half as long" {
  expect projected(three_rooms, "11:00 failed 3") == "12:55 13:25 12:25"
}

test "a room that's taken, or on nobody's list, has no time" {
  expect projected("room 1:; room 2:; room 3:", "11:00 checked-in 1 Lee; 11:50 started 3")
    == "- - 12:30"
}

test "a cleaning pauses for a break, unless it ends just as that begins" {
  expect projected("{three_rooms}; break Ana: 12:45 to 13:15", "") == "12:40 13:40 14:10"
  expect projected("{three_rooms}; break Ana: 13:00 to 13:30", "") == "12:40 13:10 14:10"
  expect projected("{three_rooms}; break Ana: 11:45 to 12:15", "") == "12:55 13:25 13:55"
  expect projected("{three_rooms}; break Ana: 12:20 to 12:25; break Ana: 12:10 to 12:20", "")
    == "12:55 13:25 13:55"
}

test "after a break or as a shift starts, an attendant takes the first room that's empty by then" {
  plan = "room 1 out 12:45:; room 2:; room 3:; attendant Ana: 1 2 3"
  expect projected("{plan}; {each("shift Ana: 13:00 to 16:00", "break Ana: 12:00 to 13:00")}", "")
    == "13:40 14:10 14:40"
}

test "a room that wouldn't be finished within a shift has no time, and the next is tried" {
  expect projected("{three_rooms}; shift Ana: 8:00 to 13:30", "") == "12:40 13:10 13:40"
  expect projected("{three_rooms}; shift Ana: 8:00 to 13:29", "") == "12:40 13:10 -"
  expect projected("{three_rooms}; shift Ana: 8:00 to 12:45", "") == "12:40 - -"
  expect projected(
    "{three_rooms}; shift Ana: 8:00 to 12:45",
    "11:00 failed 3; 11:05 moved 3 to Ana",
  ) == "12:40 - 12:55"
}

test "the room in hand is finished after a shift ends, and in a minute if it's overdue" {
  expect projected("{three_rooms}; shift Ana: 8:00 to 11:55", "11:50 started 1") == "12:30 - -"
  on_a_break = "{three_rooms}; break Ana: 11:45 to 12:15"
  expect projected(on_a_break, "11:00 started 1") == "12:11 12:55 13:25"
  expect projected(on_a_break, "11:30 started 1") == "12:40 13:10 13:40"
}

test "a logged break replaces a planned one within an hour, and is otherwise 15 minutes more" {
  expect projected("{three_rooms}; break Ana: 13:00 to 13:30", "12:00 break Ana")
    == "13:10 13:40 14:10"
  expect projected("{three_rooms}; break Ana: 13:01 to 13:31", "12:00 break Ana")
    == "12:55 13:55 14:25"
  expect projected("{three_rooms}; break Ana: 11:00 to 11:20", "12:00 break Ana")
    == "13:00 13:30 14:00"
  expect projected("{three_rooms}; break Ana: 10:59 to 11:19", "12:00 break Ana")
    == "12:55 13:25 13:55"
}

test "of two planned breaks as near, the earlier is replaced, and each only once" {
  plan = "{three_rooms}; break Ana: 12:20 to 13:00; break Ana: 11:40 to 11:45"
  expect projected(plan, "12:00 break Ana") == "13:25 13:55 14:25"
  again = "12:00 break Ana; 12:00 back Ana"
  expect projected(plan, "{again}; 12:00 break Ana") == "13:20 13:50 14:20"
  expect projected(plan, "{again}; {again}; 12:00 break Ana") == "12:55 13:25 13:55"
}

test "coming back or starting a room ends a break, and leaves the later ones" {
  plan = "{three_rooms}; break Ana: 11:45 to 12:15; break Ana: 13:15 to 13:20"
  logged = each("", "11:50 break Ana")
  expect projected(plan, "{logged}; 11:55 back Ana") == "12:40 13:10 13:45"
  expect projected(plan, "{logged}; 11:55 started 1") == "12:35 13:05 13:40"
  expect projected(plan, "11:40 started 1; {logged}; 11:55 started 1 Ana")
    == if logged == "" { "12:30 13:00 13:35" } else { "12:25 12:55 13:25" }
  expect projected(plan, "11:44 back Ana; {logged}") == projected(plan, logged)
}

test "starting a room begins a shift, and doesn't lengthen it" {
  plan = "room 1 out 12:45:; room 2:; room 3:; attendant Ana: 1 2 3"
  expect projected("{plan}; shift Ana: 13:00 to 16:00", "11:50 started 2") == "13:30 12:30 13:00"
  expect projected("{plan}; shift Ana: 8:00 to 11:00", "11:50 started 2") == "- 12:30 -"
}

test "the latest off sets the end of a shift" {
  plan = three_rooms + each("", "; shift Ana: 8:00 to 12:30")
  expect projected(plan, "11:00 off Ana at 18:00; 11:30 off Ana") == "- - -"
  expect projected(plan, "11:30 off Ana at 13:00; 11:00 off Ana") == "12:40 13:10 -"
}

test "on random mornings, the timings and the times agree with a plain model" {
  var with_left_overs = 0
  for seed in 0..5000 {
    morning = Morning(seed)
    noon = board_at_noon(morning.plan, morning.log).forecast
    situation = noon.situation
    var left_over = Set<Int>()
    for who, worker in morning.workers {
      timings = situation.house.timings().filter(timing => timing.attendant == who)
      expect (seed, timings.map(timing => timing.minutes)) == (seed, morning.timings(who))

      pace = situation.pace.cleaning[who]
      finishes = morning.finishes(who, pace, worker.to)
      for (room, at) in finishes { expect (seed, noon.ready[room]) == (seed, some(at + 10)) }
      left_over.extend(worker.list.filter(room => not finishes.any(done => done.0 == room)))
      if worker.list.is_empty() { continue }

      // This is the first end of her shift that leaves nothing over.
      end = situation.end_of_list(who) else panic("she has a list")
      whole = morning.finishes(who, pace, 9999)
      expect morning.finishes(who, pace, end) == whole
      expect morning.finishes(who, pace, end - 1).size < whole.size
    }

    expect Set.of(noon.left_over.map(room => Int(room))) == left_over
    expect noon.left_over.all(room => noon.given.promised_to[room] is none)
    if not left_over.is_empty() { with_left_overs += 1 }
  }

  // Both kinds of morning are common.
  expect 500 < with_left_overs < 4500
}
