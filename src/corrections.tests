import ./board { Board }
import ./helpers { at, board_at_noon, hotel, log_text }
import ./log_file
import ./plain_days { Day }

// Returns the rooms that a check-in takes, whether it's for Ms Lee, and any slip in it.
fn check_in(details: Str) -> (List<RoomId>, Bool, Text?) {
  plan = hotel("room 10:; room 101:; guest 13:00 Ms Lee: any")
  [record] = log_file.parse(plan, log_text("12:00 checked-in {details}")).records
    else panic("it was skipped")
  :checked_in(found) = record.entry.event else panic("it isn't a check-in")
  (found.rooms, found.party == 0, slip_in(plan, found))
}

test "a check-in with a slip in it still takes the rooms that it names" {
  expect check_in(each("101+999 Ms Lee", "999+101 Ms Lee"))
    == ([1], true, "the plan has no room 999")
  expect check_in("999 Ms Lee") == ([], true, "the plan has no room 999")
  expect check_in("+ Ms Lee") == ([], true, "it names no room")
  expect check_in("101") == ([1], false, "it names no guest")
  expect check_in("10{each("+", " + ", "+ ", " +", "++")}101 Ms Lee") == ([0, 1], true, none)
  expect check_in("10 Bo + Cy") == ([0], false, none)
}

const four_in_a_row = """
  room 1:; room 2:; room 3:; room 4:; connect 1 2; connect 2 3; connect 3 4
  guest 12:00 Fam: any + any
  """

// Returns the numbers of the held rooms, and how many check-ins there are to correct.
fn held_after(log: Str) -> (List<Text>, Int) {
  noon = board_at_noon(four_in_a_row, "9:00 inspected 1; 9:00 inspected 3; 9:00 inspected 4; {log}")
  rooms: List<RoomId> = List.filled_by(4, room => room)
  held = rooms.filter(room => noon.house().rooms[room] is :held)
  (held.map(room => "{noon.plan.number(room)}"), noon.to_correct.size)
}

test "a family with one room has every ready room next door held, and no other" {
  expect held_after("{each("11:00", "19:00")} checked-in 2 fam") == (["1", "3"], 1)
  expect held_after("11:00 checked-in 3 Fam") == (["4"], 1)
  expect held_after("11:00 checked-in 2 Walker") == ([], 0)
  expect held_after("11:00 checked-in 2 Fam; 11:05 checked-in 1 Fam") == (["3"], 0)
}

test "a family's rooms are counted as it checks in, without those that were vacated" {
  expect held_after("11:00 checked-in 1+2 Fam; 11:05 vacated 1") == ([], 0)
  expect held_after("11:00 checked-in 1+2 Fam; 11:05 checked-in 2 Fam") == ([], 0)
  expect held_after("11:00 checked-in 1+2 Fam; 11:05 vacated 1; 11:10 checked-in 2 Fam")
    == (["3"], 1)
  expect held_after("11:00 checked-in 1 Fam; 11:05 checked-in 2 Fam; 11:10 vacated 2") == ([], 0)
}

fn reasons_after(log: Str) -> List<Text> {
  board_at_noon(four_in_a_row, log).to_correct.map(line => "{line.line_number}: {line.reason}")
}

test "a line is one check-in to correct, with all that's wrong with it" {
  expect reasons_after("11:00 checked-in 1 Smith; 11:05 checked-in 1+9+1 Fam") == [
    "2: the plan has no room 9, and Fam is in 1 with Smith, and Fam has only 1, and needs two rooms",
  ]
  expect reasons_after("11:00 checked-in 1 Smith; 11:00 checked-in 2; 11:05 checked-in 1+2 Fam")
    == ["2: it names no guest", "3: Fam is in 1 with Smith, and Fam is in 2 with an unnamed guest"]
}

test "a room is somebody else's until it's vacated, whoever has checked in since" {
  expect reasons_after("11:00 checked-in 1 A; 11:05 checked-in 1 B; 11:10 checked-in 1 B")
    == ["2: B is in 1 with A", "3: B is in 1 with A"]
  expect reasons_after("19:00 checked-in 1 A; 11:05 checked-in 1 B") == ["1: A is in 1 with B"]
  expect reasons_after("11:00 checked-in 1 A; 11:05 departed 1; 11:10 checked-in 1 B").size == 1
  expect reasons_after("11:00 checked-in 1 A; 11:05 vacated 1; 11:10 checked-in 1 B").is_empty()
}

test "on random days, just the right rooms are held and the right check-ins are warned of" {
  plan = hotel(plain_days.plan)
  var days_with_holds = 0
  for seed in 0..10_000 {
    day = Day(seed)
    board = Board(plan, log_file.parse(plan, day.log), at("12:00"))
    held = day.rooms.map(state => state is :held)
    expect (seed, board.house().rooms.map(status => status is :held)) == (seed, held)
    warned = board.to_correct.map(line => at(line.text.words().list()[1]) - at("11:00"))
    expect (seed, warned) == (seed, day.lines_to_correct())
    if held.has(true) { days_with_holds += 1 }
  }

  expect days_with_holds > 10
}
