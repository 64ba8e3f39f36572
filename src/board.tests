import random
import ./helpers { at, board_at_noon, hotel, log_text }
import ./plain_days { Day }

const three_rooms = "room 11:; room A-2:; room 30:; guest 12:00 X: any; guest 12:00 Y: any"

// Each of these means that room A-2 mustn't be let.
const withdrawals = [
  "failed A-2",
  "started A-2",
  "departed a-2",
  "vacated A-2",
  "leaving A-2 at 14:00",
  "checked-in A-2 Smith",
  "checked-in 99 + A-2 Smiths",
]

// Spoils a line as a typist or a full disk might, but leaves its room's number in it.
fn spoiled(line: Str, edit rng: random.Rng) -> Text {
  var words = line.words().map(word => "{word}")
  for _ in 0..rng.below(3) {
    place = rng.below(words.size)
    is_room = words[place].lower_ascii().contains("a-2")
    match rng.below(5) {
      0 => words.insert(place + 1, ["again", "room", "and", "99"][rng.below(4)])
      1 => words[place] = words[place].upper_ascii()
      2 => words.swap(place, rng.below(words.size))
      3 if not is_room => _ = words.remove(place)
      else => words[place].add([",", ".", ":", "/99"][rng.below(4)])
    }
  }

  words.join(" ") + ["\n", "\n", "", " [cut off]\n"][rng.below(4)]
}

fn board_after(log: Str) -> Board {
  plan = hotel(three_rooms)
  morning = log_text("10:00 inspected A-2; 9:00 inspected 11; 9:00 inspected 30")
  Board(plan, log_file.parse(plan, morning + log), at("12:00"))
}

fn Board.ready_rooms(self) -> List<Bool> { @house().rooms.map(status => status is :ready(_)) }

test "however a line that withdraws a room is spoiled, just that room is withdrawn" {
  var rng = random.new(1)
  for _ in 0..2000 {
    line = spoiled("2027-06-01 11:30 {withdrawals[rng.below(withdrawals.size)]}", edit rng)
    board = board_after(line)
    expect (line, board.ready_rooms()) == (line, [true, false, true])
    expect board.forecast.given.promised_to[1] is none
  }
}

test "a late checkout counts at once, even with its two times swapped" {
  board = board_after(log_text("14:00 leaving A-2 at 11:30"))
  expect board.house().rooms[1] == :occupied(at("11:30")) and board.skipped.is_empty()
}

test "a held room is ready again once it's inspected, unless the bad line is dated later" {
  (line, is_ready) = each(
    ("2027-06-01 11:30 failed A-2 hair", true),
    ("2026-06-01 11:30 failed A-2", true),
    ("failed A-2", true),
    ("2027-06-01 11:50 failed A-2 hair", false),
    ("2027-06-01 13:00 failed A-2 hair", false),
  )
  expect board_after("{line}\n").house().rooms[1] == :held
  expect board_after("{line}\n{log_text("11:40 inspected A-2")}").ready_rooms()
    == [true, is_ready, true]
}

// A line about room 11 or 30. One that's bad can't be read, and may have no usable time.
data Note { room: RoomId, is_bad: Bool, time: Minute? }

fn is_left_ready(notes: [Note]) -> Bool {
  latest =
    notes.filter(note => not note.is_bad).filter_map(note => note.time).max() else return false
  place = notes.find_where(note => note.time == latest) else panic("it's one of them")
  not notes[place..].any(note => note.is_bad)
    and not notes.any(note => note.is_bad and note.time is some(time) and time > latest)
}

test "a room is ready just when no bad line is below its latest inspection, or dated after it" {
  plan = hotel(three_rooms)
  var rng = random.new(1)
  for _ in 0..2000 {
    // The times are all different, and in any order.
    notes = rng.sample(List.filled_by(24, half_hours => 30 * half_hours), 6).map(time => {
      is_bad = rng.below(3) == 0
      Note {
        room: [0, 2][rng.below(2)],
        is_bad,
        time: if is_bad and rng.below(3) == 0 { none } else { time },
      }
    })

    log = notes
      .map(note => {
        clock = note.time.map(time => minutes.show(time)) else "noonish"
        "{clock} {if note.is_bad { "PM failed" } else { "inspected" }} {plan.number(note.room)}"
      })
      .join(";")

    expected = List.filled_by(3, room => is_left_ready(notes.filter(note => note.room == room)))
    expect (log, board_at_noon(three_rooms, log).ready_rooms()) == (log, expected)
  }
}

test "a room isn't held for a longer number, or for an expected guest's name" {
  expect board_after(log_text("11:30 failed 110 A-22 130")).ready_rooms() == [true, true, true]
  noon = board_at_noon(
    "room 1:; room 2:; guest 12:00 Party of 2: any",
    "11:00 inspected 2; 11:30 checked-in 1 Party of 2",
  )
  expect noon.ready_rooms() == [false, true] and noon.to_correct.is_empty()
}

test "a failure with tomorrow's date isn't taken for a day-long cleaning" {
  plan = hotel("room 1:; attendant Ana: 1; guest 12:00 Lee: any")
  log = log_text("11:30 started 1") + "2027-06-02 11:55 failed 1\n"
  expect Board(plan, log_file.parse(plan, log), at("12:00")).forecast.waits == [25]
}

test "no line that's dated later than now changes the pace" (seed: Int) {
  (plan, log) = (hotel(plain_days.plan), Day(seed).log)
  before = Board(plan, log_file.parse(plan, log), at("12:00"))
  for event in [
    "departed", "vacated", "started", "inspected", "failed", "checked-in", "leaving", "unreadable",
  ] {
    rest = if event == "leaving" { " at 20:00" } else { "" }
    later = List.filled_by(6, room => log_text("19:00 {event} {room + 1}{rest}")).join("")
    after = Board(plan, log_file.parse(plan, log + later), at("12:00"))
    expect after.forecast.situation.pace == before.forecast.situation.pace
  }
}

test "on random days, just the right rooms are held and the right check-ins are warned of" {
  plan = hotel(plain_days.plan)
  var days_with_holds = 0
  for seed in 0..10_000 {
    day = Day(seed)
    board = Board(plan, log_file.parse(plan, day.log), at("12:00"))
    held = day.rooms.map(state => state is :held)
    expect (seed, board.house().rooms.map(status => status is :held)) == (seed, held)
    warned = board.to_correct.map(line => at(line.text.words().list()[1]) - at("11:00"))
    expect (seed, warned) == (seed, day.lines_to_correct())
    if held.has(true) { days_with_holds += 1 }
  }

  expect days_with_holds > 10
}

const four_in_a_row = """
  room 1:; room 2:; room 3:; room 4:; connect 1 2; connect 2 3; connect 3 4
  guest 12:00 Fam: any + any
  """

// Returns the numbers of the held rooms, and how many check-ins there are to correct.
fn held_after(log: Str) -> (List<Text>, Int) {
  noon = board_at_noon(four_in_a_row, "9:00 inspected 1; 9:00 inspected 3; 9:00 inspected 4; {log}")
  rooms: List<RoomId> = List.filled_by(4, room => room)
  held = rooms.filter(room => noon.house().rooms[room] is :held)
  (held.map(room => "{noon.plan.number(room)}"), noon.to_correct.size)
}

test "a family with one room has every ready room next door held, and no other" {
  expect held_after("{each("11:00", "19:00")} checked-in 2 fam") == (["1", "3"], 1)
  expect held_after("11:00 checked-in 3 Fam") == (["4"], 1)
  expect held_after("11:00 checked-in 2 Walker") == ([], 0)
  expect held_after("11:00 checked-in 2 Fam; 11:05 checked-in 1 Fam") == (["3"], 0)
}

test "a family's rooms are counted as it checks in, without those that were vacated" {
  expect held_after("11:00 checked-in 1+2 Fam; 11:05 vacated 1") == ([], 0)
  expect held_after("11:00 checked-in 1+2 Fam; 11:05 checked-in 2 Fam") == ([], 0)
  expect held_after("11:00 checked-in 1+2 Fam; 11:05 vacated 1; 11:10 checked-in 2 Fam")
    == (["3"], 1)
  expect held_after("11:00 checked-in 1 Fam; 11:05 checked-in 2 Fam; 11:10 vacated 2") == ([], 0)
}

fn reasons_after(log: Str) -> List<Text> {
  board_at_noon(four_in_a_row, log).to_correct.map(line => "{line.line_number}: {line.reason}")
}

test "a line is one check-in to correct, with all that's wrong with it" {
  expect reasons_after("11:00 checked-in 1 Smith; 11:05 checked-in 1+9+1 Fam") == [
    "2: the plan has no room 9, and Fam is in 1 with Smith, and Fam has only 1, and needs two rooms",
  ]
  expect reasons_after("11:00 checked-in 1 Smith; 11:00 checked-in 2; 11:05 checked-in 1+2 Fam")
    == ["2: it names no guest", "3: Fam is in 1 with Smith, and Fam is in 2 with an unnamed guest"]
}

test "a room is somebody else's until it's vacated, whoever has checked in since" {
  expect reasons_after("11:00 checked-in 1 A; 11:05 checked-in 1 B; 11:10 checked-in 1 B")
    == ["2: B is in 1 with A", "3: B is in 1 with A"]
  expect reasons_after("19:00 checked-in 1 A; 11:05 checked-in 1 B") == ["1: A is in 1 with B"]
  expect reasons_after("11:00 checked-in 1 A; 11:05 departed 1; 11:10 checked-in 1 B").size == 1
  expect reasons_after("11:00 checked-in 1 A; 11:05 vacated 1; 11:10 checked-in 1 B").is_empty()
}

test "a break is skipped during a logged one, and only then" {
  noon = board_at_noon(
    "attendant Ana:; break Ana: 11:00 to 11:30",
    "11:10 break Ana; 11:39 break Ana; 11:40 break Ana; 11:45 back Ana; 11:45 back Ana",
  )
  expect noon.skipped.map(line => "{line.line_number}: {line.reason}")
    == ["2: that attendant is already on a logged break"]
}
