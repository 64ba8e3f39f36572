import random
import ./board { Board }
import ./helpers { at, board_at_noon, hotel, log_text }
import ./minutes

const three_rooms = "room 11:; room A-2:; room 30:; guest 12:00 X: any; guest 12:00 Y: any"

// Each of these means that room A-2 mustn't be let.
const withdrawals = [
  "failed A-2",
  "started A-2",
  "departed a-2",
  "vacated A-2",
  "leaving A-2 at 14:00",
  "checked-in A-2 Smith",
  "checked-in 99 + A-2 Smiths",
]

// Spoils a line as a typist or a full disk might, but leaves its room's number in it.
fn spoiled(line: Str, edit rng: random.Rng) -> Text {
  var words = line.words().map(word => "{word}")
  for _ in 0..rng.below(3) {
    place = rng.below(words.size)
    is_room = words[place].lower_ascii().contains("a-2")
    match rng.below(5) {
      0 => words.insert(place + 1, ["again", "room", "and", "99"][rng.below(4)])
      1 => words[place] = words[place].upper_ascii()
      2 => words.swap(place, rng.below(words.size))
      3 if not is_room => _ = words.remove(place)
      else => words[place].add([",", ".", ":", "/99"][rng.below(4)])
    }
  }

  words.join(" ") + ["\n", "\n", "", " [cut off]\n"][rng.below(4)]
}

fn board_after(log: Str) -> Board {
  plan = hotel(three_rooms)
  morning = log_text("10:00 inspected A-2; 9:00 inspected 11; 9:00 inspected 30")
  Board(plan, log_file.parse(plan, morning + log), at("12:00"))
}

fn Board.ready_rooms(self) -> List<Bool> { @house().rooms.map(status => status is :ready(_)) }

test "however a line that withdraws a room is spoiled, just that room is withdrawn" {
  var rng = random.new(1)
  for _ in 0..2000 {
    line = spoiled("2027-06-01 11:30 {withdrawals[rng.below(withdrawals.size)]}", edit rng)
    board = board_after(line)
    expect (line, board.ready_rooms()) == (line, [true, false, true])
    expect board.forecast.given.promised_to[1] is none
  }
}

test "a held room is ready again once it's inspected, unless the bad line is dated later" {
  (line, is_ready) = each(
    ("2027-06-01 11:30 failed A-2 hair", true),
    ("2026-06-01 11:30 failed A-2", true),
    ("failed A-2", true),
    ("2027-06-01 11:50 failed A-2 hair", false),
    ("2027-06-01 13:00 failed A-2 hair", false),
  )
  expect board_after("{line}\n").house().rooms[1] == :held
  expect board_after("{line}\n{log_text("11:40 inspected A-2")}").ready_rooms()
    == [true, is_ready, true]
}

test "a room isn't held for a longer number, or for an expected guest's name" {
  expect board_after(log_text("11:30 failed 110 A-22 130")).ready_rooms() == [true, true, true]
  noon = board_at_noon(
    "room 1:; room 2:; guest 12:00 Party of 2: any",
    "11:00 inspected 2; 11:30 checked-in 1 Party of 2",
  )
  expect noon.ready_rooms() == [false, true] and noon.to_correct.is_empty()
}

// A line about room 11 or 30. One that's bad can't be read, and may have no usable time.
data Note { room: RoomId, is_bad: Bool, time: Minute? }

fn is_left_ready(notes: [Note]) -> Bool {
  latest =
    notes.filter(note => not note.is_bad).filter_map(note => note.time).max() else return false
  place = notes.find_where(note => note.time == latest) else panic("it's one of them")
  not notes[place..].any(note => note.is_bad)
    and not notes.any(note => note.is_bad and note.time is some(time) and time > latest)
}

test "a room is ready just when no bad line is below its latest inspection, or dated after it" {
  plan = hotel(three_rooms)
  var rng = random.new(1)
  for _ in 0..2000 {
    // The times are all different, and in any order.
    notes = rng.sample(List.filled_by(24, half_hours => 30 * half_hours), 6).map(time => {
      is_bad = rng.below(3) == 0
      Note {
        room: [0, 2][rng.below(2)],
        is_bad,
        time: if is_bad and rng.below(3) == 0 { none } else { time },
      }
    })

    log = notes
      .map(note => {
        clock = note.time.map(time => minutes.show(time)) else "noonish"
        "{clock} {if note.is_bad { "PM failed" } else { "inspected" }} {plan.number(note.room)}"
      })
      .join(";")

    expected = List.filled_by(3, room => is_left_ready(notes.filter(note => note.room == room)))
    expect (log, board_at_noon(three_rooms, log).ready_rooms()) == (log, expected)
  }
}
