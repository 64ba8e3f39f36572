// Random mornings as the text of a log, and a plain model of what each leaves behind. The model
// uses none of the program's code.
import random

// Rooms 1 and 2 connect, and 1 to 3 were slept in. Room 6 is on no list.
pub const plan = """
  room 1 out 11:00: king; room 2 out 12:30: twin; room 3 out 11:00: king
  room 4: twin; room 5: king; room 6: twin
  connect 1 2; attendant Ana: 1 2 3; attendant Bo: 4 5
  guest 11:30 Lee: any; guest 12:10 Kim: king; guest 12:10 Ray: any; guest 13:00 Fam: king + twin
  """

pub const guests: List<(Text, Int)> = [("Lee", 690), ("Kim", 730), ("Ray", 730), ("Fam", 780)]

pub type State = slept_in | empty | passed | held | let

pub data Day {
  log: Text = "",
  rooms: List<State> = [:slept_in, :slept_in, :slept_in, :empty, :empty, :empty],
  arrived: Set<Text> = Set(),
  housed: Set<Text> = Set(),
  // For each room, everybody who has checked in since it was last vacated.
  names: List<Set<Text>> = List.filled(6, Set()),
  // The minutes of the check-ins to an unknown room or to somebody else's, and of those that left
  // Fam with one room.
  slips: Set<Int> = Set(),
  halves: Set<Int> = Set(),
}

// The lines are out of order, and some are undone or have a slip in them.
pub fn Day.new(seed: Int) -> Day {
  var rng = random.new(seed), day = Day {}, lines = List<Text>()
  for minute in 0..rng.below(25) {
    var next = copy day
    line = "2027-06-01 11:{minute.zero_pad(2)} {next.step(minute, edit rng)}\n"
    if rng.below(8) == 0 {
      lines.push("{line}undo {line}")
    } else {
      lines.push(line)
      day = next
    }
  }

  rng.shuffle(edit lines)
  Day { ..day, log: lines.join("") }
}

pub fn Day.lines_to_correct(self) -> List<Int> { @slips.union(@halves).keys().sorted() }

fn Day.step(edit self, minute: Int, edit rng: random.Rng) -> Text {
  (room, guest) = (rng.below(6), guests[rng.below(4)].0)
  is_empty = @rooms[room] is :empty | :passed | :held
  match rng.below(15) {
    0..=1 => {
      if @rooms[room] is not :let { @rooms[room] = :empty }
      "departed {room + 1}"
    }
    2 => {
      @rooms[room] = :empty
      @names[room] = Set()
      "vacated {room + 1}"
    }
    3..=4 => {
      if @rooms[room] is not :let { @rooms[room] = :empty }
      "started {room + 1}"
    }
    5..=9 => {
      if is_empty { @rooms[room] = :passed }
      "inspected {room + 1}"
    }
    10 => {
      if is_empty { @rooms[room] = :empty }
      "failed {room + 1}"
    }
    11 => {
      @arrived.add(guest)
      "arrived {guest}"
    }
    12 => {
      if @rooms[room] is not :let { @rooms[room] = :slept_in }
      "leaving {room + 1} at {11 + rng.below(3)}:30"
    }
    else => @check_in(minute, room, [guest, guest, "Fam", "Walker"][rng.below(4)], edit rng)
  }
}

fn Day.check_in(edit self, minute: Int, room: Int, name: Str, edit rng: random.Rng) -> Text {
  (numbers, rooms): (Text, List<Int>) = match rng.below(5) {
    0 => ("999+{room + 1}", [room])
    1 => ("{room + 1} + 2", [room, 1])
    2 => ("999", [])
    else => ("{room + 1}", [room])
  }

  if numbers.contains("999") { @slips.add(minute) }
  for taken in rooms {
    if @names[taken].any(other => other != name) { @slips.add(minute) }
    @rooms[taken] = :let
    @names[taken].add(name)
  }

  if rooms.is_empty() { @arrived.add(name) } else { @housed.add(name) }
  if name == "Fam" { @count_family_rooms(minute) }
  "checked-in {numbers} {name}"
}

fn Day.count_family_rooms(edit self, minute: Int) {
  count = @names.count(names => names.has("Fam"))
  if count > 1 { @halves = Set() }
  if count != 1 { return }
  @halves.add(minute)
  for (own, next_door) in [(0, 1), (1, 0)] {
    if @names[own].has("Fam") and @rooms[next_door] is :passed { @rooms[next_door] = :held }
  }
}
