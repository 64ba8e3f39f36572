// Reads the log's text, and words new lines for it. README.md describes the format.
import time
import ./house { CheckIn, Entry, Event }
import ./minutes
import ./plan { AttendantId, Plan, RoomId }
import ./rota { Move }

// This ends a line that its writer left unfinished. `inspected 10` may have been `inspected 101`.
const cut_off_mark = " [cut off]"

pub data Record { line_number: Int, entry: Entry }

pub data Warning { line_number: Int, text: Text, reason: Text }

// The records are in order of time, without those that were undone.
pub data Journal { records: List<Record> = [], skipped: List<Warning> = [] }

type Unreadable { reason: Text }

// A bad line is set aside, so that one slip at the desk doesn't stop the board.
pub fn parse(plan: Plan, text: Str) -> Journal {
  var journal = Journal {}
  lines = text.trim_prefix("\u{feff}").lines()
  for index, raw_line in lines {
    (line, line_number) = (raw_line.trim(), index + 1)
    if line.is_empty() or line.starts_with("#") { continue }
    {
      if line_number == lines.size and not text.ends_with("\n") {
        fail Unreadable { reason: "it doesn't end in a newline yet" }
      }

      journal.add_line(plan, line, line_number)
    } catch unreadable {
      journal.skipped.push(Warning { line_number, text: line, reason: unreadable.reason })
    }
  }

  journal.records.sort_by(record => record.entry.at)
  journal
}

fn Journal.add_line(edit self, plan: Plan, line: Str, line_number: Int) {
  if line.ends_with(cut_off_mark) { fail Unreadable { reason: "it was never finished" } }
  if line.strip_prefix("undo ") is some(original) {
    entry = parse_entry(plan, original)
    at = @records.find_last_where(record => record.entry == entry)
      else fail Unreadable { reason: "there's no such line to undo" }
    _ = @records.remove(at)
  } else {
    @records.push(Record { line_number, entry: parse_entry(plan, line) })
  }
}

fn parse_entry(plan: Plan, line: Str) -> Entry {
  words = line.words().list()
  if words is [day, clock, ..]
      and time.Date.parse(day) is some(date)
      and minutes.parse_time_of_day(clock) is some(minute) {
    if date.is_before(plan.day) {
      fail Unreadable { reason: "it's from before the plan's day" }
    }

    return Entry {
      at: minutes.on_date(plan.day, date, minute),
      event: parse_event(plan, words[2..]),
    }
  }

  fail Unreadable { reason: "it doesn't begin with a date and a time" }
}

fn parse_event(plan: Plan, words: [Str]) -> Event {
  match words {
    ["departed", room] => :departed(known_room(plan, room))
    ["started", room] => :started(known_room(plan, room), none)
    ["started", room, ..] => :started(known_room(plan, room), known_attendant(plan, words[2..]))
    ["inspected", room] => :inspected(known_room(plan, room))
    ["failed", room] => :failed(known_room(plan, room))
    ["arrived", _, ..] => {
      name = words[1..].join(" ")
      :arrived(plan.find_party(name) else fail Unreadable { reason: "{name} isn't expected" })
    }
    ["checked-in", _, ..] => :checked_in(parse_check_in(plan, words[1..]))
    ["moved", _, ..] => {
      :moved(words[1..].split_where(word => word == "+").map(move => parse_move(plan, move)))
    }
    else => fail Unreadable { reason: "it isn't an event that the board knows" }
  }
}

// This can't fail, since setting the line aside would offer its rooms to somebody else.
fn parse_check_in(plan: Plan, words: [Str]) -> CheckIn {
  name_start = count_room_words(plan, words)
  listed = words[..name_start].join("")
  numbers = listed.split('+').filter(number => not number.is_empty())
  name = words[name_start..].join(" ")
  CheckIn {
    rooms: numbers.filter_map(number => plan.find_room(number)),
    unknown_rooms: numbers
      .filter(number => plan.find_room(number) is none)
      .map(number => "{number}"),
    party: plan.find_party(name),
    name,
  }
}

// The + between rooms may have spaces around it, unless it begins a guest's name.
fn count_room_words(plan: Plan, words: [Str]) -> Size {
  for count in 1..words.size {
    is_joined = words[count - 1].ends_with("+") or words[count].starts_with("+")
    if not is_joined or plan.find_party(words[count..].join(" ")) is not none { return count }
  }

  words.size
}

// Says what's wrong with an event that's believed all the same.
pub fn doubt(event: Event) -> Text? {
  :checked_in(check_in) = event else return none
  if check_in.unknown_rooms.first() is some(number) { return "the plan has no room {number}" }
  if check_in.rooms.is_empty() { return "it names no room" }
  if check_in.name.is_empty() { "it names no guest" } else { none }
}

fn parse_move(plan: Plan, words: [Str]) -> Move {
  place: rota.Place = match words {
    [_, "before", next] => :before(known_room(plan, next))
    [_, "to", _, ..] => :end_of(known_attendant(plan, words[2..]))
    else => fail Unreadable { reason: "expected `moved 204 before 201` or `moved 204 to Maria`" }
  }

  Move { room: known_room(plan, words[0]), place }
}

fn known_room(plan: Plan, number: Str) -> RoomId {
  plan.find_room(number) else fail Unreadable { reason: "the plan has no room {number}" }
}

fn known_attendant(plan: Plan, words: [Str]) -> AttendantId {
  name = words.join(" ")
  plan.find_attendant(name) else fail Unreadable { reason: "the plan has no attendant {name}" }
}

pub fn line(plan: Plan, entry: Entry) -> Text {
  "{minutes.stamp(plan.day, entry.at)} {describe(plan, entry.event)}"
}

pub fn undo_line(original: Str) -> Text { "undo {original}" }

// Returns what to add to a log so that it ends with this line.
pub fn continuation(log: Str, next_line: Str) -> Text {
  is_whole = log.is_empty() or log.ends_with("\n")
  if is_whole { "{next_line}\n" } else { "{cut_off_mark}\n{next_line}\n" }
}

pub fn describe(plan: Plan, event: Event) -> Text {
  match event {
    :departed(room) => "departed {plan.number(room)}"
    :started(room, none) => "started {plan.number(room)}"
    :started(room, some(by)) => "started {plan.number(room)} {plan.attendants[by].name}"
    :inspected(room) => "inspected {plan.number(room)}"
    :failed(room) => "failed {plan.number(room)}"
    :arrived(party) => "arrived {plan.parties[party].name}"
    :checked_in(check_in) => describe_check_in(plan, check_in)
    :moved(moves) => "moved {moves.map(move => describe_move(plan, move)).join(" + ")}"
  }
}

fn describe_check_in(plan: Plan, check_in: CheckIn) -> Text {
  numbers = check_in.rooms.map(room => plan.rooms[room].number) + check_in.unknown_rooms
  "checked-in {numbers.join("+")} {check_in.name}".trim_end()
}

fn describe_move(plan: Plan, move: Move) -> Text {
  match move.place {
    :before(next) => "{plan.number(move.room)} before {plan.number(next)}"
    :end_of(attendant) => "{plan.number(move.room)} to {plan.attendants[attendant].name}"
  }
}
