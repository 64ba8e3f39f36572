// Reads a plan. README.md describes the format.
import time
import unicode
import ./minutes { Minute, Span }
import ./plan { Attendant, AttendantId, Features, Need, Party, Plan, Room, RoomId }

pub data Mistake { message: Text }

// A plan with a mistake is refused whole, since skipping a line could hide a guest.
pub fn parse(text: Str) -> Plan {
  var found: Plan? = none
  for index, raw_line in text.trim_prefix("\u{feff}").lines() {
    line = raw_line.trim()
    if line.is_empty() or line.starts_with("#") { continue }
    {
      if edit found is some(plan) { add_line(edit plan, line) } else { found = begin(line) }
    } catch mistake {
      fail Mistake { message: "line {index + 1}: {mistake.message}" }
    }
  }

  found else fail Mistake { message: "it's empty" }
}

fn begin(line: Str) -> Plan {
  if line.words().list() is ["day", date] and time.Date.parse(date) is some(day) {
    return Plan { day }
  }

  fail Mistake { message: "a plan begins with its date, as in `day 2027-01-08`" }
}

fn add_line(edit plan: Plan, line: Str) {
  // The colon in a time has no space after it.
  (head, tail) = line.trim_suffix(":").cut_text(": ")
  words = head.words().list()
  details = tail else ""
  match words {
    ["room", number] => add_room(edit plan, number, none, details)
    ["room", number, "out", due] => add_room(edit plan, number, parse_time(due), details)
    ["connect", a, b] if tail is none => add_door(edit plan, a, b)
    ["attendant", _, ..] if line.has(':') => add_attendant(edit plan, words[1..].join(" "), details)
    ["shift", _, ..] if tail is not none => add_shift(edit plan, words[1..].join(" "), details)
    ["break", _, ..] if tail is not none => add_break(edit plan, words[1..].join(" "), details)
    ["guest", expected, _, ..] => add_party(edit plan, words[2..].join(" "), expected, details)
    ["cleaning", length] if tail is none => plan.cleaning_minutes = parse_length(length)
    ["inspection", length] if tail is none => plan.inspection_minutes = parse_length(length)
    else => fail Mistake { message: "expected {expected_form(words.first() else "")}" }
  }
}

table expected_form(keyword: Str) -> Str {
  "room"       => "`room 101: king` or `room 101 out 11:00: king`"
  "connect"    => "`connect 101 102`"
  "attendant"  => "`attendant Maria: 101 102`"
  "shift"      => "`shift Maria: 08:00 to 16:00`"
  "break"      => "`break Maria: 12:30 to 13:00`"
  "guest"      => "`guest 14:00 Ms Lee: king`"
  "cleaning"   => "`cleaning 30`"
  "inspection" => "`inspection 10`"
  else         => "room, connect, attendant, shift, break, guest, cleaning or inspection"
}

fn add_room(edit plan: Plan, number: Str, due_out: Minute?, features: Str) {
  check_name(number)
  if plan.find_room(number) is not none { fail listed_twice("room {number}") }
  plan.rooms.push(Room { number, features: parse_features(features), due_out })
}

fn add_door(edit plan: Plan, a: Str, b: Str) {
  door = (known_room(plan, a), known_room(plan, b))
  if door.0 == door.1 { fail Mistake { message: "room {a} can't connect to itself" } }
  if not plan.doors.has((door.1, door.0)) { plan.doors.push_unique(door) }
}

fn add_attendant(edit plan: Plan, name: Str, numbers: Str) {
  check_name(name)
  if plan.find_attendant(name) is not none { fail listed_twice(name) }
  var rooms = List<RoomId>()
  for number in numbers.words() {
    room = known_room(plan, number)
    if rooms.has(room) or plan.attendants.any(other => other.rooms.has(room)) {
      fail listed_twice("room {number}")
    }

    rooms.push(room)
  }

  plan.attendants.push(Attendant { name, rooms })
}

fn add_shift(edit plan: Plan, name: Str, times: Str) {
  id = known_attendant(plan, name)
  edit attendant = plan.attendants[id]
  if attendant.shift is not none { fail listed_twice("{name}'s shift") }
  attendant.shift = parse_span(times)
}

fn add_break(edit plan: Plan, name: Str, times: Str) {
  (id, span) = (known_attendant(plan, name), parse_span(times))
  edit breaks = plan.attendants[id].breaks
  if breaks.first_where(other => other.overlaps(span)) is some(other) {
    fail Mistake { message: "{name} already has a break from {other.describe()}" }
  }

  breaks.push(span)
}

fn add_party(edit plan: Plan, name: Str, expected: Str, need: Str) {
  if plan.find_party(name) is not none { fail listed_twice(name) }
  plan.parties.push(Party { name, expected: parse_time(expected), need: parse_need(need) })
}

fn parse_need(text: Str) -> Need {
  rooms = text.split('+').list()
  if rooms.any(room => room.is_blank()) {
    fail Mistake { message: "say what the guest needs, as in `: any`, `: king` or `: king + twin`" }
  }

  match rooms {
    [only] => Need { first: parse_features(only) }
    [first, second] => Need { first: parse_features(first), second: parse_features(second) }
    else => fail Mistake { message: "a party has one room, or two that connect" }
  }
}

fn parse_features(text: Str) -> Features {
  spaced = text.replace(",", " ")
  spaced.words().map(word => unicode.lower(word)).filter(word => word != "any")
}

// The log puts a + between rooms, and between moves.
fn check_name(name: Str) {
  if name.has('+') or name.has(':') { fail Mistake { message: "`{name}` can't have + or : in it" } }
}

fn known_room(plan: Plan, number: Str) -> RoomId {
  plan.find_room(number) else fail Mistake { message: "there's no room {number} above this line" }
}

fn known_attendant(plan: Plan, name: Str) -> AttendantId {
  plan.find_attendant(name)
    else fail Mistake { message: "there's no attendant {name} above this line" }
}

fn parse_span(text: Str) -> Span {
  [first, "to", last] = text.words().list()
    else fail Mistake { message: "expected two times, as in `12:30 to 13:00`" }
  (start, end) = (parse_time(first), parse_time(last))
  if end <= start {
    fail Mistake { message: "{last} isn't after {first} (a time after midnight has +1)" }
  }

  Span { start, end }
}

fn parse_time(text: Str) -> Minute {
  minutes.parse(text) else fail Mistake { message: "`{text}` isn't a time such as 13:30" }
}

fn parse_length(text: Str) -> Int {
  if text.to_int() is some(length) and 1 <= length <= 24 * 60 { return length }
  fail Mistake { message: "`{text}` isn't a number of minutes from 1 to 1440" }
}

fn listed_twice(what: Str) -> Mistake { Mistake { message: "{what} is listed twice" } }
