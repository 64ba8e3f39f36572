// What's known before the day starts: the rooms to let, who cleans them and who is coming.
import time
import unicode
import ./minutes { Minute, Span }

// These are positions in a Plan's lists.
pub type RoomId = Size
pub type AttendantId = Size
pub type PartyId = Size

// Words of the hotel's choosing, such as king or accessible.
pub type Features = List<Text>

// `due_out` is none if nobody slept in the room.
pub data Room { number: Text, features: Features, due_out: Minute? }

// With no shift, she works all day.
pub data Attendant { name: Text, rooms: List<RoomId>, shift: Span? = none, breaks: List<Span> = [] }

// A party that has a `second` needs two connecting rooms.
pub data Need { first: Features, second: Features? = none }

pub data Party { name: Text, expected: Minute, need: Need }

pub data Plan {
  day: time.Date,
  rooms: List<Room> = [],
  doors: List<(RoomId, RoomId)> = [],
  attendants: List<Attendant> = [],
  parties: List<Party> = [],
  // These two are assumed until the log shows today's pace.
  cleaning_minutes: Int = 30,
  inspection_minutes: Int = 10,
}

pub fn Plan.number(self, room: RoomId) -> Str { @rooms[room].number }

pub fn Plan.numbers(self, rooms: [RoomId]) -> Text { rooms.map(room => @number(room)).join("+") }

// How many columns the widest room number takes.
pub fn Plan.number_width(self) -> Size {
  @rooms.map(room => unicode.display_width(room.number)).max() else 0
}

pub fn Plan.next_door(self, room: RoomId) -> List<RoomId> {
  claim every other: RoomId {
    result.has(other) == (@doors.has((room, other)) or @doors.has((other, room)))
  }

  @doors.filter(door => door.0 == room).map(door => door.1)
    + @doors.filter(door => door.1 == room).map(door => door.0)
}

pub fn Plan.attendant_for(self, room: RoomId) -> AttendantId? {
  @attendants.find_where(attendant => attendant.rooms.has(room))
}

pub fn Plan.find_room(self, number: Str) -> RoomId? {
  @rooms.find_where(room => room.number.equals_no_case_ascii(number))
}

pub fn Plan.find_attendant(self, name: Str) -> AttendantId? {
  @attendants.find_where(attendant => is_same_name(attendant.name, name))
}

pub fn Plan.find_party(self, name: Str) -> PartyId? {
  @parties.find_where(party => is_same_name(party.name, name))
}

pub fn is_same_name(a: Str, b: Str) -> Bool { unicode.name_key(a) == unicode.name_key(b) }

pub fn Need.describe(self) -> Text {
  second = @second else return describe_features(@first)
  "{describe_features(@first)} + {describe_features(second)}"
}

fn describe_features(features: [Text]) -> Text {
  if features.is_empty() { "any" } else { features.join(" ") }
}
