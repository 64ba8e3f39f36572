// Finds the rooms that some text might be about, when nothing else in it can be relied on.
import time
import ./minutes
import ./plan { Plan, RoomId }

const separators = ascii_set_where(byte => not (byte.is_letter() or byte.is_digit()))

pub fn rooms_in(plan: Plan, text: Str) -> List<RoomId> {
  words = text.words().filter(word => not is_date_or_time(word))
  if words.is_empty() { return [] }
  mentioned = spaced_out(words.join(" "))
  rooms: List<RoomId> = List.filled_by(plan.rooms.size, room => room)
  rooms.filter(room => mentioned.contains(spaced_out(plan.number(room))))
}

// Whatever follows, such as seconds or a comma, is ignored.
fn is_date_or_time(word: Str) -> Bool {
  time.Date.parse(word.first_bytes("2027-01-08".size)) is not none
    or (word.find(':') is some(colon)
      and minutes.parse_time_of_day(word.first_bytes(colon + 3)) is not none)
}

// With a space on each side, room 10 isn't found in 101.
fn spaced_out(text: Str) -> Text { " {text.split_in(separators).join(" ").lower_ascii()} " }
