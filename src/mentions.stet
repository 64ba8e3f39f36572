// Finds the rooms that some text might be about, when nothing else in it can be relied on.
import time
import unicode
import ./minutes
import ./plan { Plan, RoomId }

pub fn rooms_in(plan: Plan, text: Str) -> List<RoomId> {
  words = text.words().map(word => after_dates_and_times(word)).filter(rest => not rest.is_empty())
  if words.is_empty() { return [] }
  mentioned = spaced_out(words.join(" "))
  rooms: List<RoomId> = List.filled_by(plan.rooms.size, room => room)
  rooms.filter(room => mentioned.contains(spaced_out(plan.number(room))))
}

// A word may begin with several, as `2027-01-08,11:40,failed` and `2027-01-08T11:40` do.
fn after_dates_and_times(word: Str) -> Str {
  var rest = word, next = word
  while (after_date(next) else after_time(next)) is some(after) {
    rest = after
    next = unicode.split_prefix_where(after, char => char == 'T' or is_separator(char)).1
  }

  rest
}

fn after_date(text: Str) -> Str? {
  date = text.first_bytes("2027-01-08".size)
  _ = try time.Date.parse(date)
  after_number(text, date)
}

// A time may have seconds, or the +1 that means after midnight.
fn after_time(text: Str) -> Str? {
  clock = text.first_bytes((try text.find(':')) + ":40".size)
  _ = try minutes.parse_time_of_day(clock)
  rest = try after_number(text, clock)
  seconds = rest.first_bytes(":40".size)
  has_seconds = minutes.parse_time_of_day("0{seconds}") is not none
  after_number(rest, if has_seconds { seconds } else { "+1" }) else rest
}

// Returns none if more digits follow, since `11:40:102` has a room's number and no seconds.
fn after_number(text: Str, prefix: Str) -> Str? {
  rest = try text.strip_prefix(prefix)
  if rest.get(0) is some(byte) and byte.is_digit() { none } else { rest }
}

fn is_separator(char: Char) -> Bool { not (unicode.is_letter(char) or unicode.is_digit(char)) }

// With a space on each side, room 10 isn't found in 101.
fn spaced_out(text: Str) -> Text {
  var spaced = " "
  for char in text.chars {
    spaced.push_char(if is_separator(char) { ' ' } else { char.lower_ascii() })
  }

  spaced + " "
}
