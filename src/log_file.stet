// Reads the log's text. README.md describes the format.
import time
import ./holds
import ./house { CheckIn, Entry, Event }
import ./minutes { Minute }
import ./mentions
import ./plan { AttendantId, Plan, RoomId }
import ./rota { Move }

// This ends a line that its writer left unfinished. `inspected 10` may have been `inspected 101`.
pub const cut_off_mark = " [cut off]"

pub data Record { line_number: Int, entry: Entry }

pub data Warning { line_number: Int, text: Text, reason: Text }

// The records are in order of time, without those that were undone.
pub data Journal { records: List<Record> = [], skipped: List<Warning> = [] }

type Unreadable { reason: Text }

type Meaning = nothing | happened(Entry) | undoes(Entry) | unreadable(reason: Text)

// The date and time that a line begins with. It's too early if it's from before the plan's day.
type Stamp = at(Minute) | too_early | missing

data Line { text: Text, meaning: Meaning }

// A bad line is set aside, so that one slip at the desk doesn't stop the board. But it may have
// meant that a room has failed or been let, so it leaves a hold on those that it mentions.
pub fn parse(plan: Plan, text: Str) -> Journal {
  claim result.is_faithful_to(read_lines(plan, text)) and is_in_order(result.records)
  claim result.has_holds_for(plan, read_lines(plan, text))

  lines = read_lines(plan, text)
  var journal = Journal {}
  for index, line in lines {
    invariant journal.is_faithful_to(lines[..index]) and journal.has_holds_for(plan, lines[..index])
    invariant every later, record in journal.records {
      every earlier in journal.records[..later] {
        (earlier.line_number, earlier.entry.at) < (record.line_number, record.entry.at)
      }
    }

    journal.add(plan, line, index + 1)
  }

  journal.records.sort_by(record => record.entry.at)
  journal
}

// Counts the log's entries that say the same as this line, and haven't been undone.
pub fn count_copies(plan: Plan, log: Str, original: Str) -> Int {
  entry = parse_entry(plan, original) catch _ { return 0 }
  parse(plan, log).records.count(record => record.entry == entry)
}

// Whether no entry is made up, and no line is left out unless it's undone or warned of.
spec fn Journal.is_faithful_to(self, lines: [Line]) -> Bool {
  (every record in @records {
    lines.get(record.line_number - 1) is some(line)
      and (line.meaning == :happened(record.entry)
        or (line.meaning is :unreadable(_) and record.entry.event is :hold(_)))
  })
    and every index, line in lines {
      match line.meaning {
        :happened(entry) => (any record in @records { record.line_number == index + 1 })
          or any later in lines[index + 1..] { later.meaning == :undoes(entry) }
        :unreadable(_) => any warning in @skipped { warning.line_number == index + 1 }
        :nothing | :undoes(_) => true
      }
    }
}

// Whether each line that can't be read leaves a hold on the rooms that it mentions, after any
// inspection of them that's above it.
spec fn Journal.has_holds_for(self, plan: Plan, lines: [Line]) -> Bool {
  every index, line in lines {
    every passed in @records {
      if line.meaning is :unreadable(_) and passed.line_number <= index {
        holds.is_held_after(plan, passed.entry, line.text, index + 1, @records)
      }
    }
  }
}

// Lines of the same minute keep their order, and none counts twice at one time.
spec fn is_in_order(records: [Record]) -> Bool {
  every later, record in records {
    every earlier in records[..later] {
      (earlier.entry.at, earlier.line_number) < (record.entry.at, record.line_number)
    }
  }
}

fn Journal.add(edit self, plan: Plan, line: Line, line_number: Int) {
  match line.meaning {
    :nothing => {}
    :happened(entry) => @records.push(Record { line_number, entry })
    :undoes(entry) => if @records.find_last_where(record => record.entry == entry) is some(at) {
      _ = @records.remove(at)
    } else {
      @skipped.push(Warning {
        line_number,
        text: line.text,
        reason: "there's no such line to undo",
      })
    }
    :unreadable(reason) => {
      @skipped.push(Warning { line_number, text: line.text, reason })
      stated = usable_time(plan, line.text)
      @records.append(holds.for_line(plan, line.text, line_number, stated, @records))
    }
  }
}

// This doesn't list all the words, since a long log may begin with many earlier days.
fn usable_time(plan: Plan, line: Str) -> Minute? {
  (day, clock) = (try line.words().get(0), try line.words().get(1))
  if parse_stamp(plan, [day, clock]) is :at(at) { at } else { none }
}

fn read_lines(plan: Plan, text: Str) -> List<Line> {
  // Only a blank line or a comment is passed over, and an entry is what its own line says.
  claim result.size == text.lines().size
  claim every index, line in result {
    line.text == text.lines()[index].trim()
      and (line.meaning is :nothing) == (line.text.is_empty() or line.text.starts_with("#"))
      and if line.meaning is :happened(entry) { parse_entry(plan, line.text) == entry }
  }

  // An undo can't strike out a hold.
  claim every line in result {
    if line.meaning is :undoes(entry) { entry.event is not :hold(_) }
  }

  // A finished line that reads as an entry is never set aside.
  claim every index, line in result {
    if line.meaning is :unreadable(_) {
      (index == result.size - 1 and not text.ends_with("\n"))
        or line.text.ends_with(cut_off_mark)
        or line.text.starts_with("undo ")
        or parse_entry(plan, line.text) fails
    }
  }

  lines = text.lines()
  List.filled_by(lines.size, index => {
    line = lines[index].trim()
    has_newline = index + 1 < lines.size or text.ends_with("\n")
    Line {
      text: line,
      meaning: meaning_of(plan, line, has_newline) catch e { :unreadable(e.reason) },
    }
  })
}

fn meaning_of(plan: Plan, line: Str, has_newline: Bool) -> Meaning {
  claim if succeeds and result is :undoes(entry) { entry.event is not :hold(_) }

  if line.is_empty() or line.starts_with("#") { return :nothing }
  if not has_newline {
    fail Unreadable { reason: "it doesn't end in a newline yet" }
  }

  if line.ends_with(cut_off_mark) { fail Unreadable { reason: "it was never finished" } }
  if line.strip_prefix("undo ") is some(original) { return :undoes(parse_entry(plan, original)) }
  :happened(parse_entry(plan, line))
}

fn parse_entry(plan: Plan, line: Str) -> Entry {
  // A line that's dated on or after the plan's day means what the rest of its words do.
  claim if line.words().list() returns all {
    if all is [day, clock, ..]
        and time.Date.parse(day) is some(date)
        and not date.is_before(plan.day)
        and minutes.parse_time_of_day(clock) is some(minute)
        and parse_event(plan, all[2..]) returns event {
      succeeds and result.event == event and result.at == minutes.on_date(plan.day, date, minute)
    } else {
      fails
    }
  }

  words = line.words().list()
  match parse_stamp(plan, words) {
    :at(at) => Entry { at, event: parse_event(plan, words[2..]) }
    :too_early => fail Unreadable { reason: "it's from before the plan's day" }
    :missing => fail Unreadable { reason: "it doesn't begin with a date and a time" }
  }
}

fn parse_stamp(plan: Plan, words: [Str]) -> Stamp {
  [day, clock, ..] = words else return :missing
  date = time.Date.parse(day) else return :missing
  minute = minutes.parse_time_of_day(clock) else return :missing
  if date.is_before(plan.day) { :too_early } else { :at(minutes.on_date(plan.day, date, minute)) }
}

fn parse_event(plan: Plan, words: [Str]) -> Event {
  claim if succeeds { result is not :hold(_) }

  // A check-in is always read, and takes each of the plan's rooms that its first word names.
  claim if words is ["checked-in", numbers, ..] {
    succeeds and result is :checked_in(check_in) and takes_all(plan, check_in, numbers)
  }

  // A room passes or fails just when a line says so.
  claim every room: RoomId {
    (succeeds and result == :inspected(room))
        == (words is ["inspected", number] and plan.find_room(number) == room)
      and (succeeds and result == :failed(room))
        == (words is ["failed", number] and plan.find_room(number) == room)
  }

  // A late checkout is read just when a line names one of the plan's rooms and a time.
  claim every room: RoomId {
    every due_out: Minute {
      (succeeds and result == :leaving(room, due_out))
        == (words is ["leaving", number, "at", clock]
          and plan.find_room(number) == room
          and minutes.parse(clock) == due_out)
    }
  }

  match words {
    ["departed", room] => :departed(known_room(plan, room))
    ["vacated", room] => :vacated(known_room(plan, room))
    ["leaving", room, "at", clock] => :leaving(known_room(plan, room), parse_time(clock))
    ["leaving", ..] => fail Unreadable { reason: "expected `leaving 204 at 14:00`" }
    ["started", room] => :started(known_room(plan, room), none)
    ["started", room, ..] => :started(known_room(plan, room), known_attendant(plan, words[2..]))
    ["inspected", room] => :inspected(known_room(plan, room))
    ["failed", room] => :failed(known_room(plan, room))
    ["arrived", _, ..] => {
      name = words[1..].join(" ")
      :arrived(plan.find_party(name) else fail Unreadable { reason: "{name} isn't expected" })
    }
    ["checked-in", _, ..] => :checked_in(parse_check_in(plan, words[1..]))
    ["moved", _, ..] => {
      :moved(words[1..].split_where(word => word == "+").map(move => parse_move(plan, move)))
    }
    ["break", _, ..] => :took_break(known_attendant(plan, words[1..]))
    ["back", _, ..] => :back(known_attendant(plan, words[1..]))
    ["off", _, ..] => parse_off(plan, words[1..])
    else => fail Unreadable { reason: "it isn't an event that the board knows" }
  }
}

spec fn takes_all(plan: Plan, check_in: CheckIn, numbers: Str) -> Bool {
  every number in numbers.split('+') {
    if not number.is_empty() and plan.find_room(number) is some(room) { check_in.rooms.has(room) }
  }
}

// This can't fail, since setting the line aside would offer its rooms to somebody else.
fn parse_check_in(plan: Plan, words: [Str]) -> CheckIn {
  claim if words.first() is some(numbers) { takes_all(plan, result, numbers) }
  claim result.party == plan.find_party(result.name)

  name_start = count_room_words(plan, words)
  numbers = words[..name_start]
    .flat_map(word => word.split('+').list())
    .filter(number => not number.is_empty())
  prove if words.first() is some(first) {
    every number in first.split('+') { number.is_empty() or numbers.has(number) }
  }

  name = words[name_start..].join(" ")
  party = plan.find_party(name)

  // Rooms that were joined by something other than a + end up in a number or in the name.
  unknown_rooms = numbers.filter(number => plan.find_room(number) is none).map(number => "{number}")
  leftovers = if party is none { unknown_rooms + [name] } else { unknown_rooms }
  CheckIn {
    rooms: numbers.filter_map(number => plan.find_room(number)),
    rooms_to_hold: mentions.rooms_in(plan, leftovers.join(" ")),
    unknown_rooms,
    party,
    name,
  }
}

// The + between rooms may have spaces around it, unless it begins a guest's name.
fn count_room_words(plan: Plan, words: [Str]) -> Size {
  claim min(1, words.size) <= result <= words.size

  for count in 1..words.size {
    is_joined = words[count - 1].ends_with("+") or words[count].starts_with("+")
    if not is_joined or plan.find_party(words[count..].join(" ")) is not none { return count }
  }

  words.size
}

fn parse_move(plan: Plan, words: [Str]) -> Move {
  place: rota.Place = match words {
    [_, "before", next] => :before(known_room(plan, next))
    [_, "to", _, ..] => :end_of(known_attendant(plan, words[2..]))
    else => fail Unreadable { reason: "expected `moved 204 before 201` or `moved 204 to Maria`" }
  }

  Move { room: known_room(plan, words[0]), place }
}

// A name may have the word `at` in it, but never a time.
fn parse_off(plan: Plan, words: [Str]) -> Event {
  name_end = words.size - 2
  if name_end < 1 or words[name_end] != "at" or plan.find_attendant(words.join(" ")) is not none {
    return :off(known_attendant(plan, words), none)
  }

  end = parse_time(words[name_end + 1])
  :off(known_attendant(plan, words[..name_end]), end)
}

fn parse_time(clock: Str) -> Minute {
  minutes.parse(clock) else fail Unreadable { reason: "`{clock}` isn't a time such as 17:30" }
}

fn known_room(plan: Plan, number: Str) -> RoomId {
  plan.find_room(number) else fail Unreadable { reason: "the plan has no room {number}" }
}

fn known_attendant(plan: Plan, words: [Str]) -> AttendantId {
  name = words.join(" ")
  plan.find_attendant(name) else fail Unreadable { reason: "the plan has no attendant {name}" }
}
